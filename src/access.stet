// Who may see and do what. Handlers look inside private rows only through these functions, and
// don't test the caller themselves.
import error
import time { Date }
import server/http
import server/private_rows { Private, Reader }
import server/saved_state { Tx }
import ./offer { Bid, Dates, Offer, Standby }
import ./planner { Cancellation, Outcome, Plan }
import ./rework
import ./state { booked_nobody, HallKey, has_outcome, holds, State, Tour }
import ./terms { Season, Terms }

// Who is asking. The field is private, so that handlers can't read a row themselves.
pub check Viewer { reader: Reader }

pub fn viewer_for(caller: http.SignedIn<Text>) -> Viewer {
  claim result.reader.owner == caller.id

  Viewer { reader: private_rows.read_as(caller.id) }
}

// Who a change is for, which a handler can't set.
pub fn writer_for(tx: Tx) -> Viewer {
  claim result.reader.owner == tx.user_id

  Viewer { reader: private_rows.read_as(tx.user_id) }
}

pub fn Viewer.id(self) -> Str { @reader.owner }

// The names of the accounts that may announce tours. If there are none, anyone may.
pub data Performers { names: List<Text> }

// Each name is looked up as it is at login, and afresh, since its account may be new.
pub fn check_may_announce(tx: Tx, performers: Performers) {
  is_listed = performers.names.any(name => tx.members.by_name(name)?.id == tx.user_id)
  if not performers.names.is_empty() and not is_listed {
    fail error.forbidden("only approved performers can announce tours", code: "not_approved")
  }
}

// The performer and the invited halls may see a tour. Anyone else gets 404, as if it didn't exist.
pub fn tour(state: State, viewer: Viewer, tour_id: Str) -> Tour {
  found = error.found(state.tours.get(tour_id))
  is_invited = state.invitations.has((tour_id, viewer.id()))
  if found.performer_id != viewer.id() and not is_invited { fail error.not_found() }
  found
}

pub fn own_tour(state: State, viewer: Viewer, tour_id: Str) -> Tour {
  found = tour(state, viewer, tour_id)
  if found.performer_id != viewer.id() {
    fail error.forbidden("that's only for the tour's performer", code: "not_the_performer")
  }

  found
}

pub fn invited_tour(state: State, viewer: Viewer, tour_id: Str) -> Tour {
  found = tour(state, viewer, tour_id)
  if not state.invitations.has((tour_id, viewer.id())) {
    fail error.forbidden("that's only for an invited hall", code: "not_a_hall")
  }

  found
}

// Returns none for anyone but the performer.
pub fn terms(viewer: Viewer, of: Tour) -> Terms? {
  claim (result is not none) == (of.terms.owner == viewer.reader.owner)

  of.terms.read(viewer.reader)
}

pub fn own_offer(state: State, viewer: Viewer, tour_id: Str) -> Offer? {
  spec stored_row = state.offers.row((tour_id, viewer.reader.owner))
  claim (result is not none) == (stored_row?.owner == viewer.reader.owner)
  claim if result is some(offer) { stored_row == Private(viewer.reader.owner, offer) }

  stored = try state.offers.get((tour_id, viewer.id()))
  stored.read(viewer.reader)
}

pub fn own_outcome(state: State, viewer: Viewer, tour_id: Str) -> Outcome? {
  spec stored_row = state.outcomes.row((tour_id, viewer.reader.owner))
  claim (result is not none) == (stored_row?.owner == viewer.reader.owner)
  claim if result is some(outcome) { stored_row == Private(viewer.reader.owner, outcome) }

  stored = try state.outcomes.get((tour_id, viewer.id()))
  stored.read(viewer.reader)
}

pub fn own_standby(state: State, viewer: Viewer, tour_id: Str) -> Standby? {
  spec stored_row = state.standbys.row((tour_id, viewer.reader.owner))
  claim (result is not none) == (stored_row?.owner == viewer.reader.owner)
  claim if result is some(standby) { stored_row == Private(viewer.reader.owner, standby) }

  stored = try state.standbys.get((tour_id, viewer.id()))
  stored.read(viewer.reader)
}

// The dates that the viewer holds for this tour.
pub fn own_held_dates(state: State, viewer: Viewer, tour_id: Str) -> List<Date> {
  claim every date: Date {
    result.has(date) == holds(state, (tour_id, viewer.reader.owner), date)
  }

  if not state.offers.has((tour_id, viewer.id())) { return [] }
  offer = own_offer(state, viewer, tour_id) else panic("an offer belongs to its hall")
  if not state.outcomes.has((tour_id, viewer.id())) { return offer.dates }
  outcome = own_outcome(state, viewer, tour_id) else panic("an outcome belongs to its hall")
  if outcome is :booked(date) { return [date] }
  if outcome is :canceled(_) or not state.standbys.has((tour_id, viewer.id())) { return [] }
  standby = own_standby(state, viewer, tour_id) else panic("a standby belongs to its hall")
  standby.dates
}

// A plan holds the accepted offers, so this returns none for anyone but the performer.
pub fn plan(state: State, viewer: Viewer, tour_id: Str) -> Plan? {
  spec stored_row = state.plans.row(tour_id)
  claim (result is not none) == (stored_row?.owner == viewer.reader.owner)
  claim if result is some(found) {
    identical(stored_row, some(Private(viewer.reader.owner, found)))
  }

  stored = try state.plans.get(tour_id)
  stored.read(viewer.reader)
}

// The date on which a hall is booked. Only that hall and the performer may know it.
pub fn booked_date(state: State, viewer: Viewer, key: HallKey) -> Date? {
  outcome = if viewer.id() == key.1 {
    own_outcome(state, viewer, key.0)
  } else {
    (try plan(state, viewer, key.0)).outcomes.get((try state.invitations.get(key)).hall_name)
  }

  if outcome is some(:booked(date)) { date } else { none }
}

// Whether the viewer's tour is planned and has no show. Unlike `plan`, this copies nothing large.
pub fn is_own_empty_tour(state: State, viewer: Viewer, tour_id: Str) -> Bool {
  claim result == booked_nobody(state, tour_id)

  if state.tours.get(tour_id)?.status != :planned { return false }
  is_empty = state.plans.read(tour_id, stored => {
    found = stored.read(viewer.reader) else panic("a plan belongs to its performer")
    found.days.all(day => day.show is none)
  })

  is_empty else panic("a planned tour has a plan")
}

// A tour's plan, once a hall's booking is canceled. The caller may be that hall, so this stays
// sealed. It's none if there would be no route.
pub fn plan_without(
  state: State,
  tour_id: Str,
  hall_name: Str,
  cancellation: Cancellation,
) -> Private<Plan>? {
  claim if result is some(sealed) {
    state.tours.row(tour_id)?.performer_id == sealed.owner
      and has_outcome(sealed, hall_name, :canceled(cancellation))
      and state.plans.row(tour_id) is not none
      and not booked_nobody(state, tour_id)
  }

  planned = state.tours.get(tour_id) else panic("a tour that has closed is kept")
  performer = Viewer { reader: private_rows.read_as(planned.performer_id) }
  saved = plan(state, performer, tour_id) else panic("a planned tour has a plan")
  performer_terms = terms(performer, planned) else panic("the terms belong to the performer")
  if saved.days.all(day => day.show is none) { panic("a booking is one of the plan's shows") }

  made = try rework.cancel(saved, planned.season, performer_terms, hall_name, cancellation)
  Private(planned.performer_id, made)
}

pub data Opened { season: Season, terms: Terms, bids: List<Bid> }

// Whether this is the offer that's saved under `key`, with the name that its hall was invited by.
spec fn is_saved_as(state: State, key: HallKey, bid: Bid) -> Bool {
  state.offers.row(key) is some(stored)
    and stored == Private(key.1, bid.offer)
    and state.invitations.row(key)?.hall_name == bid.hall
}

// The one way to read several halls' offers. package.stet keeps it for the planning job.
pub fn open_offers(state: State, tour_id: Str) -> Opened {
  claim state.tours.row(tour_id)?.status == :planning
  claim state.tours.row(tour_id) is some(tour)
    and tour.season == result.season
    and tour.terms == Private(tour.performer_id, result.terms)

  // The bids are all of this tour's offers, and nothing else.
  claim result.bids.size == state.offers.count_under(tour_id)
  claim every hall_id: Text {
    if state.offers.row((tour_id, hall_id)) is not none {
      any bid in result.bids { is_saved_as(state, (tour_id, hall_id), bid) }
    }
  }

  claim every bid in result.bids {
    any hall_id: Text { is_saved_as(state, (tour_id, hall_id), bid) }
  }

  closed = state.tours.get(tour_id) else panic("a tour that has closed is kept")
  if closed.status is not :planning { panic("offers are only opened to plan a tour") }

  keys = state.offers.keys_in(:under(tour_id))
  bids = keys.map(key => open_offer(state, key))
  prove every i in 0..keys.size { is_saved_as(state, (tour_id, keys[i].1), bids[i]) }

  performer_terms = closed.terms.read(private_rows.read_as(closed.performer_id))
    else panic("the terms belong to the performer")
  Opened { season: closed.season, terms: performer_terms, bids }
}

fn open_offer(state: State, key: HallKey) -> Bid {
  claim is_saved_as(state, key, result)

  stored = state.offers.get(key) else panic("the key is an offer's")
  invitation = state.invitations.get(key) else panic("only an invited hall makes an offer")
  offer = stored.read(private_rows.read_as(key.1)) else panic("an offer belongs to its hall")
  Bid { hall: invitation.hall_name, offer }
}

pub data OpenedStandbys { plan: Plan, season: Season, terms: Terms, bids: List<Bid> }

// Whether this is the hall's saved offer, but with the dates that it stands by for.
spec fn stands_by_as(state: State, key: HallKey, bid: Bid) -> Bool {
  state.standbys.row(key) == Private(key.1, Standby { dates: bid.offer.dates })
    and any dates: Dates {
      is_saved_as(state, key, Bid { ..bid, offer: Offer { ..bid.offer, dates } })
    }
}

// The one way to read several halls' standbys, which is kept for the planning job too.
pub fn open_standbys(state: State, tour_id: Str) -> OpenedStandbys {
  claim state.tours.row(tour_id) is some(tour)
    and tour.status == :refilling
    and tour.season == result.season
    and tour.terms == Private(tour.performer_id, result.terms)
    and state.plans.row(tour_id) == Private(tour.performer_id, result.plan)

  // The bids are all of this tour's standbys, and nothing else.
  claim result.bids.size == state.standbys.count_under(tour_id)
  claim every hall_id: Text {
    if state.standbys.row((tour_id, hall_id)) is not none {
      any bid in result.bids { stands_by_as(state, (tour_id, hall_id), bid) }
    }
  }

  claim every bid in result.bids {
    any hall_id: Text { stands_by_as(state, (tour_id, hall_id), bid) }
  }

  closed = state.tours.get(tour_id) else panic("a tour that has closed is kept")
  if closed.status is not :refilling { panic("standbys are only opened to refill a tour") }

  keys = state.standbys.keys_in(:under(tour_id))
  bids = keys.map(key => open_standby(state, key))
  prove every i in 0..keys.size { stands_by_as(state, (tour_id, keys[i].1), bids[i]) }

  performer = Viewer { reader: private_rows.read_as(closed.performer_id) }
  OpenedStandbys {
    plan: plan(state, performer, tour_id) else panic("a tour that's being refilled has a plan"),
    season: closed.season,
    terms: terms(performer, closed) else panic("the terms belong to the performer"),
    bids,
  }
}

fn open_standby(state: State, key: HallKey) -> Bid {
  claim stands_by_as(state, key, result)

  hall = Viewer { reader: private_rows.read_as(key.1) }
  standby = own_standby(state, hall, key.0) else panic("the key is a standby's")
  bid = open_offer(state, key)
  Bid { ..bid, offer: Offer { ..bid.offer, dates: standby.dates } }
}
