// Who may see and do what. Handlers read private rows only through these functions, which open a
// row just for its owner, and don't test the caller themselves.
import error
import time { Date }
import server/http
import server/private_rows { Private, Reader }
import server/saved_state { Tx }
import ./offer { Offer, Standby }
import ./outcome { Outcome }
import ./plan { Plan }
import ./state { booked_nobody, HallKey, holds, State, Tour }
import ./terms { Terms }

// Who is asking. The field is private, so that handlers can't read a row themselves.
pub check Viewer { reader: Reader }

pub fn viewer_for(caller: http.SignedIn<Text>) -> Viewer {
  claim result.reader.owner == caller.id

  Viewer { reader: private_rows.read_as(caller.id) }
}

// Who a change is for, which a handler can't set.
pub fn writer_for(tx: Tx) -> Viewer {
  claim result.reader.owner == tx.user_id

  Viewer { reader: private_rows.read_as(tx.user_id) }
}

pub fn Viewer.id(self) -> Str { @reader.owner }

// The names of the accounts that may announce tours. If there are none, anyone may.
pub data Performers { names: List<Text> }

// Each name is looked up as it is at login, and afresh, since its account may be new.
pub fn check_may_announce(tx: Tx, performers: Performers) {
  is_listed = performers.names.any(name => tx.members.by_name(name)?.id == tx.user_id)
  if not performers.names.is_empty() and not is_listed {
    fail error.forbidden("only approved performers can announce tours", code: "not_approved")
  }
}

// The performer and the invited halls may see a tour. Anyone else gets 404, as if it didn't exist.
pub fn tour(state: State, viewer: Viewer, tour_id: Str) -> Tour {
  found = error.found(state.tours.get(tour_id))
  is_invited = state.invitations.has((tour_id, viewer.id()))
  if found.performer_id != viewer.id() and not is_invited { fail error.not_found() }
  found
}

pub fn own_tour(state: State, viewer: Viewer, tour_id: Str) -> Tour {
  found = tour(state, viewer, tour_id)
  if found.performer_id != viewer.id() {
    fail error.forbidden("that's only for the tour's performer", code: "not_the_performer")
  }

  found
}

pub fn invited_tour(state: State, viewer: Viewer, tour_id: Str) -> Tour {
  found = tour(state, viewer, tour_id)
  if not state.invitations.has((tour_id, viewer.id())) {
    fail error.forbidden("that's only for an invited hall", code: "not_a_hall")
  }

  found
}

// Returns none for anyone but the performer.
pub fn terms(viewer: Viewer, of: Tour) -> Terms? {
  claim (result is not none) == (of.terms.owner == viewer.reader.owner)

  of.terms.read(viewer.reader)
}

pub fn own_offer(state: State, viewer: Viewer, tour_id: Str) -> Offer? {
  spec stored_row = state.offers.row((tour_id, viewer.reader.owner))
  claim (result is not none) == (stored_row?.owner == viewer.reader.owner)
  claim if result is some(offer) { stored_row == Private(viewer.reader.owner, offer) }

  stored = try state.offers.get((tour_id, viewer.id()))
  stored.read(viewer.reader)
}

pub fn own_outcome(state: State, viewer: Viewer, tour_id: Str) -> Outcome? {
  spec stored_row = state.outcomes.row((tour_id, viewer.reader.owner))
  claim (result is not none) == (stored_row?.owner == viewer.reader.owner)
  claim if result is some(outcome) { stored_row == Private(viewer.reader.owner, outcome) }

  stored = try state.outcomes.get((tour_id, viewer.id()))
  stored.read(viewer.reader)
}

pub fn own_standby(state: State, viewer: Viewer, tour_id: Str) -> Standby? {
  spec stored_row = state.standbys.row((tour_id, viewer.reader.owner))
  claim (result is not none) == (stored_row?.owner == viewer.reader.owner)
  claim if result is some(standby) { stored_row == Private(viewer.reader.owner, standby) }

  stored = try state.standbys.get((tour_id, viewer.id()))
  stored.read(viewer.reader)
}

// The dates that the viewer holds for this tour.
pub fn own_held_dates(state: State, viewer: Viewer, tour_id: Str) -> List<Date> {
  claim every date: Date {
    result.has(date) == holds(state, (tour_id, viewer.reader.owner), date)
  }

  if not state.offers.has((tour_id, viewer.id())) { return [] }
  offer = own_offer(state, viewer, tour_id) else panic("an offer belongs to its hall")
  if not state.outcomes.has((tour_id, viewer.id())) { return offer.dates }
  outcome = own_outcome(state, viewer, tour_id) else panic("an outcome belongs to its hall")
  if outcome is :booked(date) { return [date] }
  if outcome is :canceled(_) or not state.standbys.has((tour_id, viewer.id())) { return [] }
  standby = own_standby(state, viewer, tour_id) else panic("a standby belongs to its hall")
  standby.dates
}

// A plan holds the accepted offers, so this returns none for anyone but the performer.
pub fn plan(state: State, viewer: Viewer, tour_id: Str) -> Plan? {
  spec stored_row = state.plans.row(tour_id)
  claim (result is not none) == (stored_row?.owner == viewer.reader.owner)
  claim if result is some(found) {
    identical(stored_row, some(Private(viewer.reader.owner, found)))
  }

  stored = try state.plans.get(tour_id)
  stored.read(viewer.reader)
}

// The date on which a hall is booked. Only that hall and the performer may know it.
pub fn booked_date(state: State, viewer: Viewer, key: HallKey) -> Date? {
  outcome = if viewer.id() == key.1 {
    own_outcome(state, viewer, key.0)
  } else {
    (try plan(state, viewer, key.0)).outcomes.get((try state.invitations.get(key)).hall_name)
  }

  if outcome is some(:booked(date)) { date } else { none }
}

// Whether the viewer's tour is planned and has no show. Unlike `plan`, this copies nothing large.
pub fn is_own_empty_tour(state: State, viewer: Viewer, tour_id: Str) -> Bool {
  claim result == booked_nobody(state, tour_id)

  if state.tours.get(tour_id)?.status != :planned { return false }
  is_empty = state.plans.read(tour_id, stored => {
    found = stored.read(viewer.reader) else panic("a plan belongs to its performer")
    found.days.all(day => day.show is none)
  })

  is_empty else panic("a planned tour has a plan")
}
