// Who may see and do what. Handlers look inside private rows only through these functions, and
// don't test the caller themselves.
import error
import server/http
import server/private_rows { Reader }
import server/saved_state { Tx }
import ./offer { Bid, Offer }
import ./planner { Outcome, Plan }
import ./state { State, Tour }
import ./terms { Season, Terms }

// Who is asking. The field is private, so that handlers can't read a row themselves.
pub check Viewer { reader: Reader }

pub fn viewer_for(caller: http.SignedIn<Text>) -> Viewer {
  claim result.reader.owner == caller.id

  Viewer { reader: private_rows.read_as(caller.id) }
}

// Who a change is for, which a handler can't set.
pub fn writer_for(tx: Tx) -> Viewer {
  claim result.reader.owner == tx.user_id

  Viewer { reader: private_rows.read_as(tx.user_id) }
}

pub fn Viewer.id(self) -> Str { @reader.owner }

// The performer and the invited halls may see a tour. Anyone else gets 404, as if it didn't exist.
pub fn tour(state: State, viewer: Viewer, tour_id: Str) -> Tour {
  found = error.found(state.tours.get(tour_id))
  is_invited = state.invitations.has((tour_id, viewer.id()))
  if found.performer_id != viewer.id() and not is_invited { fail error.not_found() }
  found
}

pub fn own_tour(state: State, viewer: Viewer, tour_id: Str) -> Tour {
  found = tour(state, viewer, tour_id)
  if found.performer_id != viewer.id() {
    fail error.forbidden("that's only for the tour's performer", code: "not_the_performer")
  }

  found
}

pub fn invited_tour(state: State, viewer: Viewer, tour_id: Str) -> Tour {
  found = tour(state, viewer, tour_id)
  if not state.invitations.has((tour_id, viewer.id())) {
    fail error.forbidden("that's only for an invited hall", code: "not_a_hall")
  }

  found
}

// Returns none for anyone but the performer.
pub fn terms(viewer: Viewer, of: Tour) -> Terms? {
  claim (result is not none) == (of.terms.owner == viewer.reader.owner)

  of.terms.read(viewer.reader)
}

pub fn own_offer(state: State, viewer: Viewer, tour_id: Str) -> Offer? {
  claim if result is not none {
    state.offers.row((tour_id, viewer.reader.owner))?.owner == viewer.reader.owner
  }

  stored = try state.offers.get((tour_id, viewer.id()))
  stored.read(viewer.reader)
}

pub fn own_outcome(state: State, viewer: Viewer, tour_id: Str) -> Outcome? {
  claim if result is not none {
    state.outcomes.row((tour_id, viewer.reader.owner))?.owner == viewer.reader.owner
  }

  stored = try state.outcomes.get((tour_id, viewer.id()))
  stored.read(viewer.reader)
}

// A plan holds the accepted offers, so this returns none for anyone but the performer.
pub fn plan(state: State, viewer: Viewer, tour_id: Str) -> Plan? {
  claim if result is not none { state.plans.row(tour_id)?.owner == viewer.reader.owner }

  stored = try state.plans.get(tour_id)
  stored.read(viewer.reader)
}

pub data Opened { season: Season, terms: Terms, bids: List<Bid> }

// The one way to read several halls' offers. package.stet keeps it for the planning job.
pub fn open_offers(state: State, tour_id: Str) -> Opened {
  claim state.tours.row(tour_id)?.status == :planning

  closed = state.tours.get(tour_id) else panic("a tour that has closed is kept")
  if closed.status is not :planning { panic("offers are only opened to plan a tour") }

  bids = state.offers.all().under(tour_id).to_list().map(((key, stored)) => {
    invitation = state.invitations.get(key) else panic("only an invited hall makes an offer")
    offer = stored.read(private_rows.read_as(key.1)) else panic("an offer belongs to its hall")
    Bid { hall: invitation.hall_name, offer }
  })

  performer_terms = closed.terms.read(private_rows.read_as(closed.performer_id))
    else panic("the terms belong to the performer")
  Opened { season: closed.season, terms: performer_terms, bids }
}
