// Proves that no GET gives away anything of another hall's offer, whether by a field, a count, an
// order or a refusal. The server never calls this code.
import error
import server/http
import server/private_rows { Private }
import ./access { Viewer }
import ./invitations
import ./offer { Offer, Standby }
import ./offers
import ./outcome { Outcome }
import ./paging { Paging }
import ./plan { Plan }
import ./results
import ./standby
import ./state { HallKey, State }
import ./tours

// Each route that reads the stored data. Its handler only calls the function in `reply_to`.
pub type Get =
  | own_tours(Paging)
  | invitations(Paging)
  | tour(id: Text)
  | halls(id: Text)
  | offer(id: Text)
  | itinerary(id: Text)
  | result(id: Text)
  | standby(id: Text)

pub spec fn covers(route: Str) -> Bool {
  route is "GET /tours" | "GET /invitations" | "GET /tours/:id" | "GET /tours/:id/halls"
    | "GET /tours/:id/offer" | "GET /tours/:id/itinerary" | "GET /tours/:id/result"
    | "GET /tours/:id/standby" | "GET /healthz"
}

fn reply_to(state: State, viewer: Viewer, get: Get) -> http.Response {
  match get {
    :own_tours(paging) => http.json_of(200, tours.list_for(state, viewer, paging))
    :invitations(paging) => http.json_of(200, invitations.tours_for(state, viewer, paging))
    :tour(id) => http.json_of(200, tours.tour_for(state, viewer, id))
    :halls(id) => http.json_of(200, invitations.halls_for(state, viewer, id))
    :offer(id) => http.json_of(200, offers.offer_for(state, viewer, id))
    :itinerary(id) => http.json_of(200, results.itinerary_for(state, viewer, id))
    :result(id) => http.json_of(200, results.result_for(state, viewer, id))
    :standby(id) => http.json_of(200, standby.standby_for(state, viewer, id))
  }
}

type Seen = replied(http.Response) | refused(error.Error)

fn seen_by(state: State, viewer: Viewer, get: Get) -> Seen {
  :replied(reply_to(state, viewer, get) catch refusal { return :refused(refusal) })
}

// Making, changing or withdrawing an offer makes no difference to what anyone else reads, except
// that the tour's performer can tell whether there is one.
pub fn offer_is_sealed(
  edit state: State,
  viewer: Viewer,
  get: Get,
  key: HallKey,
  other_offer: Private<Offer>?,
) -> ProofOnly<Bool> fails nothing {
  claim result

  if viewer.id() == key.1 { return proof_only(true) }
  is_performer = state.tours.get(key.0)?.performer_id == viewer.id()
  if is_performer and state.offers.has(key) != (other_offer is not none) { return proof_only(true) }

  before = seen_by(state, viewer, get)
  if other_offer is some(row) { state.offers.put(key, row) } else { state.offers.remove(key) }
  after = seen_by(state, viewer, get)
  proof_only(identical(before, after))
}

// The same goes for a standby.
pub fn standby_is_sealed(
  edit state: State,
  viewer: Viewer,
  get: Get,
  key: HallKey,
  other: Private<Standby>?,
) -> ProofOnly<Bool> fails nothing {
  claim result

  if viewer.id() == key.1 { return proof_only(true) }
  is_performer = state.tours.get(key.0)?.performer_id == viewer.id()
  if is_performer and state.standbys.has(key) != (other is not none) { return proof_only(true) }

  before = seen_by(state, viewer, get)
  if other is some(row) { state.standbys.put(key, row) } else { state.standbys.remove(key) }
  prove if get is :halls(id) and state.tours.get(id)?.performer_id == viewer.id() {
    every hall_id: Text {
      state.standbys.has((id, hall_id)) == (old state).standbys.has((id, hall_id))
    }
  }

  after = seen_by(state, viewer, get)
  proof_only(identical(before, after))
}

// The plan has copies of the accepted offers. It makes no difference to anyone but the performer.
pub fn plan_is_sealed(
  edit state: State,
  viewer: Viewer,
  get: Get,
  tour_id: Str,
  other_plan: Private<Plan>,
) -> ProofOnly<Bool> fails nothing {
  claim result

  if state.tours.get(tour_id)?.performer_id == viewer.id() { return proof_only(true) }

  before = seen_by(state, viewer, get)
  state.plans.put(tour_id, other_plan)
  after = seen_by(state, viewer, get)
  proof_only(identical(before, after))
}

// Nor does a hall's saved outcome, which may have one of its dates, to anyone but that hall.
pub fn outcome_is_sealed(
  edit state: State,
  viewer: Viewer,
  get: Get,
  key: HallKey,
  other_outcome: Private<Outcome>,
) -> ProofOnly<Bool> fails nothing {
  claim result

  if viewer.id() == key.1 { return proof_only(true) }

  before = seen_by(state, viewer, get)
  state.outcomes.put(key, other_outcome)
  after = seen_by(state, viewer, get)
  proof_only(identical(before, after))
}
