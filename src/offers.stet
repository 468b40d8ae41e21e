// The routes by which a hall makes, reads and withdraws its own offer. None of them names a hall,
// so there's no way to ask for another's.
import error
import server/http { Request, Response, SignedIn }
import server/private_rows { Private }
import server/verbs { Verbs }
import ./access { Viewer }
import ./hall_dates { check_dates }
import ./offer { Offer }
import ./state { database, State }

pub fn add_routes(edit router: http.Router<Text>) {
  // allow(mass-assignment): an Offer has only what the hall says, and its key says whose it is.
  router.write("PUT /tours/:id/offer", make)
  router.read("GET /tours/:id/offer", show)
  router.write("DELETE /tours/:id/offer", withdraw)
}

fn make(caller: SignedIn<Text>, request: Request, id: Str, offer: Offer) -> Response {
  database.write(request, caller, (state, tx) => {
    hall = access.writer_for(tx)
    tour = access.invited_tour(state, hall, id)
    tour.check_is_open(tx.now)
    if check_dates(state, hall, id, tour.season, offer.dates) is some(refusal) { return refusal }

    if state.outcomes.has((id, tx.user_id)) { panic("an open tour has no results") }
    state.offers.put((id, tx.user_id), Private(tx.user_id, offer))
    http.json_of(200, offer)
  })
}

fn show(caller: SignedIn<Text>, request: Request, id: Str) -> Offer {
  database.read(request, state => offer_for(state, access.viewer_for(caller), id))
}

pub fn offer_for(state: State, viewer: Viewer, id: Str) -> Offer {
  _ = access.invited_tour(state, viewer, id)
  error.found(access.own_offer(state, viewer, id))
}

fn withdraw(caller: SignedIn<Text>, request: Request, id: Str) -> Response {
  database.write(request, caller, (state, tx) => {
    access.invited_tour(state, access.writer_for(tx), id).check_is_open(tx.now)
    if not state.offers.has((id, tx.user_id)) { fail error.not_found() }

    state.offers.remove((id, tx.user_id))
    http.empty(204)
  })
}
