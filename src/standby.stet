// The routes by which a declined hall stands by for other dates. Like an offer's, none of them
// names a hall.
import error
import server/http { Request, Response, SignedIn }
import server/private_rows { Private }
import server/verbs { Verbs }
import ./access { Viewer }
import ./hall_dates { check_dates }
import ./offer { Standby }
import ./state { database, State }

pub fn add_routes(edit router: http.Router<Text>) {
  // allow(mass-assignment): a Standby has only the hall's dates, and its key says whose it is.
  router.write("PUT /tours/:id/standby", stand_by)
  router.read("GET /tours/:id/standby", show)
  router.write("DELETE /tours/:id/standby", withdraw)
}

fn stand_by(caller: SignedIn<Text>, request: Request, id: Str, standby: Standby) -> Response {
  database.write(request, caller, (state, tx) => {
    hall = access.writer_for(tx)
    tour = access.invited_tour(state, hall, id)
    tour.check_may_change(tx.now)
    if access.own_outcome(state, hall, id) is not some(:declined(_)) {
      fail error.conflict("only a hall that was declined can stand by", code: "not_declined")
    }

    if check_dates(state, hall, id, tour.season, standby.dates) is some(refusal) { return refusal }

    state.standbys.put((id, tx.user_id), Private(tx.user_id, standby))
    http.json_of(200, standby)
  })
}

fn show(caller: SignedIn<Text>, request: Request, id: Str) -> Standby {
  database.read(request, state => standby_for(state, access.viewer_for(caller), id))
}

pub fn standby_for(state: State, viewer: Viewer, id: Str) -> Standby {
  _ = access.invited_tour(state, viewer, id)
  error.found(access.own_standby(state, viewer, id))
}

// This still works once the season has started, since the hall may want its dates back.
fn withdraw(caller: SignedIn<Text>, request: Request, id: Str) -> Response {
  database.write(request, caller, (state, tx) => {
    access.invited_tour(state, access.writer_for(tx), id).check_is_planned()
    if not state.standbys.has((id, tx.user_id)) { fail error.not_found() }

    state.standbys.remove((id, tx.user_id))
    http.empty(204)
  })
}
