// The routes by which a performer invites halls, and a hall finds its invitations.
import error
import json { Json }
import server/http { Created, Reply, Request, Response, SignedIn }
import server/verbs { Verbs }
import ./access { Viewer }
import ./paging { Paging }
import ./state { database, Invitation, State }
import ./tours { TourPage }

pub fn add_routes(edit router: http.Router<Text>) {
  router.write("POST /tours/:id/halls", invite)
  router.read("GET /tours/:id/halls", list_halls)
  router.write("DELETE /tours/:id/halls/:name", uninvite)
  router.read("GET /invitations", list_tours)
}

data NewInvitation is Json { hall: Text }
data Invited is Json { hall: Text, has_offered: Bool }

fn invite(caller: SignedIn<Text>, request: Request, id: Str, new: NewInvitation) -> Response {
  database.write(request, caller, (state, tx) => {
    access.own_tour(state, access.writer_for(tx), id).check_is_open(tx.now)
    hall = tx.members.by_name(new.hall)
      else fail error.bad_request("no account has that name", code: "unknown_hall")
    error.check(hall.id != tx.user_id, "you can't invite yourself", code: "own_tour")
    if state.invitations.has((id, hall.id)) {
      fail error.conflict("that hall is already invited", code: "already_invited")
    }

    state.invitations.insert((id, hall.id), Invitation { hall_name: hall.name })
    Created(Invited { hall: hall.name, has_offered: false }).respond()
  })
}

fn uninvite(caller: SignedIn<Text>, request: Request, id: Str, name: Str) -> Response {
  database.write(request, caller, (state, tx) => {
    access.own_tour(state, access.writer_for(tx), id).check_is_open(tx.now)
    hall = error.found(tx.members.by_name(name))
    if not state.invitations.has((id, hall.id)) { fail error.not_found() }

    state.remove_invitation((id, hall.id))
    http.empty(204)
  })
}

pub data HallView { hall: Text, has_offered: Bool, on_standby: Bool }
pub data HallList { halls: List<HallView> }
pub HallList is Json

fn list_halls(caller: SignedIn<Text>, request: Request, id: Str) -> HallList {
  database.read(request, state => halls_for(state, access.viewer_for(caller), id))
}

pub fn halls_for(state: State, viewer: Viewer, id: Str) -> HallList {
  _ = access.own_tour(state, viewer, id)
  halls = state.invitations.all().under(id).to_list().map(((key, invitation)) => {
    HallView {
      hall: invitation.hall_name,
      has_offered: state.offers.has(key),
      on_standby: state.standbys.has(key),
    }
  })

  HallList { halls }
}

fn list_tours(caller: SignedIn<Text>, request: Request, paging: Paging) -> TourPage {
  database.read(request, state => tours_for(state, access.viewer_for(caller), paging))
}

pub fn tours_for(state: State, viewer: Viewer, paging: Paging) -> TourPage {
  page = state.invitations
    .all_with_key(it => it.hall, viewer.id())
    .page(paging.from, paging.limit, ((id, _), _) => tours.tour_for(state, viewer, id))

  TourPage { tours: page.items, next: page.next }
}
