// The routes by which a hall or the performer cancels a booking.
import error
import server/http { Request, Response, SignedIn }
import server/private_rows { Private }
import server/verbs { Verbs }
import ./access { Viewer }
import ./planner { Cancellation, Outcome, Party }
import ./state { database, HallKey, State }

pub fn add_routes(edit router: http.Router<Text>) {
  router.write("DELETE /tours/:id/booking", cancel_as_hall)
  router.write("DELETE /tours/:id/bookings/:name", cancel_as_performer)
}

fn cancel_as_hall(caller: SignedIn<Text>, request: Request, id: Str) -> Response {
  database.write(request, caller, (state, tx) => {
    hall = access.writer_for(tx)
    access.invited_tour(state, hall, id).check_may_change(tx.now)
    cancel(edit state, hall, (id, tx.user_id), :hall)
    http.empty(204)
  })
}

fn cancel_as_performer(caller: SignedIn<Text>, request: Request, id: Str, name: Str) -> Response {
  database.write(request, caller, (state, tx) => {
    performer = access.writer_for(tx)
    access.own_tour(state, performer, id).check_may_change(tx.now)
    hall = error.found(tx.members.by_name(name))
    cancel(edit state, performer, (id, hall.id), :performer)
    http.empty(204)
  })
}

fn cancel(edit state: State, viewer: Viewer, key: HallKey, by: Party) {
  cancellation = Cancellation { date: error.found(access.booked_date(state, viewer, key)), by }
  invitation = state.invitations.get(key) else panic("only an invited hall is booked")
  plan = access.plan_without(state, key.0, invitation.hall_name, cancellation)
    else fail error.conflict("no route within the limits would be left", code: "no_route")

  state.plans.put(key.0, plan)
  state.outcomes.put(key, Private(key.1, Outcome.canceled(cancellation)))
}
