// The routes by which a hall or the performer cancels a booking.
import error
import server/http { Request, Response, SignedIn }
import server/private_rows { Private }
import server/verbs { Verbs }
import ./access
import ./outcome { Cancellation, Outcome }
import ./sealed_plan
import ./state { booked_nobody, database, HallKey, has_outcome, State }

pub fn add_routes(edit router: http.Router<Text>) {
  router.write("DELETE /tours/:id/booking", cancel_as_hall)
  router.write("DELETE /tours/:id/bookings/:name", cancel_as_performer)
}

fn cancel_as_hall(caller: SignedIn<Text>, request: Request, id: Str) -> Response {
  database.write(request, caller, (state, tx) => {
    hall = access.writer_for(tx)
    access.invited_tour(state, hall, id).check_may_change(tx.now)
    date = error.found(access.booked_date(state, hall, (id, tx.user_id)))
    cancel(edit state, (id, tx.user_id), Cancellation { date, by: :hall })
    http.empty(204)
  })
}

fn cancel_as_performer(caller: SignedIn<Text>, request: Request, id: Str, name: Str) -> Response {
  database.write(request, caller, (state, tx) => {
    performer = access.writer_for(tx)
    access.own_tour(state, performer, id).check_may_change(tx.now)
    hall = error.found(tx.members.by_name(name))
    date = error.found(access.booked_date(state, performer, (id, hall.id)))
    cancel(edit state, (id, hall.id), Cancellation { date, by: :performer })
    http.empty(204)
  })
}

fn cancel(edit state: State, key: HallKey, cancellation: Cancellation) {
  // It changes just this hall's outcome and this tour's plan, which then agree.
  claim identical(state, State { ..old state, plans: state.plans, outcomes: state.outcomes })
  claim state.plans.differs_only_at((old state).plans, key.0)
  claim state.outcomes.differs_only_at((old state).outcomes, key)
  claim if succeeds {
    state.outcomes.row(key) == Private(key.1, Outcome.canceled(cancellation))
      and state.invitations.row(key) is some(invitation)
      and state.plans.row(key.0) is some(plan)
      and state.tours.row(key.0)?.performer_id == plan.owner
      and has_outcome(plan, invitation.hall_name, :canceled(cancellation))
  }

  // The hall was booked on that date.
  claim if succeeds {
    (old state).outcomes.row(key) == Private(key.1, Outcome.booked(cancellation.date))
      and state.offers.row(key) is not none
      and (old state).plans.row(key.0) is not none
      and not booked_nobody(old state, key.0)
  }

  is_told = state.outcomes.get(key) == Private(key.1, Outcome.booked(cancellation.date))
  if not is_told or not state.offers.has(key) { panic("a booked hall has an offer and a result") }

  invitation = state.invitations.get(key) else panic("only an invited hall is booked")
  plan = sealed_plan.without_booking(state, key.0, invitation.hall_name, cancellation)
    else fail error.conflict("no route within the limits would be left", code: "no_route")
  state.plans.put(key.0, plan)
  state.outcomes.put(key, Private(key.1, Outcome.canceled(cancellation)))
}
