// Reworks a saved plan for a caller who may not read it, as when a hall cancels. It opens the plan
// whoever is asking, and so package.stet keeps it for bookings.stet.
import server/private_rows { Private }
import ./outcome { Cancellation }
import ./plan { Plan }
import ./rework
import ./state { booked_nobody, has_outcome, State }

// A tour's plan without this hall's booking, sealed again for the performer. It's none if there
// would be no route.
pub fn without_booking(
  state: State,
  tour_id: Str,
  hall_name: Str,
  cancellation: Cancellation,
) -> Private<Plan>? {
  claim if result is some(sealed) {
    state.tours.row(tour_id)?.performer_id == sealed.owner
      and has_outcome(sealed, hall_name, :canceled(cancellation))
      and state.plans.row(tour_id) is not none
      and not booked_nobody(state, tour_id)
  }

  planned = state.tours.get(tour_id) else panic("a tour that has closed is kept")
  stored = state.plans.get(tour_id) else panic("a planned tour has a plan")
  performer = private_rows.read_as(planned.performer_id)
  saved = stored.read(performer) else panic("a plan belongs to its performer")
  performer_terms = planned.terms.read(performer) else panic("the terms belong to the performer")
  if saved.days.all(day => day.show is none) { panic("a booking is one of the plan's shows") }

  made = try rework.cancel(saved, planned.season, performer_terms, hall_name, cancellation)
  Private(planned.performer_id, made)
}
