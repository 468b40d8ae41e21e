// The routes that show a planned tour: the itinerary to the performer, and to each hall its own
// outcome.
import error
import json { Json }
import time { Date }
import unicode
import server/http { Request, SignedIn }
import server/verbs { Verbs }
import ./access { Viewer }
import ./earnings { Statement }
import ./itinerary { Day, Night }
import ./outcome { Cancellation, Party, Reason }
import ./place { Place }
import ./plan { Plan }
import ./state { database, State }
import ./terms { Money }

pub fn add_routes(edit router: http.Router<Text>) {
  router.read("GET /tours/:id/itinerary", show_itinerary)
  router.read("GET /tours/:id/result", show_result)
}

// ## For the performer

pub type Activity = at_home | travel | rest | show

pub data DayView {
  date: Date,
  activity: Activity,
  hall: Text?,  // Where the show is, or which hall a day on the road leads to.
  location: Place?,
  km: Int,
  night: Night,
}

pub data Unsuccessful { hall: Text, reason: Reason }
pub data Canceled { hall: Text, date: Date, by: Party }

pub data ItineraryView {
  days: List<DayView>,
  days_at_home: Int,
  total_km: Int,
  statement: Statement,
  unsuccessful: List<Unsuccessful>,
  canceled: List<Canceled>,
}

pub ItineraryView is Json

fn show_itinerary(caller: SignedIn<Text>, request: Request, id: Str) -> ItineraryView {
  database.read(request, state => itinerary_for(state, access.viewer_for(caller), id))
}

pub fn itinerary_for(state: State, viewer: Viewer, id: Str) -> ItineraryView {
  claim if succeeds {
    access.plan(state, viewer, id) is some(plan) and identical(result, itinerary_view(plan))
  }

  // Once the tour has a plan, its performer isn't refused.
  claim succeeds
    == (state.tours.row(id) is some(tour)
      and tour.status is :planned | :refilling
      and tour.performer_id == viewer.id())

  access.own_tour(state, viewer, id).check_has_plan()
  itinerary_view(access.plan(state, viewer, id) else panic("a planned tour has a plan"))
}

spec fn shows_day(view: DayView, day: Day) -> Bool {
  view.date == day.date
    and view.km == day.km + day.km_after_show
    and view.night == day.night
    and (view.activity is :show) == (day.show is not none)
    and if day.show is some(bid) {
      view.hall == bid.hall and view.location == bid.offer.location
    }
}

fn itinerary_view(plan: Plan) -> ItineraryView {
  claim result.statement == plan.statement
  claim result.days.size == plan.days.size
  claim every i, day in plan.days { shows_day(result.days[i], day) }

  // The unsuccessful halls are just those that were declined, each with its own reason.
  claim every hall, outcome in plan.outcomes {
    if outcome is :declined(obstacle) {
      any listed in result.unsuccessful { listed.hall == hall and listed.reason == obstacle.reason }
    }
  }

  claim every listed in result.unsuccessful {
    plan.outcomes.get(listed.hall) is some(:declined(obstacle)) and listed.reason == obstacle.reason
  }

  // Likewise for those that were canceled.
  claim every hall, outcome in plan.outcomes {
    if outcome is :canceled(it) {
      result.canceled.has(Canceled { hall, date: it.date, by: it.by })
    }
  }

  claim every listed in result.canceled {
    plan.outcomes.get(listed.hall) is some(:canceled(it))
      and listed.date == it.date
      and listed.by == it.by
  }

  days = List<DayView>.filled_by(plan.days.size, i => day_view(plan.days[i], plan.days[i..]))

  // These keep the plan's order, which the planner makes that of their names. They aren't sorted
  // here, since a tour that an earlier release closed has to keep the order that it was given.
  unsuccessful = plan.outcomes.filter_map((hall, outcome) => match outcome {
    :declined(obstacle) => some(Unsuccessful { hall, reason: obstacle.reason })
    :booked(_) | :canceled(_) => none
  })

  // The plan's order says nothing of dates, so these are sorted below.
  canceled = plan.outcomes.filter_map((hall, outcome) => match outcome {
    :canceled(it) => some(Canceled { hall, date: it.date, by: it.by })
    :booked(_) | :declined(_) => none
  })

  ItineraryView {
    days,
    days_at_home: days.count(day => day.activity is :at_home),
    total_km: days.sum(day => day.km),
    statement: plan.statement,
    unsuccessful,
    canceled: canceled.sorted_by(it => (it.date, unicode.name_key(it.hall))),
  }
}

fn day_view(day: Day, from_today: [Day]) -> DayView {
  next_stop = from_today.first_where(later => later.show is not none or later.night is :home)
    else panic("a tour ends at home")
  DayView {
    date: day.date,
    activity: activity(day),
    hall: next_stop.show?.hall,
    location: next_stop.show?.offer.location,
    km: day.total_km(),
    night: day.night,
  }
}

fn activity(day: Day) -> Activity {
  if day.show is not none { return :show }
  if day.km > 0 { return :travel }
  if day.night is :home { :at_home } else { :rest }
}

// ## For a hall

pub data Booked { date: Date, fee: Money }
pub data Declined { reason: Reason, explanation: Text }

pub type ResultView = booked(Booked) | declined(Declined) | canceled(Cancellation)
pub ResultView is Json { tag = :member("outcome") }

fn show_result(caller: SignedIn<Text>, request: Request, id: Str) -> ResultView {
  database.read(request, state => result_for(state, access.viewer_for(caller), id))
}

pub fn result_for(state: State, viewer: Viewer, id: Str) -> ResultView {
  // A hall is shown its saved outcome, and the fee is the one that it offered.
  claim if succeeds {
    match (result, access.own_outcome(state, viewer, id)) {
      (:booked(shown), some(:booked(date))) =>
        shown.date == date and access.own_offer(state, viewer, id)?.fee == shown.fee
      (:declined(shown), some(:declined(obstacle))) =>
        shown.reason == obstacle.reason and shown.explanation == obstacle.explanation
      (:canceled(shown), some(:canceled(cancellation))) => shown == cancellation
      _ => false
    }
  }

  // Once the tour has a plan, an invited hall that made an offer isn't refused.
  claim succeeds
    == (state.tours.row(id)?.status is some(:planned) | some(:refilling)
      and state.invitations.has((id, viewer.id()))
      and access.own_offer(state, viewer, id) is not none)

  access.invited_tour(state, viewer, id).check_has_plan()
  offer = access.own_offer(state, viewer, id) else fail error.not_found("you made no offer")
  match access.own_outcome(state, viewer, id) else panic("every offer gets an outcome") {
    :booked(date) => :booked(Booked { date, fee: offer.fee })
    :declined(obstacle) =>
      :declined(Declined { reason: obstacle.reason, explanation: obstacle.explanation })
    :canceled(cancellation) => :canceled(cancellation)
  }
}
