// The job that plans a tour, when it closes or is refilled: starting it, running it and saving its
// plan. Planning can take seconds, so it works outside any change. The offers, standbys and
// bookings are frozen meanwhile, and so a job that's run again gives the same plan, unless it's a
// closing and more of the season has passed.
import cores
import error
import tasks
import time
import server/http
import server/jobs
import server/private_rows { Private }
import server/saved_state { Tx }
import ./job_input
import ./outcome { Obstacle, Outcome }
import ./plan { Plan }
import ./planner
import ./rework
import ./state { database, HallKey, is_declined, State, Tour }

data Planning {}
Planning is jobs.Queue { name = "planning" }

pub fn add_jobs(edit router: http.Router<Text>) {
  router.background(
    () => jobs.when_due(database, state => state.tours.times(it => it.closes), close_at_deadline)
  )

  // Halls are waiting for their answers, so this is never given up. Two at a time leaves cores free
  // for requests.
  options = jobs.Options {
    give_up: :not_ever,
    max_concurrent: 2,
    try_timeout: 10m,
    limits: tasks.Limits { cpu: :total(2m) },
  }

  router.background(() => Planning {}.run(database, :one_peer, work_out, save_plan, options))
}

fn close_at_deadline(edit state: State, edit tx: Tx, tour_id: Str) {
  tour = state.tours.get(tour_id) else panic("a tour that's due exists")

  // The clock may have been set back since this fell due. Failing has it tried again later.
  if tx.now < tour.closes_at { fail error.unavailable("the deadline hasn't come yet") }
  close(edit state, edit tx, tour_id)
}

pub fn close(edit state: State, edit tx: Tx, tour_id: Str) {
  tour = state.tours.get(tour_id) else panic("a tour that's closing exists")
  if tour.status is not :open { panic("a tour closes once") }

  state.tours.put(tour_id, Tour { ..tour, status: :planning })
  Planning {}.add(edit tx, tour.performer_id, tour_id)
}

pub fn start_refill(edit state: State, edit tx: Tx, tour_id: Str) {
  tour = state.tours.get(tour_id) else panic("a tour that has closed is kept")
  if tour.status is not :planned { panic("a tour has one job at a time") }

  state.tours.put(tour_id, Tour { ..tour, status: :refilling })
  Planning {}.add(edit tx, tour.performer_id, tour_id)
}

fn work_out(job: jobs.Job<Text>) -> Plan {
  is_refill = database.state().tours.get(job.value)?.status == :refilling
  if is_refill { make_refill(job) } else { make_plan(job) }
}

fn make_plan(job: jobs.Job<Text>) -> Plan {
  // The plan is the planner's, for just what was opened for this job's tour.
  claim before planner.plan(season, terms, bids, _) {
    any job_input.open_offers(_, tour_id) returned input {
      tour_id == job.value
        and season == input.season
        and identical(terms, input.terms)
        and identical(bids, input.bids)
    }
  }

  claim if succeeds {
    any planner.plan(_, _, _, _) returned made { identical(made, result) }
  }

  input = job_input.open_offers(database.state(), job.value)
  today = time.date(Clock.now())
  cores.compute(() => planner.plan(input.season, input.terms, input.bids, today))
    else fail error.unavailable("planning was interrupted")
}

fn make_refill(job: jobs.Job<Text>) -> Plan {
  // Likewise, this is the refill of just what was opened for this job's tour.
  claim before rework.refill(plan, season, terms, bids) {
    any job_input.open_standbys(_, tour_id) returned input {
      tour_id == job.value
        and identical(plan, input.plan)
        and season == input.season
        and identical(terms, input.terms)
        and identical(bids, input.bids)
    }
  }

  claim if succeeds {
    any rework.refill(_, _, _, _) returned made { identical(made, result) }
  }

  input = job_input.open_standbys(database.state(), job.value)
  cores.compute(() => rework.refill(input.plan, input.season, input.terms, input.bids))
    else fail error.unavailable("planning was interrupted")
}

// The performer gets the plan, and each hall gets a row with its own outcome alone.
fn save_plan(edit state: State, edit _tx: Tx, tour_id: Text, plan: Plan) {
  tour = state.tours.get(tour_id) else panic("a tour that has closed is kept")
  match tour.status {
    :planning => {
      if state.standbys.count_under(tour_id) > 0 { panic("nobody stands by before there's a plan") }
      save_outcomes(edit state, tour_id, plan)
      state.plans.insert(tour_id, Private(tour.performer_id, plan))
    }
    :refilling => {
      if not state.plans.has(tour_id) { panic("a tour that's being refilled has a plan") }
      book_standbys(edit state, tour_id, plan)
      state.plans.put(tour_id, Private(tour.performer_id, plan))
    }
    :open | :planned => panic("a job's plan is saved once")
  }

  state.tours.put(tour_id, Tour { ..tour, status: :planned })
}

spec fn has_planned_outcome(state: State, key: HallKey, plan: Plan) -> Bool {
  state.invitations.row(key) is some(invitation)
    and plan.outcomes.get(invitation.hall_name) is some(outcome)
    and state.outcomes.row(key) == Private(key.1, outcome)
}

fn save_outcomes(edit state: State, tour_id: Str, plan: Plan) {
  claim every key: HallKey {
    if key.0 == tour_id and state.offers.row(key) is not none {
      has_planned_outcome(state, key, plan) and (old state).outcomes.row(key) is none
    } else {
      identical(state.outcomes.row(key), (old state).outcomes.row(key))
    }
  }

  keys = state.offers.keys_in(:under(tour_id))
  for done, key in keys {
    invariant every other: HallKey {
      if keys[..done].has(other) {
        has_planned_outcome(state, other, plan) and (old state).outcomes.row(other) is none
      } else {
        identical(state.outcomes.row(other), (old state).outcomes.row(other))
      }
    }

    invitation = state.invitations.get(key) else panic("only an invited hall makes an offer")
    outcome = plan.outcomes.get(invitation.hall_name) else panic("the planner answers every offer")
    state.outcomes.insert(key, Private(key.1, outcome))
  }
}

// Whether the hall has left standby for the booking that the plan has for it.
spec fn is_added(before: State, after: State, key: HallKey, plan: Plan) -> Bool {
  is_declined(before, key)
    and after.standbys.row(key) is none
    and after.invitations.row(key) is some(invitation)
    and plan.outcomes.get(invitation.hall_name) is some(:booked(date))
    and after.outcomes.row(key) == Private(key.1, Outcome.booked(date))
}

spec fn is_left_alone(before: State, after: State, key: HallKey) -> Bool {
  identical(after.outcomes.row(key), before.outcomes.row(key))
    and identical(after.standbys.row(key), before.standbys.row(key))
}

fn book_standbys(edit state: State, tour_id: Str, plan: Plan) {
  claim every key: HallKey {
    is_left_alone(old state, state, key)
      or (key.0 == tour_id and is_added(old state, state, key, plan))
  }

  for key in state.standbys.keys_in(:under(tour_id)) {
    invariant every other: HallKey {
      is_left_alone(old state, state, other)
        or (other.0 == tour_id and is_added(old state, state, other, plan))
    }

    invitation = state.invitations.get(key) else panic("only an invited hall stands by")
    some(:booked(date)) = plan.outcomes.get(invitation.hall_name) else continue
    if not was_declined(state, key) { panic("only a declined hall stands by") }

    state.outcomes.put(key, Private(key.1, Outcome.booked(date)))
    state.standbys.remove(key)
  }
}

// The job may not open a hall's outcome, but a sealed row can be compared with a guess at it. So
// this guesses each way of being declined.
fn was_declined(state: State, key: HallKey) -> Bool {
  claim result == is_declined(state, key)

  saved = state.outcomes.get(key)
  state.offers.has(key) and Obstacle.all.any(it => saved == Private(key.1, Outcome.declined(it)))
}
