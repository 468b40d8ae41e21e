// These tests break each rule in rules/ on purpose. The routes never do, so nothing else would
// notice if a rule were weakened or removed.
import ./offer { Bid }
import ./outcome { Cancellation, Party }
import ./planner
import ./rework
import ./samples { april, offer_at, season, usual_terms }

fn tour_by(performer_id: Str) -> Tour {
  Tour {
    performer_id,
    performer_name: performer_id,
    title: "Spring tales",
    season: season(10, 20),
    closes_at: april(5).start_of_day(),
    terms: Private(performer_id, usual_terms),
  }
}

// Tess has an open tour, for which Ash has made an offer.
fn sample_state() -> State {
  var state = State {}
  state.tours.put("spring", tour_by("tess"))
  invite(edit state, "ash")
  make_offer(edit state, "ash", 300)
  state
}

fn make_offer(edit state: State, hall: Str, fee: terms.Price) {
  state.offers.put(("spring", hall), Private(hall, offer_at(50, [12], fee)))
}

fn invite(edit state: State, hall: Str) {
  state.invitations.put(("spring", hall), Invitation { hall_name: hall })
}

fn set_status(edit state: State, status: Status) {
  state.tours.put("spring", Tour { ..tour_by("tess"), status })
}

// At its usual fee, the plan books Ash for the 12th.
fn save_plan(edit state: State, owner: Str = "tess", fee: terms.Price = 300) {
  bids = [Bid { hall: "ash", offer: offer_at(50, [12], fee) }]
  state.plans.put(
    "spring",
    Private(owner, planner.plan(season(10, 20), usual_terms, bids, april(5))),
  )
  set_status(edit state, :planned)
}

fn save_outcome(edit state: State, owner: Str = "ash", outcome: Outcome = :booked(april(12))) {
  state.outcomes.put(("spring", "ash"), Private(owner, outcome))
}

fn save_results(edit state: State) {
  save_plan(edit state)
  save_outcome(edit state)
}

fn closed_state() -> State {
  var state = sample_state()
  set_status(edit state, :planning)
  state
}

fn planned_state() -> State {
  var state = closed_state()
  save_results(edit state)
  state
}

// Tess's tour from the 10th to the 20th has been planned, and Ash's fee was too low.
fn empty_tour_state() -> State {
  var state = closed_state()
  save_plan(edit state, fee: 1)
  state
}

// Returns the first rule that `user_id` would break by making this edit, or "" if there's none.
fn broken_rule(
  user_id: Str,
  make_edit: fn(edit State),
  before: State,
  now: Moment = april(1).start_of_day(),
) -> Text {
  var after = copy before, tx = saved_state.fake_tx(user_id, now)
  make_edit(edit after)
  saved_state.run_rules(before, after, edit tx)
  "{(tx.broken_rule else return "").text()}"
}

fn is_allowed(
  user_id: Str,
  make_edit: fn(edit State),
  before: State = sample_state(),
  now: Moment = april(1).start_of_day(),
) -> Bool {
  broken_rule(user_id, make_edit, before, now) == ""
}

test "a tour belongs to the performer who announced it" {
  expect is_allowed("bo", state => state.tours.put("other", tour_by("bo")))
  expect not is_allowed("cy", state => state.tours.put("other", tour_by("bo")))
}

test "a tour stays as announced, unless it's canceled before closing" {
  retitled = Tour { ..tour_by("tess"), title: "Other tales" }
  expect not is_allowed("tess", state => state.tours.put("spring", retitled))
  expect not is_allowed("bo", state => state.tours.put("spring", tour_by("bo")))

  expect is_allowed("tess", state => state.remove_tour("spring"))
  expect not is_allowed("ash", state => state.remove_tour("spring"))
  expect not is_allowed("tess", state => state.remove_tour("spring"), closed_state())
}

// A tour that runs between two days, which are counted from the last day of March.
fn add_tour(edit state: State, performer_id: Str, first: Int, last: Int) {
  days = [first, last].map(day => april(1).plus_days(day - 1) else panic("there's no such day"))
  tour = Tour { ..tour_by(performer_id), season: Season { first_day: days[0], last_day: days[1] } }
  state.tours.put("{performer_id} {first}", tour)
}

test "a whole day lies between a performer's tours" {
  // Tess already has the 10th to the 20th.
  for (first, last) in [(6, 8), (22, 22)] {
    expect is_allowed("tess", state => add_tour(edit state, "tess", first, last))
  }

  for (first, last) in [(6, 9), (6, 10), (12, 13), (6, 30), (20, 25), (21, 21)] {
    expect not is_allowed("tess", state => add_tour(edit state, "tess", first, last))
    expect not is_allowed(
      "tess",
      state => add_tour(edit state, "tess", first, last),
      closed_state(),
    )
    expect is_allowed("bo", state => add_tour(edit state, "bo", first, last))
  }

  expect not is_allowed("bo", state => for day in [7, 8] { add_tour(edit state, "bo", day, day) })
}

test "only a planned tour that booked nobody gives up its season" {
  var unfinished = empty_tour_state()
  set_status(edit unfinished, :planning)

  for (first, last) in [(6, 9), (10, 20), (21, 21)] {
    expect is_allowed(
      "tess",
      state => add_tour(edit state, "tess", first, last),
      empty_tour_state(),
    )
    expect not is_allowed(
      "tess",
      state => add_tour(edit state, "tess", first, last),
      planned_state(),
    )
    expect not is_allowed("tess", state => add_tour(edit state, "tess", first, last), unfinished)
  }
}

test "a tour that booked nobody counts toward the 1,000" {
  var full = empty_tour_state()
  for i in 1..1_000 { add_tour(edit full, "tess", 20 + 2 * i, 20 + 2 * i) }
  expect broken_rule("tess", state => add_tour(edit state, "tess", 10, 20), full)
    == "You have too many tours."
}

test "a performer has at most 1,000 tours" {
  var almost_full = State {}
  for i in 1..1_000 { add_tour(edit almost_full, "bo", 10 + 2 * i, 10 + 2 * i) }
  expect is_allowed("bo", state => add_tour(edit state, "bo", 6, 6), almost_full)
  expect not is_allowed(
    "bo",
    state => for day in [6, 8] { add_tour(edit state, "bo", day, day) },
    almost_full,
  )
}

test "only the performer chooses the halls, and only until closing" {
  expect is_allowed("tess", state => invite(edit state, "birch"))
  expect not is_allowed("birch", state => invite(edit state, "birch"))
  expect not is_allowed("tess", state => invite(edit state, "birch"), now: april(5).start_of_day())
}

test "a tour has at most 500 halls" {
  expect is_allowed("tess", state => for i in 1..500 { invite(edit state, "{i}") })
  expect not is_allowed("tess", state => for i in 1..501 { invite(edit state, "{i}") })
}

test "only an invited hall makes or changes its offer" {
  expect is_allowed("ash", state => make_offer(edit state, "ash", 400))
  expect not is_allowed("tess", state => make_offer(edit state, "ash", 400))
  expect not is_allowed("birch", state => make_offer(edit state, "birch", 400))
  expect not is_allowed("birch", state => state.offers.remove(("spring", "ash")))

  for_birch = Private("birch", offer_at(50, [12], 300))
  expect not is_allowed("ash", state => state.offers.put(("spring", "ash"), for_birch))
}

test "no offer changes after closing" {
  closing = april(5).start_of_day()
  expect is_allowed("ash", state => make_offer(edit state, "ash", 400), now: closing - 1ms)
  expect not is_allowed("ash", state => make_offer(edit state, "ash", 400), now: closing)
  expect not is_allowed("ash", state => state.offers.remove(("spring", "ash")), now: closing)
}

// Saves sound results, spoils them in the same change, and returns the rule that objects.
fn rule_against(spoil: fn(edit State), before: State = closed_state()) -> Text {
  broken_rule("", state => {
    save_results(edit state)
    spoil(edit state)
  }, before)
}

test "a tour closes at its deadline or its performer's word, for good" {
  expect is_allowed("tess", state => set_status(edit state, :planning))
  expect is_allowed("", state => set_status(edit state, :planning), now: april(5).start_of_day())
  expect not is_allowed("ash", state => set_status(edit state, :planning))
  expect not is_allowed("tess", state => set_status(edit state, :open), closed_state())
  expect not is_allowed("", state => set_status(edit state, :planned), closed_state())
  expect not is_allowed("ash", state => make_offer(edit state, "ash", 400), closed_state())
}

const plan_rule = "a plan is its performer's, and is only saved at closing or reworked in time"

const outcome_rule = "an outcome is its hall's, and only changes by a cancellation or a refill"

test "results are saved after closing, for those that they belong to" {
  expect is_allowed("", state => save_results(edit state), closed_state())
  expect rule_against(state => save_plan(edit state, "ash")) == plan_rule
  expect rule_against(state => set_status(edit state, :open), sample_state()) == plan_rule

  expect rule_against(state => save_outcome(edit state, "birch")) == outcome_rule
  expect broken_rule("", state => save_outcome(edit state), sample_state()) == outcome_rule

  planned = planned_state()
  expect broken_rule("tess", state => state.plans.remove("spring"), planned) == plan_rule
  expect broken_rule("ash", state => save_outcome(edit state, "ash", :booked(april(13))), planned)
    == outcome_rule
}

test "a closing leaves the performer at home on days that have passed" {
  rule = "a closing leaves the performer at home on days that have passed"
  midnight = april(13).start_of_day()
  expect is_allowed("", state => save_results(edit state), closed_state(), now: midnight - 1ms)
  expect broken_rule("", state => save_results(edit state), closed_state(), now: midnight) == rule

  for on_the_road in [Day { date: april(11), km: 50 }, Day { date: april(11), night: :lodging }] {
    expect rule == broken_rule(
      "",
      state => {
        save_results(edit state)
        change_plan(edit state, plan => plan.days[1] = on_the_road)
      },
      closed_state(),
      now: april(12).start_of_day(),
    )
  }
}

fn change_plan(edit state: State, change: fn(edit Plan)) {
  var plan = copy opened(state.plans.get("spring") else panic("the tour is planned"))
  change(edit plan)
  state.plans.put("spring", Private("tess", plan))
}

fn cancel_ash(edit state: State, by: Party, day: Int = 12) {
  cancellation = Cancellation { date: april(day), by }
  change_plan(edit state, plan => {
    plan = rework.cancel(plan, season(10, 20), usual_terms, "ash", cancellation)
      else panic("staying at home takes no driving")
  })

  save_outcome(edit state, "ash", :canceled(cancellation))
}

test "only its hall or the performer cancels a booking, in their own name and for good" {
  for user_id in ["ash", "tess", "birch", ""] {
    for (by, allowed) in [(Party.hall, "ash"), (:performer, "tess")] {
      expect broken_rule(user_id, state => cancel_ash(edit state, by), planned_state())
        == if user_id == allowed { "" } else { outcome_rule }
    }
  }

  expect broken_rule("ash", state => cancel_ash(edit state, :hall, 13), planned_state())
    == outcome_rule
  expect broken_rule("ash", state => cancel_ash(edit state, :hall), empty_tour_state()) != ""

  var canceled = planned_state()
  cancel_ash(edit canceled, :hall)
  expect broken_rule("tess", state => cancel_ash(edit state, :performer), canceled) == outcome_rule
  expect broken_rule("tess", state => save_results(edit state), canceled) == outcome_rule
}

test "nothing is canceled once the season has started" {
  start = april(10).start_of_day()
  expect is_allowed("ash", state => cancel_ash(edit state, :hall), planned_state(), start - 1ms)
  expect broken_rule("ash", state => cancel_ash(edit state, :hall), planned_state(), start)
    == plan_rule
}

test "a show keeps its day and its terms until its hall is told that it's canceled" {
  rule = "a show keeps its day and its terms until it's canceled"
  expect broken_rule("tess", state => save_plan(edit state, fee: 301), planned_state()) == rule
  expect broken_rule(
    "tess",
    state => change_plan(edit state, plan => plan.days.swap(2, 3)),
    planned_state(),
  ) == rule

  expect broken_rule("tess", state => {
    cancel_ash(edit state, :performer)
    save_outcome(edit state)
  }, planned_state()) == "a plan only changes along with its halls' outcomes"
}

test "a hall's outcome is the one that the plan has for it" {
  rule = "a hall's outcome is the one that the plan has for it"
  expect rule_against(state => save_outcome(edit state, "ash", :booked(april(13)))) == rule
  expect rule_against(state => save_outcome(edit state, "ash", :declined(:too_near))) == rule
  expect broken_rule("", state => save_outcome(edit state), closed_state()) == rule

  // The plan names Ash, whose offer is no longer there.
  var withdrawn = closed_state()
  withdrawn.offers.remove(("spring", "ash"))
  expect rule_against(_ => {}, withdrawn) == rule
}

test "once there's a plan, each hall that offered has a result" {
  rule = "once there's a plan, each hall that offered has a result"
  expect rule_against(state => state.outcomes.remove(("spring", "ash"))) == rule
  expect rule_against(state => set_status(edit state, :planning)) == rule

  var with_birch = closed_state()
  invite(edit with_birch, "birch")
  expect rule_against(_ => {}, with_birch) == ""
  make_offer(edit with_birch, "birch", 200)
  expect rule_against(_ => {}, with_birch) == rule
}

// Bo has a tour at the same time as Tess, and has invited Ash and Birch.
fn with_second_tour(take state: State) -> State {
  state.tours.put("second", tour_by("bo"))
  for hall in ["ash", "birch"] {
    state.invitations.put(("second", hall), Invitation { hall_name: hall })
  }

  state
}

fn offer_to_bo(edit state: State, hall: Str, days: [Int]) {
  state.offers.put(("second", hall), Private(hall, offer_at(50, days, 300)))
}

test "a hall offers no date that it holds for another tour" {
  rule = "a hall offers no date that it holds for another tour"

  // Ash offers Tess the 12th and the 14th. The plan books it for the 12th.
  var open = with_second_tour(sample_state())
  open.offers.put(("spring", "ash"), Private("ash", offer_at(50, [12, 14], 300)))
  var planning = copy open
  set_status(edit planning, :planning)
  var booked = copy planning
  save_results(edit booked)
  var declined = copy booked
  save_outcome(edit declined, "ash", :declined(:fee_too_low))

  var canceled = copy booked
  cancel_ash(edit canceled, :hall)

  var on_standby = copy declined
  stand_by(edit on_standby, [13, 15])

  cases: List<(State, List<Int>)> = [
    (open, [12, 14]),
    (planning, [12, 14]),
    (booked, [12]),
    (declined, []),
    (canceled, []),
    (on_standby, [13, 15]),
  ]
  for (before, held) in cases {
    for day in 11..=15 {
      expect broken_rule("ash", state => offer_to_bo(edit state, "ash", [20, day]), before)
        == if held.has(day) { rule } else { "" }
      expect is_allowed("birch", state => offer_to_bo(edit state, "birch", [20, day]), before)
    }
  }
}

fn stand_by(edit state: State, days: [Int] = [13], owner: Str = "ash") {
  standby = Standby { dates: days.map(day => april(day)) }
  state.standbys.put(("spring", "ash"), Private(owner, standby))
}

fn withdraw_standby(edit state: State) { state.standbys.remove(("spring", "ash")) }

fn declined_state() -> State {
  var state = empty_tour_state()
  save_outcome(edit state, "ash", :declined(:fee_too_low))
  state
}

test "only a declined hall changes its standby, and in time" {
  start = april(10).start_of_day()
  expect is_allowed("ash", state => stand_by(edit state), declined_state(), start - 1ms)
  expect not is_allowed("ash", state => stand_by(edit state), declined_state(), start)
  expect not is_allowed("tess", state => stand_by(edit state), declined_state())
  expect not is_allowed("ash", state => stand_by(edit state, owner: "tess"), declined_state())
  for before in [sample_state(), closed_state(), planned_state()] {
    expect not is_allowed("ash", state => stand_by(edit state), before)
  }

  var on_standby = declined_state()
  stand_by(edit on_standby)
  expect is_allowed("ash", state => withdraw_standby(edit state), on_standby, start)
  expect not is_allowed("tess", state => withdraw_standby(edit state), on_standby)
}

test "a hall stands by for no date that it holds for another tour" {
  var before = with_second_tour(declined_state())
  offer_to_bo(edit before, "ash", [14])
  expect is_allowed("ash", state => stand_by(edit state, [12, 13]), before)
  expect broken_rule("ash", state => stand_by(edit state, [13, 14]), before)
    == "a hall offers no date that it holds for another tour"
}

test "only the performer starts a refill, before the season, and if it's free" {
  start = april(10).start_of_day()
  expect is_allowed(
    "tess",
    state => set_status(edit state, :refilling),
    planned_state(),
    start - 1ms,
  )
  expect not is_allowed("tess", state => set_status(edit state, :refilling), planned_state(), start)
  expect not is_allowed("ash", state => set_status(edit state, :refilling), planned_state())
  expect not is_allowed("tess", state => set_status(edit state, :refilling), closed_state())

  for (first, rule) in [(21, "a whole day lies between a performer's tours"), (22, "")] {
    var before = declined_state()
    add_tour(edit before, "tess", first, 25)
    expect broken_rule("tess", state => set_status(edit state, :refilling), before) == rule
  }

  expect not is_allowed("tess", state => add_tour(edit state, "tess", 10, 20), refilling_state())
}

// Ash was declined for the 12th, and stands by for the 13th.
fn refilling_state(status: Status = :refilling) -> State {
  var state = declined_state()
  stand_by(edit state)
  set_status(edit state, status)
  state
}

fn save_refill(edit state: State, day: Int = 13) {
  bids = [Bid { hall: "ash", offer: offer_at(50, [day], 300) }]
  change_plan(edit state, plan => plan = rework.refill(plan, season(10, 20), usual_terms, bids))
  save_outcome(edit state, "ash", :booked(april(day)))
  withdraw_standby(edit state)
  set_status(edit state, :planned)
}

test "only a refill books a declined hall, on a date that it stood by for, and ends its standby" {
  expect is_allowed("", state => save_refill(edit state), refilling_state())
  expect broken_rule("", state => save_refill(edit state, 12), refilling_state())
    == "a hall is only booked on a date that it held"
  expect broken_rule("ash", state => save_refill(edit state), refilling_state(:planned))
    == outcome_rule
  expect broken_rule("", state => {
    save_refill(edit state)
    stand_by(edit state)
  }, refilling_state()) == outcome_rule
}

test "standbys and bookings are frozen during a refill" {
  expect not is_allowed("ash", state => stand_by(edit state, [14]), refilling_state())
  expect not is_allowed("ash", state => withdraw_standby(edit state), refilling_state())

  var booked = planned_state()
  set_status(edit booked, :refilling)
  expect broken_rule("ash", state => cancel_ash(edit state, :hall), booked) == outcome_rule
}

test "older offers that share a date can be planned or withdrawn, but not made again" {
  var open = with_second_tour(sample_state())
  offer_to_bo(edit open, "ash", [12])
  expect is_allowed("ash", state => state.offers.remove(("second", "ash")), open)
  expect is_allowed("ash", state => offer_to_bo(edit state, "ash", [13]), open)
  expect not is_allowed("ash", state => offer_to_bo(edit state, "ash", [12, 13]), open)

  var planning = copy open
  set_status(edit planning, :planning)
  expect rule_against(_ => {}, planning) == ""
}

test "a hall is only booked on a date that it held" {
  var before = closed_state()
  before.offers.put(("spring", "ash"), Private("ash", offer_at(50, [13], 300)))
  expect rule_against(_ => {}, before) == "a hall is only booked on a date that it held"
}

test "no two halls of a tour have the same name" {
  invitations = sample_state().invitations
  expect invitations.has_conflict(("spring", "birch"), Invitation { hall_name: "ash" })
  expect not invitations.has_conflict(("autumn", "ash"), Invitation { hall_name: "ash" })
}

test "nothing outlasts the tour or the invitation that it belongs to" {
  expect is_allowed("tess", state => state.remove_invitation(("spring", "ash")))
  expect not is_allowed("tess", state => state.offers.remove(("spring", "ash")))
  expect not is_allowed("tess", state => state.invitations.remove(("spring", "ash")))
  expect not is_allowed("tess", state => state.tours.remove("spring"))
}
