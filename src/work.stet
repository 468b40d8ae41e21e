// How long the search goes on. Its work is counted and not timed, so that the same offers always
// give the same tour. It's counted as it's done, since one round may cost hundreds of times as much
// as another. The count decides where the search stops, and so to change a rate changes routes.
import ./terms { Money }

// This lasts a few seconds.
pub const usual_work_allowed = 1_500_000_000

// What the search is charged for. Each rate is roughly how long that takes.
pub table Task  | rate: Int {
  // Looking for a hall's days
  hall_compared | 1
  clearing_step | 3
  day_sampled   | 3
  day_tried     | 25

  // Changing a route
  stop_priced   | 50

  // Sweeping
  day_swept     | 10
  visit_tried   | 30
  trail_passed  | 3
  way_compared  | 1
  leg_priced    | 8
  stop_compared | 2
}

// `limit` is what `done` may reach in this stage of the search.
pub type Work { pub limit: Int, done: Int = 0 }

pub fn Work.new(limit: Int) -> Work { Work { limit } }

pub inline fn Work.charge(edit self, task: Task, count: Int = 1) { @done += task.rate * count }

pub fn Work.is_over_limit(self) -> Bool { @done > @limit }

// ## Rounds

const rounds_per_hall = 100
const rounds_per_pair_of_halls = 40

// One sweep may cost as much as hundreds of shakes, so they share the work and not the rounds.
const percent_of_work_for_sweeps = 40

// A round is charged at least its share of the allowance, so that a small tour ends early.
pub fn least_per_round(work_allowed: Int, hall_count: Size) -> Int {
  most_rounds = hall_count * (rounds_per_hall + rounds_per_pair_of_halls * hall_count)
  work_allowed.ceil_div(most_rounds)
}

// Shares out the work that's left in a stage, among the rounds that improve one route.
pub type Rounds {
  least_per_round: Int,
  started_at: Int,
  allowed: Int,
  spent: Int = 0,  // By the rounds that have ended.
  spent_on_sweeps: Int = 0,
}

pub fn Rounds.new(work: Work, least_per_round: Int) -> Rounds {
  Rounds { least_per_round, started_at: work.done, allowed: work.limit - work.done }
}

pub fn Rounds.are_over(self) -> Bool { @spent >= @allowed }

pub fn Rounds.is_sweep_due(self) -> Bool {
  100 * @spent_on_sweeps < percent_of_work_for_sweeps * @spent
}

// The whole amount in the first round, and less of it as the work runs out.
pub fn Rounds.dwindling(self, amount: Money) -> Money {
  (amount * (@allowed - @spent)).div(@allowed, :down)
}

pub fn Rounds.end_one(edit self, edit work: Work) {
  cost = max(work.done - @started_at - @spent, @least_per_round)
  if @is_sweep_due() { @spent_on_sweeps += cost }
  @spent += cost
  work.done = @started_at + @spent
}
