// The rules on tours: whose they are, how their status moves, and how far apart they have to be.
part of state

// Proved.
fn tour_belongs_to_its_announcer(before: State, after: State, edit tx: Tx) {
  is_own = after.tours.all_changes(before.tours, (_, old_tour, new_tour) => {
    match (old_tour, new_tour) {
      (none, some(tour)) => tour.performer_id == tx.user_id and tour.terms.owner == tx.user_id
      _ => true
    }
  })

  kept = tx.keeps_rule("a tour belongs to the performer who announced it", is_own)
  proved require kept
}

// Proved. Only its status ever changes.
fn tour_stays_as_announced(before: State, after: State, edit tx: Tx) {
  is_as_announced = after.tours.all_changes(before.tours, (_, old_tour, new_tour) => {
    match (old_tour, new_tour) {
      (some(was), some(tour)) => tour == Tour { ..was, status: tour.status }
      (some(was), none) => was.performer_id == tx.user_id and was.is_open(tx.now)
      (none, _) => true
    }
  })

  kept =
    tx.keeps_rule("a tour stays as announced, unless it's canceled before closing", is_as_announced)
  proved require kept
}

// Proved. A tour is `open`, then `planning`, and then `planned` once it has a plan. From there it
// can only go to `refilling` and back, at its performer's word and before its season.
fn status_moves_by_allowed_steps(before: State, after: State, edit tx: Tx) {
  is_allowed_step = after.tours.all_changes(before.tours, (id, old_tour, new_tour) => {
    match (old_tour?.status, new_tour) {
      (_, none) => true
      (none, some(tour)) => tour.status is :open
      (some(status), some(tour)) => match (status, tour.status) {
        (:open, :planning) => tour.performer_id == tx.user_id or tour.closes_at <= tx.now
        (:planning, :planned) | (:refilling, :planned) => after.plans.has(id)
        (:planned, :refilling) =>
          tour.performer_id == tx.user_id and tx.now < tour.season.first_day.start_of_day()
        _ => status == tour.status
      }
    }
  })

  kept = tx.keeps_rule(
    "a tour closes at its deadline or its performer's word, for good",
    is_allowed_step,
  )
  proved require kept
}

// ## A whole day between tours

// Proved. Each tour is planned alone and ends at home. So a day between them is what keeps the
// performer's limits from one to the next. One that has no booking never leaves home, and so needs
// none. A season can't change, and a cancellation adds no show, so a tour is only tested when it's
// new, or takes its season back for a refill.
fn whole_day_lies_between_tours(before: State, after: State, edit tx: Tx) {
  has_day_between = after.tours.all_changes(before.tours, (id, old_tour, new_tour) => {
    tour = new_tour else return true
    if old_tour is not none and (holds_season(before, id) or not holds_season(after, id)) {
      return true
    }

    after.tours
      .all_with_key(it => it.performer, tour.performer_id)
      .to_list()
      .all(((other_id, other)) => {
        other_id == id or are_apart(tour.season, other.season) or not holds_season(after, other_id)
      })
  })

  kept = tx.keeps_rule("a whole day lies between a performer's tours", has_day_between)
  proved require kept
}

// This doesn't call `Season.touches`, or a slip there would change the rule along with the route.
pub fn are_apart(a: Season, b: Season) -> Bool {
  a.last_day.day_number() + 1 < b.first_day.day_number()
    or b.last_day.day_number() + 1 < a.first_day.day_number()
}

pub spec fn booked_nobody(state: State, tour_id: Str) -> Bool {
  state.tours.row(tour_id)?.status == :planned
    and state.plans.row(tour_id) is some(stored)
    and every day in opened(stored).days { day.show is none }
}

fn holds_season(state: State, tour_id: Str) -> Bool {
  claim result != booked_nobody(state, tour_id)

  is_empty = state.plans.read(tour_id, plan => opened(plan).days.all(day => day.show is none))
  state.tours.get(tour_id)?.status != :planned or is_empty != true
}

spec fn are_too_close(state: State, tour_id: Str, other_id: Str) -> Bool {
  tour_id != other_id
    and state.tours.row(tour_id) is some(tour)
    and state.tours.row(other_id) is some(other)
    and tour.performer_id == other.performer_id
    and not are_apart(tour.season, other.season)
    and not booked_nobody(state, tour_id)
    and not booked_nobody(state, other_id)
}
