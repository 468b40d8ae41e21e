// The rules that keep a hall from being booked twice for one date. It can't come to hold a date for
// two tours, and it's only booked on a date that it holds.
part of state

// Proved. Only an offer or a standby that changes is tested, since older offers may share a date.
fn hall_sends_no_date_held_elsewhere(before: State, after: State, edit tx: Tx) {
  has_free_dates = after.offers.all_changes(
    before.offers,
    (key, _, _) => shares_no_date(after, key),
  )
    and after.standbys.all_changes(before.standbys, (key, _, standby) => {
      standby is none or shares_no_date(after, key)
    })

  kept = tx.keeps_rule("a hall offers no date that it holds for another tour", has_free_dates)
  proved require kept
}

// Only checked. The planner is proved to keep to a hall's dates, but a proof can't follow a plan
// through the job queue.
fn hall_is_booked_on_a_date_it_held(before: State, after: State, edit tx: Tx) {
  is_booked_as_held = after.outcomes.all_changes(before.outcomes, (key, _, outcome) => {
    if outcome is some(stored) and opened(stored) is :booked(date) {
      dates_held(before, key).has(date)
    } else {
      true
    }
  })

  tx.guard_rule("a hall is only booked on a date that it held", is_booked_as_held)
}

// ## What a hall holds

// A hall holds all of its offer's dates until it has an outcome. Then it only holds the one that's
// booked, or those that it stands by for.
pub spec fn holds(state: State, key: HallKey, date: Date) -> Bool {
  state.offers.row(key) is some(stored) and match state.outcomes.row(key) {
    none => opened(stored).dates.has(date)
    some(outcome) => opened(outcome) == :booked(date)
      or (opened(outcome) is :declined(_)
        and state.standbys.row(key) is some(standby)
        and opened(standby).dates.has(date))
  }
}

fn dates_held(state: State, key: HallKey) -> List<Date> {
  claim every date: Date { result.has(date) == holds(state, key, date) }

  stored = state.offers.get(key) else return []
  outcome = state.outcomes.get(key) else return opened(stored).dates
  match opened(outcome) {
    :booked(date) => [date]
    :declined(_) => opened(state.standbys.get(key) else return []).dates
    :canceled(_) => []
  }
}

pub spec fn is_held_elsewhere(state: State, key: HallKey, date: Date) -> Bool {
  any tour_id: Text { tour_id != key.0 and holds(state, (tour_id, key.1), date) }
}

spec fn is_newly_booked(before: State, after: State, key: HallKey, date: Date) -> Bool {
  after.outcomes.row(key) is some(stored)
    and opened(stored) == :booked(date)
    and before.outcomes.row(key) != stored
}

fn shares_no_date(state: State, key: HallKey) -> Bool {
  claim result == every date: Date {
    not (holds(state, key, date) and is_held_elsewhere(state, key, date))
  }

  dates = Set.of(dates_held(state, key))
  keys = state.offers.all_with_key(it => it.hall, key.1).keys()
  for done, other in keys {
    invariant every i in 0..done {
      every date: Date {
        keys[i] == key or not (holds(state, key, date) and holds(state, keys[i], date))
      }
    }

    if other != key and dates_held(state, other).any(date => dates.has(date)) { return false }
  }

  true
}
