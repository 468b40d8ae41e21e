// The rules on a tour's first plan, which its closing saves.
part of state

// Proved. Saving any plan also leaves its tour `planned`.
fn first_plan_answers_every_offer(before: State, after: State, edit tx: Tx) {
  answers_every_offer = after.plans.all_changes(before.plans, (tour_id, old_plan, _) => {
    after.tours.get(tour_id)?.status == :planned
      and (old_plan is not none
        or after.offers.keys_in(:under(tour_id)).all(key => after.outcomes.has(key)))
  })

  kept =
    tx.keeps_rule("once there's a plan, each hall that offered has a result", answers_every_offer)
  proved require kept
}

// Only checked, since a plan that's worked out just before midnight, and saved after it, really can
// break this. Its job is then tried again.
fn first_plan_uses_no_past_day(before: State, after: State, edit tx: Tx) {
  uses_no_past_day = after.plans.all_changes(before.plans, (_, old_plan, new_plan) => {
    if old_plan is not none { return true }
    opened(new_plan else return true).days.all(day => {
      day.date >= time.date(tx.now) or day == Day { date: day.date }
    })
  })

  tx.guard_rule("a closing leaves the performer at home on days that have passed", uses_no_past_day)
}
