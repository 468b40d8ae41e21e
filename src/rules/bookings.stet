// The rules that keep a booking as it is, unless it's canceled. A booking is saved twice: as a show
// in the performer's plan, and as its hall's outcome. These say how each may change, and that
// neither changes without the other.
part of state

// Proved. The first plan comes from the closing. A later one comes from a refill, or from a
// cancellation before the season. None is ever deleted.
fn plan_is_saved_only_at_closing_or_rework(before: State, after: State, edit tx: Tx) {
  may_be_saved = after.plans.all_changes(before.plans, (tour_id, old_plan, new_plan) => {
    before.tours.get(tour_id) is some(tour)
      and new_plan?.owner == tour.performer_id
      and if old_plan is none {
        tour.status is :planning
      } else {
        tour.may_change(tx.now) or tour.status is :refilling
      }
  })

  kept = tx.keeps_rule(
    "a plan is its performer's, and is only saved at closing or reworked in time",
    may_be_saved,
  )
  proved require kept
}

// Proved. An outcome is first saved at closing. After that, a booking can be canceled before the
// season, in the name of whoever asked, and a refill can book a declined hall.
fn outcome_changes_only_by_cancellation_or_refill(before: State, after: State, edit tx: Tx) {
  is_allowed_step = after.outcomes.all_changes(before.outcomes, (key, old_outcome, new_outcome) => {
    tour = before.tours.get(key.0) else return false
    stored = new_outcome else return false
    if stored.owner != key.1 { return false }
    match (opened(old_outcome else return tour.status is :planning), opened(stored)) {
      (:booked(date), :canceled(canceled)) => tour.may_change(tx.now)
        and canceled.date == date
        and tx.user_id == if canceled.by is :hall { key.1 } else { tour.performer_id }
      (:declined(_), :booked(_)) => tour.status is :refilling and not after.standbys.has(key)
      _ => false
    }
  })

  kept = tx.keeps_rule(
    "an outcome is its hall's, and only changes by a cancellation or a refill",
    is_allowed_step,
  )
  proved require kept
}

// Proved. The hall also has to have made an offer.
fn changed_outcome_agrees_with_plan(before: State, after: State, edit tx: Tx) {
  is_as_planned = after.outcomes.all_changes(before.outcomes, (key, _, outcome) => {
    after.offers.has(key)
      and after.invitations.get(key) is some(invitation)
      and after.plans.read(key.0, plan => outcome_in(plan, invitation.hall_name))
        is some(some(planned))
      and outcome == Private(key.1, planned)
  })

  kept = tx.keeps_rule("a hall's outcome is the one that the plan has for it", is_as_planned)
  proved require kept
}

// Only checked. src/rework.stet proves that a cancellation changes one hall's answer, and that a
// refill only adds bookings. But a proof can't follow a plan through the job queue.
fn changed_plan_agrees_with_every_outcome(before: State, after: State, edit tx: Tx) {
  agrees = after.plans.all_changes(before.plans, (tour_id, _, plan) => {
    after.outcomes.all().under(tour_id).to_list().all(((key, outcome)) => {
      after.invitations.get(key) is some(invitation)
        and plan is some(stored)
        and outcome_in(stored, invitation.hall_name) == opened(outcome)
    })
  })

  tx.guard_rule("a plan only changes along with its halls' outcomes", agrees)
}

// Only checked. src/rework.stet proves that a cancellation or a refill keeps the other shows, but a
// proof can't follow a plan through the job queue.
fn show_stays_until_canceled(before: State, after: State, edit tx: Tx) {
  has_every_show = after.plans.all_changes(before.plans, (_, old_plan, new_plan) => {
    was = old_plan else return true
    new_plan is some(plan) and keeps_shows(opened(was), opened(plan))
  })

  tx.guard_rule("a show keeps its day and its terms until it's canceled", has_every_show)
}

// Whether each show that was in a plan is still there, or else was canceled on that date.
fn keeps_shows(was: Plan, plan: Plan) -> Bool {
  was.days.size == plan.days.size and List.filled_by(was.days.size, i => i).all(i => {
    bid = was.days[i].show else return true
    plan.days[i].show == bid
      or (plan.outcomes.get(bid.hall) is some(:canceled(canceled))
        and canceled.date == was.days[i].date)
  })
}

fn outcome_in(stored: Private<Plan>, hall_name: Str) -> Outcome? {
  opened(stored).outcomes.get(hall_name)
}
