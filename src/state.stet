// The stored data, and the rules that every change to it follows.
import error
import time { Date }
import server/private_rows { Private }
import server/saved_state { Tx }
import server/store
import ./itinerary { Day }
import ./offer { Offer, Standby }
import ./planner { Outcome, Plan }
import ./terms { Season, Terms }

pub type Title = Text where not it.is_blank() and it.size <= 400, "must be 1 to 400 bytes of text"

// A tour that's `refilling` still has its plan, and is shown as `planning`.
pub type Status = open | planning | planned | refilling

pub data Tour {
  performer_id: Text,
  performer_name: Text,
  title: Title,
  season: Season,
  closes_at: Moment,
  terms: Private<Terms>,
  status: Status = :open,
}

// The change that closes a tour may run late, so this looks at the deadline too.
pub fn Tour.is_open(self, now: Moment) -> Bool { @status is :open and now < @closes_at }

pub fn Tour.check_is_open(self, now: Moment) {
  if not @is_open(now) {
    fail error.conflict("offers for this tour have closed", code: "closed")
  }
}

// A planned tour can be changed until midnight UTC at the start of its season.
pub fn Tour.may_change(self, now: Moment) -> Bool {
  claim result == (@status is :planned and now.seconds() < @season.first_day.day_number() * 86_400)

  @status is :planned and now < @season.first_day.start_of_day()
}

pub fn Tour.check_is_planned(self) {
  if @status is not :planned {
    fail error.conflict("this tour hasn't been planned yet", code: "not_planned")
  }
}

pub fn Tour.check_has_plan(self) {
  if @status is not :refilling { @check_is_planned() }
}

pub fn Tour.check_may_change(self, now: Moment) {
  @check_is_planned()
  if not @may_change(now) {
    fail error.conflict("the season has started", code: "season_started")
  }
}

pub data TourIndexes { performer: store.Index<Text>, closes: store.Due }

pub TourIndexes is store.Indexes<Text, Tour> {
  fn add_keys(edit self, _id: Text, tour: Tour) {
    @performer.add(tour.performer_id)
    if tour.status is :open { @closes.add(tour.closes_at) }
  }
}

// A tour's id, and then the id of a hall's account.
pub type HallKey = (Text, Text)

pub data Invitation { hall_name: Text }
pub data InvitationIndexes { hall: store.Index<Text>, name: store.Index<(Text, Text)> }

pub InvitationIndexes is store.Indexes<HallKey, Invitation> {
  fn add_keys(edit self, key: HallKey, invitation: Invitation) {
    @hall.add(key.1)

    // A plan knows a hall by its name, so two with the same one would get each other's answer.
    @name.add_unique((key.0, invitation.hall_name))
  }
}

pub data OfferIndexes { hall: store.Index<Text> }

pub OfferIndexes is store.Indexes<HallKey, Private<Offer>> {
  fn add_keys(edit self, key: HallKey, _offer: Private<Offer>) { @hall.add(key.1) }
}

pub type State {
  pub tours: store.Table<Text, Tour, store.InMemory, TourIndexes> = store.Table(),
  pub invitations: store.Table<HallKey, Invitation, store.InMemory, InvitationIndexes> =
    store.Table(),
  pub offers: store.Table<HallKey, Private<Offer>, store.InMemory, OfferIndexes> = store.Table(),
  pub plans: store.Table<Text, Private<Plan>> = store.Table(),
  pub outcomes: store.Table<HallKey, Private<Outcome>> = store.Table(),
  pub standbys: store.Table<HallKey, Private<Standby>> = store.Table(),
}

pub State is store.Tables

pub const database = saved_state.Database<State>.new()

pub fn State.remove_invitation(edit self, key: HallKey) {
  @invitations.remove(key)
  @offers.remove(key)
}

pub fn State.remove_tour(edit self, id: Str) {
  @tours.remove(id)
  _ = @invitations.remove_range(:under(id))
  _ = @offers.remove_range(:under(id))
}

// This doesn't call `Season.touches`, or a slip there would change the rule along with the route.
pub fn are_apart(a: Season, b: Season) -> Bool {
  a.last_day.day_number() + 1 < b.first_day.day_number()
    or b.last_day.day_number() + 1 < a.first_day.day_number()
}

// ## Private rows
// These read anyone's rows, so main.stet only lets the rules call them.

fn opened<T>(stored: Private<T>) -> read T {
  stored.read(private_rows.read_as(stored.owner)) else panic("its owner can read a row")
}

pub spec fn is_declined(state: State, key: HallKey) -> Bool {
  state.offers.row(key) is not none
    and state.outcomes.row(key) is some(stored)
    and stored.owner == key.1
    and opened(stored) is :declined(_)
}

pub spec fn has_outcome(stored: Private<Plan>, hall_name: Str, outcome: Outcome) -> Bool {
  opened(stored).outcomes.get(hall_name) == outcome
}

fn outcome_in(stored: Private<Plan>, hall_name: Str) -> Outcome? {
  opened(stored).outcomes.get(hall_name)
}

// Whether each show that was in a plan is still there, or else was canceled on that date.
fn keeps_shows(was: Plan, plan: Plan) -> Bool {
  was.days.size == plan.days.size and List.filled_by(was.days.size, i => i).all(i => {
    bid = was.days[i].show else return true
    plan.days[i].show == bid
      or (plan.outcomes.get(bid.hall) is some(:canceled(canceled))
        and canceled.date == was.days[i].date)
  })
}

pub spec fn booked_nobody(state: State, tour_id: Str) -> Bool {
  state.tours.row(tour_id)?.status == :planned
    and state.plans.row(tour_id) is some(stored)
    and every day in opened(stored).days { day.show is none }
}

fn holds_season(state: State, tour_id: Str) -> Bool {
  claim result != booked_nobody(state, tour_id)

  is_empty = state.plans.read(tour_id, plan => opened(plan).days.all(day => day.show is none))
  state.tours.get(tour_id)?.status != :planned or is_empty != true
}

spec fn are_too_close(state: State, tour_id: Str, other_id: Str) -> Bool {
  tour_id != other_id
    and state.tours.row(tour_id) is some(tour)
    and state.tours.row(other_id) is some(other)
    and tour.performer_id == other.performer_id
    and not are_apart(tour.season, other.season)
    and not booked_nobody(state, tour_id)
    and not booked_nobody(state, other_id)
}

// A hall holds all of its offer's dates until it has an outcome. Then it only holds the one that's
// booked, or those that it stands by for.
pub spec fn holds(state: State, key: HallKey, date: Date) -> Bool {
  state.offers.row(key) is some(stored) and match state.outcomes.row(key) {
    none => opened(stored).dates.has(date)
    some(outcome) => opened(outcome) == :booked(date)
      or (opened(outcome) is :declined(_)
        and state.standbys.row(key) is some(standby)
        and opened(standby).dates.has(date))
  }
}

fn dates_held(state: State, key: HallKey) -> List<Date> {
  claim every date: Date { result.has(date) == holds(state, key, date) }

  stored = state.offers.get(key) else return []
  outcome = state.outcomes.get(key) else return opened(stored).dates
  match opened(outcome) {
    :booked(date) => [date]
    :declined(_) => opened(state.standbys.get(key) else return []).dates
    :canceled(_) => []
  }
}

pub spec fn is_held_elsewhere(state: State, key: HallKey, date: Date) -> Bool {
  any tour_id: Text { tour_id != key.0 and holds(state, (tour_id, key.1), date) }
}

spec fn is_newly_booked(before: State, after: State, key: HallKey, date: Date) -> Bool {
  after.outcomes.row(key) is some(stored)
    and opened(stored) == :booked(date)
    and before.outcomes.row(key) != stored
}

fn shares_no_date(state: State, key: HallKey) -> Bool {
  claim result == every date: Date {
    not (holds(state, key, date) and is_held_elsewhere(state, key, date))
  }

  dates = Set.of(dates_held(state, key))
  keys = state.offers.all_with_key(it => it.hall, key.1).keys()
  for done, other in keys {
    invariant every i in 0..done {
      every date: Date {
        keys[i] == key or not (holds(state, key, date) and holds(state, keys[i], date))
      }
    }

    if other != key and dates_held(state, other).any(date => dates.has(date)) { return false }
  }

  true
}

pub State is saved_state.Stored {
  keeps_members = true
  keeps_jobs = true

  fn rules(before: State, after: State, edit tx: Tx) {
    // A new table won't compile until it's listed here.
    State { tours, invitations, offers, plans, outcomes, standbys } = after

    // ## Tours

    is_own_tour = tours.all_changes(before.tours, (_, old_tour, new_tour) => {
      match (old_tour, new_tour) {
        (none, some(tour)) => tour.performer_id == tx.user_id and tour.terms.owner == tx.user_id
        _ => true
      }
    })

    kept_is_own_tour =
      tx.keeps_rule("a tour belongs to the performer who announced it", is_own_tour)
    proved require kept_is_own_tour

    is_as_announced = tours.all_changes(before.tours, (_, old_tour, new_tour) => {
      match (old_tour, new_tour) {
        (some(was), some(tour)) => tour == Tour { ..was, status: tour.status }
        (some(was), none) => was.performer_id == tx.user_id and was.is_open(tx.now)
        (none, _) => true
      }
    })

    kept_is_as_announced = tx.keeps_rule(
      "a tour stays as announced, unless it's canceled before closing",
      is_as_announced,
    )
    proved require kept_is_as_announced

    is_in_order = tours.all_changes(before.tours, (id, old_tour, new_tour) => {
      match (old_tour?.status, new_tour) {
        (_, none) => true
        (none, some(tour)) => tour.status is :open
        (some(status), some(tour)) => match (status, tour.status) {
          (:open, :planning) => tour.performer_id == tx.user_id or tour.closes_at <= tx.now
          (:planning, :planned) | (:refilling, :planned) => plans.has(id)
          (:planned, :refilling) =>
            tour.performer_id == tx.user_id and tx.now < tour.season.first_day.start_of_day()
          _ => status == tour.status
        }
      }
    })

    kept_is_in_order =
      tx.keeps_rule("a tour closes at its deadline or its performer's word, for good", is_in_order)
    proved require kept_is_in_order

    // Each tour is planned alone and ends at home. So a day between them is what keeps the
    // performer's limits from one to the next. One that has no booking never leaves home, and so
    // needs none. A season can't change, and a cancellation adds no show, so a tour is only tested
    // when it's new, or takes its season back for a refill.
    has_day_between = tours.all_changes(before.tours, (id, old_tour, new_tour) => {
      tour = new_tour else return true
      if old_tour is not none and (holds_season(before, id) or not holds_season(after, id)) {
        return true
      }

      tours
        .all_with_key(it => it.performer, tour.performer_id)
        .to_list()
        .all(((other_id, other)) => {
          other_id == id
            or are_apart(tour.season, other.season)
            or not holds_season(after, other_id)
        })
    })

    kept_has_day_between =
      tx.keeps_rule("a whole day lies between a performer's tours", has_day_between)
    proved require kept_has_day_between

    // So no change to any table brings two tours too close.
    if not tx.skips_proof {
      proved require every tour_id: Text, other_id: Text {
        if are_too_close(after, tour_id, other_id) { are_too_close(before, tour_id, other_id) }
      }
    }

    // ## Invitations and offers

    is_by_performer = invitations.all_changes(before.invitations, ((tour_id, _), _, _) => {
      before.tours.get(tour_id) is some(tour)
        and tour.performer_id == tx.user_id
        and tour.is_open(tx.now)
    })

    kept_is_by_performer =
      tx.keeps_rule("only the performer chooses the halls, and only until closing", is_by_performer)
    proved require kept_is_by_performer

    is_own_offer = offers.all_changes(before.offers, ((tour_id, hall_id), _, new_offer) => {
      is_invited = invitations.has((tour_id, hall_id))
      match new_offer {
        some(offer) => hall_id == tx.user_id and is_invited and offer.owner == hall_id
        none => hall_id == tx.user_id or not is_invited
      }
    })

    kept_is_own_offer =
      tx.keeps_rule("only an invited hall makes or changes its offer", is_own_offer)
    proved require kept_is_own_offer

    leaves_no_offer = invitations.all_changes(before.invitations, (key, _, invitation) => {
      invitation is not none or not offers.has(key)
    })

    kept_leaves_no_offer = tx.keeps_rule("an offer goes with its invitation", leaves_no_offer)
    proved require kept_leaves_no_offer

    leaves_no_invitation = tours.all_changes(before.tours, (id, _, tour) => {
      tour is not none or invitations.count_under(id) == 0
    })

    kept_leaves_no_invitation =
      tx.keeps_rule("an invitation goes with its tour", leaves_no_invitation)
    proved require kept_leaves_no_invitation

    is_in_time = offers.all_changes(before.offers, ((tour_id, _), _, _) => {
      before.tours.get(tour_id) is some(tour) and tour.is_open(tx.now)
    })

    kept_is_in_time = tx.keeps_rule("no offer changes after closing", is_in_time)
    proved require kept_is_in_time

    // ## Results

    is_plan_in_order = plans.all_changes(before.plans, (tour_id, old_plan, new_plan) => {
      before.tours.get(tour_id) is some(tour)
        and new_plan?.owner == tour.performer_id
        and if old_plan is none {
          tour.status is :planning
        } else {
          tour.may_change(tx.now) or tour.status is :refilling
        }
    })

    kept_is_plan_in_order = tx.keeps_rule(
      "a plan is its performer's, and is only saved at closing or reworked in time",
      is_plan_in_order,
    )
    proved require kept_is_plan_in_order

    is_outcome_in_order = outcomes.all_changes(before.outcomes, (key, old_outcome, new_outcome) => {
      tour = before.tours.get(key.0) else return false
      stored = new_outcome else return false
      if stored.owner != key.1 { return false }
      match (opened(old_outcome else return tour.status is :planning), opened(stored)) {
        (:booked(date), :canceled(canceled)) => tour.may_change(tx.now)
          and canceled.date == date
          and tx.user_id == if canceled.by is :hall { key.1 } else { tour.performer_id }
        (:declined(_), :booked(_)) => tour.status is :refilling and not standbys.has(key)
        _ => false
      }
    })

    kept_is_outcome_in_order = tx.keeps_rule(
      "an outcome is its hall's, and only changes by a cancellation or a refill",
      is_outcome_in_order,
    )
    proved require kept_is_outcome_in_order

    is_outcome_as_planned = outcomes.all_changes(before.outcomes, (key, _, outcome) => {
      offers.has(key)
        and invitations.get(key) is some(invitation)
        and plans.read(key.0, plan => outcome_in(plan, invitation.hall_name)) is some(some(planned))
        and outcome == Private(key.1, planned)
    })

    kept_is_outcome_as_planned =
      tx.keeps_rule("a hall's outcome is the one that the plan has for it", is_outcome_as_planned)
    proved require kept_is_outcome_as_planned

    answers_every_offer = plans.all_changes(before.plans, (tour_id, old_plan, _) => {
      tours.get(tour_id)?.status == :planned
        and (old_plan is not none or offers.keys_in(:under(tour_id)).all(key => outcomes.has(key)))
    })

    kept_answers_every_offer =
      tx.keeps_rule("once there's a plan, each hall that offered has a result", answers_every_offer)
    proved require kept_answers_every_offer

    // A plan that's worked out just before midnight may break this. Its job is then tried again.
    uses_no_past_day = plans.all_changes(before.plans, (_, old_plan, new_plan) => {
      if old_plan is not none { return true }
      opened(new_plan else return true).days.all(day => {
        day.date >= time.date(tx.now) or day == Day { date: day.date }
      })
    })

    tx.guard_rule(
      "a closing leaves the performer at home on days that have passed",
      uses_no_past_day,
    )

    // With the rules on outcomes, these two keep a booking as it is unless it's canceled.
    is_plan_told = plans.all_changes(before.plans, (tour_id, _, plan) => {
      outcomes.all().under(tour_id).to_list().all(((key, outcome)) => {
        invitations.get(key) is some(invitation)
          and plan is some(stored)
          and outcome_in(stored, invitation.hall_name) == opened(outcome)
      })
    })

    tx.guard_rule("a plan only changes along with its halls' outcomes", is_plan_told)

    keeps_bookings = plans.all_changes(before.plans, (_, old_plan, new_plan) => {
      was = old_plan else return true
      new_plan is some(plan) and keeps_shows(opened(was), opened(plan))
    })

    tx.guard_rule("a show keeps its day and its terms until it's canceled", keeps_bookings)

    // ## Standby

    // A refill also takes away the standby of each hall that it books.
    is_own_standby = standbys.all_changes(before.standbys, (key, _, new_standby) => {
      tour = before.tours.get(key.0) else return false
      match new_standby {
        some(standby) => key.1 == tx.user_id
          and standby.owner == key.1
          and tour.may_change(tx.now)
          and outcomes.get(key) is some(outcome)
          and opened(outcome) is :declined(_)
        none => if tour.status is :refilling {
          outcomes.get(key) is some(outcome) and opened(outcome) is :booked(_)
        } else {
          key.1 == tx.user_id and tour.status is :planned
        }
      }
    })

    kept_is_own_standby =
      tx.keeps_rule("only a declined hall changes its standby, and in time", is_own_standby)
    proved require kept_is_own_standby

    // ## A hall's dates

    // Only an offer or a standby that changes is tested, since older offers may share a date.
    has_free_dates = offers.all_changes(before.offers, (key, _, _) => shares_no_date(after, key))
      and standbys.all_changes(before.standbys, (key, _, standby) => {
        standby is none or shares_no_date(after, key)
      })

    kept_has_free_dates =
      tx.keeps_rule("a hall offers no date that it holds for another tour", has_free_dates)
    proved require kept_has_free_dates

    // The planner is proved to keep to this, but a proof can't follow a plan through the job queue.
    is_booked_as_held = outcomes.all_changes(before.outcomes, (key, _, outcome) => {
      if outcome is some(stored) and opened(stored) is :booked(date) {
        dates_held(before, key).has(date)
      } else {
        true
      }
    })

    tx.guard_rule("a hall is only booked on a date that it held", is_booked_as_held)

    // So a date is only ever held twice if it already was, whatever the change does to any table.
    // That rule covers a new booking, and this covers every other way to hold a date.
    if not tx.skips_proof {
      proved require every key: HallKey, date: Date {
        if holds(after, key, date) and is_held_elsewhere(after, key, date) {
          holds(before, key, date) or is_newly_booked(before, after, key, date)
        }
      }
    }

    // ## Quotas
    // A request may break these, and then gets 409 with the message.

    tx.guard_rule(
      "a tour has at most 500 halls",
      invitations.all_changes(before.invitations, ((tour_id, _), _, _) => {
        invitations.count_under(tour_id) <= 500
      }),
      message: "This tour has too many halls.",
    )

    tx.guard_rule(
      "a performer has at most 1,000 tours",
      tours.count_by(it => it.performer, tx.user_id) <= 1_000,
      message: "You have too many tours.",
    )
  }
}
