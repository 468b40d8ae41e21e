// The stored data, and the list of the rules that every change to it follows.
part rules/tours, rules/offers, rules/bookings, rules/closing, rules/held_dates, rules/quotas

import error
import time { Date }
import server/private_rows { Private }
import server/saved_state { Tx }
import server/store
import ./itinerary { Day }
import ./offer { Offer, Standby }
import ./outcome { Outcome }
import ./plan { Plan }
import ./terms { Season, Terms }

pub type Title = Text where not it.is_blank() and it.size <= 400, "must be 1 to 400 bytes of text"

// A tour that's `refilling` still has its plan, and is shown as `planning`.
pub type Status = open | planning | planned | refilling

pub data Tour {
  performer_id: Text,
  performer_name: Text,
  title: Title,
  season: Season,
  closes_at: Moment,
  terms: Private<Terms>,
  status: Status = :open,
}

// The change that closes a tour may run late, so this looks at the deadline too.
pub fn Tour.is_open(self, now: Moment) -> Bool { @status is :open and now < @closes_at }

pub fn Tour.check_is_open(self, now: Moment) {
  if not @is_open(now) {
    fail error.conflict("offers for this tour have closed", code: "closed")
  }
}

// A planned tour can be changed until midnight UTC at the start of its season.
pub fn Tour.may_change(self, now: Moment) -> Bool {
  claim result == (@status is :planned and now.seconds() < @season.first_day.day_number() * 86_400)

  @status is :planned and now < @season.first_day.start_of_day()
}

pub fn Tour.check_is_planned(self) {
  if @status is not :planned {
    fail error.conflict("this tour hasn't been planned yet", code: "not_planned")
  }
}

pub fn Tour.check_has_plan(self) {
  if @status is not :refilling { @check_is_planned() }
}

pub fn Tour.check_may_change(self, now: Moment) {
  @check_is_planned()
  if not @may_change(now) {
    fail error.conflict("the season has started", code: "season_started")
  }
}

pub data TourIndexes { performer: store.Index<Text>, closes: store.Due }

pub TourIndexes is store.Indexes<Text, Tour> {
  fn add_keys(edit self, _id: Text, tour: Tour) {
    @performer.add(tour.performer_id)
    if tour.status is :open { @closes.add(tour.closes_at) }
  }
}

// A tour's id, and then the id of a hall's account.
pub type HallKey = (Text, Text)

pub data Invitation { hall_name: Text }
pub data InvitationIndexes { hall: store.Index<Text>, name: store.Index<(Text, Text)> }

pub InvitationIndexes is store.Indexes<HallKey, Invitation> {
  fn add_keys(edit self, key: HallKey, invitation: Invitation) {
    @hall.add(key.1)

    // A plan knows a hall by its name, so two with the same one would get each other's answer.
    @name.add_unique((key.0, invitation.hall_name))
  }
}

pub data OfferIndexes { hall: store.Index<Text> }

pub OfferIndexes is store.Indexes<HallKey, Private<Offer>> {
  fn add_keys(edit self, key: HallKey, _offer: Private<Offer>) { @hall.add(key.1) }
}

pub type State {
  pub tours: store.Table<Text, Tour, store.InMemory, TourIndexes> = store.Table(),
  pub invitations: store.Table<HallKey, Invitation, store.InMemory, InvitationIndexes> =
    store.Table(),
  pub offers: store.Table<HallKey, Private<Offer>, store.InMemory, OfferIndexes> = store.Table(),
  pub plans: store.Table<Text, Private<Plan>> = store.Table(),
  pub outcomes: store.Table<HallKey, Private<Outcome>> = store.Table(),
  pub standbys: store.Table<HallKey, Private<Standby>> = store.Table(),
}

pub State is store.Tables

pub const database = saved_state.Database<State>.new()

pub fn State.remove_invitation(edit self, key: HallKey) {
  @invitations.remove(key)
  @offers.remove(key)
}

pub fn State.remove_tour(edit self, id: Str) {
  @tours.remove(id)
  _ = @invitations.remove_range(:under(id))
  _ = @offers.remove_range(:under(id))
}

// ## Private rows
// These read anyone's rows, so main.stet only lets the rules call them.

fn opened<T>(stored: Private<T>) -> read T {
  stored.read(private_rows.read_as(stored.owner)) else panic("its owner can read a row")
}

pub spec fn is_declined(state: State, key: HallKey) -> Bool {
  state.offers.row(key) is not none
    and state.outcomes.row(key) is some(stored)
    and stored.owner == key.1
    and opened(stored) is :declined(_)
}

pub spec fn has_outcome(stored: Private<Plan>, hall_name: Str, outcome: Outcome) -> Bool {
  opened(stored).outcomes.get(hall_name) == outcome
}

pub State is saved_state.Stored {
  keeps_members = true
  keeps_jobs = true

  // Each rule is a function in rules/. All of them run on every change, which saves nothing if it
  // breaks one, and the first that's broken is logged. Where a rule's comment says "Proved", it's
  // also proved that no route or job can break it. The others say why they're only checked.
  fn rules(before: State, after: State, edit tx: Tx) {
    // A new table won't compile until it's listed here, as a reminder to give it rules.
    State { tours: _, invitations: _, offers: _, plans: _, outcomes: _, standbys: _ } = after

    // rules/tours.stet
    tour_belongs_to_its_announcer(before, after, edit tx)
    tour_stays_as_announced(before, after, edit tx)
    status_moves_by_allowed_steps(before, after, edit tx)
    whole_day_lies_between_tours(before, after, edit tx)

    // rules/offers.stet
    performer_invites_until_closing(before, after, edit tx)
    only_invited_hall_writes_its_offer(before, after, edit tx)
    offer_is_deleted_with_its_invitation(before, after, edit tx)
    invitation_is_deleted_with_its_tour(before, after, edit tx)
    offer_changes_only_while_open(before, after, edit tx)
    only_declined_hall_writes_its_standby(before, after, edit tx)

    // rules/bookings.stet
    plan_is_saved_only_at_closing_or_rework(before, after, edit tx)
    outcome_changes_only_by_cancellation_or_refill(before, after, edit tx)
    changed_outcome_agrees_with_plan(before, after, edit tx)
    changed_plan_agrees_with_every_outcome(before, after, edit tx)
    show_stays_until_canceled(before, after, edit tx)

    // rules/closing.stet
    first_plan_answers_every_offer(before, after, edit tx)
    first_plan_uses_no_past_day(before, after, edit tx)

    // rules/held_dates.stet
    hall_sends_no_date_held_elsewhere(before, after, edit tx)
    hall_is_booked_on_a_date_it_held(before, after, edit tx)

    // rules/quotas.stet
    tour_has_at_most_500_halls(before, after, edit tx)
    performer_has_at_most_1000_tours(after, edit tx)

    // A rule only tests the rows that changed. What follows never runs, and is proved of all rows,
    // whatever a change does to any table.
    if not tx.skips_proof {
      // No change brings two tours too close.
      proved require every tour_id: Text, other_id: Text {
        if are_too_close(after, tour_id, other_id) { are_too_close(before, tour_id, other_id) }
      }

      // A date is only held twice if it already was. A new booking is left to
      // `hall_is_booked_on_a_date_it_held`, and this covers every other way to hold a date.
      proved require every key: HallKey, date: Date {
        if holds(after, key, date) and is_held_elsewhere(after, key, date) {
          holds(before, key, date) or is_newly_booked(before, after, key, date)
        }
      }
    }
  }
}
