// The stored data, and the rules that every change to it follows.
import error
import server/private_rows { Private }
import server/saved_state { Tx }
import server/store
import ./offer { Offer }
import ./terms { Season, Terms }

pub type Title = Text where not it.is_blank() and it.size <= 400, "must be 1 to 400 bytes of text"

pub data Tour {
  performer_id: Text,
  performer_name: Text,
  title: Title,
  season: Season,
  closes_at: Moment,
  terms: Private<Terms>,
}

pub fn Tour.is_open(self, now: Moment) -> Bool { now < @closes_at }

pub fn Tour.check_is_open(self, now: Moment) {
  if not @is_open(now) {
    fail error.conflict("offers for this tour have closed", code: "closed")
  }
}

pub data TourIndexes { performer: store.Index<Text> }

pub TourIndexes is store.Indexes<Text, Tour> {
  fn add_keys(edit self, _id: Text, tour: Tour) { @performer.add(tour.performer_id) }
}

// A tour's id, and then the id of a hall's account.
pub type HallKey = (Text, Text)

pub data Invitation { hall_name: Text }
pub data InvitationIndexes { hall: store.Index<Text> }

pub InvitationIndexes is store.Indexes<HallKey, Invitation> {
  fn add_keys(edit self, key: HallKey, _invitation: Invitation) { @hall.add(key.1) }
}

pub type State {
  pub tours: store.Table<Text, Tour, store.InMemory, TourIndexes> = store.Table(),
  pub invitations: store.Table<HallKey, Invitation, store.InMemory, InvitationIndexes> =
    store.Table(),
  pub offers: store.Table<HallKey, Private<Offer>> = store.Table(),
}

pub State is store.Tables

pub const database = saved_state.Database<State>.new()

pub State is saved_state.Stored {
  keeps_members = true

  fn rules(before: State, after: State, edit tx: Tx) {
    // A new table won't compile until it's listed here.
    State { tours, invitations, offers } = after

    is_own_tour = tours.all_changes(before.tours, (_, old_tour, new_tour) => {
      match (old_tour, new_tour) {
        (none, some(tour)) => tour.performer_id == tx.user_id and tour.terms.owner == tx.user_id
        _ => true
      }
    })

    tx.guard_rule("a tour belongs to the performer who announced it", is_own_tour)

    is_as_announced = tours.all_changes(before.tours, (_, old_tour, new_tour) => {
      old_tour is none or old_tour == new_tour
    })

    tx.guard_rule("what a tour announced never changes", is_as_announced)

    is_by_performer = invitations.all_changes(before.invitations, ((tour_id, _), _, _) => {
      before.tours.get(tour_id) is some(tour)
        and tour.performer_id == tx.user_id
        and tour.is_open(tx.now)
    })

    tx.guard_rule("only the performer chooses the halls, and only until closing", is_by_performer)

    is_own_offer = offers.all_changes(before.offers, ((tour_id, hall_id), _, new_offer) => {
      hall_id == tx.user_id
        and invitations.has((tour_id, hall_id))
        and (new_offer is none or new_offer?.owner == hall_id)
    })

    tx.guard_rule("only an invited hall makes or changes its offer", is_own_offer)

    is_in_time = offers.all_changes(before.offers, ((tour_id, _), _, _) => {
      before.tours.get(tour_id) is some(tour) and tour.is_open(tx.now)
    })

    tx.guard_rule("no offer changes after closing", is_in_time)

    tx.guard_rule(
      "a tour has at most 500 halls",
      invitations.all_changes(before.invitations, ((tour_id, _), _, _) => {
        invitations.count_under(tour_id) <= 500
      }),
      message: "This tour has too many halls.",
    )

    tx.guard_rule(
      "a performer has at most 1,000 tours",
      tours.count_by(it => it.performer, tx.user_id) <= 1_000,
      message: "You have too many tours.",
    )
  }
}
