// The rules on what halls are asked and what they send: invitations, offers and standbys.
part of state

// Proved.
fn performer_invites_until_closing(before: State, after: State, edit tx: Tx) {
  is_by_performer = after.invitations.all_changes(before.invitations, ((tour_id, _), _, _) => {
    before.tours.get(tour_id) is some(tour)
      and tour.performer_id == tx.user_id
      and tour.is_open(tx.now)
  })

  kept =
    tx.keeps_rule("only the performer chooses the halls, and only until closing", is_by_performer)
  proved require kept
}

// Proved. Someone else may delete an offer, but only along with its invitation.
fn only_invited_hall_writes_its_offer(before: State, after: State, edit tx: Tx) {
  is_own = after.offers.all_changes(before.offers, ((tour_id, hall_id), _, new_offer) => {
    is_invited = after.invitations.has((tour_id, hall_id))
    match new_offer {
      some(offer) => hall_id == tx.user_id and is_invited and offer.owner == hall_id
      none => hall_id == tx.user_id or not is_invited
    }
  })

  kept = tx.keeps_rule("only an invited hall makes or changes its offer", is_own)
  proved require kept
}

// Proved.
fn offer_is_deleted_with_its_invitation(before: State, after: State, edit tx: Tx) {
  leaves_no_offer = after.invitations.all_changes(before.invitations, (key, _, invitation) => {
    invitation is not none or not after.offers.has(key)
  })

  kept = tx.keeps_rule("an offer goes with its invitation", leaves_no_offer)
  proved require kept
}

// Proved.
fn invitation_is_deleted_with_its_tour(before: State, after: State, edit tx: Tx) {
  leaves_no_invitation = after.tours.all_changes(before.tours, (id, _, tour) => {
    tour is not none or after.invitations.count_under(id) == 0
  })

  kept = tx.keeps_rule("an invitation goes with its tour", leaves_no_invitation)
  proved require kept
}

// Proved.
fn offer_changes_only_while_open(before: State, after: State, edit tx: Tx) {
  is_tour_open = after.offers.all_changes(before.offers, ((tour_id, _), _, _) => {
    before.tours.get(tour_id) is some(tour) and tour.is_open(tx.now)
  })

  kept = tx.keeps_rule("no offer changes after closing", is_tour_open)
  proved require kept
}

// Proved. A declined hall sets its standby before the season, and may withdraw it whenever the tour
// is `planned`. A refill also takes away the standby of each hall that it books.
fn only_declined_hall_writes_its_standby(before: State, after: State, edit tx: Tx) {
  is_own = after.standbys.all_changes(before.standbys, (key, _, new_standby) => {
    tour = before.tours.get(key.0) else return false
    match new_standby {
      some(standby) => key.1 == tx.user_id
        and standby.owner == key.1
        and tour.may_change(tx.now)
        and after.outcomes.get(key) is some(outcome)
        and opened(outcome) is :declined(_)
      none => if tour.status is :refilling {
        after.outcomes.get(key) is some(outcome) and opened(outcome) is :booked(_)
      } else {
        key.1 == tx.user_id and tour.status is :planned
      }
    }
  })

  kept = tx.keeps_rule("only a declined hall changes its standby, and in time", is_own)
  proved require kept
}
