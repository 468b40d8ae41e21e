// The limits on how much is stored. The routes leave them to these rules, so an honest request can
// break one, and then gets 409 with its message. That's why they're only checked.
part of state

fn tour_has_at_most_500_halls(before: State, after: State, edit tx: Tx) {
  has_room = after.invitations.all_changes(before.invitations, ((tour_id, _), _, _) => {
    after.invitations.count_under(tour_id) <= 500
  })

  tx.guard_rule("a tour has at most 500 halls", has_room, message: "This tour has too many halls.")
}

fn performer_has_at_most_1000_tours(after: State, edit tx: Tx) {
  has_room = after.tours.count_by(it => it.performer, tx.user_id) <= 1_000
  tx.guard_rule(
    "a performer has at most 1,000 tours",
    has_room,
    message: "You have too many tours.",
  )
}
