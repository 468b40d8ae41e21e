// Who may cancel a booking, stand by or refill, and when. The three share their refusals.
import server/scenarios { Reply, TestClient }
import ./helpers { Offer, Tour, announce, expect_refused, log_in, set_clock, sign_up, with_server }

with scenarios

// Each change that needs a planned tour, from a caller who may make it.
fn try_changes(tour: Tour, booked: TestClient, declined: TestClient) -> List<Reply> {
  [
    tour.cancel_by(booked),
    tour.cancel_booking("ashby"),
    tour.cancel_booking("nobody"),
    tour.stand_by(declined, [7]),
    tour.stand_by(booked, [11]),
    tour.ask_to_refill(),
  ]
}

fn expect_wrong_callers_refused(tour: Tour, hall: TestClient, stranger: TestClient) {
  as_hall = tour.called_by(hall)
  for reply in [as_hall.ask_to_refill(), as_hall.cancel_booking("birch")] {
    expect_refused(reply, 403, "not_the_performer")
  }

  tess = tour.performer
  for reply in [tour.stand_by(tess, [5]), tour.withdraw_standby(tess), tour.cancel_by(tess)] {
    expect_refused(reply, 403, "not_a_hall")
  }

  for reply in try_changes(tour.called_by(stranger), stranger, stranger) {
    expect reply.status() == 404
  }

  expect tour.standby_of(stranger).status() == 404
  expect tour.withdraw_standby(stranger).status() == 404
}

test "a tour is changed by the right caller, once it's planned and until its season" {
  with_server(() => {
    var tour = announce(sign_up("tess"))
    var ashby = tour.offering_hall("ashby", Offer { fee: 300 })
    var birch = tour.offering_hall("birch", Offer { fee: 250 })
    for reply in try_changes(tour, ashby, birch) + [tour.withdraw_standby(birch)] {
      expect_refused(reply, 409, "not_planned")
    }

    expect tour.standby_of(birch).status() == 404
    tour.close()
    itinerary = tour.itinerary().body
    expect tour.stand_by(birch, [5]).status() == 200

    // The sessions have run out by now.
    set_clock("2035-03-31T23:59:00Z")
    tour.performer = log_in("tess")
    ashby = log_in("ashby")
    birch = log_in("birch")
    eve = sign_up("eve")
    expect_wrong_callers_refused(tour, ashby, eve)
    expect tour.stand_by(birch, [6]).status() == 200

    set_clock("2035-04-01T00:00:00Z")
    expect_wrong_callers_refused(tour, ashby, eve)
    for reply in try_changes(tour, ashby, birch) { expect_refused(reply, 409, "season_started") }
    expect tour.itinerary().body == itinerary
    expect tour.standby_of(birch).body == `{"dates":["2035-04-06"]}`
    expect tour.withdraw_standby(birch).status() == 204
  })
}
