// What one caller can't learn of another. two_worlds runs a scene twice, with one secret step that
// differs, and fails if an outsider is sent anything different. It then tries each route itself,
// and needs an example of each write, so a scene ends by making those that it hasn't yet.
import server/scenarios { TestClient, anonymous }
import server/two_worlds
import ./helpers {
  NewTour, Offer, Tour, announce, expect_held, expect_refused, omars_tour, sign_up, with_server,
}

with scenarios

// two_worlds can't make these requests up, but does compare the replies.
fn try_standby(tour: Tour, outsider: TestClient) {
  _ = tour.stand_by(outsider, [3, 6])
  _ = tour.withdraw_standby(outsider)
}

// The statuses for withdrawing an offer, this hall's invitation and the whole tour.
fn try_deleting(tour: Tour, outsider: TestClient, hall: Str) -> List<Int> {
  ["/offer", "/halls/{hall}", ""].map(part => tour.called_by(outsider).delete(part).status())
}

// ## Offers

// These two differ in every field.
const one_offer = Offer { latitude: 52.5, days: [3], fee: 300, has_bed: true }

const other_offer = Offer {
  latitude: 51.7,
  days: [8],
  fee: 900,
  min_distance_km: 10,
  distance_days: "5",
}

test "another hall can't tell that Ash has made an offer" {
  two_worlds.run(with_server, worlds => {
    tour = announce(sign_up("tess"))
    (ash, birch) = (tour.invited_hall("ash"), tour.offering_hall("birch", one_offer))
    _ = worlds.secretly(
      owner: ash,
      outsiders: [birch, anonymous()],
      () => tour.offer_from(ash, Offer { ..one_offer, fee: 350 }),
    )

    expect_refused(tour.cancel_by(birch), 409, "not_planned")
    try_standby(tour, birch)
  })
}

test "the performer learns nothing of an offer while the tour is open" {
  two_worlds.run(
    with_server,
    worlds => {
      tess = sign_up("tess")
      tour = announce(tess)
      ash = tour.invited_hall("ash")
      _ = worlds.secretly_either(
        owner: ash,
        outsiders: [tess],
        () => tour.offer_from(ash, one_offer),
        () => tour.offer_from(ash, other_offer),
      )

      // To make this route work, two_worlds would close the tour, and Tess would see the winner.
      expect_refused(tour.cancel_booking("ash"), 409, "not_planned")
      try_standby(tour, tess)
    },
    except: ["DELETE /tours/:id/bookings/:name"],
  )
}

test "a hall that loses learns nothing of the winning offer" {
  two_worlds.run(with_server, worlds => {
    tour = announce(sign_up("tess"))
    ash = tour.invited_hall("ash")
    birch = tour.offering_hall("birch", Offer { ..one_offer, fee: 200 })
    _ = worlds.secretly_either(
      owner: ash,
      outsiders: [birch, anonymous()],
      () => tour.offer_from(ash, one_offer),
      () => tour.offer_from(ash, Offer {
        ..one_offer,
        latitude: 51.7,
        fee: 900,
        min_distance_km: 10,
      }),
    )

    tour.close()
    expect tour.withdraw_offer(birch).status() == 409
  })
}

// Ash makes `one_offer` or the other one given, and is booked for either. Birch's result has `told`
// in it, and Birch mustn't be able to tell which offer it was.
fn expect_sealed_from_birch(birchs: Offer, told: Str, ashs_other: Offer) {
  two_worlds.run(with_server, worlds => {
    tour = announce(sign_up("tess"))
    (ash, birch) = (tour.invited_hall("ash"), tour.offering_hall("birch", birchs))
    _ = worlds.secretly_either(
      owner: ash,
      outsiders: [birch],
      () => tour.offer_from(ash, one_offer),
      () => tour.offer_from(ash, ashs_other),
    )

    tour.close()
    expect tour.result_of(ash).text_at("outcome") == "booked"
    expect tour.result_of(birch).contains(told)
    try_standby(tour, birch)
    expect tour.withdraw_offer(birch).status() == 409
  })
}

test "a booked hall learns nothing of another that's booked" {
  expect_sealed_from_birch(
    Offer { latitude: 52.2, days: [4], fee: 400, has_bed: true },
    told: `"outcome":"booked","date":"2035-04-04"`,
    ashs_other: other_offer,
  )
}

// In one world it's Birch's condition that stands in the way, and in the other it's Ash's.
test "a hall that loses on distance learns nothing of the hall that's too near" {
  expect_sealed_from_birch(
    Offer { latitude: 52.45, days: [6], fee: 200, has_bed: true, min_distance_km: 10 },
    told: `"reason":"distance"`,
    ashs_other: Offer { ..other_offer, latitude: 52.2, days: [9], min_distance_km: 60 },
  )
}

test "a hall that loses on cost learns nothing of the fee that was enough" {
  expect_sealed_from_birch(
    Offer { latitude: 52.4, days: [6], fee: 20, has_bed: true },
    told: `"reason":"cost"`,
    ashs_other: Offer { ..other_offer, days: [9] },
  )
}

test "the performer and the winner learn nothing of a losing offer but its reason" {
  set_time_limit(120s)
  (reason, first, second) = each(
    (
      "dates",
      Offer { ..one_offer, latitude: 52.1, days: [3], fee: 200 },
      Offer { ..other_offer, latitude: 51.7, days: [3], fee: 450, min_distance_km: 5 },
    ),
    (
      "distance",
      Offer { ..one_offer, latitude: 52.45, days: [6], fee: 200 },
      Offer { ..other_offer, latitude: 82.0, days: [9], fee: 900, min_distance_km: 5 },
    ),
    (
      "cost",
      Offer { ..one_offer, latitude: 51.6, days: [6], fee: 20 },
      Offer { ..other_offer, latitude: 51.8, days: [9], fee: 35, min_distance_km: 5 },
    ),
  )

  two_worlds.run(with_server, worlds => {
    tess = sign_up("tess")
    tour = announce(tess)
    ash = tour.offering_hall("ash", Offer { ..one_offer, fee: 600, min_distance_km: 20 })
    birch = tour.invited_hall("birch")
    _ = worlds.secretly_either(
      owner: birch,
      outsiders: [tess, ash],
      () => tour.offer_from(birch, first),
      () => tour.offer_from(birch, second),
    )

    tour.close()
    expect tour.itinerary().text_at("unsuccessful.0.reason") == reason
    for (client, statuses) in [(tess, [403, 409, 409]), (ash, [409, 403, 403])] {
      expect try_deleting(tour, client, "birch") == statuses
      try_standby(tour, client)
    }
  })
}

// Ashby is booked whichever offer it makes. Cedar, 11 km from it, is booked on the 20th and
// declined on the 5th.
test "neither a near hall nor the performer learns a hall's distance_days" {
  set_time_limit(120s)
  (day, other_value, outcome) = each((20, "12", "booked"), (5, "null", "declined"))
  two_worlds.run(with_server, worlds => {
    tess = sign_up("tess")
    tour = announce(tess, NewTour { last_day: 20 })
    ashby = tour.invited_hall("ashby")
    cedar = tour.offering_hall("cedar", Offer { latitude: 52.4, days: [day], fee: 250 })
    _ = worlds.secretly_either(
      owner: ashby,
      outsiders: [tess, cedar],
      () => tour.offer_from(ashby, Offer { min_distance_km: 20, distance_days: "7" }),
      () => tour.offer_from(ashby, Offer { min_distance_km: 20, distance_days: other_value }),
    )

    tour.close()
    expect tour.itinerary().status() == 200
    expect tour.result_of(cedar).text_at("outcome") == outcome
    for (client, statuses) in [(tess, [403, 409, 409]), (cedar, [409, 403, 403])] {
      expect try_deleting(tour, client, "ashby") == statuses
      try_standby(tour, client)
    }
  })
}

// ## Held dates

test "a performer can't tell what a hall has offered to someone else" {
  two_worlds.run(with_server, worlds => {
    tour = announce(sign_up("tess"))
    ashby = tour.invited_hall("ashby")
    omars = omars_tour(["ashby"])
    expect omars.offer_from(ashby, Offer { days: [8] }).status() == 200
    _ = worlds.secretly(owner: ashby, outsiders: [omars.performer], () => {
      made = tour.offer_from(ashby, Offer { days: [6, 7] })
      expect_held(omars.offer_from(ashby, Offer { days: [7] }), 7)
      made
    })

    omars.close()
    expect omars.shows() == ["ashby 2035-04-08"] and omars.earnings() == "278.00"
    try_standby(omars, omars.performer)
    expect try_deleting(omars, omars.performer, "ashby") == [403, 409, 409]
  })
}

test "a refusal for a held date tells a hall nothing of another's offer" {
  two_worlds.run(with_server, worlds => {
    tour = announce(sign_up("tess"))
    (ashby, birch) = (tour.offering_hall("ashby", Offer { days: [6] }), tour.invited_hall("birch"))
    omars = omars_tour(["ashby"])
    both_days = Offer { days: [3, 6] }
    _ = worlds.secretly(owner: birch, outsiders: [ashby], () => tour.offer_from(birch, both_days))
    expect_held(omars.offer_from(ashby, both_days), 6)
    expect_refused(tour.cancel_by(ashby), 409, "not_planned")
    try_standby(tour, ashby)
  })
}

// ## Cancellations and standbys

test "a hall can't tell that another's booking was canceled" {
  by_hall = each(true, false)
  two_worlds.run(with_server, worlds => {
    tour = announce(sign_up("tess"))
    ashby = tour.offering_hall("ashby", Offer { days: [3] })
    birch = tour.offering_hall("birch", Offer { days: [6] })
    cedar = tour.offering_hall("cedar", Offer { days: [3], fee: 250 })
    tour.close()
    _ = worlds.secretly(owner: ashby, outsiders: [birch, cedar], () => {
      if by_hall { tour.cancel_by(ashby) } else { tour.cancel_booking("ashby") }
    })

    for hall in [birch, cedar] {
      expect_refused(tour.withdraw_offer(hall), 409, "closed")
      try_standby(tour, hall)
    }
  })
}

test "a hall can't tell that another stood by, even once it's added" {
  two_worlds.run(with_server, worlds => {
    tour = announce(sign_up("tess"))
    ashby = tour.offering_hall("ashby", Offer { days: [3] })
    birch = tour.offering_hall("birch", Offer { days: [3], fee: 250 })
    tour.close()
    _ = worlds.secretly(owner: birch, outsiders: [ashby], () => tour.stand_by(birch, [3, 6]))
    tour.refill()
    expect_refused(tour.withdraw_offer(ashby), 409, "closed")
    try_standby(tour, ashby)
  })
}

// The 3rd is taken, and the 4th would make too long a run. So Birch either stays on standby, or is
// booked for the 6th.
test "the performer learns no standby date that isn't booked" {
  (first, second) = each<(List<Int>, List<Int>)>(([3], [4]), ([6, 8], [3, 6, 9]))
  two_worlds.run(with_server, worlds => {
    tess = sign_up("tess")
    tour = announce(tess)
    _ = tour.offering_hall("ashby", Offer { days: [3] })
    birch = tour.offering_hall("birch", Offer { days: [3], fee: 250 })
    _ = tour.offering_hall("cedar", Offer { days: [2] })
    tour.close()
    _ = worlds.secretly_either(
      owner: birch,
      outsiders: [tess],
      () => tour.stand_by(birch, first),
      () => tour.stand_by(birch, second),
    )

    expect tour.standby_of(birch).status() == 200
    tour.refill()
    expect tour.itinerary().status() == 200
    expect try_deleting(tour, tess, "birch") == [403, 409, 409]
  })
}
