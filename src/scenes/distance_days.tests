// A distance condition that covers just the days around its show.
import server/scenarios { start }
import ./helpers { NewTour, Offer, announce, expect_refused, sign_up, with_server }

with scenarios

const twenty_days = NewTour { last_day: 20 }

// Ashby wants 20 km for 7 days. Cedar is 11 km from it, and asks for no distance.
const ashbys = Offer {
  latitude: 52.3,
  days: [3],
  fee: 300,
  min_distance_km: 20,
  distance_days: "7",
}

const cedars = Offer { latitude: 52.4, days: [5], fee: 250 }

test "distance_days is a whole number from 1 to 366, or null for the whole tour" {
  with_server(() => {
    tour = announce(sign_up("tess"), twenty_days)
    ashby = tour.offering_hall("ashby", ashbys)
    for good in ["1", "366", "7"] {
      made = tour.offer_from(ashby, Offer { ..ashbys, distance_days: good })
      expect made.status() == 200 and made.json_at("distance_days") == good
      expect tour.offer_of(ashby).json_at("distance_days") == good
    }

    for bad in ["0", "367", "1.5", `"7"`, "-1", `""`, "true", "[7]", "99999999999999999999"] {
      refused = tour.offer_from(ashby, Offer { ..ashbys, distance_days: bad })
      expect_refused(refused, 400, "bad_request")
      expect refused.text_at("field") == "distance_days"
      expect tour.offer_of(ashby).json_at("distance_days") == "7"
    }

    whole_tour = Offer { ..ashbys, distance_days: "null" }
    for reply in [tour.offer_from(ashby, whole_tour), tour.offer_of(ashby)] {
      expect reply.status() == 200 and not reply.contains("distance_days")
    }

    cedar = tour.offering_hall("cedar", Offer { ..cedars, days: [20] })
    tour.close()
    expect tour.shows() == ["ashby 2035-04-03"] and tour.earnings() == "278.00"
    expect tour.result_of(cedar).text_at("reason") == "distance"
  })
}

test "a near hall is booked once the dates are more than distance_days apart" {
  with_server(() => {
    tour = announce(sign_up("tess"), twenty_days)
    _ = tour.offering_hall("ashby", ashbys)
    _ = tour.offering_hall("cedar", Offer { ..cedars, days: [11] })
    tour.close()
    expect tour.shows() == ["ashby 2035-04-03", "cedar 2035-04-11"] and tour.earnings() == "499.00"
  })
}

test "a near hall is declined on the last day that's covered" {
  with_server(() => {
    tour = announce(sign_up("tess"), twenty_days)
    _ = tour.offering_hall("ashby", ashbys)
    cedar = tour.offering_hall("cedar", Offer { ..cedars, days: [10] })
    tour.close()
    expect tour.shows() == ["ashby 2035-04-03"] and tour.earnings() == "278.00"
    expect tour.result_of(cedar).text_at("reason") == "distance"
  })
}

test "distance_days cover the days before a show too" {
  with_server(() => {
    tour = announce(sign_up("tess"), twenty_days)
    _ = tour.offering_hall("ashby", Offer { ..ashbys, days: [12] })
    _ = tour.offering_hall("cedar", Offer { ..cedars, days: [4, 5] })
    tour.close()
    expect tour.shows() == ["cedar 2035-04-04", "ashby 2035-04-12"] and tour.earnings() == "499.00"
  })
}

test "distance_days are counted from the date that the hall is given" {
  with_server(() => {
    tour = announce(sign_up("tess"), twenty_days)
    _ = tour.offering_hall("ashby", Offer { ..ashbys, days: [3, 15], fee: 200 })
    _ = tour.offering_hall("cedar", cedars)
    tour.close()
    expect tour.shows() == ["cedar 2035-04-05", "ashby 2035-04-15"] and tour.earnings() == "399.00"
  })
}

// The 3rd is too near Cedar's show, the 5th is that show's own day, and the 15th is Birch's.
test "a hall's reason goes date by date" {
  (days, fee, reason) = each<(List<Int>, F64, Str)>(
    ([3, 15], 100, "distance"),
    ([15], 100, "dates"),
    ([3, 18], 50, "cost"),
    ([5], 100, "distance"),
  )

  with_server(() => {
    tour = announce(sign_up("tess"), twenty_days)
    _ = tour.offering_hall("cedar", cedars)
    _ = tour.offering_hall("birch", Offer { latitude: 51.7, days: [15] })
    ashby = tour.offering_hall("ashby", Offer { ..ashbys, days, fee })
    tour.close()
    expect tour.shows() == ["cedar 2035-04-05", "birch 2035-04-15"] and tour.earnings() == "499.00"
    expect tour.result_of(ashby).text_at("reason") == reason
  })
}

test "distance_days are counted from a standby date, even after a restart" {
  with_server(() => {
    tour = announce(sign_up("tess"), twenty_days)
    ashby = tour.offering_hall("ashby", Offer { ..ashbys, fee: 200 })
    _ = tour.offering_hall("cedar", cedars)
    tour.close()
    expect tour.shows() == ["cedar 2035-04-05"] and tour.earnings() == "221.00"
    expect tour.result_of(ashby).text_at("reason") == "distance"

    expect tour.stand_by(ashby, [12]).status() == 200
    tour.refill()
    expect tour.shows() == ["cedar 2035-04-05"] and tour.earnings() == "221.00"

    expect tour.stand_by(ashby, [12, 13]).status() == 200
    start([])
    tour.refill()
    expect tour.shows() == ["cedar 2035-04-05", "ashby 2035-04-13"] and tour.earnings() == "399.00"
  })
}

test "a show that stands keeps its distance_days through a restart and a refill" {
  with_server(() => {
    tour = announce(sign_up("tess"), twenty_days)
    _ = tour.offering_hall("ashby", ashbys)
    cedar = tour.offering_hall("cedar", cedars)
    tour.close()
    expect tour.shows() == ["ashby 2035-04-03"] and tour.earnings() == "278.00"

    expect tour.stand_by(cedar, [10, 11]).status() == 200
    start([])
    tour.refill()
    expect tour.shows() == ["ashby 2035-04-03", "cedar 2035-04-11"] and tour.earnings() == "499.00"
  })
}
