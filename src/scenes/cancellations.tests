// Canceling a booking.
import server/scenarios
import ./helpers {
  NewTour, Offer, announce, expect_held, expect_refused, omars_tour, sign_up, try_announce,
  with_server,
}

with scenarios

test "a hall cancels its booking, which reworks the tour and frees its date" {
  with_server(() => {
    tour = announce(sign_up("tess"))
    ashby = tour.offering_hall("ashby", Offer { days: [3] })
    birch = tour.offering_hall("birch", Offer { days: [6] })
    omars = omars_tour(["ashby"])
    tour.close()
    expect tour.shows() == ["ashby 2035-04-03", "birch 2035-04-06"] and tour.earnings() == "556.00"
    expect tour.itinerary().json_at("canceled") == "[]"
    expect_held(omars.offer_from(ashby, Offer { days: [3] }), 3)

    expect tour.cancel_by(ashby).status() == 204
    expect tour.result_of(ashby).body == `{"outcome":"canceled","date":"2035-04-03","by":"hall"}`
    expect tour.shows() == ["birch 2035-04-06"] and tour.earnings() == "278.00"
    made = tour.itinerary()
    expect made.json_at("canceled") == `[{"hall":"ashby","date":"2035-04-03","by":"hall"}]`
    expect made.int_at("total_km") == 88 and made.int_at("days_at_home") == 9
    expect made.json_at("unsuccessful") == "[]"

    expect tour.cancel_by(ashby).status() == 404
    for hall in [ashby, birch] {
      expect_refused(tour.stand_by(hall, [8]), 409, "not_declined")
    }

    expect omars.offer_from(ashby, Offer { days: [3] }).status() == 200
  })
}

test "the show that's left stands, even at a loss" {
  with_server(() => {
    tour = announce(sign_up("tess"))
    dale = tour.offering_hall("dale", Offer { latitude: 53.3, days: [3], fee: 400 })
    elm = tour.offering_hall("elm", Offer { latitude: 53.3, days: [4], fee: 150 })
    tour.close()
    expect tour.shows() == ["dale 2035-04-03", "elm 2035-04-04"] and tour.earnings() == "386.00"

    expect tour.cancel_by(dale).status() == 204
    expect tour.result_of(elm).body == `{"outcome":"booked","date":"2035-04-04","fee":150.00}`
    expect tour.shows() == ["elm 2035-04-04"] and tour.earnings() == "-14.00"
    made = tour.itinerary()
    expect made.int_at("total_km") == 376 and made.int_at("days_at_home") == 8
    expect made.json_at("statement.costs").count("lodging") == 1
    tour.refill()
    expect tour.itinerary().body == made.body
  })
}

test "the performer cancels only a booking that stands, and the last frees the season" {
  with_server(() => {
    tess = sign_up("tess")
    tour = announce(tess)
    ashby = tour.offering_hall("ashby", Offer { days: [6] })
    _ = tour.offering_hall("birch", Offer { days: [3], fee: 300 })
    cedar = tour.offering_hall("cedar", Offer { days: [3], fee: 250 })
    dale = tour.invited_hall("dale")
    _ = omars_tour(["ashby", "birch", "cedar"])
    tour.close()
    for name in ["cedar", "dale", "omar", "tess", "nobody"] {
      expect tour.cancel_booking(name).status() == 404
    }

    for hall in [cedar, dale] { expect tour.cancel_by(hall).status() == 404 }

    expect tour.cancel_booking("ASHBY").status() == 204
    expect tour.result_of(ashby).text_at("by") == "performer"
    expect tour.cancel_booking("ashby").status() == 404
    expect_refused(try_announce(tess), 409, "seasons_overlap")

    expect tour.cancel_booking("birch").status() == 204
    made = tour.itinerary()
    expect [0, 1].map(i => made.text_at("canceled.{i}.hall")) == ["birch", "ashby"]
    expect tour.result_of(cedar).text_at("reason") == "dates"
    expect try_announce(tess).status() == 201
  })
}

// The halls are 100,000.7 and 200,001.4 meters from home, so two drives of 100 km make one of 201.
test "a cancellation that would leave no route changes nothing" {
  with_server(() => {
    tour = announce(sign_up("tess"), NewTour { max_daily_km: 100, road_factor: 1.0 })
    offer = Offer { fee: 500, has_bed: true }
    near = tour.offering_hall("near", Offer { ..offer, latitude: 52.89932666, days: [1] })
    _ = tour.offering_hall("far", Offer { ..offer, latitude: 53.79865332, days: [2] })
    tour.close()
    expect tour.shows() == ["near 2035-04-01", "far 2035-04-02"]

    itinerary = tour.itinerary().body
    for reply in [tour.cancel_by(near), tour.cancel_booking("near")] {
      expect_refused(reply, 409, "no_route")
    }

    expect tour.itinerary().body == itinerary
    expect tour.result_of(near).text_at("outcome") == "booked"
  })
}

test "cancellations on one date are listed by name" {
  with_server(() => {
    tour = announce(sign_up("tess"))
    _ = tour.offering_hall("Birch", Offer { fee: 300 })
    ashby = tour.offering_hall("ashby", Offer { fee: 250 })
    tour.close()
    expect tour.stand_by(ashby, [3]).status() == 200
    expect tour.cancel_booking("birch").status() == 204
    tour.refill()
    expect tour.shows() == ["ashby 2035-04-03"] and tour.earnings() == "228.00"

    expect tour.cancel_by(ashby).status() == 204
    expect tour.itinerary().json_at("canceled")
      == `[{"hall":"ashby","date":"2035-04-03","by":"hall"},`
        + `{"hall":"Birch","date":"2035-04-03","by":"performer"}]`
  })
}
