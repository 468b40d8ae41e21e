// Making, reading and withdrawing an offer.
import server/scenarios { day, wait }
import ./helpers { Offer, announce, sign_up, with_server }

with scenarios

test "a hall makes, changes and withdraws an offer that only it can read" {
  with_server(() => {
    tess = sign_up("tess")
    tour = announce(tess)
    (ashby, birch) = (tour.invited_hall("ashby"), tour.invited_hall("birch"))
    expect tour.offer_from(ashby, Offer { fee: 300 }).status() == 200
    expect tour.offer_from(ashby, Offer { fee: 350 }).status() == 200
    expect tour.offer_of(ashby).json_at("fee") == "350.00"

    expect tour.offer_of(birch).status() == 404
    expect tour.offer_of(tess).status() == 403
    expect tour.get("/halls").json_at("halls")
      == `[{"hall":"ashby","has_offered":true,"on_standby":false},`
        + `{"hall":"birch","has_offered":false,"on_standby":false}]`

    expect tour.withdraw_offer(ashby).status() == 204
    expect tour.offer_of(ashby).status() == 404
  })
}

test "an offer is from an invited hall, for dates in the season, before closing" {
  with_server(() => {
    tess = sign_up("tess")
    tour = announce(tess)
    ashby = tour.invited_hall("ashby")
    expect tour.offer_from(sign_up("birch")).status() == 404
    expect tour.offer_from(tess).status() == 403
    for bad in [
      Offer { days: [] },
      Offer { days: [0] },
      Offer { days: [3, 11] },
      Offer { fee: -1 },
      Offer { min_distance_km: -1 },
    ] {
      expect tour.offer_from(ashby, bad).status() == 400
    }

    expect tour.offer_from(ashby, Offer { days: [10, 1], fee: 0 }).status() == 200
    wait(day * 15)
    expect tour.offer_from(ashby).status() == 409
    expect tour.withdraw_offer(ashby).status() == 409
  })
}

test "an offer keeps its dates as they were sent, and is booked once though one is repeated" {
  with_server(() => {
    tour = announce(sign_up("tess"))
    ashby = tour.offering_hall("ashby", Offer { days: [6, 3, 6] })
    expect tour.offer_of(ashby).json_at("dates") == `["2035-04-06","2035-04-03","2035-04-06"]`

    tour.close()
    expect tour.shows() == ["ashby 2035-04-03"] and tour.earnings() == "278.00"
  })
}
