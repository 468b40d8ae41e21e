// A hall that two performers invite can't promise one date to both. The dates that a standby holds
// are in standbys.tests.
import tasks
import server/scenarios { TestClient, start, wait }
import ./helpers {
  Offer, Tour, announce, expect_held, expect_refused, omars_tour, sign_up, with_server,
}

with scenarios

// Gives the scene Ashby, and then Tess's tour and Omar's, which have both invited it.
fn with_ashby_invited_twice(scene: fn(TestClient, Tour, Tour)) {
  with_server(() => {
    tour = announce(sign_up("tess"))
    ashby = tour.invited_hall("ashby")
    scene(ashby, tour, omars_tour(["ashby"]))
  })
}

const the_6th = Offer { days: [6] }

test "a hall can't offer one date to two tours" {
  with_ashby_invited_twice((ashby, tour, omars) => {
    expect tour.offer_from(ashby, the_6th).status() == 200
    expect_held(omars.offer_from(ashby, Offer { days: [6, 7] }), 6)
    expect omars.get("/halls").json_at("halls.0.has_offered") == "false"

    expect omars.offer_from(ashby, Offer { days: [7] }).status() == 200
    tour.close()
    expect tour.shows() == ["ashby 2035-04-06"] and tour.earnings() == "278.00"
    omars.close()
    expect omars.shows() == ["ashby 2035-04-07"] and omars.earnings() == "278.00"
  })
}

test "the earliest held date is named, after any other refusal" {
  with_ashby_invited_twice((ashby, tour, omars) => {
    expect tour.offer_from(ashby, Offer { days: [3, 6] }).status() == 200
    expect omars.offer_from(ashby, Offer { days: [8] }).status() == 200
    expect tour.offer_from(ashby, Offer { days: [3, 6], fee: 320 }).status() == 200

    expect_held(omars.offer_from(ashby, Offer { days: [9, 6, 3] }), 3)
    expect omars.offer_of(ashby).json_at("dates") == `["2035-04-08"]`
    expect_refused(omars.offer_from(ashby, Offer { days: [6, 11] }), 400, "out_of_season")

    omars.close()
    expect_refused(omars.offer_from(ashby, the_6th), 409, "closed")
  })
}

type Release = replace_offer | withdraw_offer | withdraw_invitation | cancel_tour

test "an offer that's gone holds nothing" {
  release = each(Release.all)
  with_ashby_invited_twice((ashby, tour, omars) => {
    expect tour.offer_from(ashby, the_6th).status() == 200
    match release {
      :replace_offer => expect tour.offer_from(ashby, Offer { days: [5] }).status() == 200
      :withdraw_offer => expect tour.withdraw_offer(ashby).status() == 204
      :withdraw_invitation => expect tour.delete("/halls/ashby").status() == 204
      :cancel_tour => expect tour.delete().status() == 204
    }

    expect omars.offer_from(ashby, the_6th).status() == 200
  })
}

test "once a tour is planned, a hall holds only the date that was booked" {
  with_ashby_invited_twice((ashby, tour, omars) => {
    expect tour.offer_from(ashby, Offer { days: [3, 6] }).status() == 200
    _ = tour.offering_hall("birch", Offer { days: [3] })
    tour.close()
    expect tour.shows() == ["birch 2035-04-03", "ashby 2035-04-06"] and tour.earnings() == "556.00"

    start([])
    expect_held(omars.offer_from(ashby, the_6th), 6)
    expect omars.offer_from(ashby, Offer { days: [3] }).status() == 200
  })
}

test "of two offers for one date at the same moment, one is refused" {
  with_ashby_invited_twice((ashby, tour, omars) => {
    tours = [tour, omars]
    replies = simulate(only: [], () => tasks.map_index(2, i => tours[i].offer_from(ashby, the_6th)))
    expect replies.map(reply => reply.status()).sorted() == [200, 409]
    for reply in replies {
      if reply.status() == 409 { expect_held(reply, 6) }
    }
  })
}

// The offer to Omar is refused whether it comes before the closing, during the planning or after.
test "a date that's booked is never free while its tour closes" {
  with_ashby_invited_twice((ashby, tour, omars) => {
    expect tour.offer_from(ashby, the_6th).status() == 200
    statuses = simulate(only: [], () => tasks.map_index(3, i => {
      if i == 0 { tour.ask_to_close().status() } else { omars.offer_from(ashby, the_6th).status() }
    }))

    expect statuses == [202, 409, 409]
  })
}

test "a held date isn't logged" {
  with_ashby_invited_twice((ashby, tour, omars) => {
    since = scenarios.checkpoint()
    expect tour.offer_from(ashby, the_6th).status() == 200
    expect_held(omars.offer_from(ashby, the_6th), 6)
    wait(1m)
    expect since.places_reached("2035-04-06").is_empty()
  })
}
