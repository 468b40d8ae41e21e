// Announcing, listing and canceling tours, and the whole day that lies between a performer's.
import tasks
import server/scenarios { anonymous }
import ./helpers { NewTour, Offer, announce, expect_refused, sign_up, try_announce, with_server }

with scenarios

test "a performer announces a tour" {
  with_server(() => {
    expect try_announce(anonymous()).status() == 401

    made = try_announce(sign_up("tess"))
    expect made.status() == 201
    expect made.text_at("performer") == "tess"
    expect made.json_at("terms.road_factor") == "1.30"
  })
}

test "a tour that makes no sense is refused" {
  with_server(() => {
    tess = sign_up("tess")
    for bad in [
      NewTour { title: " " },
      NewTour { closes_at: "2027-02-15T12:00:00Z" },  // It has closed already.
      NewTour { closes_at: "2035-04-01T12:00:00Z" },  // It closes after the season has begun.
      NewTour { last_day: 0 },
      NewTour { last_day: 367 },
      NewTour { latitude: 91.0 },
      NewTour { max_daily_km: 0 },
      NewTour { max_consecutive_shows: 0 },
      NewTour { fuel_per_km: -0.25 },
      NewTour { fuel_per_km: 0.255 },
    ] {
      expect try_announce(tess, bad).status() == 400
    }

    expect try_announce(tess, NewTour { last_day: 366 }).status() == 201
  })
}

test "a performer's tours are listed in pages, and hidden from strangers" {
  with_server(() => {
    (tess, bo) = (sign_up("tess"), sign_up("bo"))
    tour = announce(tess)
    _ = announce(tess, NewTour { first_day: 31, last_day: 40 })
    expect tour.get().text_at("title") == "Spring tales"

    first = tess.get("/tours?limit=1")
    expect first.text_at("tours.0.season.first_day") == "2035-04-01"
    second = tess.get("/tours?limit=1&from={first.text_at("next")}")
    expect second.text_at("tours.0.season.first_day") == "2035-05-01"

    expect bo.get(tour.path).status() == 404
    expect bo.get("/tours").int_at("tours.size") == 0
  })
}

test "a tour can be canceled until it closes, which frees its season" {
  with_server(() => {
    tess = sign_up("tess")
    tour = announce(tess)
    ashby = tour.offering_hall("ashby")
    expect ashby.delete(tour.path).status() == 403
    expect tour.delete().status() == 204
    expect ashby.get("/invitations").int_at("tours.size") == 0

    again = announce(tess)
    again.close()
    expect again.delete().status() == 409
  })
}

// ## A whole day between tours

test "a performer can't have two tours at once, even by asking twice at once" {
  with_server(() => {
    tess = sign_up("tess")
    statuses = simulate(only: [], () => tasks.map_index(2, _ => try_announce(tess).status()))
    expect statuses.sorted() == [201, 409]
    expect try_announce(sign_up("bo")).status() == 201
  })
}

test "a performer's next tour may begin after one whole day, and no sooner" {
  with_server(() => {
    tess = sign_up("tess")
    tour = announce(tess)
    _ = tour.offering_hall("ashby")
    tour.close()
    for (first_day, last_day, status) in [
      (11, 20, 409),
      (-11, 0, 409),
      (12, 20, 201),
      (-11, -1, 201),
    ] {
      expect try_announce(tess, NewTour { first_day, last_day }).status() == status
    }
  })
}

test "a tour that booked nobody gives up its season, and keeps its results" {
  with_server(() => {
    tess = sign_up("tess")
    first = announce(tess)
    ashby = first.offering_hall("ashby", Offer { days: [6], fee: 10 })
    first.close()
    expect first.shows() == [] and first.earnings() == "0.00"
    expect first.result_of(ashby).text_at("reason") == "cost"
    itinerary = first.itinerary().body

    second = announce(tess)
    expect second.invite("ashby").status() == 201
    expect_refused(try_announce(tess), 409, "seasons_overlap")
    expect second.offer_from(ashby, Offer { days: [6] }).status() == 200
    second.close()
    expect second.shows() == ["ashby 2035-04-06"] and second.earnings() == "278.00"

    expect first.result_of(ashby).text_at("reason") == "cost"
    expect first.itinerary().body == itinerary
    expect_refused(try_announce(tess), 409, "seasons_overlap")
  })
}

test "of two tries at an empty tour's season at once, one is refused" {
  with_server(() => {
    tess = sign_up("tess")
    announce(tess).close()
    statuses = simulate(only: [], () => tasks.map_index(2, _ => try_announce(tess).status()))
    expect statuses.sorted() == [201, 409]
  })
}

test "a season that has a booking is never free while its tour closes" {
  with_server(() => {
    tess = sign_up("tess")
    tour = announce(tess)
    _ = tour.offering_hall("ashby")
    statuses = simulate(only: [], () => tasks.map_index(3, i => {
      if i == 0 { tour.ask_to_close().status() } else { try_announce(tess).status() }
    }))

    expect statuses == [202, 409, 409]
  })
}
