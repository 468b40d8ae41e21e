// Refilling a planned tour from the halls on standby.
import tasks
import server/scenarios { start, wait }
import ./helpers {
  Offer, announce, expect_refused, log_in, omars_tour, set_clock, sign_up, try_announce,
  with_birch_declined, with_server,
}

with scenarios

test "a canceled hall's distance condition no longer keeps a standby out" {
  with_server(() => {
    tour = announce(sign_up("tess"))
    ashby = tour.offering_hall("ashby", Offer { days: [3], min_distance_km: 20 })
    cedar = tour.offering_hall("cedar", Offer { latitude: 52.4, days: [5], fee: 250 })
    tour.close()
    expect tour.result_of(cedar).text_at("reason") == "distance"
    itinerary = tour.itinerary().body

    expect tour.stand_by(cedar, [3, 7]).status() == 200
    tour.refill()
    expect tour.itinerary().body == itinerary and tour.on_standby() == ["cedar"]

    expect tour.stand_by(cedar, [3]).status() == 200
    expect tour.cancel_booking("ashby").status() == 204
    expect tour.result_of(ashby).text_at("by") == "performer"
    tour.refill()
    expect tour.shows() == ["cedar 2035-04-03"] and tour.earnings() == "221.00"
    expect tour.result_of(cedar).body == `{"outcome":"booked","date":"2035-04-03","fee":250.00}`
    expect tour.itinerary().json_at("unsuccessful") == "[]"
    expect tour.standby_of(cedar).status() == 404 and tour.on_standby() == []
    expect tour.offer_of(cedar).json_at("dates") == `["2035-04-05"]`
  })
}

test "a refill keeps the limit on shows in a row, and ignores a withdrawn standby" {
  with_server(() => {
    tour = announce(sign_up("tess"))
    _ = tour.offering_hall("ashby", Offer { days: [3] })
    _ = tour.offering_hall("birch", Offer { days: [4] })
    cedar = tour.offering_hall("cedar", Offer { days: [3], fee: 250 })
    tour.close()
    expect tour.shows() == ["ashby 2035-04-03", "birch 2035-04-04"] and tour.earnings() == "556.00"
    itinerary = tour.itinerary().body

    expect tour.stand_by(cedar, [5]).status() == 200
    tour.refill()
    expect tour.itinerary().body == itinerary and tour.result_of(cedar).text_at("reason") == "dates"

    expect tour.stand_by(cedar, [6]).status() == 200
    expect tour.withdraw_standby(cedar).status() == 204
    tour.refill()
    expect tour.itinerary().body == itinerary

    expect tour.stand_by(cedar, [6]).status() == 200
    tour.refill()
    expect tour.shows()[2..] == ["cedar 2035-04-06"] and tour.earnings() == "784.00"
  })
}

test "a tour that freed its season is only refilled if that's still free" {
  with_birch_declined((tour, ashby, birch) => {
    expect tour.stand_by(birch, [3]).status() == 200
    expect tour.cancel_by(ashby).status() == 204
    expect tour.shows() == [] and tour.earnings() == "0.00"
    expect tour.itinerary().int_at("days_at_home") == 10

    second = announce(tour.performer)
    expect_refused(tour.ask_to_refill(), 409, "seasons_overlap")
    expect second.delete().status() == 204
    tour.refill()
    expect tour.shows() == ["birch 2035-04-03"] and tour.earnings() == "228.00"
    expect_refused(try_announce(tour.performer), 409, "seasons_overlap")
  })
}

// ## While a tour is refilled

// The slow disk keeps the job from being saved until the other requests have been answered.
test "during a refill, the tour can be read but not changed, and holds its season" {
  with_birch_declined((tour, ashby, birch) => {
    expect tour.stand_by(birch, [3]).status() == 200 and tour.cancel_by(ashby).status() == 204
    itinerary = tour.itinerary().body

    scenarios.set_disk_fault(:slow(2s))
    replies = tasks.map_index(6, i => {
      if i == 0 { return tour.ask_to_refill() }
      wait(500ms)
      match i {
        1 => try_announce(tour.performer)
        2 => tour.cancel_by(birch)
        3 => tour.stand_by(birch, [5])
        4 => tour.withdraw_standby(birch)
        else => tour.ask_to_refill()
      }
    })

    expect replies[0].status() == 202
    expect_refused(replies[1], 409, "seasons_overlap")
    for reply in replies[2..] { expect_refused(reply, 409, "not_planned") }

    expect birch.get(tour.path).text_at("status") == "planning"
    expect tour.itinerary().body == itinerary
    expect tour.result_of(birch).text_at("reason") == "dates"
    expect tour.result_of(ashby).text_at("outcome") == "canceled"
    expect tour.standby_of(birch).status() == 200

    scenarios.power_loss()
    scenarios.set_disk_fault(:ok)
    start([])
    tour.wait_until_planned()
    expect tour.shows() == ["birch 2035-04-03"] and tour.earnings() == "228.00"
  })
}

test "a refill that was accepted in time is finished after the season starts" {
  with_birch_declined((tour, _, birch) => {
    expect tour.stand_by(birch, [5]).status() == 200

    scenarios.set_disk_fault(:slow(2s))
    expect tour.ask_to_refill().status() == 202
    expect birch.get(tour.path).text_at("status") == "planning"
    scenarios.power_loss()
    scenarios.set_disk_fault(:ok)

    set_clock("2035-04-07T00:00:00Z")
    start([])
    later = tour.called_by(log_in("tess"))
    later.wait_until_planned()
    expect later.shows() == ["ashby 2035-04-03", "birch 2035-04-05"]
    expect later.earnings() == "506.00"
    expect_refused(later.ask_to_refill(), 409, "season_started")
  })
}

test "whatever fails during a cancellation and a refill, everyone gets the same plan" {
  with_birch_declined((tour, ashby, birch) => {
    expect tour.stand_by(birch, [5]).status() == 200
    (canceled, refilled) = simulate(() => {
      replies = (tour.cancel_by(ashby), tour.ask_to_refill())
      wait(5s)
      replies
    })

    tour.wait_until_planned()
    if canceled.end is not :status(204) {
      is_booked = tour.result_of(ashby).text_at("outcome") == "booked"
      expect tour.cancel_by(ashby).status() == if is_booked { 204 } else { 404 }
    }

    if refilled.end is not :status(202) { tour.refill() }
    expect tour.shows() == ["birch 2035-04-05"] and tour.earnings() == "228.00"
    expect tour.on_standby() == []
    expect tour.result_of(ashby).text_at("outcome") == "canceled"
    expect tour.result_of(birch).text_at("date") == "2035-04-05"
  })
}

test "of a refill and a new tour for a freed season at once, one is refused" {
  with_birch_declined((tour, ashby, birch) => {
    expect tour.stand_by(birch, [3]).status() == 200 and tour.cancel_by(ashby).status() == 204
    statuses = simulate(only: [], () => tasks.map_index(2, i => {
      if i == 0 { tour.ask_to_refill().status() } else { try_announce(tour.performer).status() }
    }))

    expect statuses == [202, 409] or statuses == [409, 201]
  })
}

test "changes that race with a refill each happen in full, or not at all" {
  with_birch_declined((tour, ashby, birch) => {
    omars = omars_tour(["birch"])
    expect tour.stand_by(birch, [5]).status() == 200
    statuses = simulate(only: [], () => tasks.map_index(4, i => match i {
      0 => tour.ask_to_refill().status()
      1 => tour.cancel_by(ashby).status()
      2 => tour.withdraw_standby(birch).status()
      else => omars.offer_from(birch, Offer { days: [5] }).status()
    }))

    expect statuses[0] == 202
    tour.wait_until_planned()
    (has_ashby, has_birch) = (statuses[1] != 204, statuses[2] != 204)
    expect tour.earnings() == match (has_ashby, has_birch) {
      (true, true) => "506.00"
      (true, false) => "278.00"
      (false, true) => "228.00"
      (false, false) => "0.00"
    }

    expect (tour.result_of(ashby).text_at("outcome") == "booked") == has_ashby
    expect (tour.result_of(birch).text_at("outcome") == "booked") == has_birch
    if has_birch { expect statuses[3] == 409 }
  })
}
