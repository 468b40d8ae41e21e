// Closing a tour: at its deadline, early, through races and faults, and late.
import tasks
import server/scenarios { day, kill, start, wait }
import ./helpers {
  NewTour, Offer, Tour, announce, expect_refused, log_in, set_clock, sign_up, with_server,
}

with scenarios

test "a tour is planned at its deadline, even if the server was down then" {
  with_server(() => {
    tour = announce(sign_up("tess"))
    wait(day * 14)
    expect tour.get().text_at("status") == "open"

    kill()
    wait(day)
    start([])
    tour.wait_until_planned()
  })
}

test "only the performer can close early, and that ends the offers" {
  with_server(() => {
    tour = announce(sign_up("tess"))
    ashby = tour.invited_hall("ashby")
    expect tour.called_by(ashby).ask_to_close().status() == 403

    tour.close()
    expect tour.offer_from(ashby).status() == 409
    expect tour.ask_to_close().status() == 409
  })
}

test "an offer that races with the closing is either refused or planned" {
  with_server(() => {
    tour = announce(sign_up("tess"))
    ashby = tour.offering_hall("ashby", Offer { fee: 300 })
    statuses = simulate(only: [], () => tasks.map_index(3, i => {
      if i == 0 { return tour.offer_from(ashby, Offer { fee: 400 }).status() }
      tour.ask_to_close().status()
    }))

    expect statuses[1..].sorted() == [202, 409]
    expect statuses[0] is 200 | 409
    tour.wait_until_planned()
    fee = if statuses[0] == 200 { "400.00" } else { "300.00" }
    expect tour.itinerary().json_at("statement.total_fees") == fee
    expect tour.result_of(ashby).json_at("fee") == fee
  })
}

test "whatever fails while a tour closes, everyone gets the same plan" {
  with_server(() => {
    tour = announce(sign_up("tess"))
    ashby = tour.offering_hall("ashby", Offer { fee: 300 })
    birch = tour.offering_hall("birch", Offer { fee: 200 })
    closed = simulate(() => {
      reply = tour.ask_to_close()
      wait(5s)
      reply
    })

    if closed.end is not :status(202) { _ = tour.ask_to_close() }
    tour.wait_until_planned()
    expect tour.itinerary().json_at("statement.fees")
      == `[{"date":"2035-04-03","hall":"ashby","amount":300.00}]`
    expect tour.result_of(ashby).text_at("outcome") == "booked"
    expect tour.result_of(birch).text_at("reason") == "dates"
  })
}

// ## A late closing

// Offers close at noon on 31 March, but the server stops before then, and starts again at `time`.
fn closed_late(time: Str, offers: [(Str, Offer)]) -> Tour {
  tour = announce(sign_up("tess"), NewTour { closes_at: "2035-03-31T12:00:00Z" })
  for (name, offer) in offers { _ = tour.offering_hall(name, offer) }

  kill()
  set_clock(time)
  start([])
  later = tour.called_by(log_in("tess"))
  later.wait_until_planned()
  later
}

fn three_offers() -> List<(Str, Offer)> {
  [
    ("ashby", Offer { latitude: 52.3, days: [2] }),
    ("birch", Offer { latitude: 51.7, days: [2, 9] }),
    ("cedar", Offer { latitude: 55.0, days: [5], fee: 1_200, has_bed: true }),
  ]
}

test "a late closing books only the days that are left" {
  all_three: List<Text> = ["ashby 2035-04-02", "cedar 2035-04-05", "birch 2035-04-09"]
  (time, shows, earnings, declined, days_at_home) = each<(Str, List<Text>, Str, List<Str>, Int)>(
    ("2035-03-31T12:00:00Z", all_three, "1259.00", [], 2),
    ("2035-04-02T12:00:00Z", all_three, "1259.00", [], 2),
    ("2035-04-02T23:59:00Z", all_three, "1259.00", [], 2),
    ("2035-04-03T00:00:00Z", ["cedar 2035-04-05", "birch 2035-04-09"], "981.00", ["ashby"], 3),
    ("2035-04-04T12:00:00Z", ["birch 2035-04-09"], "278.00", ["ashby", "cedar"], 9),
    ("2035-04-11T12:00:00Z", [], "0.00", ["ashby", "birch", "cedar"], 10),
  )

  with_server(() => {
    tour = closed_late(time, three_offers())
    expect tour.shows() == shows and tour.earnings() == earnings
    made = tour.itinerary()
    expect made.int_at("days.size") == 10 and made.int_at("days_at_home") == days_at_home
    expect made.int_at("unsuccessful.size") == declined.size
    for name in declined {
      expect tour.result_of(log_in(name)).text_at("reason") == "dates"
    }
  })
}

test "a late closing gives its reasons by the days that are left, and can't be changed" {
  with_server(() => {
    tour = closed_late("2035-04-06T12:00:00Z", [
      ("ashby", Offer { latitude: 52.3, days: [2, 8], fee: 300 }),
      ("birch", Offer { latitude: 51.7, days: [2, 10], fee: 50 }),
      ("cedar", Offer { latitude: 56.0, days: [8], fee: 1_200, has_bed: true }),
    ])

    expect tour.shows() == ["ashby 2035-04-08"] and tour.earnings() == "278.00"
    expect tour.result_of(log_in("birch")).text_at("reason") == "cost"
    expect tour.result_of(log_in("cedar")).text_at("reason") == "distance"
    expect_refused(tour.cancel_booking("ashby"), 409, "season_started")
  })
}

type HourOfApril = Int where 0 <= it < 12 * 24

test "whenever a tour is closed, the performer was at home until that day" (hour: HourOfApril) {
  time = "2035-04-{(1 + hour / 24).zero_pad(2)}T{(hour % 24).zero_pad(2)}:00:00Z"
  with_server(() => {
    made = closed_late(time, three_offers()).itinerary()
    for passed in 0..min(hour / 24, 10) {
      expect made.text_at("days.{passed}.activity") == "at_home"
    }

    // Birch's last date is the 9th.
    expect (made.int_at("statement.fees.size") > 0) == (hour / 24 < 9)
  })
}

// The power fails before the plan is saved, and then the disk is full until 3 April.
test "a plan that isn't saved until its show has passed is worked out again" {
  with_server(() => {
    tour = announce(sign_up("tess"))
    _ = tour.offering_hall("ashby", Offer { days: [2, 9] })

    scenarios.set_disk_fault(:slow(2s))
    expect tour.ask_to_close().status() == 202
    scenarios.power_loss()
    scenarios.set_disk_fault(:full)
    start([])
    wait(1m)
    expect tour.get().text_at("status") == "planning"

    set_clock("2035-04-03T00:00:00Z")
    scenarios.set_disk_fault(:ok)
    wait(1h)
    later = tour.called_by(log_in("tess"))
    later.wait_until_planned()
    expect later.shows() == ["ashby 2035-04-09"] and later.earnings() == "278.00"
  })
}
