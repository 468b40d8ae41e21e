// Which route a tour gets. search.tests compares many more with the slow model.
import random
import server/scenarios { TestClient }
import ./helpers { NewTour, Offer, Tour, announce, sign_up, with_server }

with scenarios

fn close_with(tour: Tour, offers: [(Text, Offer)]) {
  for (name, offer) in offers { _ = tour.offering_hall(name, offer) }
  tour.close()
}

// The same, but each hall offers just 1 April, is declined, and then stands by for its dates.
fn refill_with(tour: Tour, offers: [(Text, Offer)]) {
  halls = offers.map(((name, offer)) => tour.offering_hall(name, Offer { ..offer, days: [1] }))
  tour.close()
  expect tour.shows() == [] and tour.earnings() == "0.00"
  for i, (_, offer) in offers { expect tour.stand_by(halls[i], offer.days).status() == 200 }
  tour.refill()
}

// The halls at 57.0 each offer a Friday, and those at 57.1 a Saturday.
test "far halls that only pay over several weekends are all booked" {
  set_time_limit(120s)
  (weekends, last_day, fees, costs, earnings) =
    each((2, 21, "2000.00", "1146.50", "853.50"), (8, 63, "8000.00", "3291.50", "4708.50"))
  is_refill = each(false, true)
  offers = List<(Text, Offer)>.filled_by(2 * weekends, i => {
    (week, is_saturday) = (i % weekends, i / weekends)
    (latitude, day) = (57.0 + 0.1 * F64(is_saturday), 6 + 7 * week + is_saturday)
    ("hall{i}", Offer { latitude, days: [day], fee: 500, has_bed: true })
  })

  with_server(() => {
    tour = announce(sign_up("tess"), NewTour { last_day })
    if is_refill { refill_with(tour, offers) } else { close_with(tour, offers) }
    expect tour.shows().size == offers.size and tour.earnings() == earnings
    made = tour.itinerary()
    expect made.json_at("statement.total_fees") == fees
      and made.json_at("statement.total_costs") == costs
  })
}

test "a hall keeps its booking when it offers more dates" {
  every_day = List.filled_by(91, i => i + 1)
  birch_days = each<List<Int>>([12, 14], every_day)
  with_server(() => {
    tour = announce(sign_up("tess"), NewTour { last_day: 91 })
    close_with(tour, [
      ("ashby", Offer { latitude: 53.5, days: [13], fee: 225, has_bed: true }),
      ("birch", Offer { latitude: 53.6, days: birch_days, fee: 225, has_bed: true }),
      ("cedar", Offer { latitude: 52.3, days: every_day, fee: 300 }),
    ])

    expect tour.shows().size == 3 and tour.earnings() is "493.75" | "494.00"
    expect tour.itinerary().int_at("days_at_home") == 91 - 5
  })
}

// ## The order of the halls

test "of two equal offers, the same one is booked whichever hall came first" {
  names = each(["ashby", "birch"], ["birch", "ashby"])
  with_server(() => {
    tour = announce(sign_up("tess"))
    for name in names { _ = tour.offering_hall(name) }

    tour.close()
    expect tour.shows() == ["ashby 2035-04-03"] and tour.earnings() == "278.00"
    expect tour.itinerary().json_at("unsuccessful") == `[{"hall":"birch","reason":"dates"}]`
  })
}

// Four halls have equal offers for two dates. Those that lose stand by for a third. Returns the
// itinerary and the results, at closing and after a refill.
fn replies_in_any_order(seed: Int) -> List<Text> {
  names = ["ashby", "Birch", "cedar", "damson"]
  var order = [0, 1, 2, 3], rng = random.new(seed), replies = List<Text>()
  with_server(() => {
    tour = announce(sign_up("tess"))
    var halls = Map<Int, TestClient>()
    rng.shuffle(edit order)
    for i in order { halls[i] = sign_up(names[i]) }
    rng.shuffle(edit order)
    for i in order { expect tour.invite(names[i]).status() == 201 }
    rng.shuffle(edit order)
    for i in order {
      expect tour.offer_from(halls[i], Offer { days: [3, 5] }).status() == 200
    }

    tour.close()
    expect tour.shows().size == 2
    replies.push(tour.itinerary().body)
    for i in 0..4 { replies.push(tour.result_of(halls[i]).body) }

    rng.shuffle(edit order)
    for i in order { _ = tour.stand_by(halls[i], [8]) }
    tour.refill()
    expect tour.shows().size == 3
    replies.push(tour.itinerary().body)
    for i in 0..4 { replies.push(tour.result_of(halls[i]).body) }
  })

  replies
}

test "the order of joining, inviting, offering and standing by changes no reply" (seed: Int) {
  expect replies_in_any_order(seed) == replies_in_any_order(~seed)
}
