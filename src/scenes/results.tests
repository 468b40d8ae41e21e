// What the performer and the halls are shown once a tour is planned.
import server/scenarios { Reply }
import ./helpers { Offer, announce, sign_up, with_server }

with scenarios

// A day's activity, kilometers and night.
fn day_in(itinerary: Reply, day: Int) -> Text {
  at = "days.{day - 1}"
  ["activity", "km", "night"].map(field => itinerary.text_at("{at}.{field}")).join(" ")
}

test "the performer gets an itinerary, and each hall its own answer" {
  with_server(() => {
    tour = announce(sign_up("tess"))
    with_bed = Offer { has_bed: true }
    ashby = tour.offering_hall("ashby", Offer {
      ..with_bed,
      latitude: 54.0,
      days: [3],
      fee: 600,
      min_distance_km: 30,
    })

    birch = tour.offering_hall("birch", Offer { ..with_bed, latitude: 54.5, days: [5], fee: 500 })
    cedar = tour.offering_hall("cedar", Offer { ..with_bed, latitude: 53.9, days: [4], fee: 200 })
    damson = tour.offering_hall("damson", Offer { ..with_bed, latitude: 52.2, days: [3], fee: 150 })
    elm = tour.offering_hall("elm", Offer { ..with_bed, latitude: 52.5, days: [9], fee: 20 })
    fir = tour.invited_hall("fir")
    expect tour.itinerary().status() == 409
    expect tour.result_of(ashby).status() == 409

    tour.close()
    expect tour.result_of(ashby).body == `{"outcome":"booked","date":"2035-04-03","fee":600.00}`
    expect tour.result_of(birch).text_at("date") == "2035-04-05"
    expect [cedar, damson, elm].map(hall => tour.result_of(hall).text_at("reason"))
      == ["distance", "dates", "cost"]
    expect tour.result_of(fir).status() == 404
    expect tour.called_by(ashby).itinerary().status() == 403

    // It's 290 km to Ashby, 73 on to Birch and 362 home.
    made = tour.itinerary()
    expect List<Text>.filled_by(8, i => day_in(made, i + 1)) == [
      "at_home 0 home",
      "travel 200 lodging",
      "show 90 hall_bed",
      "travel 73 lodging",
      "show 0 hall_bed",
      "travel 200 lodging",
      "travel 162 home",
      "at_home 0 home",
    ]

    expect made.text_at("days.1.hall") == "ashby" and not made.json_at("days.5").contains("hall")
    expect made.int_at("days_at_home") == 4 and made.int_at("total_km") == 725
    expect made.json_at("statement.total_fees") == "1100.00"
    expect made.json_at("statement.total_costs") == "391.25"
    expect made.json_at("statement.earnings") == "708.75"
    expect made.json_at("unsuccessful.0") == `{"hall":"cedar","reason":"distance"}`
  })
}

test "a day between two shows in one village is a rest, and each cost is itemized in order" {
  with_server(() => {
    tour = announce(sign_up("tess"))
    far = Offer { latitude: 54.0, fee: 600, has_bed: true }
    _ = tour.offering_hall("ashby", Offer { ..far, days: [3] })
    _ = tour.offering_hall("birch", Offer { ..far, days: [5] })
    tour.close()
    expect tour.shows() == ["ashby 2035-04-03", "birch 2035-04-05"] and tour.earnings() == "845.00"

    made = tour.itinerary()
    expect day_in(made, 4) == "rest 0 lodging" and made.text_at("days.3.hall") == "birch"
    expect made.int_at("total_km") == 580 and made.int_at("days_at_home") == 4
    expect made.json_at("statement.costs")
      == `[{"date":"2035-04-02","kind":"fuel","amount":50.00},`
        + `{"date":"2035-04-02","kind":"lodging","amount":70.00},`
        + `{"date":"2035-04-03","kind":"fuel","amount":22.50},`
        + `{"date":"2035-04-04","kind":"lodging","amount":70.00},`
        + `{"date":"2035-04-06","kind":"fuel","amount":50.00},`
        + `{"date":"2035-04-06","kind":"lodging","amount":70.00},`
        + `{"date":"2035-04-07","kind":"fuel","amount":22.50}]`
  })
}

test "a show in the performer's own village costs nothing, but isn't a day at home" {
  with_server(() => {
    tour = announce(sign_up("tess"))
    _ = tour.offering_hall("ashby", Offer { latitude: 52.0, days: [3], fee: 40 })
    tour.close()

    made = tour.itinerary()
    expect day_in(made, 3) == "show 0 home" and made.int_at("days_at_home") == 9
    expect made.json_at("statement.costs") == "[]" and tour.earnings() == "40.00"
  })
}

test "a hall in the performer's own village has to pay for the day at home" {
  with_server(() => {
    tour = announce(sign_up("tess"))
    ashby = tour.offering_hall("ashby", Offer { latitude: 52.0, days: [3], fee: 39.99 })
    tour.close()
    expect tour.result_of(ashby).text_at("reason") == "cost"
    expect tour.itinerary().int_at("days_at_home") == 10
  })
}

test "the unsuccessful halls are listed by name, whatever its case" {
  with_server(() => {
    tour = announce(sign_up("tess"))
    _ = tour.offering_hall("elm", Offer { fee: 300 })
    for name in ["Damson", "cedar", "Birch", "ashby"] {
      _ = tour.offering_hall(name, Offer { fee: 250 })
    }

    tour.close()
    expect tour.shows() == ["elm 2035-04-03"] and tour.earnings() == "278.00"
    expect tour.itinerary().json_at("unsuccessful")
      == `[{"hall":"ashby","reason":"dates"},{"hall":"Birch","reason":"dates"},`
        + `{"hall":"cedar","reason":"dates"},{"hall":"Damson","reason":"dates"}]`
  })
}
