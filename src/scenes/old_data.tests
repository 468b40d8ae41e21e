// Data that earlier releases saved. src/old_data has a folder for each of them, and its accounts
// are already signed in.
import gzip
import tasks
import server/scenarios { TestClient, as_user, start }
import ../main
import ./helpers { Tour, set_clock }

with scenarios

// Starts the server on that data, the day after it was saved.
fn with_old_data(header: [u8], zipped_journal: [u8], scene: fn()) {
  journal = gzip.decompress(zipped_journal, 1 << 20)
  files: List<(Str, [u8])> = [("data/state.0", header), ("data/state.1", journal)]
  main.run_scene(files: files, autostart: false, () => {
    set_clock("2027-01-10T00:00:00Z")
    start([])
    scene()
  })
}

fn old_session(name: Str, token: Str) -> TestClient {
  as_user(name).with_header("authorization", "Bearer {token}")
}

// ## The release before cancellations
// Tess's tour has booked Ashby for 3 April 2035, and Birch for the 6th.

const before_cancellations_header: [u8] = embed "../old_data/before_cancellations/state.0"
const before_cancellations_journal: [u8] = embed "../old_data/before_cancellations/state.1.gz"

test "on an older release's tour, three cancellations at once cancel each booking once" {
  with_old_data(before_cancellations_header, before_cancellations_journal, () => {
    tour = Tour {
      performer: old_session("tess", "s_bd25a5bbf54f8ee701264652deff16c0"),
      path: "/tours/0664a2eba0fde016a9b77e58323f4ee1",
    }

    ashby = old_session("ashby", "s_22c4c4d68465ac5cac9764be34edd320")
    birch = old_session("birch", "s_58fb3c52f4f77394ffee2e9de505ea56")
    expect tour.shows() == ["ashby 2035-04-03", "birch 2035-04-06"] and tour.earnings() == "556.00"

    statuses = simulate(only: [], () => tasks.map_index(3, i => match i {
      0 => tour.cancel_by(ashby).status()
      1 => tour.cancel_booking("ashby").status()
      else => tour.cancel_by(birch).status()
    }))

    expect statuses[..2].sorted() == [204, 404] and statuses[2] == 204
    by = if statuses[0] == 204 { "hall" } else { "performer" }
    made = tour.itinerary()
    expect [0, 1].map(i => made.text_at("canceled.{i}.hall")) == ["ashby", "birch"]
    expect made.text_at("canceled.0.by") == by and tour.result_of(ashby).text_at("by") == by
    tour.refill()
    expect tour.shows() == [] and tour.earnings() == "0.00"
  })
}

// ## The release before `distance_days`
// Ashby is booked for 3 April 2035 with a distance of 20, and Cedar was declined for the 11th.

const before_distance_days_header: [u8] = embed "../old_data/before_distance_days/state.0"
const before_distance_days_journal: [u8] = embed "../old_data/before_distance_days/state.1.gz"
const before_distance_days_itinerary: [u8] = embed "../old_data/before_distance_days/itinerary.json"

test "an offer that an older release saved still covers its whole tour" {
  with_old_data(before_distance_days_header, before_distance_days_journal, () => {
    tour = Tour {
      performer: old_session("tess", "s_035ae7f31e123387b5acb4b39d7a61f4"),
      path: "/tours/0664a37fbf0d50fff6715cfc9656c99a",
    }

    ashby = old_session("ashby", "s_c3bd51734c9898190fbc66ef8a41a9ff")
    cedar = old_session("cedar", "s_cb29f4e4614d06e096fc4d147b6af762")
    expect tour.offer_of(ashby).body
      == `{"location":{"latitude":52.3,"longitude":-2},"dates":["2035-04-03"],"fee":300.00,`
        + `"bed_included":false,"min_distance_km":20}`
    expect tour.result_of(ashby).body == `{"outcome":"booked","date":"2035-04-03","fee":300.00}`
    expect tour.result_of(cedar).body
      == `{"outcome":"declined","reason":"distance",`
        + `"explanation":"Another performance is nearer than you or its hall would allow."}`
    expect tour.itinerary().body == before_distance_days_itinerary

    expect tour.stand_by(cedar, [20]).status() == 200
    tour.refill()
    expect tour.shows() == ["ashby 2035-04-03"] and tour.earnings() == "278.00"
    expect tour.cancel_by(ashby).status() == 204
    tour.refill()
    expect tour.shows() == ["cedar 2035-04-20"] and tour.earnings() == "221.00"
  })
}
