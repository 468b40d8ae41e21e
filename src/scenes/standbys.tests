// Standing by for other dates, which the hall then holds.
import tasks
import server/scenarios { start }
import ./helpers { Offer, expect_held, expect_refused, log_in, omars_tour, with_birch_declined }

with scenarios

test "a declined hall makes, changes and withdraws a standby, which holds its dates" {
  with_birch_declined((tour, ashby, birch) => {
    omars = omars_tour(["birch"])
    expect_refused(tour.stand_by(log_in("silent"), [11]), 409, "not_declined")
    expect tour.stand_by(birch, []).status() == 400
    expect tour.standby_of(birch).status() == 404

    made = tour.stand_by(birch, [7, 5])
    expect made.status() == 200 and made.body == `{"dates":["2035-04-07","2035-04-05"]}`
    expect tour.standby_of(birch).body == made.body
    expect tour.standby_of(ashby).status() == 404
    expect_refused(tour.standby_of(tour.performer), 403, "not_a_hall")
    expect_held(omars.offer_from(birch, Offer { days: [7, 5] }), 5)

    expect tour.stand_by(birch, [5]).status() == 200
    expect omars.offer_from(birch, Offer { days: [7] }).status() == 200
    expect_held(tour.stand_by(birch, [7]), 7)
    expect tour.standby_of(birch).body == `{"dates":["2035-04-05"]}`

    expect [birch, birch, ashby].map(hall => tour.withdraw_standby(hall).status())
      == [204, 404, 404]
    expect tour.standby_of(birch).status() == 404 and tour.on_standby() == []
    expect omars.offer_from(birch, Offer { days: [5] }).status() == 200
  })
}

test "of a standby and an offer for one date at the same moment, one is refused" {
  with_birch_declined((tour, _, birch) => {
    omars = omars_tour(["birch"])
    statuses = simulate(only: [], () => tasks.map_index(2, i => {
      if i == 0 { return tour.stand_by(birch, [6]).status() }
      omars.offer_from(birch, Offer { days: [6] }).status()
    }))

    expect statuses.sorted() == [200, 409]
  })
}

test "a standby outlasts a restart, and a hall that's added holds only its date" {
  with_birch_declined((tour, _, birch) => {
    omars = omars_tour(["birch"])
    expect omars.offer_from(birch, Offer { days: [6] }).status() == 200
    expect_held(tour.stand_by(birch, [5, 6]), 6)
    expect_refused(tour.stand_by(birch, [5, 11]), 400, "out_of_season")
    expect tour.stand_by(birch, [3, 5]).status() == 200
    expect tour.on_standby() == ["birch"]
    expect_held(omars.offer_from(birch, Offer { days: [3] }), 3)

    start([])
    tour.refill()
    expect tour.shows() == ["ashby 2035-04-03", "birch 2035-04-05"] and tour.earnings() == "506.00"
    expect omars.offer_from(birch, Offer { days: [3] }).status() == 200
    expect_held(omars.offer_from(birch, Offer { days: [5] }), 5)
  })
}
