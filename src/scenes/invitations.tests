// Inviting halls, and how a hall finds its invitations.
import server/scenarios { day, wait }
import ./helpers { Offer, announce, sign_up, with_server }

with scenarios

test "an invited hall sees the tour, but not its terms or the other halls" {
  with_server(() => {
    tour = announce(sign_up("tess"))
    ashby = tour.invited_hall("ashby")
    expect tour.get("/halls").text_at("halls.0.hall") == "ashby"

    for reply in [ashby.get(tour.path), ashby.get("/invitations")] {
      expect reply.contains("Spring tales") and not reply.contains("terms")
    }

    expect tour.called_by(ashby).get("/halls").status() == 403
    expect sign_up("birch").get("/invitations").int_at("tours.size") == 0
    expect tour.called_by(ashby).invite("birch").status() == 403
  })
}

test "an invitation is for another account, once, before closing" {
  with_server(() => {
    tour = announce(sign_up("tess"))
    _ = tour.invited_hall("ashby")
    expect tour.invite("ASHBY").status() == 409
    expect tour.invite("tess").status() == 400
    expect tour.invite("birch").status() == 400

    _ = sign_up("birch")
    wait(day * 15)
    expect tour.invite("birch").status() == 409
  })
}

test "a hall that's no longer invited isn't booked" {
  with_server(() => {
    tour = announce(sign_up("tess"))
    ashby = tour.offering_hall("ashby", Offer { fee: 300 })
    birch = tour.offering_hall("birch", Offer { fee: 200 })
    expect tour.called_by(birch).delete("/halls/ashby").status() == 403
    expect tour.delete("/halls/ashby").status() == 204
    expect tour.delete("/halls/ashby").status() == 404
    expect ashby.get(tour.path).status() == 404

    tour.close()
    expect tour.result_of(birch).text_at("outcome") == "booked"
    expect tour.delete("/halls/birch").status() == 409
  })
}

test "a hall's invitations are listed in pages of 1 to 200" {
  with_server(() => {
    ashby = sign_up("ashby")
    for name in ["tess", "omar", "bo"] {
      expect announce(sign_up(name)).invite("ashby").status() == 201
    }

    first = ashby.get("/invitations?limit=2")
    second = ashby.get("/invitations?limit=2&from={first.text_at("next")}")
    expect first.int_at("tours.size") == 2 and second.int_at("tours.size") == 1
    expect [0, 1].map(i => first.text_at("tours.{i}.performer")) == ["tess", "omar"]
    expect second.text_at("tours.0.performer") == "bo" and not second.contains(`"next"`)

    expect ashby.get("/invitations?limit=200").int_at("tours.size") == 3
    for limit in [0, 201] {
      expect ashby.get("/invitations?limit={limit}").status() == 400
    }
  })
}
