// The setting PERFORMERS, which lists the accounts that may announce tours.
import json
import server/scenarios { anonymous, as_user, start }
import ../main
import ./helpers { NewTour, Offer, announce, expect_refused, sign_up, try_announce }

with scenarios

fn with_performers(names: Str, scene: fn()) {
  main.run_scene(settings: ["PERFORMERS={names}"], scene)
}

test "only approved performers announce tours, and anyone can do the rest" {
  with_performers("Tess, omar", () => {
    tess = sign_up("tess")
    tour = announce(tess)
    expect try_announce(sign_up("omar")).status() == 201

    joined = anonymous().post("/join", "name=eve&password=eve+password", :form)
    expect joined.status() == 201
    eve = as_user("eve").with_login(joined)
    expect_refused(try_announce(eve), 403, "not_approved")
    expect eve.get("/tours").int_at("tours.size") == 0
    expect tour.invite("eve").status() == 201
    expect tour.offer_from(eve, Offer { days: [6] }).status() == 200

    start(["PERFORMERS=omar"])
    expect_refused(try_announce(tess, NewTour { first_day: 31, last_day: 40 }), 403, "not_approved")
    tour.close()
    expect tour.shows() == ["eve 2035-04-06"] and tour.earnings() == "278.00"
  })
}

test "a list of performers that names nobody lets anyone announce" {
  with_performers(each("", " ", ",", " , ,"), () => {
    expect try_announce(sign_up("eve")).status() == 201
  })
}

test "a listed name matches just the account that it would log in to" {
  (listed, joined, status) = each(
    ("  TESS  ,", "Tess", 201),
    ("omar,SIÂN RHYS", "Siân Rhys", 201),
    ("Zoe\u{308}", "Zoë", 201),  // The accent is written apart, which login accepts too.
    ("tess", "tessa", 403),
    ("tessa", "tess", 403),
    ("tess omar", "omar", 403),
    ("strauss", "strauß", 403),
  )

  with_performers(listed, () => {
    login = json.object().put("name", joined).put("password", "a long password").finish()
    account = as_user("account").with_login(anonymous().post("/join", login))
    expect try_announce(account).status() == status
  })
}

test "a stranger's tour is refused once it can be read, whatever its deadline" {
  with_performers("tess", () => {
    expect try_announce(anonymous()).status() == 401
    eve = sign_up("eve")
    expect try_announce(eve, NewTour { fuel_per_km: -0.25 }).status() == 400

    overdue = NewTour { closes_at: "2027-02-15T12:00:00Z" }
    expect_refused(try_announce(eve, overdue), 403, "not_approved")
  })
}
