// The routes by which a hall makes, reads and withdraws its own offer. None of them names a hall,
// so there's no way to ask for another's.
import error
import json
import time { Date }
import server/http { Request, Response, SignedIn }
import server/private_rows { Private }
import server/verbs { Verbs }
import ./access { Viewer }
import ./offer { Offer }
import ./state { database, holds, is_held_elsewhere, State }
import ./terms { Season }

pub fn add_routes(edit router: http.Router<Text>) {
  // allow(mass-assignment): an Offer has only what the hall says, and its key says whose it is.
  router.write("PUT /tours/:id/offer", make)
  router.read("GET /tours/:id/offer", show)
  router.write("DELETE /tours/:id/offer", withdraw)
}

fn make(caller: SignedIn<Text>, request: Request, id: Str, offer: Offer) -> Response {
  database.write(request, caller, (state, tx) => {
    hall = access.writer_for(tx)
    tour = access.invited_tour(state, hall, id)
    tour.check_is_open(tx.now)
    if check_dates(state, hall, id, tour.season, offer.dates) is some(refusal) { return refusal }

    if state.outcomes.has((id, tx.user_id)) { panic("an open tour has no results") }
    state.offers.put((id, tx.user_id), Private(tx.user_id, offer))
    http.json_of(200, offer)
  })
}

// Fails if a date is out of season, and returns a refusal if one is held.
pub fn check_dates(
  state: State,
  hall: Viewer,
  id: Str,
  season: Season,
  dates: [Date],
) -> Response? {
  is_in_season = dates.all(date => season.has(date))
  error.check(is_in_season, "every date has to be in the tour's season", code: "out_of_season")
  date_held(try earliest_held(state, hall, id, dates))
}

// This is a reply and not an error, since errors are logged and the date is part of a sealed offer.
fn date_held(date: Date) -> Response {
  message = "you hold {date} for another tour"
  http.json(409, json.object().put("error", "date_held").put("message", message).finish())
}

// The earliest of these dates that the hall holds for any tour but this one.
fn earliest_held(state: State, hall: Viewer, tour_id: Str, dates: [Date]) -> Date? {
  // Only the hall's own rows decide this, so it gives away nobody else's.
  claim if result is some(found) {
    dates.has(found) and is_held_elsewhere(state, (tour_id, hall.id()), found)
  }

  claim every date in dates {
    if is_held_elsewhere(state, (tour_id, hall.id()), date) {
      result is some(found) and found <= date
    }
  }

  var held = Set<Date>()
  keys = state.offers.all_with_key(it => it.hall, hall.id()).keys()
  for done, key in keys {
    invariant every date: Date {
      held.has(date) == any i in 0..done { keys[i].0 != tour_id and holds(state, keys[i], date) }
    }

    if key.0 != tour_id { held.extend(access.own_held_dates(state, hall, key.0)) }
  }

  prove every date: Date {
    held.has(date) == is_held_elsewhere(state, (tour_id, hall.id()), date)
  }

  dates.filter(date => held.has(date)).min()
}

fn show(caller: SignedIn<Text>, request: Request, id: Str) -> Offer {
  database.read(request, state => offer_for(state, access.viewer_for(caller), id))
}

pub fn offer_for(state: State, viewer: Viewer, id: Str) -> Offer {
  _ = access.invited_tour(state, viewer, id)
  error.found(access.own_offer(state, viewer, id))
}

fn withdraw(caller: SignedIn<Text>, request: Request, id: Str) -> Response {
  database.write(request, caller, (state, tx) => {
    access.invited_tour(state, access.writer_for(tx), id).check_is_open(tx.now)
    if not state.offers.has((id, tx.user_id)) { fail error.not_found() }

    state.offers.remove((id, tx.user_id))
    http.empty(204)
  })
}
