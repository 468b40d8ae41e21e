// Gathers what the planning job works from. This is the one way to read several halls' offers or
// standbys, so package.stet keeps it for that job.
import server/private_rows { Private }
import ./offer { Bid, Dates, Offer, Standby }
import ./plan { Plan }
import ./state { HallKey, State }
import ./terms { Season, Terms }

// ## A closing

pub data ClosingInput { season: Season, terms: Terms, bids: List<Bid> }

// Whether this is the offer that's saved under `key`, with the name that its hall was invited by.
spec fn is_saved_as(state: State, key: HallKey, bid: Bid) -> Bool {
  state.offers.row(key) is some(stored)
    and stored == Private(key.1, bid.offer)
    and state.invitations.row(key)?.hall_name == bid.hall
}

pub fn open_offers(state: State, tour_id: Str) -> ClosingInput {
  claim state.tours.row(tour_id)?.status == :planning
  claim state.tours.row(tour_id) is some(tour)
    and tour.season == result.season
    and tour.terms == Private(tour.performer_id, result.terms)

  // The bids are all of this tour's offers, and nothing else.
  claim result.bids.size == state.offers.count_under(tour_id)
  claim every hall_id: Text {
    if state.offers.row((tour_id, hall_id)) is not none {
      any bid in result.bids { is_saved_as(state, (tour_id, hall_id), bid) }
    }
  }

  claim every bid in result.bids {
    any hall_id: Text { is_saved_as(state, (tour_id, hall_id), bid) }
  }

  closed = state.tours.get(tour_id) else panic("a tour that has closed is kept")
  if closed.status is not :planning { panic("offers are only opened to plan a tour") }

  keys = state.offers.keys_in(:under(tour_id))
  bids = keys.map(key => open_offer(state, key))
  prove every i in 0..keys.size { is_saved_as(state, (tour_id, keys[i].1), bids[i]) }

  performer_terms = closed.terms.read(private_rows.read_as(closed.performer_id))
    else panic("the terms belong to the performer")
  ClosingInput { season: closed.season, terms: performer_terms, bids }
}

fn open_offer(state: State, key: HallKey) -> Bid {
  claim is_saved_as(state, key, result)

  stored = state.offers.get(key) else panic("the key is an offer's")
  invitation = state.invitations.get(key) else panic("only an invited hall makes an offer")
  offer = stored.read(private_rows.read_as(key.1)) else panic("an offer belongs to its hall")
  Bid { hall: invitation.hall_name, offer }
}

// ## A refill

pub data RefillInput { plan: Plan, season: Season, terms: Terms, bids: List<Bid> }

// Whether this is the hall's saved offer, but with the dates that it stands by for.
spec fn stands_by_as(state: State, key: HallKey, bid: Bid) -> Bool {
  state.standbys.row(key) == Private(key.1, Standby { dates: bid.offer.dates })
    and any dates: Dates {
      is_saved_as(state, key, Bid { ..bid, offer: Offer { ..bid.offer, dates } })
    }
}

pub fn open_standbys(state: State, tour_id: Str) -> RefillInput {
  claim state.tours.row(tour_id) is some(tour)
    and tour.status == :refilling
    and tour.season == result.season
    and tour.terms == Private(tour.performer_id, result.terms)
    and state.plans.row(tour_id) == Private(tour.performer_id, result.plan)

  // The bids are all of this tour's standbys, and nothing else.
  claim result.bids.size == state.standbys.count_under(tour_id)
  claim every hall_id: Text {
    if state.standbys.row((tour_id, hall_id)) is not none {
      any bid in result.bids { stands_by_as(state, (tour_id, hall_id), bid) }
    }
  }

  claim every bid in result.bids {
    any hall_id: Text { stands_by_as(state, (tour_id, hall_id), bid) }
  }

  closed = state.tours.get(tour_id) else panic("a tour that has closed is kept")
  if closed.status is not :refilling { panic("standbys are only opened to refill a tour") }

  keys = state.standbys.keys_in(:under(tour_id))
  bids = keys.map(key => open_standby(state, key))
  prove every i in 0..keys.size { stands_by_as(state, (tour_id, keys[i].1), bids[i]) }

  performer = private_rows.read_as(closed.performer_id)
  stored = state.plans.get(tour_id) else panic("a tour that's being refilled has a plan")
  RefillInput {
    plan: stored.read(performer) else panic("a plan belongs to its performer"),
    season: closed.season,
    terms: closed.terms.read(performer) else panic("the terms belong to the performer"),
    bids,
  }
}

fn open_standby(state: State, key: HallKey) -> Bid {
  claim stands_by_as(state, key, result)

  stored = state.standbys.get(key) else panic("the key is a standby's")
  standby = stored.read(private_rows.read_as(key.1)) else panic("a standby belongs to its hall")
  bid = open_offer(state, key)
  Bid { ..bid, offer: Offer { ..bid.offer, dates: standby.dates } }
}
