// The routes for announcing tours, looking them up, closing, refilling and canceling them.
import error
import json { Json }
import settings
import server/http { Created, Reply, Request, Response, SignedIn }
import server/private_rows { Private }
import server/verbs { Verbs }
import ./access { Performers, Viewer }
import ./paging { Paging }
import ./planning_job
import ./state { are_apart, booked_nobody, database, State, Status, Title, Tour }
import ./terms { Season, Terms }

pub fn add_routes(edit router: http.Router<Text>) {
  router.write("POST /tours", announce)
  router.read("GET /tours", list)
  router.read("GET /tours/:id", show)
  router.write("POST /tours/:id/close", close_early)
  router.write("POST /tours/:id/refill", refill)
  router.write("DELETE /tours/:id", cancel)
}

pub data TourView {
  id: Text,
  title: Text,
  performer: Text,
  season: Season,
  closes_at: Moment,
  status: Status,
  terms: Terms?,
}

pub TourView is Json

pub fn view(viewer: Viewer, id: Str, tour: Tour) -> TourView {
  TourView {
    id,
    title: tour.title,
    performer: tour.performer_name,
    season: tour.season,
    closes_at: tour.closes_at,
    status: if tour.status is :refilling { :planning } else { tour.status },
    terms: access.terms(viewer, tour),
  }
}

data NewTour is Json { title: Title, season: Season, closes_at: Moment, terms: Terms }

fn announce(caller: SignedIn<Text>, request: Request, new: NewTour) -> Response {
  database.write(request, caller, (state, tx) => {
    access.check_may_announce(tx, settings.Given<Performers>.get())
    error.check(tx.now < new.closes_at, "closes_at has already passed", code: "bad_closing")
    error.check(
      new.closes_at <= new.season.first_day.start_of_day(),
      "offers have to close before the season begins",
      code: "bad_closing",
    )

    check_is_free(state, access.writer_for(tx), new.season)
    performer = error.found(tx.members.get(tx.user_id))
    id = tx.new_id()
    tour = Tour {
      performer_id: tx.user_id,
      performer_name: performer.name,
      title: new.title,
      season: new.season,
      closes_at: new.closes_at,
      terms: Private(tx.user_id, new.terms),
    }

    state.tours.insert(id, tour)
    Created(view(access.writer_for(tx), id, tour)).respond()
  })
}

// Each tour is planned alone, so two that touched could together break the performer's limits.
fn check_is_free(state: State, performer: Viewer, season: Season) {
  // It refuses just the seasons that it has to.
  claim succeeds == every id: Text {
    if state.tours.row(id) is some(tour) and tour.performer_id == performer.id() {
      are_apart(season, tour.season) or booked_nobody(state, id)
    }
  }

  for row in state.tours.all_with_key(it => it.performer, performer.id()) {
    is_too_close = row.value().season.touches(season)
    if is_too_close and not access.is_own_empty_tour(state, performer, row.key()) {
      fail error.conflict("leave a whole day between your tours", code: "seasons_overlap")
    }
  }
}

pub data TourPage { tours: List<TourView>, next: Text? }
pub TourPage is Json

fn list(caller: SignedIn<Text>, request: Request, paging: Paging) -> TourPage {
  database.read(request, state => list_for(state, access.viewer_for(caller), paging))
}

pub fn list_for(state: State, viewer: Viewer, paging: Paging) -> TourPage {
  page = state.tours
    .all_with_key(it => it.performer, viewer.id())
    .page(paging.from, paging.limit, (id, tour) => view(viewer, id, tour))

  TourPage { tours: page.items, next: page.next }
}

fn show(caller: SignedIn<Text>, request: Request, id: Str) -> TourView {
  database.read(request, state => tour_for(state, access.viewer_for(caller), id))
}

pub fn tour_for(state: State, viewer: Viewer, id: Str) -> TourView {
  view(viewer, id, access.tour(state, viewer, id))
}

fn close_early(caller: SignedIn<Text>, request: Request, id: Str) -> Response {
  database.write(request, caller, (state, tx) => {
    access.own_tour(state, access.writer_for(tx), id).check_is_open(tx.now)
    planning_job.close(edit state, edit tx, id)
    http.empty(202)
  })
}

fn refill(caller: SignedIn<Text>, request: Request, id: Str) -> Response {
  database.write(request, caller, (state, tx) => {
    performer = access.writer_for(tx)
    tour = access.own_tour(state, performer, id)
    tour.check_may_change(tx.now)
    if access.is_own_empty_tour(state, performer, id) {
      check_is_free(state, performer, tour.season)
    }

    planning_job.start_refill(edit state, edit tx, id)
    http.empty(202)
  })
}

fn cancel(caller: SignedIn<Text>, request: Request, id: Str) -> Response {
  database.write(request, caller, (state, tx) => {
    access.own_tour(state, access.writer_for(tx), id).check_is_open(tx.now)
    state.remove_tour(id)
    http.empty(204)
  })
}
