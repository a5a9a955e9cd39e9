// The routes by which a player takes a tour.
import error
import json { Json }
import time
import server/http { Created, Reply, Request, Response, SignedIn }
import server/private_rows { Private }
import server/saved_state { Tx }
import server/verbs { Verbs }
import ./access
import ./catalog { Catalog }
import ./dates
import ./features { Id }
import ./paging { Page, PageQuery }
import ./planner
import ./player { Answer, Budget, Interests, Picks, Player, Stop }
import ./progress
import ./state { database, State }
import ./tour_views { TourView, Turn }
import ./tours { Answered, Offer, Status, Tour }

pub fn add_routes(edit router: http.Router<Text>) {
  // There's room for the longest lists of interests, and time to plan a tour of the largest game.
  router.with(http.Options { max_body: 200_000, cpu: 1s }, group => {
    group.read("GET /tours", list)
    group.read("GET /tours/:id", show)
    group.write("POST /tours", begin)
    group.write("POST /tours/:id/answers", answer_step)
    group.write("POST /tours/:id/resume", resume_tour)
    group.write("PUT /tours/:id/interests", set_interests)
    group.write("PUT /tours/:id/budget", set_budget)
    group.write("POST /tours/:id/quit", quit)
    group.write("DELETE /tours/:id", delete)
  })
}

data TourHeading is Json { id: Text, status: Status, last_release: Int, active_at: Moment }

fn list(caller: SignedIn<Text>, request: Request, query: PageQuery) -> Page<TourHeading> {
  database.read(request, state => {
    viewer = access.viewer_for(caller)
    rows = state.tours.all().under(viewer.id())
    page = rows.page(query.from, query.limit, ((_, id), stored) => {
      tour = try viewer.read(stored)
      TourHeading {
        id,
        status: tour.status(),
        last_release: tour.last_release,
        active_at: tour.active_at,
      }
    })

    Page.of(page)
  })
}

fn show(caller: SignedIn<Text>, request: Request, id: Str) -> TourView {
  database.read(request, state => {
    viewer = access.viewer_for(caller)
    tour = access.tour(state, viewer, id)
    player = tour.player(state, viewer, id)
    forecast = planner.plan(state.catalog, player, tour.budget).forecast
    tour_views.tour_view(state.catalog, player, id, tour, forecast)
  })
}

data NewTour is Json {
  last_played: time.Date?,
  last_release: Int?,
  owns: Picks = [],
  wants: Picks = [],
  budget: Budget?,
}

fn begin(caller: SignedIn<Text>, request: Request, new: NewTour) -> Response {
  database.write(request, caller, (state, tx) => {
    last_release = dates.last_release(state.catalog, new.last_played, new.last_release, tx.now)
    interests = Interests { owns: new.owns, wants: new.wants }
    tour = Tour(last_release, interests, new.budget, tx.now)
    id = tx.new_id()
    player = tour.player(state, access.writer_for(tx), id)
    check_interests(state.catalog, player)
    Created(offer_next(edit state, edit tx, id, tour, player)).respond()
  })
}

// `features` is read by hand, so that a refusal names the list and never one of its items.
data NewAnswer is Json { step: Text, answer: Answer, features: json.RawJson? }

fn answer_step(caller: SignedIn<Text>, request: Request, id: Str, new: NewAnswer) -> Response {
  sent = read_features(new.features)
  database.write(request, caller, (state, tx) => {
    viewer = access.writer_for(tx)
    var tour = access.tour(state, viewer, id)
    stop = tour.take_step(new.step)
    answered = Answered {
      stop,
      answer: new.answer,
      features: check_features(stop, new.answer, sent),
    }

    position = state.answers.count_under((tx.user_id, id))
    state.answers.insert((tx.user_id, id, position), Private(tx.user_id, answered))
    player = tour.player(state, viewer, id)
    http.json_of(200, offer_next(edit state, edit tx, id, tour, player))
  })
}

fn read_features(sent: json.RawJson?) -> List<Id>? {
  (try sent).decode<List<Id>?>() catch _ { fail bad_features("must be a list of features' ids") }
}

// Returns the features of a summary that she's asking more about. No other answer has any.
fn check_features(stop: Stop, answer: Answer, sent: List<Id>?) -> List<Id> {
  (:summary(summary), :tell_me_more) = (stop, answer) else {
    if sent is none { return [] }
    fail bad_features("goes only with tell_me_more on a summary")
  }

  asked = sent else fail bad_features("is needed")
  are_in_summary = asked.all(id => summary.any(step => step.feature == id))
  if not asked.is_empty() and are_in_summary and Set.of(asked).size == asked.size { return asked }
  fail bad_features("must list one or more of the summary's features, without repeats")
}

fn bad_features(take reason: error.Sentence) -> error.Error {
  error.with_field(error.bad_request(reason), "features")
}

// This is a write, since an update may have changed the step that's on offer.
fn resume_tour(caller: SignedIn<Text>, request: Request, id: Str) -> Response {
  database.write(request, caller, (state, tx) => {
    viewer = access.writer_for(tx)
    tour = access.tour(state, viewer, id)
    player = tour.player(state, viewer, id)
    http.json_of(200, offer_next(edit state, edit tx, id, tour, player))
  })
}

data NewInterests is Json { owns: Picks, wants: Picks }

fn set_interests(caller: SignedIn<Text>, request: Request, id: Str, new: NewInterests) -> Response {
  database.write(request, caller, (state, tx) => {
    viewer = access.writer_for(tx)
    var tour = access.tour(state, viewer, id)

    // Her answers are replayed twice. Which wants are new depends on what she has been told, and
    // those then take back `knew_it` answers, which changes what the replay finds.
    before = tour.player(state, viewer, id)
    interests = Interests { owns: new.owns, wants: new.wants }
    answer_count = state.answers.count_under((tx.user_id, id))
    tour.change_interests(interests, state.catalog, before, answer_count)
    player = tour.player(state, viewer, id)
    check_interests(state.catalog, player)
    http.json_of(200, offer_next(edit state, edit tx, id, tour, player))
  })
}

// A null lifts her budget, so it has to be told from a field that was left out.
data NewBudget is Json { budget: Budget?? }

fn set_budget(caller: SignedIn<Text>, request: Request, id: Str, new: NewBudget) -> Response {
  budget = error.check_field("budget", new.budget, "is needed")
  database.write(request, caller, (state, tx) => {
    viewer = access.writer_for(tx)
    var tour = access.tour(state, viewer, id)
    tour.change_budget(budget)
    player = tour.player(state, viewer, id)
    http.json_of(200, offer_next(edit state, edit tx, id, tour, player))
  })
}

fn quit(caller: SignedIn<Text>, request: Request, id: Str) -> Response {
  database.write(request, caller, (state, tx) => {
    var tour = access.tour(state, access.writer_for(tx), id)
    tour.quit()
    state.tours.put((tx.user_id, id), Private(tx.user_id, tour))
    http.empty(204)
  })
}

fn delete(caller: SignedIn<Text>, request: Request, id: Str) -> Response {
  database.write(request, caller, (state, tx) => {
    _ = access.tour(state, access.writer_for(tx), id)  // This fails unless she has such a tour.
    state.tours.remove((tx.user_id, id))
    _ = state.answers.remove_range(:under((tx.user_id, id)))
    http.empty(204)
  })
}

fn check_interests(catalog: Catalog, player: Player) {
  check_picks(catalog, player, "owns", player.interests.owns)
  check_picks(catalog, player, "wants", player.interests.wants)
}

// A feature that came and went is refused in the same words as one that never existed.
fn check_picks(catalog: Catalog, player: Player, field: Str, picks: [Id]) {
  claim match picks.find_where(id => not player.is_live_or_known(catalog, id)) {
    none => succeeds
    some(index) => fails refusal and identical(refusal, unknown_pick(field, index))
  }

  index = picks.find_where(id => not player.is_live_or_known(catalog, id)) else return
  fail unknown_pick(field, index)
}

// This isn't given the feature or the game, so it can't say anything about them.
fn unknown_pick(field: Str, index: Int) -> error.Error {
  refusal =
    error.conflict("isn't in the game that you knew, or in today's", code: "unknown_feature")
  error.with_field(refusal, "{field}[{index}]")
}

// Plans her next step, and saves the tour with that step on offer.
fn offer_next(edit state: State, edit tx: Tx, id: Str, take tour: Tour, player: Player) -> Turn {
  spec viewer = access.writer_for(old tx)
  proved require progress.is_of(player, state, viewer, id, tour)

  // The planner's step is saved for her to answer, and is the one that she's sent.
  claim identical(
    state.offer(viewer, id)?.stop,
    planner.plan(old state.catalog, player, old tour.budget).next,
  )
  claim match (result.step, state.offer(viewer, id)) {
    (some(sent), some(offer)) =>
      sent.id == offer.id and tour_views.shows(sent, offer.stop, state.catalog)
    (sent, offer) => sent is none and offer is none
  }

  claim if result.step is some(sent) { tour_views.lists_parts(sent, state.catalog, player) }

  // It spends none of her budget, and the step is free just if the planner says so.
  claim state.budget(viewer, id) == old tour.budget and result.tour.budget == old tour.budget
  claim if state.offer(viewer, id) is some(offer) {
    offer.is_free == planner.plan(old state.catalog, player, old tour.budget).is_free
  }

  // Its lesson isn't in the words of the last one with that id that she answered.
  claim if result.step?.lesson is some(sent) {
    progress.last_read(sent.id, old state, viewer, id, progress.count(old state, viewer, id))
      != state.catalog.lesson(sent.id).wording()
  }

  // It changes only that tour of hers.
  claim identical(state, State { ..old state, tours: state.tours })
  claim state.tours.differs_only_at(old state.tours, (tx.user_id, id))
  claim state.tours.row((tx.user_id, id))?.owner == tx.user_id and tx.user_id == old tx.user_id

  plan = planner.plan(state.catalog, player, tour.budget)
  tour.put_on_offer(plan.next, plan.is_free, tx.now, () => tx.new_id())
  state.tours.put((tx.user_id, id), Private(tx.user_id, tour))
  Turn {
    tour: tour_views.tour_view(state.catalog, player, id, tour, plan.forecast),
    step: tour.offer.map(offer => tour_views.step_view(state.catalog, player, offer)),
  }
}
