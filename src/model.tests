// Plays random histories and tours through the planner, against the model in mind.tests.
import error
import ./catalog { Catalog }
import ./mind { Mind, draw_budget, draw_features }
import ./planner
import ./player { Answer, Player, Stop }
import ./samples
import ./tour_views { StepView }
import ./tours { Answered, Offer, Tour }
import ./world { World }

fn change_game(edit world: World, edit catalog: Catalog) {
  samples.publish(edit catalog, world.release())
}

fn write_lesson(edit world: World, edit catalog: Catalog) {
  match world.write_lesson() {
    :save(id, lesson, true) => catalog.save_lesson(id, lesson)
    :save(id, lesson, false) => {
      expect catalog.save_lesson(id, lesson) fails error.Error { status: 409, .. }
    }
    :retire(id) => catalog.retire_lesson(id)
  }
}

// Plans her next step, and checks it as she'd be shown it.
fn next_step(world: World, catalog: Catalog, ann: Player, edit mind: Mind) -> (Stop, StepView)? {
  plan = planner.plan(catalog, ann, mind.budget)
  offer = plan.next.map(stop => Offer { id: "step", stop })
  tour = Tour {
    last_release: ann.last_release,
    interests: ann.interests,
    offer,
    active_at: Moment.epoch(),
    budget: mind.budget,
  }

  shown = offer.map(it => tour_views.step_view(catalog, ann, it))
  mind.check_tour(world, tour_views.tour_view(catalog, ann, "tour", tour, plan.forecast))
  mind.check_step(world, shown)
  if mind.budget is not none { expect plan.is_free == mind.is_offer_free }
  (try plan.next, try shown)
}

fn play(edit world: World, has_budgets: Bool) {
  var catalog = Catalog.new()
  for _ in 0..world.below(8) { change_game(edit world, edit catalog) }
  last_release = world.latest_release()
  for _ in 0..world.below(12) { change_game(edit world, edit catalog) }
  for _ in 0..16 { write_lesson(edit world, edit catalog) }

  var mind = Mind(world, last_release), answers = List<Answered>()
  mind.change_interests(edit world)
  var tour = Tour(last_release, mind.interests, none, Moment.epoch())
  var ann = Player(last_release, tour.interests)

  // Updates come while she's reading, and between her steps. She leaves some steps unanswered.
  for _ in 0..world.below(12) {
    if has_budgets and (mind.budget is none or world.one_in(3)) {
      mind.budget = draw_budget(edit world)
    }

    next = next_step(world, catalog, ann, edit mind)
    for _ in 0..world.pick([0, 0, 1, 2]) { change_game(edit world, edit catalog) }
    for _ in 0..world.pick([0, 0, 1, 4]) { write_lesson(edit world, edit catalog) }
    if world.one_in(5) {
      mind.change_interests(edit world)
      tour.change_interests(mind.interests, catalog, ann, answers.size)
      ann = Player(last_release, tour.interests)
      for position, answered in answers { tour.as_counted(answered, position).replay(edit ann) }
    } else if next is some((stop, shown)) {
      answer = world.pick(Answer.all)
      answered = Answered { stop, answer, features: draw_features(edit world, shown, answer) }
      answers.push(answered)
      answered.replay(edit ann)
      mind.answer(shown, answer, answered.features)

      // Chance alone would seldom merge something that she has asked about.
      asked = answered.features.first() else shown.feature
      if answer is :tell_me_more and asked is some(id) and world.one_in(2) {
        samples.publish(edit catalog, world.release_merging(id))
      }
    }
  }

  // Once they stop, the tour takes just as many steps as it says.
  for _ in 0..planner.plan(catalog, ann, mind.budget).forecast.steps_left {
    (stop, shown) = next_step(world, catalog, ann, edit mind) else panic("the tour ended early")
    Answered { stop, answer: :got_it }.replay(edit ann)
    mind.answer(shown, :got_it)
  }

  expect next_step(world, catalog, ann, edit mind) is none
  mind.check_is_up_to_date(world)
}

test "every tour is true, repeats nothing, and leaves her up to date" (seed: u64) {
  for round in 0..100 {
    var world = World(seed *% 100 +% u64(round))
    play(edit world, has_budgets: false)
  }
}

test "so is every tour with a budget, which has just the steps that it says" (seed: u64) {
  set_time_limit(120s)
  for round in 0..100 {
    var world = World(seed *% 100 +% u64(round))
    play(edit world, has_budgets: true)
  }
}
