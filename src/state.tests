// These tests break each rule in `State.rules` on purpose. The routes never do, so nothing else
// would notice if a rule were weakened or removed.
import ./features { Id }
import ./player { Answer, Budget, Interests, Step, Stop }
import ./samples { add, game_with, lesson, publish }

// Returns the first rule that a member would break by making this edit. The State has one release,
// and one tour of Ann's, which has one answer and a step on offer.
fn rule_broken(user_id: Str, role: Int, make_edit: fn(edit State)) -> Text? {
  var before = State { catalog: game_with([add("bow")]) }
  add_tour(edit before, "ann", 0)
  add_answer(edit before, "ann", "0", :got_it)
  var after = copy before, tx = saved_state.fake_tx(user_id, Moment.epoch(), role)
  make_edit(edit after)
  saved_state.run_rules(before, after, edit tx)
  tx.broken_rule.map(rule => "{rule.text()}")
}

fn step_on(feature: Id) -> Stop {
  :step(Step {
    feature,
    told: game_with([add(feature)]).today(feature),
    change: :added,
    lesson: none,
  })
}

fn tour_offering(offer_id: Str) -> Tour {
  Tour {
    last_release: 0,
    interests: Interests { owns: [], wants: [] },
    offer: Offer { id: offer_id, stop: step_on("bow") },
    active_at: Moment.epoch(),
  }
}

fn add_tour(edit state: State, player: Str, number: Int, offer_id: Str = "first") {
  state.tours.put((player, "{number}"), Private(player, tour_offering(offer_id)))
}

fn add_answer(
  edit state: State,
  player: Str,
  tour: Str,
  answer: Answer,
  position: Int = 0,
  feature: Id = "bow",
) {
  answered = Answered { stop: step_on(feature), answer }
  state.answers.put((player, tour, position), Private(player, answered))
}

fn delete_tour(edit state: State) {
  state.tours.remove(("ann", "0"))
  state.answers.remove(("ann", "0", 0))
}

test "only designers change the catalog" {
  rule = "only designers change the catalog"
  expect rule_broken("dee", access.designer_role, state => publish(edit state.catalog, [
    add("axe"),
  ])) is none
  expect rule_broken("ann", 0, state => publish(edit state.catalog, [add("axe")])) == rule
  expect rule_broken("ann", 0, state => state.catalog.save_lesson("a", lesson("bow", :basics)))
    == rule
}

test "a published release never changes" {
  rule = "a published release never changes"
  expect rule_broken("dee", access.admin_role, state => { state.catalog = Catalog.new() }) == rule
  expect rule_broken("dee", access.admin_role, state => { state.catalog = game_with([add("axe")]) })
    == rule
}

test "a player changes only her own tours" {
  rule = "a player changes only her own tours"
  expect rule_broken("ann", 0, delete_tour) is none
  expect rule_broken("dee", access.admin_role, delete_tour) == rule
  expect rule_broken("bo", 0, state => add_tour(edit state, "ann", 1)) == rule
  expect rule_broken("bo", 0, state => add_answer(edit state, "ann", "0", :got_it, 1)) == rule
  hers = Private("ann", tour_offering("first"))
  expect rule_broken("bo", 0, state => state.tours.put(("bo", "0"), hers)) == rule
}

test "an answer lasts just as long as its tour" {
  rule = "an answer lasts just as long as its tour"
  expect rule_broken("ann", 0, state => add_answer(edit state, "ann", "0", :knew_it)) == rule
  expect rule_broken("ann", 0, state => add_answer(edit state, "ann", "1", :got_it)) == rule
  expect rule_broken("ann", 0, state => state.answers.remove(("ann", "0", 0))) == rule
  expect rule_broken("ann", 0, state => state.tours.remove(("ann", "0"))) == rule
}

// Ann saves answers at these positions, about this feature, and then has this step on offer.
fn rule_broken_by_answers(positions: [Int], feature: Id, next_offer_id: Str) -> Text? {
  rule_broken("ann", 0, state => {
    for position in positions {
      add_answer(edit state, "ann", "0", :got_it, position, feature)
    }

    add_tour(edit state, "ann", 0, next_offer_id)
  })
}

test rule_broken_by_answers {
  [1], "bow", "second"    => none
  [1], "axe", "second"    => "an answer is to the step on offer, and follows the others"
  [2], "bow", "second"    => "an answer is to the step on offer, and follows the others"
  [1, 2], "bow", "second" => "an answer is to the step on offer, and follows the others"
  [1], "bow", "first"     => "an answered step is no longer on offer"
}

// Ann answers this offer, which takes her budget from `had` to `left`.
fn keeps_budget(stop: Stop, is_free: Bool, had: Budget?, left: Budget?) -> Bool {
  var before = State {}, tx = saved_state.fake_tx("ann", Moment.epoch())
  tour = Tour { ..tour_offering("first"), offer: Offer { id: "first", stop, is_free }, budget: had }
  before.tours.put(("ann", "0"), Private("ann", tour))
  var after = copy before
  after.tours.put(("ann", "0"), Private("ann", Tour { ..tour, offer: none, budget: left }))
  after.answers.put(("ann", "0", 0), Private("ann", Answered { stop, answer: :got_it }))
  saved_state.run_rules(before, after, edit tx)
  rule = tx.broken_rule else return true
  expect rule.text()
    == "an answer spends one of her budget, unless it's to a summary or a free step"
  false
}

fn summary_on(feature: Id) -> Stop {
  :step(step) = step_on(feature) else panic("that isn't a step")
  :summary([step])
}

test keeps_budget {
  step_on("bow"), false, 3, 2       => true
  step_on("bow"), false, 3, 3       => false
  step_on("bow"), false, 3, 1       => false
  step_on("bow"), false, 0, 0       => false
  step_on("bow"), false, 3, none    => false
  step_on("bow"), false, none, none => true
  step_on("bow"), true, 3, 3        => true
  step_on("bow"), true, 3, 2        => false
  summary_on("bow"), false, 0, 0    => true
  summary_on("bow"), false, 0, 1    => false
}

test "a player has at most 20 tours" {
  expect rule_broken("ann", 0, state => for i in 1..20 { add_tour(edit state, "ann", i) }) is none
  expect rule_broken("ann", 0, state => for i in 1..21 { add_tour(edit state, "ann", i) })
    == "You have too many tours. Delete one first."
}

test "a removed member's tours are deleted, and nobody else's are" {
  var state = State {}, tx = saved_state.fake_tx("ann", Moment.epoch())
  for player in ["ann", "bo"] {
    add_tour(edit state, player, 0)
    add_answer(edit state, player, "0", :got_it)
  }

  state.remove_member(edit tx, "ann")
  expect state.tours.all().keys() == [("bo", "0")]
  expect state.answers.all().keys() == [("bo", "0", 0)]
}
