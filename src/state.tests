// These tests break each rule in `State.rules` on purpose. The routes never do, so nothing else
// would notice if a rule were weakened or removed.
import ./player { Answer, Interests, Step }
import ./samples { add, game_with, lesson, publish }

// Returns whether the rules let a member make this edit to a State that has one release, and one
// tour of Ann's.
fn is_allowed(user_id: Str, role: Int, make_edit: fn(edit State)) -> Bool {
  var before = State { catalog: game_with([add("bow")]) }
  add_tour(edit before, "ann", 0)
  var after = copy before, tx = saved_state.fake_tx(user_id, Moment.epoch(), role)
  make_edit(edit after)
  saved_state.run_rules(before, after, edit tx)
  tx.broken_rule is none
}

fn empty_tour() -> Tour {
  Tour {
    last_release: 0,
    interests: Interests { owns: [], wants: [] },
    offer: none,
    active_at: Moment.epoch(),
  }
}

fn add_tour(edit state: State, player: Str, number: Int) {
  state.tours.put((player, "{number}"), Private(player, empty_tour()))
  add_answer(edit state, player, "{number}", :got_it)
}

fn add_answer(edit state: State, player: Str, tour: Str, answer: Answer) {
  step = Step {
    feature: "bow",
    told: game_with([add("bow")]).today("bow"),
    change: :added,
    lesson: none,
  }

  state.answers.put((player, tour, 0), Private(player, Answered { step, answer }))
}

fn delete_tour(edit state: State) {
  state.tours.remove(("ann", "0"))
  state.answers.remove(("ann", "0", 0))
}

test "only designers change the catalog" {
  expect is_allowed("dee", access.designer_role, state => publish(edit state.catalog, [add("axe")]))
  expect not is_allowed("ann", 0, state => publish(edit state.catalog, [add("axe")]))
  expect not is_allowed("ann", 0, state => state.catalog.save_lesson("a", lesson("bow", :basics)))
}

test "a published release never changes" {
  expect not is_allowed("dee", access.admin_role, state => { state.catalog = Catalog.new() })
  expect not is_allowed("dee", access.admin_role, state => {
    state.catalog = game_with([add("axe")])
  })
}

test "a player changes only her own tours" {
  expect is_allowed("ann", 0, delete_tour)
  expect not is_allowed("dee", access.admin_role, delete_tour)
  expect not is_allowed("bo", 0, state => add_tour(edit state, "ann", 1))
  expect not is_allowed(
    "bo",
    0,
    state => state.tours.put(("bo", "0"), Private("ann", empty_tour())),
  )
}

test "an answer lasts just as long as its tour" {
  expect not is_allowed("ann", 0, state => add_answer(edit state, "ann", "0", :knew_it))
  expect not is_allowed("ann", 0, state => add_answer(edit state, "ann", "1", :got_it))
  expect not is_allowed("ann", 0, state => state.answers.remove(("ann", "0", 0)))
  expect not is_allowed("ann", 0, state => state.tours.remove(("ann", "0")))
}

test "a player has at most 20 tours" {
  expect is_allowed("ann", 0, state => for i in 1..20 { add_tour(edit state, "ann", i) })
  expect not is_allowed("ann", 0, state => for i in 1..21 { add_tour(edit state, "ann", i) })
}

test "a removed member's tours are deleted, and nobody else's are" {
  var state = State {}, tx = saved_state.fake_tx("ann", Moment.epoch())
  for player in ["ann", "bo"] { add_tour(edit state, player, 0) }
  state.remove_member(edit tx, "ann")
  expect state.tours.all().keys() == [("bo", "0")]
  expect state.answers.all().keys() == [("bo", "0", 0)]
}
