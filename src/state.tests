// These tests break each rule in `State.rules` on purpose. The routes never do, so nothing else
// would notice if a rule were weakened or removed.
import ./samples { add, game_with, lesson, publish }

// Returns whether the rules let a member make this edit to a State that has one release.
fn is_allowed(user_id: Str, role: Int, make_edit: fn(edit State)) -> Bool {
  before = State { catalog: game_with([add("bow")]) }
  var after = copy before, tx = saved_state.fake_tx(user_id, Moment.epoch(), role)
  make_edit(edit after)
  saved_state.run_rules(before, after, edit tx)
  tx.broken_rule is none
}

test "only designers change the catalog" {
  expect is_allowed("dee", access.designer_role, state => publish(edit state.catalog, [add("axe")]))
  expect not is_allowed("ann", 0, state => publish(edit state.catalog, [add("axe")]))
  expect not is_allowed("ann", 0, state => state.catalog.save_lesson("a", lesson("bow", :basics)))
}

test "a published release never changes" {
  expect not is_allowed("dee", access.admin_role, state => { state.catalog = Catalog.new() })
  expect not is_allowed("dee", access.admin_role, state => {
    state.catalog = game_with([add("axe")])
  })
}
