import ./samples { add, game_with, merge }

// The sling has been merged into the bow.
fn step_on(feature: Id) -> Step {
  game = game_with([add("axe"), add("bow"), add("club"), add("sling")], [merge("sling", "bow")])
  Step { feature, told: game.today(feature), change: :added, lesson: none }
}

fn summary_of(features: [Id]) -> Summary { features.map(id => step_on(id)) }

fn newcomer() -> Player { Player(0, Interests { owns: [], wants: [] }) }

test "an answer to a summary tells her all of it, and leaves her paces alone" {
  var ann = newcomer()
  ann.record(step_on("axe"), :tell_me_more)
  ann.record_summary(summary_of(["axe", "club"]), [])
  expect ann.told.keys() == ["axe", "club"] and ann.finished.is_empty()
  expect ann.pace("axe") is :deep and ann.pace("club") is :usual
}

test "what she asks about in a summary goes in her order, whatever she has said of it before" {
  var ann = newcomer()
  ann.record(step_on("club"), each(Answer.all))
  ann.record_summary(summary_of(["axe", "club", "sling"]), ["club", "sling", "axe"])
  expect ann.paces.deep_features() == ["club", "sling", "bow", "axe"]
}

test "what she asks about at a step goes first, unless she has asked about it or waved it away" {
  var ann = newcomer()
  earlier = each(Answer.all)
  ann.record(step_on("club"), earlier)
  ann.record(step_on("sling"), :tell_me_more)
  ann.record(step_on("club"), :tell_me_more)
  expect ann.paces.deep_features().join(" ")
    == if earlier is :got_it { "club sling bow" } else { "sling bow club" }
}
