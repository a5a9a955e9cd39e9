import ./samples { add, amount, game_with, lesson, merge, publish, remove, rename, set }

test "a feature is found as it was at each release" {
  game = game_with([add("bow")], [add("bow2"), rename("bow", "Longbow"), remove("bow"), add("bow")])
  names = [0, 1, 2, 3, 4, 5].map(release => game.feature_at("bow", release)?.name else "-")
  expect names == ["-", "BOW", "BOW", "Longbow", "-", "BOW"]
}

test "a rebalance sets and drops the values that it lists, and leaves the rest" {
  game = game_with([add("bow"), set("bow", "range", 3)], [set("bow", "power", none)])
  expect game.feature_at("bow", 1)?.values.size == 2
  expect game.feature_at("bow", 2)?.values
    == Map<Id, features.Amount>.of_pairs([("range", amount(3))])
}

// Returns the error's code, or none if the changes are accepted.
fn refusal_of(changes: [Edit]) -> Text? {
  var game = game_with([add("bow"), add("axe"), add("sling"), remove("sling")])
  publish(edit game, changes) catch e { return e.code }
  none
}

test refusal_of {
  [add("sling"), merge("sling", "bow")]      => none
  [add("bow")]                               => "already_in_game"
  [rename("wand", "Wand")]                   => "not_in_game"
  [set("sling", "power", 1)]                 => "not_in_game"
  [merge("bow", "axe"), remove("bow")]       => "not_in_game"
  [merge("bow", "bow")]                      => "bad_merge"
  [merge("bow", "sling")]                    => "bad_merge"
  [merge("bow", "axe"), merge("axe", "bow")] => "bad_merge"
}

test "a feature has at most 50 values, and a game at most 5,000 features" {
  expect refusal_of(List.filled_by(49, i => set("bow", "v{i}", 1))) is none
  expect refusal_of(List.filled_by(50, i => set("bow", "v{i}", 1))) == "too_many_values"
  expect refusal_of(List.filled_by(4_997, i => add("f{i}")) + [add("sling")]) is none
  expect refusal_of(List.filled_by(4_998, i => add("f{i}"))) == "too_many_features"
}

// Lesson c needs b, which needs a. Returns the error's code, or none if the lesson is accepted.
fn lesson_refusal(id: Id, new: Lesson) -> Text? {
  var game = game_with([add("bow"), add("sling"), remove("sling")])
  game.save_lesson("a", lesson("bow", :basics))
  game.save_lesson("b", lesson("bow", :detail, ["a"]))
  game.save_lesson("c", lesson("bow", :detail, ["b"]))
  game.retire_lesson("b")
  game.save_lesson(id, new) catch e { return e.code }
  none
}

fn naming_sling(needs: lessons.Links = []) -> Lesson {
  Lesson { ..lesson("bow", :basics, needs), title: "Sling" }
}

test lesson_refusal {
  "d", lesson("sling", :removed, ["a", "c"]) => none
  "d", lesson("wand", :basics)               => "unknown_feature"
  "d", lesson("bow", :merged(lessons.Merged { into: "wand" })) => "unknown_feature"
  "d", Lesson { ..lesson("bow", :basics), mentions: ["wand"] } => "unknown_feature"
  "d", lesson("bow", :basics, ["e"])         => "unknown_lesson"
  "a", lesson("bow", :basics, ["a"])         => "cycle"
  "a", lesson("bow", :basics, ["c"])         => "cycle"
  "d", naming_sling()                        => "unlisted_mention"
  "d", naming_sling(["e"])                   => "unknown_lesson"
  "a", naming_sling(["c"])                   => "cycle"
}

test "there are at most 5,000 lessons, and those can still be rewritten" {
  var game = game_with([add("bow")])
  for i in 0..5_000 { game.save_lesson("l{i}", lesson("bow", :basics)) }
  expect game.save_lesson("l0", lesson("bow", :detail)) succeeds
  expect game.save_lesson("more", lesson("bow", :detail)) fails error.Error { status: 409, .. }

  publish(edit game, [add("sling")])
  expect game.save_lesson("more", naming_sling()) fails error.Error { code: "too_many_lessons", .. }
}

test "a name of the greatest length is found, and a name given later leaves a lesson saved" {
  name = "n".repeat(120)
  var game = game_with([add("bow"), add("sling")])
  early = Lesson { ..lesson("bow", :basics), body: "Unlike the {name}" }
  game.save_lesson("a", early)
  publish(edit game, [rename("sling", name)])
  expect game.lesson("a") == early
  expect game.save_lesson("a", early) fails error.Error { code: "unlisted_mention", .. }
  expect game.retire_lesson("a") succeeds
}
