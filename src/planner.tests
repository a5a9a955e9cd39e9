import ./lessons { Direction, Lesson, Topic }
import ./player { Answer, Interests, Step }
import ./samples { add, amount, game_with, lesson, merge, publish, remove, rename, returning, set }

// Takes one step, and returns it.
fn advance(game: Catalog, edit ann: Player, answer: Answer = :got_it) -> Step {
  some(:step(step)) = plan(game, ann).next else panic("the tour is over")
  ann.record(step, answer)
  step
}

// Takes the rest of the tour, and returns each step's lesson, or else its feature's name.
fn finish(game: Catalog, edit ann: Player) -> List<Text> {
  names = List.filled_by(plan(game, ann).forecast.steps_left, _ => {
    step = advance(game, edit ann)
    step.lesson?.id else step.told.name
  })

  expect plan(game, ann).next is none
  names
}

// The rest of her tour, once she has given these answers to its next steps.
fn tour(game: Catalog, take ann: Player, answers: [Answer] = []) -> List<Text> {
  for answer in answers { _ = advance(game, edit ann, answer) }
  finish(game, edit ann)
}

test "a tour has what changed for everyone, then what she owns, then what she wants" {
  game = game_with(
    [add("axe"), add("bow"), add("club"), add("walk", for_everyone: true)],
    [
      set("axe", "power", 1),
      set("bow", "power", 1),
      set("walk", "power", 1),
      add("net"),
      add("wand"),
    ],
  )
  expect tour(game, returning(["club", "bow"], ["net"])) == ["WALK", "BOW", "NET"]
  expect tour(game, returning([])) == ["WALK"]
}

test "what she owned leads her to the feature that it's now part of" {
  game = game_with(
    [add("bow")],
    [add("net"), rename("bow", "Longbow"), merge("bow", "net"), add("wand"), merge("net", "wand")],
  )
  expect tour(game, returning(["bow"])) == ["BOW", "WAND"]
}

test "a feature for everyone that came and went leaves no trace" {
  game = game_with(
    [add("bow")],
    [add("fly", for_everyone: true), set("bow", "power", 1), merge("fly", "bow")],
  )
  expect tour(game, returning([])) == []
}

test "a change during the tour starts from what the tour told her" {
  var game = game_with([add("bow")], [set("bow", "power", 12)]), ann = returning(["bow"])
  expect finish(game, edit ann) == ["BOW"]
  publish(edit game, [set("bow", "power", 10)])
  expect advance(game, edit ann).change is some(:altered(alteration))
    and alteration.values.get("power") == changes.Shift { from: amount(12), to: amount(10) }
}

test "a new feature that's removed during the tour is mentioned only if she had heard of it" {
  var game = game_with([], [add("net"), add("wand")]), ann = returning([], ["net", "wand"])
  expect advance(game, edit ann).feature == "net"
  publish(edit game, [remove("net"), remove("wand")])
  expect finish(game, edit ann) == ["NET"]
}

fn power_is(to: Int, direction: Direction? = none) -> Topic {
  :rebalanced(lessons.Rebalanced { value: "power", to: amount(to), direction })
}

// The bow's power is 12, and was this when she left.
fn lessons_since_power_was(power: Int?) -> List<Text> {
  var game = game_with([add("bow"), set("bow", "power", power)], [set("bow", "power", 12)])
  game.save_lesson("either", lesson("bow", power_is(12)))
  game.save_lesson("harder", lesson("bow", power_is(12, :up)))
  game.save_lesson("softer", lesson("bow", power_is(12, :down)))
  tour(game, returning(["bow"]))
}

test lessons_since_power_was {
  10   => ["either", "harder"]
  -15  => ["either", "harder"]
  15   => ["either", "softer"]
  12   => []
  none => ["either"]
}

test "a lesson's direction goes by the game that she left, whatever the tour has told her" {
  var game = game_with([add("bow")], [set("bow", "power", 15)]), ann = returning(["bow"])
  game.save_lesson("harder", lesson("bow", power_is(12, :up)))
  game.save_lesson("softer", lesson("bow", power_is(12, :down)))
  expect finish(game, edit ann) == ["BOW"]
  publish(edit game, [set("bow", "power", 12)])
  expect tour(game, ann) == ["harder"]
}

test "only the lessons on a change's final outcome are offered" {
  var game = game_with(
    [add("bow")],
    [set("bow", "power", 12), rename("bow", "A"), set("bow", "power", 15), rename("bow", "B")],
  )
  for (id, topic) in [
    ("twelve", power_is(12)),
    ("fifteen", power_is(15)),
    ("named-a", Topic.renamed(lessons.Renamed { to: "A" })),
    ("named-b", Topic.renamed(lessons.Renamed { to: "B" })),
    ("archery", Topic.basics),
    ("trick-shots", Topic.detail),
    ("farewell", Topic.removed),
  ] {
    game.save_lesson(id, lesson("bow", topic))
  }

  expect tour(game, returning(["bow"])) == ["fifteen", "named-b"]
  expect tour(game, returning([], ["bow"])) == ["archery", "fifteen", "named-b"]
  publish(edit game, [remove("bow")])
  expect tour(game, returning([], ["bow"])) == ["farewell"]
}

test "prerequisites come first, apart from those that she knows or that came and went" {
  var game = game_with([add("bow")], [add("fuel"), add("jet"), add("wand"), remove("jet")])
  game.save_lesson("archery", lesson("bow", :basics))
  game.save_lesson("flying", lesson("jet", :basics))
  game.save_lesson("fueling", lesson("fuel", :basics))
  game.save_lesson("mixing", lesson("fuel", :detail, ["fueling"]))
  game.save_lesson("casting", lesson("wand", :basics, ["archery", "flying", "mixing", "fueling"]))
  expect tour(game, returning([], ["wand"])) == ["fueling", "mixing", "casting"]
}

test "news keeps its place in the tour, even if a later lesson's prerequisite carries it" {
  var game = game_with(
    [add("bow"), add("walk", for_everyone: true)],
    [set("bow", "power", 1), set("walk", "power", 1), add("wand")],
  )
  game.save_lesson("sprinting", lesson("walk", :detail))
  game.save_lesson("casting", lesson("wand", :basics, ["sprinting"]))
  expect tour(game, returning(["bow"], ["wand"])) == ["sprinting", "BOW", "casting"]
}

test "a lesson that names a feature that came and went is withheld" {
  var game = game_with([], [add("jet"), add("wand"), remove("jet")])
  game.save_lesson("casting", Lesson { ..lesson("wand", :basics), mentions: ["jet"] })
  expect tour(game, returning([], ["wand"])) == ["WAND"]
  expect tour(game, Player(2, Interests { owns: [], wants: ["wand"] })) == ["casting"]
}

// She wants the wand, and knew the bow. Casting needs a lesson that mentions the jet, which she
// missed, and also a detail on the net, which she doesn't follow.
fn game_where_casting_needs(first: Lesson) -> Catalog {
  var game = game_with([add("bow")], [add("jet"), add("net"), add("wand"), remove("jet")])
  game.save_lesson("flying", Lesson { ..lesson("net", :detail), mentions: ["jet"] })
  game.save_lesson("knots", lesson("net", :detail))
  game.save_lesson("first", first)
  game.save_lesson("casting", lesson("wand", :basics, ["first", "knots"]))
  game
}

fn casting_after(first: Lesson) -> List<Text> {
  tour(game_where_casting_needs(first), returning([], ["wand"]))
}

test casting_after {
  lesson("bow", :detail)                                 => ["first", "knots", "casting"]
  lesson("bow", :detail, ["flying"])                     => ["WAND"]
  lesson("bow", :basics, ["flying"])                     => ["knots", "casting"]
  Lesson { ..lesson("bow", :detail), mentions: ["jet"] } => ["WAND"]
  Lesson { ..lesson("bow", :basics), mentions: ["jet"] } => ["knots", "casting"]
  Lesson { ..lesson("bow", :detail, ["flying"]), is_retired: true } => ["knots", "casting"]
}

test "a prerequisite that she has had or waved away holds nothing back" {
  var game = game_where_casting_needs(lesson("bow", :detail)), ann = returning([], ["wand"])
  answer = each<Answer>(:got_it, :knew_it)
  expect advance(game, edit ann, answer).lesson?.id == "first"
  game.save_lesson("first", Lesson { ..lesson("bow", :detail, ["flying"]), mentions: ["jet"] })
  expect tour(game, ann) == ["knots", "casting"]

  game.save_lesson("first", Lesson { ..lesson("bow", :detail, ["flying"]), body: "New words" })
  expect tour(game, ann) == if answer is :got_it { ["WAND"] } else { ["knots", "casting"] }
}

test "withheld lessons come back if the feature that's mentioned does" {
  var game = game_where_casting_needs(lesson("bow", :detail, ["flying"]))
  var ann = returning([], ["wand"])
  expect finish(game, edit ann) == ["WAND"]
  publish(edit game, [add("jet")])
  expect tour(game, ann) == ["flying", "first", "knots", "casting"]
}

test "a lesson comes again only when its words change" {
  var game = game_with([add("bow")], [set("bow", "power", 12)]), ann = returning(["bow"])
  game.save_lesson("ouch", lesson("bow", power_is(12)))
  expect finish(game, edit ann) == ["ouch"]

  publish(edit game, [set("bow", "power", 15)])
  game.save_lesson("ouch", lesson("bow", power_is(15)))
  expect finish(game, edit ann) == ["BOW"]

  game.save_lesson("ouch", Lesson { ..lesson("bow", power_is(15)), body: "New words" })
  expect tour(game, ann) == ["ouch"]
  game.retire_lesson("ouch")
  expect tour(game, ann) == []
  game.save_lesson("ouch", lesson("bow", power_is(15)))
  expect tour(game, ann) == []
}

// The bow has been rebalanced and renamed, and the wand is new. Its lesson needs one of the bow's.
fn game_with_lessons() -> Catalog {
  var game = game_with([add("bow")], [set("bow", "power", 15), rename("bow", "B"), add("wand")])
  game.save_lesson("archery", lesson("bow", :basics))
  game.save_lesson("fifteen", lesson("bow", power_is(15)))
  game.save_lesson("named-b", lesson("bow", :renamed(lessons.Renamed { to: "B" })))
  game.save_lesson("trick-shots", lesson("bow", :detail))
  game.save_lesson("casting", lesson("wand", :basics, ["named-b"]))
  game.save_lesson("duels", lesson("wand", :detail))
  game
}

fn rest_after(answers: [Answer]) -> List<Text> {
  tour(game_with_lessons(), returning(["bow"], ["wand"]), answers)
}

test rest_after {
  []                        => ["fifteen", "named-b", "casting"]
  [:got_it]                 => ["named-b", "casting"]
  [:knew_it]                => ["casting"]
  [:tell_me_more]           => ["archery", "named-b", "trick-shots", "casting"]
  [:tell_me_more, :knew_it] => ["casting"]
  [:knew_it, :tell_me_more] => ["duels"]
}

test "a feature that she said she knew is still kept up to date" {
  var game = game_with_lessons(), ann = returning(["bow"])
  _ = advance(game, edit ann, :knew_it)
  publish(edit game, [set("bow", "power", 3)])
  expect tour(game, ann) == ["B"]
}

// The sling has been merged into the bow, which has been rebalanced.
fn game_with_merge() -> Catalog {
  var game = game_with([add("bow"), add("sling")], [set("bow", "power", 15), merge("sling", "bow")])
  game.save_lesson("archery", lesson("bow", :basics))
  game.save_lesson("arcs", lesson("bow", :detail))
  for id in ["farewell", "refunds"] {
    game.save_lesson(id, lesson("sling", :merged(lessons.Merged { into: "bow" })))
  }

  game
}

// She's told of the bow's change, and then gets the merge's two lessons.
fn rest_of_merge_after(answers: [Answer]) -> List<Text> {
  tour(game_with_merge(), returning(["bow", "sling"]), answers)
}

test rest_of_merge_after {
  [:got_it, :got_it]                 => ["refunds"]
  [:got_it, :knew_it]                => []
  [:got_it, :tell_me_more]           => ["refunds", "archery", "arcs"]
  [:knew_it, :tell_me_more]          => ["refunds", "archery", "arcs"]
  [:got_it, :tell_me_more, :knew_it] => ["archery", "arcs"]
  [:got_it, :got_it, :tell_me_more]  => ["archery", "arcs"]
}

test "asking for more goes to the heir that the step named, even if an update has come since" {
  var game = game_with_merge(), ann = returning(["sling"])
  some(:step(step)) = plan(game, ann).next else panic("she has no step")
  publish(edit game, [add("sling"), add("wand"), merge("sling", "wand")])
  game.save_lesson("duels", lesson("wand", :detail))
  ann.record(step, :tell_me_more)
  expect tour(game, ann) == ["SLING", "WAND", "archery", "arcs"]
}

test "a rewritten lesson comes again, and is counted, even if it has moved to another feature" {
  var game = game_with([add("bow")], [add("wand")]), ann = returning([], ["wand"])
  game.save_lesson("aiming", lesson("wand", :basics))
  expect finish(game, edit ann) == ["aiming"]

  game.save_lesson("aiming", Lesson { ..lesson("bow", :detail), body: "New words" })
  game.save_lesson("stance", lesson("bow", :detail))
  game.save_lesson("casting", lesson("wand", :basics, ["stance"]))
  expect tour(game, ann) == ["stance", "casting", "aiming"]
  game.retire_lesson("casting")
  expect tour(game, ann) == ["aiming"]
}

test "a prerequisite on the heir of what she asked about comes before the rest of her tour" {
  var game = game_with(
    [add("axe"), add("bow"), add("sling")],
    [set("axe", "power", 1), set("sling", "power", 1), add("wand")],
  )
  game.save_lesson("arcs", lesson("bow", :detail))
  game.save_lesson("casting", lesson("wand", :basics, ["arcs"]))
  var ann = returning(["sling", "axe"], ["wand"])
  expect advance(game, edit ann, :tell_me_more).feature == "sling"
  publish(edit game, [merge("sling", "bow")])
  expect tour(game, ann) == ["SLING", "arcs", "AXE", "casting"]
}

test "an heir that she said she knew keeps its usual place, until she asks about the merge" {
  var game = game_with(
    [add("axe"), add("bow"), add("sling")],
    [set("bow", "power", 1), set("sling", "power", 1)],
  )
  var ann = returning(["axe", "bow", "sling"])
  expect advance(game, edit ann, :knew_it).feature == "bow"
  expect advance(game, edit ann, :tell_me_more).feature == "sling"
  publish(edit game, [merge("sling", "bow"), set("axe", "power", 2), set("bow", "power", 2)])
  expect tour(game, ann) == ["SLING", "AXE", "BOW"]
  expect advance(game, edit ann, :tell_me_more).feature == "sling"
  expect tour(game, ann) == ["BOW", "AXE"]
}
