// Tests of the planner on tours that have a budget.
import ./catalog { Catalog }
import ./features { Id }
import ./lessons { Lesson }
import ./planner { plan }
import ./player { Budget, Player, Stop }
import ./rehearsal { Forecast }
import ./samples { add, game_with, lesson, merge, publish, rename, returning, set }
import ./tours { Answered }

// A step's lesson, or else its feature's name, or a summary's names in brackets.
fn label(stop: Stop) -> Text {
  match stop {
    :step(step) => step.lesson?.id else step.told.name
    :summary(summary) => "[{summary.map(step => step.told.name).join(" ")}]"
  }
}

// Takes the rest of the tour, and returns each step's label. At every step, the forecast is right.
fn finish(game: Catalog, edit ann: Player, take budget: Budget) -> List<Text> {
  var labels = List<Text>(), forecasts = List<Forecast>()
  loop {
    planned = plan(game, ann, budget)
    forecasts.push(planned.forecast)
    stop = planned.next else break
    if stop is :step(_) and not planned.is_free { budget -= 1 }
    labels.push(label(stop))
    Answered { stop, answer: :got_it }.replay(edit ann)
  }

  left_out = lessons_with_no_budget(game, ann)
  for taken, forecast in forecasts {
    expect forecast == Forecast { steps_left: labels.size - taken, left_out }
  }

  labels
}

fn lessons_with_no_budget(game: Catalog, take ann: Player) -> Int {
  var count = 0
  while plan(game, ann).next is some(:step(step)) {
    if step.lesson is not none { count += 1 }
    ann.record(step, :got_it)
  }

  count
}

fn tour(game: Catalog, take ann: Player, budget: Budget) -> Text {
  finish(game, edit ann, budget).join(" ")
}

// She asks for more on these features, at the summary that a budget of 0 gives her.
fn ask_about(game: Catalog, edit ann: Player, features: [Id]) {
  stop = plan(game, ann, 0).next else panic("the tour is over")
  Answered { stop, answer: :tell_me_more, features }.replay(edit ann)
}

// Every power was 10. The net is new, and only the axe and the net have lessons.
fn arsenal() -> Catalog {
  var game = game_with(
    [
      add("axe"),
      add("bow"),
      add("club"),
      add("dart"),
      add("pike"),
      add("walk", for_everyone: true),
    ],
    [
      set("axe", "power", 11),
      set("bow", "power", 12),
      set("club", "power", 30),
      rename("dart", "Arrow"),
      set("pike", "power", 11),
      set("walk", "power", 8),
      add("net"),
    ],
  )
  game.save_lesson("chop", lesson("axe", :rebalanced(lessons.Rebalanced {
    value: "power",
    to: samples.amount(11),
  })))

  game.save_lesson("knots", lesson("net", :basics))
  game
}

fn arsenal_with(budget: Budget) -> Text {
  tour(arsenal(), returning(["bow", "axe", "club", "pike", "dart"], ["net", "pike"]), budget)
}

// The pike is before the net since she also owns it, and the walk ties with the bow.
test arsenal_with {
  100 => "PIKE knots chop Arrow CLUB WALK BOW"
  7   => "PIKE knots chop Arrow CLUB WALK BOW"
  6   => "PIKE knots chop Arrow CLUB WALK [BOW]"
  2   => "PIKE knots [AXE Arrow CLUB WALK BOW]"
  0   => "[PIKE NET AXE Arrow CLUB WALK BOW]"
}

// She wants the wand, whose lesson needs a detail of the net, and one of the bow.
fn game_with_prerequisites() -> Catalog {
  var game = game_with(
    [add("bow"), add("club")],
    [set("bow", "power", 11), set("club", "power", 30), add("net"), add("wand")],
  )
  game.save_lesson("knots", lesson("net", :detail))
  game.save_lesson("stance", lesson("bow", :detail))
  game.save_lesson("casting", lesson("wand", :basics, ["knots", "stance"]))
  game
}

fn prerequisites_with(budget: Budget) -> Text {
  tour(game_with_prerequisites(), returning(["club", "bow"], ["wand"]), budget)
}

// No summary has the net, which she'd only have met through a prerequisite.
test prerequisites_with {
  4 => "knots stance casting CLUB"
  2 => "knots stance [WAND CLUB]"
  1 => "knots [WAND BOW CLUB]"
  0 => "[WAND BOW CLUB]"
}

test "what she asks about is free, with its prerequisites, and so is later news of it" {
  var game = game_with_prerequisites(), ann = returning(["club", "bow"], ["wand"])
  ask_about(game, edit ann, ["wand"])
  expect finish(game, edit ann, 0) == ["knots", "stance", "casting"]

  publish(edit game, [set("wand", "power", 1), set("bow", "power", 1), set("net", "power", 2)])
  expect tour(game, ann, 0) == "WAND [BOW NET]"
}

test "if what she asked about is merged later, the news of its heir is free too" {
  var game = game_with_prerequisites(), ann = returning(["club"])
  ask_about(game, edit ann, ["club"])
  publish(edit game, [merge("club", "bow")])
  expect tour(game, ann, 0) == "CLUB BOW"
}

test "a rewritten lesson that has moved outside her tour comes last, and is in no summary" {
  var game = game_with([add("bow"), add("club")], [add("wand")])
  var ann = returning(["club"], ["wand"])
  game.save_lesson("aiming", lesson("wand", :basics))
  expect finish(game, edit ann, 1) == ["aiming"]

  publish(edit game, [set("bow", "power", 30), set("club", "power", 11)])
  game.save_lesson("aiming", Lesson { ..lesson("bow", :detail), body: "New words" })
  expect tour(game, ann, 2) == "CLUB aiming" and tour(game, ann, 0) == "[CLUB]"
}

test "a lesson that's only there to carry news is put off if its own prerequisite carries it" {
  var game = game_with([add("axe"), add("bow")], [add("wand")])
  game.save_lesson("warm-up", lesson("bow", :detail))
  game.save_lesson("stance", lesson("bow", :detail, ["warm-up"]))
  game.save_lesson("swing", lesson("axe", :detail))
  game.save_lesson("casting", lesson("wand", :basics, ["stance", "swing"]))
  var ann = returning(["bow", "axe", "wand"])
  expect finish(game, edit ann, 0) == ["[WAND]"]

  publish(edit game, [set("axe", "power", 11), set("bow", "power", 11)])
  expect tour(game, ann, 2) == "warm-up swing"
  expect tour(game, ann, 4) == "warm-up swing stance casting"
}

test "a prerequisite brings forward a rewritten lesson that has moved to its feature" {
  var game = game_with([add("bow"), add("club")], [add("wand")])
  var ann = returning(["club"], ["wand"])
  game.save_lesson("aiming", lesson("wand", :basics))
  expect finish(game, edit ann, 1) == ["aiming"]

  publish(edit game, [set("club", "power", 11)])
  game.save_lesson("aiming", Lesson { ..lesson("bow", :detail), body: "New words" })
  game.save_lesson("stance", lesson("bow", :detail))
  game.save_lesson("casting", lesson("wand", :basics, ["stance"]))
  expect tour(game, ann, 3) == "stance casting aiming [CLUB]"
}

fn summary_sizes(features: Int) -> List<Int> {
  game = game_with([], List.filled_by(features, n => add("f{n}", for_everyone: true)))
  var ann = returning([])
  finish(game, edit ann, 0).map(summary => summary.words().count())
}

test summary_sizes {
  0   => []
  50  => [50]
  51  => [50, 1]
  100 => [50, 50]
}
