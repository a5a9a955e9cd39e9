import ./player { Interests, Picks }
import ./samples { add, amount, game_with, merge, publish, remove, rename, set }

// She left after release 1.
fn returning(owns: Picks, wants: Picks = []) -> Player { Player(1, Interests { owns, wants }) }

// Takes one step, and returns it.
fn advance(game: Catalog, edit ann: Player) -> Step {
  step = plan(game, ann).next else panic("the tour is over")
  ann.record(step)
  step
}

// Takes the rest of the tour, and returns the name of each step's feature.
fn finish(game: Catalog, edit ann: Player) -> List<Text> {
  names = List.filled_by(plan(game, ann).steps_left, _ => advance(game, edit ann).told.name)
  expect plan(game, ann).next is none
  names
}

fn tour(game: Catalog, take ann: Player) -> List<Text> { finish(game, edit ann) }

test "a tour has what changed for everyone, then what she owns, then what she wants" {
  game = game_with(
    [add("axe"), add("bow"), add("club"), add("walk", for_everyone: true)],
    [
      set("axe", "power", 1),
      set("bow", "power", 1),
      set("walk", "power", 1),
      add("net"),
      add("wand"),
    ],
  )
  expect tour(game, returning(["club", "bow"], ["net"])) == ["WALK", "BOW", "NET"]
  expect tour(game, returning([])) == ["WALK"]
}

test "what she owned leads her to the feature that it's now part of" {
  game = game_with(
    [add("bow")],
    [add("net"), rename("bow", "Longbow"), merge("bow", "net"), add("wand"), merge("net", "wand")],
  )
  expect tour(game, returning(["bow"])) == ["BOW", "WAND"]
}

test "a feature for everyone that came and went leaves no trace" {
  game = game_with(
    [add("bow")],
    [add("fly", for_everyone: true), set("bow", "power", 1), merge("fly", "bow")],
  )
  expect tour(game, returning([])) == []
}

test "a change during the tour starts from what the tour told her" {
  var game = game_with([add("bow")], [set("bow", "power", 12)]), ann = returning(["bow"])
  expect finish(game, edit ann) == ["BOW"]
  publish(edit game, [set("bow", "power", 10)])
  expect advance(game, edit ann).change is some(:altered(alteration))
    and alteration.values.get("power") == changes.Shift { from: amount(12), to: amount(10) }
}

test "a new feature that's removed during the tour is mentioned only if she had heard of it" {
  var game = game_with([], [add("net"), add("wand")]), ann = returning([], ["net", "wand"])
  expect advance(game, edit ann).feature == "net"
  publish(edit game, [remove("net"), remove("wand")])
  expect finish(game, edit ann) == ["NET"]
}
