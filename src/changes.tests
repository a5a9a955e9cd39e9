import ./edits { Edit }
import ./samples { add, amount, game_with, merge, remove, rename, set }

// What became of a feature, for a player who left when the game had a bow and an axe.
fn change_to(id: Id, while_away: [Edit]) -> Change? {
  game = game_with([add("bow"), add("axe")], while_away)
  between(game.feature_at(id, 1), game.today(id))
}

fn shifted(value: Id, from: Int?, to: Int?) -> Change {
  shift = Shift { from: from.map(n => amount(n)), to: to.map(n => amount(n)) }
  :altered(Alteration { renamed_from: none, values: Map<Id, Shift>.of_pairs([(value, shift)]) })
}

test "a feature that came and went is no change" {
  expect change_to("net", [add("net")]) == :added
  expect change_to("net", [add("net"), set("net", "power", 3), remove("net")]) is none
  expect change_to("net", [add("net"), merge("net", "bow")]) is none
  expect change_to("bow", [add("net"), merge("net", "bow")]) is none
}

test "repeated changes to a value are one change, or none if they cancel" {
  expect change_to("bow", [set("bow", "power", 12), set("bow", "power", 15)])
    == shifted("power", 10, 15)
  expect change_to("bow", [set("bow", "power", 12), set("bow", "power", 10)]) is none
  expect change_to("bow", [set("bow", "power", none)]) == shifted("power", 10, none)
  expect change_to("bow", [set("bow", "range", 1), set("bow", "range", 2)])
    == shifted("range", none, 2)
  expect change_to("bow", [set("bow", "range", 1), set("bow", "range", none)]) is none
}

test "renames collapse in the same way" {
  expect change_to("bow", [rename("bow", "Longbow"), rename("bow", "Warbow")])
    == :altered(Alteration { renamed_from: "BOW", values: Map() })
  expect change_to("bow", [rename("bow", "Longbow"), rename("bow", "BOW")]) is none
}

test "a feature that left and came back is compared with what she knew" {
  expect change_to("bow", [remove("bow"), add("bow")]) is none
  expect change_to("bow", [merge("bow", "axe"), add("bow"), set("bow", "power", 9)])
    == shifted("power", 10, 9)
}

test "a merge leads to where the feature is today" {
  through_net = [add("net"), merge("bow", "net")]
  expect change_to("bow", through_net) == :merged("net")
  expect change_to("bow", through_net + [merge("net", "axe")]) == :merged("axe")
  expect change_to("bow", through_net + [remove("net")]) == :removed
  expect change_to("bow", through_net + [remove("net"), add("net")]) == :merged("net")
  expect change_to("bow", through_net + [add("bow"), merge("net", "bow")]) is none
}
