import ./edits { Edit }
import ./player { Interests }
import ./samples { add, game_with, merge, remove, rename, returning }

// She left after release 1, which had the axe, bow and sling. Each change is a later release.
fn in_axe_after(changes: [Edit]) -> List<Text> {
  game = game_with([add("sling"), add("bow"), add("axe")], changes)
  absorbed_by(game, returning([]), "axe").map(part => part.name)
}

test in_axe_after {
  []                                   => []
  [merge("sling", "axe"), merge("bow", "axe")] => ["BOW", "SLING"]
  [merge("sling", "bow"), merge("bow", "axe")] => ["BOW", "SLING"]
  [rename("bow", "Longbow"), merge("bow", "axe")] => ["BOW"]
  [merge("bow", "axe"), add("bow"), merge("bow", "axe")] => ["BOW"]
  [merge("sling", "bow"), merge("bow", "axe"), add("bow")] => []
  [merge("sling", "axe"), merge("axe", "bow")] => []
  [merge("bow", "axe"), remove("axe")] => []
  [merge("bow", "axe"), remove("axe"), add("axe")] => ["BOW"]
}

test "a feature that came and went isn't listed, but one that went by way of it is" {
  expect in_axe_after([add("jet"), merge("bow", "jet"), merge("jet", "axe")]) == ["BOW"]
}

test "nor is one that had gone when she left, and that came back only to be merged" {
  game = game_with([add("axe"), add("bow"), merge("bow", "axe")], [add("bow"), merge("bow", "axe")])
  counts = [0, 1, 2, 3].map(left => {
    absorbed_by(game, Player(left, Interests { owns: [], wants: [] }), "axe").size
  })

  expect counts == [0, 0, 1, 0]
}
