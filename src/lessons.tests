import codec
import ./samples { lesson }

fn worded(title: Name, body: Body) -> Wording {
  Lesson { ..lesson("bow", :basics), title, body }.wording()
}

// Answers are saved with this hash. If a new build worked it out another way, every lesson would
// seem to have changed, and would be given again.
test "a lesson's wording is the hash that saved answers have" {
  expect codec.hex(worded("Title", "Body"))
    == "0ce1833b0475b60445d1024fdd9cd72d27e806eb5743973c1bea11c505353f22"
}

test "a lesson's wording changes just when its title or body does" {
  expect worded("Aim", " high") != worded("Aim ", "high")
  expect worded("A", "B") != worded("B", "A")
  moved = Lesson { ..lesson("axe", :detail, ["other"]), mentions: ["bow"], is_retired: true }
  expect moved.wording() == lesson("bow", :basics).wording()
}
