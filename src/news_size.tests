import ./changes { Alteration }
import ./features { Amount, Id, Millionths }

fn amount(text: Str) -> Amount? { Amount { number: try Millionths.read(text) } }

// Each shift is written as "from to", with "-" for a value that isn't there.
fn shifted(shifts: [Str]) -> Change {
  var values = Map<Id, Shift>()
  for index, shift in shifts {
    words = shift.words().list()
    values["v{index}"] = Shift { from: amount(words[0]), to: amount(words[1]) }
  }

  :altered(Alteration { renamed_from: none, values })
}

fn compare(first: Change, second: Change) -> Text {
  match (of(first).exceeds(of(second)), of(second).exceeds(of(first))) {
    (true, false) => "bigger"
    (false, true) => "smaller"
    (false, false) => "tie"
    (true, true) => panic("each is bigger than the other")
  }
}

fn compare_shifts(first: [Str], second: [Str]) -> Text { compare(shifted(first), shifted(second)) }

test compare_shifts {
  ["10 15"], ["100 120"]        => "bigger"
  ["10 5"], ["10 15"]           => "tie"
  ["-10 -15"], ["10 14"]        => "bigger"
  ["-10 10"], ["1 3"]           => "tie"
  ["10 0"], ["10 21"]           => "smaller"
  ["30 29", "10 15"], ["50 40"] => "bigger"
  ["10 13", "10 13"], ["10 14"] => "smaller"
  ["0.1 0.3"], ["1 3"]          => "tie"
}

test "sizes that a float couldn't tell apart are compared exactly" {
  expect compare_shifts(
    ["999999999999.999998 -999999999999.999999"],
    ["999999999999.999999 -999999999999.999999"],
  ) == "bigger"
}

const beyond_any_size: List<Change> = [
  :added,
  :removed,
  :merged("bow"),
  :altered(Alteration { renamed_from: "Bow", values: Map() }),
  shifted(["- 1"]),
  shifted(["1 -"]),
  shifted(["0 0.000001", "1 2"]),
]

test "news that has no size is bigger than any that has, and all of it ties" {
  change = each(beyond_any_size)
  expect compare(change, shifted(["0.000001 999999999999"])) == "bigger"
  expect beyond_any_size.all(other => compare(change, other) == "tie")
}
