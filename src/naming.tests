// A plain model of which features a lesson's words name, and a test of the catalog against it.
import error
import random
import ./catalog { Catalog }
import ./edits { Add, Edit }
import ./features { Id, Name }
import ./lessons { Body, Lesson }
import ./samples

// A name that a feature has had at some time.
pub data Naming { feature: Id, name: Name }

pub data Match { feature: Id, start: Int, end: Int }

fn is_in_word(byte: u8?) -> Bool { byte is some('a'..='z' | 'A'..='Z' | '0'..='9') }

fn matches(text: [u8], namings: [Naming]) -> List<Match> {
  var found = List<Match>()
  for Naming { feature, name } in namings {
    for start in 0..text.size {
      end = start + name.size
      is_there = end <= text.size and text[start..end].equals_no_case_ascii(name)
      if is_there and not is_in_word(text.get(start - 1)) and not is_in_word(text.get(end)) {
        found.push(Match { feature, start, end })
      }
    }
  }

  found
}

// Where the text names a feature, other than within the name of one that's listed.
pub fn unlisted_in(text: Str, namings: [Naming], listed: [Id]) -> List<Match> {
  found = matches(text, namings)
  allowed = found.filter(it => listed.has(it.feature))
  found.filter(
    inner => not allowed.any(outer => outer.start <= inner.start and inner.end <= outer.end)
  )
}

// None of these is part of a word in a refusal.
const ids: List<Id> = ["axe", "bow", "jet", "kite", "whip"]

// There are few pieces, so that names are often shared, overlap, or are inside one another.
const pieces: List<Text> = ["a", "A", "b", "1", " ", " ", "_", "é", "É", "a b"]

fn pick<T: Copy + Owned>(edit rng: random.Rng, choices: [T]) -> T {
  choices[rng.below(choices.size)]
}

fn draw_words(edit rng: random.Rng, parts: [Text], most: Int) -> Name {
  loop {
    if Name.of(List.filled_by(1 + rng.below(most), _ => pick(edit rng, parts)).join(""))
        is some(words) {
      return words
    }
  }
}

// Some features leave, and some names last for only part of a release.
fn draw_game(edit rng: random.Rng, edit namings: List<Naming>) -> Catalog {
  var game = Catalog.new()
  for feature in ids {
    var changes = List<Edit>()
    for turn in 0..=rng.below(3) {
      name = draw_words(edit rng, pieces, 4)
      namings.push(Naming { feature, name })
      changes.push(
        if turn == 0 { :add(Add { feature, name }) } else { samples.rename(feature, name) }
      )
      if rng.below(2) == 0 { samples.publish(edit game, replace(edit changes, [])) }
    }

    if rng.below(3) == 0 { changes.push(samples.remove(feature)) }
    samples.publish(edit game, changes)
  }

  game
}

// Of the features that have had one name, a refusal gives one that's in the game, if any is.
fn may_be_blamed(blamed: Match, at_fault: [Match], game: Catalog) -> Bool {
  namesakes = at_fault.filter(it => it.start == blamed.start and it.end == blamed.end)
  game.is_live(blamed.feature) or not namesakes.any(it => game.is_live(it.feature))
}

fn try_saving(edit rng: random.Rng, edit game: Catalog, namings: [Naming]) {
  (feature, into) = (pick(edit rng, ids), pick(edit rng, ids))
  parts = pieces + namings.map(naming => "{naming.name}")
  var lesson = samples.lesson(feature, :basics)
  lesson.title = draw_words(edit rng, parts, 2)
  lesson.body = draw_words(edit rng, parts, 8)
  lesson.mentions = ids.filter(_ => rng.below(3) == 0)
  var listed = lesson.mentions + [feature]
  if rng.below(2) == 0 {
    lesson.topic = :merged(lessons.Merged { into })
    listed.push(into)
  }

  in_title = unlisted_in(lesson.title, namings, listed)
  at_fault = if in_title.is_empty() { unlisted_in(lesson.body, namings, listed) } else { in_title }
  game.save_lesson("new", lesson) catch e {
    expect e.status == 409 and e.code == "unlisted_mention"
    expect error.field_of(e) == if in_title.is_empty() { "body" } else { "title" }
    blamed = at_fault.filter(it => e.public_message().contains(it.feature))
    expect blamed.any(it => may_be_blamed(it, at_fault, game))
    return
  }

  expect at_fault.is_empty()
}

test "a lesson is refused just if it names a feature that it doesn't list" (seed: u64) {
  var rng = random.new(seed)
  for _ in 0..10 {
    var namings = List<Naming>()
    var game = draw_game(edit rng, edit namings)
    for _ in 0..30 { try_saving(edit rng, edit game, namings) }
  }
}
