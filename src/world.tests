// A plain copy of a game and its lessons, which makes up what designers do to them. It calls none
// of the catalog's code.
import random
import ./edits { Add, Edit, Rebalance }
import ./features { Amount, Id, Name }
import ./lessons { Direction, Lesson, Topic }
import ./naming { Naming }
import ./samples

// There are few of everything, so that changes often collide and cancel. No feature's id is part of
// any other word in a reply.
pub const feature_ids: List<Id> = ["axe", "bow", "jet", "kite", "whip"]
const lesson_ids: List<Id> = ["p", "q", "r", "s", "t", "u", "v", "w"]
const value_ids: List<Id> = ["power", "range"]

pub data Item { name: Name, values: Map<Id, Amount> }
pub type Game = Map<Id, Item>

pub type World {
  rng: random.Rng,
  pub readonly game: Game = Map(),             // What's in the game now.
  pub readonly history: List<Game> = [Map()],  // What was in it after each release.
  pub readonly for_everyone: Set<Id> = Set(),
  pub readonly lessons: Map<Id, Lesson> = Map(),
  pub readonly last_added_in: Map<Id, Int> = Map(),   // The last release that added each one.
  pub readonly last_merged_in: Map<Id, Int> = Map(),  // The release of each one's last merge.
  merged_into: Map<Id, Id> = Map(),
  namings: List<Naming> = [],
}

pub fn World.new(seed: u64) -> World { World { rng: random.new(seed) } }

pub fn World.below(edit self, limit: Int) -> Int { @rng.below(limit) }

pub fn World.one_in(edit self, count: Int) -> Bool { @below(count) == 0 }

pub fn World.pick<T: Copy + Owned>(edit self, choices: [T]) -> T { choices[@below(choices.size)] }

pub fn World.some_of(edit self, take ids: List<Id>) -> List<Id> {
  @rng.shuffle(edit ids)
  ids.filter(_ => @one_in(2))
}

pub fn World.latest_release(self) -> Int { @history.size - 1 }

// The feature in the game that this one is, or is now part of.
pub fn World.successor(self, id: Id) -> Id? {
  if @game.has(id) { id } else { @successor(try @merged_into.get(id)) }
}

// Makes a few changes, which may undo one another, and returns them for the caller to publish.
pub fn World.release(edit self) -> List<Edit> {
  changes = List.filled_by(@pick([0, 1, 1, 1, 2, 3, 6]), _ => @change_game())
  @history.push(@game)
  changes
}

// Makes a release that just merges this feature into another, if it can.
pub fn World.release_merging(edit self, id: Id) -> List<Edit> {
  others = @game.keys().filter(other => other != id)
  var changes = List<Edit>()
  if @game.has(id) and not others.is_empty() { changes.push(@merge(id, @pick(others))) }
  @history.push(@game)
  changes
}

fn World.change_game(edit self) -> Edit {
  (id, other, roll) = (@pick(feature_ids), @pick(feature_ids), @below(8))
  if not @game.has(id) { return @add(id) }
  if roll == 0 {
    _ = @game.swap_remove(id)
    samples.remove(id)
  } else if roll <= 2 and other != id and @game.has(other) {
    @merge(id, other)
  } else if roll <= 4 {
    name = @name_for(id)
    @game[id].name = name
    @namings.push(Naming { feature: id, name })
    samples.rename(id, name)
  } else {
    @rebalance(id)
  }
}

fn World.merge(edit self, id: Id, into: Id) -> Edit {
  _ = @game.swap_remove(id)
  @merged_into[id] = into
  @last_merged_in[id] = @latest_release() + 1
  samples.merge(id, into)
}

fn World.name_for(edit self, id: Id) -> Name {
  @pick<Name>([id.upper_ascii(), "New {id}", "Shared name"])
}

fn World.amount(edit self) -> Amount? { @pick<Int?>([none, 10, 12]).map(n => samples.amount(n)) }

fn World.add(edit self, id: Id) -> Edit {
  var item = Item { name: @name_for(id), values: Map() }
  if @amount() is some(power) { item.values["power"] = power }
  for_everyone = @one_in(4)
  if for_everyone { @for_everyone.add(id) } else { _ = @for_everyone.swap_remove(id) }
  _ = @merged_into.swap_remove(id)
  @last_added_in[id] = @latest_release() + 1
  @namings.push(Naming { feature: id, name: item.name })
  @game[id] = item
  :add(Add { feature: id, name: item.name, values: item.values, for_everyone })
}

fn World.rebalance(edit self, id: Id) -> Edit {
  var values = Map<Id, Amount?>()
  for value in @some_of(value_ids) {
    to = @amount()
    values[value] = to
    _ = @game[id].values.swap_remove(value)
    if to is some(amount) { @game[id].values[value] = amount }
  }

  :rebalance(Rebalance { feature: id, values })
}

// What a designer does to a lesson. The catalog has to refuse one that isn't valid.
pub type Writing = save(id: Id, lesson: Lesson, is_valid: Bool) | retire(id: Id)

pub fn World.write_lesson(edit self) -> Writing {
  id = @pick(lesson_ids)
  if @lessons.has(id) and @one_in(6) {
    @lessons[id].is_retired = true
    return :retire(id)
  }

  // A rewrite often changes only the words, or nothing at all.
  var lesson = if @lessons.has(id) and @one_in(2) { copy @lessons[id] } else { @new_lesson() }
  lesson.is_retired = false
  if @one_in(3) { lesson.title = @pick<Name>(["Title", "Other title"]) }
  if @one_in(3) { lesson.body = @pick<lessons.Body>(["Body", "Other words"]) }

  listed = listed_by(lesson)
  is_valid = listed.all(feature => @last_added_in.has(feature))
    and not @leads_to(lesson.needs, id)
    and naming.unlisted_in(lesson.title, @namings, listed).is_empty()
    and naming.unlisted_in(lesson.body, @namings, listed).is_empty()
  if is_valid { @lessons[id] = lesson }
  :save(id, lesson, is_valid)
}

fn World.new_lesson(edit self) -> Lesson {
  feature = @pick(feature_ids)
  topic = @topic_for(feature)
  var lesson = samples.lesson(feature, topic, @lessons.keys().filter(_ => @one_in(3)))
  if @one_in(4) { lesson.mentions = [@pick(feature_ids)] }

  // A designer who names another feature sometimes forgets to list it.
  if not @namings.is_empty() and @one_in(5) {
    other = @pick(@namings)
    lesson.body = "Unlike {other.name}."
    if @one_in(2) { lesson.mentions = [other.feature] }
  }

  lesson
}

// A topic about a change usually names today's outcome, as a designer's would.
fn World.topic_for(edit self, id: Id) -> Topic {
  value = @pick(value_ids)
  var name = @name_for(id), to = @amount(), into = @pick(feature_ids)
  if not @one_in(3) {
    if @game.get(id) is some(item) { (name, to) = (item.name, item.values.get(value)) }
    if @successor(id) is some(heir) { into = heir }
  }

  direction = if to is none { none } else { @pick<Direction?>([none, :up, :down]) }
  @pick<Topic>([
    :basics,
    :basics,
    :detail,
    :removed,
    :renamed(lessons.Renamed { to: name }),
    :rebalanced(lessons.Rebalanced { value, to, direction }),
    :merged(lessons.Merged { into }),
  ])
}

fn listed_by(lesson: Lesson) -> List<Id> {
  var listed: List<Id> = [lesson.feature]
  if lesson.topic is :merged(merged) { listed.push(merged.into) }
  listed + lesson.mentions
}

fn World.leads_to(self, needs: [Id], goal: Id) -> Bool {
  needs.any(id => id == goal or @leads_to(@lessons[id].needs, goal))
}
