// Plays random histories and tours against a plain model of a player's mind. The model keeps its
// own copy of the game, believes only what the steps say, and calls none of the code that compares
// or plans.
import error
import random
import ./catalog { Catalog }
import ./features { Amount, Id, Name }
import ./lessons { Lesson, Topic }
import ./planner
import ./player { Answer, Interests, Player, Step }
import ./samples
import ./changes

// There are few of everything, so that changes often collide and cancel.
const feature_ids: List<Id> = ["a", "b", "c", "d", "e"]
const lesson_ids: List<Id> = ["p", "q", "r", "s", "t", "u"]
const value_ids: List<Id> = ["power", "range"]
const names: List<Name> = ["A", "B", "Other"]

data Item { name: Text, values: Map<Id, Amount> }

type World {
  rng: random.Rng,
  catalog: Catalog = Catalog.new(),
  game: Map<Id, Item> = Map(),  // What's in the game now.
  merged_into: Map<Id, Id> = Map(),
  lessons: Map<Id, Lesson> = Map(),
}

fn World.pick<T: Copy + Owned>(edit self, choices: [T]) -> T { choices[@rng.below(choices.size)] }

fn World.change_game(edit self) {
  (id, other, value) = (@pick(feature_ids), @pick(feature_ids), @pick(value_ids))
  (name, to, roll) = (@pick(names), @pick<Int?>([none, 10, 12]), @rng.below(8))
  if not @game.has(id) {
    @game[id] = Item { name: id.upper_ascii(), values: Map() }
    @game[id].values["power"] = samples.amount(10)
    _ = @merged_into.swap_remove(id)
    samples.publish(edit @catalog, [samples.add(id)])
  } else if roll == 0 {
    _ = @game.swap_remove(id)
    samples.publish(edit @catalog, [samples.remove(id)])
  } else if roll <= 2 and other != id and @game.has(other) {
    _ = @game.swap_remove(id)
    @merged_into[id] = other
    samples.publish(edit @catalog, [samples.merge(id, other)])
  } else if roll == 3 {
    @game[id].name = name
    samples.publish(edit @catalog, [samples.rename(id, name)])
  } else {
    _ = @game[id].values.swap_remove(value)
    if to is some(number) { @game[id].values[value] = samples.amount(number) }
    samples.publish(edit @catalog, [samples.set(id, value, to)])
  }
}

fn World.write_lesson(edit self) {
  (id, feature, other) = (@pick(lesson_ids), @pick(feature_ids), @pick(feature_ids))
  rebalanced = lessons.Rebalanced { value: "power", to: samples.amount(@pick([10, 12])) }
  merged = lessons.Merged { into: other }
  topic =
    @pick<Topic>([:basics, :basics, :detail, :removed, :rebalanced(rebalanced), :merged(merged)])
  var lesson = samples.lesson(feature, topic, @lessons.keys().filter(_ => @rng.below(3) == 0))
  if @rng.below(4) == 0 { lesson.mentions = [other] }
  if @rng.below(2) == 0 { lesson.body = "Other words" }
  @catalog.save_lesson(id, lesson) catch error.Error { status: 409, .. } { return }
  @lessons[id] = lesson
}

// The feature in the game that this one is, or is now part of.
fn World.successor(self, id: Id) -> Id? {
  if @game.has(id) { id } else { @successor(try @merged_into.get(id)) }
}

type Mind {
  game_she_left: Map<Id, Item>,
  believes: Map<Id, Item>,
  heard_of: Set<Id>,
  last_read: Map<Id, Text> = Map(),
  waved_away: Set<Id> = Set(),
}

// Checks a step as it's sent, and takes its word for what has changed.
fn Mind.read(edit self, world: World, step: Step) {
  id = step.feature
  expect world.game.has(id) or @heard_of.has(id)
  expect step.change is not none or step.lesson is not none
  @heard_of.add(id)
  match step.change {
    none => {}
    some(:added) => {
      expect not @believes.has(id)
      @believes[id] = Item { name: step.told.name, values: step.told.values }
    }
    some(:altered(alteration)) => {
      before = copy @believes[id]
      expect (alteration.renamed_from else step.told.name) == before.name
      @believes[id].name = step.told.name
      for value, shift in alteration.values {
        expect shift.from == before.values.get(value) and shift.from != shift.to
        _ = @believes[id].values.swap_remove(value)
        if shift.to is some(amount) { @believes[id].values[value] = amount }
      }

      expect @believes[id] != before
    }
    some(:merged(_) | :removed) => {
      expect step.change
        == (world.successor(id).map(heir => changes.Change.merged(heir)) else :removed)
      if @believes.swap_remove(id) is some(item) { expect step.told.name == item.name }
    }
  }

  expect @believes.get(id) == world.game.get(id)
  if step.lesson is some(edition) { @study(world, edition.id) }
}

fn Mind.study(edit self, world: World, id: Id) {
  lesson = world.lessons[id]
  expect @last_read.get(id) != lesson.body and not @waved_away.has(lesson.feature)
  expect lesson.mentions.all(other => world.game.has(other) or @heard_of.has(other))
  expect not lesson.needs.any(needed => @is_missing(world, needed))
  if lesson.topic is :rebalanced(rebalanced) {
    expect world.game[lesson.feature].values.get("power") == rebalanced.to
    expect @game_she_left[lesson.feature].values.get("power") != rebalanced.to
  }

  @last_read[id] = lesson.body
}

// Whether it teaches the basics of something new to her, and she hasn't had it or waved it away.
fn Mind.is_missing(self, world: World, id: Id) -> Bool {
  lesson = world.lessons[id]
  is_new = world.game.has(lesson.feature) and not @game_she_left.has(lesson.feature)
  is_safe = lesson.mentions.all(other => world.game.has(other) or @heard_of.has(other))
  is_new
    and is_safe
    and lesson.topic is :basics
    and @last_read.get(id) != lesson.body
    and not @waved_away.has(lesson.feature)
}

fn play(edit world: World) {
  for _ in 0..world.rng.below(10) { world.change_game() }
  var mind = Mind {
    game_she_left: world.game,
    believes: world.game,
    heard_of: Set.of(world.game.keys()),
  }

  last_release = world.catalog.latest_release()
  for _ in 0..world.rng.below(20) { world.change_game() }
  for _ in 0..12 { world.write_lesson() }

  owns = mind.believes.keys().filter(_ => world.rng.below(2) == 0)
  wants = world.game.keys().filter(_ => world.rng.below(2) == 0)
  var ann = Player(last_release, Interests { owns, wants })

  // Updates come while she's reading, and between her steps.
  for _ in 0..world.rng.below(8) {
    next = planner.plan(world.catalog, ann).next
    if next is some(step) { mind.read(world, step) }
    for _ in 0..world.rng.below(3) { world.change_game() }
    if world.rng.below(2) == 0 { world.write_lesson() }
    step = next else continue
    answer = world.pick(Answer.all)
    ann.record(step, answer)
    if answer is :knew_it { mind.waved_away.add(step.feature) }
    if answer is :tell_me_more { _ = mind.waved_away.swap_remove(step.feature) }
  }

  // Once they stop, the tour takes just as many steps as it says.
  for _ in 0..planner.plan(world.catalog, ann).steps_left {
    step = planner.plan(world.catalog, ann).next else panic("the tour ended early")
    mind.read(world, step)
    ann.record(step, :got_it)
  }

  expect planner.plan(world.catalog, ann).next is none
  followed = owns + wants + (owns + wants).filter_map(id => world.successor(id))
  expect followed.all(id => mind.believes.get(id) == world.game.get(id))
  expect not world.lessons.any(
    (id, lesson) => followed.has(lesson.feature) and mind.is_missing(world, id)
  )
}

test "every tour is true, repeats nothing, and leaves her up to date" (seed: u64) {
  var rng = random.new(seed)
  for _ in 0..20 {
    var world = World { rng }
    play(edit world)
    rng = world.rng
  }
}
