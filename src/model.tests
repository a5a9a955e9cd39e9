// Plays random histories and tours against a plain model of a player's mind. The model keeps its
// own copy of the game, believes only what the steps say, and calls none of the code that compares
// or plans.
import error
import ./catalog { Catalog }
import ./changes
import ./features { Id }
import ./planner
import ./player { Answer, Interests, Player, Step }
import ./samples
import ./world { Item, World }

fn change_game(edit world: World, edit catalog: Catalog) {
  samples.publish(edit catalog, world.release())
}

fn write_lesson(edit world: World, edit catalog: Catalog) {
  match world.write_lesson() {
    :save(id, lesson, true) => catalog.save_lesson(id, lesson)
    :save(id, lesson, false) => {
      expect catalog.save_lesson(id, lesson) fails error.Error { status: 409, .. }
    }
    :retire(id) => catalog.retire_lesson(id)
  }
}

type Mind {
  game_she_left: Map<Id, Item>,
  believes: Map<Id, Item>,
  heard_of: Set<Id>,
  last_read: Map<Id, (Text, Text)> = Map(),
  waved_away: Set<Id> = Set(),
}

// Checks a step as it's sent, and takes its word for what has changed.
fn Mind.read(edit self, world: World, step: Step) {
  id = step.feature
  expect world.game.has(id) or @heard_of.has(id)
  expect step.change is not none or step.lesson is not none
  @heard_of.add(id)
  match step.change {
    none => {}
    some(:added) => {
      expect not @believes.has(id)
      @believes[id] = Item { name: step.told.name, values: step.told.values }
    }
    some(:altered(alteration)) => {
      before = copy @believes[id]
      expect (alteration.renamed_from else step.told.name) == before.name
      @believes[id].name = step.told.name
      for value, shift in alteration.values {
        expect shift.from == before.values.get(value) and shift.from != shift.to
        _ = @believes[id].values.swap_remove(value)
        if shift.to is some(amount) { @believes[id].values[value] = amount }
      }

      expect @believes[id] != before
    }
    some(:merged(_) | :removed) => {
      expect step.change
        == (world.successor(id).map(heir => changes.Change.merged(heir)) else :removed)
      if @believes.swap_remove(id) is some(item) { expect step.told.name == item.name }
    }
  }

  expect @believes.get(id) == world.game.get(id)
  if step.lesson is some(edition) { @study(world, edition.id) }
}

fn Mind.study(edit self, world: World, id: Id) {
  lesson = world.lessons[id]
  expect not lesson.is_retired
  expect @last_read.get(id) != (lesson.title, lesson.body) and not @waved_away.has(lesson.feature)
  expect lesson.mentions.all(other => world.game.has(other) or @heard_of.has(other))
  expect not lesson.needs.any(needed => @is_missing(world, needed))
  if lesson.topic is :rebalanced(rebalanced) {
    expect world.game[lesson.feature].values.get(rebalanced.value) == rebalanced.to
    expect @game_she_left[lesson.feature].values.get(rebalanced.value) != rebalanced.to
  }

  @last_read[id] = (lesson.title, lesson.body)
}

// Whether it teaches the basics of something new to her, and she hasn't had it or waved it away.
fn Mind.is_missing(self, world: World, id: Id) -> Bool {
  lesson = world.lessons[id]
  is_new = world.game.has(lesson.feature) and not @game_she_left.has(lesson.feature)
  is_safe = lesson.mentions.all(other => world.game.has(other) or @heard_of.has(other))
  is_new
    and is_safe
    and lesson.topic is :basics
    and not lesson.is_retired
    and @last_read.get(id) != (lesson.title, lesson.body)
    and not @waved_away.has(lesson.feature)
}

fn play(edit world: World) {
  var catalog = Catalog.new()
  for _ in 0..world.below(10) { change_game(edit world, edit catalog) }
  var mind = Mind {
    game_she_left: world.game,
    believes: world.game,
    heard_of: Set.of(world.game.keys()),
  }

  last_release = catalog.latest_release()
  for _ in 0..world.below(20) { change_game(edit world, edit catalog) }
  for _ in 0..12 { write_lesson(edit world, edit catalog) }

  owns = world.some_of(mind.believes.keys())
  wants = world.some_of(world.game.keys())
  var ann = Player(last_release, Interests { owns, wants })

  // Updates come while she's reading, and between her steps.
  for _ in 0..world.below(8) {
    next = planner.plan(catalog, ann).next
    if next is some(step) { mind.read(world, step) }
    for _ in 0..world.below(3) { change_game(edit world, edit catalog) }
    if world.one_in(2) { write_lesson(edit world, edit catalog) }
    step = next else continue
    answer = world.pick(Answer.all)
    ann.record(step, answer)
    if answer is :knew_it { mind.waved_away.add(step.feature) }
    if answer is :tell_me_more { _ = mind.waved_away.swap_remove(step.feature) }
  }

  // Once they stop, the tour takes just as many steps as it says.
  for _ in 0..planner.plan(catalog, ann).steps_left {
    step = planner.plan(catalog, ann).next else panic("the tour ended early")
    mind.read(world, step)
    ann.record(step, :got_it)
  }

  expect planner.plan(catalog, ann).next is none
  chosen = owns + wants + world.for_everyone.keys().filter(id => world.game.has(id))
  followed = chosen + chosen.filter_map(id => world.successor(id))
  expect followed.all(id => mind.believes.get(id) == world.game.get(id))
  expect not world.lessons.any(
    (id, lesson) => followed.has(lesson.feature) and mind.is_missing(world, id)
  )
}

test "every tour is true, repeats nothing, and leaves her up to date" (seed: u64) {
  for round in 0..20 {
    var world = World(seed +% u64(round))
    play(edit world)
  }
}
