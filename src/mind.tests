// A plain model of a player's mind, and of what a tour owes her. It's written from README.md and
// NOTES.md. She believes only what the steps say, and it calls none of the code that compares or
// plans.
import ./change_views { Added, Altered, ChangeView, Merged, ShiftView }
import ./features { Amount, Id, Name }
import ./lessons { Direction, Lesson }
import ./player { Answer, Interests }
import ./tour_views { StepView, TourView }
import ./world { Game, Item, World, feature_ids }

// `heir` is none if it was removed.
data Departure { name: Name, heir: Id? }

pub type Mind {
  game_she_left: Game,
  believes: Game,
  believes_gone: Map<Id, Departure> = Map(),
  told_about: Set<Id> = Set(),
  last_read: Map<Id, (Text, Text)> = Map(),  // Each lesson's title and body.
  waved_away: Set<Id> = Set(),
  asked_about: Set<Id> = Set(),
  pub interests: Interests = Interests { owns: [], wants: [] },
}

pub fn Mind.new(world: World, last_release: Int) -> Mind {
  Mind { game_she_left: world.history[last_release], believes: world.history[last_release] }
}

pub fn Mind.may_hear_of(self, world: World, id: Id) -> Bool {
  world.game.has(id) or @game_she_left.has(id) or @told_about.has(id)
}

// No part of a reply has the id, or any name, of a feature that she mustn't hear of.
pub fn Mind.check_words(self, world: World, reply: Str) {
  expect feature_ids.all(id => @may_hear_of(world, id) or not reply.lower_ascii().contains(id))
}

pub fn Mind.draw_interests(self, edit world: World) -> Interests {
  choices = feature_ids.filter(id => @may_hear_of(world, id))
  Interests { owns: world.some_of(choices), wants: world.some_of(choices) }
}

// What would bring her up to date on a feature.
pub fn Mind.news(self, world: World, id: Id) -> ChangeView? {
  if world.game.get(id) is some(item) {
    believed = @believes.get(id) else return :added(Added { values: item.values })
    return if believed == item { none } else { :altered(difference(believed, item)) }
  }

  heir = world.successor(id)
  is_mistaken = @believes.has(id) or (@believes_gone.get(id) is some(gone) and gone.heir != heir)
  if not is_mistaken { return none }
  into = heir else return :removed
  :merged(Merged { into, into_name: world.game[into].name })
}

fn difference(believed: Item, item: Item) -> Altered {
  var values = Map<Id, ShiftView>()
  for value in believed.values.keys() + item.values.keys() {
    (from, to) = (believed.values.get(value), item.values.get(value))
    if from != to { values[value] = ShiftView { from, to } }
  }

  Altered { renamed_from: if believed.name == item.name { none } else { believed.name }, values }
}

// One that has left the game goes by the name that she knew.
pub fn Mind.name_of(self, world: World, id: Id) -> Name {
  world.game.get(id)?.name else @believes.get(id)?.name else @believes_gone[id].name
}

// This is README.md's table of topics.
fn Mind.applies(self, world: World, lesson: Lesson) -> Bool {
  id = lesson.feature
  (then, now) = (@game_she_left.get(id), world.game.get(id))
  match lesson.topic {
    :basics => {
      is_wanted = with_heirs(world, @interests.wants).has(id) or @asked_about.has(id)
      now is not none and (then is none or is_wanted)
    }
    :renamed(renamed) => then is some(was) and was.name != renamed.to and now?.name == renamed.to
    :rebalanced(rebalanced) => then is some(was)
      and now is some(item)
      and was.values.get(rebalanced.value) != rebalanced.to
      and item.values.get(rebalanced.value) == rebalanced.to
      and went(rebalanced.direction, was.values.get(rebalanced.value), rebalanced.to)
    :merged(merged) => then is not none and now is none and world.successor(id) == merged.into
    :removed => then is not none and world.successor(id) is none
    :detail => now is not none
  }
}

fn went(direction: Direction?, then: Amount?, now: Amount?) -> Bool {
  match (direction, then, now) {
    (none, _, _) => true
    (some(:up), some(from), some(to)) => to.number > from.number
    (some(:down), some(from), some(to)) => to.number < from.number
    else => false
  }
}

fn Mind.still_needs(self, world: World, id: Id) -> Bool {
  lesson = world.lessons[id]
  @applies(world, lesson)
    and not lesson.is_retired
    and not @waved_away.has(lesson.feature)
    and @last_read.get(id) != (lesson.title, lesson.body)
}

// She needs it, but it names what she mustn't hear of, or builds on a lesson that's withheld.
fn Mind.is_withheld(self, world: World, id: Id) -> Bool {
  lesson = world.lessons[id]
  @still_needs(world, id)
    and (lesson.mentions.any(other => not @may_hear_of(world, other))
      or lesson.needs.any(needed => @is_withheld(world, needed)))
}

fn with_heirs(world: World, ids: [Id]) -> List<Id> {
  ids + ids.filter_map(id => world.successor(id))
}

// The features that she follows, in the groups that a tour takes in turn.
fn Mind.followed(self, world: World) -> List<List<Id>> {
  for_everyone = world.for_everyone.keys().filter(id => @may_hear_of(world, id))
  [@asked_about.keys(), for_everyone, copy @interests.owns, copy @interests.wants].map(
    group => with_heirs(world, group)
  )
}

// The lessons that she's owed on these features, with their prerequisites.
fn Mind.lessons_owed(self, world: World, features: [Id]) -> Set<Id> {
  followed = @followed(world).flat_map(group => group)
  var owed = Set<Id>()
  for id, lesson in world.lessons {
    is_usual = followed.has(lesson.feature) and lesson.topic is not :detail
    is_chosen = is_usual or @asked_about.has(lesson.feature) or @last_read.has(id)
    if features.has(lesson.feature) and is_chosen { @owe(world, id, edit owed) }
  }

  owed
}

fn Mind.owe(self, world: World, id: Id, edit owed: Set<Id>) {
  if not @still_needs(world, id) or @is_withheld(world, id) { return }
  owed.add(id)
  for needed in world.lessons[id].needs { @owe(world, needed, edit owed) }
}

// A step's feature, and its lesson if it has one.
type Stop = (Id, Id?)

// The steps that she's owed on these features. Each one's news is among them, whatever carries it:
// a lesson of its own, or else one that's owed as a prerequisite, or else a step with no lesson.
fn Mind.steps_owed(self, world: World, features: [Id]) -> List<Stop> {
  whole_tour = @lessons_owed(world, @subjects(world))
  var stops = List<Stop>(), owed = @lessons_owed(world, features)
  for id in Set.of(features) {
    if @news(world, id) is none or not @lessons_owed(world, [id]).is_empty() { continue }
    carriers = whole_tour.filter(lesson => world.lessons[lesson].feature == id)
    if carriers.is_empty() { stops.push((id, none)) }
    for lesson in carriers { @owe(world, lesson, edit owed) }
  }

  for id in owed { stops.push((world.lessons[id].feature, id)) }
  stops
}

fn Mind.subjects(self, world: World) -> List<Id> {
  @followed(world).flat_map(group => group) + @told_about.keys() + @revisited(world)
}

// The features that her rewritten lessons are on today, wherever they were when she had them.
fn Mind.revisited(self, world: World) -> List<Id> {
  @last_read.keys()
    .filter(id => @still_needs(world, id) and not @is_withheld(world, id))
    .map(id => world.lessons[id].feature)
}

pub fn Mind.check_tour(self, world: World, tour: TourView) {
  expect tour.steps_left == @steps_owed(world, @subjects(world)).size
  expect tour.owns == @shown_picks(world, @interests.owns)
  expect tour.wants == @shown_picks(world, @interests.wants)
}

fn Mind.shown_picks(self, world: World, picks: [Id]) -> List<Id> {
  Set.of(picks.filter_map(id => if @may_hear_of(world, id) { id } else { world.successor(id) }))
    .keys()
}

// Checks a step as it's sent. There's none just if she's owed nothing.
pub fn Mind.check_step(self, world: World, sent: StepView?) {
  groups = @followed(world) + [@told_about.keys(), @revisited(world)]
  owed = groups.map(group => @steps_owed(world, group)).filter(stops => not stops.is_empty())
  expect (sent is none) == owed.is_empty()
  step = sent else return
  id = step.feature else panic("a tour with no budget has a summary")
  expect owed[0].has((id, step.lesson?.id)) and step.summary is none

  expect @may_hear_of(world, id)
  expect step.name == @name_of(world, id) and step.change == @news(world, id)
  expect step.change is not none or step.lesson is not none

  shown = step.lesson else return
  lesson = world.lessons[shown.id]
  expect (shown.title, shown.body) == (lesson.title, lesson.body)
  expect @last_read.get(shown.id) != (shown.title, shown.body)
  expect shown.revised == @last_read.has(shown.id)
  expect not lesson.needs.any(needed => @still_needs(world, needed))
}

// She takes the step's word for what has changed, whatever has been published since it was sent.
pub fn Mind.answer(edit self, step: StepView, answer: Answer) {
  id = step.feature else panic("a step has no feature")
  @told_about.add(id)
  if step.change is some(change) {
    @believe(id, Name.of(step.name else "") else panic("a step has a bad name"), change)
  }

  if step.lesson is some(lesson) { @last_read[lesson.id] = (lesson.title, lesson.body) }
  if answer is :got_it { return }
  @set_pace(id, answer)
  if answer is :tell_me_more and @believes_gone.get(id)?.heir is some(heir) {
    @set_pace(heir, answer)
  }
}

fn Mind.set_pace(edit self, id: Id, answer: Answer) {
  _ = @waved_away.swap_remove(id)
  _ = @asked_about.swap_remove(id)
  if answer is :knew_it { @waved_away.add(id) } else { @asked_about.add(id) }
}

fn Mind.believe(edit self, id: Id, name: Name, change: ChangeView) {
  before = @believes.swap_remove(id)
  _ = @believes_gone.swap_remove(id)
  match change {
    :added(added) => @believes[id] = Item { name, values: added.values }
    :altered(altered) => {
      var values = copy before?.values else panic("she didn't know the feature")
      for value, shift in altered.values {
        expect values.swap_remove(value) == shift.from and shift.from != shift.to
        if shift.to is some(amount) { values[value] = amount }
      }

      @believes[id] = Item { name, values }
    }
    :merged(merged) => @believes_gone[id] = Departure { name, heir: merged.into }
    :removed => @believes_gone[id] = Departure { name, heir: none }
  }
}

// At the end of a tour, she's right about all that she follows or has been told of.
pub fn Mind.check_is_up_to_date(self, world: World) {
  expect @subjects(world).all(id => @believes.get(id) == world.game.get(id))
}
