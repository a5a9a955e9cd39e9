// A plain model of a player's mind, and of what a tour owes her. It's written from README.md and
// NOTES.md. She believes only what the steps say, and it calls none of the code that compares or
// plans.
import ./change_views { Added, Altered, ChangeView, Merged, ShiftView }
import ./features { Amount, Id, Name }
import ./lessons { Direction, Lesson }
import ./parts { Part }
import ./player { Answer, Budget, Interests }
import ./tour_views { LessonView, NewsView, StepView, TourView }
import ./world { Game, Item, World, feature_ids }

// `heir` is none if it was removed.
data Departure { name: Name, heir: Id? }

// What one of her answers said of how much she wants on a feature.
data Remark { feature: Id, answer: Answer, is_on_summary: Bool }

pub type Mind {
  last_release: Int,
  game_she_left: Game,
  believes: Game,
  believes_gone: Map<Id, Departure> = Map(),
  told_about: Set<Id> = Set(),
  last_read: Map<Id, (Text, Text)> = Map(),  // Each lesson's title and body.
  remarks: List<Remark> = [],  // Those that still count. The next three follow from them.
  waved_away: Set<Id> = Set(),
  asked_about: Set<Id> = Set(),
  paced: Set<Id> = Set(),  // What she has waved away or asked about, earliest first.
  pub readonly interests: Interests = Interests { owns: [], wants: [] },
  pub budget: Budget? = none,
  pub readonly is_offer_free: Bool = false,
}

pub fn Mind.new(world: World, last_release: Int) -> Mind {
  game = world.history[last_release]
  Mind { last_release, game_she_left: game, believes: game }
}

pub fn Mind.is_live_or_known(self, world: World, id: Id) -> Bool {
  world.game.has(id) or @game_she_left.has(id) or @told_about.has(id)
}

fn Mind.came_and_went(self, world: World, id: Id) -> Bool {
  not @game_she_left.has(id)
    and world.last_added_in.get(id) is some(release)
    and release > @last_release
    and not world.game.has(id)
    and not @told_about.has(id)
}

// No part of a reply has the id, or any name, of a feature that came and went. Only its lesson's
// body may have one that went before she left.
pub fn Mind.check_words(self, world: World, reply: Str, lesson: LessonView? = none) {
  expect not feature_ids.any(id => @came_and_went(world, id) and reply.lower_ascii().contains(id))
  rest: Text = if lesson is some(shown) { reply.replace(shown.body, "") } else { reply }
  expect feature_ids.all(id => @is_live_or_known(world, id) or not rest.lower_ascii().contains(id))
}

pub fn Mind.draw_interests(self, edit world: World) -> Interests {
  choices = feature_ids.filter(id => @is_live_or_known(world, id))
  Interests { owns: world.some_of(choices), wants: world.some_of(choices) }
}

// It's as if she had never said that she knew what she now wants, or what that's part of.
pub fn Mind.change_interests(edit self, edit world: World) {
  wanted_before = @shown_picks(world, @interests.wants)
  @interests = @draw_interests(edit world)
  newly_wanted = with_heirs(world, @interests.wants.filter(id => not wanted_before.has(id)))

  (@waved_away, @asked_about, @paced) = (Set(), Set(), Set())
  for remark in replace(edit @remarks, []) {
    if remark.answer is not :knew_it or not newly_wanted.has(remark.feature) { @say(remark) }
  }
}

pub fn draw_budget(edit world: World) -> Budget? {
  world.pick<Budget?>([none, 0, 0, 1, 1, 2, 3, 5, 100])
}

// She may answer `tell_me_more` to a summary only about some of its features.
pub fn draw_features(edit world: World, step: StepView, answer: Answer) -> List<Id> {
  (some(summary), :tell_me_more) = (step.summary, answer) else return []
  features = summary.map(item => item.feature)
  Set.of([world.pick(features)] + world.some_of(features)).keys()
}

// What would bring her up to date on a feature.
pub fn Mind.news(self, world: World, id: Id) -> ChangeView? {
  if world.game.get(id) is some(item) {
    believed = @believes.get(id) else return :added(Added { values: item.values })
    return if believed == item { none } else { :altered(difference(believed, item)) }
  }

  heir = world.successor(id)
  is_mistaken = @believes.has(id) or (@believes_gone.get(id) is some(gone) and gone.heir != heir)
  if not is_mistaken { return none }
  into = heir else return :removed
  :merged(Merged { into, into_name: world.game[into].name })
}

fn difference(believed: Item, item: Item) -> Altered {
  var values = Map<Id, ShiftView>()
  for value in believed.values.keys() + item.values.keys() {
    (from, to) = (believed.values.get(value), item.values.get(value))
    if from != to { values[value] = ShiftView { from, to } }
  }

  Altered { renamed_from: if believed.name == item.name { none } else { believed.name }, values }
}

// One that has left the game goes by the name that she knew.
pub fn Mind.name_of(self, world: World, id: Id) -> Name {
  world.game.get(id)?.name else @believes.get(id)?.name else @believes_gone[id].name
}

// What has been merged into a feature since she left and is part of it today, apart from what she
// mustn't hear of.
pub fn Mind.absorbed_by(self, world: World, heir: Id) -> List<Part> {
  feature_ids.sorted()
    .filter(id => id != heir and world.successor(id) == heir)
    .filter(id => world.last_merged_in[id] > @last_release and @is_live_or_known(world, id))
    .map(id => Part { feature: id, name: @name_of(world, id) })
}

// This is README.md's table of topics.
fn Mind.applies(self, world: World, lesson: Lesson) -> Bool {
  id = lesson.feature
  (then, now) = (@game_she_left.get(id), world.game.get(id))
  match lesson.topic {
    :basics => {
      is_wanted = with_heirs(world, @interests.wants).has(id) or @asked_about.has(id)
      now is not none and (then is none or is_wanted)
    }
    :renamed(renamed) => then is some(was) and was.name != renamed.to and now?.name == renamed.to
    :rebalanced(rebalanced) => then is some(was)
      and now is some(item)
      and was.values.get(rebalanced.value) != rebalanced.to
      and item.values.get(rebalanced.value) == rebalanced.to
      and went(rebalanced.direction, was.values.get(rebalanced.value), rebalanced.to)
    :merged(merged) => then is not none and now is none and world.successor(id) == merged.into
    :removed => then is not none and world.successor(id) is none
    :detail => now is not none
  }
}

fn went(direction: Direction?, then: Amount?, now: Amount?) -> Bool {
  match (direction, then, now) {
    (none, _, _) => true
    (some(:up), some(from), some(to)) => to.number > from.number
    (some(:down), some(from), some(to)) => to.number < from.number
    else => false
  }
}

fn Mind.still_needs(self, world: World, id: Id) -> Bool {
  lesson = world.lessons[id]
  @applies(world, lesson)
    and not lesson.is_retired
    and not @waved_away.has(lesson.feature)
    and @last_read.get(id) != (lesson.title, lesson.body)
}

// She needs it, but it names what came and went, or builds on a lesson that's withheld.
fn Mind.is_withheld(self, world: World, id: Id) -> Bool {
  lesson = world.lessons[id]
  @still_needs(world, id)
    and (lesson.mentions.any(other => @came_and_went(world, other))
      or lesson.needs.any(needed => @is_withheld(world, needed)))
}

fn with_heirs(world: World, ids: [Id]) -> List<Id> {
  ids + ids.filter_map(id => world.successor(id))
}

// The features that she follows, in the groups that a tour takes in turn.
fn Mind.followed(self, world: World) -> List<List<Id>> {
  for_everyone = world.for_everyone.keys().filter(id => @is_live_or_known(world, id))
  usual = [for_everyone, copy @interests.owns, copy @interests.wants]
  [@asked(world)] + usual.map(group => with_heirs(world, group))
}

// What she has asked more about, latest first, each with its heir unless she said that she knew it.
fn Mind.asked(self, world: World) -> List<Id> {
  @paced.keys()
    .reversed()
    .filter(id => @asked_about.has(id))
    .flat_map(id => with_heirs(world, [id]))
    .filter(id => not @waved_away.has(id))
}

// The lessons that she's owed on these features, with their prerequisites.
fn Mind.lessons_owed(self, world: World, features: [Id]) -> Set<Id> {
  var owed = Set<Id>()
  for id, lesson in world.lessons {
    if features.has(lesson.feature) and @is_chosen(world, id) { @owe(world, id, edit owed) }
  }

  owed
}

// Whether she'd get a lesson for its own sake, and not just as a prerequisite.
fn Mind.is_chosen(self, world: World, id: Id) -> Bool {
  lesson = world.lessons[id]
  is_usual =
    @followed(world).any(group => group.has(lesson.feature)) and lesson.topic is not :detail
  is_usual or @asked_about.has(lesson.feature) or @last_read.has(id)
}

fn Mind.owe(self, world: World, id: Id, edit owed: Set<Id>) {
  if not @still_needs(world, id) or @is_withheld(world, id) { return }
  owed.add(id)
  for needed in world.lessons[id].needs { @owe(world, needed, edit owed) }
}

// A step's feature, and its lesson if it has one.
type Stop = (Id, Id?)

// The steps that she's owed on these features. Each one's news is among them, whatever carries it:
// a lesson of its own, or else one that's owed as a prerequisite, or else a step with no lesson.
// So is every lesson that's due on one that she has asked about.
fn Mind.steps_owed(self, world: World, features: [Id]) -> List<Stop> {
  whole_tour = @lessons_owed(world, @subjects(world))
  var stops = List<Stop>(), owed = @lessons_owed(world, features)
  for id in Set.of(features) {
    due = whole_tour.filter(lesson => world.lessons[lesson].feature == id)
    needs_carrier = @news(world, id) is not none and @lessons_owed(world, [id]).is_empty()
    if needs_carrier and due.is_empty() { stops.push((id, none)) }
    if needs_carrier or @has_asked_about(world, id) {
      for lesson in due { @owe(world, lesson, edit owed) }
    }
  }

  for id in owed { stops.push((world.lessons[id].feature, id)) }
  stops
}

fn Mind.subjects(self, world: World) -> List<Id> {
  @followed(world).flat_map(group => group) + @told_about.keys() + @revisited(world)
}

// The features that her rewritten lessons are on today, wherever they were when she had them.
fn Mind.revisited(self, world: World) -> List<Id> {
  @last_read.keys()
    .filter(id => @still_needs(world, id) and not @is_withheld(world, id))
    .map(id => world.lessons[id].feature)
}

// The features of her tour, in the order that it takes them if she has no budget.
fn Mind.usual_order(self, world: World) -> List<Id> {
  for_everyone =
    feature_ids.filter(id => world.for_everyone.has(id) and @is_live_or_known(world, id))
  followed =
    (for_everyone + @interests.owns + @interests.wants).flat_map(id => with_heirs(world, [id]))
  Set.of(@asked(world) + followed + @told_about.keys()).keys()
}

// A float is exact enough for the few amounts that a World has.
fn size_of(news: ChangeView?) -> F64 {
  :altered(altered) = (news else return 0.0) else return F64.infinity()
  var size = if altered.renamed_from is none { 0.0 } else { F64.infinity() }
  for _, shift in altered.values {
    (some(from), some(to)) = (shift.from, shift.to) else return F64.infinity()
    size = max(size, (F64(to.number.units - from.number.units) / F64(from.number.units)).abs())
  }

  size
}

fn Mind.has_asked_about(self, world: World, id: Id) -> Bool { @asked(world).has(id) }

fn Mind.order_with_budget(self, world: World, due: Set<Id>) -> List<Id> {
  @usual_order(world).sorted_by(id => {
    if @has_asked_about(world, id) { return (1, 0.0) }
    if with_heirs(world, @interests.wants).has(id) { return (2, 0.0) }
    if due.any(lesson => world.lessons[lesson].feature == id) { return (3, 0.0) }
    (4, -size_of(@news(world, id)))
  })
}

// The next step that she's owed for a feature's sake. Basics come first, and details last.
fn Mind.stop_for(self, world: World, feature: Id, due: Set<Id>) -> Stop? {
  own = due.keys().filter(id => world.lessons[id].feature == feature).sorted_by(id => {
    topic = world.lessons[id].topic
    (topic is not :basics, topic is :detail, copy id)
  })

  if own.first_where(id => @is_chosen(world, id)) is some(id) { return toward(world, id, due) }
  if @has_asked_about(world, feature) and own.first() is some(id) { return toward(world, id, due) }
  if @news(world, feature) is none { return none }
  if own.first() is some(carrier) { toward(world, carrier, due) } else { (feature, none) }
}

fn toward(world: World, id: Id, due: Set<Id>) -> Stop {
  lesson = world.lessons[id]
  first = lesson.needs.first_where(needed => due.has(needed)) else return (lesson.feature, id)
  toward(world, first, due)
}

// Just what a tour with a budget has to send her next, apart from its id, and whether it's free.
// A World has too few features to fill a summary.
fn Mind.next_within_budget(self, world: World) -> (StepView, Bool)? {
  due = @lessons_owed(world, @subjects(world))
  order = @order_with_budget(world, due)
  for id in order {
    is_free = @has_asked_about(world, id)
    if (is_free or @budget != 0) and @stop_for(world, id, due) is some(stop) {
      return (@view_of(world, stop), is_free)
    }
  }

  if @budget != 0 {
    rewritten = try @last_read.keys().first_where(id => due.has(id))
    return (@view_of(world, toward(world, rewritten, due)), false)
  }

  summary = order.filter_map(id => {
    change = try @news(world, id)
    NewsView { feature: id, name: @name_of(world, id), change }
  })

  if summary.is_empty() { none } else { (StepView { id: "", summary }, false) }
}

fn Mind.view_of(self, world: World, stop: Stop) -> StepView {
  (feature, lesson) = stop
  StepView {
    id: "",
    feature,
    name: @name_of(world, feature),
    change: @news(world, feature),
    lesson: lesson.map(id => {
      Lesson { title, body, .. } = world.lessons[id]
      LessonView { id, title, body, revised: @last_read.has(id) }
    }),
    absorbed: @absorbed_by(world, feature),
  }
}

// How many steps she'll get if she answers `got_it` to each, and how many lessons she then lacks.
fn Mind.forecast(self, world: World) -> (Int, Int) {
  if @budget is none { return (@steps_owed(world, @subjects(world)).size, 0) }
  var later = copy self, steps = 0
  while later.next_within_budget(world) is some((step, is_free)) {
    later.is_offer_free = is_free
    later.answer(step, :got_it)
    steps += 1
  }

  (steps, later.lessons_owed(world, later.subjects(world)).size)
}

pub fn Mind.check_tour(self, world: World, tour: TourView) {
  expect (tour.steps_left, tour.left_out) == @forecast(world) and tour.budget == @budget
  expect tour.owns == @shown_picks(world, @interests.owns)
  expect tour.wants == @shown_picks(world, @interests.wants)
}

fn Mind.shown_picks(self, world: World, picks: [Id]) -> List<Id> {
  Set.of(picks.filter_map(id => if @is_live_or_known(world, id) {
    id
  } else {
    world.successor(id)
  })).keys()
}

// Checks a step as it's sent. There's none just if she's owed nothing.
pub fn Mind.check_step(edit self, world: World, sent: StepView?) {
  if @budget is none {
    @check_is_next(world, sent)
  } else {
    expected = @next_within_budget(world)
    expect sent.map(step => StepView { ..step, id: "" }) == expected.map(next => next.0)
    @is_offer_free = expected is some((_, true))
  }

  step = sent else return
  match step.summary {
    none => @check_is_true(world, step)
    some(summary) => expect summary.all(item => @is_live_or_known(world, item.feature))
  }
}

fn Mind.check_is_next(self, world: World, sent: StepView?) {
  groups = @followed(world) + [@told_about.keys(), @revisited(world)]
  owed = groups.map(group => @steps_owed(world, group)).filter(stops => not stops.is_empty())
  expect (sent is none) == owed.is_empty()
  step = sent else return
  id = step.feature else panic("a tour with no budget has a summary")
  expect owed[0].has((id, step.lesson?.id)) and step.summary is none
}

fn Mind.check_is_true(self, world: World, step: StepView) {
  id = step.feature else panic("a step has no feature")
  expect @is_live_or_known(world, id)
  expect step.name == @name_of(world, id) and step.change == @news(world, id)
  expect step.change is not none or step.lesson is not none
  expect step.absorbed == @absorbed_by(world, id)

  shown = step.lesson else return
  lesson = world.lessons[shown.id]
  expect (shown.title, shown.body) == (lesson.title, lesson.body)
  expect @last_read.get(shown.id) != (shown.title, shown.body)
  expect shown.revised == @last_read.has(shown.id)
  expect not lesson.needs.any(needed => @still_needs(world, needed))
}

// She takes the step's word for what has changed, whatever has been published since it was sent.
pub fn Mind.answer(edit self, step: StepView, answer: Answer, features: [Id] = []) {
  if step.summary is some(summary) { return @answer_summary(summary, features) }
  if not @is_offer_free and @budget is some(left) {
    expect left > 0
    @budget = left - 1
  }

  id = step.feature else panic("a step has no feature")
  @told_about.add(id)
  if step.change is some(change) {
    @believe(id, Name.of(step.name else "") else panic("a step has a bad name"), change)
  }

  if step.lesson is some(lesson) { @last_read[lesson.id] = (lesson.title, lesson.body) }
  if answer is not :got_it {
    @set_pace(Remark { feature: id, answer, is_on_summary: false })
  }
}

fn Mind.answer_summary(edit self, summary: [NewsView], features: [Id]) {
  for item in summary {
    @told_about.add(item.feature)
    @believe(item.feature, Name.of(item.name) else panic("a summary has a bad name"), item.change)
  }

  for feature in reverse features {
    @set_pace(Remark { feature, answer: :tell_me_more, is_on_summary: true })
  }
}

fn Mind.set_pace(edit self, remark: Remark) {
  if remark.answer is :tell_me_more and @believes_gone.get(remark.feature)?.heir is some(heir) {
    @say(Remark { ..remark, feature: heir })
  }

  @say(remark)
}

fn Mind.say(edit self, remark: Remark) {
  id = remark.feature
  @remarks.push(remark)
  if remark.is_on_summary { @paced.retain(other => other != id) }
  @paced.add(id)
  _ = @waved_away.swap_remove(id)
  _ = @asked_about.swap_remove(id)
  if remark.answer is :knew_it { @waved_away.add(id) } else { @asked_about.add(id) }
}

fn Mind.believe(edit self, id: Id, name: Name, change: ChangeView) {
  before = @believes.swap_remove(id)
  _ = @believes_gone.swap_remove(id)
  match change {
    :added(added) => @believes[id] = Item { name, values: added.values }
    :altered(altered) => {
      var values = copy before?.values else panic("she didn't know the feature")
      for value, shift in altered.values {
        expect values.swap_remove(value) == shift.from and shift.from != shift.to
        if shift.to is some(amount) { values[value] = amount }
      }

      @believes[id] = Item { name, values }
    }
    :merged(merged) => @believes_gone[id] = Departure { name, heir: merged.into }
    :removed => @believes_gone[id] = Departure { name, heir: none }
  }
}

// At the end of a tour, she's right about all that she follows or has been told of. With no
// budget, that includes the features that her rewritten lessons have moved to.
pub fn Mind.check_is_up_to_date(self, world: World) {
  subjects = if @budget is none { @subjects(world) } else { @usual_order(world) }
  expect subjects.all(id => @believes.get(id) == world.game.get(id))
}
