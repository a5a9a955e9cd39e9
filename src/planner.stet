// Chooses a player's next step. Nothing is planned ahead and kept: each step is chosen afresh from
// today's catalog, so an update or an answer takes effect at once.
import ./catalog { Catalog }
import ./changes { Change }
import ./features { Id }
import ./news_size { NewsSize }
import ./player { Budget, Edition, Interests, Player, Step, Stop, max_summary_size }
import ./prerequisites
import ./rehearsal { Forecast, Rehearsal }
import ./soundness {
  Chain, has_asked_about, is_for, is_safe_lesson, is_sound_step, is_sound_stop, lacks_basics,
  leads_to, rests_on, was_asked_for, went_its_way,
}

// `is_free` is true if she has a budget, and `next` is a step for something that she asked about.
pub data Plan { next: Stop?, is_free: Bool = false, forecast: Forecast }

pub fn plan(catalog: Catalog, player: Player, budget: Budget? = none) -> Plan {
  claim if result.next is some(stop) { is_sound_stop(stop, catalog, player) }
  claim if result.next is some(:step(step)) and step.lesson is some(edition) {
    went_its_way(edition.id, catalog, player)
  }

  // No lesson comes before a prerequisite that she still needs, even one that's withheld.
  claim if result.next is some(:step(step)) and step.lesson is some(edition) {
    every needed in catalog.lesson(edition.id).needs {
      not Guide(catalog, player).is_needed(needed)
    }
  }

  // Whatever her budget, it doesn't end while she's wrong about a feature that she picked or has
  // been told of.
  claim if result.next is none {
    every id: Id {
      if player.interests.owns.has(id) or player.interests.wants.has(id) or player.told.has(id) {
        changes.between(player.knows(catalog, id), catalog.today(id)) is none
      }
    }
  }

  // Once her time is up, she gets only summaries and free steps.
  claim if budget == 0 and result.next is some(:step(_)) { result.is_free }
  claim if result.is_free {
    result.next is some(:step(step)) and was_asked_for(step, catalog, player)
  }

  // No step on what she has asked about, or on its heir, spends her budget.
  claim if budget is not none and result.next is some(:step(step)) {
    result.is_free or not has_asked_about(step.feature, catalog, player)
  }

  // Whatever she has asked about, nothing that she has waved away gets past her budget.
  claim if result.is_free and result.next is some(:step(step)) {
    not player.has_waved_away(step.feature)
  }

  guide = Guide(catalog, player)
  agenda = Agenda(guide)
  match budget {
    none => plan_without_budget(agenda)
    some(left) => plan_with_budget(agenda, left)
  }
}

// She gets the whole agenda, in its own order.
fn plan_without_budget(agenda: Agenda) -> Plan {
  proved require agenda.is_right()
  claim agenda.allows(result.next) and not result.is_free

  Plan {
    next: agenda.first_step(agenda.subjects).map(step => Stop.step(step)),
    forecast: Forecast { steps_left: agenda.lessons.size + agenda.untaught.size, left_out: 0 },
  }
}

// She gets the free steps, then those that she has time for, and then summaries of the other news.
fn plan_with_budget(agenda: Agenda, budget: Budget) -> Plan {
  proved require agenda.is_right()
  claim agenda.allows(result.next)
  claim match result.next {
    some(:step(step)) => if result.is_free {
      agenda.may_be_free(step)
    } else {
      budget > 0 and not agenda.guide.asked.has(step.feature)
    }
    else => not result.is_free
  }

  leading = agenda.leading()
  order = agenda.order_with_budget(leading)
  news = agenda.with_news(order)
  rehearsal = Rehearsal {
    catalog: agenda.guide.catalog,
    asked: agenda.guide.asked,
    goals: Set.of(agenda.goals),
    leading: Set.of(leading),
    lessons: agenda.guide.needs_of(agenda.lessons.keys()),
    news,
    budget,
  }

  forecast = rehearsal.forecast()
  if agenda.first_free_step() is some(step) {
    Plan { next: :step(step), is_free: true, forecast }
  } else if budget > 0 {
    Plan { next: agenda.first_step(order.keys()).map(step => Stop.step(step)), forecast }
  } else {
    Plan { next: agenda.guide.summary(news), forecast }
  }
}

type Guide {
  catalog: read Catalog,
  player: read Player,
  followed: Set<Id>,  // The features that matter to her, in the order of the tour.
  asked: Set<Id>,
  wanted: Set<Id>,
}

fn Guide.new(catalog: Catalog, player: Player) -> Guide {
  claim every id in player.interests.owns { result.followed.has(id) }
  claim every id in player.interests.wants { result.followed.has(id) }
  claim every id: Id { result.asked.has(id) == has_asked_about(id, catalog, player) }
  claim every id in result.asked { not player.has_waved_away(id) }

  Interests { owns, wants } = player.interests
  for_everyone = catalog.for_everyone().filter(id => player.is_live_or_known(catalog, id))
  asked = asked_about(catalog, player)
  followed = asked.union(with_heirs(catalog, for_everyone + owns + wants))
  Guide { catalog, player, followed, asked, wanted: with_heirs(catalog, wants) }
}

// What she has asked more about, in the order that `Paces` keeps. Each is followed by its heir,
// unless she has waved that away.
fn asked_about(catalog: Catalog, player: Player) -> Set<Id> {
  claim every id: Id { result.has(id) == has_asked_about(id, catalog, player) }

  with_heirs(catalog, player.paces.deep_features()).filter(id => player.pace(id) is not :waved_away)
}

// An interest in a feature passes to the one that it was merged into.
fn with_heirs(catalog: Catalog, ids: [Id]) -> Set<Id> {
  claim every id in ids {
    result.has(id) and if catalog.heirs.row(id) is some(heir) { result.has(heir) }
  }

  claim every id in result {
    ids.has(id) or any other in ids { catalog.heirs.row(other) == id }
  }

  var found = Set<Id>()
  for id in ids {
    found.add(id)
    if catalog.heirs.get(id) is some(heir) { found.add(heir) }
  }

  found
}

// Whatever she has been told has to stay true, even if she no longer follows it.
spec fn Guide.is_subject(self, id: Id) -> Bool { @followed.has(id) or @player.told.has(id) }

fn Guide.subjects(self) -> List<Id> {
  claim every id: Id { result.has(id) == @is_subject(id) }

  @followed.union(Set.of(@player.told.keys())).keys()
}

// What she doesn't yet know about a feature.
fn Guide.news(self, id: Id) -> Change? {
  changes.between(@player.knows(@catalog, id), @catalog.today(id))
}

spec fn Guide.has_no_news(self, id: Id) -> Bool { @news(id) returns _ and @news(id) is none }

spec fn Guide.teaches(self, lessons: Set<Id>, feature: Id) -> Bool {
  opaque
  any id in lessons { @catalog.lessons.row(id)?.feature == feature }
}

fn Guide.taught_by(self, lessons: Set<Id>) -> Set<Id> {
  claim every feature: Id { result.has(feature) == @teaches(lessons, feature) }

  Set.of(lessons.map(id => @catalog.lesson(id).feature))
}

// The size of the news of each of these features that has any.
fn Guide.news_sizes(self, features: [Id]) -> Map<Id, NewsSize> {
  claim every id, _ in result { @news(id) is not none }
  claim every id in features {
    @news(id) returns _ and (result.has(id) or @news(id) is none)
  }

  var sizes = Map<Id, NewsSize>()
  for id in features {
    if @news(id) is some(change) { sizes[id] = news_size.of(change) }
  }

  sizes
}

// A lesson that she has had comes again if it's rewritten, whatever feature it's on by then.
fn Guide.goals(self, subjects: [Id]) -> List<Id> {
  subjects.flat_map(feature => @candidates(feature)) + @player.finished.keys()
}

// The lessons that she'd get for a feature's own sake, and not as prerequisites, if they're due.
fn Guide.candidates(self, feature: Id) -> List<Id> {
  claim every id in result { @catalog.lessons_on(feature).has(id) }

  ids = @catalog.lessons_on(feature)
  if @player.pace(feature) is :deep { return ids }
  ids.filter(id => {
    is_usual = @followed.has(feature) and @catalog.lesson(id).topic is not :detail
    is_usual or @player.finished.has(id)
  })
}

// Whether a lesson is true of her, and would teach her something. It may still be withheld.
fn Guide.is_needed(self, id: Id) -> Bool {
  claim if result {
    @player.is_live_or_known(@catalog, @catalog.lesson(id).feature)
  }

  claim if result and @has_allowed_mentions(id) and @catalog.is_consistent() {
    is_safe_lesson(id, @catalog, @player)
  }

  claim if result { went_its_way(id, @catalog, @player) }

  // The claim on prerequisites goes by this function, and would say nothing if she needed none.
  claim if lacks_basics(id, @catalog, @player) { result }

  lesson = @catalog.lesson(id)
  pace = @player.pace(lesson.feature)
  if pace is :waved_away or lesson.is_retired or @player.has_finished(id, lesson) { return false }

  // This goes by the game that she left, so that a feature's first step doesn't cancel the rest.
  today = @catalog.today(lesson.feature)
  change = changes.between(@catalog.feature_at(lesson.feature, @player.last_release), today)
  lesson.topic.applies(today, change, wants_basics: pace is :deep or @wanted.has(lesson.feature))
}

// This is false just if the lesson mentions a feature that came and went.
fn Guide.has_allowed_mentions(self, id: Id) -> Bool {
  claim @catalog.lessons.row(id) is some(lesson)
    and result == every other in lesson.mentions { not @player.came_and_went(@catalog, other) }

  @catalog.lesson(id).mentions.all(other => @player.lesson_may_mention(@catalog, other))
}

spec fn Guide.builds_on(self, id: Id, needed: Id) -> Bool {
  @catalog.lessons.row(id) is some(lesson) and lesson.needs.has(needed)
}

// The lessons of her tour, which are the goals that she needs and that aren't withheld, and the
// prerequisites that she needs for those.
fn Guide.due_lessons(self, goals: [Id]) -> Set<Id> {
  claim every id in result { @is_needed(id) and @has_allowed_mentions(id) }
  claim every id: Id, needed: Id {
    if result.has(id) and @builds_on(id, needed) { result.has(needed) or not @is_needed(needed) }
  }

  claim result.is_empty() or any id in goals { result.has(id) }

  is_needed = @check_lessons(goals)
  lessons = is_needed.keys().filter(id => is_needed[id])
  withheld = lessons.filter(id => not @has_allowed_mentions(id))
  prove every id: Id { lessons.has(id) == (is_needed.get(id) == true) }
  prove every id in lessons { @is_needed(id) }
  prove every id in lessons { withheld.has(id) or @has_allowed_mentions(id) }
  if withheld.is_empty() { return Set.of(lessons) }

  prerequisites.teachable(goals, @needs_of(lessons), withheld)
}

fn Guide.needs_of(self, lessons: [Id]) -> prerequisites.Needs {
  claim every id: Id { result.has(id) == lessons.has(id) }
  claim every id: Id, needed: Id {
    if lessons.has(id) and @builds_on(id, needed) { prerequisites.links(result, id, needed) }
  }

  Map.of(lessons, id => (id, @catalog.lesson(id).needs))
}

// Works out once whether she needs each of these lessons, and each prerequisite of those that she
// does. One that she doesn't need is one that she knows, or one that has nothing to do with her.
fn Guide.check_lessons(self, take waiting: List<Id>) -> Map<Id, Bool> {
  claim every id, verdict in result { verdict == @is_needed(id) }

  claim every id in old waiting { result.has(id) }
  claim every id: Id, needed: Id {
    if result.get(id) == true and @builds_on(id, needed) { result.has(needed) }
  }

  // A prerequisite is only looked at for a lesson that she needs.
  claim (every _, verdict in result { not verdict })
    or any id in old waiting { result.get(id) == true }

  var is_needed = Map<Id, Bool>()
  while waiting.pop() is some(id) {
    invariant every goal in old waiting { is_needed.has(goal) or waiting.has(goal) }
    invariant every done: Id, needed: Id {
      if is_needed.get(done) == true and @builds_on(done, needed) {
        is_needed.has(needed) or waiting.has(needed)
      }
    }

    invariant (any goal in old waiting { is_needed.get(goal) == true })
      or ((every goal in waiting { (old waiting).has(goal) })
        and every _, verdict in is_needed { not verdict })

    if is_needed.has(id) { continue }
    is_needed[id] = @is_needed(id)
    if is_needed[id] { waiting.append(@catalog.lesson(id).needs) }
  }

  is_needed
}

fn Guide.step(self, feature: Id, lesson: Id?) -> Step {
  claim if lesson is none and @news(feature) is not none {
    is_sound_step(result, @catalog, @player)
  }

  Step {
    feature,
    told: changes.once_told(@player.knows(@catalog, feature), @catalog.today(feature)),
    change: @news(feature),
    lesson: lesson.map(id => Edition { id, wording: @catalog.lesson(id).wording() }),
  }
}

// Sums up the news of as many of these features as fit, in this order.
fn Guide.summary(self, features: Set<Id>) -> Stop? {
  proved require every id in features { @news(id) is not none }
  claim (result is none) == features.is_empty()
  claim if result is some(stop) {
    stop is :summary(_) and is_sound_stop(stop, @catalog, @player)
  }

  if features.is_empty() { return none }
  :summary(features.keys().first_items(max_summary_size).map(id => @step(id, none)))
}

// All the steps that she's still owed. There's one for each of `lessons` and of `untaught`, since a
// feature's first lesson carries its news, which otherwise takes a step of its own.
type Agenda {
  guide: read Guide,
  subjects: List<Id>,  // The features of her tour, in the order that it has with no budget.
  goals: List<Id>,  // The lessons that she'd get for their own sake, if they're due.
  lessons: Set<Id>,  // Those that are due, with the prerequisites that she needs.
  taught: Set<Id>,  // The features that `lessons` are on.
  untaught: Map<Id, NewsSize>,  // The other subjects that have news.
}

fn Agenda.new(guide: Guide) -> Agenda {
  claim identical(result.guide, guide) and result.is_right()

  subjects = guide.subjects()
  goals = guide.goals(subjects)
  lessons = guide.due_lessons(goals)
  taught = guide.taught_by(lessons)
  untaught = guide.news_sizes(subjects.filter(id => not taught.has(id)))
  Agenda { guide, subjects, goals, lessons, taught, untaught }
}

spec fn Agenda.is_right(self) -> Bool { @is_owed() and @has_all_news() }

// Each of `untaught` has news, each of `lessons` is one that she needs and that isn't withheld, and
// no prerequisite that she needs for those is missing.
spec fn Agenda.is_owed(self) -> Bool {
  (every id, _ in @untaught { @guide.news(id) is not none })
    and (every id in @lessons { @guide.is_needed(id) and @guide.has_allowed_mentions(id) })
    and every id: Id, needed: Id {
      if @lessons.has(id) and @guide.builds_on(id, needed) {
        @lessons.has(needed) or not @guide.is_needed(needed)
      }
    }
}

// Whatever she follows or has been told of is a subject, and has a step if it has news.
spec fn Agenda.has_all_news(self) -> Bool {
  (every id: Id { @subjects.has(id) == @guide.is_subject(id) })
    and (every id: Id { @taught.has(id) == @guide.teaches(@lessons, id) })
    and every id in @subjects { @has_step_on(id) or @guide.has_no_news(id) }
}

spec fn Agenda.has_step_on(self, feature: Id) -> Bool {
  @untaught.has(feature) or @guide.teaches(@lessons, feature)
}

// She may be sent this. Her tour may end only if none of its features has news.
spec fn Agenda.allows(self, next: Stop?) -> Bool {
  match next {
    some(:step(step)) => @may_come_next(step)
    some(summary) => is_sound_stop(summary, @guide.catalog, @guide.player)
    none => every id in @subjects { @guide.has_no_news(id) }
  }
}

spec fn Agenda.may_come_next(self, step: Step) -> Bool {
  is_sound_step(step, @guide.catalog, @guide.player)
    and if step.lesson is some(edition) {
      went_its_way(edition.id, @guide.catalog, @guide.player)
        and every needed in @guide.catalog.lesson(edition.id).needs { not @guide.is_needed(needed) }
    }
}

spec fn Agenda.may_be_free(self, step: Step) -> Bool {
  (@guide.asked.has(step.feature) or not @guide.player.has_waved_away(step.feature))
    and any feature in @guide.asked { is_for(step, feature, @guide.catalog) }
}

// What a tour with a budget takes first, however small its news: what she has asked more about,
// then what she wants, and then whatever else has a lesson due.
fn Agenda.leading(self) -> List<Id> {
  claim every id in @subjects { result.has(id) or not @taught.has(id) }

  Guide { asked, wanted, .. } = @guide
  @subjects
    .filter(id => asked.has(id) or wanted.has(id) or @taught.has(id))
    .sorted_by(id => if asked.has(id) { 1 } else if wanted.has(id) { 2 } else { 3 })
}

// After the leading features comes the biggest news. Ties stay in the order that they were in.
fn Agenda.order_with_budget(self, leading: [Id]) -> Set<Id> {
  claim every id: Id { result.has(id) == (leading.has(id) or @untaught.has(id)) }

  var rest = @untaught.keys()
  rest.sort_with((first, second) => @untaught[first].exceeds(@untaught[second]))
  Set.of(leading + rest)
}

// Those of these subjects that have news, whether or not a lesson will carry it.
fn Agenda.with_news(self, features: Set<Id>) -> Set<Id> {
  proved require @is_owed()
  claim every id in result { @guide.news(id) is not none }
  claim every id in features {
    if @untaught.has(id) or @taught.has(id) { result.has(id) or @guide.has_no_news(id) }
  }

  features.filter(id => @untaught.has(id) or (@taught.has(id) and @guide.news(id) is not none))
}

// The first step for what she has asked about.
fn Agenda.first_free_step(self) -> Step? {
  proved require @is_owed()
  claim match result {
    some(step) => @may_come_next(step) and @may_be_free(step)
    none => every feature in @guide.asked { not @has_step_on(feature) }
  }

  @first_step_for(@guide.asked.keys())
}

// Takes the features in this order, and then any rewritten lesson that has moved elsewhere.
fn Agenda.first_step(self, order: [Id]) -> Step? {
  proved require @is_owed()
  claim if result is some(step) { @may_come_next(step) }
  claim if result is some(step) { @has_step_on(step.feature) }
  claim if result is none {
    every feature in order {
      not @untaught.has(feature) and every id in @guide.candidates(feature) { not @lessons.has(id) }
    }
  }

  claim if result is none {
    every feature in order { @guide.has_no_news(feature) or not @has_step_on(feature) }
  }

  claim if result is none {
    every id, _ in @guide.player.finished { not @lessons.has(id) }
  }

  if @first_step_for(order) is some(step) { return step }
  rewritten = try @guide.player.finished.keys().first_where(id => @lessons.has(id))
  @step_toward(rewritten)
}

// The first step that's for one of these features, or is a prerequisite of one that is.
fn Agenda.first_step_for(self, features: [Id]) -> Step? {
  proved require @is_owed()
  claim if result is some(step) { @may_come_next(step) }
  claim if result is some(step) { @has_step_on(step.feature) }
  claim if result is some(step) {
    features.has(step.feature) or not @guide.player.has_waved_away(step.feature)
  }

  claim if result is some(step) {
    any feature in features { is_for(step, feature, @guide.catalog) }
  }

  claim if result is none {
    every feature in features {
      not @untaught.has(feature) and every id in @guide.candidates(feature) { not @lessons.has(id) }
    }
  }

  claim if result is none {
    every feature in features {
      if @has_step_on(feature) {
        not @guide.asked.has(feature) and @guide.has_no_news(feature)
      }
    }
  }

  for feature in features {
    if @untaught.has(feature) { return @guide.step(feature, none) }
    own_lesson = @guide.candidates(feature).first_where(id => @lessons.has(id))
    if (own_lesson else @early_lesson(feature)) is some(goal) {
      prove @guide.catalog.lessons_on(feature).has(goal)
      return @step_toward(goal)
    }
  }

  none
}

// The first of the tour's lessons on a feature that she has asked about, or that has news. If it's
// only there as a prerequisite of something later, it comes early, so that neither waits for that.
fn Agenda.early_lesson(self, feature: Id) -> Id? {
  claim if result is some(id) {
    @lessons.has(id) and @guide.catalog.lessons_on(feature).has(id)
  }

  if not @guide.asked.has(feature) and @guide.news(feature) is none { return none }
  @guide.catalog.lessons_on(feature).first_where(id => @lessons.has(id))
}

fn Agenda.step_toward(self, goal: Id) -> Step {
  proved require @is_owed() and @lessons.has(goal)
  claim @may_come_next(result) and @guide.teaches(@lessons, result.feature)
  claim not @guide.player.has_waved_away(result.feature)
  claim result.lesson is some(edition) and rests_on(goal, edition.id, @guide.catalog)

  id = @first_toward(goal)
  @guide.step(@guide.catalog.lesson(id).feature, id)
}

// Follows a lesson's due prerequisites down to one that has none. They never form a cycle.
fn Agenda.first_toward(self, goal: Id) -> Id {
  proved require @lessons.has(goal)
  claim @lessons.has(result) and rests_on(goal, result, @guide.catalog)
  claim every needed in @guide.catalog.lesson(result).needs { not @lessons.has(needed) }

  catalog = @guide.catalog
  var id = copy goal
  spec var chain = Chain { links: 0 }
  while catalog.lesson(id).needs.first_where(needed => @lessons.has(needed)) is some(first) {
    invariant chain.links >= 0 and leads_to(goal, id, chain.links, catalog)

    id = first
    spec chain = Chain { links: chain.links + 1 }
  }

  id
}
