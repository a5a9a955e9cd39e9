// Chooses a player's next step. Nothing is planned ahead and kept: each step is chosen afresh from
// today's catalog, so an update or an answer takes effect at once.
import ./catalog { Catalog }
import ./changes { Change }
import ./features { Id }
import ./news_size { NewsSize }
import ./player { Budget, Edition, Interests, Player, Step, Stop, max_summary_size }
import ./prerequisites
import ./rehearsal { Forecast, Rehearsal }
import ./soundness {
  Chain, has_asked_about, is_for, is_safe_lesson, is_sound_step, is_sound_stop, lacks_basics,
  leads_to, rests_on, was_asked_for, went_its_way,
}

// `is_free` is true if she has a budget, and `next` is a step for something that she asked about.
pub data Plan { next: Stop?, is_free: Bool = false, forecast: Forecast }

pub fn plan(catalog: Catalog, player: Player, budget: Budget? = none) -> Plan {
  claim if result.next is some(stop) { is_sound_stop(stop, catalog, player) }
  claim if result.next is some(:step(step)) and step.lesson is some(edition) {
    went_its_way(edition.id, catalog, player)
  }

  // No lesson comes before a prerequisite that she still needs, even one that's withheld.
  claim if result.next is some(:step(step)) and step.lesson is some(edition) {
    every needed in catalog.lesson(edition.id).needs {
      not Guide(catalog, player).is_needed(needed)
    }
  }

  // Whatever her budget, it doesn't end while she's wrong about a feature that she picked or has
  // been told of.
  claim if result.next is none {
    every id: Id {
      if player.interests.owns.has(id) or player.interests.wants.has(id) or player.told.has(id) {
        changes.between(player.knows(catalog, id), catalog.today(id)) is none
      }
    }
  }

  // Once her time is up, she gets only summaries and free steps.
  claim if budget == 0 and result.next is some(:step(_)) { result.is_free }
  claim if result.is_free {
    result.next is some(:step(step)) and was_asked_for(step, catalog, player)
  }

  // No step on what she has asked about, or on its heir, spends her budget.
  claim if budget is not none and result.next is some(:step(step)) {
    result.is_free or not has_asked_about(step.feature, catalog, player)
  }

  // Whatever she has asked about, nothing that she has waved away gets past her budget.
  claim if result.is_free and result.next is some(:step(step)) {
    not player.has_waved_away(step.feature)
  }

  guide = Guide(catalog, player)
  subjects = guide.subjects()

  // A lesson that she has had comes again if it's rewritten, whatever feature it's on by then.
  goals = subjects.flat_map(feature => guide.candidates(feature)) + player.finished.keys()
  lessons = guide.due_lessons(goals)

  // A feature's first lesson carries its news, which otherwise takes a step of its own.
  taught = guide.taught_by(lessons)
  time = budget else {
    untaught = guide.untaught(subjects, taught)
    next = guide.first_step(subjects, untaught, lessons).map(step => Stop.step(step))
    prove if next is none {
      every id in subjects { guide.news(id) is none }
    }

    return Plan {
      next,
      forecast: Forecast { steps_left: lessons.size + untaught.size, left_out: 0 },
    }
  }

  news = guide.news_sizes(subjects)
  untaught = Set.of(news.keys().filter(id => not taught.has(id)))
  leading = guide.leading(subjects, taught)
  order = order_with_budget(leading, news)

  free = guide.first_step_for(guide.asked.keys(), untaught, lessons)
  is_free = free is not none
  step = free else if time > 0 { guide.first_step(order.keys(), untaught, lessons) } else { none }

  // These keep the proof of this function within its limit.
  prove if step is some(chosen) { is_sound_step(chosen, catalog, player) }
  prove if not is_free and step is some(chosen) { not guide.asked.has(chosen.feature) }
  next = step.map(it => Stop.step(it)) else guide.summary(order, news)
  rehearsal = Rehearsal {
    catalog,
    asked: guide.asked,
    goals: Set.of(goals),
    leading: Set.of(leading),
    lessons: guide.needs_of(lessons.keys()),
    news: Set.of(news.keys()),
    budget: time,
  }

  Plan { next, is_free, forecast: rehearsal.forecast() }
}

// After the leading features comes the biggest news. Ties stay in the order that they were in.
fn order_with_budget(leading: [Id], news: Map<Id, NewsSize>) -> Set<Id> {
  claim every id, _ in news { result.has(id) }

  var features = news.keys()
  features.sort_with((first, second) => news[first].exceeds(news[second]))
  Set.of(leading + features)
}

type Guide {
  catalog: read Catalog,
  player: read Player,
  followed: Set<Id>,  // The features that matter to her, in the order of the tour.
  asked: Set<Id>,
  wanted: Set<Id>,
}

fn Guide.new(catalog: Catalog, player: Player) -> Guide {
  claim every id in player.interests.owns { result.followed.has(id) }
  claim every id in player.interests.wants { result.followed.has(id) }
  claim every id: Id { result.asked.has(id) == has_asked_about(id, catalog, player) }
  claim every id in result.asked { not player.has_waved_away(id) }

  Interests { owns, wants } = player.interests
  for_everyone = catalog.for_everyone().filter(id => player.is_live_or_known(catalog, id))
  asked = asked_about(catalog, player)
  followed = asked.union(with_heirs(catalog, for_everyone + owns + wants))
  Guide { catalog, player, followed, asked, wanted: with_heirs(catalog, wants) }
}

// What she has asked more about, in the order that `Paces` keeps. Each is followed by its heir,
// unless she has waved that away.
fn asked_about(catalog: Catalog, player: Player) -> Set<Id> {
  claim every id: Id { result.has(id) == has_asked_about(id, catalog, player) }

  with_heirs(catalog, player.paces.deep_features()).filter(id => player.pace(id) is not :waved_away)
}

// An interest in a feature passes to the one that it was merged into.
fn with_heirs(catalog: Catalog, ids: [Id]) -> Set<Id> {
  claim every id in ids {
    result.has(id) and if catalog.heirs.row(id) is some(heir) { result.has(heir) }
  }

  claim every id in result {
    ids.has(id) or any other in ids { catalog.heirs.row(other) == id }
  }

  var found = Set<Id>()
  for id in ids {
    found.add(id)
    if catalog.heirs.get(id) is some(heir) { found.add(heir) }
  }

  found
}

// Whatever she has been told has to stay true, even if she no longer follows it.
fn Guide.subjects(self) -> List<Id> {
  claim every id: Id {
    result.has(id) == (@followed.has(id) or @player.told.has(id))
  }

  @followed.union(Set.of(@player.told.keys())).keys()
}

// What she doesn't yet know about a feature.
fn Guide.news(self, id: Id) -> Change? {
  changes.between(@player.knows(@catalog, id), @catalog.today(id))
}

spec fn Guide.teaches(self, lessons: Set<Id>, feature: Id) -> Bool {
  opaque
  any id in lessons { @catalog.lessons.row(id)?.feature == feature }
}

fn Guide.taught_by(self, lessons: Set<Id>) -> Set<Id> {
  claim every feature: Id { result.has(feature) == @teaches(lessons, feature) }

  Set.of(lessons.map(id => @catalog.lesson(id).feature))
}

// Those of these features that have news, and no lesson to carry it.
fn Guide.untaught(self, features: [Id], taught: Set<Id>) -> Set<Id> {
  claim every id in result { @news(id) is not none }
  claim every id in features {
    taught.has(id) or (@news(id) returns _ and (result.has(id) or @news(id) is none))
  }

  Set.of(features.filter(id => not taught.has(id) and @news(id) is not none))
}

// The size of the news of each of these features that has any.
fn Guide.news_sizes(self, features: [Id]) -> Map<Id, NewsSize> {
  claim every id, _ in result { @news(id) is not none }
  claim every id in features {
    @news(id) returns _ and (result.has(id) or @news(id) is none)
  }

  var sizes = Map<Id, NewsSize>()
  for id in features {
    if @news(id) is some(change) { sizes[id] = news_size.of(change) }
  }

  sizes
}

// What a tour with a budget takes first, however small its news: what she has asked more about,
// then what she wants, and then whatever else has a lesson due.
fn Guide.leading(self, subjects: [Id], taught: Set<Id>) -> List<Id> {
  subjects
    .filter(id => @asked.has(id) or @wanted.has(id) or taught.has(id))
    .sorted_by(id => if @asked.has(id) { 1 } else if @wanted.has(id) { 2 } else { 3 })
}

// The lessons that she'd get for a feature's own sake, and not as prerequisites, if they're due.
fn Guide.candidates(self, feature: Id) -> List<Id> {
  claim every id in result { @catalog.lessons_on(feature).has(id) }

  ids = @catalog.lessons_on(feature)
  if @player.pace(feature) is :deep { return ids }
  ids.filter(id => {
    is_usual = @followed.has(feature) and @catalog.lesson(id).topic is not :detail
    is_usual or @player.finished.has(id)
  })
}

// Whether a lesson is true of her, and would teach her something. It may still be withheld.
fn Guide.is_needed(self, id: Id) -> Bool {
  claim if result {
    @player.is_live_or_known(@catalog, @catalog.lesson(id).feature)
  }

  claim if result and @has_allowed_mentions(id) and @catalog.is_consistent() {
    is_safe_lesson(id, @catalog, @player)
  }

  claim if result { went_its_way(id, @catalog, @player) }

  // The claim on prerequisites goes by this function, and would say nothing if she needed none.
  claim if lacks_basics(id, @catalog, @player) { result }

  lesson = @catalog.lesson(id)
  pace = @player.pace(lesson.feature)
  if pace is :waved_away or lesson.is_retired or @player.has_finished(id, lesson) { return false }

  // This goes by the game that she left, so that a feature's first step doesn't cancel the rest.
  today = @catalog.today(lesson.feature)
  change = changes.between(@catalog.feature_at(lesson.feature, @player.last_release), today)
  lesson.topic.applies(today, change, wants_basics: pace is :deep or @wanted.has(lesson.feature))
}

// This is false just if the lesson mentions a feature that came and went.
fn Guide.has_allowed_mentions(self, id: Id) -> Bool {
  claim @catalog.lessons.row(id) is some(lesson)
    and result == every other in lesson.mentions { not @player.came_and_went(@catalog, other) }

  @catalog.lesson(id).mentions.all(other => @player.lesson_may_mention(@catalog, other))
}

spec fn Guide.builds_on(self, id: Id, needed: Id) -> Bool {
  @catalog.lessons.row(id) is some(lesson) and lesson.needs.has(needed)
}

// The lessons of her tour, which are the goals that she needs and that aren't withheld, and the
// prerequisites that she needs for those.
fn Guide.due_lessons(self, goals: [Id]) -> Set<Id> {
  claim every id in result { @is_needed(id) and @has_allowed_mentions(id) }
  claim every id: Id, needed: Id {
    if result.has(id) and @builds_on(id, needed) { result.has(needed) or not @is_needed(needed) }
  }

  claim result.is_empty() or any id in goals { result.has(id) }

  is_needed = @check_lessons(goals)
  lessons = is_needed.keys().filter(id => is_needed[id])
  withheld = lessons.filter(id => not @has_allowed_mentions(id))
  prove every id: Id { lessons.has(id) == (is_needed.get(id) == true) }
  prove every id in lessons { @is_needed(id) }
  prove every id in lessons { withheld.has(id) or @has_allowed_mentions(id) }
  if withheld.is_empty() { return Set.of(lessons) }

  prerequisites.teachable(goals, @needs_of(lessons), withheld)
}

fn Guide.needs_of(self, lessons: [Id]) -> prerequisites.Needs {
  claim every id: Id { result.has(id) == lessons.has(id) }
  claim every id: Id, needed: Id {
    if lessons.has(id) and @builds_on(id, needed) { prerequisites.links(result, id, needed) }
  }

  Map.of(lessons, id => (id, @catalog.lesson(id).needs))
}

// Works out once whether she needs each of these lessons, and each prerequisite of those that she
// does. One that she doesn't need is one that she knows, or one that has nothing to do with her.
fn Guide.check_lessons(self, take waiting: List<Id>) -> Map<Id, Bool> {
  claim every id, verdict in result { verdict == @is_needed(id) }

  claim every id in old waiting { result.has(id) }
  claim every id: Id, needed: Id {
    if result.get(id) == true and @builds_on(id, needed) { result.has(needed) }
  }

  // A prerequisite is only looked at for a lesson that she needs.
  claim (every _, verdict in result { not verdict })
    or any id in old waiting { result.get(id) == true }

  var is_needed = Map<Id, Bool>()
  while waiting.pop() is some(id) {
    invariant every goal in old waiting { is_needed.has(goal) or waiting.has(goal) }
    invariant every done: Id, needed: Id {
      if is_needed.get(done) == true and @builds_on(done, needed) {
        is_needed.has(needed) or waiting.has(needed)
      }
    }

    invariant (any goal in old waiting { is_needed.get(goal) == true })
      or ((every goal in waiting { (old waiting).has(goal) })
        and every _, verdict in is_needed { not verdict })

    if is_needed.has(id) { continue }
    is_needed[id] = @is_needed(id)
    if is_needed[id] { waiting.append(@catalog.lesson(id).needs) }
  }

  is_needed
}

// Each of these features has news, each of these lessons is one that she needs and may read, and no
// prerequisite that she needs for those is missing.
spec fn Guide.is_owed(self, untaught: Set<Id>, lessons: Set<Id>) -> Bool {
  (every id in untaught { @news(id) is not none })
    and (every id in lessons { @is_needed(id) and @has_allowed_mentions(id) })
    and every id: Id, needed: Id {
      if lessons.has(id) and @builds_on(id, needed) {
        lessons.has(needed) or not @is_needed(needed)
      }
    }
}

spec fn Guide.may_come_next(self, step: Step) -> Bool {
  is_sound_step(step, @catalog, @player)
    and if step.lesson is some(edition) {
      went_its_way(edition.id, @catalog, @player)
        and every needed in @catalog.lesson(edition.id).needs { not @is_needed(needed) }
    }
}

// One of these steps is on the feature.
spec fn Guide.has_step_on(self, feature: Id, untaught: Set<Id>, lessons: Set<Id>) -> Bool {
  untaught.has(feature) or @teaches(lessons, feature)
}

fn Guide.first_step(self, subjects: [Id], untaught: Set<Id>, lessons: Set<Id>) -> Step? {
  proved require @is_owed(untaught, lessons)
  claim if result is some(step) { @may_come_next(step) }
  claim if result is some(step) { @has_step_on(step.feature, untaught, lessons) }
  claim if result is none {
    every feature in subjects {
      not untaught.has(feature) and every id in @candidates(feature) { not lessons.has(id) }
    }
  }

  claim if result is none {
    every feature in subjects {
      @news(feature) is none or not @has_step_on(feature, untaught, lessons)
    }
  }

  claim if result is none {
    every id, _ in @player.finished { not lessons.has(id) }
  }

  if @first_step_for(subjects, untaught, lessons) is some(step) { return step }
  rewritten = try @player.finished.keys().first_where(id => lessons.has(id))
  @step_toward(rewritten, lessons)
}

// The first step that's for one of these features, or is a prerequisite of one that is.
fn Guide.first_step_for(self, features: [Id], untaught: Set<Id>, lessons: Set<Id>) -> Step? {
  proved require @is_owed(untaught, lessons)
  claim if result is some(step) { @may_come_next(step) }
  claim if result is some(step) { @has_step_on(step.feature, untaught, lessons) }
  claim if result is some(step) {
    features.has(step.feature) or not @player.has_waved_away(step.feature)
  }

  claim if result is some(step) {
    any feature in features { is_for(step, feature, @catalog) }
  }

  claim if result is none {
    every feature in features {
      not untaught.has(feature) and every id in @candidates(feature) { not lessons.has(id) }
    }
  }

  claim if result is none {
    every feature in features {
      if @asked.has(feature) or @news(feature) is not none {
        not @has_step_on(feature, untaught, lessons)
      }
    }
  }

  for feature in features {
    if untaught.has(feature) { return @step(feature, none) }
    own_lesson = @candidates(feature).first_where(id => lessons.has(id))
    if (own_lesson else @early_lesson(feature, lessons)) is some(goal) {
      prove @catalog.lessons_on(feature).has(goal)
      return @step_toward(goal, lessons)
    }
  }

  none
}

fn Guide.step_toward(self, goal: Id, lessons: Set<Id>) -> Step {
  proved require @is_owed(Set(), lessons) and lessons.has(goal)
  claim @may_come_next(result) and @has_step_on(result.feature, Set(), lessons)
  claim not @player.has_waved_away(result.feature)
  claim result.lesson is some(edition) and rests_on(goal, edition.id, @catalog)

  id = @first_toward(goal, lessons)
  @step(@catalog.lesson(id).feature, id)
}

// Sums up as much of the news as fits, in this order.
fn Guide.summary(self, order: Set<Id>, news: Map<Id, NewsSize>) -> Stop? {
  proved require every id, _ in news { order.has(id) and @news(id) is not none }
  claim if result is none {
    every id: Id { not news.has(id) }
  }

  claim if result is some(stop) {
    stop is :summary(_) and is_sound_stop(stop, @catalog, @player)
  }

  features = order.filter(id => news.has(id))
  if features.is_empty() { return none }
  :summary(features.keys().first_items(max_summary_size).map(id => @step(id, none)))
}

// The first of the tour's lessons on a feature that she has asked about, or that has news. If it's
// only there as a prerequisite of something later, it comes early, so that neither waits for that.
fn Guide.early_lesson(self, feature: Id, lessons: Set<Id>) -> Id? {
  claim if result is some(id) { lessons.has(id) and @catalog.lessons_on(feature).has(id) }

  if not @asked.has(feature) and @news(feature) is none { return none }
  @catalog.lessons_on(feature).first_where(id => lessons.has(id))
}

// Follows a lesson's due prerequisites down to one that has none. They never form a cycle.
fn Guide.first_toward(self, goal: Id, lessons: Set<Id>) -> Id {
  proved require lessons.has(goal)
  claim lessons.has(result) and rests_on(goal, result, @catalog)
  claim every needed in @catalog.lesson(result).needs { not lessons.has(needed) }

  var id = copy goal
  spec var chain = Chain { links: 0 }
  while @catalog.lesson(id).needs.first_where(needed => lessons.has(needed)) is some(first) {
    invariant chain.links >= 0 and leads_to(goal, id, chain.links, @catalog)

    id = first
    spec chain = Chain { links: chain.links + 1 }
  }

  id
}

fn Guide.step(self, feature: Id, lesson: Id?) -> Step {
  claim if lesson is none and @news(feature) is not none {
    is_sound_step(result, @catalog, @player)
  }

  Step {
    feature,
    told: changes.once_told(@player.knows(@catalog, feature), @catalog.today(feature)),
    change: @news(feature),
    lesson: lesson.map(id => Edition { id, wording: @catalog.lesson(id).wording() }),
  }
}
