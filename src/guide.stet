// Compares today's game with what a player knows, to say which features matter to her, what their
// news is, and which lessons are due.
import ./catalog { Catalog }
import ./changes { Change }
import ./features { Id }
import ./news_size { NewsSize }
import ./player { Edition, Interests, Player, Step, Stop, max_summary_size }
import ./prerequisites
import ./soundness {
  has_asked_about, is_safe_lesson, is_sound_step, is_sound_stop, lacks_basics, went_its_way,
}

pub type Guide {
  pub readonly catalog: read Catalog,
  pub readonly player: read Player,
  followed: Set<Id>,  // The features that matter to her, in the order of the tour.

  // What she has asked more about, and what she wants. Both include heirs.
  pub readonly asked: Set<Id>,
  pub readonly wanted: Set<Id>,
}

pub fn Guide.new(catalog: Catalog, player: Player) -> Guide {
  claim every id in player.interests.owns { result.followed.has(id) }
  claim every id in player.interests.wants { result.followed.has(id) }
  claim every id: Id { result.asked.has(id) == has_asked_about(id, catalog, player) }
  claim every id in result.asked { not player.has_waved_away(id) }

  Interests { owns, wants } = player.interests
  for_everyone = catalog.for_everyone().filter(id => player.is_live_or_known(catalog, id))
  asked = asked_about(catalog, player)
  followed = asked.union(with_heirs(catalog, for_everyone + owns + wants))
  Guide { catalog, player, followed, asked, wanted: with_heirs(catalog, wants) }
}

// What she has asked more about, in the order that `Paces` keeps. Each is followed by its heir,
// unless she has waved that away.
fn asked_about(catalog: Catalog, player: Player) -> Set<Id> {
  claim every id: Id { result.has(id) == has_asked_about(id, catalog, player) }

  with_heirs(catalog, player.paces.deep_features()).filter(id => player.pace(id) is not :waved_away)
}

// An interest in a feature passes to the one that it was merged into.
fn with_heirs(catalog: Catalog, ids: [Id]) -> Set<Id> {
  claim every id in ids {
    result.has(id) and if catalog.heirs.row(id) is some(heir) { result.has(heir) }
  }

  claim every id in result {
    ids.has(id) or any other in ids { catalog.heirs.row(other) == id }
  }

  var found = Set<Id>()
  for id in ids {
    found.add(id)
    if catalog.heirs.get(id) is some(heir) { found.add(heir) }
  }

  found
}

// Whatever she has been told has to stay true, even if she no longer follows it.
pub spec fn Guide.is_subject(self, id: Id) -> Bool { @followed.has(id) or @player.told.has(id) }

pub fn Guide.subjects(self) -> List<Id> {
  claim every id: Id { result.has(id) == @is_subject(id) }

  @followed.union(Set.of(@player.told.keys())).keys()
}

// What she doesn't yet know about a feature.
pub fn Guide.news(self, id: Id) -> Change? {
  changes.between(@player.knows(@catalog, id), @catalog.today(id))
}

pub spec fn Guide.has_no_news(self, id: Id) -> Bool { @news(id) returns _ and @news(id) is none }

pub spec fn Guide.teaches(self, lessons: Set<Id>, feature: Id) -> Bool {
  opaque
  any id in lessons { @catalog.lessons.row(id)?.feature == feature }
}

pub fn Guide.taught_by(self, lessons: Set<Id>) -> Set<Id> {
  claim every feature: Id { result.has(feature) == @teaches(lessons, feature) }

  Set.of(lessons.map(id => @catalog.lesson(id).feature))
}

// The size of the news of each of these features that has any.
pub fn Guide.news_sizes(self, features: [Id]) -> Map<Id, NewsSize> {
  claim every id, _ in result { @news(id) is not none }
  claim every id in features {
    @news(id) returns _ and (result.has(id) or @news(id) is none)
  }

  var sizes = Map<Id, NewsSize>()
  for id in features {
    if @news(id) is some(change) { sizes[id] = news_size.of(change) }
  }

  sizes
}

// A lesson that she has had comes again if it's rewritten, whatever feature it's on by then.
pub fn Guide.goals(self, subjects: [Id]) -> List<Id> {
  subjects.flat_map(feature => @candidates(feature)) + @player.finished.keys()
}

// The lessons that she'd get for a feature's own sake, and not as prerequisites, if they're due.
pub fn Guide.candidates(self, feature: Id) -> List<Id> {
  claim every id in result { @catalog.lessons_on(feature).has(id) }

  ids = @catalog.lessons_on(feature)
  if @player.pace(feature) is :deep { return ids }
  ids.filter(id => {
    is_usual = @followed.has(feature) and @catalog.lesson(id).topic is not :detail
    is_usual or @player.finished.has(id)
  })
}

// Whether a lesson is true of her, and would teach her something. It may still be withheld.
pub fn Guide.is_needed(self, id: Id) -> Bool {
  claim if result {
    @player.is_live_or_known(@catalog, @catalog.lesson(id).feature)
  }

  claim if result and @has_allowed_mentions(id) and @catalog.is_consistent() {
    is_safe_lesson(id, @catalog, @player)
  }

  claim if result { went_its_way(id, @catalog, @player) }

  // The claim on prerequisites goes by this function, and would say nothing if she needed none.
  claim if lacks_basics(id, @catalog, @player) { result }

  lesson = @catalog.lesson(id)
  pace = @player.pace(lesson.feature)
  if pace is :waved_away or lesson.is_retired or @player.has_finished(id, lesson) { return false }

  // This goes by the game that she left, so that a feature's first step doesn't cancel the rest.
  today = @catalog.today(lesson.feature)
  change = changes.between(@catalog.feature_at(lesson.feature, @player.last_release), today)
  lesson.topic.applies(today, change, wants_basics: pace is :deep or @wanted.has(lesson.feature))
}

// This is false just if the lesson mentions a feature that came and went.
pub fn Guide.has_allowed_mentions(self, id: Id) -> Bool {
  claim @catalog.lessons.row(id) is some(lesson)
    and result == every other in lesson.mentions { not @player.came_and_went(@catalog, other) }

  @catalog.lesson(id).mentions.all(other => @player.lesson_may_mention(@catalog, other))
}

pub spec fn Guide.builds_on(self, id: Id, needed: Id) -> Bool {
  @catalog.lessons.row(id) is some(lesson) and lesson.needs.has(needed)
}

// The lessons of her tour, which are the goals that she needs and that aren't withheld, and the
// prerequisites that she needs for those.
pub fn Guide.due_lessons(self, goals: [Id]) -> Set<Id> {
  claim every id in result { @is_needed(id) and @has_allowed_mentions(id) }
  claim every id: Id, needed: Id {
    if result.has(id) and @builds_on(id, needed) { result.has(needed) or not @is_needed(needed) }
  }

  claim result.is_empty() or any id in goals { result.has(id) }

  is_needed = @check_lessons(goals)
  lessons = is_needed.keys().filter(id => is_needed[id])
  withheld = lessons.filter(id => not @has_allowed_mentions(id))
  prove every id: Id { lessons.has(id) == (is_needed.get(id) == true) }
  prove every id in lessons { @is_needed(id) }
  prove every id in lessons { withheld.has(id) or @has_allowed_mentions(id) }
  if withheld.is_empty() { return Set.of(lessons) }

  prerequisites.teachable(goals, @needs_of(lessons), withheld)
}

pub fn Guide.needs_of(self, lessons: [Id]) -> prerequisites.Needs {
  claim every id: Id { result.has(id) == lessons.has(id) }
  claim every id: Id, needed: Id {
    if lessons.has(id) and @builds_on(id, needed) { prerequisites.links(result, id, needed) }
  }

  Map.of(lessons, id => (id, @catalog.lesson(id).needs))
}

// Works out once whether she needs each of these lessons, and each prerequisite of those that she
// does. One that she doesn't need is one that she knows, or one that has nothing to do with her.
fn Guide.check_lessons(self, take waiting: List<Id>) -> Map<Id, Bool> {
  claim every id, verdict in result { verdict == @is_needed(id) }

  claim every id in old waiting { result.has(id) }
  claim every id: Id, needed: Id {
    if result.get(id) == true and @builds_on(id, needed) { result.has(needed) }
  }

  // A prerequisite is only looked at for a lesson that she needs.
  claim (every _, verdict in result { not verdict })
    or any id in old waiting { result.get(id) == true }

  var is_needed = Map<Id, Bool>()
  while waiting.pop() is some(id) {
    invariant every goal in old waiting { is_needed.has(goal) or waiting.has(goal) }
    invariant every done: Id, needed: Id {
      if is_needed.get(done) == true and @builds_on(done, needed) {
        is_needed.has(needed) or waiting.has(needed)
      }
    }

    invariant (any goal in old waiting { is_needed.get(goal) == true })
      or ((every goal in waiting { (old waiting).has(goal) })
        and every _, verdict in is_needed { not verdict })

    if is_needed.has(id) { continue }
    is_needed[id] = @is_needed(id)
    if is_needed[id] { waiting.append(@catalog.lesson(id).needs) }
  }

  is_needed
}

pub fn Guide.step(self, feature: Id, lesson: Id?) -> Step {
  claim if lesson is none and @news(feature) is not none {
    is_sound_step(result, @catalog, @player)
  }

  Step {
    feature,
    told: changes.once_told(@player.knows(@catalog, feature), @catalog.today(feature)),
    change: @news(feature),
    lesson: lesson.map(id => Edition { id, wording: @catalog.lesson(id).wording() }),
  }
}

// Sums up the news of as many of these features as fit, in this order.
pub fn Guide.summary(self, features: Set<Id>) -> Stop? {
  proved require every id in features { @news(id) is not none }
  claim (result is none) == features.is_empty()
  claim if result is some(stop) {
    stop is :summary(_) and is_sound_stop(stop, @catalog, @player)
  }

  if features.is_empty() { return none }
  :summary(features.keys().first_items(max_summary_size).map(id => @step(id, none)))
}
