// Chooses a player's next step. Nothing is planned ahead and kept: each step is chosen afresh from
// today's catalog, so an update or an answer takes effect at once.
import graph
import ./catalog { Catalog }
import ./changes { Change }
import ./features { Id }
import ./player { Edition, Interests, Player, Step }

pub data Plan { next: Step?, steps_left: Int }

pub fn plan(catalog: Catalog, player: Player) -> Plan {
  guide = Guide(catalog, player)

  // Whatever she has been told has to stay true, even if she no longer follows it.
  subjects = guide.followed.union(Set.of(player.told.keys())).keys()
  chosen = subjects.flat_map(feature => guide.lessons_for(feature))
  lessons = graph.reachable(chosen, id => guide.missing_prerequisites(id))

  // A feature's first lesson carries its news, which otherwise takes a step of its own.
  taught = Set.of(lessons.map(id => catalog.lesson(id).feature))
  untaught = Set.of(subjects.filter(id => not taught.has(id) and guide.news(id) is not none))
  Plan { next: guide.first_step(subjects, untaught), steps_left: lessons.size + untaught.size }
}

type Guide {
  catalog: read Catalog,
  player: read Player,
  followed: Set<Id>,  // The features that matter to her, in the order of the tour.
  wanted: Set<Id>,
}

fn Guide.new(catalog: Catalog, player: Player) -> Guide {
  Interests { owns, wants } = player.interests
  for_everyone = catalog.for_everyone().filter(id => player.may_hear_of(catalog, id))

  // What she has just asked about goes first.
  deepened = player.paces.keys().filter(id => player.pace(id) is :deep).reversed()
  followed = with_heirs(catalog, deepened + for_everyone + owns + wants)
  Guide { catalog, player, followed, wanted: with_heirs(catalog, wants) }
}

// An interest in a feature passes to the one that it was merged into.
fn with_heirs(catalog: Catalog, ids: [Id]) -> Set<Id> {
  var found = Set<Id>()
  for id in ids {
    found.add(id)
    if catalog.heirs.get(id) is some(heir) { found.add(heir) }
  }

  found
}

// What she doesn't yet know about a feature.
fn Guide.news(self, id: Id) -> Change? {
  changes.between(@player.knows(@catalog, id), @catalog.today(id))
}

// The lessons that she gets for a feature's own sake, and not as prerequisites.
fn Guide.lessons_for(self, feature: Id) -> List<Id> {
  is_deep = @player.pace(feature) is :deep
  @catalog.lessons_on(feature).filter(id => {
    is_asked_for = is_deep or (@followed.has(feature) and @catalog.lesson(id).topic is not :detail)
    (is_asked_for or @player.finished.has(id)) and @is_due(id)
  })
}

// Whether a lesson is true of her, and would teach her something.
fn Guide.is_due(self, id: Id) -> Bool {
  lesson = @catalog.lesson(id)
  pace = @player.pace(lesson.feature)
  if pace is :brief or lesson.is_retired or @player.has_finished(id, lesson) { return false }
  if not lesson.mentions.all(other => @player.may_hear_of(@catalog, other)) { return false }

  // This goes by the game that she left, so that a feature's first step doesn't cancel the rest.
  today = @catalog.today(lesson.feature)
  change = changes.between(@catalog.feature_at(lesson.feature, @player.last_release), today)
  lesson.topic.applies(today, change, wants_basics: pace is :deep or @wanted.has(lesson.feature))
}

// A prerequisite that isn't due is one that she knows, or one that has nothing to do with her.
fn Guide.missing_prerequisites(self, id: Id) -> List<Id> {
  @catalog.lesson(id).needs.filter(needed => @is_due(needed))
}

fn Guide.first_step(self, subjects: [Id], untaught: Set<Id>) -> Step? {
  for feature in subjects {
    if untaught.has(feature) { return @step(feature, none) }
    if @lessons_for(feature).first() is some(goal) {
      id = @first_toward(goal)
      return @step(@catalog.lesson(id).feature, id)
    }
  }

  none
}

// Follows a lesson's missing prerequisites down to one that has none. They never form a cycle.
fn Guide.first_toward(self, goal: Id) -> Id {
  var id = copy goal
  while @missing_prerequisites(id).first() is some(needed) { id = needed }
  id
}

fn Guide.step(self, feature: Id, lesson: Id?) -> Step {
  Step {
    feature,
    told: changes.once_told(@player.knows(@catalog, feature), @catalog.today(feature)),
    change: @news(feature),
    lesson: lesson.map(id => Edition { id, wording: @catalog.lesson(id).wording() }),
  }
}
