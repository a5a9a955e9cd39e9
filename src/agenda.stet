// Gathers the steps that a player is owed, and says which comes first.
//
// src/rehearsal.stet goes through a whole tour in the same order, with code of its own. So a change
// to the order needs a matching one there, or `steps_left` and `left_out` will be wrong.
import ./features { Id }
import ./guide { Guide }
import ./news_size { NewsSize }
import ./player { Step, Stop }
import ./soundness { Chain, is_for, is_sound_step, is_sound_stop, leads_to, rests_on, went_its_way }

// All the steps that she's still owed. There's one for each of `lessons` and of `untaught`, since a
// feature's first lesson carries its news, which otherwise takes a step of its own.
pub type Agenda {
  pub readonly guide: read Guide,

  // The features of her tour, in the order that it has with no budget.
  pub readonly subjects: List<Id>,

  pub readonly goals: List<Id>,   // The lessons that she'd get for their own sake, if they're due.
  pub readonly lessons: Set<Id>,  // Those that are due, with the prerequisites that she needs.

  taught: Set<Id>,                           // The features that `lessons` are on.
  pub readonly untaught: Map<Id, NewsSize>,  // The other subjects that have news.
}

pub fn Agenda.new(guide: Guide) -> Agenda {
  claim identical(result.guide, guide) and result.is_right()

  subjects = guide.subjects()
  goals = guide.goals(subjects)
  lessons = guide.due_lessons(goals)
  taught = guide.taught_by(lessons)
  untaught = guide.news_sizes(subjects.filter(id => not taught.has(id)))
  Agenda { guide, subjects, goals, lessons, taught, untaught }
}

pub spec fn Agenda.is_right(self) -> Bool { @is_owed() and @has_all_news() }

// Each of `untaught` has news, each of `lessons` is one that she needs and that isn't withheld, and
// no prerequisite that she needs for those is missing.
spec fn Agenda.is_owed(self) -> Bool {
  (every id, _ in @untaught { @guide.news(id) is not none })
    and (every id in @lessons { @guide.is_needed(id) and @guide.has_allowed_mentions(id) })
    and every id: Id, needed: Id {
      if @lessons.has(id) and @guide.builds_on(id, needed) {
        @lessons.has(needed) or not @guide.is_needed(needed)
      }
    }
}

// Whatever she follows or has been told of is a subject, and has a step if it has news.
spec fn Agenda.has_all_news(self) -> Bool {
  (every id: Id { @subjects.has(id) == @guide.is_subject(id) })
    and (every id: Id { @taught.has(id) == @guide.teaches(@lessons, id) })
    and every id in @subjects { @has_step_on(id) or @guide.has_no_news(id) }
}

spec fn Agenda.has_step_on(self, feature: Id) -> Bool {
  @untaught.has(feature) or @guide.teaches(@lessons, feature)
}

// She may be sent this. Her tour may end only if none of its features has news.
pub spec fn Agenda.allows(self, next: Stop?) -> Bool {
  match next {
    some(:step(step)) => @may_come_next(step)
    some(summary) => is_sound_stop(summary, @guide.catalog, @guide.player)
    none => every id in @subjects { @guide.has_no_news(id) }
  }
}

spec fn Agenda.may_come_next(self, step: Step) -> Bool {
  is_sound_step(step, @guide.catalog, @guide.player)
    and if step.lesson is some(edition) {
      went_its_way(edition.id, @guide.catalog, @guide.player)
        and every needed in @guide.catalog.lesson(edition.id).needs { not @guide.is_needed(needed) }
    }
}

pub spec fn Agenda.may_be_free(self, step: Step) -> Bool {
  (@guide.asked.has(step.feature) or not @guide.player.has_waved_away(step.feature))
    and any feature in @guide.asked { is_for(step, feature, @guide.catalog) }
}

// What a tour with a budget takes first, however small its news: what she has asked more about,
// then what she wants, and then whatever else has a lesson due.
pub fn Agenda.leading(self) -> List<Id> {
  claim every id in @subjects { result.has(id) or not @taught.has(id) }

  Guide { asked, wanted, .. } = @guide
  @subjects
    .filter(id => asked.has(id) or wanted.has(id) or @taught.has(id))
    .sorted_by(id => if asked.has(id) { 1 } else if wanted.has(id) { 2 } else { 3 })
}

// After the leading features comes the biggest news. Ties stay in the order that they were in.
pub fn Agenda.order_with_budget(self, leading: [Id]) -> Set<Id> {
  claim every id: Id { result.has(id) == (leading.has(id) or @untaught.has(id)) }

  var rest = @untaught.keys()
  rest.sort_with((first, second) => @untaught[first].exceeds(@untaught[second]))
  Set.of(leading + rest)
}

// Those of these subjects that have news, whether or not a lesson will carry it.
pub fn Agenda.with_news(self, features: Set<Id>) -> Set<Id> {
  proved require @is_owed()
  claim every id in result { @guide.news(id) is not none }
  claim every id in features {
    if @untaught.has(id) or @taught.has(id) { result.has(id) or @guide.has_no_news(id) }
  }

  features.filter(id => @untaught.has(id) or (@taught.has(id) and @guide.news(id) is not none))
}

// The first step for what she has asked about.
pub fn Agenda.first_free_step(self) -> Step? {
  proved require @is_owed()
  claim match result {
    some(step) => @may_come_next(step) and @may_be_free(step)
    none => every feature in @guide.asked { not @has_step_on(feature) }
  }

  @first_step_for(@guide.asked.keys())
}

// Takes the features in this order, and then any rewritten lesson that has moved elsewhere.
pub fn Agenda.first_step(self, order: [Id]) -> Step? {
  proved require @is_owed()
  claim if result is some(step) { @may_come_next(step) }
  claim if result is some(step) { @has_step_on(step.feature) }
  claim if result is none {
    every feature in order {
      not @untaught.has(feature) and every id in @guide.candidates(feature) { not @lessons.has(id) }
    }
  }

  claim if result is none {
    every feature in order { @guide.has_no_news(feature) or not @has_step_on(feature) }
  }

  claim if result is none {
    every id, _ in @guide.player.finished { not @lessons.has(id) }
  }

  if @first_step_for(order) is some(step) { return step }
  rewritten = try @guide.player.finished.keys().first_where(id => @lessons.has(id))
  @step_toward(rewritten)
}

// The first step that's for one of these features, or is a prerequisite of one that is.
// `Rehearsal.visit` has to match this, and `early_lesson`.
fn Agenda.first_step_for(self, features: [Id]) -> Step? {
  proved require @is_owed()
  claim if result is some(step) { @may_come_next(step) }
  claim if result is some(step) { @has_step_on(step.feature) }
  claim if result is some(step) {
    features.has(step.feature) or not @guide.player.has_waved_away(step.feature)
  }

  claim if result is some(step) {
    any feature in features { is_for(step, feature, @guide.catalog) }
  }

  claim if result is none {
    every feature in features {
      not @untaught.has(feature) and every id in @guide.candidates(feature) { not @lessons.has(id) }
    }
  }

  claim if result is none {
    every feature in features {
      if @has_step_on(feature) {
        not @guide.asked.has(feature) and @guide.has_no_news(feature)
      }
    }
  }

  for feature in features {
    if @untaught.has(feature) { return @guide.step(feature, none) }
    own_lesson = @guide.candidates(feature).first_where(id => @lessons.has(id))
    if (own_lesson else @early_lesson(feature)) is some(goal) {
      prove @guide.catalog.lessons_on(feature).has(goal)
      return @step_toward(goal)
    }
  }

  none
}

// The first of the tour's lessons on a feature that she has asked about, or that has news. If it's
// only there as a prerequisite of something later, it comes early, so that neither waits for that.
fn Agenda.early_lesson(self, feature: Id) -> Id? {
  claim if result is some(id) {
    @lessons.has(id) and @guide.catalog.lessons_on(feature).has(id)
  }

  if not @guide.asked.has(feature) and @guide.news(feature) is none { return none }
  @guide.catalog.lessons_on(feature).first_where(id => @lessons.has(id))
}

fn Agenda.step_toward(self, goal: Id) -> Step {
  proved require @is_owed() and @lessons.has(goal)
  claim @may_come_next(result) and @guide.teaches(@lessons, result.feature)
  claim not @guide.player.has_waved_away(result.feature)
  claim result.lesson is some(edition) and rests_on(goal, edition.id, @guide.catalog)

  id = @first_toward(goal)
  @guide.step(@guide.catalog.lesson(id).feature, id)
}

// Follows a lesson's due prerequisites down to one that has none. They never form a cycle.
// `Rehearsal.work_toward` has to match this.
fn Agenda.first_toward(self, goal: Id) -> Id {
  proved require @lessons.has(goal)
  claim @lessons.has(result) and rests_on(goal, result, @guide.catalog)
  claim every needed in @guide.catalog.lesson(result).needs { not @lessons.has(needed) }

  catalog = @guide.catalog
  var id = copy goal
  spec var chain = Chain { links: 0 }
  while catalog.lesson(id).needs.first_where(needed => @lessons.has(needed)) is some(first) {
    invariant chain.links >= 0 and leads_to(goal, id, chain.links, catalog)

    id = first
    spec chain = Chain { links: chain.links + 1 }
  }

  id
}
