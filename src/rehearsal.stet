// Counts how much of a tour fits her budget, by going through it as the planner will if she answers
// `got_it` to everything. Planning each of those steps afresh would take far too long.
//
// So this repeats the order that src/agenda.stet gives, and the two have to change together.
// src/budget.tests and src/model.tests check that each forecast comes true.
import ./agenda { Agenda }
import ./catalog { Catalog }
import ./features { Id }
import ./player { max_summary_size }
import ./prerequisites { Needs }

// `left_out` counts the lessons that don't fit.
pub data Forecast { steps_left: Int, left_out: Int }

pub type Rehearsal {
  catalog: read Catalog,
  asked: Set<Id>,    // The features whose steps are free.
  goals: Set<Id>,    // The lessons that she'd get for their own sake, if they're due.
  leading: Set<Id>,  // The features that are taken in turn, before the rest of the news.

  // These are what's still to come.
  lessons: Needs,
  news: Set<Id>,
  budget: Int,

  steps: Int = 0,
}

pub fn Rehearsal.new(agenda: Agenda, leading: [Id], news: Set<Id>, budget: Int) -> Rehearsal {
  Rehearsal {
    catalog: agenda.guide.catalog,
    asked: agenda.guide.asked,
    goals: Set.of(agenda.goals),
    leading: Set.of(leading),
    lessons: agenda.guide.needs_of(agenda.lessons.keys()),
    news,
    budget,
  }
}

pub fn Rehearsal.forecast(take self) -> Forecast {
  var rehearsal = self, next = 0
  while next < rehearsal.leading.size {
    rehearsal.visit(copy rehearsal.leading.key_at(next))
    next += 1
  }

  // The rest of the news takes a step each, and so do the rewritten lessons that come after it.
  Rehearsal { lessons, news, budget, steps, .. } = rehearsal
  told = min(budget, news.size)
  taught = min(budget - told, lessons.size)
  summaries = (news.size - told).ceil_div(max_summary_size)
  Forecast { steps_left: steps + told + taught + summaries, left_out: lessons.size - taught }
}

// Takes the steps that are for this feature, for as long as she has time for them.
fn Rehearsal.visit(edit self, feature: Id) {
  if not @has_time_for(feature) { return }
  lessons = @catalog.lessons_on(feature)
  for id in lessons {
    if @goals.has(id) and @lessons.has(id) { @work_toward(id, feature) }
  }

  // On what she has asked about, a lesson that's only due as a prerequisite comes now too, and is
  // free, as in `Agenda.early_lesson`. Only the heir of a later merge has such lessons, since
  // asking about a feature itself makes them all goals. They come after its goals, hence the second
  // loop.
  if @asked.has(feature) {
    for id in lessons {
      if @lessons.has(id) { @work_toward(id, feature) }
    }
  }

  // News that no lesson has carried yet goes with the first that's due, or takes a step of its own.
  if not @news.has(feature) or not @has_time_for(feature) { return }
  match lessons.first_where(id => @lessons.has(id)) {
    some(carrier) => @work_toward(carrier, feature)
    none => @take_step(feature, feature)
  }
}

// Takes a lesson after its prerequisites. One that's only there to carry the news of `purpose` is
// put off again if a prerequisite carries it first.
fn Rehearsal.work_toward(edit self, lesson: Id, purpose: Id) {
  var path: List<Id> = [lesson]
  is_only_carrier = not @goals.has(lesson) and not @asked.has(purpose)
  while @has_time_for(purpose) and (not is_only_carrier or @news.has(purpose)) {
    id = path.pop() else return
    if @lessons[id].first_where(needed => @lessons.has(needed)) is some(first) {
      path.extend([id, first])
    } else {
      _ = @lessons.swap_remove(id)
      feature = @catalog.lesson(id).feature
      @take_step(feature, purpose)

      // A prerequisite brings its feature into her tour, with any rewritten lesson that's on it.
      @leading.add(feature)
    }
  }
}

fn Rehearsal.has_time_for(self, purpose: Id) -> Bool { @budget > 0 or @asked.has(purpose) }

fn Rehearsal.take_step(edit self, feature: Id, purpose: Id) {
  @steps += 1
  if not @asked.has(purpose) { @budget -= 1 }
  _ = @news.swap_remove(feature)
}
