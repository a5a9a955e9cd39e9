// Shows designers where players give up. It only counts the keys of indexes, so it opens nobody's
// tour, and takes about as long however many tours there are.
import json { Json }
import server/http { Request, Staff }
import server/verbs { Verbs }
import ./player { Answer }
import ./state { database, State }
import ./tours { Place }

pub fn add_routes(edit router: http.Router<Text>) { router.read("GET /report", show) }

type Days = Int where 1 <= it <= 3_650
data Patience is http.Query { idle_days: Days = 7 }

data Report is Json {
  started: Int,
  finished: Int,
  gave_up: Int,
  in_progress: Int,
  steps: List<Row>,
}

// `lesson` is null for the steps that told of a change without a lesson. Both it and `feature` are
// null for the summaries.
data Row {
  feature: Text?,
  lesson: Text?,
  reached: Int,
  got_it: Int,
  knew_it: Int,
  tell_me_more: Int,
  gave_up: Int,
  in_progress: Int,
}

Row is Json { writes_null = true }

fn show(_: Staff<Text>, request: Request, patience: Patience) -> Report {
  cutoff = Clock.now() - 24h * patience.idle_days
  database.read(request, state => report(state, cutoff))
}

// A tour that has waited for an answer since `cutoff` counts as given up.
fn report(state: State, cutoff: Moment) -> Report {
  var rows = List<Row>()
  for id in state.catalog.latest.all().keys() { rows.push(row(state, id, none, cutoff)) }
  for (id, lesson) in state.catalog.lessons.all().to_list() {
    rows.push(row(state, lesson.feature, id, cutoff))
  }

  rows.push(row(state, none, none, cutoff))
  steps = rows.filter(step => step.reached > 0).sorted_by(step => (-step.gave_up, -step.reached))
  Report {
    started: state.tours.size(),
    finished: state.tours.count_by(it => it.status, tours.Status.finished.name),
    gave_up: steps.sum(step => step.gave_up),
    in_progress: steps.sum(step => step.in_progress),
    steps,
  }
}

fn row(state: State, feature: Str?, lesson: Str?, cutoff: Moment) -> Row {
  place = if feature is some(id) { tours.place(id, lesson) } else { tours.summary_place }
  got_it = answer_count(state, place, :got_it)
  knew_it = answer_count(state, place, :knew_it)
  tell_me_more = answer_count(state, place, :tell_me_more)
  in_progress = state.tours.all_by(it => it.waiting).under(place).after((place, cutoff)).count()
  idle = state.tours.all_by(it => it.waiting).under(place).through((place, cutoff)).count()
  gave_up = idle + state.tours.count_by(it => it.quit, place)
  reached = got_it + knew_it + tell_me_more + gave_up + in_progress
  Row { feature, lesson, reached, got_it, knew_it, tell_me_more, gave_up, in_progress }
}

fn answer_count(state: State, place: Place, answer: Answer) -> Int {
  state.answers.count_by(it => it.given, (place, answer.name))
}
