// How a tour is sent to its player.
import json { Json }
import ./catalog { Catalog }
import ./change_views { ChangeView }
import ./features { Id }
import ./parts { Part }
import ./player { Player, Step, Stop }
import ./rehearsal { Forecast }
import ./soundness
import ./tours { Offer, Status, Tour }

pub data TourView {
  id: Text,
  status: Status,
  last_release: Int,
  owns: List<Id>,
  wants: List<Id>,
  steps_left: Int,
  budget: Int?,
  left_out: Int,
}

pub TourView is Json { writes_null = true }

pub data LessonView { id: Id, title: Text, body: Text, revised: Bool }
pub data NewsView { feature: Id, name: Text, change: ChangeView }

// A summary has only `id` and `summary`, and any other step has no `summary`.
pub data StepView {
  id: Text,
  feature: Id? = none,
  name: Text? = none,
  change: ChangeView? = none,
  lesson: LessonView? = none,
  absorbed: List<Part>? = none,
  summary: List<NewsView>? = none,
}

pub StepView is Json { writes_null = true }

// The reply to each write. `step` is null once she has finished.
pub data Turn { tour: TourView, step: StepView? }
pub Turn is Json { writes_null = true }

pub fn tour_view(
  catalog: Catalog,
  player: Player,
  id: Str,
  tour: Tour,
  forecast: Forecast,
) -> TourView {
  claim if catalog.is_consistent() { has_only_known_picks(result, catalog, player) }

  TourView {
    id,
    status: tour.status(),
    last_release: tour.last_release,
    owns: player.current_picks(catalog, tour.interests.owns),
    wants: player.current_picks(catalog, tour.interests.wants),
    steps_left: forecast.steps_left,
    budget: tour.budget,
    left_out: forecast.left_out,
  }
}

pub spec fn has_only_known_picks(view: TourView, catalog: Catalog, player: Player) -> Bool {
  opaque
  (every id in view.owns { not player.is_gone_and_unknown(catalog, id) })
    and every id in view.wants { not player.is_gone_and_unknown(catalog, id) }
}

pub fn step_view(catalog: Catalog, player: Player, offer: Offer) -> StepView {
  // So no route can send a step that was planned before an update, or for someone else.
  proved require soundness.is_sound_stop(offer.stop, catalog, player)
  claim result.id == offer.id and shows(result, offer.stop, catalog)
  claim lists_parts(result, catalog, player)

  match offer.stop {
    :step(step) => StepView {
      id: offer.id,
      feature: step.feature,
      name: step.told.name,
      change: step.change.map(change => change_views.view(catalog, step.told, change)),
      lesson: step.lesson.map(edition => {
        lesson = catalog.lesson(edition.id)
        revised = player.finished.has(edition.id)
        LessonView { id: edition.id, title: lesson.title, body: lesson.body, revised }
      }),
      absorbed: parts.absorbed_by(catalog, player, step.feature),
    }
    :summary(summary) => StepView {
      id: offer.id,
      summary: summary.map(step => news_view(catalog, step)),
    }
  }
}

fn news_view(catalog: Catalog, step: Step) -> NewsView {
  claim shows_news(result, step, catalog)

  change = step.change else panic("a summary has nothing but news")
  NewsView {
    feature: step.feature,
    name: step.told.name,
    change: change_views.view(catalog, step.told, change),
  }
}

// What she's sent is the stop, so what's saved with her answer is what she read.
pub spec fn shows(view: StepView, stop: Stop, catalog: Catalog) -> Bool {
  opaque
  match stop {
    :step(step) => view.summary is none and shows_step(view, step, catalog)
    :summary(summary) => view.feature is none
      and view.name is none
      and view.change is none
      and view.lesson is none
      and view.summary is some(shown)
      and shown.size == summary.size
      and every at, step in summary { shows_news(shown[at], step, catalog) }
  }
}

// A step lists what was merged into its feature, and a summary has no list.
pub spec fn lists_parts(view: StepView, catalog: Catalog, player: Player) -> Bool {
  opaque
  feature = view.feature else return view.absorbed is none
  view.absorbed is some(listed) and parts.are_parts_of(feature, listed, catalog, player)
}

spec fn shows_news(view: NewsView, step: Step, catalog: Catalog) -> Bool {
  view.feature == step.feature
    and view.name == step.told.name
    and step.change is some(change)
    and change_views.shows(view.change, catalog, step.told, change)
}

spec fn shows_step(view: StepView, step: Step, catalog: Catalog) -> Bool {
  view.feature == step.feature
    and view.name == step.told.name
    and match (view.change, step.change) {
      (some(shown), some(change)) => change_views.shows(shown, catalog, step.told, change)
      else => view.change is none and step.change is none
    }
    and match (view.lesson, step.lesson) {
      (some(shown), some(edition)) => shown.id == edition.id
        and catalog.lessons.row(edition.id) is some(lesson)
        and shown.title == lesson.title
        and shown.body == lesson.body
      else => view.lesson is none and step.lesson is none
    }
}
