// How a tour is sent to its player.
import json { Json }
import ./catalog { Catalog }
import ./change_views { ChangeView }
import ./features { Id }
import ./player { Player }
import ./tours { Offer, Status, Tour }

pub data TourView is Json {
  id: Text,
  status: Status,
  last_release: Int,
  owns: List<Id>,
  wants: List<Id>,
  steps_left: Int,
}

pub data LessonView { id: Text, title: Text, body: Text, revised: Bool }
pub data StepView { id: Text, feature: Text, name: Text, change: ChangeView?, lesson: LessonView? }
pub StepView is Json { writes_null = true }

// The reply to each write. `step` is null once she has finished.
pub data Turn { tour: TourView, step: StepView? }
pub Turn is Json { writes_null = true }

pub fn tour_view(
  catalog: Catalog,
  player: Player,
  id: Str,
  tour: Tour,
  steps_left: Int,
) -> TourView {
  TourView {
    id,
    status: tour.status(),
    last_release: tour.last_release,
    owns: current_picks(catalog, player, tour.interests.owns),
    wants: current_picks(catalog, player, tour.interests.wants),
    steps_left,
  }
}

// A new feature that she picked may have gone before the tour got to it. Its heir, if it has one,
// takes its place, so that she can always send these back as her interests.
fn current_picks(catalog: Catalog, player: Player, picks: [Id]) -> List<Id> {
  current = picks.filter_map(id => {
    if player.may_hear_of(catalog, id) { id } else { catalog.heirs.get(id) }
  })

  Set.of(current).keys()
}

// The offer has to have been planned from this catalog, since the lesson's words are read from it.
pub fn step_view(catalog: Catalog, player: Player, offer: Offer) -> StepView {
  step = offer.step
  StepView {
    id: offer.id,
    feature: step.feature,
    name: step.told.name,
    change: step.change.map(change => change_views.view(catalog, step.told, change)),
    lesson: step.lesson.map(edition => {
      lesson = catalog.lesson(edition.id)
      revised = player.finished.has(edition.id)
      LessonView { id: edition.id, title: lesson.title, body: lesson.body, revised }
    }),
  }
}
