// What a tour's saved answers say that its player knows. Only claims use this.
import ./access { Viewer }
import ./features { Feature, Id }
import ./lessons { Wording }
import ./player { Player, asks_about }
import ./state { State }
import ./tours { Answered, Tour }

// She knows what all of the tour's answered steps told her, and nothing else.
pub spec fn is_of(player: Player, state: State, viewer: Viewer, id: Str, tour: Tour) -> Bool {
  opaque
  player.last_release == tour.last_release
    and player.interests == tour.interests
    and has_replayed(player, state, viewer, id, tour, count(state, viewer, id))
}

pub spec fn count(state: State, viewer: Viewer, id: Str) -> Int {
  state.answers.count_in(:under((viewer.id(), id)))
}

pub spec fn has_replayed(
  player: Player,
  state: State,
  viewer: Viewer,
  id: Str,
  tour: Tour,
  end: Int,
) -> Bool {
  (every lesson: Id {
    player.finished.get(lesson) == last_read(lesson, state, viewer, id, end)
  })
    and every feature: Id {
      identical(player.told.get(feature), last_told(feature, state, viewer, id, end))
    }
    and every feature: Id {
      player.has_waved_away(feature) == had_waved_away(feature, state, viewer, id, tour, end)
    }
}

// The lesson's words in the last step that had it, of those before `end`.
pub spec fn last_read(lesson: Id, state: State, viewer: Viewer, id: Str, end: Int) -> Wording? {
  if end <= 0 { return none }
  if answered_at(state, viewer, id, end - 1) is some(answered)
      and answered.stop.lesson() is some(edition)
      and edition.id == lesson {
    return edition.wording
  }

  last_read(lesson, state, viewer, id, end - 1)
}

// The feature as the last step or summary that had it left it, of those before `end`.
pub spec fn last_told(feature: Id, state: State, viewer: Viewer, id: Str, end: Int) -> Feature? {
  if end <= 0 { return none }
  if answered_at(state, viewer, id, end - 1) is some(answered)
      and answered.stop.tells(feature) is some(told) {
    return told
  }

  last_told(feature, state, viewer, id, end - 1)
}

// Whether she answered `knew_it` on the feature before `end`, and has neither asked for more nor
// come to want it since.
pub spec fn had_waved_away(
  feature: Id,
  state: State,
  viewer: Viewer,
  id: Str,
  tour: Tour,
  end: Int,
) -> Bool {
  if end <= 0 { return false }
  if tour.wanted_after.get(feature) is some(given) and end <= given { return false }
  if answered_at(state, viewer, id, end - 1) is some(answered) {
    match answered.stop {
      :step(step) => if step.sets_pace(answered.answer, feature) {
        return answered.answer is :knew_it
      }
      :summary(summary) => if asks_about(summary, answered.features, feature) { return false }
    }
  }

  had_waved_away(feature, state, viewer, id, tour, end - 1)
}

spec fn answered_at(state: State, viewer: Viewer, id: Str, position: Int) -> Answered? {
  if not 0 <= position <= Int.max_value() { return none }
  viewer.read(try state.answers.row((viewer.id(), id, position)))
}
