// What a step must satisfy before it's sent. Only claims use these terms, and they're kept apart
// from the code that they check, so that one slip can't change both.
import ./catalog { Catalog }
import ./changes
import ./features { Id }
import ./player { Player, Step, Stop }

// A summary has nothing but news, and has no feature twice.
pub spec fn is_sound_stop(stop: Stop, catalog: Catalog, player: Player) -> Bool {
  match stop {
    :step(step) => is_sound_step(step, catalog, player)
    :summary(summary) => every at, step in summary {
      is_sound_step(step, catalog, player)
        and step.change is not none
        and step.lesson is none
        and every earlier in 0..at { summary[earlier].feature != step.feature }
    }
  }
}

pub spec fn is_sound_step(step: Step, catalog: Catalog, player: Player) -> Bool {
  is_true_and_new(step, catalog, player)
    and if catalog.is_consistent() { names_nothing_that_came_and_went(step, catalog, player) }
}

// What every step owes its player. It names nothing that came and went, its news starts from what
// she last knew, and its lesson isn't one that she has finished in the same words.
pub spec fn is_true_and_new(step: Step, catalog: Catalog, player: Player) -> Bool {
  (known, today) = (player.knows(catalog, step.feature), catalog.today(step.feature))
  (today.is_live() or known is not none)
    and identical(step.change, changes.between(known, today))
    and identical(step.told, changes.once_told(known, today))
    and if step.lesson is some(edition) {
      lesson = catalog.lesson(edition.id)
      lesson.feature == step.feature
        and not lesson.is_retired
        and edition.wording == lesson.wording()
        and player.finished.get(edition.id) != edition.wording
        and every other in lesson.mentions { not player.came_and_went(catalog, other) }
    }
}

// Its feature is in the game or is one that she has heard of, its lesson mentions none that came
// and went, and a merge leads into today's game. This reads the tables itself, so that it shares no
// lookup with the code.
pub spec fn names_nothing_that_came_and_went(step: Step, catalog: Catalog, player: Player) -> Bool {
  opaque
  not player.is_gone_and_unknown(catalog, step.feature)
    and (if step.change is some(:merged(heir)) { catalog.has_live(heir) })
    and if step.lesson is some(edition) { is_safe_lesson(edition.id, catalog, player) }
}

pub spec fn is_safe_lesson(id: Id, catalog: Catalog, player: Player) -> Bool {
  catalog.lessons.row(id) is some(lesson)
    and not player.is_gone_and_unknown(catalog, lesson.feature)
    and (if lesson.topic is :merged(merged) { catalog.has_live(merged.into) })
    and every other in lesson.mentions { not player.came_and_went(catalog, other) }
}

pub spec fn was_asked_for(step: Step, catalog: Catalog, player: Player) -> Bool {
  any feature: Id {
    has_asked_about(feature, catalog, player) and is_for(step, feature, catalog)
  }
}

// She has asked more about the feature, or about one that's part of it today, and no `knew_it` on
// it stands.
pub spec fn has_asked_about(id: Id, catalog: Catalog, player: Player) -> Bool {
  opaque
  if player.has_waved_away(id) { return false }
  player.pace(id) is :deep or any other: Id {
    player.pace(other) is :deep and catalog.heirs.row(other) == id
  }
}

// The step is the feature's news, one of its lessons, or a prerequisite of one of those.
pub spec fn is_for(step: Step, feature: Id, catalog: Catalog) -> Bool {
  edition = step.lesson else return step.feature == feature
  any goal in catalog.lessons_on(feature) { rests_on(goal, edition.id, catalog) }
}

// An `any` over a plain Int only covers 64 bits.
pub spec data Chain { links: Int }

pub spec fn rests_on(goal: Id, id: Id, catalog: Catalog) -> Bool {
  any chain: Chain { leads_to(goal, id, chain.links, catalog) }
}

// Following this many prerequisites from `goal` can lead to the lesson.
pub spec fn leads_to(goal: Id, id: Id, links: Int, catalog: Catalog) -> Bool {
  if links <= 0 { return id == goal }
  any above: Id {
    leads_to(goal, above, links - 1, catalog)
      and catalog.lessons.row(above) is some(lesson)
      and lesson.needs.has(id)
  }
}

// If the lesson is about a rise, its value is higher than when she left, and if a fall, lower.
pub spec fn went_its_way(id: Id, catalog: Catalog, player: Player) -> Bool {
  catalog.lessons.row(id) is some(lesson)
    and if lesson.topic is :rebalanced(topic) and topic.direction is some(direction) {
      catalog.feature_at(lesson.feature, player.last_release) is some(then)
        and catalog.latest.row(lesson.feature) is some(now)
        and then.values.get(topic.value) is some(from)
        and now.values.get(topic.value) is some(to)
        and if direction is :up { to.number > from.number } else { to.number < from.number }
    }
}

// The lesson teaches the basics of a feature that's new since she left. She has neither had it nor
// waved it away, and it isn't retired.
pub spec fn lacks_basics(id: Id, catalog: Catalog, player: Player) -> Bool {
  catalog.lessons.row(id) is some(lesson)
    and lesson.topic is :basics
    and catalog.has_live(lesson.feature)
    and not catalog.had_live(lesson.feature, player.last_release)
    and not player.finished.has(id)
    and not player.has_waved_away(lesson.feature)
    and not lesson.is_retired
}
