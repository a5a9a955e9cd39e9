// Chooses a player's next step. Nothing is planned ahead and kept: each step is chosen afresh from
// today's catalog, so an update or an answer takes effect at once.
//
// src/guide.stet says which lessons are due, src/agenda.stet says which step comes first, and
// src/soundness.stet has the terms in which the claims say what a step must satisfy.
import ./agenda { Agenda }
import ./catalog { Catalog }
import ./changes
import ./features { Id }
import ./guide { Guide }
import ./player { Budget, Player, Stop }
import ./rehearsal { Forecast, Rehearsal }
import ./soundness { has_asked_about, is_sound_stop, was_asked_for, went_its_way }

// `is_free` is true if she has a budget, and `next` is a step for something that she asked about.
pub data Plan { next: Stop?, is_free: Bool = false, forecast: Forecast }

pub fn plan(catalog: Catalog, player: Player, budget: Budget? = none) -> Plan {
  claim if result.next is some(stop) { is_sound_stop(stop, catalog, player) }
  claim if result.next is some(:step(step)) and step.lesson is some(edition) {
    went_its_way(edition.id, catalog, player)
  }

  // No lesson comes before a prerequisite that she still needs, even one that's withheld.
  claim if result.next is some(:step(step)) and step.lesson is some(edition) {
    every needed in catalog.lesson(edition.id).needs {
      not Guide(catalog, player).is_needed(needed)
    }
  }

  // Whatever her budget, it doesn't end while she's wrong about a feature that she picked or has
  // been told of.
  claim if result.next is none {
    every id: Id {
      if player.interests.owns.has(id) or player.interests.wants.has(id) or player.told.has(id) {
        changes.between(player.knows(catalog, id), catalog.today(id)) is none
      }
    }
  }

  // Once her time is up, she gets only summaries and free steps.
  claim if budget == 0 and result.next is some(:step(_)) { result.is_free }
  claim if result.is_free {
    result.next is some(:step(step)) and was_asked_for(step, catalog, player)
  }

  // No step on what she has asked about, or on its heir, spends her budget.
  claim if budget is not none and result.next is some(:step(step)) {
    result.is_free or not has_asked_about(step.feature, catalog, player)
  }

  // Whatever she has asked about, nothing that she has waved away gets past her budget.
  claim if result.is_free and result.next is some(:step(step)) {
    not player.has_waved_away(step.feature)
  }

  guide = Guide(catalog, player)
  agenda = Agenda(guide)
  match budget {
    none => plan_without_budget(agenda)
    some(left) => plan_with_budget(agenda, left)
  }
}

// She gets the whole agenda, in its own order.
fn plan_without_budget(agenda: Agenda) -> Plan {
  proved require agenda.is_right()
  claim agenda.allows(result.next) and not result.is_free

  Plan {
    next: agenda.first_step(agenda.subjects).map(step => Stop.step(step)),
    forecast: Forecast { steps_left: agenda.lessons.size + agenda.untaught.size, left_out: 0 },
  }
}

// She gets the free steps, then those that she has time for, and then summaries of the other news.
// `Rehearsal.forecast` has to match this.
fn plan_with_budget(agenda: Agenda, budget: Budget) -> Plan {
  proved require agenda.is_right()
  claim agenda.allows(result.next)
  claim match result.next {
    some(:step(step)) => if result.is_free {
      agenda.may_be_free(step)
    } else {
      budget > 0 and not agenda.guide.asked.has(step.feature)
    }
    else => not result.is_free
  }

  leading = agenda.leading()
  order = agenda.order_with_budget(leading)
  news = agenda.with_news(order)
  forecast = Rehearsal(agenda, leading, news, budget).forecast()
  if agenda.first_free_step() is some(step) {
    Plan { next: :step(step), is_free: true, forecast }
  } else if budget > 0 {
    Plan { next: agenda.first_step(order.keys()).map(step => Stop.step(step)), forecast }
  } else {
    Plan { next: agenda.guide.summary(news), forecast }
  }
}
