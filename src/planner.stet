// Chooses a player's next step. Nothing is planned ahead and kept: each step is chosen afresh from
// today's catalog, so an update or an answer takes effect at once.
import ./catalog { Catalog }
import ./changes { Change }
import ./features { Id }
import ./player { Player, Step }

pub data Plan { next: Step?, steps_left: Size }

pub fn plan(catalog: Catalog, player: Player) -> Plan {
  guide = Guide { catalog, player }

  // Whatever she has been told has to stay true, even if she no longer follows it.
  subjects = guide.followed().union(Set.of(player.told.keys()))
  changed = subjects.keys().filter(id => guide.news(id) is not none)
  Plan { next: changed.first().map(id => guide.step(id)), steps_left: changed.size }
}

type Guide { catalog: read Catalog, player: read Player }

// The features that matter to her, in the order of the tour.
fn Guide.followed(self) -> Set<Id> {
  for_everyone = @catalog.for_everyone().filter(id => @player.may_hear_of(@catalog, id))
  with_heirs(@catalog, for_everyone + @player.interests.owns + @player.interests.wants)
}

// An interest in a feature passes to the one that it was merged into.
fn with_heirs(catalog: Catalog, ids: [Id]) -> Set<Id> {
  var found = Set<Id>()
  for id in ids {
    found.add(id)
    if catalog.heirs.get(id) is some(heir) { found.add(heir) }
  }

  found
}

// What she doesn't yet know about a feature.
fn Guide.news(self, id: Id) -> Change? {
  changes.between(@player.knows(@catalog, id), @catalog.today(id))
}

fn Guide.step(self, id: Id) -> Step {
  told = changes.once_told(@player.knows(@catalog, id), @catalog.today(id))
  Step { feature: id, told, change: @news(id) }
}
