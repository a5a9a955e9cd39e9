// What a player is told was merged into a feature. It's worked out for each reply and never saved,
// so it has no bearing on which steps she gets.
import ./catalog { Catalog }
import ./features { Id }
import ./player { Player }

pub data Part { feature: Id, name: Text }

// The features that were merged into `heir` since she left and are part of it today, in order of
// id. Each goes by the name that she knew. One that she never knew was either merged before she
// left, or came and went.
pub fn absorbed_by(catalog: Catalog, player: Player, heir: Id) -> List<Part> {
  claim are_parts_of(heir, result, catalog, player)

  catalog.inherited_by(heir).filter_map(feature => {
    known = try player.knows(catalog, feature)
    Part { feature, name: known.name }
  })
}

// The list has just the features that she has heard of and that are part of `heir` today. Each is
// there once, in order of id, under the name that she last knew.
pub spec fn are_parts_of(heir: Id, listed: [Part], catalog: Catalog, player: Player) -> Bool {
  opaque
  (every part in listed {
    catalog.heirs.row(part.feature) == heir
      and player.has_heard_of(catalog, part.feature)
      and player.knows(catalog, part.feature)?.name == part.name
  })
    and (every at, part in listed {
      every earlier in 0..at { listed[earlier].feature < part.feature }
    })
    and every id: Id {
      if catalog.heirs.row(id) == heir and player.has_heard_of(catalog, id) {
        any part in listed { part.feature == id }
      }
    }
}

// She's never told of a feature that came and went, nor that one which is in the game or was
// removed is part of another, nor that anything is part of one that has left.
pub proof fn nothing_listed_misleads(heir: Id, listed: [Part], catalog: Catalog, player: Player) {
  require catalog.is_consistent() and are_parts_of(heir, listed, catalog, player)
  claim every part in listed {
    not player.is_gone_and_unknown(catalog, part.feature)
      and catalog.merged_into(part.feature) is not none
  }

  claim listed.is_empty() or catalog.has_live(heir)
}
