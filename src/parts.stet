// What a player is told was merged into a feature. It's worked out for each reply and never saved,
// so it has no bearing on which steps she gets.
import ./catalog { Catalog }
import ./features { Id }
import ./player { Player }

pub data Part { feature: Id, name: Text }

// The features that were merged into `heir` since she left and are part of it today, in order of
// id. Each goes by the name that she knew. One that she never knew was either merged before she
// left, or came and went.
pub fn absorbed_by(catalog: Catalog, player: Player, heir: Id) -> List<Part> {
  catalog.inherited_by(heir).filter_map(feature => {
    known = try player.knows(catalog, feature)
    Part { feature, name: known.name }
  })
}
