// How much a player wants to be taught about each feature, and the order in which her tour takes
// those that she has asked more about.
import ./features { Id }

pub type Pace =
  | waved_away  // Her `knew_it` stands, so she gets no more lessons on it.
  | usual
  | deep  // She has asked for more, so she gets every lesson that applies.

// The lowest `place` comes first.
data Setting { pace: Pace, place: Int }

pub type Paces { settings: Map<Id, Setting> = Map(), front: Int = 0 }

pub fn Paces.new() -> Paces { Paces {} }

pub fn Paces.get(self, feature: Id) -> Pace { @settings.get(feature)?.pace else :usual }

// Those that have never had a pace set go to the front, in the order given. The others keep their
// places, even one that got its place by being waved away.
pub fn Paces.set_keeping_places(edit self, features: [Id], pace: Pace) {
  claim every id: Id {
    @get(id) == if features.has(id) { pace } else { (old self).get(id) }
  }

  @front -= features.size
  for at, feature in features {
    place = @settings.get(feature)?.place else (@front + at)
    @settings[feature] = Setting { pace, place }
  }
}

// All of them go to the front, in the order given.
pub fn Paces.set_at_front(edit self, features: [Id], pace: Pace) {
  claim every id: Id {
    @get(id) == if features.has(id) { pace } else { (old self).get(id) }
  }

  for feature in features { _ = @settings.swap_remove(feature) }
  @set_keeping_places(features, pace)
}

// The features that she has asked more about, from the front.
pub fn Paces.deep_features(self) -> List<Id> {
  claim every id: Id { result.has(id) == (@get(id) is :deep) }

  deep = @settings.entry_list().filter(entry => entry.value.pace is :deep)
  deep.sorted_by(entry => entry.value.place).map(entry => entry.key)
}
