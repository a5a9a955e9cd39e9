// Compares a feature as a player last knew it with the feature today. Nothing that happened in
// between comes into it, which is why repeated changes collapse and passing ones vanish.
import ./features { Amount, Feature, Id, Name, Values }

pub type Change = added | altered(Alteration) | merged(into: Id) | removed

// `renamed_from` is none if the name is the same.
pub data Alteration { renamed_from: Name?, values: Map<Id, Shift> }

// None stands for a value that the feature didn't have, or no longer has.
pub data Shift { from: Amount?, to: Amount? }

// Returns none if she has nothing to learn. `known` is none if she has never heard of the feature.
pub fn between(known: Feature?, today: Feature) -> Change? {
  before = known else return if today.is_live() { :added } else { none }
  match (before.fate, today.fate) {
    (:live, :live) => alteration(before, today).map(found => Change.altered(found))
    (was, now) if was == now => none
    (_, :live) => :added
    (_, :merged(heir)) => :merged(heir)
    (_, :removed) => :removed
  }
}

fn alteration(known: Feature, today: Feature) -> Alteration? {
  values = shifts(known.values, today.values)
  if known.name != today.name { return Alteration { renamed_from: known.name, values } }
  if values.is_empty() { none } else { Alteration { renamed_from: none, values } }
}

fn shifts(known: Values, today: Values) -> Map<Id, Shift> {
  var found = Map<Id, Shift>()
  for value, to in today {
    if known.get(value) != to { found[value] = Shift { from: known.get(value), to } }
  }

  for value, from in known {
    if not today.has(value) { found[value] = Shift { from, to: none } }
  }

  found
}

// Returns what she knows once she has been told. A feature that has left the game keeps the name
// that she knew it by, since any later one came and went.
pub fn once_told(known: Feature?, today: Feature) -> Feature {
  if known is some(before) and not today.is_live() {
    Feature { ..before, fate: today.fate }
  } else {
    today
  }
}
