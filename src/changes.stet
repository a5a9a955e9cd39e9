// Compares a feature as a player last knew it with the feature today. Nothing that happened in
// between comes into it, which is why repeated changes collapse and passing ones vanish.
import ./features { Amount, Feature, Id, Name, Values }

pub type Change = added | altered(Alteration) | merged(into: Id) | removed

// `renamed_from` is none if the name is the same.
pub data Alteration { renamed_from: Name?, values: Map<Id, Shift> }

// None stands for a value that the feature didn't have, or no longer has.
pub data Shift { from: Amount?, to: Amount? }

// Returns none if she has nothing to learn. `known` is none if she has never heard of the feature.
pub fn between(known: Feature?, today: Feature) -> Change? {
  // A feature that she never knew is news only if it's in the game today.
  claim if known is none {
    result == if today.is_live() { some(Change.added) } else { none }
  }

  // One that she knew, and that's still there, is news just if its name or a value differs.
  claim if known is some(was) and was.is_live() and today.is_live() {
    match result {
      none => was.name == today.name
        and every value: Id { was.values.get(value) == today.values.get(value) }
      some(:altered(found)) => are_net_shifts(found.values, was.values, today.values)
        and found.renamed_from == (if was.name == today.name { none } else { some(was.name) })
        and (was.name != today.name or not found.values.is_empty())
      else => false
    }
  }

  // She's told if one that she knew has gone.
  claim if known is some(was) and was.is_live() {
    (today.fate is :removed) == (result is some(:removed))
      and if today.fate is :merged(heir) { result == :merged(heir) }
  }

  // Whatever she knew, the news is true of today.
  claim match result {
    none => true
    some(:added | :altered(_)) => today.is_live()
    some(:merged(heir)) => today.fate == :merged(heir)
    some(:removed) => today.fate is :removed
  }

  before = known else return if today.is_live() { :added } else { none }
  match (before.fate, today.fate) {
    (:live, :live) => alteration(before, today).map(found => Change.altered(found))
    (was, now) if was == now => none
    (_, :live) => :added
    (_, :merged(heir)) => :merged(heir)
    (_, :removed) => :removed
  }
}

// Each value that differs is there, from what she knew to what it is today, and no other is.
spec fn are_net_shifts(
  found: Map<Id, Shift>,
  known: Map<Id, Amount>,
  today: Map<Id, Amount>,
) -> Bool {
  every value: Id {
    match found.get(value) {
      none => known.get(value) == today.get(value)
      some(shift) =>
        shift.from == known.get(value) and shift.to == today.get(value) and shift.from != shift.to
    }
  }
}

fn alteration(known: Feature, today: Feature) -> Alteration? {
  values = shifts(known.values, today.values)
  if known.name != today.name { return Alteration { renamed_from: known.name, values } }
  if values.is_empty() { none } else { Alteration { renamed_from: none, values } }
}

spec fn shift_of(id: Id, known: Map<Id, Amount>, today: Map<Id, Amount>) -> Shift? {
  if known.get(id) == today.get(id) {
    none
  } else {
    Shift { from: known.get(id), to: today.get(id) }
  }
}

fn shifts(known: Values, today: Values) -> Map<Id, Shift> {
  claim are_net_shifts(result, known, today)

  var found = Map<Id, Shift>()
  for value, to in today {
    invariant every id: Id {
      found.get(id)
        == if today.has(id) and not _rest.has(id) { shift_of(id, known, today) } else { none }
    }

    from = known.get(value)
    if from != to { found[value] = Shift { from, to } }
  }

  for value, from in known {
    invariant every id: Id {
      found.get(id)
        == if today.has(id) or not _rest.has(id) { shift_of(id, known, today) } else { none }
    }

    if not today.has(value) { found[value] = Shift { from, to: none } }
  }

  found
}

// Returns what she knows once she has been told. A feature that has left the game keeps the name
// that she knew it by, since any later one came and went.
pub fn once_told(known: Feature?, today: Feature) -> Feature {
  claim result.fate == today.fate
  claim if today.is_live() { identical(result, today) }
  claim if known is some(was) and not today.is_live() {
    result.name == was.name and identical(result.values, was.values)
  }

  if known is some(before) and not today.is_live() {
    Feature { ..before, fate: today.fate }
  } else {
    today
  }
}

// Once she has been told of a change, she isn't told of it again.
pub proof fn nothing_is_told_twice(known: Feature?, today: Feature) {
  claim between(once_told(known, today), today) is none
}
