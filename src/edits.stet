// What a release can do to a feature.
import json { Json }
import ./features { Amount, Feature, Id, Name, Values }

pub type Edit = add(Add) | rename(Rename) | rebalance(Rebalance) | merge(Merge) | remove(Remove)
pub Edit is Json { tag = :member("type") }

// This also brings back a feature that was removed or merged.
pub data Add { feature: Id, name: Name, values: Values = Map(), for_everyone: Bool = false }

pub data Rename { feature: Id, name: Name }

// A value that's none is dropped, and one that isn't listed stays as it is.
pub data Rebalance { feature: Id, values: Map<Id, Amount?> }

pub data Merge { feature: Id, into: Id }
pub data Remove { feature: Id }

// `field` is the part of the edit that's at fault.
pub table Refusal   | field: Literal | reason: Literal {
  already_in_game   | "feature"      | "is already in the game"
  not_in_game       | "feature"      | "isn't in the game"
  bad_merge         | "into"         | "must be another feature that's in the game"
  too_many_values   | "values"       | "would give the feature too many values"
  too_many_features | "feature"      | "would be one feature too many"
}

pub fn Edit.feature(self) -> Id {
  match self {
    :add(add) => add.feature
    :rename(rename) => rename.feature
    :rebalance(rebalance) => rebalance.feature
    :merge(merge) => merge.feature
    :remove(remove) => remove.feature
  }
}

pub fn Edit.new_name(self) -> Name? {
  match self {
    :add(add) => add.name
    :rename(rename) => rename.name
    :rebalance(_) | :merge(_) | :remove(_) => none
  }
}

// Returns the feature after this edit. `current` is none if it isn't in the game.
pub fn Edit.applied_to(self, take current: Feature?, is_live: fn(Id) -> Bool) -> Feature {
  match (self, take current) {
    (:add(Add { name, values, for_everyone, .. }), none) => {
      Feature { name, values, for_everyone, fate: :live }
    }
    (:add(_), some(_)) => fail Refusal.already_in_game
    (_, none) => fail Refusal.not_in_game
    (:rename(rename), some(feature)) => Feature { ..feature, name: rename.name }
    (:rebalance(rebalance), some(feature)) => {
      Feature { ..feature, values: rebalance.applied_to(feature.values) }
    }
    (:merge(merge), some(feature)) => {
      // The target is live and so points nowhere, which is why merges never form a cycle.
      if merge.into == merge.feature or not is_live(merge.into) { fail Refusal.bad_merge }
      Feature { ..feature, fate: :merged(merge.into) }
    }
    (:remove(_), some(feature)) => Feature { ..feature, fate: :removed }
  }
}

fn Rebalance.applied_to(self, before: Values) -> Values {
  var after: Map<Id, Amount> = copy before
  for value, amount in @values {
    match amount {
      some(new) => after[value] = new
      none => _ = after.swap_remove(value)
    }
  }

  Values.of(after) else fail Refusal.too_many_values
}
