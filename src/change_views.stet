// How a change is sent to a player.
import json { Json }
import ./catalog { Catalog }
import ./changes { Change, Shift }
import ./features { Amount, Feature, Id, Values }

pub type ChangeView = added(Added) | altered(Altered) | merged(Merged) | removed
pub ChangeView is Json { tag = :member("type") }

pub data Added { values: Values }
pub data Altered { renamed_from: Text?, values: Map<Id, ShiftView> }
pub data Merged { into: Id, into_name: Text }

pub data ShiftView { from: Amount?, to: Amount? }
pub ShiftView is Json { writes_null = true }

pub fn view(catalog: Catalog, feature: Feature, change: Change) -> ChangeView {
  claim shows(result, catalog, feature, change)

  match change {
    :added => :added(Added { values: feature.values })
    :altered(alteration) => {
      var values = Map<Id, ShiftView>()
      for value, shift in alteration.values {
        values[value] = ShiftView { from: shift.from, to: shift.to }
      }

      :altered(Altered { renamed_from: alteration.renamed_from, values })
    }
    :merged(into) => :merged(Merged { into, into_name: catalog.today(into).name })
    :removed => :removed
  }
}

// The view says all that the change does, and nothing else.
pub spec fn shows(view: ChangeView, catalog: Catalog, feature: Feature, change: Change) -> Bool {
  match (view, change) {
    (:added(added), :added) => identical(added.values, feature.values)
    (:altered(altered), :altered(alteration)) => altered.renamed_from == alteration.renamed_from
      and every value: Id {
        shows_shift(altered.values.get(value), alteration.values.get(value))
      }
    (:merged(merged), :merged(into)) =>
      merged.into == into and catalog.latest.row(into)?.name == merged.into_name
    (:removed, :removed) => true
    else => false
  }
}

pub spec fn shows_shift(view: ShiftView?, shift: Shift?) -> Bool {
  match (view, shift) {
    (some(shown), some(it)) => shown.from == it.from and shown.to == it.to
    else => view is none and shift is none
  }
}
