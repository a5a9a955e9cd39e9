// How a change is sent to a player.
import json { Json }
import ./catalog { Catalog }
import ./changes { Change }
import ./features { Amount, Feature, Values }

pub type ChangeView = added(Added) | altered(Altered) | merged(Merged) | removed
pub ChangeView is Json { tag = :member("type") }

pub data Added { values: Values }
pub data Altered { renamed_from: Text?, values: Map<Text, ShiftView> }
pub data Merged { into: Text, into_name: Text }

pub data ShiftView { from: Amount?, to: Amount? }
pub ShiftView is Json { writes_null = true }

pub fn view(catalog: Catalog, feature: Feature, change: Change) -> ChangeView {
  match change {
    :added => :added(Added { values: feature.values })
    :altered(alteration) => {
      var values = Map<Text, ShiftView>()
      for value, shift in alteration.values {
        values[value] = ShiftView { from: shift.from, to: shift.to }
      }

      :altered(Altered { renamed_from: alteration.renamed_from, values })
    }
    :merged(into) => :merged(Merged { into, into_name: catalog.today(into).name })
    :removed => :removed
  }
}
