// The stored data, and the rules that every change to it follows.
import server/saved_state { Tx }
import server/store
import ./access
import ./catalog { Catalog }

pub type State { pub catalog: Catalog = Catalog.new() }
pub State is store.Tables

pub const database = saved_state.Database<State>.new()

// Deletes a removed member's rows. The library calls it as that member.
pub fn State.remove_member(edit self, edit _tx: Tx, _member_id: Str) {
  State { catalog: _ } = self  // A new table won't compile until it's listed here.
}

pub State is saved_state.Stored {
  keeps_members = true

  fn rules(before: State, after: State, edit tx: Tx) {
    State { catalog } = after  // A new table won't compile until it's listed here.
    catalog_rules(before.catalog, catalog, edit tx)
  }
}

fn catalog_rules(before: Catalog, after: Catalog, edit tx: Tx) {
  Catalog { releases, versions, latest, heirs, lessons } = after

  is_untouched = releases.all_changes(before.releases, (_, _, _) => false)
    and versions.all_changes(before.versions, (_, _, _) => false)
    and latest.all_changes(before.latest, (_, _, _) => false)
    and heirs.all_changes(before.heirs, (_, _, _) => false)
    and lessons.all_changes(before.lessons, (_, _, _) => false)
  tx.guard_rule(
    "only designers change the catalog",
    is_untouched or tx.role >= access.designer_role,
  )

  history_is_fixed = releases.all_old_rows(before.releases, _ => false)
    and versions.all_changes(
      before.versions,
      ((_, release), _, _) => release > before.latest_release(),
    )
  tx.guard_rule("a published release never changes", history_is_fixed)
}
