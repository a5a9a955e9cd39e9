// The stored data, and the rules that every change to it follows.
import server/private_rows { Private }
import server/saved_state { Tx }
import server/store
import ./access
import ./catalog { Catalog }
import ./tours { AnswerIndexes, Answered, Tour, TourIndexes }

pub type State {
  pub catalog: Catalog = Catalog.new(),

  // By player and id.
  pub tours: store.Table<(Text, Text), Private<Tour>, store.InMemory, TourIndexes> = store.Table(),

  // By player, tour and position. Each tour's are only added to, until it's deleted.
  pub answers: store.Table<(Text, Text, Int), Private<Answered>, store.InMemory, AnswerIndexes> =
    store.Table(),
}

pub State is store.Tables

pub const database = saved_state.Database<State>.new()

// Deletes a removed member's rows. The library calls it as that member.
pub fn State.remove_member(edit self, edit tx: Tx, _member_id: Str) {
  // A new table won't compile until it's listed here.
  State { catalog: _, tours: _, answers: _ } = self
  _ = @answers.remove_range(:under(tx.user_id))
  _ = @tours.remove_range(:under(tx.user_id))
}

pub State is saved_state.Stored {
  keeps_members = true

  fn rules(before: State, after: State, edit tx: Tx) {
    // A new table won't compile until it's listed here.
    State { catalog, tours: _, answers: _ } = after
    catalog_rules(before.catalog, catalog, edit tx)
    tour_rules(before, after, edit tx)
  }
}

fn catalog_rules(before: Catalog, after: Catalog, edit tx: Tx) {
  Catalog { releases, versions, latest, heirs, lessons } = after

  is_untouched = releases.all_changes(before.releases, (_, _, _) => false)
    and versions.all_changes(before.versions, (_, _, _) => false)
    and latest.all_changes(before.latest, (_, _, _) => false)
    and heirs.all_changes(before.heirs, (_, _, _) => false)
    and lessons.all_changes(before.lessons, (_, _, _) => false)
  tx.guard_rule(
    "only designers change the catalog",
    is_untouched or tx.role >= access.designer_role,
  )

  history_is_fixed = releases.all_old_rows(before.releases, _ => false)
    and versions.all_changes(
      before.versions,
      ((_, release), _, _) => release > before.latest_release(),
    )
  tx.guard_rule("a published release never changes", history_is_fixed)
}

fn tour_rules(before: State, after: State, edit tx: Tx) {
  only_own = after.tours.all_changes(before.tours, ((player, _), _, _) => player == tx.user_id)
    and after.tours.all_new_values(before.tours, row => row.owner, id => id == tx.user_id)
    and after.answers.all_changes(before.answers, ((player, _, _), _, _) => player == tx.user_id)
    and after.answers.all_new_values(before.answers, row => row.owner, id => id == tx.user_id)
  tx.guard_rule("a player changes only her own tours", only_own)

  answers_are_kept = after.answers.all_changes(before.answers, ((player, tour, _), was, now) => {
    if after.tours.has((player, tour)) { was is none } else { now is none }
  })

  none_left_behind = after.tours.all_changes(before.tours, (key, _, now) => {
    now is not none or after.answers.count_under(key) == 0
  })

  tx.guard_rule("an answer lasts just as long as its tour", answers_are_kept and none_left_behind)

  // A request may break this one, and then gets 409 with the message.
  tx.guard_rule(
    "a player has at most 20 tours",
    after.tours.count_under(tx.user_id) <= tours.max_per_player,
    message: "You have too many tours. Delete one first.",
  )
}
