// The stored data, and the rules that every change to it follows.
import server/private_rows { Private }
import server/saved_state { Tx }
import server/store
import ./access { Viewer }
import ./catalog { Catalog }
import ./player { Budget }
import ./tours { AnswerIndexes, Answered, Offer, Tour, TourIndexes }

pub type State {
  pub catalog: Catalog = Catalog.new(),

  // By player and id.
  pub tours: store.Table<(Text, Text), Private<Tour>, store.InMemory, TourIndexes> = store.Table(),

  // By player, tour and position. Each tour's are only added to, until it's deleted.
  pub answers: store.Table<(Text, Text, Int), Private<Answered>, store.InMemory, AnswerIndexes> =
    store.Table(),
}

pub State is store.Tables

pub const database = saved_state.Database<State>.new()

// Deletes a removed member's rows. The library calls it as that member.
pub fn State.remove_member(edit self, edit tx: Tx, _member_id: Str) {
  // A new table won't compile until it's listed here.
  State { catalog: _, tours: _, answers: _ } = self
  _ = @answers.remove_range(:under(tx.user_id))
  _ = @tours.remove_range(:under(tx.user_id))
}

pub State is saved_state.Stored {
  keeps_members = true

  // Each rule guards every write. One with a `proved require` is also proved for every route.
  fn rules(before: State, after: State, edit tx: Tx) {
    // A new table won't compile until it's listed here.
    State { catalog, tours: _, answers: _ } = after

    kept_only_designers = tx.keeps_rule(
      "only designers change the catalog",
      is_untouched(before.catalog, catalog) or tx.role >= access.designer_role,
    )
    proved require kept_only_designers

    kept_history =
      tx.keeps_rule("a published release never changes", keeps_history(before.catalog, catalog))
    proved require kept_history

    // This one is only proved, since testing it would read the whole catalog.
    if not tx.skips_proof {
      proved require if before.catalog.is_consistent() { catalog.is_consistent() }
    }

    kept_only_own =
      tx.keeps_rule("a player changes only her own tours", changes_only(tx.user_id, before, after))
    proved require kept_only_own

    kept_answers =
      tx.keeps_rule("an answer lasts just as long as its tour", keeps_answers(before, after))
    proved require kept_answers

    viewer = access.writer_for(tx)
    kept_order = tx.keeps_rule(
      "an answer is to the step on offer, and follows the others",
      answers_follow_offers(viewer, before, after),
    )
    proved require kept_order

    kept_budget = tx.keeps_rule(
      "an answer spends one of her budget, unless it's to a summary or a free step",
      answers_spend_budgets(viewer, before, after),
    )
    proved require kept_budget

    // A proof doesn't know that `tx.new_id()` never repeats.
    tx.guard_rule(
      "an answered step is no longer on offer",
      answers_end_offers(viewer, before, after),
    )

    // A request may break this one, and then gets 409 with the message.
    tx.guard_rule(
      "a player has at most 20 tours",
      after.tours.count_under(tx.user_id) <= tours.max_per_player,
      message: "You have too many tours. Delete one first.",
    )
  }
}

pub proof fn new_catalog_is_consistent() { claim State {}.catalog.is_consistent() }

inline fn is_untouched(before: Catalog, after: Catalog) -> Bool {
  Catalog { releases, versions, latest, heirs, lessons } = after
  releases.all_changes(before.releases, (_, _, _) => false)
    and versions.all_changes(before.versions, (_, _, _) => false)
    and latest.all_changes(before.latest, (_, _, _) => false)
    and heirs.all_changes(before.heirs, (_, _, _) => false)
    and lessons.all_changes(before.lessons, (_, _, _) => false)
}

inline fn keeps_history(before: Catalog, after: Catalog) -> Bool {
  after.releases.all_old_rows(before.releases, _ => false)
    and after.versions.all_changes(
      before.versions,
      ((_, release), _, _) => release > before.latest_release(),
    )
}

inline fn changes_only(user_id: Str, before: State, after: State) -> Bool {
  after.tours.all_changes(before.tours, ((player, _), _, _) => player == user_id)
    and after.tours.all_new_values(before.tours, row => row.owner, id => id == user_id)
    and after.answers.all_changes(before.answers, ((player, _, _), _, _) => player == user_id)
    and after.answers.all_new_values(before.answers, row => row.owner, id => id == user_id)
}

inline fn keeps_answers(before: State, after: State) -> Bool {
  are_kept = after.answers.all_changes(before.answers, ((player, tour, _), was, now) => {
    if after.tours.has((player, tour)) { was is none } else { now is none }
  })

  none_left_behind = after.tours.all_changes(before.tours, (key, _, now) => {
    now is not none or after.answers.count_under(key) == 0
  })

  are_kept and none_left_behind
}

// Only one position follows the others, so a change adds at most one answer to a tour.
inline fn answers_follow_offers(viewer: Viewer, before: State, after: State) -> Bool {
  after.answers.all_changes(before.answers, ((player, tour, position), _, now) => {
    stored = now else return true
    position == before.answers.count_under((player, tour))
      and before.offer(viewer, tour) is some(offer)
      and viewer.read(stored) is some(answered)
      and answered.is_to(offer)
  })
}

inline fn answers_spend_budgets(viewer: Viewer, before: State, after: State) -> Bool {
  after.answers.all_changes(before.answers, ((_, tour, _), _, now) => {
    now is none
      or (before.offer(viewer, tour) is some(offer)
        and offer.leaves(before.budget(viewer, tour), after.budget(viewer, tour)))
  })
}

inline fn answers_end_offers(viewer: Viewer, before: State, after: State) -> Bool {
  after.answers.all_changes(before.answers, ((_, tour, _), _, now) => {
    now is none or after.offer(viewer, tour)?.id != before.offer(viewer, tour)?.id
  })
}

// The step that one of her tours has on offer.
pub fn State.offer(self, viewer: Viewer, tour: Str) -> Offer? {
  (try viewer.read(try @tours.get((viewer.id(), tour)))).offer
}

// What's left of the budget of one of her tours.
pub fn State.budget(self, viewer: Viewer, tour: Str) -> Budget? {
  (try viewer.read(try @tours.get((viewer.id(), tour)))).budget
}
