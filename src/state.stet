// The stored data, and the rules that it follows. Rows are kept in memory, and each change is
// synced to a log on disk before its response is sent.
import server/saved_state { Tx }
import server/store
import ./access
import ./catalog { Description }
import ./yard { Yard }

// The service has one yard, which is stored under this key once a manager has described it.
pub const the_yard = "yard"

pub type State {
  pub yards: store.Table<Text, Yard> = store.Table(),
  pub catalog: store.Table<Text, Description> = store.Table(),
}

pub State is store.Tables

pub const database = saved_state.Database<State>.new()

// Deletes a removed member's rows. The library calls it as that member.
pub fn State.remove_member(edit self, edit _tx: Tx, _member_id: Str) {
  State { yards: _, catalog: _ } = self  // A new table won't compile until it's listed here.
}

pub State is saved_state.Stored {
  keeps_members = true

  // This runs after every change, whichever route made it. If a rule is broken, nothing is saved.
  fn rules(before: State, after: State, edit tx: Tx) {
    State { yards, catalog } = after  // A new table won't compile until it's listed here.

    is_manager = tx.role >= access.manager_role
    tx.guard_rule(
      "only a manager describes the yard",
      is_manager or yards.all_changes(before.yards, (_, was, now) => was?.layout == now?.layout),
    )

    tx.guard_rule(
      "only a manager changes the catalog",
      is_manager or catalog.all_changes(before.catalog, (_, was, now) => was == now),
    )

    is_attendant = tx.role >= access.attendant_role
    tx.guard_rule(
      "only staff close and reopen containers",
      is_attendant or yards.all_changes(before.yards, (_, was, now) => was?.closed == now?.closed),
    )
  }
}
