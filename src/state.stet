// The stored data, and the rules that every change to it has to pass.
import server/saved_state { Tx }
import server/store
import ./agenda { Item }

// The clerk's rank in server/members. Councilors have rank 0.
pub const clerk_role = 1

pub type State { pub items: store.Table<Text, Item> = store.Table() }
pub State is store.Tables

pub const database = saved_state.Database<State>.new()

pub State is saved_state.Stored {
  keeps_members = true

  fn rules(before: State, after: State, edit tx: Tx) {
    // A new table won't compile until it's listed here.
    State { items } = after

    is_clerk = tx.role >= clerk_role
    clerk_sets_agenda = is_clerk or items.all_changes(before.items, (_, _, _) => false)
    tx.guard_rule("only the clerk sets the agenda", clerk_sets_agenda)
  }
}
