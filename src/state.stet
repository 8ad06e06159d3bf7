// The stored data, and the rules that every change to it has to pass.
import server/saved_state { Tx }
import server/store
import ./agenda { Item }
import ./roll { Councilor, max_seats }

// The clerk's rank in server/members. Councilors have rank 0.
pub const clerk_role = 1

pub type State {
  pub councilors: store.Table<Text, Councilor> = store.Table(),  // by member id
  pub items: store.Table<Text, Item> = store.Table(),
}

pub State is store.Tables

pub const database = saved_state.Database<State>.new()

pub State is saved_state.Stored {
  keeps_members = true

  fn rules(before: State, after: State, edit tx: Tx) {
    // A new table won't compile until it's listed here.
    State { councilors, items } = after

    is_clerk = tx.role >= clerk_role
    clerk_sets_agenda = is_clerk or items.all_changes(before.items, (_, _, _) => false)
    tx.guard_rule("only the clerk sets the agenda", clerk_sets_agenda)

    clerk_keeps_roll = councilors.all_changes(before.councilors, (id, earlier, later) => {
      is_joining = id == tx.user_id and earlier?.standing == :invited and later?.standing == :joined
      later is not none and (is_clerk or is_joining)
    })

    tx.guard_rule("only the clerk changes the roll, and nobody is erased", clerk_keeps_roll)
    tx.guard_rule(
      "the seats are limited",
      councilors.size() <= max_seats,
      message: "The council is full.",
    )
  }
}
