// The stored data, and the rules that it follows. Rows are kept in memory, and each change is
// synced to a log on disk before its response is sent.
import server/private_rows { Private }
import server/saved_state { Tx }
import server/store

pub type MachineName = Text where 1 <= it.size <= 255

pub data Machine { name: MachineName }

// Each key begins with the id of the member who owns the fleet. Any module can find, count, save
// and remove a `Private` row, but can only look inside one through access.stet.
pub type State {
  // By owner and machine id.
  pub machines: store.Table<(Text, Text), Private<Machine>> = store.Table(),
}

pub State is store.Tables

pub const database = saved_state.Database<State>.new()

// Deletes a batch of a removed member's rows, and returns whether there may be more.
pub fn State.remove_member(edit self, edit tx: Tx, _member_id: Str) -> Bool {
  State { machines: _ } = self  // A new table won't compile until it's listed here.
  batch = 1_000
  not @machines.remove_range(:under(tx.user_id), batch).is_empty()
}

pub State is saved_state.Stored {
  keeps_members = true

  // This runs after every change, whichever route made it. If a rule is broken, nothing is saved.
  fn rules(before: State, after: State, edit tx: Tx) {
    State { machines } = after  // A new table won't compile until it's listed here.

    own_machines = machines.all_changes(before.machines, ((owner, _), _, row) => {
      owner == tx.user_id and belongs_to(row, owner)
    })

    tx.guard_rule("only its owner changes a machine", own_machines)

    tx.guard_rule(
      "a fleet has at most 2,000 machines",
      machines.count_under(tx.user_id) <= 2_000,
      message: "A fleet can have at most 2,000 machines.",
    )
  }
}

// A row's owner decides who can read it, so it has to be the one in the row's key.
fn belongs_to<T>(row: Private<T>?, owner: Str) -> Bool {
  if row is some(stored) { stored.owner == owner } else { true }
}
