// The stored data, and the rules that every change to it has to pass.
import server/saved_state { Tx }
import server/store
import ./machine { Machine }

pub const max_machines = 2_000

pub type State { pub machines: store.Table<Text, Machine> = store.Table() }  // by name
pub State is store.Tables

pub const database = saved_state.Database<State>.new()

pub State is saved_state.Stored {
  keeps_members = true

  fn rules(before: State, after: State, edit tx: Tx) {
    // A new table won't compile until it's listed here.
    State { machines } = after

    true_owner = machines.all_new_values(before.machines, it => it.owner, id => id == tx.user_id)
    tx.guard_rule("a machine belongs to whoever registered it", true_owner)

    tx.guard_rule(
      "there are at most 2,000 machines",
      machines.size() <= max_machines,
      message: "There are too many machines.",
    )
  }
}
