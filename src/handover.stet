// Giving a machine to a new owner, who is owed the warning that the old one had.
import server/saved_state { Tx }
import ./notices { Notice }
import ./policy { Policy }
import ./state { State }

pub fn hand_over(edit state: State, edit tx: Tx, name: Text, new_owner: Text, times: Policy) {
  var machine = state.machine(name)
  if machine.owner == new_owner { return }

  machine.change_owner(new_owner, tx.now + times.warning_time)
  state.machines.put(name, machine)
  if machine.deadline() is not none {
    notices.queue(edit tx, Notice { owner: new_owner, reason: :idle, machines: [name] })
  }
}
