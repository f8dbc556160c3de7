// Giving a machine to a new owner, who is owed the warning that the old one had.
import server/saved_state { Tx }
import ./machine { Machine }
import ./notices { Notice }
import ./policy { Policy }
import ./state { State }
import ./sweep

// Whether just its owner, its deadline and whether its owner knows of its silence may differ.
spec fn is_same_machine(earlier: Machine, later: Machine) -> Bool {
  Machine { owner, phase, is_silence_noticed, .. } = later
  identical(later, Machine { ..earlier, owner, phase, is_silence_noticed })
    and match earlier.phase {
      :warned(_) => phase is :warned(_)
      :stopping(_) => phase is :stopping(_)
      :warned_after_stop(_) => phase is :warned_after_stop(_)
      :awake | :asleep(_) => phase == earlier.phase
    }
}

pub fn hand_over(edit state: State, edit tx: Tx, name: Text, new_owner: Text, times: Policy) {
  claim succeeds == ((old state).machines.row(name) is not none)
  claim identical(state.sleeps, (old state).sleeps)
  claim state.machines.differs_only_at((old state).machines, name)
  claim if (old state).machines.row(name) is some(earlier) {
    state.machines.row(name) is some(later)
      and if earlier.owner == new_owner {
        identical(later, earlier) and notices.queue never called
      } else {
        later.owner == new_owner and is_same_machine(earlier, later)
      }
  }

  // If it's on its way to a shutdown, an email to the new owner is saved in the same change.
  claim if (old state).machines.row(name) is some(earlier)
      and earlier.owner != new_owner
      and earlier.phase is :warned(_) | :stopping(_) | :warned_after_stop(_) {
    sweep.is_queued(new_owner, name)
  }

  var machine = state.machine(name)
  if machine.owner == new_owner { return }

  machine.change_owner(new_owner, tx.now + times.warning_time)
  state.machines.put(name, machine)
  if machine.has_warning() {
    notices.queue(edit tx, Notice { owner: new_owner, reason: :idle, machines: [name] })
  }
}
