// The regular look over all machines, which gives warnings and withdraws them.
import server/http
import server/jobs
import server/saved_state { Tx }
import ./fleet
import ./machine { Phase }
import ./policy { Policy }
import ./state { database, State }

pub fn add_jobs(edit router: http.Router<Text>) {
  router.background(() => {
    period = policy.current().sweep_period()
    jobs.every(
      database,
      "sweep",
      period,
      (state, tx) => sweep(edit state, edit tx, policy.current()),
    )
  })
}

fn sweep(edit state: State, edit tx: Tx, times: Policy) {
  all = state.fleet()
  needed = fleet.needed(all, tx.now)
  for name, machine in all {
    phase = next_phase(machine.phase, needed.has(name), tx.now + times.warning_time)
    if phase != machine.phase { _ = state.machines.update(name, it => it.phase = phase) }
  }
}

table next_phase(phase: Phase, is_needed: Bool, deadline: Moment) -> Phase {
  :awake     | false | _ => :warned(deadline)
  :warned(_) | true  | _ => :awake
  _          | _     | _ => phase
}
