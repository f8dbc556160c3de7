// The regular look over all machines, which gives warnings and withdraws them.
import server/http
import server/jobs
import server/saved_state { Tx }
import ./fleet
import ./machine { Machine, Phase }
import ./notices { Notice, Reason }
import ./policy { Policy }
import ./state { database, State }

pub fn add_jobs(edit router: http.Router<Text>) {
  router.background(() => {
    period = policy.current().sweep_period()
    jobs.every(
      database,
      "sweep",
      period,
      (state, tx) => sweep(edit state, edit tx, policy.current()),
    )
  })
}

// Whether `later` is `earlier`, with a warning if it's awake and isn't needed, and without one if
// it's needed and isn't stopping.
spec fn is_swept(earlier: Machine?, later: Machine?, is_needed: Bool, deadline: Moment) -> Bool {
  was = earlier else return later is none
  now = later else return false
  identical(now, Machine { ..was, phase: now.phase, is_silence_noticed: now.is_silence_noticed })
    and match was.phase {
      :awake => now.phase == if is_needed { :awake } else { :warned(deadline) }
      :warned(_) | :warned_after_stop(_) => now.phase == if is_needed { :awake } else { was.phase }
      :stopping(_) | :asleep(_) => now.phase == was.phase
    }
}

pub spec fn is_queued(owner: Text, name: Text) -> Bool {
  any notices.queue(_, notice) returned _ {
    notice.owner == owner and notice.reason is :idle and notice.machines.has(name)
  }
}

fn sweep(edit state: State, edit tx: Tx, times: Policy) {
  claim if (old state).fleet() returns all and fleet.needed(all, tx.now) returns needed {
    every name: Text {
      is_swept(
        all.get(name),
        state.machines.row(name),
        needed.has(name),
        tx.now + times.warning_time,
      )
    }
  }

  // Each new warning is in an email to the machine's owner, which is saved in the same change.
  claim every name: Text {
    if (old state).machines.row(name) is some(was)
        and was.phase is :awake
        and state.machines.row(name)?.phase is some(:warned(_)) {
      is_queued(was.owner, name)
    }
  }

  all = state.fleet()
  needed = fleet.needed(all, tx.now)
  var to_tell = Map<(Text, Reason), List<Text>>()  // machines, by their owner
  for name, machine in all {
    invariant every other: Text {
      if _rest.has(other) {
        identical(state.machines.row(other), all.get(other))
      } else {
        is_swept(
          all.get(other),
          state.machines.row(other),
          needed.has(other),
          tx.now + times.warning_time,
        )
      }
    }

    invariant every other: Text {
      if not _rest.has(other)
          and all.get(other) is some(was)
          and was.phase is :awake
          and not needed.has(other) {
        to_tell.get((was.owner, :idle)) is some(names) and names.has(other)
      }
    }

    phase = next_phase(machine, needed.has(name), tx.now + times.warning_time)
    if phase != machine.phase {
      _ = state.machines.update(name, it => it.phase = phase)
      if phase is :warned(_) { to_tell.get_or_insert((machine.owner, :idle), []).push(name) }
    }

    if machine.is_silent(tx.now) and not machine.is_silence_noticed {
      _ = state.machines.update(name, it => it.is_silence_noticed = true)
      to_tell.get_or_insert((machine.owner, :silent), []).push(name)
    }
  }

  for (owner, reason), machines in to_tell {
    invariant every person: Text, name: Text {
      if to_tell.get((person, :idle)) is some(names)
          and names.has(name)
          and not _rest.has((person, :idle)) {
        is_queued(person, name)
      }
    }

    notices.queue(edit tx, Notice { owner, reason, machines })
  }
}

// A machine that's stopping keeps its warning until it reports, since it may be obeying the order.
fn next_phase(machine: Machine, is_needed: Bool, deadline: Moment) -> Phase {
  if machine.phase is :awake and not is_needed { return :warned(deadline) }
  if is_needed and machine.has_warning() and not machine.is_stopping() { return :awake }
  machine.phase
}
