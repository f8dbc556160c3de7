// The answer to an agent's report.
import error
import ./fleet { Fleet }
import ./machine { Machine, Report }
import ./names { Host }
import ./peers { has_too_many }
import ./policy { Policy }
import ./shutdown
import ./state { State }

pub type Instruction = stay_awake | save_snapshot | stop

// A cycle stops only when all of its work is saved at the same time, which takes a hold on writes.
pub data Orders { instruction: Instruction, hold_writes: Bool = false }

const carry_on = Orders { instruction: :stay_awake }

fn names_except(state: State, name: Text) -> Set<Text> {
  claim every other: Text {
    result.has(other) == (other != name and state.machines.row(other) is not none)
  }

  var names = Set.of(state.machines.all().keys())
  names.swap_remove(name)
  names
}

spec fn is_linked(all: Fleet, user: Text, helper: Text) -> Bool {
  fleet.depends_on(all, :staying_awake, user, helper)
    and fleet.depends_on(all, :stopping, user, helper)
}

// Records an agent's report, and decides what to tell it. That's decided here and not in a sweep,
// so that it rests on this report, and on everything that the other agents have said so far.
pub fn answer_report(
  edit state: State,
  name: Text,
  report: Report,
  policy: Policy,
  now: Moment,
) -> Orders {
  // A report is refused only for an unknown machine or too many names, and then changes nothing.
  claim if names_except(old state, name) returns others {
    succeeds == ((old state).machines.row(name) is not none and report.is_within_limit(others))
  }

  claim if fails { identical(state, old state) }

  // The fleet that it's judged by is the stored one, with this report and no other change.
  claim state.machines.differs_only_at((old state).machines, name)
  claim if succeeds
      and (old state).machines.row(name) is some(earlier)
      and names_except(old state, name) returns others {
    state.machines.row(name) is some(later)
      and Machine { ..later, phase: :awake }
        == Machine { ..earlier.after_hearing(report, others, policy, now), phase: :awake }
  }

  // Whatever else a report lists, each machine in it is linked to the reporter.
  claim if succeeds and state.fleet() returns after {
    every other: Text {
      if other != name and after.has(other) {
        (if report.connections.any(it => it == other) { is_linked(after, name, other) })
          and (if report.working_for.any(it => it == other) and not after[other].is_asleep() {
            is_linked(after, other, name)
          })
      }
    }
  }

  // A report withdraws a warning only if the machine is needed.
  claim if succeeds and state.fleet() returns after {
    state.machines.row(name)?.deadline() == (old state).machines.row(name)?.deadline()
      or fleet.is_needed(after, name, now)
  }

  // It's told to stop, or to save its work, exactly when its turn has come.
  claim if succeeds and state.fleet() returns after {
    (result.instruction is :stop) == shutdown.may_stop(after, name, now)
  }

  claim if succeeds and state.fleet() returns after {
    (result.instruction is :save_snapshot)
      == (shutdown.is_its_turn(after, name, now) and after.get(name)?.work is some(:unsaved(_)))
  }

  // It holds its writes from when its turn comes until it may stop, and so never while it's needed.
  claim if succeeds and state.fleet() returns after {
    result.hold_writes
      == (shutdown.is_its_turn(after, name, now) and not shutdown.may_stop(after, name, now))
  }

  // Whatever those rules say, a busy machine is left alone, and no unsaved work is lost.
  claim if succeeds and (report.human_activity or report.calculating) {
    result.instruction is :stay_awake and not result.hold_writes
  }

  claim if succeeds and result.instruction is :stop and report.unsaved_work is some(revision) {
    (old state).machines.row(name) is some(earlier) and earlier.work == :in_snapshot(revision)
  }

  // These two are steps toward `State.rules`, whose proof goes by the phase that's saved.
  claim if succeeds { (result.instruction is :stop) == state.is_stopping(name) }
  claim if succeeds and state.machines.row(name) is some(later) {
    later.warning_led_to_stop()
      == (result.instruction is :stop
        or ((old state).machines.row(name)?.warning_led_to_stop() == true and later.has_warning()))
  }

  var machine = state.machine(name)
  others = names_except(state, name)
  check_limit("connections", report.connections, others)
  check_limit("working_for", report.working_for, others)

  state.end_sleep(name, machine, now)
  machine.hear(report, others, policy, now)
  state.machines.put(name, machine)

  // Most reports end here, without reading the other machines.
  deadline = machine.deadline() else return carry_on
  if now < deadline { return carry_on }

  all = state.fleet()
  match shutdown.verdict(all, name, now) {
    :not_due | :not_its_turn => carry_on
    :save_snapshot => Orders { instruction: :save_snapshot, hold_writes: true }
    :wait_for_snapshots => Orders { instruction: :stay_awake, hold_writes: true }
    :needed => {
      state.machines.put(name, Machine { ..machine, phase: :awake })
      carry_on
    }
    :stop => {
      state.machines.put(name, Machine { ..machine, phase: :stopping(deadline) })

      // The order changes nobody's dependencies, so the verdict still holds.
      prove if state.fleet() returns after { shutdown.may_stop(after, name, now) } by {
        if state.fleet() returns ordered { fleet.same_dependencies_rely_alike(all, ordered) }
      }

      Orders { instruction: :stop }
    }
  }
}

fn check_limit(field: Str, hosts: [Host], others: Set<Text>) {
  if has_too_many(hosts, others) {
    fail error.with_field(
      error.bad_request("must name at most 256 other registered machines"),
      field,
    )
  }
}
