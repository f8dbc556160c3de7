// The stored data, and the rules that every change to it has to pass.
import error
import server/saved_state { Tx }
import server/store
import ./access
import ./fleet { Fleet }
import ./machine { Machine, Report }
import ./policy { Policy }
import ./shutdown

pub const max_machines = 2_000

pub type State { pub machines: store.Table<Text, Machine> = store.Table() }  // by name
pub State is store.Tables

pub fn State.machine(self, name: Str) -> Machine { error.found(@machines.get(name)) }

pub fn State.fleet(self) -> Fleet {
  claim every name: Text { identical(result.get(name), @machines.row(name)) }

  @machines.all().to_map()
}

pub type Instruction = stay_awake | save_snapshot | stop

// Records an agent's report, and decides what to tell it. That's decided here and not in a sweep,
// so that it rests on this report, and on everything that the other agents have said so far.
pub fn State.answer_report(
  edit self,
  name: Text,
  report: Report,
  policy: Policy,
  now: Moment,
) -> Instruction {
  claim if succeeds and result is :stop { not report.human_activity and not report.calculating }
  claim if succeeds and result is :stop and report.unsaved_work is some(revision) {
    (old self).machines.row(name) is some(earlier) and earlier.work == :in_snapshot(revision)
  }

  var machine = @machine(name)
  serves_outsider = report.working_for.any(peer => peer == name or not @machines.has(peer))
  machine.hear(report, serves_outsider, policy, now)
  @machines.put(name, machine)

  // Most reports end here, without reading the other machines.
  :warned(deadline) = machine.phase else return :stay_awake
  if now < deadline { return :stay_awake }

  match shutdown.verdict(@fleet(), name, now) {
    :not_due | :not_its_turn => :stay_awake
    :save_snapshot => :save_snapshot
    :needed => {
      @machines.put(name, Machine { ..machine, phase: :awake })
      :stay_awake
    }
    :stop => {
      @machines.put(name, Machine { ..machine, phase: :stopping(deadline) })
      :stop
    }
  }
}

pub fn State.mark_stopped(edit self, name: Str) {
  var machine = @machine(name)
  machine.fall_asleep()
  @machines.put(name, machine)
}

pub const database = saved_state.Database<State>.new()

pub State is saved_state.Stored {
  keeps_members = true
  keeps_jobs = true

  fn rules(before: State, after: State, edit tx: Tx) {
    // A new table won't compile until it's listed here.
    State { machines } = after

    true_owner = machines.all_new_values(before.machines, it => it.owner, id => id == tx.user_id)
    kept_owner = tx.keeps_rule("a machine belongs to whoever registered it", true_owner)
    proved require kept_owner

    only_owner = machines.all_changes(before.machines, (_, was, now) => {
      earlier = was else return true
      (now is some(later) and later.pinned_until == earlier.pinned_until)
        or access.may_manage(tx, earlier)
    })

    kept_only_owner =
      tx.keeps_rule("only its owner or an admin pins, unpins or removes a machine", only_owner)
    proved require kept_only_owner

    fair_deadline = machines.all_changes(before.machines, (_, was, now) => {
      deadline = now?.deadline() else return true
      if was?.deadline() is some(earlier) { deadline == earlier } else { deadline > tx.now }
    })

    kept_deadline =
      tx.keeps_rule("a warning's deadline is in the future, and never moves", fair_deadline)
    proved require kept_deadline

    safe_to_stop = machines.all_changes(before.machines, (_, was, now) => {
      if was?.phase is some(:stopping(_)) { return true }
      later = now else return true
      later.phase is not :stopping(_)
        or (was is some(earlier)
          and earlier.is_due(tx.now)
          and not later.is_in_use(tx.now)
          and later.work is not :unsaved(_))
    })

    kept_safe_to_stop =
      tx.keeps_rule("a machine is told to stop only when it's due, idle and saved", safe_to_stop)
    proved require kept_safe_to_stop

    tx.guard_rule(
      "there are at most 2,000 machines",
      machines.size() <= max_machines,
      message: "There are too many machines.",
    )
  }
}
