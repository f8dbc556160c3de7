// The stored data, and the rules that every change to it has to pass.
import error
import server/saved_state { Tx }
import server/store
import ./access
import ./fleet { Fleet }
import ./machine { Machine, Report }
import ./policy { Policy }

pub const max_machines = 2_000

pub type State { pub machines: store.Table<Text, Machine> = store.Table() }  // by name
pub State is store.Tables

pub fn State.machine(self, name: Str) -> Machine { error.found(@machines.get(name)) }

pub fn State.fleet(self) -> Fleet { @machines.all().to_map() }

pub fn State.hear(edit self, name: Str, report: Report, policy: Policy, now: Moment) {
  serves_outsider = report.working_for.any(peer => peer == name or not @machines.has(peer))
  var machine = @machine(name)
  machine.hear(report, serves_outsider, policy, now)
  @machines.put(name, machine)
}

pub const database = saved_state.Database<State>.new()

pub State is saved_state.Stored {
  keeps_members = true
  keeps_jobs = true

  fn rules(before: State, after: State, edit tx: Tx) {
    // A new table won't compile until it's listed here.
    State { machines } = after

    true_owner = machines.all_new_values(before.machines, it => it.owner, id => id == tx.user_id)
    kept_owner = tx.keeps_rule("a machine belongs to whoever registered it", true_owner)
    proved require kept_owner

    only_owner = machines.all_changes(before.machines, (_, was, now) => {
      earlier = was else return true
      (now is some(later) and later.pinned_until == earlier.pinned_until)
        or access.may_manage(tx, earlier)
    })

    kept_only_owner =
      tx.keeps_rule("only its owner or an admin pins, unpins or removes a machine", only_owner)
    proved require kept_only_owner

    fair_deadline = machines.all_changes(before.machines, (_, was, now) => {
      deadline = now?.deadline() else return true
      if was?.deadline() is some(earlier) { deadline == earlier } else { deadline > tx.now }
    })

    kept_deadline =
      tx.keeps_rule("a warning's deadline is in the future, and never moves", fair_deadline)
    proved require kept_deadline

    tx.guard_rule(
      "there are at most 2,000 machines",
      machines.size() <= max_machines,
      message: "There are too many machines.",
    )
  }
}
