// The stored data, and the list of rules that every change to it has to pass.
import error
import server/saved_state { Tx }
import server/store
import ./fleet { Fleet }
import ./machine { Machine, max_needs }
import ./sleeps { EndedSleep, SleepIndexes }
import ./state_rules

const max_machines = 2_000

pub type State {
  pub machines: store.Table<Text, Machine> = store.Table(),  // by name
  // The sleeps that have ended, by their end and their machine's name. They outlast the machine.
  pub sleeps: store.Table<(Moment, Text), EndedSleep, store.InMemory, SleepIndexes> = store.Table(),
}

pub State is store.Tables

pub fn State.machine(self, name: Str) -> Machine { error.found(@machines.get(name)) }

pub fn State.fleet(self) -> Fleet {
  claim every name: Text { identical(result.get(name), @machines.row(name)) }

  @machines.all().to_map()
}

pub spec fn State.is_stopping(self, name: Text) -> Bool {
  @machines.row(name)?.phase is some(:stopping(_))
}

pub fn State.mark_stopped(edit self, name: Str, now: Moment) {
  var machine = @machine(name)
  machine.fall_asleep(now)
  @machines.put(name, machine)
}

pub fn State.set_needs(edit self, name: Text, listed: [Text]) {
  claim if Set.of(listed) returns different {
    succeeds
      == ((old self).machines.row(name) is not none
        and different.size <= 32
        and every need in listed { need != name and (old self).machines.row(need) is not none })
  }

  claim if fails { identical(self, old self) }
  claim if succeeds {
    @machines.row(name) is some(later)
      and every need: Text { later.needs.has(need) == listed.has(need) }
  }

  var machine = @machine(name)
  needs = Set.of(listed).keys().sorted()
  if needs.size > max_needs or needs.any(need => need == name or not @machines.has(need)) {
    fail error.with_field(
      error.bad_request("must name only other registered machines, and at most 32"),
      "machines",
    )
  }

  machine.needs = needs
  @machines.put(name, machine)
}

// Whether `later` is `earlier`, without `removed` among its needs.
spec fn has_dropped(earlier: Machine?, later: Machine?, removed: Text) -> Bool {
  was = earlier else return later is none
  now = later else return false
  identical(now, Machine { ..was, needs: now.needs }) and every need: Text {
    now.needs.has(need) == (was.needs.has(need) and need != removed)
  }
}

pub fn State.remove_machine(edit self, name: Text, now: Moment) {
  claim if succeeds {
    every other: Text {
      if other != name {
        has_dropped((old self).machines.row(other), @machines.row(other), name)
      }
    }
  }

  @end_sleep(name, @machine(name), now)
  @machines.remove(name)
  @drop_need(name)
}

fn State.drop_need(edit self, removed: Text) {
  claim identical(@sleeps, old @sleeps)
  claim every name: Text {
    has_dropped((old self).machines.row(name), @machines.row(name), removed)
  }

  users = fleet.needed_by(@fleet(), removed)
  for done, user in users {
    invariant every name: Text {
      has_dropped((old self).machines.row(name), @machines.row(name), removed)
        or (users[done..].has(name)
          and identical(@machines.row(name), (old self).machines.row(name)))
    }

    _ = @machines.update(user, it => it.needs.retain(need => need != removed))
  }
}

pub fn State.end_sleep(edit self, name: Str, machine: Machine, now: Moment) {
  start = machine.saving_since() else return
  Machine { project, hourly_cost, .. } = machine
  @sleeps.insert((now, name), EndedSleep { project, hourly_cost, start })
}

pub const database = saved_state.Database<State>.new()

pub State is saved_state.Stored {
  keeps_members = true
  keeps_jobs = true

  fn rules(before: State, after: State, edit tx: Tx) {
    // A new table won't compile until it's listed here.
    State { machines: _, sleeps: _ } = after

    // ---- Registering
    kept_first_owner = tx.keeps_rule(
      "a new machine belongs to whoever registered it",
      state_rules.registrant_is_owner(before, after, tx),
    )
    proved require kept_first_owner

    kept_project_and_cost = tx.keeps_rule(
      "a machine's project and cost never change",
      state_rules.project_and_cost_are_fixed(before, after),
    )
    proved require kept_project_and_cost

    // ---- Handovers
    kept_handover_savings = tx.keeps_rule(
      "a handover changes no avoided cost",
      state_rules.handover_changes_no_savings(before, after),
    )
    proved require kept_handover_savings

    kept_handover_rights = tx.keeps_rule(
      "only its owner or an admin hands a machine over, and only to someone who can sign in",
      state_rules.only_owner_hands_over(before, after, tx),
    )
    proved require kept_handover_rights

    // ---- An owner's other rights
    kept_pin_rights = tx.keeps_rule(
      "only its owner or an admin pins, unpins or removes a machine",
      state_rules.only_owner_pins_or_removes(before, after, tx),
    )
    proved require kept_pin_rights

    kept_needs_rights = tx.keeps_rule(
      "only its owner or an admin changes a machine's needs, but a removed one leaves the list",
      state_rules.only_owner_sets_needs(before, after, tx),
    )
    proved require kept_needs_rights

    kept_waking_rights = tx.keeps_rule(
      "only its owner or an admin asks to wake a machine or withdraws that, but a report ends it",
      state_rules.only_owner_asks_to_wake(before, after, tx),
    )
    proved require kept_waking_rights

    // ---- Warnings and orders to stop
    kept_warning_time = tx.keeps_rule(
      "a warning gives each owner all of the warning time, and only a handover moves it",
      state_rules.warning_gives_full_time(before, after, tx),
    )
    proved require kept_warning_time

    kept_ready_to_stop = tx.keeps_rule(
      "a machine is told to stop only when it's due, idle and saved",
      state_rules.stops_only_when_ready(before, after, tx),
    )
    proved require kept_ready_to_stop

    kept_order_to_stop = tx.keeps_rule(
      "an order to stop is remembered for just as long as its warning",
      state_rules.order_lasts_as_long_as_warning(before, after),
    )
    proved require kept_order_to_stop

    // This is only proved, since a check would trace the whole fleet again.
    if not tx.skips_proof {
      proved require if after.fleet() returns all {
        state_rules.stops_only_in_turn(before, after, all, tx.now)
      }
    }

    // ---- Savings
    kept_running_savings = tx.keeps_rule(
      "savings begin when a machine stops as told, and are kept when they end",
      state_rules.savings_run_from_stop_to_waking(before, after, tx),
    )
    proved require kept_running_savings

    kept_finished_sleeps = tx.keeps_rule(
      "a finished sleep is one that a machine slept, and never changes",
      state_rules.finished_sleeps_were_slept(before, after, tx),
    )
    proved require kept_finished_sleeps

    // ---- What agents say
    kept_unsaved_work = tx.keeps_rule(
      "work stays unsaved until a report or a snapshot of that work",
      state_rules.unsaved_work_is_not_forgotten(before, after, tx),
    )
    proved require kept_unsaved_work

    tx.guard_rule(
      "only its own agent reports for a machine",
      state_rules.only_own_agent_reports(before, after, tx),
    )

    tx.guard_rule(
      "only its agent, its owner or an admin says that a machine stopped",
      state_rules.only_agent_or_owner_confirms_stop(before, after, tx),
    )

    // ---- The fleet's size
    tx.guard_rule(
      "there are at most 2,000 machines",
      after.machines.size() <= max_machines,
      message: "There are too many machines.",
    )
  }
}
