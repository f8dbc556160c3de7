// The stored data, and the rules that every change to it has to pass.
import error
import server/saved_state { Tx }
import server/store
import ./access
import ./fleet { Fleet }
import ./machine { Machine, Work, max_needs }
import ./policy
import ./shutdown
import ./sleeps { EndedSleep, SleepIndexes }

pub const max_machines = 2_000

pub type State {
  pub machines: store.Table<Text, Machine> = store.Table(),  // by name
  // The sleeps that have ended, by their end and their machine's name. They outlast the machine.
  pub sleeps: store.Table<(Moment, Text), EndedSleep, store.InMemory, SleepIndexes> = store.Table(),
}

pub State is store.Tables

pub fn State.machine(self, name: Str) -> Machine { error.found(@machines.get(name)) }

pub fn State.fleet(self) -> Fleet {
  claim every name: Text { identical(result.get(name), @machines.row(name)) }

  @machines.all().to_map()
}

pub spec fn State.is_stopping(self, name: Text) -> Bool {
  @machines.row(name)?.phase is some(:stopping(_))
}

pub fn State.mark_stopped(edit self, name: Str, now: Moment) {
  var machine = @machine(name)
  machine.fall_asleep(now)
  @machines.put(name, machine)
}

pub fn State.set_needs(edit self, name: Text, listed: [Text]) {
  claim if Set.of(listed) returns different {
    succeeds
      == ((old self).machines.row(name) is not none
        and different.size <= 32
        and every need in listed { need != name and (old self).machines.row(need) is not none })
  }

  claim if fails { identical(self, old self) }
  claim if succeeds {
    @machines.row(name) is some(later)
      and every need: Text { later.needs.has(need) == listed.has(need) }
  }

  var machine = @machine(name)
  needs = Set.of(listed).keys().sorted()
  if needs.size > max_needs or needs.any(need => need == name or not @machines.has(need)) {
    fail error.with_field(
      error.bad_request("must name only other registered machines, and at most 32"),
      "machines",
    )
  }

  machine.needs = needs
  @machines.put(name, machine)
}

// Whether `later` is `earlier`, without `removed` among its needs.
spec fn has_dropped(earlier: Machine?, later: Machine?, removed: Text) -> Bool {
  was = earlier else return later is none
  now = later else return false
  identical(now, Machine { ..was, needs: now.needs }) and every need: Text {
    now.needs.has(need) == (was.needs.has(need) and need != removed)
  }
}

pub fn State.remove_machine(edit self, name: Text, now: Moment) {
  claim if succeeds {
    every other: Text {
      if other != name {
        has_dropped((old self).machines.row(other), @machines.row(other), name)
      }
    }
  }

  @end_sleep(name, @machine(name), now)
  @machines.remove(name)
  @drop_need(name)
}

fn State.drop_need(edit self, removed: Text) {
  claim identical(@sleeps, old @sleeps)
  claim every name: Text {
    has_dropped((old self).machines.row(name), @machines.row(name), removed)
  }

  users = fleet.needed_by(@fleet(), removed)
  for done, user in users {
    invariant every name: Text {
      has_dropped((old self).machines.row(name), @machines.row(name), removed)
        or (users[done..].has(name)
          and identical(@machines.row(name), (old self).machines.row(name)))
    }

    _ = @machines.update(user, it => it.needs.retain(need => need != removed))
  }
}

pub fn State.end_sleep(edit self, name: Str, machine: Machine, now: Moment) {
  start = machine.saving_since() else return
  Machine { project, hourly_cost, .. } = machine
  @sleeps.insert((now, name), EndedSleep { project, hourly_cost, start })
}

pub const database = saved_state.Database<State>.new()

pub State is saved_state.Stored {
  keeps_members = true
  keeps_jobs = true

  fn rules(before: State, after: State, edit tx: Tx) {
    // A new table won't compile until it's listed here.
    State { machines, sleeps } = after

    true_owner = machines.all_changes(before.machines, (_, was, now) => {
      (none, some(added)) = (was, now) else return true
      added.owner == tx.user_id
    })

    kept_owner = tx.keeps_rule("a new machine belongs to whoever registered it", true_owner)
    proved require kept_owner

    // Savings begin only after an order to stop, so a handover mustn't give or withdraw one.
    same_savings = machines.all_changes(before.machines, (_, was, now) => {
      (some(earlier), some(later)) = (was, now) else return true
      later.owner == earlier.owner
        or (later.saving_since() == earlier.saving_since()
          and later.was_told_to_stop() == earlier.was_told_to_stop()
          and (later.phase is :stopping(_)) == (earlier.phase is :stopping(_)))
    })

    kept_same_savings = tx.keeps_rule("a handover changes no avoided cost", same_savings)
    proved require kept_same_savings

    own_handover = machines.all_changes(before.machines, (_, was, now) => {
      (some(earlier), some(later)) = (was, now) else return true
      later.owner == earlier.owner
        or (access.may_manage(tx, earlier) and access.can_sign_in(tx, later.owner))
    })

    kept_handover = tx.keeps_rule(
      "only its owner or an admin hands a machine over, and only to someone who can sign in",
      own_handover,
    )
    proved require kept_handover

    fixed_terms = machines.all_changes(before.machines, (_, was, now) => {
      (some(earlier), some(later)) = (was, now) else return true
      later.project == earlier.project and later.hourly_cost == earlier.hourly_cost
    })

    kept_terms = tx.keeps_rule("a machine's project and cost never change", fixed_terms)
    proved require kept_terms

    only_owner = machines.all_changes(before.machines, (_, was, now) => {
      earlier = was else return true
      (now is some(later) and later.pinned_until == earlier.pinned_until)
        or access.may_manage(tx, earlier)
    })

    kept_only_owner =
      tx.keeps_rule("only its owner or an admin pins, unpins or removes a machine", only_owner)
    proved require kept_only_owner

    own_needs = machines.all_changes(before.machines, (_, was, now) => {
      (some(earlier), some(later)) = (was, now) else return true
      later.needs == earlier.needs
        or access.may_manage(tx, earlier)
        or (later.needs.all(need => earlier.needs.has(need))
          and earlier.needs.all(need => later.needs.has(need) or not machines.has(need)))
    })

    kept_needs = tx.keeps_rule(
      "only its owner or an admin changes a machine's needs, but a removed one leaves the list",
      own_needs,
    )
    proved require kept_needs

    own_waking = machines.all_changes(before.machines, (_, was, now) => {
      (some(earlier), some(later)) = (was, now) else return true
      later.wake_until == earlier.wake_until
        or access.may_manage(tx, earlier)
        or (later.wake_until is none and not later.is_asleep() and later.reported_at == tx.now)
    })

    kept_waking = tx.keeps_rule(
      "only its owner or an admin asks to wake a machine or withdraws that, but a report ends it",
      own_waking,
    )
    proved require kept_waking

    full_warning = tx.now + policy.current().warning_time
    fair_deadline = machines.all_changes(before.machines, (_, was, now) => {
      deadline = now?.deadline() else return true
      earlier = was?.deadline() else return deadline == full_warning
      deadline == if now?.owner == was?.owner { earlier } else { max(earlier, full_warning) }
    })

    kept_deadline = tx.keeps_rule(
      "a warning gives each owner all of the warning time, and only a handover moves it",
      fair_deadline,
    )
    proved require kept_deadline

    true_work = machines.all_changes(before.machines, (_, was, now) => {
      later = now else return true
      if was?.work == later.work { return true }
      match later.work {
        :in_snapshot(revision) =>
          was?.work == Work.unsaved(revision) and later.last_snapshot?.confirmed_at == tx.now
        :saved | :unsaved(_) => later.reported_at == tx.now
      }
    })

    kept_work =
      tx.keeps_rule("work stays unsaved until a report or a snapshot of that work", true_work)
    proved require kept_work

    safe_to_stop = machines.all_changes(before.machines, (_, was, now) => {
      if was?.phase is some(:stopping(_)) { return true }
      later = now else return true
      later.phase is not :stopping(_)
        or (was is some(earlier)
          and earlier.is_due(tx.now)
          and not later.is_in_use(tx.now)
          and later.work is not :unsaved(_))
    })

    kept_safe_to_stop =
      tx.keeps_rule("a machine is told to stop only when it's due, idle and saved", safe_to_stop)
    proved require kept_safe_to_stop

    // This is only proved, since a check would trace the whole fleet again.
    if not tx.skips_proof {
      proved require if after.fleet() returns all {
        every name: Text {
          if after.is_stopping(name) and not before.is_stopping(name) {
            shutdown.may_stop(all, name, tx.now)
          }
        }
      }
    }

    lasting_order = machines.all_changes(before.machines, (_, was, now) => {
      later = now else return true
      later.was_told_to_stop()
        == (later.phase is :stopping(_)
          or (was?.was_told_to_stop() == true and later.deadline() is not none))
    })

    kept_order =
      tx.keeps_rule("an order to stop is remembered for just as long as its warning", lasting_order)
    proved require kept_order

    true_savings = machines.all_changes(before.machines, (name, was, now) => {
      stops_as_told = was?.was_told_to_stop() == true and now?.is_asleep() == true
      match (was?.saving_since(), now?.saving_since()) {
        (none, none) => not stops_as_told
        (none, some(start)) => stops_as_told and start == tx.now
        (some(start), none) => sleeps.get((tx.now, name))?.start == start
        (some(start), some(same)) => same == start
      }
    })

    kept_savings = tx.keeps_rule(
      "savings begin when a machine stops as told, and are kept when they end",
      true_savings,
    )
    proved require kept_savings

    // The machine has to stop saving in the same change, or that time would be counted twice.
    true_sleeps = sleeps.all_changes(before.sleeps, ((end, name), was, now) => {
      (none, some(sleep)) = (was, now) else return false
      sleeper = before.machines.get(name) else return false
      end == tx.now
        and sleeper.saving_since() == sleep.start
        and sleep.project == sleeper.project
        and sleep.hourly_cost == sleeper.hourly_cost
        and machines.get(name)?.saving_since() is none
    })

    kept_sleeps =
      tx.keeps_rule("a finished sleep is one that a machine slept, and never changes", true_sleeps)
    proved require kept_sleeps

    own_agent = machines.all_changes(before.machines, (name, was, now) => {
      (some(earlier), some(later)) = (was, now) else return true
      not has_news(earlier, later) or access.is_agent_of(tx, name)
    })

    tx.guard_rule("only its own agent reports for a machine", own_agent)

    // A sleeping machine has no connections, so whoever says that it sleeps can stop its helpers.
    trusted_stop = machines.all_changes(before.machines, (name, was, now) => {
      (some(earlier), some(later)) = (was, now) else return true
      earlier.is_asleep()
        or not later.is_asleep()
        or access.may_manage(tx, earlier)
        or access.is_agent_of(tx, name)
    })

    tx.guard_rule("only its agent, its owner or an admin says that a machine stopped", trusted_stop)

    tx.guard_rule(
      "there are at most 2,000 machines",
      machines.size() <= max_machines,
      message: "There are too many machines.",
    )
  }
}

// Whether a change records something that only the machine's agent could know.
fn has_news(earlier: Machine, later: Machine) -> Bool {
  later.reported_at != earlier.reported_at
    or later.activity != earlier.activity
    or later.work != earlier.work
    or later.last_snapshot != earlier.last_snapshot
    or (not later.is_asleep()
      and (later.connections != earlier.connections or later.working_for != earlier.working_for))
}
