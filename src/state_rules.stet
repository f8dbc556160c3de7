// What a change to the stored data has to meet, by subject. `State.rules` gives each rule its
// words, and says whether it's proved. What "only the owner" may do, an admin may do too.
import server/saved_state { Tx }
import ./access
import ./fleet { Fleet }
import ./machine { Machine, Work }
import ./policy
import ./shutdown
import ./state { State }

// ---- Registering

pub fn registrant_is_owner(before: State, after: State, tx: Tx) -> Bool {
  after.machines.all_changes(before.machines, (_, was, now) => {
    (none, some(added)) = (was, now) else return true
    added.owner == tx.user_id
  })
}

pub fn project_and_cost_are_fixed(before: State, after: State) -> Bool {
  after.machines.all_changes(before.machines, (_, was, now) => {
    (some(earlier), some(later)) = (was, now) else return true
    later.project == earlier.project and later.hourly_cost == earlier.hourly_cost
  })
}

// ---- Handovers

// Savings begin only after an order to stop, so a handover mustn't give or withdraw one.
pub fn handover_changes_no_savings(before: State, after: State) -> Bool {
  after.machines.all_changes(before.machines, (_, was, now) => {
    (some(earlier), some(later)) = (was, now) else return true
    later.owner == earlier.owner
      or (later.saving_since() == earlier.saving_since()
        and later.warning_led_to_stop() == earlier.warning_led_to_stop()
        and later.is_stopping() == earlier.is_stopping())
  })
}

pub fn only_owner_hands_over(before: State, after: State, tx: Tx) -> Bool {
  after.machines.all_changes(before.machines, (_, was, now) => {
    (some(earlier), some(later)) = (was, now) else return true
    later.owner == earlier.owner
      or (access.may_manage(tx, earlier) and access.can_sign_in(tx, later.owner))
  })
}

// ---- An owner's other rights

pub fn only_owner_pins_or_removes(before: State, after: State, tx: Tx) -> Bool {
  after.machines.all_changes(before.machines, (_, was, now) => {
    earlier = was else return true
    (now is some(later) and later.pinned_until == earlier.pinned_until)
      or access.may_manage(tx, earlier)
  })
}

pub fn only_owner_sets_needs(before: State, after: State, tx: Tx) -> Bool {
  after.machines.all_changes(before.machines, (_, was, now) => {
    (some(earlier), some(later)) = (was, now) else return true
    later.needs == earlier.needs
      or access.may_manage(tx, earlier)
      or (later.needs.all(need => earlier.needs.has(need))
        and earlier.needs.all(need => later.needs.has(need) or not after.machines.has(need)))
  })
}

pub fn only_owner_asks_to_wake(before: State, after: State, tx: Tx) -> Bool {
  after.machines.all_changes(before.machines, (_, was, now) => {
    (some(earlier), some(later)) = (was, now) else return true
    later.wake_until == earlier.wake_until
      or access.may_manage(tx, earlier)
      or (later.wake_until is none and not later.is_asleep() and later.reported_at == tx.now)
  })
}

// ---- Warnings and orders to stop

pub fn warning_gives_full_time(before: State, after: State, tx: Tx) -> Bool {
  full_warning = tx.now + policy.current().warning_time
  after.machines.all_changes(before.machines, (_, was, now) => {
    deadline = now?.deadline() else return true
    earlier = was?.deadline() else return deadline == full_warning
    deadline == if now?.owner == was?.owner { earlier } else { max(earlier, full_warning) }
  })
}

pub fn stops_only_when_ready(before: State, after: State, tx: Tx) -> Bool {
  after.machines.all_changes(before.machines, (_, was, now) => {
    if was?.phase is some(:stopping(_)) { return true }
    later = now else return true
    later.phase is not :stopping(_)
      or (was is some(earlier)
        and earlier.is_due(tx.now)
        and not later.is_in_use(tx.now)
        and later.work is not :unsaved(_))
  })
}

// Whether each machine that has just been told to stop may do so. `all` is the fleet in `after`.
pub spec fn stops_only_in_turn(before: State, after: State, all: Fleet, now: Moment) -> Bool {
  every name: Text {
    if after.is_stopping(name) and not before.is_stopping(name) {
      shutdown.may_stop(all, name, now)
    }
  }
}

pub fn order_lasts_as_long_as_warning(before: State, after: State) -> Bool {
  after.machines.all_changes(before.machines, (_, was, now) => {
    later = now else return true
    later.warning_led_to_stop()
      == (later.is_stopping() or (was?.warning_led_to_stop() == true and later.has_warning()))
  })
}

// ---- Savings

pub fn savings_run_from_stop_to_waking(before: State, after: State, tx: Tx) -> Bool {
  after.machines.all_changes(before.machines, (name, was, now) => {
    stops_as_told = was?.warning_led_to_stop() == true and now?.is_asleep() == true
    match (was?.saving_since(), now?.saving_since()) {
      (none, none) => not stops_as_told
      (none, some(start)) => stops_as_told and start == tx.now
      (some(start), none) => after.sleeps.get((tx.now, name))?.start == start
      (some(start), some(same)) => same == start
    }
  })
}

// The machine has to stop saving in the same change, or that time would be counted twice.
pub fn finished_sleeps_were_slept(before: State, after: State, tx: Tx) -> Bool {
  after.sleeps.all_changes(before.sleeps, ((end, name), was, now) => {
    (none, some(sleep)) = (was, now) else return false
    sleeper = before.machines.get(name) else return false
    end == tx.now
      and sleeper.saving_since() == sleep.start
      and sleep.project == sleeper.project
      and sleep.hourly_cost == sleeper.hourly_cost
      and after.machines.get(name)?.saving_since() is none
  })
}

// ---- What agents say

pub fn unsaved_work_is_not_forgotten(before: State, after: State, tx: Tx) -> Bool {
  after.machines.all_changes(before.machines, (_, was, now) => {
    later = now else return true
    if was?.work == later.work { return true }
    match later.work {
      :in_snapshot(revision) =>
        was?.work == Work.unsaved(revision) and later.last_snapshot?.confirmed_at == tx.now
      :saved | :unsaved(_) => later.reported_at == tx.now
    }
  })
}

pub fn only_own_agent_reports(before: State, after: State, tx: Tx) -> Bool {
  after.machines.all_changes(before.machines, (name, was, now) => {
    (some(earlier), some(later)) = (was, now) else return true
    not has_news(earlier, later) or access.is_agent_of(tx, name)
  })
}

// Whether a change records something that only the machine's agent could know.
fn has_news(earlier: Machine, later: Machine) -> Bool {
  later.reported_at != earlier.reported_at
    or later.activity != earlier.activity
    or later.work != earlier.work
    or later.last_snapshot != earlier.last_snapshot
    or (not later.is_asleep()
      and (later.connections != earlier.connections or later.working_for != earlier.working_for))
}

// A sleeping machine has no connections, so whoever says that it sleeps can stop its helpers.
pub fn only_agent_or_owner_confirms_stop(before: State, after: State, tx: Tx) -> Bool {
  after.machines.all_changes(before.machines, (name, was, now) => {
    (some(earlier), some(later)) = (was, now) else return true
    earlier.is_asleep()
      or not later.is_asleep()
      or access.may_manage(tx, earlier)
      or access.is_agent_of(tx, name)
  })
}
