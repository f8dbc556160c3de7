// Whether a machine may be told to stop now.
import ./fleet { Fleet, is_chain, is_in_use, is_needed, relies_on }

pub type Verdict =
  | not_due  // It has no warning, or that hasn't run out.
  | needed   // Its warning has run out, but something in use depends on it again.
  | not_its_turn
  | save_snapshot
  | wait_for_snapshots  // Its own work is safe, but another in its cycle has yet to save.
  | stop

// Whether its warning has run out, and stopping it would lose no work.
pub spec fn is_ready(all: Fleet, name: Text, now: Moment) -> Bool {
  all.get(name) is some(machine)
    and machine.phase is :warned(deadline) | :stopping(deadline) | :warned_after_stop(deadline)
    and deadline <= now
    and machine.work is :saved | :in_snapshot(_)
}

// Whether it isn't needed, it and every running machine that relies on it is ready, and the only
// such machines are in a cycle with it.
pub spec fn may_stop(all: Fleet, name: Text, now: Moment) -> Bool {
  not is_needed(all, name, now) and every user: Text {
    if relies_on(all, :stopping, user, name) {
      is_ready(all, user, now) and relies_on(all, :stopping, name, user)
    }
  }
}

// Whether nothing but unsaved work, its own or that of others in its cycle, could hold it back.
pub spec fn is_its_turn(all: Fleet, name: Text, now: Moment) -> Bool {
  not is_needed(all, name, now) and every user: Text {
    if relies_on(all, :stopping, user, name) {
      all.get(user) is some(machine)
        and machine.is_due(now)
        and relies_on(all, :stopping, name, user)
    }
  }
}

pub fn verdict(all: Fleet, name: Text, now: Moment) -> Verdict {
  require all.has(name)

  claim never panics
  claim terminates
  claim (result is :stop) == may_stop(all, name, now)
  claim (result is :save_snapshot)
    == (is_its_turn(all, name, now) and all[name].work is :unsaved(_))
  claim (result is :save_snapshot | :wait_for_snapshots | :stop) == is_its_turn(all, name, now)
  claim if result is :needed { is_needed(all, name, now) }

  machine = all[name]
  if not machine.is_due(now) { return :not_due }

  fleet.Relations { dependents, helpers } = fleet.relations_of(all, name, now) else return :needed

  // A dependent has to stop first, unless this machine relies on it too. The snapshot waits as
  // well, since a dependent may still write here as it saves its own work.
  if not helpers.has_all(dependents) { return :not_its_turn }

  // The dependents that are left are in a cycle with it, and all of them stop together.
  if not dependents.all(user => all[user].is_due(now)) { return :not_its_turn }
  if machine.work is :unsaved(_) { return :save_snapshot }

  // The others in its cycle may need it for their snapshots.
  if dependents.any(user => all[user].work is :unsaved(_)) { :wait_for_snapshots } else { :stop }
}

// ---- What `verdict` and `may_stop` promise, in other words

// A machine isn't told to stop if it's in use, or one that is depends on it, however indirectly.
pub proof fn needed_machines_stay_awake(all: Fleet, chain: [Text], now: Moment) {
  require is_chain(all, :staying_awake, chain),
    is_in_use(all, chain[0], now),
    all.has(chain[chain.size - 1])
  claim verdict(all, chain[chain.size - 1], now) is :not_due | :needed | :not_its_turn

  fleet.chains_are_reliance(all, :staying_awake, chain)
}

// A helper is never stopped under a machine that depends on it, however indirectly, unless that
// machine is ready to stop as well and the helper relies on it in turn.
pub proof fn users_stop_first(all: Fleet, chain: [Text], now: Moment) {
  require is_chain(all, :stopping, chain), may_stop(all, chain[chain.size - 1], now)
  claim is_ready(all, chain[0], now) and not is_in_use(all, chain[0], now)
  claim relies_on(all, :stopping, chain[chain.size - 1], chain[0])

  fleet.chains_are_reliance(all, :staying_awake, chain)
}

// While a machine is needed, even asleep, nothing that it's declared to need, however indirectly,
// is told to stop.
pub proof fn declared_needs_stay_awake(all: Fleet, chain: [Text], now: Moment) {
  require chain.size > 0, is_needed(all, chain[0], now), every name in chain { all.has(name) }
  require every i in 1..chain.size { all[chain[i - 1]].needs.has(chain[i]) }
  claim not may_stop(all, chain[chain.size - 1], now)
  claim verdict(all, chain[chain.size - 1], now) is :not_due | :needed | :not_its_turn

  fleet.chains_are_reliance(all, :staying_awake, chain)
  fleet.reliance_is_transitive(all, :staying_awake)
}
