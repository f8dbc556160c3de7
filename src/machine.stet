// One rented machine, and what its agent's reports do to it.
import server/store
import ./names { Host }
import ./peers { Peers, is_renewal, machines_among, renewed }
import ./policy { Policy }

pub type Project = Text where 1 <= it.size <= 200

// Providers quote prices such as 0.0416 an hour. All machines are priced in one currency.
pub type Price = Decimal(4)
pub type HourlyCost = Price where 0 <= it <= 10_000

// Agents report every minute, so one that's gone this long has missed several reports.
pub const silent_after = 5m

pub const max_needs = 32

// An agent's label for its machine's unsaved work, such as a hash. It changes when the work does.
pub type Revision = Text where 1 <= it.size <= 200
pub type Location = Text where 1 <= it.size <= 2_000

pub type Work = saved | unsaved(Revision) | in_snapshot(Revision)
pub data Snapshot { location: Location, confirmed_at: Moment }

// What an agent has seen since its last report that was accepted.
pub data Report {
  human_activity: Bool = false,
  calculating: Bool = false,  // work of its own, and not what another machine asked for
  unsaved_work: Revision? = none,
  connections: List<Host> = [],  // those that it has called on
  working_for: List<Host> = [],  // those that have called on it
}

pub spec fn Report.is_within_limit(self, others: Set<Text>) -> Bool {
  machines_among(@connections, others).size <= 256
    and machines_among(@working_for, others).size <= 256
}

// Activity that's ongoing has no end, so that it can't run out between two reports.
pub type Activity = ongoing | counts_until(Moment)

// The three cases in the middle have a warning, and hold its deadline.
pub type Phase =
  | awake
  | warned(Moment)  // Nothing needs it, and it may be told to stop from the deadline on.
  | stopping(Moment)  // Its last reply was "stop".
  | warned_after_stop(Moment)  // An earlier reply was, and its agent may still be obeying that.
  | asleep(Moment?)  // It has the time at which it stopped, if it did so because it was told to.

// Stored data has the name that this case was first given.
pub Phase is store.Row { warned_after_stop as "reprieved" }

// The same phase, with any deadline that's sooner moved to `time`.
table put_off(phase: Phase, time: Moment) -> Phase {
  :warned(deadline)            | _ => :warned(max(deadline, time))
  :stopping(deadline)          | _ => :stopping(max(deadline, time))
  :warned_after_stop(deadline) | _ => :warned_after_stop(max(deadline, time))
  :awake or :asleep(_)         | _ => phase
}

pub data Machine {
  owner: Text,
  project: Project,
  hourly_cost: HourlyCost,
  reported_at: Moment,               // or when it was registered, if it has yet to report
  is_silence_noticed: Bool = false,  // so that its owner is told just once
  phase: Phase = :awake,
  activity: Activity = :ongoing,
  connections: Peers = Frozen.of(Map()),
  working_for: Peers = Frozen.of(Map()),
  pinned_until: Moment? = none,
  work: Work = :saved,
  last_snapshot: Snapshot? = none,
  needs: List<Text> = [],  // as its owner declared them, sorted by name
  wake_until: Moment? = none,
}

pub fn Machine.is_asleep(self) -> Bool { @phase is :asleep(_) }

// When its present sleep began, if that counts as an avoided cost.
pub fn Machine.saving_since(self) -> Moment? {
  if @phase is :asleep(since) { since } else { none }
}

pub fn Machine.is_silent(self, now: Moment) -> Bool {
  claim result == (@phase is not :asleep(_) and now - @reported_at >= 5m)

  not @is_asleep() and now - @reported_at >= silent_after
}

pub fn Machine.is_active(self, now: Moment) -> Bool {
  match @activity {
    :ongoing => true
    :counts_until(end) => now < end
  }
}

pub fn Machine.is_pinned(self, now: Moment) -> Bool { @pinned_until is some(end) and now < end }

pub fn Machine.is_asked_to_wake(self, now: Moment) -> Bool {
  @is_asleep() and @wake_until is some(end) and now < end
}

// The time from which it may be told to stop, if its owner has been warned.
pub fn Machine.deadline(self) -> Moment? {
  match @phase {
    :awake | :asleep(_) => none
    :warned(deadline) | :stopping(deadline) | :warned_after_stop(deadline) => deadline
  }
}

pub fn Machine.has_warning(self) -> Bool {
  claim result == (@phase is :warned(_) | :stopping(_) | :warned_after_stop(_))

  @deadline() is not none
}

// Whether its last reply was "stop".
pub fn Machine.is_stopping(self) -> Bool { @phase is :stopping(_) }

// Whether any reply under its present warning was "stop". Its sleep counts as savings only then.
pub fn Machine.warning_led_to_stop(self) -> Bool {
  claim result == (@has_warning() and @phase is not :warned(_))

  @phase is :stopping(_) | :warned_after_stop(_)
}

pub fn Machine.is_due(self, now: Moment) -> Bool {
  claim result
    == (@phase is :warned(deadline) | :stopping(deadline) | :warned_after_stop(deadline)
      and deadline <= now)

  @deadline() is some(deadline) and deadline <= now
}

// Whether it's needed for its own sake. A silent machine may be active, for all that we know.
pub fn Machine.is_in_use(self, now: Moment) -> Bool {
  claim result
    == if @phase is :asleep(_) {
      @wake_until is some(end) and now < end
    } else {
      @activity is :ongoing
        or (@activity is :counts_until(quiet_from) and now < quiet_from)
        or (@pinned_until is some(end) and now < end)
        or now - @reported_at >= 5m
    }

  if @is_asleep() { return @is_asked_to_wake(now) }
  @is_active(now) or @is_pinned(now) or @is_silent(now)
}

// Work for anyone but `others` is real activity, since we can't follow it to its source.
fn Report.is_busy(self, others: Set<Text>) -> Bool {
  @human_activity or @calculating or @working_for.any(peer => not others.has(peer))
}

// `others` has the names of the other registered machines.
pub fn Machine.hear(edit self, report: Report, others: Set<Text>, policy: Policy, now: Moment) {
  proved require report.is_within_limit(others)

  claim (@activity is :ongoing)
    == (report.human_activity
      or report.calculating
      or any peer in report.working_for { not others.has(peer) })
  claim is_renewal(
    @connections,
    old @connections,
    report.connections,
    others,
    now + policy.idle_after,
    now,
  )
  claim is_renewal(
    @working_for,
    old @working_for,
    report.working_for,
    others,
    now + policy.idle_after,
    now,
  )
  claim @reported_at == now and @pinned_until == old @pinned_until
  claim @wake_until is none and identical(@needs, old @needs)

  // Activity, silence and sleep count for the full time after they end. Nothing else extends that,
  // and nothing cuts it short.
  claim if @activity is :counts_until(end) {
    if old @activity is :counts_until(earlier)
        and old @phase is not :asleep(_)
        and now - old @reported_at < 5m {
      end == earlier
    } else {
      end == now + policy.idle_after
    }
  }

  // A warning stands unless the machine is in use.
  claim @phase is :awake | :warned(_) | :warned_after_stop(_)
  claim @deadline() == if @is_in_use(now) { none } else { (old self).deadline() }

  // Work that's reported as unsaved stays so, unless that same work is already in a snapshot.
  claim if report.unsaved_work is some(revision) {
    @work == :unsaved(revision) or (@work == :in_snapshot(revision) and @work == old @work)
  }

  claim (@work is :saved) == (report.unsaved_work is none)

  // A snapshot goes on counting exactly while the machine is quiet, and has that work.
  claim (@work is :in_snapshot(_))
    == (old @work is :in_snapshot(revision)
      and report.unsaved_work == revision
      and @activity is not :ongoing
      and not (old self).is_silent(now)
      and old @phase is not :asleep(_))

  // Anything may have happened while it was silent or asleep, so that counts as activity too.
  is_busy = report.is_busy(others)
  may_have_worked = is_busy or @is_silent(now) or @is_asleep()
  until = now + policy.idle_after
  if is_busy {
    @activity = :ongoing
  } else if may_have_worked or @activity is :ongoing {
    @activity = :counts_until(until)
  }

  // A snapshot doesn't outlast activity, in case the agent's revisions miss a change or start over.
  @work = match report.unsaved_work {
    none => :saved
    some(revision) if @work == :in_snapshot(revision) and not may_have_worked => @work
    some(revision) => :unsaved(revision)
  }

  @connections = renewed(@connections, report.connections, others, until, now)
  @working_for = renewed(@working_for, report.working_for, others, until, now)
  @reported_at = now
  @is_silence_noticed = false
  @wake_until = none

  // Whether to stop is judged afresh at each report.
  if @is_asleep() or @is_in_use(now) {
    @phase = :awake
  } else if @phase is :stopping(deadline) {
    @phase = :warned_after_stop(deadline)
  }
}

// `hear`, in a form that a claim can call.
pub fn Machine.after_hearing(
  self,
  report: Report,
  others: Set<Text>,
  policy: Policy,
  now: Moment,
) -> Machine {
  proved require report.is_within_limit(others)

  var machine = copy self
  machine.hear(report, others, policy, now)
  machine
}

// Returns false unless the snapshot is of the work that was last reported.
pub fn Machine.confirm_snapshot(edit self, revision: Revision, snapshot: Snapshot) -> Bool {
  claim result == (old @work == :unsaved(revision) or old @work == :in_snapshot(revision))
  claim @work == if result { :in_snapshot(revision) } else { old @work }
  claim @last_snapshot == if result { some(snapshot) } else { old @last_snapshot }

  if not (@work is :unsaved(reported) | :in_snapshot(reported) and reported == revision) {
    return false
  }

  @work = :in_snapshot(revision)
  @last_snapshot = snapshot
  true
}

// Returns false if its last reply told it to stop, since a pin couldn't hold it back.
pub fn Machine.pin(edit self, until: Moment) -> Bool {
  claim result == (old @phase is not :stopping(_))
  claim if result { @pinned_until == until and @deadline() is none }

  if @is_stopping() { return false }
  if @has_warning() { @phase = :awake }
  @pinned_until = until
  true
}

// Returns false unless it's asleep. It stays so, and its savings run on, until it reports.
pub fn Machine.ask_to_wake(edit self, until: Moment) -> Bool {
  claim result == (old @phase is :asleep(_))
  claim identical(self, if result { Machine { ..old self, wake_until: until } } else { old self })

  if not @is_asleep() { return false }
  @wake_until = until
  true
}

// The new owner has had no warning, so any deadline is put off to `full_warning`. An order to stop
// isn't withdrawn, since the agent may be obeying it, and its savings have to count.
pub fn Machine.change_owner(edit self, take owner: Text, full_warning: Moment) {
  @owner = owner
  @is_silence_noticed = false
  @phase = put_off(@phase, full_warning)
}

pub fn Machine.fall_asleep(edit self, now: Moment) {
  claim @phase is :asleep(_)
  claim @saving_since()
    == if (old self).warning_led_to_stop() { some(now) } else { (old self).saving_since() }

  // What it called on before it slept isn't kept awake when it wakes.
  claim @connections.is_empty() and @working_for.is_empty()

  if not @is_asleep() {
    @phase = :asleep(if @warning_led_to_stop() { some(now) } else { none })
  }

  @connections = Frozen.of(Map())
  @working_for = Frozen.of(Map())
}
