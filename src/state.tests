// These tests break each rule in `State.rules` on purpose. The routes never do, so nothing else
// would notice if a rule were weakened.
import settings
import ./machine { Phase, Snapshot }
import ./policy { Policy }

with settings.Given = settings.give(Policy { warning_time: 20m })

const now = Moment.epoch() + 24h

fn anns_machine() -> Machine {
  Machine { owner: "ann", project: "churn", hourly_cost: 2, reported_at: now }
}

// The first rule that stops this user from changing the machine "db" from `was` to `becomes`.
fn broken_by(was: Machine?, becomes: Machine?, user_id: Str = "", role: Int = 0) -> Text? {
  var before = State {}, after = State {}, tx = saved_state.fake_tx(user_id, now, role)
  if was is some(machine) { before.machines.put("db", machine) }
  after = copy before
  if becomes is some(machine) {
    after.machines.put("db", machine)
  } else {
    after.machines.remove("db")
  }

  saved_state.run_rules(before, after, edit tx)
  tx.broken_rule.map(it => "{it.text()}")
}

fn is_allowed(was: Machine?, becomes: Machine?, user_id: Str = "", role: Int = 0) -> Bool {
  broken_by(was, becomes, user_id, role) is none
}

test "a new machine belongs to whoever registered it" {
  expect is_allowed(none, anns_machine(), "ann") and not is_allowed(none, anns_machine(), "bob")
}

test "a handover changes no avoided cost" {
  phases: List<Phase> = [
    :awake,
    :warned(now),
    :stopping(now),
    :warned_after_stop(now),
    :asleep(none),
    :asleep(now),
    :asleep(now - 1h),
  ]
  for was in phases {
    for becomes in phases {
      broken = broken_by(in_phase(was), Machine { ..in_phase(becomes), owner: "bob" }, "ann")
      is_harmless =
        was == becomes or [was, becomes].all(it => it is :awake | :warned(_) | :asleep(none))
      expect (broken == "a handover changes no avoided cost") == not is_harmless
    }
  }
}

// Nobody has an account here. A scene in main.tests tries people who have.
test "a machine isn't handed to someone with no account" {
  (was, (user_id, role)) = (anns_machine(), each(("ann", 0), ("bob", 0), ("bob", 2)))
  expect broken_by(was, Machine { ..was, owner: "bob" }, user_id, role)
    == "only its owner or an admin hands a machine over, and only to someone who can sign in"
}

test "a machine's project and cost never change" {
  was = anns_machine()
  expect not is_allowed(was, Machine { ..was, project: "vision" }, "ann")
  expect not is_allowed(was, Machine { ..was, hourly_cost: 3 }, "ann")
}

test "only its owner or an admin pins, unpins or removes a machine" {
  (plain, pinned) = (anns_machine(), Machine { ..anns_machine(), pinned_until: now + 1h })
  (was, becomes) = each<(Machine, Machine?)>((plain, pinned), (pinned, plain), (plain, none))
  expect is_allowed(was, becomes, "ann") and is_allowed(was, becomes, "root", role: 2)
  expect not is_allowed(was, becomes, "mia", role: 1) and not is_allowed(was, becomes)
}

fn needing(take needs: List<Text>) -> Machine { Machine { ..anns_machine(), needs } }

test "only its owner or an admin changes a machine's needs, but a removed one leaves the list" {
  (user_id, role) = each(("ann", 0), ("root", 2), ("bob", 0), ("mia", 1), ("", 0))
  (needs, is_db_removed, is_open_to_all) = each<(List<Text>, Bool, Bool)>(
    (["nfs"], true, true),
    (["nfs"], false, false),
    ([], true, false),
    (["api", "nfs"], true, false),
    (["api", "db", "nfs"], false, false),
  )
  var before = State {}, tx = saved_state.fake_tx(user_id, now, role)
  for name in ["api", "db", "nfs"] {
    before.machines.put(name, Machine { ..anns_machine(), owner: user_id })
  }

  before.machines.put("nb", needing(["db", "nfs"]))
  var after = copy before
  after.machines.put("nb", needing(needs))
  if is_db_removed { after.machines.remove("db") }
  saved_state.run_rules(before, after, edit tx)
  expect (tx.broken_rule is none) == (is_open_to_all or user_id == "ann" or user_id == "root")
}

fn in_phase(phase: Phase) -> Machine { Machine { ..anns_machine(), phase } }

test "only its owner or an admin asks to wake a machine or withdraws that, but a report ends it" {
  rule = "only its owner or an admin asks to wake a machine or withdraws that, but a report ends it"
  plain = in_phase(:asleep(none))
  (asked, renewed) =
    (Machine { ..plain, wake_until: now }, Machine { ..plain, wake_until: now + 1h })
  (was, becomes) = each((plain, asked), (asked, renewed), (asked, plain))
  expect is_allowed(was, becomes, "ann") and is_allowed(was, becomes, "root", role: 2)
  expect broken_by(was, becomes, "mia", role: 1) == rule and broken_by(was, becomes) == rule
  expect is_allowed(asked, in_phase(:awake))
  expect broken_by(asked, Machine { ..renewed, phase: :awake }) == rule
}

test "a warning gives all of the warning time, and never moves for the same owner" {
  expect is_allowed(in_phase(:awake), in_phase(:warned(now + 20m)))
  for time in [0ms, 1m, 20m - 1ms, 20m + 1ms] {
    expect not is_allowed(in_phase(:awake), in_phase(:warned(now + time)))
  }

  expect not is_allowed(in_phase(:warned(now + 2m)), in_phase(:warned(now + each(1m, 20m))))
}

test "work stays unsaved until a report or a snapshot of that work" {
  rule = "work stays unsaved until a report or a snapshot of that work"
  unsaved = Machine { ..anns_machine(), work: :unsaved("r1"), reported_at: now - 1m }
  snapshot = Snapshot { location: "there", confirmed_at: now }
  confirmed = Machine { ..unsaved, work: :in_snapshot("r1"), last_snapshot: snapshot }
  expect broken_by(unsaved, confirmed) != rule
  expect broken_by(unsaved, Machine { ..unsaved, work: :saved, reported_at: now }) != rule

  stale = Snapshot { ..snapshot, confirmed_at: now - 1m }
  for becomes in [
    Machine { ..confirmed, last_snapshot: none },
    Machine { ..confirmed, last_snapshot: stale },
    Machine { ..confirmed, work: :in_snapshot("r2") },
    Machine { ..unsaved, work: :saved },
  ] {
    expect broken_by(unsaved, becomes) == rule
  }

  expect broken_by(Machine { ..unsaved, work: each(:saved, :in_snapshot("r0")) }, confirmed) == rule
  expect broken_by(none, confirmed, "ann") == rule
}

test "a machine is told to stop only when it's due, idle and saved" {
  due = Machine { ..in_phase(:warned(now)), activity: :counts_until(now) }
  stopping = Machine { ..due, phase: :stopping(now) }
  expect is_allowed(due, stopping)

  rule = "a machine is told to stop only when it's due, idle and saved"
  expect broken_by(due, Machine { ..stopping, work: :unsaved("r1") }) == rule
  expect broken_by(due, Machine { ..stopping, activity: :ongoing }) == rule
  expect broken_by(due, Machine { ..stopping, pinned_until: now + 1h }, "ann") == rule
  early = Machine { ..stopping, phase: :stopping(now + 1ms) }
  expect not is_allowed(Machine { ..due, phase: each(:awake, :warned(now + 1ms)) }, early)
}

test "an order to stop is remembered for just as long as its warning" {
  rule = "an order to stop is remembered for just as long as its warning"
  (ordered, after_stop) =
    (in_phase(each(:stopping(now), :warned_after_stop(now))), in_phase(:warned_after_stop(now)))
  expect is_allowed(ordered, after_stop) and is_allowed(ordered, in_phase(:awake))
  expect broken_by(ordered, in_phase(:warned(now))) == rule
  expect broken_by(in_phase(:warned(now)), after_stop) == rule
}

test "savings begin when a machine stops as told, and are kept when they end" {
  (stopping, asleep) =
    (in_phase(each(:stopping(now), :warned_after_stop(now))), in_phase(:asleep(now)))
  expect is_allowed(stopping, asleep, "ann")
  expect not is_allowed(stopping, in_phase(:asleep(now - 1h)), "ann")
  expect not is_allowed(stopping, in_phase(:asleep(none)), "ann")
  expect not is_allowed(in_phase(each(:awake, :warned(now))), asleep, "ann")
  expect not is_allowed(asleep, in_phase(:asleep(now - 1h)))
  expect not is_allowed(asleep, in_phase(:awake)) and not is_allowed(asleep, none, "ann")

  var before = State {}, tx = saved_state.fake_tx("ann", now)
  before.end_sleep("db", asleep, now)
  var after = copy before
  after.sleeps.remove((now, "db"))
  saved_state.run_rules(before, after, edit tx)
  expect tx.broken_rule is not none
}

// Whether the rules let "db" go from `was` to `becomes`, while this sleep is added under `key`.
fn may_add_sleep(was: Phase, becomes: Phase, key: (Moment, Text), sleep: EndedSleep) -> Bool {
  var before = State {}, tx = saved_state.fake_tx("ann", now)
  before.machines.put("db", in_phase(was))
  var after = copy before
  after.machines.put("db", in_phase(becomes))
  if becomes != was { after.end_sleep("db", in_phase(was), now) }
  after.sleeps.put(key, sleep)
  saved_state.run_rules(before, after, edit tx)
  tx.broken_rule is none
}

test "a finished sleep is one that a machine slept" {
  asleep = Phase.asleep(now - 1h)
  slept = EndedSleep { project: "churn", hourly_cost: 2, start: now - 1h }
  expect may_add_sleep(asleep, :awake, (now, "db"), slept)

  for other in [
    EndedSleep { ..slept, project: "vision" },
    EndedSleep { ..slept, hourly_cost: 3 },
    EndedSleep { ..slept, start: now - 2h },
  ] {
    expect not may_add_sleep(asleep, :awake, (now, "db"), other)
  }

  // These count it twice.
  expect not may_add_sleep(asleep, :awake, (now + 1ms, "db"), slept)
  expect not may_add_sleep(asleep, :awake, (now, "unregistered"), slept)
  expect not may_add_sleep(asleep, asleep, (now, "db"), slept)

  // These weren't asleep on this service's word.
  expect not may_add_sleep(each(:awake, :asleep(none)), :awake, (now, "db"), slept)
}

// These callers have no key. A scene in main.tests tries the live keys of this machine and another.
test "only its own agent reports for a machine" {
  (was, peers) = (anns_machine(), Frozen.of(Map.of_pairs<Text, Moment>([("cache", now)])))
  (user_id, role) = each(("ann", 0), ("root", 2), ("key:unknown", 0), ("", 0))
  for becomes in [
    Machine { ..was, reported_at: now + 1m },
    Machine { ..was, activity: :counts_until(now) },
    Machine { ..was, work: :unsaved("r1") },
    Machine { ..was, last_snapshot: Snapshot { location: "there", confirmed_at: now } },
    Machine { ..was, connections: peers },
    Machine { ..was, working_for: peers },
  ] {
    expect broken_by(was, becomes, user_id, role) == "only its own agent reports for a machine"
  }
}

test "only its agent, its owner or an admin says that a machine stopped" {
  (awake, asleep) = (in_phase(:awake), in_phase(:asleep(none)))
  expect is_allowed(awake, asleep, "ann") and is_allowed(awake, asleep, "root", role: 2)
  expect not is_allowed(awake, asleep, "mia", role: 1) and not is_allowed(awake, asleep)
}

test "there are at most 2,000 machines" {
  count = each(2_000, 2_001)
  var after = State {}, tx = saved_state.fake_tx("ann", now)
  for i in 0..count { after.machines.put("m{i}", anns_machine()) }
  saved_state.run_rules(State {}, after, edit tx)
  expect (tx.broken_rule is none) == (count == 2_000)
}
