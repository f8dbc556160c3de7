import ./peers { has_too_many, max_peers }

fn minute(number: Int) -> Moment { Moment.epoch() + 1m * number }

fn new_machine() -> Machine {
  Machine { owner: "ann", project: "churn", hourly_cost: 2, reported_at: minute(0) }
}

// Gives the machine the same report at each of these minutes.
fn Machine.hear_from(edit self, first: Int, last: Int, report: Report = Report {}) {
  for number in first..=last {
    @hear(report, Set.of<Text>(["notebook", "db"]), Policy {}, minute(number))
  }
}

test "activity counts until half an hour after the first quiet report" {
  var machine = new_machine()
  machine.hear_from(1, 60, each(Report { human_activity: true }, Report { calculating: true }))
  machine.hear_from(61, 90)
  expect machine.is_active(minute(91) - 1ms) and not machine.is_active(minute(91))
}

test "work for another machine isn't activity" {
  var machine = new_machine()
  machine.hear_from(0, 30, Report { working_for: ["notebook"], connections: ["db"] })
  expect not machine.is_active(minute(30))
}

test "five minutes without a report is silence, which counts as activity once it ends" {
  var machine = new_machine()
  machine.hear_from(0, 40)
  expect not machine.is_silent(minute(45) - 1ms) and machine.is_silent(minute(45))

  machine.hear_from(45, 45)
  expect machine.is_active(minute(74)) and not machine.is_active(minute(75))
}

test "a connection is remembered for half an hour" {
  var machine = new_machine()
  machine.hear_from(0, 0, Report { connections: ["db"] })
  machine.hear_from(1, 29)
  expect machine.connections.has("db")

  machine.hear_from(30, 30)
  expect machine.connections.is_empty()
}

test "the oldest connections are forgotten when there's no room" {
  var machine = new_machine()
  others = Set.of(List.filled_by(each(0, max_peers + 1), number => "db{number}"))
  for number in 0..=max_peers {
    machine.hear(Report { connections: ["db{number}"] }, others, Policy {}, minute(0))
  }

  expect machine.connections.size == max_peers and not machine.connections.has("db0")
}

test "a snapshot counts until the work changes, or the machine is active or silent" {
  var machine = new_machine()
  machine.hear_from(0, 0, Report { unsaved_work: "r1" })
  expect machine.confirm_snapshot("r1", Snapshot { location: "there", confirmed_at: minute(0) })
  machine.hear_from(1, 10, Report { unsaved_work: "r1" })
  expect machine.work == :in_snapshot("r1")

  (at, report) = each(
    (11, Report { unsaved_work: "r2" }),
    (11, Report { unsaved_work: "r1", human_activity: true }),
    (15, Report { unsaved_work: "r1" }),
  )
  machine.hear_from(at, at, report)
  expect machine.work is :unsaved(_)
}

// Names are reported, registered and removed in batches of these sizes, so that lists overflow.
const batch_sizes: List<Int> = [1, 2, 100, 155, 255]

type Batch = Int where 0 <= it < 5
type Gap = Int where -1 <= it <= 4  // The clock may be set back.

// A report, with what's registered by then, and the setting that the service is running with.
data Turn { reported: List<Batch>, registered: List<Batch>, minutes_later: Gap, is_brief: Bool }

fn names_in(batches: [Batch]) -> List<Host> {
  Set.of(batches).keys().flat_map(batch => {
    List.filled_by(batch_sizes[batch], number => Host("b{batch}-{number}"))
  })
}

test "whatever was registered when, outside hosts are forgotten first, and then the oldest" (
  turns: List<Turn>,
) {
  var machine = new_machine(), now = minute(0), last_reported = Map<Text, Int>()
  for number, turn in turns {
    names = names_in(turn.reported)
    others = Set.of(names_in(turn.registered).map(name => Text(name)))
    if has_too_many(names, others) { continue }  // The service refuses that report.

    now += 1m * turn.minutes_later
    for name in names { last_reported[name] = number }
    wanted = names.map(name => Text(name))
      + machine.connections.filter_map((name, end) => if now < end { copy name } else { none })
    policy = Policy { idle_after: if turn.is_brief { 5m } else { 30m } }
    machine.hear(Report { connections: names, working_for: names }, others, policy, now)

    kept = machine.connections.keys()
    expect machine.working_for.keys() == kept and kept.size == min(Set.of(wanted).size, 256)
    weakest = kept.map(name => (others.has(name), last_reported[name])).min() else continue
    for name in wanted {
      expect machine.connections.has(name) or (others.has(name), last_reported[name]) <= weakest
    }
  }
}
