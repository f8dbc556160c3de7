fn minute(number: Int) -> Moment { Moment.epoch() + 1m * number }

fn new_machine() -> Machine {
  Machine { owner: "ann", project: "churn", hourly_cost: 2, reported_at: minute(0) }
}

// Gives the machine the same report at each of these minutes.
fn Machine.hear_from(edit self, first: Int, last: Int, report: Report = Report {}) {
  for number in first..=last {
    @hear(report, Set.of<Text>(["notebook", "db"]), Policy {}, minute(number))
  }
}

test "activity counts until half an hour after the first quiet report" {
  var machine = new_machine()
  machine.hear_from(1, 60, each(Report { human_activity: true }, Report { calculating: true }))
  machine.hear_from(61, 90)
  expect machine.is_active(minute(91) - 1ms) and not machine.is_active(minute(91))
}

test "work for another machine isn't activity" {
  var machine = new_machine()
  machine.hear_from(0, 30, Report { working_for: ["notebook"], connections: ["db"] })
  expect not machine.is_active(minute(30))
}

test "five minutes without a report is silence, which counts as activity once it ends" {
  var machine = new_machine()
  machine.hear_from(0, 40)
  expect not machine.is_silent(minute(45) - 1ms) and machine.is_silent(minute(45))

  machine.hear_from(45, 45)
  expect machine.is_active(minute(74)) and not machine.is_active(minute(75))
}

test "a connection is remembered for half an hour" {
  var machine = new_machine()
  machine.hear_from(0, 0, Report { connections: ["db"] })
  machine.hear_from(1, 29)
  expect machine.connections.has("db")

  machine.hear_from(30, 30)
  expect machine.connections.is_empty()
}

test "the oldest connections are forgotten when there's no room" {
  var machine = new_machine()
  others = Set.of(List.filled_by(each(0, max_peers + 1), number => "db{number}"))
  for number in 0..=max_peers {
    machine.hear(Report { connections: ["db{number}"] }, others, Policy {}, minute(0))
  }

  expect machine.connections.size == max_peers and not machine.connections.has("db0")
}

test "a snapshot counts until the work changes, or the machine is active or silent" {
  var machine = new_machine()
  machine.hear_from(0, 0, Report { unsaved_work: "r1" })
  expect machine.confirm_snapshot("r1", Snapshot { location: "there", confirmed_at: minute(0) })
  machine.hear_from(1, 10, Report { unsaved_work: "r1" })
  expect machine.work == :in_snapshot("r1")

  (at, report) = each(
    (11, Report { unsaved_work: "r2" }),
    (11, Report { unsaved_work: "r1", human_activity: true }),
    (15, Report { unsaved_work: "r1" }),
  )
  machine.hear_from(at, at, report)
  expect machine.work is :unsaved(_)
}
