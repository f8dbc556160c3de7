import ./machine { Machine, Phase }

const now = Moment.epoch() + 24h

// It's in use: active if it's running, and asked to wake if it isn't.
fn in_use(phase: Phase, take needs: List<Text>) -> Machine {
  Machine {
    owner: "ann",
    project: "churn",
    hourly_cost: 2,
    reported_at: now,
    phase,
    needs,
    wake_until: if phase is :asleep(_) { some(now + 1m) } else { none },
  }
}

fn numbered(number: Int) -> Text { "m{number.zero_pad(4)}" }

test "a chain of needs is followed through running machines, and a connection sets no order" {
  calling = Frozen.of(Map.of_pairs<Text, Moment>([("cache", now + 1m)]))
  all = Map.of_pairs<Text, Machine>([
    ("nb", in_use(:asleep(none), ["api"])),
    ("api", in_use(:awake, ["db"])),
    ("db", in_use(:asleep(none), [])),
    ("web", in_use(:asleep(none), ["proxy"])),
    ("proxy", Machine { ..in_use(:awake, []), connections: calling }),
    ("cache", in_use(:asleep(none), [])),
  ])

  expect starts(all, now) == Starts { start_now: ["cache", "db", "web"], later: ["nb"] }
}

test "a silent helper goes by its status" {
  phase = each<Phase>(:awake, :warned(now), :stopping(now))
  silent = Machine { ..in_use(phase, []), reported_at: now - 1h }
  all = Map.of_pairs<Text, Machine>([("nb", in_use(:asleep(none), ["db"])), ("db", silent)])
  expect starts(all, now).start_now.has("nb") == (phase is not :stopping(_))
}

test "of 2,000 sleeping machines that each need the next 32, just the last starts now" {
  var all = Fleet()
  for number in 0..2_000 {
    needs = List.filled_by(min(32, 1_999 - number), i => numbered(number + 1 + i))
    machine = in_use(:asleep(none), needs)
    all[numbered(number)] = if number == 0 {
      machine
    } else {
      Machine { ..machine, wake_until: none }
    }
  }

  expect starts(all, now)
    == Starts { start_now: ["m1999"], later: List.filled_by(1_999, i => numbered(i)) }
}
