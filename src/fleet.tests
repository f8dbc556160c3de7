import ./machine { Report }

const now = Moment.epoch() + 24h

// A machine that has just reported these connections, and hasn't been active for a long time.
fn idle(connections: List<Text> = [], working_for: List<Text> = []) -> Machine {
  Machine {
    owner: "ann",
    project: "churn",
    hourly_cost: 2,
    reported_at: now,
    activity: :counts_until(Moment.epoch()),
    connections: Frozen.of(Map.of(connections, name => (name, now))),
    working_for: Frozen.of(Map.of(working_for, name => (name, now))),
  }
}

fn active(connections: List<Text> = []) -> Machine {
  Machine { ..idle(connections), activity: :ongoing }
}

fn needed_in(take machines: List<(Text, Machine)>) -> List<Text> {
  needed(Map.of_pairs(machines), now).keys().sorted()
}

test "need flows from a machine to its helpers, and not back" {
  expect needed_in([("a", idle(["b"])), ("b", active(["c"])), ("c", idle())]) == ["b", "c"]
}

test "a silent machine keeps its helpers" {
  silent = Machine { ..idle(["b"]), reported_at: now - 5m }
  expect needed_in([("a", silent), ("b", idle())]) == ["a", "b"]
}

test "a connection to itself or to an unknown name changes nothing" {
  expect needed_in([("a", idle(["a", "x"])), ("b", active(["x"]))]) == ["b"]
  expect needed_in([]) == []
}

test "a chain of 2,000 machines is followed to its end" {
  var chain = Fleet()
  for i in 0..2_000 {
    chain["m{i}"] = if i == 0 { active(["m1"]) } else { idle(["m{i + 1}"]) }
  }

  expect needed(chain, now).size == 2_000 and kept_awake_by(chain, "m1999", now) == ["m0"]
}
