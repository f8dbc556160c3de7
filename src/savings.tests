fn between(start: Duration, end: Duration) -> Period {
  Period { start: Moment.epoch() + start, end: Moment.epoch() + end }
}

fn slept(project: Project, hourly_cost: HourlyCost, period: Period) -> Sleep {
  Sleep { project, hourly_cost, period }
}

test "each project gets the part of its sleeps that's in the period" {
  sleeps = [
    slept("vision", 3, between(0h, 12h)),
    slept("churn", 0.0416, between(5h, 500h)),
    slept("vision", 10, between(20h, 20h + 30m)),
    slept("ended", 1, between(0h, 10h)),
    slept("clock set back", 1, between(30h, 29h)),
  ]

  expect by_project(sleeps, between(10h, 110h)) == [
    ProjectSavings { project: "churn", hours_asleep: 100, avoided_cost: 4.16 },
    ProjectSavings { project: "vision", hours_asleep: 2.5, avoided_cost: 11 },
  ]
}

test "fractions of a cent add up before they're rounded down" {
  sleeps = List.filled(7, slept("churn", 0.004, between(0h, 1h)))
  expect by_project(sleeps, between(0h, 1h))[0].avoided_cost == 0.02
}

test "the dearest fleet can sleep for a century" {
  century = between(0h, 876_000h)
  sleeps = List.filled(2_000, slept("churn", 10_000, century))
  expect by_project(sleeps, century)[0].avoided_cost == 17_520_000_000_000
}
