import tasks

const now = Moment.epoch() + 24h

fn asleep_since(start: Moment) -> Machine {
  Machine {
    owner: "ann",
    project: "churn",
    hourly_cost: 2,
    reported_at: now,
    phase: :asleep(start),
  }
}

// This is a hundredth of the fleet in slow/savings.py, in a hundredth of a request's memory.
test "years of other sleeps don't use up the memory for one month's savings" {
  project: Project = "customer-churn-forecasting-models"
  var state = State {}
  for day in 0..1_826 {
    sleep = EndedSleep { project, hourly_cost: 1, start: now + 24h * day }
    for number in 0..20 { state.sleeps.insert((sleep.start + 10h, "m{number}"), sleep) }
  }

  march = Period { start: now + 24h * 59, end: now + 24h * 90 }
  shown = tasks.isolated(limits: tasks.Limits { memory: 2_500_000 }, () => {
    savings.by_project(sleeps_during(state, march, now + 24h * 1_826), march)
  })

  expect shown == [savings.ProjectSavings { project, hours_asleep: 6_200, avoided_cost: 6_200 }]
}

type Day = Int where -20 <= it <= 20

// A midnight, or a millisecond to either side of one.
data Time { day: Day, nudge: Nudge }
type Nudge = Int where -1 <= it <= 1

fn Time.moment(self) -> Moment { now + 24h * @day + 1ms * @nudge }

// A sleep may end before it starts, since the clock can be set back.
test "just the sleeps with some time in a period are gathered for it, each of them once" (
  ended: List<(Time, Time)>,
  ongoing: List<Time>,
  first: Time,
  last: Time,
) {
  var state = State {}, all = List<Period>()
  for number, (start, end) in ended {
    state.end_sleep("m{number}", asleep_since(start.moment()), end.moment())
    all.push(Period { start: start.moment(), end: end.moment() })
  }

  for number, start in ongoing {
    state.machines.put("m{number}", asleep_since(start.moment()))
    all.push(Period { start: start.moment(), end: now })
  }

  period = Period { start: first.moment(), end: last.moment() }
  wanted = all.filter(it => max(it.start, period.start) < min(it.end, period.end))
  gathered = sleeps_during(state, period, now).map(it => it.period)
  expect gathered.sorted_by(it => (it.start, it.end)) == wanted.sorted_by(it => (it.start, it.end))
}
