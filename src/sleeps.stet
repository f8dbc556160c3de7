// Finished sleeps as they're stored, and finding the sleeps that fall in a period.
import server/store
import ./machine { HourlyCost, Machine, Project }
import ./savings { Period, Sleep }
import ./state { State }

pub data EndedSleep { project: Project, hourly_cost: HourlyCost, start: Moment }

fn EndedSleep.until(take self, end: Moment) -> Sleep {
  Sleep { project: @project, hourly_cost: @hourly_cost, period: Period { start: @start, end } }
}

// Weeks are numbered from the epoch. By days, the index would have an entry for every night's
// sleep.
const week = 168h

fn week_of(moment: Moment) -> Int { moment.ms().floor_div(week.ms()) }

fn start_of_week(number: Int) -> Moment { Moment.epoch() + week * number }

// A sleep is found under each week that ended while it lasted.
pub data SleepIndexes { outlasted_week: store.Index<Int> }

pub SleepIndexes is store.Indexes<(Moment, Text), EndedSleep> {
  fn add_keys(edit self, key: (Moment, Text), sleep: EndedSleep) {
    for number in week_of(sleep.start)..week_of(key.0) { @outlasted_week.add(number) }
  }
}

// The sleeps, finished or not, that have some time in `period`. Sleeps are kept for good, so this
// reads no further than the end of the period's last week, and looks up those that outlasted that.
pub fn sleeps_during(state: State, period: Period, now: Moment) -> List<Sleep> {
  var sleeps = List<Sleep>()
  last_week = week_of(period.end)
  for row in state.sleeps.all().from(period.start).before(start_of_week(last_week + 1)) {
    add_if_during(edit sleeps, row.value().until(row.key().0), period)
  }

  for row in state.sleeps.all_with_key(it => it.outlasted_week, last_week) {
    add_if_during(edit sleeps, row.value().until(row.key().0), period)
  }

  for row in state.machines.all() {
    machine = row.value()
    start = machine.saving_since() else continue
    Machine { project, hourly_cost, .. } = machine
    add_if_during(
      edit sleeps,
      Sleep { project, hourly_cost, period: Period { start, end: now } },
      period,
    )
  }

  sleeps
}

fn add_if_during(edit sleeps: List<Sleep>, take sleep: Sleep, period: Period) {
  if savings.overlap(sleep.period, period) > 0ms { sleeps.push(sleep) }
}
