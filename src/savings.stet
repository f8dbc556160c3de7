// What sleeping machines would have cost.
import json { Json }
import ./machine { HourlyCost, Project }

// From `start`, up to but not including `end`. It's empty unless `start` comes first.
pub data Period { start: Moment, end: Moment }

// Time that a machine slept because it was told to.
pub data Sleep { project: Project, hourly_cost: HourlyCost, period: Period }

pub fn overlap(a: Period, b: Period) -> Duration {
  claim result >= 0ms
  claim result <= max(a.end - a.start, 0ms) and result <= max(b.end - b.start, 0ms)
  claim if b.start <= a.start <= a.end <= b.end { result == a.end - a.start }

  max(min(a.end, b.end) - max(a.start, b.start), 0ms)
}

// Two reports, one after the other, count the same time as one report that covers both.
pub proof fn time_is_counted_once(slept: Period, start: Moment, middle: Moment, end: Moment) {
  require start <= middle <= end
  claim overlap(slept, Period { start, end: middle })
      + overlap(slept, Period { start: middle, end })
    == overlap(slept, Period { start, end })
}

pub type Money = Decimal(2)
pub type Hours = Decimal(2)
pub data ProjectSavings is Json { project: Text, hours_asleep: Hours, avoided_cost: Money }

// Exact totals, so that each project is rounded only once. `cost` is in a price's smallest unit,
// times milliseconds.
data Tally { ms: Int = 0, cost: i128 = 0 }

const ms_per_hour = 3_600_000
const price_units_per_cent = 100

// The milliseconds of this sleep that count for the project, in the period.
spec fn ms_counted(sleep: Sleep, project: Text, period: Period) -> Int {
  (start, end) = (max(sleep.period.start, period.start), min(sleep.period.end, period.end))
  if sleep.project == project and start < end { (end - start).ms() } else { 0 }
}

spec fn ms_asleep(sleeps: [Sleep], project: Text, period: Period) -> Int {
  sleeps.sum(sleep => ms_counted(sleep, project, period))
}

// In the same unit as a Tally's.
spec fn exact_cost(sleeps: [Sleep], project: Text, period: Period) -> Int {
  sleeps.sum(sleep => sleep.hourly_cost.units * ms_counted(sleep, project, period))
}

// The projects that slept during `period`, by name. Amounts are rounded down.
pub fn by_project(sleeps: [Sleep], period: Period) -> List<ProjectSavings> {
  claim every row in result {
    row.hours_asleep.units == ms_asleep(sleeps, row.project, period) / 36_000
      and row.avoided_cost.units == exact_cost(sleeps, row.project, period) / 360_000_000
  }

  claim every project: Text {
    result.count(row => row.project == project)
      == if ms_asleep(sleeps, project, period) > 0 { 1 } else { 0 }
  }

  var tallies = Map<Text, Tally>()
  for done, sleep in sleeps {
    invariant every project: Text {
      (ms, cost) =
        (ms_asleep(sleeps[..done], project, period), exact_cost(sleeps[..done], project, period))
      if tallies.get(project) is some(tally) {
        tally.ms == ms and tally.cost == cost and ms > 0
      } else {
        ms == 0 and cost == 0
      }
    }

    ms = overlap(sleep.period, period).ms()
    if ms == 0 { continue }

    edit tally = tallies.get_or_insert(sleep.project, Tally {})
    tally.ms += ms
    tally.cost += i128(sleep.hourly_cost.units) * ms
  }

  projects = tallies.map((project, tally) => ProjectSavings {
    project,
    hours_asleep: Hours.units(tally.ms / (ms_per_hour / 100)),
    avoided_cost: Money.units(Int(tally.cost / (ms_per_hour * price_units_per_cent))),
  })

  projects.sorted_by(it => it.project[..])
}
