// Groups that nobody uses, run by a simulated agent until all of their machines are off.
import random
import server/scenarios { TestClient, wait }
import ../machine { Revision }
import ../main { with_quick_sweeps, with_server }
import ./helpers {
  Seen, add_person, busy_with, confirm_snapshot, confirm_stop, log_in, minutes_until_due, numbered,
  orders_for, register, report, set_needs,
}

with scenarios

type Doing = running | saving(Moment, Revision) | winding_down(Moment) | off  // each until then

// A machine that nobody uses, with an agent that does as README.md says. It has new unsaved work
// each minute, unless it's holding writes off.
data Abandoned {
  agent: TestClient,
  seen: Seen,
  next_report: Moment,
  time_to_save: Duration,
  time_to_stop: Duration = 0s,
  doing: Doing = :running,
  edits: Int = 0,
  is_holding: Bool = false,
  snapshots: List<Revision> = [],
  told_to_stop_at: Moment? = none,
}

fn Abandoned.revision(self) -> Revision { "r{@edits}" }

fn Abandoned.next_call(self) -> Moment {
  if @doing is :saving(end, _) | :winding_down(end) { min(end, @next_report) } else { @next_report }
}

fn Abandoned.make_call(edit self) {
  wait(max(@next_call() - Clock.now(), 0s))
  match copy @doing {
    :saving(end, revision) if end <= @next_report => {
      status = confirm_snapshot(@agent, revision).status()
      expect status == if revision == @revision() { 204 } else { 409 }
      if status == 204 { @snapshots.push(revision) }
      @doing = :running
      @report_and_obey()
    }
    :winding_down(end) if end <= @next_report => {
      expect @snapshots.last() == @revision()  // No work is lost.
      confirm_stop(@agent)
      @doing = :off
    }
    else => {
      if not @is_holding and @doing is not :winding_down(_) { @edits += 1 }
      @next_report += 1m
      @report_and_obey()
    }
  }
}

fn Abandoned.report_and_obey(edit self) {
  (instruction, hold_writes) = orders_for(@agent, Seen { ..@seen, unsaved_work: @revision() })
  @is_holding = hold_writes
  if @doing is not :running { return }

  if instruction == "save_snapshot" { @doing = :saving(Clock.now() + @time_to_save, @revision()) }
  if instruction == "stop" {
    @told_to_stop_at = Clock.now()
    @doing = :winding_down(Clock.now() + @time_to_stop)
  }
}

// Makes the agents' calls in the order of their times, until all of the machines are off.
fn expect_all_off_within(limit: Duration, edit group: List<Abandoned>) {
  end = Clock.now() + limit
  while group.any(it => it.doing is not :off) {
    expect Clock.now() < end
    next = group.find_min_by(it => (it.doing is :off, it.next_call())) else panic("one is on")
    group[next].make_call()

    // Only another's stop, which may break up its cycle, has a machine save its work again.
    expect group[next].snapshots.size <= 1 + group.count(it => it.doing is :off)
  }
}

type Place = Int where 0 <= it < 4
type Second = Int where 0 <= it < 60
type Seconds = Int where 0 <= it <= 400

// One of four machines, with those that it depends on in each way.
data Member {
  calls_on: List<Place>,
  works_for: List<Place>,
  needs: List<Place>,
  reports_at: Second,
  seconds_to_save: Seconds,
  seconds_to_stop: Seconds,
}

// The names of the machines in these places, apart from the one in `own`.
fn others_at(places: [Place], own: Int) -> List<Text> {
  Set.of(places).keys().filter(place => place != own).map(place => "m{place}")
}

test "machines that keep each other busy stop, though their work changes and their saves overlap" {
  with_server(() => {
    ann = add_person("ann")
    var pair = [("a", "b", 60s), ("b", "a", 90s)].map(((name, other, first_report)) => Abandoned {
      agent: register(ann, name),
      seen: busy_with([other]),
      next_report: Clock.now() + first_report,
      time_to_save: 40s,
    })

    expect_all_off_within(1m * minutes_until_due + 3m, edit pair)
    expect pair.all(it => it.snapshots.size == 1)
  })
}

test "a scheduler and nine workers save once each, and are told to stop within eight minutes" {
  seed = each(0..3)
  with_server(() => {
    (admin, workers) = (log_in("admin"), numbered("w", 9))
    var rng = random.new(seed), group = List<Abandoned>()
    for name in ["scheduler"] + workers {
      group.push(Abandoned {
        agent: register(admin, name),
        seen: busy_with(if name == "scheduler" { workers } else { ["scheduler"] }),
        next_report: Clock.now() + 1s * rng.below(60),
        time_to_save: 1m + 1s * rng.below(241),
      })
    }

    // Reporting together has them all warned by the sweep in 31 minutes.
    for it in group { _ = report(it.agent, it.seen) }
    deadline = Clock.now() + 61m
    expect_all_off_within(70m, edit group)
    for it in group {
      expect it.snapshots.size == 1 and it.told_to_stop_at is some(at) and at - deadline <= 8m
    }
  })
}

test "an abandoned group stops with its work saved, however it's linked and its agents are timed" (
  members: [Member; 4],
) {
  set_time_limit(5m)
  with_quick_sweeps(() => {
    admin = log_in("admin")
    var group = List<Abandoned>()
    for place, member in members {
      group.push(Abandoned {
        agent: register(admin, "m{place}"),
        seen: Seen {
          connections: others_at(member.calls_on, place),
          working_for: others_at(member.works_for, place),
        },
        next_report: Clock.now() + 1s * member.reports_at,
        time_to_save: 1s * member.seconds_to_save,
        time_to_stop: 1s * member.seconds_to_stop,
      })
    }

    for place, member in members { set_needs(admin, "m{place}", others_at(member.needs, place)) }

    // At worst they stop one at a time, and each time, all that are left have to save again.
    longest_save = group.map(it => it.time_to_save).max() else panic("there are four")
    turns = members.sum(it => longest_save.seconds() + it.seconds_to_stop + 120)
    expect_all_off_within(4m + 1s * turns, edit group)
  })
}
