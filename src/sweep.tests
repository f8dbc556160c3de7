// Plays a few machines through generated stories, with agents that do as they're told. What the
// service may say is judged from the stories alone, and not by its own tracing.
import ./handover
import ./machine { HourlyCost, Project, Report, Snapshot }
import ./names { Host }
import ./orders { Instruction, Orders }
import ./savings { Period }
import ./sleeps { sleeps_during }
import ./startup

type Id = Int where 0 <= it < 4
type Minutes = Int where 1 <= it <= 12

type Owner = ann | bob

type Step =
  | toggle_person(Id)
  | toggle_calculation(Id)
  | toggle_connection(Id, Id)
  | toggle_work_for(Id, Id)
  | toggle_need(Id, Id)
  | toggle_silence(Id)
  | edit_work(Id)
  | pin_for(Id, Minutes)
  | ask_to_wake(Id)
  | wake(Id)
  | report_again(Id)  // as an agent does if it lost the reply
  | stop_by_hand(Id)
  | hand_over(Id, Owner)
  | pass(Minutes)

const times = Policy { idle_after: 2m, warning_time: 3m }

data Said { at: Moment, report: Report }

fn Said.is_busy(self) -> Bool { @report.human_activity or @report.calculating }

data Warning {
  given_at: Moment,  // to its present owner
  led_to_stop: Bool = false,
}

// What's really going on at one machine.
data Real {
  owner: Owner = :ann,
  doing: Report = Report {},
  said: List<Said> = [],  // since it last started
  declared: List<Host> = [],
  is_running: Bool = true,
  is_silent: Bool = false,
  pinned_until: Moment = Moment.epoch(),
  wake_until: Moment = Moment.epoch(),
  saved_revision: Text? = none,
  warning: Warning? = none,
  is_stopping: Bool = false,  // Its last reply was "stop".
  is_off_as_told: Bool = false,
  minutes_avoided: Int = 0,
}

fn Real.last_said(self) -> Report { @said.last()?.report else Report {} }

// The reports whose connections still count.
fn Real.recent_reports(self) -> List<Report> {
  last = @said.last() else return []
  @said.filter(it => last.at - it.at < 2m).map(it => it.report)
}

// Whether report `i` is the first after a start or a silence.
fn Real.was_away_before(self, i: Int) -> Bool { i == 0 or @said[i].at - @said[i - 1].at >= 5m }

fn Real.is_in_use(self, now: Moment) -> Bool {
  if not @is_running { return now < @wake_until }
  last = @said.last() else return true
  if last.is_busy() or now < @pinned_until or now - last.at >= 5m { return true }

  for i, it in @said {
    if now - it.at < 2m and (@was_away_before(i) or @said[i - 1].is_busy()) { return true }
  }

  false
}

fn Real.is_due(self, now: Moment) -> Bool { @warning is some(it) and now - it.given_at >= 3m }

fn Real.has_work_to_save(self) -> Bool {
  @last_said().unsaved_work is some(revision) and @saved_revision != revision
}

type World { state: State = State {}, reals: List<Real> = [], now: Moment = Moment.epoch() }

fn name_of(id: Int) -> Host { "m{id}" }

fn project_of(id: Int) -> Project {
  if id < 2 { "churn" } else { "vision" }
}

fn World.new() -> World {
  var world = World {}
  for id in 0..4 {
    // A minute costs 1 more than the id.
    hourly_cost = HourlyCost(60 * (id + 1))
    machine = Machine { owner: "ann", project: project_of(id), hourly_cost, reported_at: world.now }
    world.state.machines.put(name_of(id), machine)
    world.reals.push(Real {})
  }

  world
}

fn toggled(names: List<Host>, id: Id) -> List<Host> {
  if names.has(name_of(id)) { names.filter(it => it != name_of(id)) } else { names + [name_of(id)] }
}

fn World.take_step(edit self, step: Step, number: Int) {
  match step {
    :toggle_person(id) => @reals[id].doing.human_activity = not @reals[id].doing.human_activity
    :toggle_calculation(id) => @reals[id].doing.calculating = not @reals[id].doing.calculating
    :toggle_connection(id, other) => {
      @reals[id].doing.connections = toggled(@reals[id].doing.connections, other)
    }
    :toggle_work_for(id, other) => if id != other {
      @reals[id].doing.working_for = toggled(@reals[id].doing.working_for, other)
    }
    :toggle_need(id, other) => if id != other {
      @reals[id].declared = toggled(@reals[id].declared, other)
      @state.set_needs(name_of(id), @reals[id].declared.map(it => Text(it)))
    }
    :toggle_silence(id) => @reals[id].is_silent = not @reals[id].is_silent
    :edit_work(id) => @reals[id].doing.unsaved_work = "r{number}"
    :pin_for(id, minutes) => {
      var machine = @state.machine(name_of(id))
      until = @now + 1m * minutes
      expect machine.pin(until) == not @reals[id].is_stopping
      if not @reals[id].is_stopping {
        @reals[id] = Real { ..@reals[id], pinned_until: until, warning: none }
      }

      @state.machines.put(name_of(id), machine)
    }
    :ask_to_wake(id) => {
      var machine = @state.machine(name_of(id))
      expect machine.ask_to_wake(@now + 2m) == not @reals[id].is_running
      if not @reals[id].is_running { @reals[id].wake_until = @now + 2m }
      @state.machines.put(name_of(id), machine)
    }
    :wake(id) => if not @reals[id].is_running {
      @reals[id] = Real { ..@reals[id], is_running: true, is_off_as_told: false }
      @report_and_obey(id)
    }
    :report_again(id) => if @reals[id].is_running { @report_and_obey(id) }
    :stop_by_hand(id) => if @reals[id].is_running { @power_off(id) }
    :hand_over(id, owner) => {
      var tx = saved_state.fake_tx(@reals[id].owner.name, @now)
      handover.hand_over(edit @state, edit tx, name_of(id), owner.name, times)
      if owner != @reals[id].owner and @reals[id].warning is some(warning) {
        @reals[id].warning = Warning { ..warning, given_at: @now }
      }

      @reals[id].owner = owner
    }
    :pass(minutes) => for _ in 0..minutes { @pass_minute() }
  }

  @expect_same_warnings()
  @expect_right_starts()
}

fn World.pass_minute(edit self) {
  @now += 1m
  for edit real in @reals {
    if real.is_off_as_told { real.minutes_avoided += 1 }
  }

  var tx = saved_state.fake_tx("", @now)
  sweep(edit @state, edit tx, times)
  for id, real in copy @reals {
    if not real.is_running or real.is_stopping { continue }
    @reals[id].warning = if @is_needed(id) {
      none
    } else {
      real.warning else Warning { given_at: @now }
    }
  }

  @expect_same_warnings()
  for id, real in copy @reals {
    if not real.is_running or real.is_silent { continue }

    // Stopping takes a minute, so that the others report in between.
    if real.is_stopping { @power_off(id) } else { @report_and_obey(id) }
  }
}

fn World.power_off(edit self, id: Int) {
  @state.mark_stopped(name_of(id), @now)
  @reals[id] = Real {
    ..@reals[id],
    is_running: false,
    is_off_as_told: @reals[id].warning?.led_to_stop == true,
    is_stopping: false,
    said: [],
    warning: none,
  }
}

fn World.report_and_obey(edit self, id: Int) {
  report = copy @reals[id].doing
  @note_report(id, report)
  Orders { instruction, hold_writes } =
    orders.answer_report(edit @state, name_of(id), report, times, @now)
  expect instruction == @right_instruction(id)
  expect hold_writes == (instruction is not :stop and @would_stop_if_all_were_saved(id))
  match instruction {
    :stay_awake => {}
    :save_snapshot => {
      revision = report.unsaved_work else panic("a snapshot was asked for with nothing to save")
      var machine = @state.machine(name_of(id))
      expect machine.confirm_snapshot(revision, Snapshot { location: "there", confirmed_at: @now })
      @state.machines.put(name_of(id), machine)
      @reals[id].saved_revision = revision
    }
    :stop => {
      @expect_harmless_to_stop(id)
      @reals[id].is_stopping = true
      if edit @reals[id].warning is some(warning) { warning.led_to_stop = true }
    }
  }
}

fn World.note_report(edit self, id: Int, report: Report) {
  said = Said { at: @now, report }
  edit real = @reals[id]
  real.said.push(said)
  real.is_stopping = false
  real.wake_until = Moment.epoch()
  if said.is_busy()
      or real.was_away_before(real.said.size - 1)
      or report.unsaved_work != real.saved_revision {
    real.saved_revision = none
  }

  if real.is_in_use(@now) or (real.is_due(@now) and @is_needed(id)) { @reals[id].warning = none }
}

fn World.depends_on(self, user: Int, helper: Int, is_user_needed: Bool) -> Bool {
  is_declared = @reals[user].declared.has(name_of(helper))
  if not @reals[user].is_running { return is_declared and is_user_needed }
  is_declared
    or @reals[user].recent_reports().any(it => it.connections.has(name_of(helper)))
    or @reals[helper].recent_reports().any(it => it.working_for.has(name_of(user)))
}

// Whether it's in use, or a chain of at most `hops` dependencies leads to it from one that is.
fn World.is_needed(self, id: Int, hops: Int = 3) -> Bool {
  if @reals[id].is_in_use(@now) { return true }
  hops > 0 and [0, 1, 2, 3].any(user => @depends_on(user, id, true) and @is_needed(user, hops - 1))
}

// Whether `user` is `helper`, or a chain of at most `hops` dependencies leads there.
fn World.needs(self, user: Int, helper: Int, hops: Int = 3) -> Bool {
  if user == helper { return true }
  if hops == 0 { return false }
  is_user_needed = @is_needed(user)
  [0, 1, 2, 3].any(
    next => @depends_on(user, next, is_user_needed) and @needs(next, helper, hops - 1)
  )
}

fn World.users_of(self, id: Int) -> List<Int> { [0, 1, 2, 3].filter(user => @needs(user, id)) }

fn World.right_instruction(self, id: Int) -> Instruction {
  if not @reals[id].is_due(@now) or @is_needed(id) { return :stay_awake }

  users = @users_of(id)
  if not users.all(user => @needs(id, user) and @reals[user].is_due(@now)) { return :stay_awake }
  if @reals[id].has_work_to_save() { return :save_snapshot }
  if users.any(user => @reals[user].has_work_to_save()) { :stay_awake } else { :stop }
}

fn World.would_stop_if_all_were_saved(self, id: Int) -> Bool {
  var world = copy self
  for edit real in world.reals {
    if real.last_said().unsaved_work is some(revision) { real.saved_revision = revision }
  }

  world.right_instruction(id) is :stop
}

fn World.expect_same_warnings(self) {
  for id, real in @reals {
    expect @state.machine(name_of(id)).deadline() == real.warning.map(it => it.given_at + 3m)
  }
}

// Whether a chain of at most `hops` declared needs leads from `user` to `helper`.
fn World.declares(self, user: Int, helper: Int, hops: Int = 3) -> Bool {
  hops > 0 and [0, 1, 2, 3].any(next => {
    @reals[user].declared.has(name_of(next))
      and (next == helper or @declares(next, helper, hops - 1))
  })
}

fn World.expect_right_starts(self) {
  var right = startup.Starts { start_now: [], later: [] }
  for id, real in @reals {
    if real.is_running or not @is_needed(id) { continue }

    must_wait = [0, 1, 2, 3].any(helper => {
      (not @reals[helper].is_running or @reals[helper].is_stopping)
        and @declares(id, helper)
        and not @declares(helper, id)
    })

    if must_wait { right.later.push(name_of(id)) } else { right.start_now.push(name_of(id)) }
  }

  expect startup.starts(@state.fleet(), @now) == right
}

fn World.expect_harmless_to_stop(self, id: Int) {
  for user, real in @reals {
    if not @needs(user, id) { continue }

    expect real.is_running  // A sleeping machine depends on nothing unless it's needed.
    said = real.last_said()
    expect not said.human_activity and not said.calculating and real.pinned_until <= @now
    expect said.unsaved_work is none or said.unsaved_work == real.saved_revision
    expect real.warning is some(warning) and @now - warning.given_at >= 3m
    expect @needs(id, user)  // Otherwise the user had to stop first.
  }
}

// The savings from `start` on, by project.
fn World.savings_since(self, start: Moment) -> List<savings.ProjectSavings> {
  period = Period { start, end: @now }
  savings.by_project(sleeps_during(@state, period, @now), period)
}

// `earlier` is this world at the start of the period.
fn World.expect_true_savings(self, earlier: World) {
  shown = @savings_since(earlier.now)
  for project in ["churn", "vision"] {
    ids = [0, 1, 2, 3].filter(id => project_of(id) == project)
    cost =
      ids.sum(id => (@reals[id].minutes_avoided - earlier.reals[id].minutes_avoided) * (id + 1))
    expect shown.filter(it => it.project == project).sum(it => it.avoided_cost.units) == cost * 100
  }
}

test "savings are the minutes that machines were off as told, from any time on" (
  first_steps: List<Step>,
  later_steps: List<Step>,
) {
  // Most machines are asleep by then, so that the steps wake some.
  var world = World()
  for _ in 0..7 { world.pass_minute() }
  for number, step in first_steps { world.take_step(step, number) }
  halfway = copy world
  for number, step in later_steps { world.take_step(step, number) }

  world.expect_true_savings(halfway)
  for id in 0..2 { world.state.remove_machine(name_of(id), world.now) }
  world.expect_true_savings(World())
}

// Each step is followed by a report, from a machine that may be winding down.
test "whatever follows an order to stop, the sleep counts exactly if that warning still stands" (
  steps: List<(Step, Id)>,
) {
  var ordered = World()
  for id in 0..3 { ordered.take_step(:toggle_connection(id, (id + 1) % 3), 0) }
  while not ordered.reals.all(real => real.is_stopping) { ordered.pass_minute() }

  for number, (step, reporter) in steps {
    ordered.take_step(step, number)
    ordered.take_step(:report_again(reporter), number)

    var stopped = copy ordered
    for id in 0..4 { stopped.take_step(:stop_by_hand(id), number) }
    stopped.pass_minute()
    stopped.expect_true_savings(ordered)
  }
}

test "no machine is stopped harmfully, and once the people leave, all of them stop" (
  steps: List<Step>,
) {
  var world = World()
  for number, step in steps { world.take_step(step, number) }

  // Their connections, and their work for each other, go on.
  for edit real in world.reals {
    real.doing = Report { ..real.doing, human_activity: false, calculating: false }
    real.is_silent = false
  }

  for _ in 0..40 { world.pass_minute() }
  expect world.reals.all(real => not real.is_running)
}

test "in every small fleet, just what a person needs stays up, and users stop before helpers" {
  // Each bit is one of the six connections among three machines.
  pairs = [(0, 1), (1, 0), (0, 2), (2, 0), (1, 2), (2, 1)]
  (bits, has_person) = (each(0..64), each(false, true))
  var world = World()
  for bit, (user, helper) in pairs {
    if (bits >> bit) % 2 == 1 { world.reals[user].doing.connections.push(name_of(helper)) }
  }

  world.reals[0].doing.human_activity = has_person
  for id in 0..3 { world.take_step(:edit_work(id), id) }
  world.pass_minute()
  start = copy world

  for _ in 0..30 {
    world.pass_minute()
    for (user, helper) in pairs {
      if start.needs(user, helper)
          and not start.needs(helper, user)
          and world.reals[user].is_running {
        expect world.reals[helper].is_running and not world.reals[helper].is_stopping
      }
    }
  }

  for id, real in world.reals {
    expect real.is_running == (has_person and start.needs(0, id))
  }
}

test "whatever four sleeping machines need, starting what's listed wakes one with all of its needs" {
  // Each bit is one of the twelve needs that there can be.
  for bits in 0..1 << 12 {
    var world = World()
    for id in 0..4 { world.power_off(id) }
    for bit in 0..12 {
      (user, helper) = (bit / 3, (bit / 3 + 1 + bit % 3) % 4)
      if (bits >> bit) % 2 == 1 { world.take_step(:toggle_need(user, helper), 0) }
    }

    world.take_step(:ask_to_wake(0), 0)
    while startup.starts(world.state.fleet(), world.now).start_now.first() is some(name) {
      for id in 0..4 {
        if name_of(id) == name { world.take_step(:wake(id), 0) }
      }
    }

    for id, real in world.reals { expect real.is_running == (id == 0 or world.declares(0, id)) }
  }
}

type Count = Int where 0 <= it <= 600

// An active machine's report of one helper, perhaps many times over, among new outside hosts.
data Call { helper: Id, repeats: Count, names_before: Count, names_after: Count, addresses: Count }

fn Call.hosts(self, number: Int) -> List<Host> {
  List.filled_by(@names_before, i => Host("site-{number}-{i}"))
    + List.filled_by(@addresses, i => Host("fe80::{number}:{i}"))
    + List.filled(1 + @repeats, name_of(@helper))
    + List.filled_by(@names_after, i => Host("other-site-{number}-{i}"))
}

test "connections to names that aren't registered never change what's needed" (calls: List<Call>) {
  var world = World()
  for number, call in calls {
    world.reals[0].doing = Report { calculating: true, connections: call.hosts(number) }
    world.pass_minute()
    for id in 0..4 {
      expect fleet.needed(world.state.fleet(), world.now).has(name_of(id)) == world.is_needed(id)
    }
  }
}

test "a sweep finds all of a chain of 2,000 machines needed, until its first goes quiet" {
  (now, is_first_active) = (Moment.epoch() + 24h, each(true, false))
  var state = State {}, tx = saved_state.fake_tx("", now)
  for id in 0..2_000 {
    state.machines.put(name_of(id), Machine {
      owner: "ann",
      project: "churn",
      hourly_cost: 1,
      reported_at: now,
      activity: if id == 0 and is_first_active { :ongoing } else { :counts_until(now) },
      connections: Frozen.of(Map.of_pairs<Text, Moment>([(name_of(id + 1), now + 1m)])),
    })
  }

  sweep(edit state, edit tx, times)
  left_awake = state.fleet().count((_, machine) => machine.phase is :awake)
  expect left_awake == if is_first_active { 2_000 } else { 0 }
  expect fleet.needed(state.fleet(), now).size == left_awake
}
