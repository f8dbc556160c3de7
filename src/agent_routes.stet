// The routes that a machine's agent calls, with its machine's key.
import error
import json { Json }
import server/http { Request, Response, SignedIn }
import server/rules
import server/verbs { Verbs }
import ./access
import ./machine { Location, Report, Revision, Snapshot }
import ./names { Host }
import ./orders { Instruction, Orders }
import ./policy
import ./state { database }
import ./route_limits

pub fn add_routes(edit router: http.Router<Text>) {
  router.with(http.Options { ..route_limits.write_limits, caller_kinds: ["team_key"] }, group => {
    group.write("POST /agent/report", take_report)
    group.write("POST /agent/snapshot", confirm_snapshot)
    group.write("POST /agent/stopped", confirm_stop)
  })
}

// A field that's left out isn't taken to mean "nothing here", since that could stop a busy machine.
data ReportBody is Json {
  human_activity: Bool,
  calculating: Bool,
  unsaved_work: Revision??,  // It's null if there is none.
  connections: List<json.RawJson>,
  working_for: List<json.RawJson>,
}

// The items are read here since a Text field would refuse a string with half of a surrogate pair,
// which is how some agents write an address that isn't UTF-8.
fn hosts_in(field: Str, items: [json.RawJson]) -> List<Host> {
  var hosts = List<Host>()
  for i, item in items {
    text = item.decode<Text>() catch e {
      fail error.with_field(error.bad_request(e.reason_as_sentence()), "{field}[{i}]")
    }

    // allow(slow-guard): it's one more pass over a string that was just read
    hosts.push(text.lower_ascii())
  }

  hosts
}

// `stop_after` lets the agent show the warning to whoever opens the machine.
data Answer is Json { instruction: Instruction, hold_writes: Bool, stop_after: Moment? }

fn take_report(agent: SignedIn<Text>, request: Request, body: ReportBody) -> Response {
  ReportBody { human_activity, calculating, .. } = body
  connections = hosts_in("connections", body.connections)
  working_for = hosts_in("working_for", body.working_for)
  unsaved_work = error.check_field("unsaved_work", body.unsaved_work, "is needed")
  report = Report { human_activity, calculating, unsaved_work, connections, working_for }

  // An idempotency key is ignored, or a repeat could be sent a "stop" that no longer holds.
  database.write(request, rules.caller(agent).ignore_idempotency_key(), (state, tx) => {
    name = access.machine_of_agent(tx, agent)
    Orders { instruction, hold_writes } =
      orders.answer_report(edit state, name, report, policy.current(), tx.now)
    http.json_of(200, Answer {
      instruction,
      hold_writes,
      stop_after: state.machine(name).deadline(),
    })
  })
}

data SnapshotBody is Json { revision: Revision, location: Location }

fn confirm_snapshot(agent: SignedIn<Text>, request: Request, body: SnapshotBody) -> Response {
  database.write(request, agent, (state, tx) => {
    name = access.machine_of_agent(tx, agent)
    var machine = state.machine(name)
    snapshot = Snapshot { location: body.location, confirmed_at: tx.now }
    if not machine.confirm_snapshot(body.revision, snapshot) {
      fail error.conflict(
        "that isn't the unsaved work that was last reported",
        code: "stale_snapshot",
      )
    }

    state.machines.put(name, machine)
    http.empty(204)
  })
}

fn confirm_stop(agent: SignedIn<Text>, request: Request) -> Response {
  database.write(request, agent, (state, tx) => {
    state.mark_stopped(access.machine_of_agent(tx, agent), tx.now)
    http.empty(204)
  })
}
