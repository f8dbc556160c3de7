// The routes that a machine's agent calls, with its machine's key.
import json { Json }
import server/http { Request, Response, SignedIn }
import server/rules
import server/verbs { Verbs }
import ./access
import ./machine { PeerNames, Report }
import ./policy
import ./state { database }

pub fn add_routes(edit router: http.Router<Text>) {
  router.with(http.Options { caller_kinds: ["team_key"] }, group => {
    group.write("POST /agent/report", take_report)
  })
}

// A field that's left out isn't taken to mean "nothing here", since that could stop a busy machine.
data ReportBody is Json {
  human_activity: Bool,
  calculating: Bool,
  connections: PeerNames,
  working_for: PeerNames,
}

// `stop_after` lets the agent show the warning to whoever opens the machine.
data Answer is Json { stop_after: Moment? }

fn take_report(agent: SignedIn<Text>, request: Request, body: ReportBody) -> Response {
  ReportBody { human_activity, calculating, connections, working_for } = body
  report = Report { human_activity, calculating, connections, working_for }

  // Every report counts, even if an agent reuses an idempotency key.
  database.write(request, rules.caller(agent).ignore_idempotency_key(), (state, tx) => {
    name = access.machine_of_agent(tx, agent)
    state.hear(name, report, policy.current(), tx.now)
    http.json_of(200, Answer { stop_after: state.machine(name).deadline() })
  })
}
