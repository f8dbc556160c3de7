// The steps that scenes share: first those of people, and then those of agents. A step that only
// one subject needs is at the top of that subject's file.
import json
import server/scenarios { Checkpoint, Reply, TestClient, anonymous, as_user, last_as_reply, wait }

pub fn try_log_in(address: Str, password: Str) -> Reply {
  anonymous().post("/login", json.object().put("name", address).put("password", password).finish())
}

pub fn log_in(name: Str) -> TestClient {
  as_user(name).with_login(try_log_in("{name}@example.com", "{name}'s password"))
}

pub fn try_add_person(admin: TestClient, name: Str, role: Str) -> Reply {
  login = json.object().put("name", "{name}@example.com").put("password", "{name}'s password")
  admin.post("/people", login.put("role", role).finish())
}

pub fn add_person(name: Str, role: Str = "scientist") -> TestClient {
  expect try_add_person(log_in("admin"), name, role).status() == 201
  log_in(name)
}

// The path of the person who joined in this place, from 0.
pub fn path_of_person(admin: TestClient, place: Int) -> Text {
  "/people/{admin.get("/people").text_at("people.{place}.id")}"
}

pub fn remove_person(admin: TestClient, place: Int) {
  expect admin.delete(path_of_person(admin, place)).status() == 204
}

pub fn try_register(
  owner: TestClient,
  name: Str,
  project: Str = "churn",
  cost: Str = "2",
) -> Reply {
  body = json.object().put("name", name).put("project", project).finish()
  owner.post("/machines", body.trim_suffix("}") + ",\"hourly_cost\":{cost}}")
}

pub fn agent_for(name: Str, reply: Reply) -> TestClient {
  as_user("{name} agent").with_header("authorization", "Bearer {reply.text_at("agent_key")}")
}

// Returns the new machine's agent.
pub fn register(
  owner: TestClient,
  name: Str,
  project: Str = "churn",
  cost: Str = "2",
) -> TestClient {
  agent_for(name, try_register(owner, name, project, cost))
}

pub fn try_replace_key(person: TestClient, name: Str) -> Reply {
  person.post("/machines/{name}/key", "")
}

pub fn try_pin(person: TestClient, name: Str, hours: Int) -> Reply {
  person.put("/machines/{name}/pin", json.object().put("hours", hours).finish())
}

pub fn try_mark_stopped(person: TestClient, name: Str) -> Reply {
  person.post("/machines/{name}/stopped", "")
}

pub fn try_set_needs(person: TestClient, name: Str, needs: [Text]) -> Reply {
  person.put("/machines/{name}/needs", json.object().put("machines", needs).finish())
}

pub fn set_needs(person: TestClient, name: Str, needs: [Text]) {
  expect try_set_needs(person, name, needs).status() == 200
}

pub fn try_wake(person: TestClient, name: Str) -> Reply { person.post("/machines/{name}/wake", "") }

pub fn try_hand_over(person: TestClient, name: Str, address: Str) -> Reply {
  person.put("/machines/{name}/owner", json.object().put("owner", address).finish())
}

pub fn hand_over(person: TestClient, name: Str, new_owner: Str) {
  expect try_hand_over(person, name, "{new_owner}@example.com").status() == 200
}

pub fn field_of(person: TestClient, name: Str, field: Str) -> Text {
  person.get("/machines/{name}").json_at(field)
}

pub fn status_of(person: TestClient, name: Str) -> Text {
  person.get("/machines/{name}").text_at("status")
}

pub fn owner_of(person: TestClient, name: Str) -> Text {
  person.get("/machines/{name}").text_at("owner").trim_suffix("@example.com")
}

pub fn is_needed(person: TestClient, name: Str) -> Bool {
  field_of(person, name, "needed") == "true"
}

pub fn shows_wake(person: TestClient, name: Str) -> Bool {
  person.get("/machines/{name}").contains("wake_until")
}

pub fn expect_starts(person: TestClient, start_now: [Text], later: [Text]) {
  expect person.get("/starts").body
    == json.object().put("start_now", start_now).put("later", later).finish()
}

// Each of `projects` is a name, its hours asleep and its avoided cost. `days` is a query string.
pub fn expect_savings(person: TestClient, projects: [(Str, Str, Str)], total: Str, days: Str = "") {
  rows = projects.map(((project, hours, cost)) => {
    "\{\"project\":\"{project}\",\"hours_asleep\":{hours},\"avoided_cost\":{cost}}"
  })

  reply = person.get(if days.is_empty() { "/savings" } else { "/savings?{days}" })
  expect reply.body == "\{\"projects\":[{rows.join(",")}],\"total\":{total}}"
}

pub fn count_emails(since: Checkpoint) -> Int { since.outgoing_calls("MAIL").size }

pub fn count_emails_to(name: Str, since: Checkpoint) -> Int {
  since.outgoing_calls("MAIL {name}@example.com").size
}

pub fn last_email_to(name: Str, since: Checkpoint) -> Reply {
  last_as_reply(since.outgoing_calls("MAIL {name}@example.com"))
}

// The body of a report. `quiet` has nothing to tell.
pub data Seen {
  human_activity: Bool = false,
  calculating: Bool = false,
  unsaved_work: Text? = none,
  connections: List<Text> = [],
  working_for: List<Text> = [],
}

pub Seen is json.Json { writes_null = true }

pub const quiet = Seen {}

pub const calculating = Seen { calculating: true }

// A report of calls both to and from each of these.
pub fn busy_with(peers: List<Text>) -> Seen { Seen { connections: peers, working_for: peers } }

pub fn numbered(prefix: Str, count: Int, suffix: Str = "") -> List<Text> {
  List.filled_by(count, i => "{prefix}{i}{suffix}")
}

pub fn report(agent: TestClient, seen: Seen = quiet) -> Reply {
  agent.post("/agent/report", json.encode(seen))
}

// Has each agent send its report once a minute.
pub fn keep_reporting(minutes: Int, agents: [(TestClient, Seen)]) {
  for _ in 0..minutes {
    wait(1m)
    for (agent, seen) in agents { expect report(agent, seen).status() == 200 }
  }
}

// Machines that report nothing from the start are told to stop after this many minutes.
pub const minutes_until_due = 62

pub fn told(agent: TestClient, seen: Seen = quiet) -> Text {
  report(agent, seen).text_at("instruction")
}

// The instruction, and whether to hold writes off.
pub fn orders_for(agent: TestClient, seen: Seen = quiet) -> (Text, Bool) {
  reply = report(agent, seen)
  (reply.text_at("instruction"), json.decode<Bool>(reply.json_at("hold_writes")))
}

pub fn confirm_snapshot(agent: TestClient, revision: Str, bucket: Str = "snapshots") -> Reply {
  body = json.object().put("revision", revision).put("location", "s3://{bucket}/{revision}")
  agent.post("/agent/snapshot", body.finish())
}

pub fn confirm_stop(agent: TestClient) { expect agent.post("/agent/stopped", "").status() == 204 }
