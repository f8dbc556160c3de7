// These tests run the real server on a simulated network, disk and clock.
import tasks
import server/access_test { Customer }
import server/request_search
import server/scenarios { anonymous, checkpoint, kill, power_loss, start, wait }
import server/verbs { Verbs }
import ./machine { Report, Snapshot }
import ./scenes/helpers {
  Seen, add_person, calculating, confirm_snapshot, confirm_stop, count_emails, expect_savings,
  field_of, hand_over, keep_reporting, last_email_to, log_in, minutes_until_due, owner_of,
  path_of_person, quiet, register, remove_person, report, set_needs, status_of, told, try_hand_over,
  try_log_in, try_mark_stopped, try_pin, try_replace_key, try_set_needs, try_wake,
}

with scenarios

pub fn with_server(scene: fn()) { with_settings([], scene) }

// Here a machine that's quiet from the start is due to stop after four minutes.
pub fn with_quick_sweeps(scene: fn()) {
  with_settings(["IDLE_AFTER=1m", "WARNING_TIME=30s"], scene)
}

pub fn with_settings(more: [Str], scene: fn()) {
  smtp = "SMTP={scenarios.mail_relay_address("smtp")}"
  var settings: List<Str> = [
    "ADMIN_EMAIL=admin@example.com",
    "ADMIN_PASSWORD=admin's password",
    "MAIL_FROM=sweeper@example.com",
    smtp,
  ]

  settings.extend(more)
  scenarios.run(main, settings: settings, scene)
}

// A server with routes that no real one has: an agent may say which machine it speaks for, and
// anyone may give a machine to anyone. So only the rules on stored data stand in the way.
fn with_careless_server(scene: fn()) {
  admin: List<Str> = ["ADMIN_EMAIL=admin@example.com", "ADMIN_PASSWORD=admin's password"]
  scenarios.run(() => {
    serve_carelessly() catch _ { return 1 }
    0
  }, settings: admin, scene)
}

fn serve_carelessly() {
  options = saved_state.Options { members: members.Options { names: :emails } }
  with saved_state.Store = database.open(options),
      settings.Given = settings.give(policy.Policy {}) {
    members.add_admin_from_env("ADMIN_EMAIL", "ADMIN_PASSWORD", database, Role.admin.rank)
    http.serve(
      "127.0.0.1",
      scenarios.port,
      http.Config { staff_role: Role.admin.rank },
      sign_in,
      http.coded_errors,
      add_careless_routes,
      store: database.upkeep(),
    )
  }
}

fn add_careless_routes(edit router: http.Router<Text>) {
  accounts.add_routes(edit router)
  agent_routes.add_routes(edit router)
  machine_routes.add_routes(edit router)
  sweep.add_jobs(edit router)
  router.write("POST /give/:name/:id", give)
  router.with(http.Options { caller_kinds: ["team_key"] }, group => {
    group.write("POST /speak-for/:name/:news", speak_for)
  })
}

fn speak_for(
  agent: http.SignedIn<Text>,
  request: http.Request,
  name: Str,
  news: Str,
) -> http.Response {
  database.write(request, agent, (state, tx) => {
    match news {
      "report" => _ = state.answer_report(name, Report {}, policy.current(), tx.now)
      "snapshot" => _ = state.machines.update(name, it => {
        _ = it.confirm_snapshot("r1", Snapshot { location: "there", confirmed_at: tx.now })
      })
      else => state.mark_stopped(name, tx.now)
    }

    http.empty(204)
  })
}

test "whatever a route does, another machine's agent can't speak for mine" {
  (news, rule) = each(
    ("report", "only its own agent reports for a machine"),
    ("snapshot", "only its own agent reports for a machine"),
    ("stopped", "only its agent, its owner or an admin says that a machine stopped"),
  )
  other_owner = each("ann", "bob", "admin")
  with_careless_server(() => {
    (ann, _) = (add_person("ann"), add_person("bob"))
    (db, notebook) = (register(ann, "db"), register(log_in(other_owner), "nb"))
    keep_reporting(1, [(db, Seen { unsaved_work: "r1" }), (notebook, Seen { connections: ["db"] })])
    wait(1m)
    (before, since) = (ann.get("/machines/db").body, checkpoint())

    expect notebook.post("/speak-for/db/{news}", "").status() == 500 and since.was_logged(rule)
    expect ann.get("/machines/db").body == before

    expect db.post("/speak-for/db/{news}", "").status() == 204
    expect ann.get("/machines/db").body != before
  })
}

fn give(caller: http.SignedIn<Text>, request: http.Request, name: Str, id: Str) -> http.Response {
  database.write(request, caller, (state, _) => {
    _ = state.machines.update(name, it => it.owner = id)
    http.empty(204)
  })
}

test "whatever a route does, only I or an admin hand my machine over, to someone who can sign in" {
  caller = each("ann", "admin", "bob", "mia")
  with_careless_server(() => {
    admin = log_in("admin")
    _ = register(add_person("ann"), "db")
    _ = (add_person("bob"), add_person("leaver"), add_person("mia", "manager"))
    (bob, leaver) = (path_of_person(admin, 2), path_of_person(admin, 3))
    expect admin.delete(leaver).status() == 204

    for person in [leaver, "/people/nobody", bob] {
      since = checkpoint()
      status = log_in(caller).post(person.replace("/people", "/give/db"), "").status()
      if person == bob and (caller == "ann" or caller == "admin") {
        expect status == 204 and owner_of(admin, "db") == "bob"
      } else {
        expect status == 500 and since.was_logged("only its owner or an admin hands a machine over")
        expect owner_of(admin, "db") == "ann"
      }
    }
  })
}

test "whatever a route does, a new owner doesn't inherit a warning that's partly spent" {
  with_careless_server(() => {
    admin = log_in("admin")
    (db, _) = (register(admin, "db"), add_person("bob"))
    keep_reporting(40, [(db, quiet)])
    since = checkpoint()
    expect admin.post(path_of_person(admin, 1).replace("/people", "/give/db"), "").status() == 500
    expect since.was_logged("a warning gives each owner all of the warning time")
  })
}

test "a time that's out of range stops the server from starting" {
  scenarios.run(
    main,
    autostart: false,
    settings: [
      "SMTP=log",
      "MAIL_FROM=sweeper@example.com",
      each("WARNING_TIME=0s", "IDLE_AFTER=31d"),
    ],
    () => { expect scenarios.run_command("").exit_code == 2 },
  )
}

test "whatever fails, an acknowledged pin, snapshot or stop is kept" {
  set_time_limit(5m)
  with_server(() => {
    admin = log_in("admin")
    (_, notebook, db) = (register(admin, "gpu"), register(admin, "nb"), register(admin, "db"))
    _ = report(notebook, Seen { unsaved_work: "r1" })
    replies = simulate(() => tasks.map_index(3, i => match i {
      0 => try_pin(admin, "gpu", hours: 1)
      1 => confirm_snapshot(notebook, "r1")
      else => db.post("/agent/stopped", "")
    }))

    if replies[0].end is :status(200) { expect admin.get("/machines/gpu").contains("pinned_until") }
    if replies[1].end is :status(204) { expect admin.get("/machines/nb").contains("s3://") }
    if replies[2].end is :status(204) { expect status_of(admin, "db") == "asleep" }
  })
}

test "a handover moves all of an owner's rights at once, and outlasts a restart" {
  with_server(() => {
    (ann, bob) = (add_person("ann"), add_person("bob"))
    notebook = register(ann, "nb")
    keep_reporting(1, [(notebook, Seen { ..calculating, unsaved_work: "r1" })])
    expect confirm_snapshot(notebook, "r1").status() == 204
    reply = try_hand_over(ann, "nb", "BOB@example.com")
    expect reply.status() == 200 and reply.body == `{"owner":"bob@example.com"}`
    expect ann.get("/machines").text_at("machines.0.owner") == "bob@example.com"

    power_loss()
    start([])
    expect ann.get("/machines").text_at("machines.0.owner") == "bob@example.com"
    expect told(notebook, calculating) == "stay_awake"
    for refusal in [
      try_pin(ann, "nb", hours: 24),
      try_set_needs(ann, "nb", []),
      try_replace_key(ann, "nb"),
      try_mark_stopped(ann, "nb"),
      ann.delete("/machines/nb"),
      try_hand_over(ann, "nb", "ann@example.com"),
    ] {
      expect refusal.status() == 403
    }

    expect bob.get("/machines/nb").contains("s3://")
      and not ann.get("/machines/nb").contains("s3://")
    expect try_pin(bob, "nb", hours: 24).status() == 200
    hand_over(bob, "nb", "ann")
    expect owner_of(bob, "nb") == "ann"
  })
}

test "an admin hands over a removed person's machine, and its new owner is warned" {
  with_server(() => {
    (admin, ann, bob) = (log_in("admin"), add_person("ann"), add_person("bob"))
    (train, since) = (register(ann, "train"), checkpoint())
    keep_reporting(1, [(train, calculating)])
    remove_person(admin, 1)
    expect try_hand_over(admin, "train", "ann@example.com").status() == 400
    hand_over(admin, "train", "bob")
    expect try_hand_over(bob, "train", "ann@example.com").status() == 400

    keep_reporting(60, [(train, calculating)])
    keep_reporting(33, [(train, quiet)])
    expect count_emails(since) == 1
    expect last_email_to("bob", since).contains("train will be shut")
    expect bob.get("/warnings").text_at("machines.0.name") == "train"

    expect try_replace_key(bob, "train").status() == 201 and report(train).status() == 401
  })
}

test "a machine that's handed over keeps its pin, needs, connections and place on others' lists" {
  with_server(() => {
    (ann, _) = (add_person("ann"), add_person("bob"))
    agents = [
      (register(ann, "nb"), calculating),
      (register(ann, "api"), Seen { connections: ["db"], working_for: ["nb"] }),
      (register(ann, "db"), quiet),
    ]
    set_needs(ann, "nb", ["api"])
    set_needs(ann, "api", ["db"])
    pinned_until = try_pin(ann, "api", hours: 24).json_at("pinned_until")
    keep_reporting(1, agents)
    before = ann.get("/machines/api").body

    hand_over(ann, "api", "bob")
    expect ann.get("/machines/api").body == before.replace("ann@", "bob@")
    expect field_of(ann, "api", "pinned_until") == pinned_until
    expect field_of(ann, "api", "needs") == `["db"]`
      and field_of(ann, "api", "needed_by") == `["nb"]`
    expect owner_of(ann, "db") == "ann" and owner_of(ann, "nb") == "ann"

    keep_reporting(180, agents)
    expect ["nb", "api", "db"].all(name => status_of(ann, name) == "awake")
  })
}

test "only its owner or an admin hands a machine over, and only to someone with an account" {
  with_server(() => {
    (ann, bob, mia) = (add_person("ann"), add_person("bob"), add_person("mia", "manager"))
    notebook = register(ann, "nb")
    keep_reporting(1, [(notebook, calculating)])
    before = ann.get("/machines/nb").body
    for (caller, address, status) in [
      (bob, "bob@example.com", 403),
      (mia, "mia@example.com", 403),
      (bob, "nobody@example.com", 403),
      (notebook, "bob@example.com", 401),
      (anonymous(), "bob@example.com", 401),
      (ann, "nobody@example.com", 400),
      (ann, "", 400),
      (ann, "ann@example.com", 200),
    ] {
      expect try_hand_over(caller, "nb", address).status() == status
    }

    for wrong in [`{}`, `{"owner":null}`, `{"owner":7}`] {
      expect ann.put("/machines/nb/owner", wrong).status() == 400
    }

    expect try_hand_over(ann, "ghost", "bob@example.com").status() == 404
    expect ann.get("/machines/nb").body == before
    hand_over(ann, "nb", "mia")
    expect owner_of(ann, "nb") == "mia"
  })
}

test "a new owner's address is matched as at login, and returned as it's spelled on their account" {
  with_server(() => {
    admin = log_in("admin")
    _ = (add_person("Zoë"), register(admin, "nb"))
    for (address, is_match) in [
      ("zoë@example.com", true),
      ("ZOË@EXAMPLE.COM", true),
      ("zoe@example.com", false),
      (" Zoë@example.com ", true),
      ("Zoë", false),
    ] {
      expect (try_log_in(address, "Zoë's password").status() == 200) == is_match
      reply = try_hand_over(admin, "nb", address)
      expect reply.status() == if is_match { 200 } else { 400 }
      expect reply.contains("Zoë@example.com") == is_match
    }
  })
}

test "when an owner hands a machine to two people at once, just one of them gets it" {
  with_server(() => {
    (ann, names) = (add_person("ann"), ["bob", "cy"])
    _ = (names.map(name => add_person(name)), register(ann, "nb"))
    statuses = simulate(only: [], () => tasks.map_index(2, i => {
      try_hand_over(ann, "nb", "{names[i]}@example.com").status()
    }))

    expect statuses == if owner_of(ann, "nb") == "bob" { [200, 403] } else { [403, 200] }
  })
}

test "naming a machine's present owner doesn't start its warning over, or email anyone" {
  is_silent = each(false, true)
  with_server(() => {
    ann = add_person("ann")
    db = register(ann, "db")
    if is_silent { wait(40m) } else { keep_reporting(40, [(db, quiet)]) }
    (before, since) = (ann.get("/warnings").body, checkpoint())
    for caller in [ann, log_in("admin")] { hand_over(caller, "db", "ANN") }
    wait(4m)
    expect ann.get("/warnings").body == before and count_emails(since) == 0
  })
}

test "a handover doesn't bring a deadline forward, even if WARNING_TIME has been shortened" {
  with_server(() => {
    (ann, _) = (add_person("ann"), add_person("bob"))
    keep_reporting(40, [(register(ann, "db"), quiet)])
    stop_after = field_of(ann, "db", "stop_after")
    kill()
    start(["WARNING_TIME=1s"])
    hand_over(ann, "db", "bob")
    expect field_of(ann, "db", "stop_after") == stop_after
  })
}

test "an order to stop from before a handover may be confirmed, but isn't repeated unwarned" {
  does_stop = each(false, true)
  with_server(() => {
    (ann, bob) = (add_person("ann"), add_person("bob"))
    db = register(ann, "db")
    keep_reporting(minutes_until_due, [(db, quiet)])
    expect told(db) == "stop"
    since = checkpoint()
    hand_over(ann, "db", "bob")
    wait(10s)
    expect status_of(bob, "db") == "stopping"
    expect last_email_to("bob", since).contains("db was told to stop before it became yours.")

    if not does_stop {
      keep_reporting(29, [(db, quiet)])
      expect told(db) == "stay_awake" and status_of(bob, "db") == "warned"
      wait(1m)
      expect told(db) == "stop"
    }

    confirm_stop(db)
    wait(3h)
    expect_savings(log_in("admin"), [("churn", "3.00", "6.00")], total: "6.00")
  })
}

// A scientist and their machine's agent, for the tests that find each route by themselves.
fn set_up_scientist(name: Str) -> Customer {
  scientist = add_person(name)
  agent = register(scientist, "{name}-notebook")
  _ = report(agent, Seen { unsaved_work: "r1", connections: ["{name}-notebook"] })
  _ = confirm_snapshot(agent, "r1")
  _ = try_pin(scientist, "{name}-notebook", hours: 1)
  confirm_stop(register(scientist, "{name}-db"))
  set_needs(scientist, "{name}-notebook", ["{name}-db"])
  expect try_wake(scientist, "{name}-db").status() == 200

  // Without a request to copy, the access test takes an address from GET /machines. That gives a
  // machine to the other scientist, whose warnings then rightly show it.
  hand_over(scientist, "{name}-db", name)
  wait(5m)  // The machine falls silent, so there's a warning to show.
  Customer {
    people: [scientist, agent],
    staff: [log_in("admin")],
    staff_only: ["/people/*", "/savings"],
  }
}

test "no route lets one scientist change another's machines" {
  set_time_limit(5m)
  access_test.run(with_server, set_up_scientist, [
    :shared("GET /machines"),
    :shared("GET /machines/:name"),
    :shared("GET /starts"),
    // Anyone's machine may be listed. A scene and a proved rule cover whose list may be set.
    :shared("PUT /machines/:name/needs"),
  ])
}

test "no sequence of requests breaks a rule, panics or gets a 500" (seed: request_search.Seed) {
  set_time_limit(5m)
  request_search.run(with_server, seed, set_up_scientist)
}
