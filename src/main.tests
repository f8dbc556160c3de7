// Scenes run the real server on a simulated network, disk and clock. This file starts it, and has
// the scenes about the server as a whole. scenes/ has a file for each other subject.
import tasks
import server/access_test { Customer }
import server/request_search
import server/scenarios { checkpoint, wait }
import server/verbs { Verbs }
import ./machine { Report, Snapshot }
import ./orders
import ./scenes/helpers {
  Seen, add_person, confirm_snapshot, confirm_stop, hand_over, keep_reporting, log_in, owner_of,
  path_of_person, quiet, register, report, set_needs, status_of, try_pin, try_wake,
}

with scenarios

pub fn with_server(scene: fn()) { with_settings([], scene) }

// Here a machine that's quiet from the start is due to stop after four minutes.
pub fn with_quick_sweeps(scene: fn()) {
  with_settings(["IDLE_AFTER=1m", "WARNING_TIME=30s"], scene)
}

pub fn with_settings(more: [Str], scene: fn()) {
  smtp = "SMTP={scenarios.mail_relay_address("smtp")}"
  var settings: List<Str> = [
    "ADMIN_EMAIL=admin@example.com",
    "ADMIN_PASSWORD=admin's password",
    "MAIL_FROM=sweeper@example.com",
    smtp,
  ]

  settings.extend(more)
  scenarios.run(main, settings: settings, scene)
}

// A server with routes that no real one has: an agent may say which machine it speaks for, and
// anyone may give a machine to anyone. So only the rules on stored data stand in the way.
fn with_careless_server(scene: fn()) {
  admin: List<Str> = ["ADMIN_EMAIL=admin@example.com", "ADMIN_PASSWORD=admin's password"]
  scenarios.run(() => {
    serve_carelessly() catch _ { return 1 }
    0
  }, settings: admin, scene)
}

fn serve_carelessly() {
  options = saved_state.Options { members: members.Options { names: :emails } }
  with saved_state.Store = database.open(options),
      settings.Given = settings.give(policy.Policy {}) {
    members.add_admin_from_env("ADMIN_EMAIL", "ADMIN_PASSWORD", database, Role.admin.rank)
    http.serve(
      "127.0.0.1",
      scenarios.port,
      http.Config { staff_role: Role.admin.rank },
      sign_in,
      http.coded_errors,
      add_careless_routes,
      store: database.upkeep(),
    )
  }
}

fn add_careless_routes(edit router: http.Router<Text>) {
  accounts.add_routes(edit router)
  agent_routes.add_routes(edit router)
  machine_routes.add_routes(edit router)
  sweep.add_jobs(edit router)
  router.write("POST /give/:name/:id", give)
  router.with(http.Options { caller_kinds: ["team_key"] }, group => {
    group.write("POST /speak-for/:name/:news", speak_for)
  })
}

fn speak_for(
  agent: http.SignedIn<Text>,
  request: http.Request,
  name: Str,
  news: Str,
) -> http.Response {
  database.write(request, agent, (state, tx) => {
    match news {
      "report" => _ = orders.answer_report(edit state, name, Report {}, policy.current(), tx.now)
      "snapshot" => _ = state.machines.update(name, it => {
        _ = it.confirm_snapshot("r1", Snapshot { location: "there", confirmed_at: tx.now })
      })
      else => state.mark_stopped(name, tx.now)
    }

    http.empty(204)
  })
}

fn give(caller: http.SignedIn<Text>, request: http.Request, name: Str, id: Str) -> http.Response {
  database.write(request, caller, (state, _) => {
    _ = state.machines.update(name, it => it.owner = id)
    http.empty(204)
  })
}

// A scientist and their machine's agent, for the tests that find each route by themselves.
fn set_up_scientist(name: Str) -> Customer {
  scientist = add_person(name)
  agent = register(scientist, "{name}-notebook")
  _ = report(agent, Seen { unsaved_work: "r1", connections: ["{name}-notebook"] })
  _ = confirm_snapshot(agent, "r1")
  _ = try_pin(scientist, "{name}-notebook", hours: 1)
  confirm_stop(register(scientist, "{name}-db"))
  set_needs(scientist, "{name}-notebook", ["{name}-db"])
  expect try_wake(scientist, "{name}-db").status() == 200

  // Without a request to copy, the access test takes an address from GET /machines. That gives a
  // machine to the other scientist, whose warnings then rightly show it.
  hand_over(scientist, "{name}-db", name)
  wait(5m)  // The machine falls silent, so there's a warning to show.
  Customer {
    people: [scientist, agent],
    staff: [log_in("admin")],
    staff_only: ["/people/*", "/savings"],
  }
}

test "a time that's out of range stops the server from starting" {
  scenarios.run(
    main,
    autostart: false,
    settings: [
      "SMTP=log",
      "MAIL_FROM=sweeper@example.com",
      each("WARNING_TIME=0s", "IDLE_AFTER=31d"),
    ],
    () => { expect scenarios.run_command("").exit_code == 2 },
  )
}

test "whatever fails, an acknowledged pin, snapshot or stop is kept" {
  set_time_limit(5m)
  with_server(() => {
    admin = log_in("admin")
    (_, notebook, db) = (register(admin, "gpu"), register(admin, "nb"), register(admin, "db"))
    _ = report(notebook, Seen { unsaved_work: "r1" })
    replies = simulate(() => tasks.map_index(3, i => match i {
      0 => try_pin(admin, "gpu", hours: 1)
      1 => confirm_snapshot(notebook, "r1")
      else => db.post("/agent/stopped", "")
    }))

    if replies[0].end is :status(200) { expect admin.get("/machines/gpu").contains("pinned_until") }
    if replies[1].end is :status(204) { expect admin.get("/machines/nb").contains("s3://") }
    if replies[2].end is :status(204) { expect status_of(admin, "db") == "asleep" }
  })
}

test "whatever a route does, another machine's agent can't speak for mine" {
  (news, rule) = each(
    ("report", "only its own agent reports for a machine"),
    ("snapshot", "only its own agent reports for a machine"),
    ("stopped", "only its agent, its owner or an admin says that a machine stopped"),
  )
  other_owner = each("ann", "bob", "admin")
  with_careless_server(() => {
    (ann, _) = (add_person("ann"), add_person("bob"))
    (db, notebook) = (register(ann, "db"), register(log_in(other_owner), "nb"))
    keep_reporting(1, [(db, Seen { unsaved_work: "r1" }), (notebook, Seen { connections: ["db"] })])
    wait(1m)
    (before, since) = (ann.get("/machines/db").body, checkpoint())

    expect notebook.post("/speak-for/db/{news}", "").status() == 500 and since.was_logged(rule)
    expect ann.get("/machines/db").body == before

    expect db.post("/speak-for/db/{news}", "").status() == 204
    expect ann.get("/machines/db").body != before
  })
}

test "whatever a route does, only I or an admin hand my machine over, to someone who can sign in" {
  caller = each("ann", "admin", "bob", "mia")
  with_careless_server(() => {
    admin = log_in("admin")
    _ = register(add_person("ann"), "db")
    _ = (add_person("bob"), add_person("leaver"), add_person("mia", "manager"))
    (bob, leaver) = (path_of_person(admin, 2), path_of_person(admin, 3))
    expect admin.delete(leaver).status() == 204

    for person in [leaver, "/people/nobody", bob] {
      since = checkpoint()
      status = log_in(caller).post(person.replace("/people", "/give/db"), "").status()
      if person == bob and (caller == "ann" or caller == "admin") {
        expect status == 204 and owner_of(admin, "db") == "bob"
      } else {
        expect status == 500 and since.was_logged("only its owner or an admin hands a machine over")
        expect owner_of(admin, "db") == "ann"
      }
    }
  })
}

test "whatever a route does, a new owner doesn't inherit a warning that's partly spent" {
  with_careless_server(() => {
    admin = log_in("admin")
    (db, _) = (register(admin, "db"), add_person("bob"))
    keep_reporting(40, [(db, quiet)])
    since = checkpoint()
    expect admin.post(path_of_person(admin, 1).replace("/people", "/give/db"), "").status() == 500
    expect since.was_logged("a warning gives each owner all of the warning time")
  })
}

test "no route lets one scientist change another's machines" {
  set_time_limit(5m)
  access_test.run(with_server, set_up_scientist, [
    :shared("GET /machines"),
    :shared("GET /machines/:name"),
    :shared("GET /starts"),
    // Anyone's machine may be listed. A scene and a proved rule cover whose list may be set.
    :shared("PUT /machines/:name/needs"),
  ])
}

test "no sequence of requests breaks a rule, panics or gets a 500" (seed: request_search.Seed) {
  set_time_limit(5m)
  request_search.run(with_server, seed, set_up_scientist)
}
