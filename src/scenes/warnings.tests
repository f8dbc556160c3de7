// Giving and withdrawing warnings. emails.tests has the emails about them.
import server/scenarios { kill, start, wait }
import ../main { with_server, with_settings }
import ./helpers {
  Seen, add_person, calculating, keep_reporting, quiet, register, report, status_of, told, try_pin,
}

with scenarios

test "the owner of an idle machine is warned, and any need for it withdraws the warning" {
  with_server(() => {
    (ann, bob) = (add_person("ann"), add_person("bob"))
    (db, notebook) = (register(ann, "db"), register(bob, "notebook"))
    agents = [(db, quiet), (notebook, Seen { human_activity: true })]
    keep_reporting(31, agents)
    expect status_of(ann, "db") == "awake"

    keep_reporting(1, agents)
    expect ann.get("/warnings").text_at("machines.0.name") == "db"
    expect bob.get("/warnings").int_at("machines.size") == 0
    expect report(db).text_at("stop_after").starts_with("2027-03-01T10:02:00")
    expect ann.get("/warnings").text_at("machines.0.stop_after") == report(db).text_at("stop_after")

    match each("activity", "pin", "connection") {
      "activity" => _ = report(db, calculating)
      "pin" => _ = try_pin(ann, "db", hours: 1)
      else => {
        _ = report(notebook, Seen { human_activity: true, connections: ["db"] })
        keep_reporting(1, agents)
      }
    }

    expect status_of(ann, "db") == "awake" and ann.get("/warnings").int_at("machines.size") == 0
  })
}

test "a silent machine is listed for its owner, and neither it nor its helper is warned" {
  with_server(() => {
    ann = add_person("ann")
    _ = report(register(ann, "notebook"), Seen { connections: ["db"] })
    keep_reporting(70, [(register(ann, "db"), quiet)])

    warnings = ann.get("/warnings")
    expect warnings.int_at("machines.size") == 1 and warnings.json_at("machines.0.silent") == "true"
    expect status_of(ann, "notebook") == "awake" and status_of(ann, "db") == "awake"
  })
}

test "a warning that ran out while the service was down is given again" {
  with_server(() => {
    ann = add_person("ann")
    db = register(ann, "db")
    keep_reporting(40, [(db, quiet)])
    kill()
    wait(1h)
    start([])
    expect told(db) == "stay_awake" and status_of(ann, "db") == "awake"
  })
}

test "a warning lasts for WARNING_TIME, and a restart with a shorter one doesn't cut it short" {
  with_settings(["IDLE_AFTER=1m", "WARNING_TIME=10m"], () => {
    db = register(add_person("ann"), "db")
    keep_reporting(3, [(db, quiet)])
    expect report(db).text_at("stop_after").starts_with("2027-03-01T09:13:00")

    kill()
    start(["WARNING_TIME=1s"])
    keep_reporting(9, [(db, quiet)])
    expect told(db) == "stay_awake"
    wait(1m)
    expect told(db) == "stop"
  })
}
