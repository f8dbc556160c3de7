// Orders to stop, and the order in which a group gets them.
import server/scenarios { wait }
import ../main { with_server }
import ./helpers {
  Seen, add_person, confirm_snapshot, confirm_stop, is_needed, keep_reporting, minutes_until_due,
  quiet, register, report, status_of, told, try_mark_stopped, try_pin,
}

with scenarios

test "an idle machine is told to stop when its warning runs out, and wakes with its next report" {
  with_server(() => {
    ann = add_person("ann")
    db = register(ann, "db")
    keep_reporting(minutes_until_due - 1, [(db, quiet)])
    expect told(db) == "stay_awake"
    wait(1m)
    expect told(db) == "stop" and told(db) == "stop" and status_of(ann, "db") == "stopping"
    expect ann.get("/warnings").text_at("machines.0.status") == "stopping"
    expect try_pin(ann, "db", hours: 1).text_at("error") == "stopping"

    confirm_stop(db)
    expect status_of(ann, "db") == "asleep" and ann.get("/warnings").int_at("machines.size") == 0
    expect told(db) == "stay_awake" and is_needed(ann, "db")
  })
}

test "an order to stop is withdrawn at once by a new need, even under a used idempotency key" {
  with_server(() => {
    ann = add_person("ann")
    (db, notebook) = (register(ann, "db"), register(ann, "notebook"))
    keep_reporting(minutes_until_due, [(db, quiet)])
    repeating = db.with_header("idempotency-key", "k")
    expect told(repeating) == "stop"

    _ = report(notebook, Seen { human_activity: true, connections: ["db"] })
    expect told(repeating) == "stay_awake" and status_of(ann, "db") == "awake"
  })
}

test "a group stops from the notebook down, and each saves its work first" {
  with_server(() => {
    ann = add_person("ann")
    (notebook, worker, db) = (register(ann, "nb"), register(ann, "worker"), register(ann, "db"))
    editing = Seen { unsaved_work: "n1", connections: ["worker"] }
    (querying, written) = (Seen { connections: ["db"] }, Seen { unsaved_work: "d1" })
    keep_reporting(minutes_until_due, [(notebook, editing), (worker, querying), (db, written)])
    expect told(db, written) == "stay_awake" and told(worker, querying) == "stay_awake"

    expect told(notebook, editing) == "save_snapshot"
    expect confirm_snapshot(notebook, "n1").status() == 204
    expect told(notebook, Seen { ..editing, unsaved_work: "n2" }) == "save_snapshot"
    expect confirm_snapshot(notebook, "n2").status() == 204
    expect told(notebook, Seen { ..editing, unsaved_work: "n2" }) == "stop"
    expect told(worker, querying) == "stay_awake"

    confirm_stop(notebook)
    expect told(worker, querying) == "stop" and told(db, written) == "stay_awake"
    confirm_stop(worker)
    expect told(db, written) == "save_snapshot" and confirm_snapshot(db, "d1").status() == 204
    expect told(db, written) == "stop"
  })
}

test "a machine that goes down unconfirmed holds its helper until its owner says that it stopped" {
  with_server(() => {
    (ann, bob) = (add_person("ann"), add_person("bob"))
    (notebook, db) = (register(ann, "notebook"), register(bob, "db"))
    keep_reporting(minutes_until_due, [(notebook, Seen { connections: ["db"] }), (db, quiet)])
    keep_reporting(10, [(db, quiet)])
    expect status_of(ann, "notebook") == "stopping" and status_of(ann, "db") == "awake"

    expect try_mark_stopped(bob, "notebook").status() == 403
    expect try_mark_stopped(ann, "notebook").status() == 204
    keep_reporting(31, [(db, quiet)])
    expect told(db) == "stop"
  })
}
