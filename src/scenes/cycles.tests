// Machines that depend on each other, and so hold their writes until all of them have saved.
import server/scenarios { TestClient, wait }
import ../main { with_server }
import ./helpers {
  Seen, add_person, busy_with, confirm_snapshot, confirm_stop, field_of, keep_reporting,
  minutes_until_due, orders_for, register, status_of, told,
}

with scenarios

const a_editing = Seen { unsaved_work: "a1", connections: ["b"], working_for: ["b"] }
const b_editing = Seen { unsaved_work: "b1", connections: ["a"], working_for: ["a"] }

// Has the agents report 30 s apart, with work that keeps changing, until the first one's report at
// their deadline is next.
fn report_until_deadline(first: (TestClient, Seen), later: [(TestClient, Seen)]) {
  for minute in 1..minutes_until_due {
    wait(if minute == 1 { 1m } else { 30s })
    for i, (agent, seen) in [first] + later {
      if i == 1 { wait(30s) }
      unsaved_work = seen.unsaved_work.map(revision => Text("{revision}-{minute}"))
      expect orders_for(agent, Seen { ..seen, unsaved_work }) == ("stay_awake", false)
    }
  }

  wait(30s)
}

test "machines that keep each other busy stop together, once all have saved their work" {
  with_server(() => {
    ann = add_person("ann")
    (ping, pong) = (register(ann, "ping"), register(ann, "pong"))
    pinging = Seen { working_for: ["pong"] }
    ponging = Seen { working_for: ["ping"], unsaved_work: "r1" }
    keep_reporting(minutes_until_due, [(ping, pinging), (pong, ponging)])
    expect told(ping, pinging) == "stay_awake" and told(pong, ponging) == "save_snapshot"

    expect confirm_snapshot(pong, "r1").status() == 204
    expect told(ping, pinging) == "stop" and told(pong, ponging) == "stop"
  })
}

test "a machine holds its writes from its turn to save until the rest of its cycle has saved" {
  with_server(() => {
    ann = add_person("ann")
    (a, b) = (register(ann, "a"), register(ann, "b"))
    report_until_deadline((a, a_editing), [(b, b_editing)])
    expect orders_for(a, a_editing) == ("save_snapshot", true)
    wait(30s)
    expect orders_for(b, b_editing) == ("save_snapshot", true)

    wait(10s)
    expect confirm_snapshot(a, "a1").status() == 204
    expect orders_for(a, a_editing) == ("stay_awake", true)
    wait(20s)
    expect orders_for(a, a_editing) == ("stay_awake", true)

    wait(10s)
    expect confirm_snapshot(b, "b1").status() == 204
    expect orders_for(b, b_editing) == ("stop", false)
    confirm_stop(b)
    wait(50s)
    expect orders_for(a, a_editing) == ("stop", false)
  })
}

test "a cycle's hold doesn't reach its helper, and ends when someone uses any of it" {
  with_server(() => {
    ann = add_person("ann")
    (a, b, db) = (register(ann, "a"), register(ann, "b"), register(ann, "db"))
    (querying, written) =
      (Seen { ..a_editing, connections: ["b", "db"] }, Seen { unsaved_work: "d1" })
    report_until_deadline((a, querying), [(b, b_editing), (db, written)])
    expect orders_for(a, querying) == ("save_snapshot", true)
    wait(30s)
    expect orders_for(b, b_editing) == ("save_snapshot", true)
    wait(10s)
    expect confirm_snapshot(a, "a1").status() == 204
    expect orders_for(a, querying) == ("stay_awake", true)

    wait(5s)
    expect field_of(ann, "db", "stop_after") == field_of(ann, "a", "stop_after")
    expect orders_for(db, written) == ("stay_awake", false)
    wait(5s)
    expect orders_for(b, Seen { ..b_editing, human_activity: true }) == ("stay_awake", false)
    wait(10s)
    expect orders_for(a, querying) == ("stay_awake", false) and status_of(ann, "a") == "awake"
  })
}

test "a machine with nothing to save holds its writes while the rest of its cycle saves" {
  with_server(() => {
    ann = add_person("ann")
    (a, b) = (register(ann, "a"), register(ann, "b"))
    report_until_deadline((a, busy_with(["b"])), [(b, b_editing)])
    expect orders_for(a, busy_with(["b"])) == ("stay_awake", true)
  })
}
