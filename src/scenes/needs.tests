// Declaring what a machine needs, and what that keeps awake.
import json
import tasks
import server/scenarios { anonymous, kill, start, wait }
import ../main { with_server }
import ./helpers {
  Seen, add_person, confirm_snapshot, confirm_stop, expect_starts, field_of, keep_reporting, log_in,
  minutes_until_due, numbered, quiet, register, report, set_needs, status_of, told, try_pin,
  try_set_needs,
}

with scenarios

test "a machine may need up to 32 other registered machines, and any other list changes nothing" {
  with_server(() => {
    (ann, bob, workers) = (add_person("ann"), add_person("bob"), numbered("w", 33))
    _ = (register(ann, "nb"), register(ann, "nfs"), register(bob, "db"))
    for worker in workers { _ = register(bob, worker) }
    expect field_of(ann, "nb", "needs") == "[]"
    expect try_set_needs(ann, "nb", ["nfs", "db", "db"]).body == `{"needs":["db","nfs"]}`

    wrong_lists: List<List<Text>> = [["ghost"], ["nb"], ["DB"], workers, ["w0", ""]]
    for wrong in wrong_lists {
      refusal = try_set_needs(ann, "nb", wrong)
      expect refusal.status() == 400 and refusal.text_at("field") == "machines"
    }

    for wrong in [`{}`, `{"machines":null}`, `{"machines":"db"}`, `{"machines":[7]}`] {
      expect ann.put("/machines/nb/needs", wrong).status() == 400
    }

    expect field_of(ann, "nb", "needs") == `["db","nfs"]`
    expect try_set_needs(ann, "nb", workers[..32] + workers[..32]).json_at("needs")
      == json.encode(workers[..32].sorted())
    expect try_set_needs(ann, "nb", []).body == `{"needs":[]}`
  })
}

test "only its owner or an admin sets a machine's needs" {
  with_server(() => {
    (ann, bob, mia) = (add_person("ann"), add_person("bob"), add_person("mia", "manager"))
    (notebook, _) = (register(ann, "nb"), register(bob, "db"))
    for (caller, status) in [(bob, 403), (mia, 403), (notebook, 401), (anonymous(), 401)] {
      expect try_set_needs(caller, "nb", ["db"]).status() == status
    }

    expect try_set_needs(ann, "ghost", ["db"]).status() == 404
      and field_of(bob, "nb", "needs") == "[]"
    set_needs(log_in("admin"), "nb", ["db"])
    expect field_of(bob, "nb", "needs") == `["db"]`
  })
}

test "needs outlast sleep and restarts, but a removed machine leaves every list for good" {
  with_server(() => {
    (ann, bob) = (add_person("ann"), add_person("bob"))
    (notebook, api) = (register(ann, "nb"), register(ann, "api"))
    _ = (register(ann, "nfs"), register(bob, "db"))
    set_needs(ann, "nb", ["nfs", "db"])
    for agent in [notebook, api] { confirm_stop(agent) }
    set_needs(ann, "api", ["db"])
    set_needs(ann, "nfs", ["api"])
    expect field_of(bob, "db", "needed_by") == `["api","nb"]`

    expect bob.delete("/machines/db").status() == 204
    expect field_of(ann, "nb", "needs") == `["nfs"]`
    _ = (register(bob, "db"), report(notebook))
    kill()
    start([])
    expect field_of(ann, "nb", "needs") == `["nfs"]` and field_of(ann, "api", "needs") == "[]"
    expect field_of(bob, "db", "needed_by") == "[]"
  })
}

test "a machine that's removed just as it's declared a need isn't left on the list" {
  with_server(() => {
    (ann, bob) = (add_person("ann"), add_person("bob"))
    _ = (register(ann, "nb"), register(bob, "db"))
    replies = simulate(only: [], () => tasks.map_index(2, i => {
      if i == 0 { try_set_needs(ann, "nb", ["db"]) } else { bob.delete("/machines/db") }
    }))

    expect replies[1].status() == 204 and field_of(ann, "nb", "needs") == "[]"
  })
}

test "a declared need keeps a quiet helper awake until the list is cleared" {
  is_pinned = each(false, true)
  with_server(() => {
    ann = add_person("ann")
    agents = [
      (register(ann, "train"), Seen { calculating: not is_pinned }),
      (register(ann, "db"), quiet),
    ]
    set_needs(ann, "train", ["db"])
    if is_pinned { expect try_pin(ann, "train", hours: 24).status() == 200 }

    keep_reporting(180, agents)
    expect status_of(ann, "db") == "awake"
    for field in ["kept_awake_by", "needed_by"] { expect field_of(ann, "db", field) == `["train"]` }

    set_needs(ann, "train", [])
    keep_reporting(1, agents)
    expect status_of(ann, "db") == "warned" and field_of(ann, "db", "needed_by") == "[]"
  })
}

test "a file server waits until the notebook that needs it has saved its work and stopped" {
  with_server(() => {
    ann = add_person("ann")
    (notebook, nfs) = (register(ann, "nb"), register(ann, "nfs"))
    editing = Seen { unsaved_work: "r1" }
    keep_reporting(40, [(notebook, editing), (nfs, quiet)])
    set_needs(ann, "nb", ["nfs"])  // That isn't activity, so both warnings go on.
    expect status_of(ann, "nb") == "warned" and status_of(ann, "nfs") == "warned"

    keep_reporting(minutes_until_due - 40, [(notebook, editing), (nfs, quiet)])
    expect told(notebook, editing) == "save_snapshot" and told(nfs) == "stay_awake"
    expect confirm_snapshot(notebook, "r1").status() == 204 and told(nfs) == "stay_awake"
    expect told(notebook, editing) == "stop" and told(nfs) == "stay_awake"
    confirm_stop(notebook)
    expect told(nfs) == "stop"

    confirm_stop(nfs)
    expect_starts(ann, [], [])
    expect field_of(ann, "nb", "needs") == `["nfs"]`
  })
}

test "a helper doesn't wait for a machine that needs it only through one that has stopped" {
  with_server(() => {
    ann = add_person("ann")
    (a, b, db) = (register(ann, "a"), register(ann, "b"), register(ann, "db"))
    set_needs(ann, "a", ["b", "db"])
    set_needs(ann, "b", ["a"])
    keep_reporting(minutes_until_due - 1, [(db, quiet), (a, quiet), (b, quiet)])
    wait(1m)
    expect told(db) == "stay_awake" and told(a) == "stop" and told(db) == "stay_awake"

    confirm_stop(a)
    expect told(db) == "stop" and status_of(ann, "b") == "warned"
  })
}

test "a sleeping machine that's called on keeps its needs awake" {
  with_server(() => {
    ann = add_person("ann")
    (notebook, api, db) = (register(ann, "nb"), register(ann, "api"), register(ann, "db"))
    cache = register(ann, "cache")
    set_needs(ann, "api", ["db"])
    confirm_stop(api)
    keep_reporting(180, [
      (notebook, Seen { calculating: true, connections: ["api"] }),
      (db, quiet),
      (cache, Seen { working_for: ["api"] }),
    ])

    expect status_of(ann, "db") == "awake" and field_of(ann, "db", "kept_awake_by") == `["nb"]`
    expect status_of(ann, "cache") == "stopping"
    expect_starts(ann, ["api"], [])
  })
}
