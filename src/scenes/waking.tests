// Asking to wake a machine, and what's listed to start. savings.tests follows a whole morning's
// wake.
import tasks
import server/scenarios { anonymous, kill, start }
import ../main { with_server, with_settings }
import ./helpers {
  add_person, confirm_stop, expect_starts, field_of, is_needed, keep_reporting, log_in,
  minutes_until_due, quiet, register, report, set_needs, shows_wake, status_of, told, try_pin,
  try_wake,
}

with scenarios

test "only its owner or an admin asks to wake a machine, or withdraws that" {
  with_server(() => {
    (ann, bob, mia) = (add_person("ann"), add_person("bob"), add_person("mia", "manager"))
    notebook = register(ann, "nb")
    confirm_stop(notebook)
    outsiders = [(bob, 403), (mia, 403), (notebook, 401), (anonymous(), 401)]
    for allowed in [ann, log_in("admin")] {
      for (caller, status) in outsiders { expect try_wake(caller, "nb").status() == status }
      expect not shows_wake(ann, "nb") and try_wake(allowed, "nb").status() == 200
      for (caller, status) in outsiders {
        expect caller.delete("/machines/nb/wake").status() == status
      }

      expect shows_wake(ann, "nb")
      for _ in 0..2 { expect allowed.delete("/machines/nb/wake").status() == 204 }
    }

    expect try_wake(ann, "ghost").status() == 404
      and ann.delete("/machines/ghost/wake").status() == 404
  })
}

test "only a sleeping machine can be asked to wake" {
  with_server(() => {
    ann = add_person("ann")
    db = register(ann, "db")
    for (minutes, status) in [(0, "awake"), (40, "warned"), (minutes_until_due - 40, "stopping")] {
      keep_reporting(minutes, [(db, quiet)])
      expect status_of(ann, "db") == status and try_wake(ann, "db").status() == 409
      expect ann.delete("/machines/db/wake").status() == 204
    }
  })
}

test "a request to wake keeps a machine's needs awake for IDLE_AFTER, and can be renewed" {
  with_settings(["IDLE_AFTER=10m", "WARNING_TIME=1m"], () => {
    ann = add_person("ann")
    (notebook, agents) = (register(ann, "nb"), [(register(ann, "db"), quiet)])
    set_needs(ann, "nb", ["db"])
    confirm_stop(notebook)
    for _ in 0..3 {
      expect try_wake(ann, "nb").is_time_near("wake_until", 10m)
      expect ann.get("/machines").is_time_near("machines.1.wake_until", 10m)
      keep_reporting(9, agents)
    }

    // None of these ends it.
    confirm_stop(notebook)
    expect notebook.post("/agent/report", `{}`).status() == 400
    kill()
    start([])
    expect status_of(ann, "nb") == "asleep" and status_of(ann, "db") == "awake"
    for name in ["nb", "db"] { expect field_of(ann, name, "kept_awake_by") == `["nb"]` }

    keep_reporting(1, agents)
    expect not shows_wake(ann, "nb") and not is_needed(ann, "nb") and not is_needed(ann, "db")
  })
}

test "a request to wake doesn't outlast a report, even one that races with it" {
  with_server(() => {
    ann = add_person("ann")
    notebook = register(ann, "nb")
    confirm_stop(notebook)
    _ = simulate(only: [], () => tasks.map_index(2, i => {
      if i == 0 { try_wake(ann, "nb") } else { report(notebook) }
    }))

    confirm_stop(notebook)
    expect not shows_wake(ann, "nb") and not is_needed(ann, "nb")
  })
}

test "a pin alone wakes nothing, and a sleeping machine that isn't needed holds nothing back" {
  with_server(() => {
    ann = add_person("ann")
    (notebook, api, db) = (register(ann, "nb"), register(ann, "api"), register(ann, "db"))
    set_needs(ann, "nb", ["api"])
    set_needs(ann, "api", ["db"])
    for agent in [notebook, api] { confirm_stop(agent) }
    expect try_pin(ann, "nb", hours: 24).status() == 200
    expect_starts(ann, [], [])
    keep_reporting(40, [(db, quiet)])
    expect status_of(ann, "db") == "warned"
    keep_reporting(minutes_until_due - 40, [(db, quiet)])
    expect told(db) == "stop"
  })
}

test "machines that need each other stop before their helper, and start together after it" {
  with_server(() => {
    ann = add_person("ann")
    (a, b, db) = (register(ann, "a"), register(ann, "b"), register(ann, "db"))
    set_needs(ann, "a", ["b", "db"])
    set_needs(ann, "b", ["a"])
    keep_reporting(minutes_until_due, [(db, quiet), (a, quiet), (b, quiet)])
    expect told(a) == "stop" and told(b) == "stop" and told(db) == "stay_awake"
    for agent in [a, b] { confirm_stop(agent) }
    expect told(db) == "stop"
    confirm_stop(db)

    expect try_wake(ann, "b").status() == 200
    expect_starts(ann, ["db"], ["a", "b"])
    _ = report(db)
    expect_starts(ann, ["a", "b"], [])
  })
}

test "a machine waits for a helper that has been told to stop, whichever way that ends" {
  does_stop = each(false, true)
  with_server(() => {
    ann = add_person("ann")
    (notebook, db) = (register(ann, "nb"), register(ann, "db"))
    set_needs(ann, "nb", ["db"])
    confirm_stop(notebook)
    keep_reporting(minutes_until_due, [(db, quiet)])
    expect told(db) == "stop" and try_wake(ann, "nb").status() == 200
    expect_starts(ann, [], ["nb"])

    if does_stop {
      confirm_stop(db)
      expect_starts(ann, ["db"], ["nb"])
    } else {
      expect told(db) == "stay_awake"
      expect_starts(ann, ["nb"], [])
    }
  })
}
