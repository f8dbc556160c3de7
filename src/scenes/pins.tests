// Pinning a machine, which keeps it and its helpers awake for a while.
import tasks
import server/scenarios { wait }
import ../main { with_server, with_settings }
import ./helpers {
  Seen, add_person, confirm_stop, field_of, is_needed, keep_reporting, log_in, quiet, register,
  report, status_of, try_pin,
}

with scenarios

test "a pin keeps a machine and its helpers needed until it runs out or is taken off" {
  with_server(() => {
    (ann, bob) = (add_person("ann"), add_person("bob"))
    agents = [
      (register(ann, "notebook"), Seen { connections: ["db"] }),
      (register(bob, "db"), quiet),
    ]
    expect try_pin(bob, "notebook", hours: 1).status() == 403
    expect try_pin(ann, "notebook", hours: 0).status() == 400
    expect try_pin(ann, "notebook", hours: 721).status() == 400

    expect try_pin(ann, "notebook", hours: 1).is_time_near("pinned_until", 1h)
    expect bob.delete("/machines/notebook/pin").status() == 403
    keep_reporting(59, agents)
    expect is_needed(ann, "db")
    keep_reporting(1, agents)
    expect not is_needed(ann, "db")

    expect not ann.get("/machines/notebook").contains("pinned_until")
    expect try_pin(log_in("admin"), "notebook", hours: 720).status() == 200
    expect ann.get("/machines/notebook").is_time_near("pinned_until", 720h)
    expect is_needed(ann, "db")
    expect ann.delete("/machines/notebook/pin").status() == 204
    expect not is_needed(ann, "db")
  })
}

test "a new pin replaces the old one, even if it's shorter" {
  with_server(() => {
    ann = add_person("ann")
    _ = register(ann, "nb")
    for hours in [24, 1] { expect try_pin(ann, "nb", hours).status() == 200 }
    expect ann.get("/machines/nb").is_time_near("pinned_until", 1h)
  })
}

test "a sleeping machine can be pinned, for when it wakes" {
  with_server(() => {
    ann = add_person("ann")
    db = register(ann, "db")
    confirm_stop(db)
    expect try_pin(ann, "db", hours: 24).status() == 200 and status_of(ann, "db") == "asleep"
    keep_reporting(120, [(db, quiet)])
    expect status_of(ann, "db") == "awake" and field_of(ann, "db", "kept_awake_by") == `["db"]`
  })
}

test "when a pin races with an order to stop, just one of them wins" {
  with_settings(["IDLE_AFTER=1s", "WARNING_TIME=1s"], () => {
    admin = log_in("admin")
    db = register(admin, "db")
    _ = report(db)
    wait(4s)
    expect status_of(admin, "db") == "warned"
    replies = simulate(only: [], () => tasks.map_index(2, i => {
      if i == 0 { try_pin(admin, "db", hours: 1) } else { report(db) }
    }))

    expect (replies[0].status() == 200) != (replies[1].text_at("instruction") == "stop")
  })
}
