// What counts as an avoided cost, from a machine's stop until it wakes.
import server/scenarios { TestClient, anonymous, kill, start, wait }
import ../main { with_server }
import ./helpers {
  Seen, add_person, agent_for, confirm_stop, expect_savings, expect_starts, field_of, hand_over,
  keep_reporting, log_in, minutes_until_due, quiet, register, report, set_needs, shows_wake,
  status_of, told, try_mark_stopped, try_replace_key, try_wake,
}

with scenarios

// "nb" needs "api", which needs "db". Each is its own project, costs 6 an hour and stops as told.
// Returns their agents, in that order.
fn stop_three_in_a_row(owner: TestClient) -> List<TestClient> {
  agents = ["nb", "api", "db"].map(name => register(owner, name, project: name, cost: "6"))
  set_needs(owner, "nb", ["api"])
  set_needs(owner, "api", ["db"])
  keep_reporting(minutes_until_due, agents.map(agent => (agent, quiet)))
  for agent in agents {
    expect told(agent) == "stop"
    confirm_stop(agent)
  }

  agents
}

test "managers see what each project avoided, from when a machine stopped as told until it woke" {
  with_server(() => {
    (ann, mia) = (add_person("ann"), add_person("mia", "manager"))
    (gpu, db) = (register(ann, "gpu", "vision", "3"), register(ann, "db", "churn", "0.5"))
    confirm_stop(register(ann, "stopped-by-hand", "churn"))
    keep_reporting(minutes_until_due, [(gpu, quiet), (db, quiet)])
    expect_savings(mia, [], total: "0.00")

    for agent in [gpu, db] { confirm_stop(agent) }
    wait(1h)
    confirm_stop(gpu)  // A repeat doesn't start the count again.
    wait(1h)
    _ = report(gpu)
    wait(22h)
    expect ann.delete("/machines/db").status() == 204
    wait(1h)

    vision = ("vision", "2.00", "6.00")
    expect_savings(mia, [("churn", "24.00", "12.00"), vision], total: "18.00")
    expect_savings(mia, [("churn", "10.03", "5.01")], total: "5.01", days: "from=2027-03-02")
    first_day = "from=0001-01-01&to=2027-03-01"
    expect_savings(mia, [("churn", "13.96", "6.98"), vision], total: "12.98", days: first_day)
    expect_savings(mia, [], total: "0.00", days: "from=2027-03-03&to=9999-12-31")
    expect mia.get("/savings?from=2027-03-02&to=2027-03-01").status() == 400
    expect ann.get("/savings").status() == 403
  })
}

test "a machine that's still asleep counts up to now, and no further" {
  with_server(() => {
    admin = log_in("admin")
    db = register(admin, "db")
    keep_reporting(minutes_until_due, [(db, quiet)])
    confirm_stop(db)
    wait(3h)
    expect_savings(admin, [("churn", "3.00", "6.00")], total: "6.00", days: "to=2030-01-01")
  })
}

test "a group wakes from the database up, and each one's savings end at its own report" {
  with_server(() => {
    (ann, bob) = (add_person("ann"), add_person("bob"))
    [notebook, api, db] = stop_three_in_a_row(ann) else panic("there are three")
    expect db.get("/starts").status() == 401 and anonymous().get("/starts").status() == 401
    wait(10h)
    expect try_wake(ann, "nb").is_time_near("wake_until", 30m)
    expect_starts(bob, ["db"], ["api", "nb"])

    keep_reporting(1, [(db, quiet)])
    expect_starts(bob, ["api"], ["nb"])
    keep_reporting(1, [(db, quiet), (api, quiet)])
    expect_starts(bob, ["nb"], [])
    keep_reporting(1, [(db, quiet), (api, quiet), (notebook, quiet)])
    expect_starts(bob, [], [])
    expect not shows_wake(ann, "nb") and try_wake(ann, "nb").status() == 409

    wait(1h)
    slept = [("api", "10.03", "60.20"), ("db", "10.01", "60.10"), ("nb", "10.05", "60.30")]
    expect_savings(log_in("admin"), slept, total: "180.60")
  })
}

test "if nothing is started, the lists empty when the request ends, and savings have no gap" {
  is_withdrawn = each(false, true)
  with_server(() => {
    ann = add_person("ann")
    _ = stop_three_in_a_row(ann)
    expect try_wake(ann, "nb").status() == 200
    wait(30m - 1s)
    expect_starts(ann, ["db"], ["api", "nb"])
    if is_withdrawn {
      expect ann.delete("/machines/nb/wake").status() == 204
      expect_starts(ann, [], [])
    }

    wait(1s)
    expect_starts(ann, [], [])
    wait(30m)
    slept = [("api", "1.00", "6.00"), ("db", "1.00", "6.00"), ("nb", "1.00", "6.00")]
    expect_savings(log_in("admin"), slept, total: "18.00")
  })
}

test "a report with a replaced key doesn't end a sleep" {
  with_server(() => {
    ann = add_person("ann")
    old_agent = register(ann, "gpu")
    keep_reporting(minutes_until_due, [(old_agent, quiet)])
    expect told(old_agent) == "stop"
    confirm_stop(old_agent)
    new_agent = agent_for("gpu", try_replace_key(ann, "gpu"))

    wait(2h)
    expect report(old_agent).status() == 401 and status_of(ann, "gpu") == "asleep"
    wait(2h)
    expect report(new_agent).status() == 200 and status_of(ann, "gpu") == "awake"
    expect_savings(log_in("admin"), [("churn", "4.00", "8.00")], total: "8.00")
  })
}

test "a sleeping machine that's handed over stays asleep, and its savings run on" {
  with_server(() => {
    (ann, bob) = (add_person("ann"), add_person("bob"))
    gpu = register(ann, "gpu")
    keep_reporting(minutes_until_due, [(gpu, quiet)])
    confirm_stop(gpu)
    wait(2h)
    hand_over(ann, "gpu", "bob")
    expect status_of(ann, "gpu") == "asleep"
    expect_starts(ann, [], [])

    wait(115m)
    expect try_wake(ann, "gpu").status() == 403 and try_wake(bob, "gpu").status() == 200
    wake_until = field_of(bob, "gpu", "wake_until")
    hand_over(bob, "gpu", "admin")
    expect field_of(bob, "gpu", "wake_until") == wake_until

    wait(5m)
    _ = report(gpu)
    expect_savings(log_in("admin"), [("churn", "4.00", "8.00")], total: "8.00")
  })
}

test "a sleep counts in full though the machine was handed over, and reported as it wound down" {
  does_owner_confirm = each(false, true)
  with_server(() => {
    (ann, bob) = (add_person("ann"), add_person("bob"))
    gpu = register(ann, "gpu")
    keep_reporting(minutes_until_due, [(gpu, quiet)])
    expect told(gpu) == "stop"
    hand_over(ann, "gpu", "bob")
    wait(1m)
    expect told(gpu) == "stay_awake" and status_of(bob, "gpu") == "warned"

    kill()
    start([])
    wait(1m)
    if does_owner_confirm {
      expect try_mark_stopped(bob, "gpu").status() == 204
    } else {
      confirm_stop(gpu)
    }

    wait(4h)
    _ = report(gpu)
    expect_savings(log_in("admin"), [("churn", "4.00", "8.00")], total: "8.00")
  })
}

test "a sleep counts in full though its cycle broke up, and the machine reported as it wound down" {
  with_server(() => {
    ann = add_person("ann")
    ring = [("a", "b"), ("b", "c"), ("c", "a")].map(((name, next)) => {
      (register(ann, name, cost: "1"), Seen { connections: [next] })
    })

    [(a, _), (b, _), (c, calling_a)] = ring else panic("there are three")
    keep_reporting(minutes_until_due, ring)
    for (agent, seen) in ring { expect told(agent, seen) == "stop" }

    confirm_stop(a)
    expect told(c, calling_a) == "stay_awake"
    for agent in [c, b] { confirm_stop(agent) }
    wait(2h)
    for (agent, seen) in ring { _ = report(agent, seen) }
    expect_savings(log_in("admin"), [("churn", "6.00", "6.00")], total: "6.00")
  })
}

test "an order to stop counts for nothing once its warning is withdrawn, even under a new one" {
  (quiet_minutes, status) = each((0, "awake"), (40, "warned"))
  with_server(() => {
    admin = log_in("admin")
    gpu = register(admin, "gpu")
    keep_reporting(minutes_until_due, [(gpu, quiet)])
    expect told(gpu) == "stop" and told(gpu, Seen { human_activity: true }) == "stay_awake"
    keep_reporting(quiet_minutes, [(gpu, quiet)])
    expect status_of(admin, "gpu") == status

    confirm_stop(gpu)
    wait(4h)
    expect_savings(admin, [], total: "0.00")
  })
}

test "a machine that powers off unconfirmed saves nothing if a handover let silence end its warning" {
  is_handed_over = each(true, false)
  with_server(() => {
    (admin, ann, _) = (log_in("admin"), add_person("ann"), add_person("bob"))
    gpu = register(ann, "gpu")
    keep_reporting(minutes_until_due, [(gpu, quiet)])
    expect told(gpu) == "stop"
    if is_handed_over { hand_over(ann, "gpu", "bob") }
    expect told(gpu) == if is_handed_over { "stay_awake" } else { "stop" }

    wait(7m)
    expect status_of(admin, "gpu") == if is_handed_over { "awake" } else { "stopping" }
    expect field_of(admin, "gpu", "silent") == "true"
    expect try_mark_stopped(admin, "gpu").status() == 204

    wait(1h)
    if is_handed_over {
      expect_savings(admin, [], total: "0.00")
    } else {
      expect_savings(admin, [("churn", "1.00", "2.00")], total: "2.00")
    }
  })
}
