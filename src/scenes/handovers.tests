// Handing a machine over. savings.tests and emails.tests have what that does to savings and emails.
import tasks
import server/scenarios { anonymous, checkpoint, kill, power_loss, start, wait }
import ../main { with_server }
import ./helpers {
  Seen, add_person, calculating, confirm_snapshot, confirm_stop, count_emails, expect_savings,
  field_of, hand_over, keep_reporting, last_email_to, log_in, minutes_until_due, owner_of, quiet,
  register, remove_person, report, set_needs, status_of, told, try_hand_over, try_log_in,
  try_mark_stopped, try_pin, try_replace_key, try_set_needs,
}

with scenarios

test "only its owner or an admin hands a machine over, and only to someone with an account" {
  with_server(() => {
    (ann, bob, mia) = (add_person("ann"), add_person("bob"), add_person("mia", "manager"))
    notebook = register(ann, "nb")
    keep_reporting(1, [(notebook, calculating)])
    before = ann.get("/machines/nb").body
    for (caller, address, status) in [
      (bob, "bob@example.com", 403),
      (mia, "mia@example.com", 403),
      (bob, "nobody@example.com", 403),
      (notebook, "bob@example.com", 401),
      (anonymous(), "bob@example.com", 401),
      (ann, "nobody@example.com", 400),
      (ann, "", 400),
      (ann, "ann@example.com", 200),
    ] {
      expect try_hand_over(caller, "nb", address).status() == status
    }

    for wrong in [`{}`, `{"owner":null}`, `{"owner":7}`] {
      expect ann.put("/machines/nb/owner", wrong).status() == 400
    }

    expect try_hand_over(ann, "ghost", "bob@example.com").status() == 404
    expect ann.get("/machines/nb").body == before
    hand_over(ann, "nb", "mia")
    expect owner_of(ann, "nb") == "mia"
  })
}

test "a new owner's address is matched as at login, and returned as it's spelled on their account" {
  with_server(() => {
    admin = log_in("admin")
    _ = (add_person("Zoë"), register(admin, "nb"))
    for (address, is_match) in [
      ("zoë@example.com", true),
      ("ZOË@EXAMPLE.COM", true),
      ("zoe@example.com", false),
      (" Zoë@example.com ", true),
      ("Zoë", false),
    ] {
      expect (try_log_in(address, "Zoë's password").status() == 200) == is_match
      reply = try_hand_over(admin, "nb", address)
      expect reply.status() == if is_match { 200 } else { 400 }
      expect reply.contains("Zoë@example.com") == is_match
    }
  })
}

test "when an owner hands a machine to two people at once, just one of them gets it" {
  with_server(() => {
    (ann, names) = (add_person("ann"), ["bob", "cy"])
    _ = (names.map(name => add_person(name)), register(ann, "nb"))
    statuses = simulate(only: [], () => tasks.map_index(2, i => {
      try_hand_over(ann, "nb", "{names[i]}@example.com").status()
    }))

    expect statuses == if owner_of(ann, "nb") == "bob" { [200, 403] } else { [403, 200] }
  })
}

test "a handover moves all of an owner's rights at once, and outlasts a restart" {
  with_server(() => {
    (ann, bob) = (add_person("ann"), add_person("bob"))
    notebook = register(ann, "nb")
    keep_reporting(1, [(notebook, Seen { ..calculating, unsaved_work: "r1" })])
    expect confirm_snapshot(notebook, "r1").status() == 204
    reply = try_hand_over(ann, "nb", "BOB@example.com")
    expect reply.status() == 200 and reply.body == `{"owner":"bob@example.com"}`
    expect ann.get("/machines").text_at("machines.0.owner") == "bob@example.com"

    power_loss()
    start([])
    expect ann.get("/machines").text_at("machines.0.owner") == "bob@example.com"
    expect told(notebook, calculating) == "stay_awake"
    for refusal in [
      try_pin(ann, "nb", hours: 24),
      try_set_needs(ann, "nb", []),
      try_replace_key(ann, "nb"),
      try_mark_stopped(ann, "nb"),
      ann.delete("/machines/nb"),
      try_hand_over(ann, "nb", "ann@example.com"),
    ] {
      expect refusal.status() == 403
    }

    expect bob.get("/machines/nb").contains("s3://")
      and not ann.get("/machines/nb").contains("s3://")
    expect try_pin(bob, "nb", hours: 24).status() == 200
    hand_over(bob, "nb", "ann")
    expect owner_of(bob, "nb") == "ann"
  })
}

test "an admin hands over a removed person's machine, and its new owner is warned" {
  with_server(() => {
    (admin, ann, bob) = (log_in("admin"), add_person("ann"), add_person("bob"))
    (train, since) = (register(ann, "train"), checkpoint())
    keep_reporting(1, [(train, calculating)])
    remove_person(admin, 1)
    expect try_hand_over(admin, "train", "ann@example.com").status() == 400
    hand_over(admin, "train", "bob")
    expect try_hand_over(bob, "train", "ann@example.com").status() == 400

    keep_reporting(60, [(train, calculating)])
    keep_reporting(33, [(train, quiet)])
    expect count_emails(since) == 1
    expect last_email_to("bob", since).contains("train will be shut")
    expect bob.get("/warnings").text_at("machines.0.name") == "train"

    expect try_replace_key(bob, "train").status() == 201 and report(train).status() == 401
  })
}

test "a machine that's handed over keeps its pin, needs, connections and place on others' lists" {
  with_server(() => {
    (ann, _) = (add_person("ann"), add_person("bob"))
    agents = [
      (register(ann, "nb"), calculating),
      (register(ann, "api"), Seen { connections: ["db"], working_for: ["nb"] }),
      (register(ann, "db"), quiet),
    ]
    set_needs(ann, "nb", ["api"])
    set_needs(ann, "api", ["db"])
    pinned_until = try_pin(ann, "api", hours: 24).json_at("pinned_until")
    keep_reporting(1, agents)
    before = ann.get("/machines/api").body

    hand_over(ann, "api", "bob")
    expect ann.get("/machines/api").body == before.replace("ann@", "bob@")
    expect field_of(ann, "api", "pinned_until") == pinned_until
    expect field_of(ann, "api", "needs") == `["db"]`
      and field_of(ann, "api", "needed_by") == `["nb"]`
    expect owner_of(ann, "db") == "ann" and owner_of(ann, "nb") == "ann"

    keep_reporting(180, agents)
    expect ["nb", "api", "db"].all(name => status_of(ann, name) == "awake")
  })
}

test "naming a machine's present owner doesn't start its warning over, or email anyone" {
  is_silent = each(false, true)
  with_server(() => {
    ann = add_person("ann")
    db = register(ann, "db")
    if is_silent { wait(40m) } else { keep_reporting(40, [(db, quiet)]) }
    (before, since) = (ann.get("/warnings").body, checkpoint())
    for caller in [ann, log_in("admin")] { hand_over(caller, "db", "ANN") }
    wait(4m)
    expect ann.get("/warnings").body == before and count_emails(since) == 0
  })
}

test "a handover doesn't bring a deadline forward, even if WARNING_TIME has been shortened" {
  with_server(() => {
    (ann, _) = (add_person("ann"), add_person("bob"))
    keep_reporting(40, [(register(ann, "db"), quiet)])
    stop_after = field_of(ann, "db", "stop_after")
    kill()
    start(["WARNING_TIME=1s"])
    hand_over(ann, "db", "bob")
    expect field_of(ann, "db", "stop_after") == stop_after
  })
}

test "an order to stop from before a handover may be confirmed, but isn't repeated unwarned" {
  does_stop = each(false, true)
  with_server(() => {
    (ann, bob) = (add_person("ann"), add_person("bob"))
    db = register(ann, "db")
    keep_reporting(minutes_until_due, [(db, quiet)])
    expect told(db) == "stop"
    since = checkpoint()
    hand_over(ann, "db", "bob")
    wait(10s)
    expect status_of(bob, "db") == "stopping"
    expect last_email_to("bob", since).contains("db was told to stop before it became yours.")

    if not does_stop {
      keep_reporting(29, [(db, quiet)])
      expect told(db) == "stay_awake" and status_of(bob, "db") == "warned"
      wait(1m)
      expect told(db) == "stop"
    }

    confirm_stop(db)
    wait(3h)
    expect_savings(log_in("admin"), [("churn", "3.00", "6.00")], total: "6.00")
  })
}
