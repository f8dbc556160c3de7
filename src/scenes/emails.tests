// The emails about idle and silent machines, and who gets them.
import server/scenarios { checkpoint, kill, power_loss, set_peer, start, wait }
import ../main { with_quick_sweeps, with_server, with_settings }
import ./helpers {
  Seen, add_person, count_emails, count_emails_to, field_of, hand_over, is_needed, keep_reporting,
  last_email_to, log_in, minutes_until_due, owner_of, quiet, register, remove_person, report,
  status_of, told, try_hand_over, try_pin,
}

with scenarios

test "each owner gets one email about the machines that a sweep warned of" {
  with_server(() => {
    (ann, bob) = (add_person("ann"), add_person("bob"))
    since = checkpoint()
    keep_reporting(50, [
      (register(ann, "gpu"), quiet),
      (register(ann, "db"), quiet),
      (register(ann, "notebook"), Seen { human_activity: true }),
      (register(bob, "cache"), quiet),
    ])

    expect count_emails(since) == 2
    to_ann = last_email_to("ann", since)
    expect to_ann.contains("db will be shut down after 2027-03-01 10:02 UTC.")
      and to_ann.contains("gpu")
    expect not to_ann.contains("notebook") and not to_ann.contains("cache")
  })
}

test "a warning's email outlasts a crash and the relay's outage, and leaves out what's been pinned" {
  with_server(() => {
    ann = add_person("ann")
    agents = [(register(ann, "gpu"), quiet), (register(ann, "db"), quiet)]
    set_peer("smtp", :down)
    keep_reporting(33, agents)
    expect try_pin(ann, "gpu", hours: 1).status() == 200
    power_loss()
    start([])

    since = checkpoint()
    set_peer("smtp", :ok)
    keep_reporting(10, agents)
    email = last_email_to("ann", since)
    expect email.contains("db will be shut down") and not email.contains("gpu")
  })
}

test "a late email still names an overdue machine, but not one whose name has a new owner" {
  with_quick_sweeps(() => {
    (ann, bob) = (add_person("ann"), add_person("bob"))
    (gpu, db) = (register(ann, "gpu"), register(ann, "db"))
    set_peer("smtp", :down)
    keep_reporting(4, [(gpu, quiet), (db, quiet)])
    expect ann.delete("/machines/gpu").status() == 204
    agents = [(register(bob, "gpu"), quiet), (db, quiet)]
    keep_reporting(4, agents)
    expect status_of(bob, "gpu") == "stopping" and status_of(ann, "db") == "stopping"

    since = checkpoint()
    set_peer("smtp", :ok)
    keep_reporting(15, agents)
    email = last_email_to("ann", since)
    expect email.contains("db will be shut down") and not email.contains("gpu")
    expect last_email_to("bob", since).contains("gpu")
  })
}

test "a disabled person's machines are still swept and stopped, but they aren't emailed" {
  with_server(() => {
    (admin, db) = (log_in("admin"), register(add_person("ann"), "db"))
    remove_person(admin, 1)
    since = checkpoint()
    keep_reporting(minutes_until_due, [(db, quiet)])
    expect told(db) == "stop" and count_emails(since) == 0
  })
}

test "an owner hears once of each silence, but not of one that was this service's outage" {
  with_server(() => {
    db = register(add_person("ann"), "db")
    since = checkpoint()
    kill()
    wait(1h)
    start([])
    keep_reporting(5, [(db, quiet)])
    expect count_emails(since) == 0

    for count in 1..=2 {
      _ = report(db)
      wait(20m)
      expect count_emails(since) == count
    }

    expect last_email_to("ann", since).contains("db has been silent since")
  })
}

test "a warned machine's new owner is emailed, and gets all of the warning time" {
  (is_relay_down, is_ann_removed) = (each(false, true), each(false, true))
  with_server(() => {
    (admin, ann, bob) = (log_in("admin"), add_person("ann"), add_person("bob"))
    db = register(ann, "db")
    if is_relay_down { set_peer("smtp", :down) }
    if is_ann_removed { remove_person(admin, 1) }

    keep_reporting(minutes_until_due - 1, [(db, quiet)])
    since = checkpoint()
    hand_over(admin, "db", "bob")
    set_peer("smtp", :ok)
    expect bob.get("/warnings").is_time_near("machines.0.stop_after", 30m)
    expect status_of(bob, "db") == "warned" and not is_needed(bob, "db")

    keep_reporting(29, [(db, quiet)])
    expect told(db) == "stay_awake" and count_emails(since) == 1
    expect last_email_to("bob", since).contains("db will be shut down after 2027-03-01 10:31 UTC.")

    wait(1m)
    expect told(db) == "stop"
  })
}

test "a silent machine's new owner is told once, whether or not the old one had been" {
  (minutes, emails_to_ann) = each((6, 0), (20, 1))
  with_server(() => {
    (ann, _) = (add_person("ann"), add_person("bob"))
    (_, since) = (register(ann, "db"), checkpoint())
    wait(1m * minutes + 30s)
    hand_over(ann, "db", "bob")
    wait(1h)
    expect count_emails_to("ann", since) == emails_to_ann
    expect count_emails_to("bob", since) == 1
    expect last_email_to("bob", since).contains("db has been silent since")
  })
}

test "whatever fails, a handover and the new owner's warning are kept together" {
  set_time_limit(5m)
  with_settings(["IDLE_AFTER=1s", "WARNING_TIME=1h"], () => {
    (admin, _) = (log_in("admin"), add_person("bob"))
    _ = report(register(admin, "db"))
    wait(4s)
    (stop_after, since) = (field_of(admin, "db", "stop_after"), checkpoint())
    reply = simulate(() => try_hand_over(admin, "db", "bob@example.com"))

    is_bobs = owner_of(admin, "db") == "bob"
    if reply.end is :status(200) { expect is_bobs }
    expect (field_of(admin, "db", "stop_after") != stop_after) == is_bobs
    expect scenarios.becomes_true(2m, () => { (count_emails_to("bob", since) > 0) == is_bobs })
  })
}
