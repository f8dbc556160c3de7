// What a report may say, and what's made of the names in it.
import json
import server/scenarios { Reply, TestClient, wait }
import ../main { with_server, with_settings }
import ./helpers {
  Seen, add_person, busy_with, calculating, field_of, is_needed, keep_reporting, log_in,
  minutes_until_due, numbered, quiet, register, report, set_needs, status_of, told, try_register,
}

with scenarios

// A quiet report, with `value` in place of one of its lists.
fn report_with_json(agent: TestClient, field: Str, value: Str) -> Reply {
  agent.post("/agent/report", json.encode(quiet).replace("\"{field}\":[]", "\"{field}\":{value}"))
}

fn peers_shown(person: TestClient, name: Str, field: Str) -> Set<Text> {
  Set.of(json.decode<List<Text>>(field_of(person, name, field)))
}

// What a report's string is shown as, by README.md's words.
fn name_meant_by(host: Str) -> Text? {
  letters_and_digits = "abcdefghijklmnopqrstuvwxyz0123456789"
  name = host.lower_ascii()
  if name.size > 63 or not letters_and_digits.bytes.has(try name.get(0)) { return none }
  if name.bytes.all(byte => "{letters_and_digits}-_.".bytes.has(byte)) { name } else { none }
}

fn names_meant_by(hosts: [Text]) -> Set<Text> { Set.of(hosts.filter_map(it => name_meant_by(it))) }

test "a report that leaves something out is refused" {
  with_server(() => {
    notebook = register(add_person("ann"), "notebook")
    expect notebook.post("/agent/report", `{"human_activity":false}`).status() == 400
    without_work = json.encode(quiet).replace(`"unsaved_work":null,`, "")
    expect notebook.post("/agent/report", without_work).text_at("field") == "unsaved_work"
  })
}

test "a revision that's empty or has over 200 bytes is refused" {
  with_server(() => {
    notebook = register(add_person("ann"), "nb")
    for (size, status) in [(0, 400), (201, 400), (200, 200)] {
      expect report(notebook, Seen { unsaved_work: "r".repeat(size) }).status() == status
    }
  })
}

// Python writes a host name that isn't UTF-8 with half of a surrogate pair.
test "a report's lists take any JSON string, and nothing else" {
  field = each("connections", "working_for")
  with_server(() => {
    ann = add_person("ann")
    (notebook, _) = (register(ann, "nb"), register(ann, "db"))
    for wrong in ["[7]", "[null]", `[["db"]]`, `["db",{}]`, `"db"`, "null"] {
      refusal = report_with_json(notebook, field, wrong)
      expect refusal.status() == 400 and refusal.text_at("field").starts_with(field)
      expect field_of(ann, "nb", field) == "[]"
    }

    odd = `["caf\udce9","\u0000","\u212a","\u0044b"]`  // The third is the Kelvin sign, and not a K.
    expect report_with_json(notebook, field, odd).status() == 200
    expect field_of(ann, "nb", field) == `["db"]`
  })
}

test "a list may name 256 other registered machines, and a report with more changes nothing" {
  set_time_limit(2m)
  field = each("connections", "working_for")
  with_server(() => {
    ann = add_person("ann")
    (head, workers) = (register(ann, "head"), numbered("w", 257))
    for worker in workers { _ = register(ann, worker) }

    set_needs(ann, "head", ["w256"])  // A need takes none of the places.
    most = numbered("h", 10, ".example.com") + ["head"] + workers[..256] + ["W0"]
    expect report_with_json(head, field, json.encode(most)).status() == 200
    expect peers_shown(ann, "head", field) == Set.of(workers[..256])

    before = ann.get("/machines/head").body
    wait(1m)
    refusal = report_with_json(head, field, json.encode(workers.reversed()))
    expect refusal.status() == 400 and refusal.text_at("field") == field
    expect ann.get("/machines/head").body == before
  })
}

test "a refused report counts for nothing until its activity and names are carried over" {
  is_carried_over = each(false, true)
  with_server(() => {
    ann = add_person("ann")
    (notebook, db) = (register(ann, "nb"), register(ann, "db"))
    keep_reporting(minutes_until_due - 1, [(notebook, quiet), (db, quiet)])
    at_work = Seen { human_activity: true, connections: ["db"] }
    scenarios.set_disk_fault(:full)
    expect report(notebook, at_work).status() == 507
    scenarios.set_disk_fault(:ok)

    wait(1m)
    instructions = [told(notebook, if is_carried_over { at_work } else { quiet }), told(db)]
    expect instructions.all(it => it == if is_carried_over { "stay_awake" } else { "stop" })
  })
}

test "need is traced from real activity, and not from machines that keep each other busy" {
  with_server(() => {
    ann = add_person("ann")
    keep_reporting(35, [
      (register(ann, "a-notebook"), Seen { human_activity: true, connections: ["b-worker"] }),
      (register(ann, "b-worker"), quiet),
      (register(ann, "c-db"), Seen { working_for: ["b-worker"] }),
      (register(ann, "d-ping"), Seen { working_for: ["e-pong"], connections: ["c-db"] }),
      (register(ann, "e-pong"), Seen { working_for: ["d-ping"] }),
      (register(ann, "f-api"), Seen { working_for: ["someones-laptop"] }),
    ])

    listing = ann.get("/machines")
    needed = List.filled_by(6, i => listing.json_at("machines.{i}.needed") == "true")
    expect needed == [true, true, true, false, false, true]
    expect field_of(ann, "c-db", "kept_awake_by") == `["a-notebook"]`
    expect field_of(ann, "c-db", "working_for") == `["b-worker"]`
    expect ann.get("/machines/c-db").text_at("owner") == "ann@example.com"
  })
}

test "a machine that works for itself is busy, but one that calls on itself isn't" {
  with_server(() => {
    ann = add_person("ann")
    (a, b) = (register(ann, "a"), register(ann, "b"))
    (working, calling) = (Seen { working_for: ["a"] }, Seen { connections: ["b"] })
    keep_reporting(120, [(a, working), (b, calling)])
    expect told(a, working) == "stay_awake" and field_of(ann, "a", "kept_awake_by") == `["a"]`
    expect told(b, calling) == "stop"
  })
}

test "a helper is kept awake by its registered name, and not by its address" {
  has_name = each(false, true)
  with_server(() => {
    ann = add_person("ann")
    (notebook, db) = (register(ann, "nb"), register(ann, "db-1"))
    var connections: List<Text> = ["db-1.corp.example", "db-1:5432"]
    if has_name { connections.push("db-1") }
    keep_reporting(120, [(notebook, Seen { calculating: true, connections }), (db, quiet)])
    expect status_of(ann, "db-1") == if has_name { "awake" } else { "stopping" }
  })
}

test "idle machines that work for each other stop only if they report each other by name alone" {
  suffixes = each<List<Str>>([""], [":41000"], ["", ":41000"])
  with_server(() => {
    ann = add_person("ann")
    keep_reporting(minutes_until_due, [("a", "b"), ("b", "a")].map(((name, other)) => {
      (register(ann, name), Seen { working_for: suffixes.map(suffix => "{other}{suffix}") })
    }))

    for name in ["a", "b"] {
      expect status_of(ann, name) == if suffixes == [""] { "stopping" } else { "awake" }
    }
  })
}

test "a report may name a machine in capitals, but nobody may register one so" {
  with_server(() => {
    ann = add_person("ann")
    (notebook, db) = (register(ann, "nb"), register(ann, "db"))
    keep_reporting(120, [(notebook, Seen { calculating: true, connections: ["DB"] }), (db, quiet)])
    expect field_of(ann, "nb", "connections") == `["db"]`
    expect status_of(ann, "db") == "awake"
    expect try_register(ann, "DB").status() == 400 and ann.get("/machines/DB").status() == 404
  })
}

test "odd names in a report don't cost a busy machine its helper" {
  with_server(() => {
    ann = add_person("ann")
    (notebook, db) = (register(ann, "nb"), register(ann, "db"))
    busy = Seen { calculating: true, connections: ["db", "fe80::1", "", "S3.amazonaws.com"] }
    keep_reporting(120, [(notebook, busy), (db, quiet)])
    expect status_of(ann, "db") == "awake"
    expect field_of(ann, "db", "kept_awake_by") == `["nb"]`
    expect field_of(ann, "nb", "connections") == `["db","s3.amazonaws.com"]`
  })
}

test "work for an oddly named host is real activity, and a connection to one has no effect" {
  with_server(() => {
    ann = add_person("ann")
    (db, cache, plain) = (register(ann, "db"), register(ann, "cache"), register(ann, "plain"))
    calling_out = Seen { connections: ["fe80::1"] }
    for _ in 0..120 {
      keep_reporting(1, [(db, Seen { working_for: ["Ann's Laptop"] })])
      expect told(cache, calling_out) == told(plain)
    }

    expect status_of(ann, "db") == "awake" and field_of(ann, "db", "working_for") == "[]"
    expect told(cache, calling_out) == "stop"
    expect report(cache, calling_out).text_at("stop_after") == report(plain).text_at("stop_after")
  })
}

test "however the strings in a report are spelled, its helpers count, and just its names show" (
  before: List<Text>,
  after: List<Text>,
  served: List<Text>,
  is_in_capitals: Bool,
) {
  set_time_limit(2m)
  with_server(() => {
    admin = log_in("admin")
    (notebook, _) = (register(admin, "nb"), register(admin, "db"))
    helper: Text = if is_in_capitals { "DB" } else { "db" }
    connections = before + [helper] + after
    seen = Seen { calculating: true, connections, working_for: served }
    is_too_large = json.encode(seen).size > 65_536
    expect report(notebook, seen).status() == if is_too_large { 413 } else { 200 }
    if is_too_large { return }

    expect field_of(admin, "db", "kept_awake_by").contains(`"nb"`)
    for (field, hosts) in [("connections", connections), ("working_for", served)] {
      (shown, meant) = (peers_shown(admin, "nb", field), names_meant_by(hosts))
      expect meant.has_all(shown) and shown.size == min(meant.size, 256)
    }
  })
}

test "calls to many outside hosts don't make a busy machine lose its helper" {
  with_settings(["IDLE_AFTER=10m", "WARNING_TIME=1m"], () => {
    ann = add_person("ann")
    (crawler, db) = (register(ann, "crawler"), register(ann, "db"))
    storing = Seen { calculating: true, connections: ["db"] }
    crawling = Seen { calculating: true, connections: List.filled_by(256, i => "site{i}.example") }
    keep_reporting(11, [(crawler, storing), (db, quiet)])
    keep_reporting(4, [(crawler, crawling), (db, quiet)])
    expect told(db) == "stay_awake" and is_needed(ann, "db")
  })
}

test "a report of 300 outside hosts doesn't cost a busy machine its helper" {
  with_server(() => {
    ann = add_person("ann")
    (notebook, db) = (register(ann, "nb"), register(ann, "db"))
    connections = numbered("h", 300, ".example.com") + List.filled<Text>(300, "db")
    keep_reporting(120, [(notebook, Seen { calculating: true, connections }), (db, quiet)])
    shown = peers_shown(ann, "nb", "connections")
    expect shown.size == 256 and shown.has("db") and status_of(ann, "db") == "awake"
  })
}

test "a name that's registered after it was reported isn't forgotten ahead of older ones" {
  set_time_limit(2m)
  field = each("connections", "working_for")
  with_server(() => {
    ann = add_person("ann")
    (notebook, workers) = (register(ann, "nb"), numbered("w", 256))
    for worker in workers { _ = register(ann, worker) }

    lists: List<List<Text>> = [workers[..255], ["db"], ["w255"]]
    for names in lists {
      if names == ["w255"] { _ = register(ann, "db") }
      wait(1m)
      seen = if field == "connections" {
        Seen { ..calculating, connections: names }
      } else {
        Seen { ..calculating, working_for: names }
      }

      expect report(notebook, seen).status() == 200
    }

    shown = peers_shown(ann, "nb", field)
    expect shown.size == 256 and shown.has("db") and shown.has("w255")
    if field == "connections" { expect field_of(ann, "db", "kept_awake_by").contains(`"nb"`) }
  })
}

test "a machine's lists show registered machines first, and the newest first among each kind" {
  with_server(() => {
    ann = add_person("ann")
    (notebook, _, _) = (register(ann, "nb"), register(ann, "db"), register(ann, "api"))
    _ = (
      report(notebook, busy_with(["old.example", "db"])),
      report(notebook, busy_with(["new.example", "api"])),
    )
    for field in ["connections", "working_for"] {
      expect field_of(ann, "nb", field) == `["api","db","new.example","old.example"]`
    }
  })
}
