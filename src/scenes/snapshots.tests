// Confirming a snapshot, and who may learn where it is.
import json
import server/scenarios { anonymous }
import server/two_worlds
import ../main { with_quick_sweeps, with_server }
import ./helpers {
  Seen, add_person, confirm_snapshot, confirm_stop, field_of, keep_reporting, log_in, quiet,
  register, report, told,
}

with scenarios

test "a snapshot has to be of the work that was last reported, and only its owner sees where it is" {
  with_server(() => {
    (ann, mia) = (add_person("ann"), add_person("mia", "manager"))
    notebook = register(ann, "notebook")
    expect confirm_snapshot(notebook, "r1").status() == 409

    _ = report(notebook, Seen { unsaved_work: "r2" })
    expect confirm_snapshot(notebook, "r1").status() == 409
    expect field_of(ann, "notebook", "unsaved_work") == "true"

    for _ in 0..2 { expect confirm_snapshot(notebook, "r2").status() == 204 }
    shown = ann.get("/machines/notebook")
    expect shown.json_at("unsaved_work") == "false"
    expect shown.text_at("last_snapshot.location") == "s3://snapshots/r2"
    expect not mia.get("/machines/notebook").contains("s3://")
    expect log_in("admin").get("/machines/notebook").contains("s3://snapshots/r2")

    // Nor does the next machine of that name inherit it.
    expect ann.delete("/machines/notebook").status() == 204
    _ = register(mia, "notebook")
    expect not mia.get("/machines/notebook").contains("s3://")
  })
}

test "a snapshot whose location is empty or has over 2,000 bytes is refused" {
  with_server(() => {
    ann = add_person("ann")
    notebook = register(ann, "nb")
    _ = report(notebook, Seen { unsaved_work: "r1" })
    for size in [0, 2_001] {
      body = json.object().put("revision", "r1").put("location", "l".repeat(size))
      expect notebook.post("/agent/snapshot", body.finish()).status() == 400
      expect field_of(ann, "nb", "unsaved_work") == "true"
    }
  })
}

test "no reply to anyone else depends on where a snapshot is" {
  set_time_limit(5m)
  is_asleep = each(false, true)
  two_worlds.run(with_quick_sweeps, worlds => {
    (ann, bob, mia) = (add_person("ann"), add_person("bob"), add_person("mia", "manager"))
    (notebook, db) = (register(ann, "notebook"), register(bob, "db"))
    editing = Seen { unsaved_work: "r1", connections: ["db"] }
    keep_reporting(4, [(notebook, editing), (db, quiet)])
    _ = worlds.secretly_either(
      owner: ann,
      outsiders: [bob, mia, db, anonymous()],
      () => confirm_snapshot(notebook, "r1", "here"),
      () => confirm_snapshot(notebook, "r1", "somewhere-else"),
    )

    expect told(notebook, editing) == "stop" and told(db) == "stay_awake"
    if is_asleep { confirm_stop(notebook) }
    expect confirm_snapshot(db, "r1").status() == 409
    worlds.also_get(["/machines/notebook", "/machines/db"])
  })
}
