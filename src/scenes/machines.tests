// Registering machines, their agents' keys, and removing them.
import tasks
import server/scenarios { anonymous, kill, start }
import ../main { with_server }
import ./helpers {
  Seen, add_person, agent_for, field_of, log_in, register, report, try_register, try_replace_key,
}

with scenarios

test "a machine's name stays taken after a crash" {
  with_server(() => {
    admin = log_in("admin")
    expect try_register(anonymous(), "notebook").status() == 401
    expect try_register(admin, "notebook", cost: "0.0416").status() == 201

    kill()
    start([])
    expect try_register(admin, "notebook").status() == 409
    expect field_of(admin, "notebook", "hourly_cost") == "0.0416"
  })
}

test "a bad name or cost is refused" {
  with_server(() => {
    admin = log_in("admin")
    for name in ["", "Notebook", "..", "a/b", "é", "a".repeat(64)[..]] {
      expect try_register(admin, name).status() == 400
    }

    for cost in ["-1", "10000.0001", "0.00001"] {
      expect try_register(admin, "notebook", cost: cost).status() == 400
    }
  })
}

test "a machine may cost nothing, and its project takes 1 to 200 bytes" {
  with_server(() => {
    ann = add_person("ann")
    expect try_register(ann, "free", cost: "0").status() == 201
    expect try_register(ann, "longest", project: "é".repeat(100)).status() == 201
    for count in [0, 101] {
      refusal = try_register(ann, "nb", project: "é".repeat(count))
      expect refusal.status() == 400 and refusal.text_at("field") == "project"
    }
  })
}

test "of two requests for one name, only one succeeds" {
  with_server(() => {
    admin = log_in("admin")
    statuses = simulate(only: [], () => tasks.map_index(2, _ => try_register(admin, "db").status()))
    expect statuses.has(201) and statuses.has(409)
  })
}

test "an agent reports for its own machine, and can do nothing else" {
  with_server(() => {
    ann = add_person("ann")
    (notebook, _) = (register(ann, "notebook"), register(ann, "db"))
    expect report(notebook, Seen { connections: ["db"] }).status() == 200
    expect field_of(ann, "notebook", "connections") == `["db"]`
    expect field_of(ann, "db", "connections") == "[]"

    expect notebook.get("/machines/db").status() == 401
    expect notebook.delete("/machines/notebook").status() == 401
    expect report(ann).status() == 401 and report(anonymous()).status() == 401
  })
}

test "only its owner or an admin replaces a machine's key or removes it, which ends the old key" {
  with_server(() => {
    (ann, mia) = (add_person("ann"), add_person("mia", "manager"))
    first = register(ann, "db")
    expect try_replace_key(mia, "db").status() == 403
    expect mia.delete("/machines/db").status() == 403

    second = agent_for("db", try_replace_key(ann, "db"))
    expect report(first).status() == 401 and report(second).status() == 200

    expect log_in("admin").delete("/machines/db").status() == 204
    expect ann.get("/machines/db").status() == 404
    _ = register(mia, "db")
    expect report(second).status() == 401
  })
}
