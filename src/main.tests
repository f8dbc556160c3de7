// These tests run the real server on a simulated network, disk and clock.
import json
import tasks
import server/scenarios { Reply, TestClient, anonymous, as_user, kill, start }

with scenarios

fn with_server(scene: fn()) {
  settings = ["ADMIN_EMAIL=admin@example.com", "ADMIN_PASSWORD=admin's password"]
  scenarios.run(main, settings: settings, scene)
}

fn log_in(name: Str) -> TestClient {
  login = json.object().put("name", "{name}@example.com").put("password", "{name}'s password")
  as_user(name).with_login(anonymous().post("/login", login.finish()))
}

fn try_register(owner: TestClient, name: Str, project: Str = "churn", cost: Str = "2") -> Reply {
  body = json.object().put("name", name).put("project", project).finish()
  owner.post("/machines", body.trim_suffix("}") + ",\"hourly_cost\":{cost}}")
}

test "a machine's name stays taken after a crash" {
  with_server(() => {
    admin = log_in("admin")
    expect try_register(anonymous(), "notebook").status() == 401
    expect try_register(admin, "notebook", cost: "0.0416").json_at("hourly_cost") == "0.0416"

    kill()
    start([])
    expect try_register(admin, "notebook").status() == 409
  })
}

test "a bad name or cost is refused" {
  with_server(() => {
    admin = log_in("admin")
    for name in ["", "Notebook", "..", "a/b", "é", "a".repeat(64)[..]] {
      expect try_register(admin, name).status() == 400
    }

    for cost in ["-1", "10000.0001", "0.00001"] {
      expect try_register(admin, "notebook", cost: cost).status() == 400
    }
  })
}

test "of two requests for one name, only one succeeds" {
  with_server(() => {
    admin = log_in("admin")
    statuses = simulate(only: [], () => tasks.map_index(2, _ => try_register(admin, "db").status()))
    expect statuses.has(201) and statuses.has(409)
  })
}
