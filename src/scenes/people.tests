// People's accounts, roles and sessions.
import tasks
import server/scenarios { anonymous, as_user }
import ../access { Role }
import ../main { with_server }
import ./helpers {
  add_person, field_of, log_in, path_of_person, register, remove_person, try_add_person, try_log_in,
  try_register,
}

with scenarios

test "only an admin adds, lists and disables people" {
  with_server(() => {
    (admin, ann, mia) = (log_in("admin"), add_person("ann"), add_person("mia", "manager"))
    people = admin.get("/people")
    expect [0, 1, 2].map(i => people.text_at("people.{i}.role"))
      == ["admin", "scientist", "manager"]
    expect try_add_person(admin, "ann", "scientist").status() == 409
    expect try_add_person(admin, "second", "admin").status() == 201

    ann_path = "/people/{people.text_at("people.1.id")}"
    for other in [ann, mia] {
      expect try_add_person(other, "bob", "scientist").status() == 403
      expect other.get("/people").status() == 403 and other.delete(ann_path).status() == 403
    }

    expect try_register(ann, "first").status() == 201
    expect admin.delete(ann_path).status() == 204
    expect try_register(ann, "second").status() == 401
  })
}

test "an admin who leaves can be disabled" {
  with_server(() => {
    (admin, leaver) = (log_in("admin"), add_person("leaver", "admin"))
    remove_person(admin, 1)
    expect leaver.get("/people").status() == 401
  })
}

test "whatever someone's role is, an admin can disable them, and nobody else can" {
  (callers_role, targets_role) = (each(Role.all), each(Role.all))
  with_server(() => {
    admin = log_in("admin")
    (caller, target) = (add_person("ann", callers_role.name), add_person("bob", targets_role.name))
    expect caller.delete(path_of_person(admin, 1)).status() == 403  // That's their own account.

    statuses = (caller.delete(path_of_person(admin, 2)).status(), target.get("/machines").status())
    expect statuses == if callers_role is :admin { (204, 401) } else { (403, 200) }
  })
}

test "when two admins disable each other at once, one of them is left" {
  with_server(() => {
    admins = [log_in("admin"), add_person("second", "admin")]
    paths = [path_of_person(admins[0], 1), path_of_person(admins[0], 0)]
    _ = simulate(only: [], () => tasks.map_index(2, i => admins[i].delete(paths[i])))
    expect admins.map(admin => admin.get("/people").status()).sorted() == [200, 401]
  })
}

test "a removed person stays listed, as do their machines, but can't log in or be added again" {
  with_server(() => {
    admin = log_in("admin")
    _ = register(add_person("ann"), "db")
    remove_person(admin, 1)

    people = admin.get("/people")
    expect people.text_at("people.1.name") == "ann@example.com"
    expect people.json_at("people.1.disabled") == "true"
    expect try_log_in("ann@example.com", "ann's password").status() == 403
    expect try_add_person(admin, "ann", "scientist").status() == 409
    expect field_of(admin, "db", "owner") == `"ann@example.com"`
  })
}

test "logging out ends just that session, and the health check needs none" {
  with_server(() => {
    (first, second) = (add_person("ann"), log_in("ann"))
    expect first.post("/logout", "").status() == 204
    expect first.get("/machines").status() == 401 and second.get("/machines").status() == 200
    expect anonymous().get("/healthz").status() == 200
  })
}

test "a new password ends the old sessions" {
  with_server(() => {
    ann = add_person("ann")
    change = `{"old_password":"ann's password","new_password":"only ann knows this"}`
    renewed = as_user("ann").with_login(ann.put("/me/password", change))
    expect try_register(ann, "db").status() == 401 and try_register(renewed, "db").status() == 201
  })
}

test "a wrong old password changes nothing" {
  with_server(() => {
    ann = add_person("ann")
    change = `{"old_password":"not ann's password","new_password":"only ann knows this"}`
    expect ann.put("/me/password", change).status() == 403
    expect ann.get("/machines").status() == 200
    expect try_log_in("ann@example.com", "ann's password").status() == 200
  })
}
