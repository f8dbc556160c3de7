// The routes for people's accounts. Nobody joins by themselves: an admin adds them.
import json { Json }
import server/account { Password }
import server/http { Anyone, NoLimit, Request, Response, SignedIn, Staff }
import server/members
import server/verbs { Verbs }
import ./access { Role }
import ./state { database }
import ./route_limits

pub fn add_routes(edit router: http.Router<Text>) {
  router.read("GET /people", list_people)
  router.with(route_limits.write_limits, group => {
    group.write("POST /logout", log_out)
    group.write("DELETE /people/:id", disable_person)

    // Hashing a password needs a longer time limit.
    group.with(members.slow, slow => {
      slow.write("POST /login", log_in)
      slow.write("POST /people", add_person)
      slow.write("PUT /me/password", change_password)
    })
  })
}

// server/members limits guessing itself.
fn log_in(_: Anyone<NoLimit>, request: Request) -> Response {
  members.log_in_by_name(request, database)
}

fn log_out(caller: SignedIn<Text>, request: Request) -> Response {
  members.log_out(request, caller, database)
}

data Person is Json { id: Text, name: Text, role: Role, disabled: Bool = false }
data People is Json { people: List<Person> }

fn list_people(_: Staff<Text>) -> People {
  people = database.members().list().items.map(it => {
    Person { id: it.id, name: it.name, role: access.role_of(it.role), disabled: it.disabled }
  })

  People { people }
}

data NewPerson is Json { name: Text, password: Text, role: Role }

fn add_person(admin: Staff<Text>, request: Request, new: NewPerson) -> Response {
  hash = members.hash_password(new.password, database)
  database.write(request, admin, (_, tx) => {
    member = members.add_account(edit tx, new.name, hash, database)
    members.set_role(edit tx, member.id, new.role.rank, members.as_staff(admin), database)
    http.json_of(201, Person { id: member.id, name: member.name, role: new.role })
  })
}

// Their machines stay, and are swept like any others.
fn disable_person(admin: Staff<Text>, request: Request, id: Str) -> Response {
  database.write(request, admin, (_, tx) => {
    permission = access.permit_disabling(tx, id)
    members.disable(edit tx, id, permission, database)
    http.empty(204)
  })
}

data PasswordChange is Json { old_password: Password, new_password: Password }

fn change_password(caller: SignedIn<Text>, request: Request, change: PasswordChange) -> Response {
  members.new_password(
    request,
    caller,
    change.old_password,
    change.new_password,
    database,
    (_, member) => member.to_response(),
  )
}
