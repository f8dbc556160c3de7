// The routes by which people look after machines.
import error
import json { Json }
import server/api_keys
import server/auth
import server/http { Request, Response, SignedIn }
import server/saved_state { Tx }
import server/verbs { Verbs }
import ./access
import ./handover
import ./machine { HourlyCost, Machine, Project }
import ./names { Name }
import ./policy
import ./startup { Starts }
import ./state { database }
import ./views
import ./route_limits

pub fn add_routes(edit router: http.Router<Text>) {
  router.read("GET /machines", list)
  router.read("GET /machines/:name", show)
  router.read("GET /warnings", list_warnings)
  router.read("GET /starts", list_starts)
  router.with(route_limits.write_limits, group => {
    group.write("POST /machines", register)
    group.write("POST /machines/:name/key", replace_key)
    group.write("PUT /machines/:name/owner", hand_over)
    group.write("DELETE /machines/:name", remove)
    group.write("PUT /machines/:name/needs", set_needs)
    group.write("PUT /machines/:name/pin", pin)
    group.write("DELETE /machines/:name/pin", unpin)
    group.write("POST /machines/:name/wake", ask_to_wake)
    group.write("DELETE /machines/:name/wake", withdraw_wake)
    group.write("POST /machines/:name/stopped", mark_stopped)
  })
}

data NewMachine is Json { name: Name, project: Project, hourly_cost: HourlyCost }

fn register(caller: SignedIn<Text>, request: Request, new: NewMachine) -> Response {
  database.write(request, caller, (state, tx) => {
    if state.machines.has(new.name) { fail error.conflict("that name is taken", code: "taken") }

    NewMachine { name, project, hourly_cost } = new
    state.machines.insert(name, Machine {
      owner: tx.user_id,
      project,
      hourly_cost,
      reported_at: tx.now,
    })

    issue_key(edit tx, caller, name)
  })
}

fn replace_key(caller: SignedIn<Text>, request: Request, name: Name) -> Response {
  database.write(request, caller, (state, tx) => {
    access.permit_managing(tx, state.machine(name))
    api_keys.revoke_team_keys(edit tx, name)
    issue_key(edit tx, caller, name)
  })
}

// The response is the only place where the key is ever shown.
fn issue_key(edit tx: Tx, caller: SignedIn<Text>, name: Str) -> Response {
  token = auth.new_prefixed_token("key_")
  _ = api_keys.add(edit tx, caller, name, token, rights: :team(name))
  http.json(201, json.object().put("name", name).finish()).with_token("agent_key", token)
}

data Ownership is Json { owner: Text }  // by their address

fn hand_over(caller: SignedIn<Text>, request: Request, name: Name, new: Ownership) -> Response {
  database.write(request, caller, (state, tx) => {
    access.permit_managing(tx, state.machine(name))
    new_owner = access.new_owner_at(tx, new.owner)
    handover.hand_over(edit state, edit tx, name, new_owner.id, policy.current())
    http.json_of(200, Ownership { owner: new_owner.name })
  })
}

fn remove(caller: SignedIn<Text>, request: Request, name: Name) -> Response {
  database.write(request, caller, (state, tx) => {
    access.permit_managing(tx, state.machine(name))
    state.remove_machine(name, tx.now)
    api_keys.revoke_team_keys(edit tx, name)
    http.empty(204)
  })
}

data NewNeeds is Json { machines: List<Text> }
data Declared is Json { needs: List<Text> }

fn set_needs(caller: SignedIn<Text>, request: Request, name: Name, new: NewNeeds) -> Response {
  database.write(request, caller, (state, tx) => {
    access.permit_managing(tx, state.machine(name))
    state.set_needs(name, new.machines)
    http.json_of(200, Declared { needs: state.machine(name).needs })
  })
}

// A pin is for a while, so that a forgotten one can't keep a machine up for good.
type PinHours = Int where 1 <= it <= 30 * 24

data NewPin is Json { hours: PinHours }
data Pinned is Json { pinned_until: Moment }

fn pin(caller: SignedIn<Text>, request: Request, name: Name, new: NewPin) -> Response {
  database.write(request, caller, (state, tx) => {
    var machine = state.machine(name)
    access.permit_managing(tx, machine)
    pinned_until = tx.now + 1h * new.hours
    if not machine.pin(pinned_until) {
      fail error.conflict("it has already been told to stop", code: "stopping")
    }

    state.machines.put(name, machine)
    http.json_of(200, Pinned { pinned_until })
  })
}

fn unpin(caller: SignedIn<Text>, request: Request, name: Name) -> Response {
  database.write(request, caller, (state, tx) => {
    var machine = state.machine(name)
    access.permit_managing(tx, machine)
    machine.pinned_until = none
    state.machines.put(name, machine)
    http.empty(204)
  })
}

data Waking is Json { wake_until: Moment }

fn ask_to_wake(caller: SignedIn<Text>, request: Request, name: Name) -> Response {
  database.write(request, caller, (state, tx) => {
    var machine = state.machine(name)
    access.permit_managing(tx, machine)
    wake_until = tx.now + policy.current().idle_after
    if not machine.ask_to_wake(wake_until) {
      fail error.conflict("it isn't asleep", code: "not_asleep")
    }

    state.machines.put(name, machine)
    http.json_of(200, Waking { wake_until })
  })
}

fn withdraw_wake(caller: SignedIn<Text>, request: Request, name: Name) -> Response {
  database.write(request, caller, (state, tx) => {
    var machine = state.machine(name)
    access.permit_managing(tx, machine)
    machine.wake_until = none
    state.machines.put(name, machine)
    http.empty(204)
  })
}

// For a machine that went down without its agent saying so, which would be silent from then on.
fn mark_stopped(caller: SignedIn<Text>, request: Request, name: Name) -> Response {
  database.write(request, caller, (state, tx) => {
    access.permit_managing(tx, state.machine(name))
    state.mark_stopped(name, tx.now)
    http.empty(204)
  })
}

data Listing is Json { machines: List<views.Summary> }

fn list(caller: SignedIn<Text>, request: Request) -> Listing {
  (people, now) = (database.members(), Clock.now())
  database.read(request, state => Listing { machines: views.summaries(state, caller, people, now) })
}

// The caller's own machines that need their attention.
fn list_warnings(caller: SignedIn<Text>, request: Request) -> Listing {
  (people, now) = (database.members(), Clock.now())
  database.read(request, state => {
    Listing { machines: views.warnings(state, caller, people, now) }
  })
}

fn list_starts(caller: SignedIn<Text>, request: Request) -> Starts {
  now = Clock.now()
  database.read(request, state => views.starts(state, caller, now))
}

fn show(caller: SignedIn<Text>, request: Request, name: Name) -> views.Details {
  (people, now) = (database.members(), Clock.now())
  database.read(request, state => error.found(views.details(state, name, caller, people, now)))
}
