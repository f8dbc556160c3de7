// The routes by which people look after machines.
import error
import json { Json }
import server/http { Request, Response, SignedIn }
import server/verbs { Verbs }
import ./machine { HourlyCost, Machine, Name, Project }
import ./state { database }

pub fn add_routes(edit router: http.Router<Text>) { router.write("POST /machines", register) }

data NewMachine is Json { name: Name, project: Project, hourly_cost: HourlyCost }

fn register(caller: SignedIn<Text>, request: Request, new: NewMachine) -> Response {
  database.write(request, caller, (state, tx) => {
    if state.machines.has(new.name) { fail error.conflict("that name is taken", code: "taken") }

    machine = Machine { owner: tx.user_id, project: new.project, hourly_cost: new.hourly_cost }
    state.machines.insert(new.name, machine)
    http.json_of(201, new)
  })
}
