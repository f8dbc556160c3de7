// Who may do what. It's one team, so everyone who's signed in may see every machine.
import error
import json { Json }
import server/api_keys
import server/http { SignedIn }
import server/members
import server/saved_state { Tx }
import server/verbs
import ./machine { Machine }

const manager_rank = 1

// `rank` is the role as server/members stores it. A higher one includes the lower ones.
pub table Role | rank: Int {
  scientist    | 0
  manager      | manager_rank
  admin        | 2
}

pub Role is Json

// A manager or an admin.
pub type Manager = verbs.HasRole<Text, manager_rank>

pub fn role_of(rank: Int) -> Role {
  Role.all.first_where(role => role.rank == rank) else panic("a member's rank is a Role's")
}

fn is_owner_or_admin(user_id: Str, rank: Int, machine: Machine) -> Bool {
  user_id == machine.owner or rank >= Role.admin.rank
}

pub fn may_manage(tx: Tx, machine: Machine) -> Bool {
  claim result == (tx.user_id == machine.owner or tx.role >= 2)

  is_owner_or_admin(tx.user_id, tx.role, machine)
}

// What the caller may know of a machine. A snapshot's location may be a link that works for whoever
// has it.
pub fn as_seen_by(caller: SignedIn<Text>, machine: Machine) -> Machine {
  claim if caller.id == machine.owner or caller.role >= 2 { identical(result, machine) }

  if is_owner_or_admin(caller.id, caller.role, machine) { return machine }
  Machine { ..machine, last_snapshot: none }
}

pub fn permit_managing(tx: Tx, machine: Machine) {
  if not may_manage(tx, machine) {
    fail error.forbidden("only its owner or an admin may do that")
  }
}

pub fn can_sign_in(tx: Tx, person_id: Str) -> Bool {
  claim result == (tx.members.get(person_id)?.disabled == false)

  tx.members.get(person_id) is some(person) and not person.disabled
}

// Who a machine that's handed to this address goes to. No address is ever confirmed, but only
// admins add accounts, so a stranger can't have taken one.
pub fn new_owner_at(tx: Tx, address: Str) -> members.Member {
  if tx.members.any_by_name(address) is some(person) and can_sign_in(tx, person.id) {
    return person
  }

  fail error.with_field(
    error.bad_request("must be the address of someone who can sign in"),
    "owner",
  )
}

// `members.as_staff` covers only lower roles, and an admin may leave too. Nobody disables
// themselves, so there's always an admin left.
pub fn permit_disabling(tx: Tx, person_id: Str) -> members.Permission {
  if tx.role < Role.admin.rank or person_id == tx.user_id {
    fail error.forbidden("only another admin may do that")
  }

  members.allowed_by_app()
}

// An agent's key is a team key, whose team is its machine's name. So an agent never says which
// machine it speaks for.
pub fn machine_of_agent(tx: Tx, agent: SignedIn<Text>) -> Text {
  api_keys.team_of(tx.members, agent) else fail error.new(401, code: "key_revoked")
}

// The same question from the other end, for the rules, which have only the caller's id.
pub fn is_agent_of(tx: Tx, name: Text) -> Bool {
  api_keys.list(tx.members, :team(name)).any(key => tx.caller_id == "key:{key.id}")
}
