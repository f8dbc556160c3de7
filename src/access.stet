// Who may do what. It's one team, so everyone who's signed in may see every machine.
import json { Json }

// `rank` is the role as server/members stores it. A higher one includes the lower ones.
pub table Role | rank: Int {
  scientist    | 0
  manager      | 1
  admin        | 2
}

pub Role is Json

pub fn role_of(rank: Int) -> Role {
  Role.all.first_where(role => role.rank == rank) else panic("a member's rank is a Role's")
}
