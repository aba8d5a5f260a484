// Who may do what. A handler's first parameter names the lowest role that may call it.
import json { Json }
import server/http

// Each role may also do whatever the ones above it in this table may. Accounts store the rank.
pub table Role  | rank: Int {
  auditor       | 0
  clerk         | 1
  administrator | 2
}

pub Role is Json

// main.stet sets the rank that counts as staff.
pub type Administrator = http.Staff<Text>

pub fn Role.of_rank(rank: Int) -> Role {
  Role.all.first_where(role => role.rank == rank) else panic("every account has one of the roles")
}
