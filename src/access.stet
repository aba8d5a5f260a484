// Who may do what. A handler's first parameter names the lowest role that may call it.
import json { Json }
import server/http
import server/verbs

// Each role may also do whatever the ones above it in this table may. Accounts store the rank.
pub table Role  | rank: Int {
  auditor       | 0
  clerk         | 1
  administrator | 2
}

pub Role is Json

pub type Auditor = http.SignedIn<Text>
pub type Clerk = verbs.HasRole<Text, 1>
pub type Administrator = http.Staff<Text>  // main.stet sets the rank that counts as staff.

pub fn Role.of_rank(rank: Int) -> Role {
  Role.all.first_where(role => role.rank == rank) else panic("every account has one of the roles")
}
