// The routes for the accounts of those who use the service. These aren't the staff records.
//
// An account can be disabled, but never removed or renamed, so a name in the history always means
// the same account.
import error
import json { Json }
import server/account { Password }
import server/http { Anyone, Created, NoLimit, Reply, Request, Response, SignedIn }
import server/members
import server/verbs { Verbs }
import ./access { Administrator, Role }
import ./query { NoQuery }
import ./state { database }

pub fn add_routes(edit router: http.Router<Text>) {
  router.write("POST /logout", log_out)
  router.write("PATCH /accounts/:name", change)

  // These hash a password, so they get a longer time limit.
  router.with(members.slow, group => {
    group.write("POST /login", log_in)
    group.write("POST /password", change_password)
    group.write("POST /accounts", create)
  })
}

// server/members limits the rate of logins itself.
fn log_in(_: Anyone<NoLimit>, _: NoQuery, request: Request) -> Response {
  members.log_in_by_name(request, database)
}

fn log_out(caller: SignedIn<Text>, _: NoQuery, request: Request) -> Response {
  members.log_out(request, caller, database)
}

data PasswordChange is Json { password: Password, new_password: Password }

// This ends all of the caller's sessions, and the reply has the token of a new one.
fn change_password(
  caller: SignedIn<Text>,
  _: NoQuery,
  request: Request,
  sent: PasswordChange,
) -> Response {
  members.new_password(request, caller, sent.password, sent.new_password, database, (_, member) => {
    member.to_response()
  })
}

data AccountReply is Json { name: Text, role: Role, disabled: Bool }

data NewAccount is Json { name: Text, password: Text, role: Role }

fn create(caller: Administrator, _: NoQuery, request: Request, new: NewAccount) -> Response {
  hash = members.hash_password(new.password, database)
  database.write(request, caller, (_, tx) => {
    member = members.add_account(edit tx, new.name, hash, database)
    members.set_role(edit tx, member.id, new.role.rank, members.as_staff(caller), database)
    Created(AccountReply { name: member.name, role: new.role, disabled: false }).respond()
  })
}

data AccountChange is Json { role: Role?, disabled: Bool? }

// Administrators may change each other's accounts, so that one who leaves can be shut out. Nobody
// may change their own, so one administrator always remains.
fn change(
  caller: Administrator,
  _: NoQuery,
  request: Request,
  name: Str,
  wanted: AccountChange,
) -> Response {
  database.write(request, caller, (_, tx) => {
    // `by_name` would miss a name that looks like an email address, since none is ever confirmed.
    // Only administrators make accounts, so no stranger can have taken one.
    member = error.found(tx.members.any_by_name(name))
    if member.id == tx.user_id {
      fail error.forbidden("another administrator has to do that", code: "own_account")
    }

    permission = members.allowed_by_app()
    role = wanted.role else Role.of_rank(member.role)
    members.set_role(edit tx, member.id, role.rank, permission, database)
    match wanted.disabled {
      some(true) => members.disable(edit tx, member.id, permission, database)
      some(false) => members.enable(edit tx, member.id, permission, database)
      none => {}
    }

    disabled = wanted.disabled else member.disabled
    http.json_of(200, AccountReply { name: member.name, role, disabled })
  })
}
