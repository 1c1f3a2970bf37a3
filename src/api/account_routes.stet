// Signing in, and the accounts that the admin makes for people and machines.
import error
import json { Json }
import server/account { Password }
import server/http { Anyone, NoLimit, Request, Response, SignedIn, Staff }
import server/members
import server/verbs { Verbs }
import ./pages { Page, Wanted }
import /src/access { Account, Role }
import /src/state { database }
import /src/values { Code }

pub fn add_routes(edit router: http.Router<Text>) {
  router.read("GET /accounts", list)
  router.write("POST /logout", log_out)
  router.write("POST /accounts/:name/disable", disable)

  // These hash a password, so they get a longer time limit.
  router.with(members.slow, group => {
    group.write("POST /login", log_in)
    group.write("POST /password", change_password)
    group.write("POST /accounts", create)
  })
}

// server/members limits the rate of logins itself.
fn log_in(_: Anyone<NoLimit>, request: Request) -> Response {
  members.log_in_by_name(request, database)
}

fn log_out(caller: SignedIn<Text>, request: Request) -> Response {
  members.log_out(request, caller, database)
}

data PasswordChange is Json { old_password: Password, new_password: Password }

fn change_password(caller: SignedIn<Text>, request: Request, change: PasswordChange) -> Response {
  members.new_password(
    request,
    caller,
    change.old_password,
    change.new_password,
    database,
    (_, member) => http.json_of(200, member),
  )
}

data NewAccount is Json { name: Code, password: Text, role: Role }
data AccountView is Json { name: Text, role: Role }

fn list(_: SignedIn<Text>, request: Request, wanted: Wanted) -> Page<AccountView> {
  database.read(request, state => {
    rows = state.accounts.all()
    pages.of(rows.page(wanted.from, wanted.limit, (_, row) => AccountView {
      name: row.name,
      role: row.role,
    }))
  })
}

fn create(admin: Staff<Text>, request: Request, new: NewAccount) -> Response {
  hash = members.hash_password(new.password, database)
  database.write(request, admin, (state, tx) => {
    member = members.add_account(edit tx, new.name, hash, database)
    state.accounts.insert(member.id, Account { name: member.name, role: new.role })
    http.json_of(201, AccountView { name: member.name, role: new.role })
  })
}

fn disable(admin: Staff<Text>, request: Request, name: Str) -> Response {
  database.write(request, admin, (_, tx) => {
    member = error.found(tx.members.by_name(name))
    members.disable(edit tx, member.id, members.as_staff(admin), database)
    http.empty(204)
  })
}
