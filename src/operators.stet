// Operators' accounts. Nobody signs up: main's settings name an admin, who adds the others.
import error
import json { Json }
import settings
import server/account
import server/http { Anyone, NoLimit, Request, Response, Staff }
import server/members { Members }
import server/verbs { Verbs }
import ./access { Operator }
import ./keys
import ./state { database }

pub fn add_routes(edit router: http.Router<Text>) {
  router.write("POST /logout", log_out)
  router.read("GET /operators", list)
  router.write("DELETE /operators/:id", remove)

  // These hash a password, so they get a longer time limit.
  router.with(members.slow, group => {
    group.write("POST /login", log_in)
    group.write("PUT /password", change_password)
    group.write("POST /operators", add)
  })
}

pub fn add_admin_from_settings() {
  role = admin_role_for(database.members(), settings.text("ADMIN_NAME") else "")
  members.add_admin_from_env("ADMIN_NAME", "ADMIN_PASSWORD", database, role)
}

// A new admin outranks all of the earlier ones, and so can remove one who has left.
fn admin_role_for(accounts: Members, name: Str) -> Int {
  // server/members would warn of an admin whose role is lower than the one that's asked for.
  if accounts.by_name(name) is some(member) and member.role > 0 { return member.role }
  (accounts.list().items.map(member => member.role).max() else 0) + 1
}

// server/members limits the rate of this itself.
fn log_in(_: Anyone<NoLimit>, request: Request) -> Response {
  members.log_in_by_name(request, database)
}

fn log_out(operator: Operator, request: Request) -> Response {
  members.log_out(request, operator, database)
}

fn change_password(operator: Operator, request: Request) -> Response {
  current = account.password_in(request)
  wanted = account.password_in(request, "new_password")
  members.new_password(request, operator, current, wanted, database, (_, member) => {
    member.to_response()
  })
}

// What `Member.to_response` sends. A Member's own JSON is its saved form, which has other names.
data OperatorView is Json {
  id: Text,
  name: Text,
  role: Int,
  disabled: Bool,
  invited: Bool,
  guest: Bool,
  unconfirmed: Bool,
}

fn OperatorView.of(member: members.Member) -> OperatorView {
  members.Member { id, name, role, disabled, invited, guest, unconfirmed } = member
  OperatorView { id, name, role, disabled, invited, guest, unconfirmed }
}

data OperatorList is Json { operators: List<OperatorView> }

fn list(_: Staff<Text>) -> OperatorList {
  OperatorList { operators: database.members().list().items.map(member => OperatorView.of(member)) }
}

data NewOperator is Json { name: Text, password: Text }

fn add(admin: Staff<Text>, request: Request, new: NewOperator) -> Response {
  hash = members.hash_password(new.password, database)
  database.write(request, admin, (_, tx) => {
    members.add_account(edit tx, new.name, hash, database).to_member().to_response(201)
  })
}

// `as_staff` only covers lower roles. Earlier builds gave every admin the same one, so those rank
// by when they joined.
fn permission_over(id: Str, admin: Staff<Text>, accounts: Members) -> members.Permission {
  for peer in accounts.list().items.filter(member => member.role == admin.role) {
    if peer.id == admin.id { break }
    if peer.id == id { return members.allowed_by_app() }
  }

  members.as_staff(admin)
}

fn remove(admin: Staff<Text>, request: Request, id: Str) -> Response {
  database.write(request, admin, (_, tx) => {
    _ = error.found(tx.members.get(id))
    keys.revoke_monitor_keys_of(edit tx, id)
    members.remove_account(edit tx, id, permission_over(id, admin, tx.members), database)
    http.empty(204)
  })
}
