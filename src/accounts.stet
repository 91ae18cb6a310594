// Signing up, logging in, leaving, and who is on the staff.
import error
import unicode
import server/account
import server/http { Anyone, NoLimit, Request, Response, SignedIn, Staff }
import server/members
import server/verbs { Verbs }
import ./state { State, admin_role, database, staff_role }

pub fn add_routes(edit router: http.Router<Text>) {
  router.write("POST /logout", log_out)
  router.write("PUT /staff/:name", appoint)
  router.write("DELETE /staff/:name", dismiss)

  // These hash a password, so they get a longer time limit.
  router.with(members.slow, group => {
    group.write("POST /join", join)
    group.write("POST /login", log_in)
    group.write("DELETE /me", leave)
  })
}

pub fn add_admin() {
  members.add_admin_from_env_with(
    "ADMIN_NAME",
    "ADMIN_PASSWORD",
    database,
    role: admin_role,
    (draft, admin) => check_not_closed(draft.state, admin.name),
  )
}

// Staff name a domain's owner by name, so a name never passes to someone else.
fn check_not_closed(state: State, name: Str) {
  if state.closed_names.has(name_key(name)) {
    fail error.conflict("that's already taken", code: "taken")
  }
}

// As in server/members, "ß" isn't "ss", which `unicode.name_key` would take it for.
fn name_key(name: Str) -> Text { unicode.nfc(unicode.fold_simple(unicode.nfd(name))) }

// server/members limits these two itself.
fn join(_: Anyone<NoLimit>, request: Request) -> Response {
  login = members.login_in(request, "name")
  members.sign_up_and_log_in(request, login, database, (draft, member) => {
    check_not_closed(draft.state, member.name)
    member.to_member().to_response()
  })
}

fn log_in(_: Anyone<NoLimit>, request: Request) -> Response {
  members.log_in_by_name(request, database)
}

fn log_out(caller: SignedIn<Text>, request: Request) -> Response {
  members.log_out(request, caller, database)
}

// Ten minutes after logging in, a member has to send their password to do this.
fn leave(caller: SignedIn<Text>, request: Request) -> Response {
  password = account.password_if_sent(request)
  members.confirm_caller(request, caller, password, database, grace: 600s)

  database.write(request, caller, (state, tx) => {
    member = error.found(tx.members.get(tx.user_id))
    if member.role >= admin_role and not has_other_admin(tx.members, member.id) {
      fail error.conflict("the only admin can't leave", code: "last_admin")
    }

    tx.allow_when_full()
    state.closed_names.put(name_key(member.name), ())
    members.remove_account(edit tx, member.id, members.as_self(), database)
    http.empty(204)
  })
}

fn has_other_admin(everyone: members.Members, id: Str) -> Bool {
  everyone.list().items.any(other => other.id != id and other.role >= admin_role)
}

fn appoint(caller: Staff<Text>, request: Request, name: Str) -> Response {
  set_role(caller, request, name, staff_role)
}

fn dismiss(caller: Staff<Text>, request: Request, name: Str) -> Response {
  set_role(caller, request, name, 0)
}

fn set_role(caller: Staff<Text>, request: Request, name: Str, role: Int) -> Response {
  if caller.role < admin_role { fail error.forbidden("only an admin chooses the staff") }

  database.write(request, caller, (_, tx) => {
    member = error.found(tx.members.by_name(name))
    members.set_role(edit tx, member.id, role, members.as_staff(caller), database)
    http.empty(204)
  })
}
