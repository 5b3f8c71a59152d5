// Signing up, logging in, changing a password, leaving and giving out roles.
import json { Json }
import server/account
import server/http { Anyone, NoLimit, Request, Response, SignedIn }
import server/members
import server/verbs { Verbs }
import /src/access { Admin, Role }
import /src/state { database, State }

pub fn add_routes(edit router: http.Router<Text>) {
  router.write("POST /logout", log_out)
  router.write("PUT /members/:id/role", set_role)

  // These hash a password, so they get a longer time limit.
  router.with(members.slow, group => {
    group.write("POST /join", join)
    group.write("POST /login", log_in)
    group.write("PUT /me/password", set_password)
    group.write("DELETE /me", leave)
  })

  // This finishes any removal that an earlier release had begun.
  members.on_removed(edit router, database, State.remove_member)
}

pub fn add_admin_from_env() {
  level = Role.admin.level
  members.add_admin_from_env_with(
    "ADMIN_NAME",
    "ADMIN_PASSWORD",
    database,
    level,
    (draft, admin) => { draft.state.add_member(admin.id) },
  )
}

// server/members limits these two itself. Give any other route that lets anyone write a rate limit
// (`stet doc http.Limit`).
fn join(_: Anyone<NoLimit>, request: Request) -> Response {
  members.sign_up_and_log_in(
    request,
    members.login_in(request, "name"),
    database,
    (draft, member) => {
      draft.state.add_member(member.id)
      member.to_member().to_response(201)
    },
  )
}

fn log_in(_: Anyone<NoLimit>, request: Request) -> Response {
  members.log_in_by_name(request, database)
}

fn log_out(caller: SignedIn<Text>, request: Request) -> Response {
  members.log_out(request, caller, database)
}

// Ends all of the member's sessions, and begins a new one.
fn set_password(caller: SignedIn<Text>, request: Request) -> Response {
  (current, new) = (account.password_in(request), account.password_in(request, "new_password"))
  members.new_password(request, caller, current, new, database, (_, member) => member.to_response())
}

fn leave(caller: SignedIn<Text>, request: Request, body: http.Body) -> Response {
  confirm_leaving(caller, request, body)

  // Their rows go in the same change, so that their orders are gone by the time of the reply.
  database.write(request, caller, (state, tx) => {
    state.remove_member(edit tx, caller.id)
    members.remove_account(edit tx, caller.id, members.as_self(), database)
    http.empty(204)
  })
}

// For this long after logging in, a member may leave without sending their password.
const password_grace = 10m

// A password that's sent always has to be right, however new the session is.
fn confirm_leaving(caller: SignedIn<Text>, request: Request, body: http.Body) {
  match account.password_if_sent(request) {
    some(password) => members.confirm_password(request, caller, password, database)
    none if has_password(body) => refuse_as_wrong_password(caller, request)
    none => members.confirm_caller(request, caller, none, database, password_grace)
  }
}

// This is for a password that isn't text. With no password and no grace the library always refuses,
// and does so just as it would a wrong one.
fn refuse_as_wrong_password(caller: SignedIn<Text>, request: Request) {
  members.confirm_caller(request, caller, none, database, grace: 0s)
}

// `password_if_sent` takes a password that isn't text, such as 12345678, for none at all.
fn has_password(body: http.Body) -> Bool {
  sent = json.parse(body.bytes) catch _ { return false }  // It's empty, or it's a form.
  sent.at("password").has_value()
}

data NewRole is Json { role: Role }

fn set_role(admin: Admin, request: Request, id: Str, new: NewRole) -> Response {
  database.write(request, admin, (_, tx) => {
    members.set_role(edit tx, id, new.role.level, members.as_staff(admin), database)
    http.empty(204)
  })
}
