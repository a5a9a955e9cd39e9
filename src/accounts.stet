// Signing up, logging in and leaving, and who is a designer.
import error
import server/account
import server/http { Anyone, NoLimit, Request, Response, SignedIn, Staff }
import server/members
import server/verbs { Verbs }
import ./access
import ./state { database, State }

pub fn add_routes(edit router: http.Router<Text>) {
  router.write("POST /logout", log_out)
  router.write("PUT /designers/:name", appoint)
  router.write("DELETE /designers/:name", dismiss)

  // These hash a password, so they get a longer time limit.
  router.with(members.slow, group => {
    group.write("POST /join", join)
    group.write("POST /login", log_in)
    group.write("DELETE /me", leave)
  })

  members.on_removed(edit router, database, State.remove_member)
}

// server/members limits the rate of these two itself.
fn join(_: Anyone<NoLimit>, request: Request) -> Response {
  members.sign_up_by_name(request, database)
}

fn log_in(_: Anyone<NoLimit>, request: Request) -> Response {
  members.log_in_by_name(request, database)
}

fn log_out(caller: SignedIn<Text>, request: Request) -> Response {
  members.log_out(request, caller, database)
}

// Ten minutes after logging in, a member has to send their password to do this.
fn leave(caller: SignedIn<Text>, request: Request) -> Response {
  password = account.password_if_sent(request)
  members.delete_account(request, caller, password, database, password_grace: 600s)
}

fn appoint(caller: Staff<Text>, request: Request, name: Str) -> Response {
  set_role(caller, request, name, access.designer_role)
}

fn dismiss(caller: Staff<Text>, request: Request, name: Str) -> Response {
  set_role(caller, request, name, access.player_role)
}

fn set_role(caller: Staff<Text>, request: Request, name: Str, role: Int) -> Response {
  permission = access.permit_staffing(caller)
  database.write(request, caller, (_, tx) => {
    member = tx.members.by_name(name) else fail unknown_member(name)
    members.set_role(edit tx, member.id, role, permission, database)
    http.empty(204)
  })
}

// Anyone can join under anyone's email address, so the library finds a member by one only once it's
// confirmed, and this server confirms none. An address is any name with an @ after its start.
fn unknown_member(name: Str) -> error.Error {
  if not name.trim_prefix("@").has('@') { return error.not_found() }
  error.conflict(
    "an email address can't be confirmed here, so a designer has to join by a name with no @",
    code: "unconfirmed_address",
  )
}
