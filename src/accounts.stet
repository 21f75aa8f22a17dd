// Signing up, logging in and changing a password. A new account has no part in any exam until staff
// give it one.
import json { Json }
import server/account
import server/http { Anyone, NoLimit, Request, Response, SignedIn }
import server/members
import server/verbs { Verbs }
import ./state { database, Person, Position, registrar_role }

pub fn add_routes(edit router: http.Router<Text>) {
  router.read("GET /me", show_me)
  router.write("POST /logout", log_out)

  // These hash a password, so they get a longer time limit. server/members limits their rate.
  router.with(members.slow, group => {
    group.write("POST /join", join)
    group.write("POST /login", log_in)
    group.write("POST /password", change_password)
  })
}

// Adds the registrar that the settings name, unless that name has been added before.
pub fn add_registrar() {
  members.add_admin_from_env_with(
    "REGISTRAR_NAME",
    "REGISTRAR_PASSWORD",
    database,
    registrar_role,
    (draft, member) => {
      draft.state.people.insert(member.id, Person { name: member.name })
    },
  )
}

fn join(_: Anyone<NoLimit>, request: Request) -> Response {
  login = members.login_in(request, "name")
  members.sign_up_and_log_in(request, login, database, (draft, member) => {
    draft.state.people.insert(draft.tx.user_id, Person { name: member.name })
    member.to_member().to_response(201)
  })
}

fn log_in(_: Anyone<NoLimit>, request: Request) -> Response {
  members.log_in_by_name(request, database)
}

// This ends all of the caller's sessions, and replies with a new one.
fn change_password(caller: SignedIn<Text>, request: Request) -> Response {
  old_password = account.password_in(request, "old_password")
  new_password = account.password_in(request, "new_password")
  members.new_password(request, caller, old_password, new_password, database, (_, member) => {
    member.to_response()
  })
}

fn log_out(caller: SignedIn<Text>, request: Request) -> Response {
  members.log_out(request, caller, database)
}

data Me is Json { name: Text, position: Position, adviser: Text?, helps: List<Text> }

fn show_me(caller: SignedIn<Text>) -> Me {
  state = database.state()
  Person { name, position, adviser } = state.person(caller.id)
  helps = state.students_helped_by(caller.id).map(id => state.name_of(id))
  Me { name, position, adviser: adviser.map(id => state.name_of(id)), helps }
}
