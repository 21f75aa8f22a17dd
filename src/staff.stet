// The registrar's routes, which appoint instructors and advisers, and dismiss another registrar.
import error
import json { Json }
import server/http { Request, Response, SignedIn }
import server/members
import server/verbs { Verbs }
import ./access
import ./state { database, ordinary_role, Position }

pub fn add_routes(edit router: http.Router<Text>) {
  router.write("PUT /people/:name/position", set_position)
  router.write("PUT /students/:student/adviser", set_adviser)
}

data NewPosition is Json { position: Position }

fn set_position(caller: SignedIn<Text>, request: Request, name: Str, new: NewPosition) -> Response {
  database.write(request, caller, (state, tx) => {
    viewer = access.writer_for(tx)
    viewer.require_registrar()
    id = error.found(state.id_of(name))
    _ = state.people.update(id, person => { person.position = new.position })
    if viewer.dismisses_registrar(tx, id, new.position) {
      // The library's own permissions don't let anyone lower a peer.
      members.set_role(edit tx, id, ordinary_role, members.allowed_by_app(), database)
    }

    http.empty(204)
  })
}

data NewAdviser is Json { adviser: Text }

fn set_adviser(
  caller: SignedIn<Text>,
  request: Request,
  student: Str,
  new: NewAdviser,
) -> Response {
  database.write(request, caller, (state, tx) => {
    access.writer_for(tx).require_registrar()
    student_id = error.found(state.id_of(student))
    adviser_id = error.check_field("adviser", state.id_of(new.adviser), "has no account")
    if not state.holds(adviser_id, :adviser) or adviser_id == student_id {
      fail error.conflict(
        "Her adviser has to be another person, who is an adviser.",
        code: "not_an_adviser",
      )
    }

    if state.has_set_her_exam(adviser_id, student_id) {
      fail error.conflict("Her adviser can't have set an exam of hers.", code: "set_her_exam")
    }

    if state.person(student_id).adviser is some(replaced) and replaced != adviser_id {
      state.former_advisers.put((student_id, replaced), tx.now)
    }

    _ = state.people.update(student_id, person => { person.adviser = adviser_id })
    http.empty(204)
  })
}
