// The routes by which her adviser names the reader for one sitting, in place of her usual one.
import error
import json { Json }
import server/http { Request, Response, SignedIn }
import server/verbs { Verbs }
import ./access
import ./sittings
import ./state { database, Sitting, SittingKey, State }
import ./timer { wrong_phase }

pub fn add_routes(edit router: http.Router<Text>) {
  router.write("PUT /exams/:exam/sittings/:student/reader", set_reader)
  router.write("DELETE /exams/:exam/sittings/:student/reader", clear_reader)
}

data StandIn is Json { reader: Text }

fn set_reader(
  caller: SignedIn<Text>,
  request: Request,
  exam: Str,
  student: Str,
  new: StandIn,
) -> Response {
  database.write(request, caller, (state, tx) => {
    key = access.sitting_for(state, access.writer_for(tx), exam, student, :arrange)
    require_unfinished(state, key)
    reader_id = error.check_field("reader", state.id_of(new.reader), "has no account")
    error.check(reader_id != key.1, "She can't be her own helper.")
    sittings.save(edit state, tx, key, Sitting { ..state.sitting(key), stand_in: reader_id })
  })
}

fn clear_reader(caller: SignedIn<Text>, request: Request, exam: Str, student: Str) -> Response {
  database.write(request, caller, (state, tx) => {
    key = access.sitting_for(state, access.writer_for(tx), exam, student, :arrange)
    require_unfinished(state, key)
    sittings.save(edit state, tx, key, Sitting { ..state.sitting(key), stand_in: none })
  })
}

fn require_unfinished(state: State, key: SittingKey) {
  if state.sitting(key).is_finished() { fail wrong_phase(:finished) }
}
