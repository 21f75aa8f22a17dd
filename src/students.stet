// The routes for a student's file: what she has been granted, and why.
import error
import json { Json }
import server/http { Request, Response, SignedIn }
import server/verbs { Verbs }
import ./access
import ./grants { ExtraTime, GapSeconds, Grants, PreparationSeconds, RestSeconds }
import ./state { database, LongText, Reasons, State }

pub fn add_routes(edit router: http.Router<Text>) {
  router.read("GET /students/:student/grants", show_grants)
  router.write("PUT /students/:student/grants", set_grants)
  router.read("GET /students/:student/reasons", show_reasons)
  router.write("PUT /students/:student/reasons", set_reasons)
}

// Grants as they're sent and shown, with names in place of account ids.
pub data NamedGrants {
  extra_time: ExtraTime = ExtraTime {},
  rest_seconds: RestSeconds = 0,
  gap_seconds: GapSeconds = 0,
  reader: Text? = none,
  preparer: Text? = none,
  preparation_seconds: PreparationSeconds = 0,
  tutor: Text? = none,
}

pub NamedGrants is Json { writes_null = true }

pub fn named_grants(state: State, student_id: Str) -> NamedGrants {
  granted = state.grants_of(student_id)
  NamedGrants {
    extra_time: granted.extra_time,
    rest_seconds: granted.rest_seconds,
    gap_seconds: granted.gap_seconds,
    reader: granted.reader.map(id => state.name_of(id)),
    preparer: granted.preparer.map(id => state.name_of(id)),
    preparation_seconds: granted.preparation_seconds,
    tutor: granted.tutor.map(id => state.name_of(id)),
  }
}

fn show_grants(caller: SignedIn<Text>, student: Str) -> NamedGrants {
  state = database.state()
  named_grants(state, access.student_to_view(state, access.viewer_for(caller), student))
}

fn set_grants(
  caller: SignedIn<Text>,
  request: Request,
  student: Str,
  new: NamedGrants,
) -> Response {
  database.write(request, caller, (state, tx) => {
    student_id = access.student_to_advise(state, access.writer_for(tx), student)
    granted = Grants {
      extra_time: new.extra_time,
      rest_seconds: new.rest_seconds,
      gap_seconds: new.gap_seconds,
      reader: helper_id(state, "reader", new.reader),
      preparer: helper_id(state, "preparer", new.preparer),
      preparation_seconds: new.preparation_seconds,
      tutor: helper_id(state, "tutor", new.tutor),
    }

    error.check(not granted.helpers().has(student_id), "She can't be her own helper.")
    error.check(
      granted.preparer is none or granted.preparation_seconds > 0,
      "A preparer needs some preparation_seconds.",
    )

    require_may_tutor(state, student_id, granted.tutor)
    state.grants.put(student_id, granted)
    state.record_readers(student_id, tx.now)
    http.json_of(200, named_grants(state, student_id))
  })
}

fn require_may_tutor(state: State, student_id: Str, named: Text?) {
  // The tutor that she has is never refused.
  claim fails
    == (named is some(id)
      and state.grants.row(student_id)?.tutor != id
      and state.has_seen_enrolled_exam(id, student_id))

  tutor = named else return
  if state.grants_of(student_id).tutor == tutor { return }
  if state.has_seen_enrolled_exam(tutor, student_id) {
    fail error.conflict(
      "That tutor has seen an exam that she hasn't finished.",
      code: "tutor_has_seen_exam",
    )
  }
}

fn helper_id(state: State, field: Str, name: Text?) -> Text? {
  given = try name
  some(error.check_field(field, state.id_of(given), "has no account"))
}

data ReasonsBody is Json { text: LongText }

fn show_reasons(caller: SignedIn<Text>, student: Str) -> ReasonsBody {
  ReasonsBody {
    text: access.reasons_for(database.state(), access.viewer_for(caller), student).text,
  }
}

fn set_reasons(
  caller: SignedIn<Text>,
  request: Request,
  student: Str,
  new: ReasonsBody,
) -> Response {
  database.write(request, caller, (state, tx) => {
    student_id = access.student_to_advise(state, access.writer_for(tx), student)
    state.set_reasons(student_id, Reasons { text: new.text })
    http.empty(204)
  })
}
