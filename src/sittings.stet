// The routes that say who is entitled to sit an exam, and when.
import error
import json { Json }
import server/http { Request, Response, SignedIn }
import server/saved_state { Tx }
import server/verbs { Verbs }
import ./access
import ./collisions
import ./paging { Page, Wanted }
import ./sitting_view { SittingView }
import ./state { database, Exam, read_time, Sitting, SittingKey, StartTime, State }
import ./windows { Window }

pub fn add_routes(edit router: http.Router<Text>) {
  router.read("GET /exams/:exam/sittings", list_for_exam)
  router.read("GET /students/:student/sittings", list_for_student)
  router.read("GET /students/:student/windows", list_windows)
  router.read("GET /collisions", list_collisions)
  router.read("GET /exams/:exam/sittings/:student", show)
  router.write("PUT /exams/:exam/sittings/:student", enroll)
  router.write("DELETE /exams/:exam/sittings/:student", withdraw)
}

fn list_for_exam(
  caller: SignedIn<Text>,
  request: Request,
  exam: Str,
  wanted: Wanted,
) -> Page<SittingView> {
  now = read_time()
  database.read(request, state => {
    viewer = access.viewer_for(caller)
    _ = access.exam_to_manage(state, viewer, exam)
    rows = state.sittings.all().under(exam)
    paging.of(
      rows.page(wanted.from, wanted.limit, (key, _) => sitting_view.of(state, viewer, key, now))
    )
  })
}

fn list_for_student(
  caller: SignedIn<Text>,
  request: Request,
  student: Str,
  wanted: Wanted,
) -> Page<SittingView> {
  now = read_time()
  database.read(request, state => {
    viewer = access.viewer_for(caller)
    student_id = access.student_to_view(state, viewer, student)
    rows = state.sittings.all_with_key(it => it.student, student_id)
    paging.of(
      rows.page(wanted.from, wanted.limit, (key, _) => sitting_view.of(state, viewer, key, now))
    )
  })
}

fn list_collisions(caller: SignedIn<Text>, request: Request, wanted: Wanted) -> Page<SittingView> {
  now = read_time()
  database.read(request, state => {
    viewer = access.viewer_for(caller)
    viewer.require_adviser(state)
    var finder = collisions.Finder()
    rows = state.sittings.all_by(it => it.unfinished_student)
    paging.of(rows.page(wanted.from, wanted.limit, (key, _) => {
      if not viewer.advises(state, key.1) or not finder.has_collision(state, key, now) {
        return none
      }

      sitting_view.of(state, viewer, key, now)
    }))
  })
}

data ExamWindows is Json { exam: Text, title: Text, windows: List<Window> }

// The caller's own windows in her exams, which is all that a preparer or a tutor is told of them.
fn list_windows(
  caller: SignedIn<Text>,
  request: Request,
  student: Str,
  wanted: Wanted,
) -> Page<ExamWindows> {
  now = read_time()
  database.read(request, state => {
    viewer = access.viewer_for(caller)
    student_id = access.student_to_help(state, viewer, student)
    rows = state.sittings.all_with_key(it => it.student, student_id)
    paging.of(rows.page(wanted.from, wanted.limit, (key, _) => {
      own = windows.shown_roles(state, key, viewer.id)
        .filter_map(role => windows.window(state, key, role, now))
      if own.is_empty() { return none }
      ExamWindows { exam: key.0, title: state.exam(key.0).title, windows: own }
    }))
  })
}

fn show(caller: SignedIn<Text>, request: Request, exam: Str, student: Str) -> SittingView {
  now = read_time()
  database.read(request, state => {
    viewer = access.viewer_for(caller)
    key = access.sitting_for(state, viewer, exam, student, :view)
    sitting_view.of(state, viewer, key, now)
  })
}

// With no `starts_at`, she keeps the start that she has, or else starts when the exam does.
data Enrollment is Json { starts_at: StartTime? = none }

// Adds her to the exam, or moves her start if she's already in it.
fn enroll(
  caller: SignedIn<Text>,
  request: Request,
  exam: Str,
  student: Str,
  new: Enrollment,
) -> Response {
  database.write(request, caller, (state, tx) => {
    viewer = access.writer_for(tx)
    managed = access.exam_to_manage(state, viewer, exam)
    key: SittingKey = (exam, error.found(state.id_of(student)))
    require_not_begun(state, key)
    require_may_sit(state, key, managed)
    viewer.require_not_student(key)
    status: u16 = if state.sittings.has(key) { 200 } else { 201 }
    state.sittings.put(key, enrolled(state.sittings.get(key), managed, new.starts_at))
    http.json_of(status, sitting_view.of(state, viewer, key, tx.now))
  })
}

// The sitting that an enrollment leaves her with.
fn enrolled(present: Sitting?, exam: Exam, given: StartTime?) -> Sitting {
  // It changes nothing of hers that it didn't send.
  claim if present is some(sitting) {
    result == Sitting { ..sitting, starts_at: given else sitting.starts_at }
  }

  claim if present is none { result == Sitting { starts_at: given else exam.starts_at } }

  sitting = present else Sitting { starts_at: exam.starts_at }
  Sitting { ..sitting, starts_at: given else sitting.starts_at }
}

fn withdraw(caller: SignedIn<Text>, request: Request, exam: Str, student: Str) -> Response {
  database.write(request, caller, (state, tx) => {
    key = access.sitting_for(state, access.writer_for(tx), exam, student, :withdraw)
    require_not_begun(state, key)
    state.withdraw(key, tx.now)
    http.empty(204)
  })
}

// Saves a change to her clock or her stand-in, and replies with the sitting. Either may leave
// someone reading in a sitting that's under way, and they have then seen the exam.
pub fn save(edit state: State, tx: Tx, key: SittingKey, take sitting: Sitting) -> Response {
  state.sittings.put(key, sitting)
  state.record_reader(key, tx.now)
  http.json_of(200, sitting_view.of(state, access.writer_for(tx), key, tx.now))
}

pub fn require_not_begun(state: State, key: SittingKey) {
  if state.sittings.get(key)?.timer is not none {
    fail error.conflict("She has already begun.", code: "already_begun")
  }
}

fn require_may_sit(state: State, key: SittingKey, exam: Exam) {
  claim fails
    == (state.endings.row(key.0) is not none
      or state.has_seen(key.0, key.1)
      or (state.sittings.row(key) is none
        and (state.tutor_has_seen(key) or state.has_advised(exam.instructor, key.1))))

  if state.exam_has_ended(key.0) {
    fail error.conflict("The exam has ended.", code: "exam_ended")
  }

  if state.has_seen(key.0, key.1) {
    fail error.conflict("She has already seen the questions.", code: "has_seen_exam")
  }

  // A sitting that she already has can still be moved.
  if state.sittings.has(key) { return }
  if state.tutor_has_seen(key) {
    fail error.conflict("Her tutor has already seen the questions.", code: "tutor_has_seen_exam")
  }

  // This doesn't ask whether she has reasons or they were read, since a refusal would then tell.
  if state.has_advised(exam.instructor, key.1) {
    fail error.conflict("The exam's instructor has been her adviser.", code: "was_her_adviser")
  }
}
