// The routes that run a sitting's clock. Each replies with the sitting, and so with its deadline.
import error
import json { Json }
import server/http { Request, Response, SignedIn }
import server/saved_state { Tx }
import server/verbs { Verbs }
import ./access
import ./sittings
import ./state { database, Sitting, SittingKey, State }
import ./timer { Timer, wrong_phase }

pub fn add_routes(edit router: http.Router<Text>) {
  router.write("POST /exams/:exam/sittings/:student/begin", begin)
  router.write("POST /exams/:exam/sittings/:student/break", take_break)
  router.write("POST /exams/:exam/sittings/:student/failures", record_failure)
  router.write("POST /exams/:exam/sittings/:student/resume", resume)
  router.write("POST /exams/:exam/sittings/:student/hand-in", hand_in)
  router.write("POST /exams/:exam/sittings/:student/close", close)
}

fn begin(caller: SignedIn<Text>, request: Request, exam: Str, student: Str) -> Response {
  database.write(request, caller, (state, tx) => {
    key = access.sitting_for(state, access.writer_for(tx), exam, student, :sit)
    save_timer(edit state, edit tx, key, new_timer(state, key, tx.now))
  })
}

fn new_timer(state: State, key: SittingKey, now: Moment) -> Timer {
  // She can begin from her start until she was due to end, unless she's in another exam.
  spec planned = state.timing(key)
  claim succeeds
    == (planned.timer is none
      and planned.starts_at
        <= now
        < planned.starts_at + planned.allowance.working + planned.allowance.rest
      and not state.has_other_clock(key, now))

  timing = state.timing(key)
  phase = timing.phase(now)
  if phase is not :ready { fail wrong_phase(phase) }
  require_no_other_clock(state, key, now)
  Timer(now, timing.allowance)
}

fn take_break(caller: SignedIn<Text>, request: Request, exam: Str, student: Str) -> Response {
  database.write(request, caller, (state, tx) => {
    key = access.sitting_for(state, access.writer_for(tx), exam, student, :sit)
    var timer = timer_of(state, key, tx.now)
    timer.take_break(tx.user_id, tx.now)
    save_timer(edit state, edit tx, key, timer)
  })
}

// With no `from` it has just happened, and with no `until` it's still going on.
data Failure is Json { from: Moment? = none, until: Moment? = none }

fn record_failure(
  caller: SignedIn<Text>,
  request: Request,
  exam: Str,
  student: Str,
  failure: Failure,
) -> Response {
  database.write(request, caller, (state, tx) => {
    key = access.sitting_for(state, access.writer_for(tx), exam, student, :record_failure)
    var timer = timer_of(state, key, tx.now)
    timer.record_failure(tx.user_id, failure.from else tx.now, failure.until, tx.now)
    save_timer(edit state, edit tx, key, timer)
  })
}

// Only she can end her break. Her instructor can also end a failure, or a student who walked away
// from one would keep the exam open for good.
fn resume(caller: SignedIn<Text>, request: Request, exam: Str, student: Str) -> Response {
  database.write(request, caller, (state, tx) => {
    viewer = access.writer_for(tx)
    key = access.sitting_for(state, viewer, exam, student, :resume)
    var timer = timer_of(state, key, tx.now)
    if timer.phase(tx.now) is :resting { viewer.require_student(key) }
    if viewer.is_student(key) { timer.resume(tx.now) } else { timer.end_failure(tx.now) }
    require_no_other_clock(state, key, tx.now)
    save_timer(edit state, edit tx, key, timer)
  })
}

fn hand_in(caller: SignedIn<Text>, request: Request, exam: Str, student: Str) -> Response {
  database.write(request, caller, (state, tx) => {
    key = access.sitting_for(state, access.writer_for(tx), exam, student, :sit)
    var timer = timer_of(state, key, tx.now)
    timer.hand_in(tx.now)
    save_timer(edit state, edit tx, key, timer)
  })
}

fn close(caller: SignedIn<Text>, request: Request, exam: Str, student: Str) -> Response {
  database.write(request, caller, (state, tx) => {
    key = access.sitting_for(state, access.writer_for(tx), exam, student, :close)
    var timer = timer_of(state, key, tx.now)
    timer.close(tx.now)
    save_timer(edit state, edit tx, key, timer)
  })
}

fn timer_of(state: State, key: SittingKey, now: Moment) -> Timer {
  state.sitting(key).timer else fail wrong_phase(state.timing(key).phase(now))
}

// She can't work on two exams at once, so one of them would lose time. A break counts as a running
// clock, since it can end by itself.
fn require_no_other_clock(state: State, key: SittingKey, now: Moment) {
  if state.has_other_clock(key, now) {
    fail error.conflict("She's in the middle of another exam.", code: "in_another_exam")
  }
}

fn save_timer(edit state: State, edit tx: Tx, key: SittingKey, take timer: Timer) -> Response {
  tx.allow_when_full()  // A clock that couldn't be stopped would cost her time.
  final_assistants = timer.finished_at.map(_ => state.assistants_in(key))
  sittings.save(edit state, tx, key, Sitting { ..state.sitting(key), timer, final_assistants })
}
