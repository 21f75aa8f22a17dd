// The route by which her adviser moves a sitting to the nearest start that has no collision.
import error
import json { Json }
import server/http { Request, Response, SignedIn }
import server/verbs { Verbs }
import ./access
import ./collisions
import ./free_time { Run }
import ./sitting_view
import ./sittings
import ./state { database, Leeway, Sitting, SittingKey, State }
import ./windows

pub fn add_routes(edit router: http.Router<Text>) {
  router.write("POST /exams/:exam/sittings/:student/book", book)
}

// A stretch of time in which she could sit, such as the office's opening hours on one day.
data Period { from: Moment, until: Moment } where from < until, "needs a `from` before its `until`"

type Periods = List<Period> where 1 <= it.size <= 100
data Booking is Json { periods: Periods }

fn book(
  caller: SignedIn<Text>,
  request: Request,
  exam: Str,
  student: Str,
  booking: Booking,
) -> Response {
  database.write(request, caller, (state, tx) => {
    key = access.sitting_for(state, access.writer_for(tx), exam, student, :arrange)
    move_to_free_time(edit state, key, booking.periods, tx.now)
    http.json_of(200, sitting_view.of(state, key, tx.now))
  })
}

fn move_to_free_time(edit state: State, key: SittingKey, periods: [Period], now: Moment) {
  sittings.require_not_begun(state, key)
  leeway =
    state.leeways.get(key.0) else fail error.conflict("The exam has no leeway.", code: "no_leeway")
  starts_at = best_start(state, key, leeway, periods, now)
    else fail error.conflict("No start meets all of the conditions.", code: "no_free_time")
  state.sittings.put(key, Sitting { ..state.sitting(key), starts_at })
}

fn best_start(
  state: State,
  key: SittingKey,
  leeway: Leeway,
  periods: [Period],
  now: Moment,
) -> Moment? {
  allowance = state.timing(key).allowance
  length = allowance.working + allowance.rest

  // Each of these is a run of starts.
  earliest = max(leeway.from, earliest_start(state, key, now))
  within = Run { first: first_second_from(earliest), last: leeway.until.seconds() }
  fitting = periods.map(period => Run {
    first: first_second_from(period.from),
    last: (period.until - length).seconds(),
  })

  colliding = collisions.busy_times(state, key, now).map(busy => Run {
    first: (busy.from - length).seconds() + 1,
    last: first_second_from(busy.until) - 1,
  })

  Moment.from_seconds(
    try free_time.nearest(state.exam(key.0).starts_at, within, fitting, colliding)
  )
}

// A start is later than now, and is only brought forward if her preparer still has all their time.
fn earliest_start(state: State, key: SittingKey, now: Moment) -> Moment {
  if windows.holder(state, key, :preparer) is none { return now + 1us }
  prepared_at = now + state.grants_of(key.1).preparation_seconds * 1s
  max(now + 1us, min(prepared_at, state.sitting(key).starts_at))
}

fn first_second_from(moment: Moment) -> Int { moment.micros().ceil_div(1_000_000) }
