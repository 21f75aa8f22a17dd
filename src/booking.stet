// The route by which her adviser moves a sitting to the nearest start that has no collision.
import error
import json { Json }
import server/http { Request, Response, SignedIn }
import server/verbs { Verbs }
import ./access
import ./collisions { attends, overlap_at }
import ./free_time { Run }
import ./roles
import ./sitting_view
import ./sittings
import ./state { database, Leeway, MemoText, Sitting, SittingKey, State }

part proofs/booking

pub fn add_routes(edit router: http.Router<Text>) {
  router.write("POST /exams/:exam/sittings/:student/book", book)
}

// A stretch of time in which she could sit, such as the office's opening hours on one day.
data Period { from: Moment, until: Moment } where from < until, "needs a `from` before its `until`"

type Periods = List<Period> where 1 <= it.size <= 100

// With no `memo` the sitting keeps the one that it has, and an empty one removes it.
data Booking is Json { periods: Periods, memo: MemoText? = none }

fn book(
  caller: SignedIn<Text>,
  request: Request,
  exam: Str,
  student: Str,
  booking: Booking,
) -> Response {
  database.write(request, caller, (state, tx) => {
    viewer = access.writer_for(tx)
    key = access.sitting_for(state, viewer, exam, student, :arrange)
    carry_out(edit state, key, booking, tx.now)
    http.json_of(200, sitting_view.of(state, viewer, key, tx.now))
  })
}

fn carry_out(edit state: State, key: SittingKey, booking: Booking, now: Moment) {
  // Only a booking that succeeds changes a memo, and only this sitting's.
  claim every other: SittingKey {
    state.memo_text(other)
      == if succeeds and other == key and booking.memo is some(text) {
        if text.is_empty() { none } else { some(text) }
      } else {
        (old state).memo_text(other)
      }
  }

  claim if fails { identical(state, old state) }

  move_to_free_time(edit state, key, booking.periods, now)
  if booking.memo is some(text) { state.set_memo(key, text) }
}

fn move_to_free_time(edit state: State, key: SittingKey, periods: [Period], now: Moment) {
  // Her start is never outside the leeway, and nobody is left with a collision in this sitting.
  claim if succeeds {
    state.leeways.row(key.0) is some(given)
      and given.from <= state.sitting(key).starts_at <= given.until
  }

  claim every person_id: Text {
    every other: SittingKey {
      every moment: Moment {
        if succeeds
            and attends(state, person_id, key)
            and (attends(state, person_id, other) or other.1 == key.1) {
          if state.timing(key) returns _ and state.timing(other) returns _ {
            not overlap_at(state, key, other, now, moment)
          }
        }
      }
    }
  }

  // After an exam that she has already sat, she has all of her gap before this one starts.
  spec gap_ticks = ((old state).grants.row(key.1)?.gap_seconds else 0) * 1_000_000
  claim every exam_id: Text {
    if succeeds
        and gap_ticks > 0
        and (old state).sittings.row((exam_id, key.1))?.timer is some(sat)
        and sat.work_ended_by(now.micros()) {
      sat.work_ended_by(state.sitting(key).starts_at.micros() - gap_ticks)
    }
  }

  // Nothing else changes, so no other collision is made.
  claim identical(state.grants, old state.grants) and identical(state.exams, old state.exams)
  claim state.sittings.differs_only_at(old state.sittings, key)
  claim if succeeds {
    state.sitting(key)
      == Sitting { ..(old state).sitting(key), starts_at: state.sitting(key).starts_at }
  }

  // She gets the best of the starts that will do, and is refused only if there's none.
  claim if succeeds {
    state.sitting(key).starts_at.micros() % 1_000_000 == 0
      and may_start_at(old state, key, periods, now, state.sitting(key).starts_at.seconds())
  }

  claim every second: Int {
    if may_start_at(old state, key, periods, now, second) {
      succeeds
        and free_time.is_as_good(
          state.sitting(key).starts_at.seconds(),
          second,
          state.exam(key.0).starts_at,
        )
    }
  }

  sittings.require_not_begun(state, key)
  leeway =
    state.leeways.get(key.0) else fail error.conflict("The exam has no leeway.", code: "no_leeway")
  starts_at = best_start(state, key, leeway, periods, now)
    else fail error.conflict("No start meets all of the conditions.", code: "no_free_time")
  state.sittings.put(key, Sitting { ..state.sitting(key), starts_at })
}

fn best_start(
  state: State,
  key: SittingKey,
  leeway: Leeway,
  periods: [Period],
  now: Moment,
) -> Moment? {
  proved require state.leeways.row(key.0) == leeway and state.sittings.row(key)?.timer is none
  claim if result is some(start) {
    start.micros() % 1_000_000 == 0 and may_start_at(state, key, periods, now, start.seconds())
  }

  claim every second: Int {
    if may_start_at(state, key, periods, now, second) {
      result is some(start)
        and free_time.is_as_good(start.seconds(), second, state.exam(key.0).starts_at)
    }
  }

  allowance = state.timing(key).allowance
  length = allowance.working + allowance.rest

  // Each of these is a run of starts.
  earliest = max(leeway.from, earliest_start(state, key, now))
  within = Run { first: first_second_from(earliest), last: leeway.until.seconds() }
  fitting = periods.map(period => Run {
    first: first_second_from(period.from),
    last: (period.until - length).seconds(),
  })

  colliding = collisions.busy_times(state, key, now).map(busy => Run {
    first: (busy.from - length).seconds() + 1,
    last: first_second_from(busy.until) - 1,
  })

  Moment.from_seconds(
    try free_time.nearest(state.exam(key.0).starts_at, within, fitting, colliding)
  )
}

// A start is later than now, and is only brought forward if her preparer still has all their time.
fn earliest_start(state: State, key: SittingKey, now: Moment) -> Moment {
  if roles.holder(state, key, :preparer) is none { return now + 1us }
  prepared_at = now + state.grants_of(key.1).preparation_seconds * 1s
  max(now + 1us, min(prepared_at, state.sitting(key).starts_at))
}

fn first_second_from(moment: Moment) -> Int { moment.micros().ceil_div(1_000_000) }

// ## What the claims mean

// Whether she may be booked to start at this second since 1970.
spec fn may_start_at(
  state: State,
  key: SittingKey,
  periods: [Period],
  now: Moment,
  second: Int,
) -> Bool {
  sitting = state.sittings.row(key) else return false
  leeway = state.leeways.row(key.0) else return false
  allowance = state.timing(key).allowance
  start = second * 1_000_000
  end = start + allowance.working.micros() + allowance.rest.micros()
  sitting.timer is none
    and now.micros() < start
    and leeway.from.micros() <= start <= leeway.until.micros()
    and (any period in periods {
      period.from.micros() <= start and end <= period.until.micros()
    })
    and not collisions.would_collide(state, key, now, start, end)
    and (sitting.starts_at.micros() <= start
      or leaves_time_to_prepare(state, key, start - now.micros()))
}

spec fn leaves_time_to_prepare(state: State, key: SittingKey, ticks: Int) -> Bool {
  granted = state.grants.row(key.1) else return true
  preparer = granted.preparer else return true
  not roles.serves(state, key, preparer, :preparer)
    or ticks >= granted.preparation_seconds * 1_000_000
}
