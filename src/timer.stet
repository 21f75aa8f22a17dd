// The clock of one sitting, from the moment that she begins. It stores only what happened, and
// works out the time left from that, so nothing has to tick and a restart changes nothing.
import error
import json { Json }
import server/store
import ./stops { Stop, is_stopped, resting_ticks, resting_time, running_ticks, running_time }

pub data Allowance { working: Duration, rest: Duration } where working > 0s, rest >= 0s

// Where a sitting stands. The first three come before it has a Timer.
pub type Phase =
  | scheduled
  | ready
  | missed
  | working
  | resting
  | interrupted
  | out_of_time
  | finished

pub Phase is Json

pub type Timer {
  pub readonly began_at: Moment,
  pub readonly allowance: Allowance,
  pub readonly stops: List<Stop> = [],
  pub readonly finished_at: Moment? = none,
}

pub Timer is store.Row
pub Timer is Equal

pub fn Timer.new(now: Moment, allowance: Allowance) -> Timer {
  claim result.began_at == now and result.allowance == allowance
  claim result.stops.is_empty() and result.finished_at is none

  Timer { began_at: now, allowance }
}

// ## Reading it

// The working time that she's still owed at `now`, in ticks. It's 0 or less once it has run out.
pub spec fn Timer.ticks_owed(self, now: Moment) -> Int {
  @allowance.working.micros() - running_ticks(@stops, @began_at.micros(), now.micros())
}

// The same for her rest.
pub spec fn Timer.rest_owed(self, now: Moment) -> Int {
  @allowance.rest.micros() - resting_ticks(@stops, @began_at.micros(), now.micros())
}

// Whether the tick at `now` comes out of her working time.
pub spec fn Timer.is_charging(self, now: Moment) -> Bool {
  @finished_at is none and @ticks_owed(now) > 0 and not is_stopped(@stops, now.micros())
}

// Whether she had handed in, or run out of time, by this tick.
pub spec fn Timer.work_ended_by(self, tick: Int) -> Bool {
  (@finished_at is some(end) and end.micros() <= tick)
    or running_ticks(@stops, @began_at.micros(), tick) >= @allowance.working.micros()
}

// Nothing is counted after she has finished.
fn Timer.counted_until(self, now: Moment) -> Moment { @finished_at else now }

pub fn Timer.time_left(self, now: Moment) -> Duration {
  claim result.micros() == max(@ticks_owed(@finished_at else now), 0)

  max(@allowance.working - running_time(@stops, @began_at, @counted_until(now)), 0s)
}

// A break costs her nothing while a failure covers it too. So if she takes a break because her
// equipment has died, she gets that rest back when the failure is recorded.
pub fn Timer.rest_left(self, now: Moment) -> Duration {
  claim result.micros() == max(@rest_owed(@finished_at else now), 0)

  max(@allowance.rest - resting_time(@stops, @began_at, @counted_until(now)), 0s)
}

// When her time ran out, or else when it will if she works from now on without a stop.
pub fn Timer.deadline(self, now: Moment) -> Moment {
  claim if @finished_at is none and @ticks_owed(now) > 0 { result == now + @time_left(now) }
  claim if @finished_at is none and @ticks_owed(now) <= 0 {
    result <= now and @ticks_owed(result) == 0
  }

  (left, until) = (@time_left(now), @counted_until(now))
  if left > 0s {
    until + left
  } else {
    stops.ran_out_at(@stops, @began_at, @allowance.working, until)
  }
}

pub fn Timer.phase(self, now: Moment) -> Phase {
  claim (result is :finished) == (@finished_at is not none)
  claim (result is :out_of_time) == (@finished_at is none and @ticks_owed(now) <= 0)
  claim (result is :working) == @is_charging(now)
  claim result is not :scheduled | :ready | :missed

  if @finished_at is not none { return :finished }
  if @time_left(now) == 0s { return :out_of_time }
  if @stops.any(stop => stop.covers(now) and stop.kind is not :rest) { return :interrupted }
  if @stops.any(stop => stop.covers(now)) { :resting } else { :working }
}

// Whether the clock is running, or will again by itself, as it does when a break uses up her rest.
pub fn Timer.can_run(self, now: Moment) -> Bool {
  claim result == @is_live(now)

  @finished_at is none
    and not @stops.any(stop => stop.until is none and stop.from <= now)
    and @time_left(now) > 0s
}

pub spec fn Timer.is_live(self, now: Moment) -> Bool {
  @finished_at is none
    and @ticks_owed(now) > 0
    and every stop in @stops { stop.until is not none or stop.from > now }
}

// A clock that can't run stays that way, and charges her nothing, until someone changes it.
pub proof fn stays_stopped(timer: Timer, now: Moment, later: Moment) {
  require now <= later
  claim if not timer.is_live(now) { not timer.is_live(later) and not timer.is_charging(later) }
}

// This can be true while the phase is `interrupted`, if a failure came during the break.
pub fn Timer.is_on_break(self, now: Moment) -> Bool {
  @stops.any(stop => stop.kind is :rest and stop.covers(now))
}

// Whether a break that's under way is due to end just as her rest is used up. It has no end while a
// failure holds her clock, since that uses no rest.
pub fn Timer.break_fits_rest(self, now: Moment) -> Bool {
  due: Moment? = if @can_run(now) { now + @rest_left(now) } else { none }
  @stops.all(stop => stop.kind is not :rest or not stop.covers(now) or stop.until == due)
}

// ## Changing it

// A change may add stops, and end those that are under way. Only she starts or ends a break, unless
// her time or her rest has run out.
pub fn Timer.keeps_stops_of(self, earlier: Timer, is_by_her: Bool, now: Moment) -> Bool {
  // No time that was left out is ever charged to her afterward.
  claim if result {
    every tick: Int {
      if tick < now.micros() and is_stopped(earlier.stops, tick) { is_stopped(@stops, tick) }
    }
  }

  claim if result and @began_at == earlier.began_at and @allowance == earlier.allowance {
    @ticks_owed(now) >= earlier.ticks_owed(now)
  }

  rest_runs_out = now + @rest_left(now)
  may_end_break = is_by_her or earlier.time_left(now) == 0s or rest_runs_out == now
  stops.are_kept(earlier.stops, @stops, now, may_end_break)
    and (is_by_her or @stops[earlier.stops.size..].all(stop => stop.kind is not :rest))
}

// The break ends when she resumes, or when it has used all of her rest.
pub fn Timer.take_break(edit self, student_id: Str, now: Moment) {
  claim succeeds == ((old self).is_charging(now) and (old self).rest_owed(now) > 0)
  claim if succeeds {
    every tick in now.micros()..(now + (old self).rest_left(now)).micros() {
      is_stopped(@stops, tick)
    }
  }

  claim @keeps_stops_of(old self, true, now)
  claim if succeeds { @break_fits_rest(now) }

  // She gets no more rest than she has left.
  claim every tick: Int {
    if tick >= now.micros() + (old self).rest_owed(now) {
      is_stopped(@stops, tick) == is_stopped(old @stops, tick)
    }
  }

  claim @ticks_owed(now) == (old self).ticks_owed(now)

  phase = @phase(now)
  if phase is not :working { fail wrong_phase(phase) }
  rest = @rest_left(now)
  if rest == 0s {
    fail error.conflict("Her rest time is used up.", code: "no_rest_left")
  }

  @stops.push(Stop { kind: :rest, from: now, until: now + rest, recorded_by: student_id })
}

// Records that her equipment was out of action from `from`. With no `until`, it still is.
pub fn Timer.record_failure(
  edit self,
  recorded_by: Str,
  from: Moment,
  until: Moment?,
  now: Moment,
) {
  claim fails == (old @finished_at is not none or not is_in_the_past(@began_at, from, until, now))

  // None of the failure is charged to her.
  claim if succeeds {
    every tick in from.micros()..(until else now).micros() { is_stopped(@stops, tick) }
  }

  // Nor is the time for which she was shut out before it was recorded.
  claim if succeeds and (old self).ticks_owed(now) <= 0 {
    every tick in (old self).deadline(now).micros()..=now.micros() { is_stopped(@stops, tick) }
  }

  // One that's over doesn't hold her clock, or leave her break without an end.
  claim if until is not none and (old self).is_live(now) { @is_live(now) }

  // It never starts her clock, or costs her time.
  claim if @is_live(now) { (old self).is_live(now) }
  claim @keeps_stops_of(old self, false, now)
  claim @ticks_owed(now) >= (old self).ticks_owed(now)
  claim if succeeds { @break_fits_rest(now) }

  phase = @phase(now)
  if phase is :finished { fail wrong_phase(phase) }
  error.check(
    @began_at <= from <= (until else now) <= now,
    "A failure has to lie between the moment that she began and now.",
  )

  if phase is :out_of_time {
    @stops.push(Stop { kind: :waiting, from: @deadline(now), until: none, recorded_by })
  }

  @stops.push(Stop { kind: :failure, from, until, recorded_by })

  // If she's on a break, it lasts longer by any rest that this gives back.
  break_ends: Moment? = if @can_run(now) { now + @rest_left(now) } else { none }
  spec recorded = self
  @stops = stops.with_break_until(@stops, now, break_ends)
  prove @rest_owed(now) == recorded.rest_owed(now)
}

spec fn is_in_the_past(began_at: Moment, from: Moment, until: Moment?, now: Moment) -> Bool {
  began_at <= from <= now and if until is some(end) { from <= end <= now } else { true }
}

pub fn Timer.resume(edit self, now: Moment) {
  claim succeeds
    == (old @finished_at is none
      and (old self).ticks_owed(now) > 0
      and is_stopped(old @stops, now.micros()))
  claim @ticks_owed(now) == (old self).ticks_owed(now)
  claim if succeeds { not is_stopped(@stops, now.micros()) }
  claim @keeps_stops_of(old self, (old self).is_on_break(now), now)

  phase = @phase(now)
  if phase is not :resting | :interrupted { fail wrong_phase(phase) }
  @stops = stops.ended_at(@stops, now)
}

// Someone else says that her equipment works again. If she's on a break, that goes on.
pub fn Timer.end_failure(edit self, now: Moment) {
  claim succeeds == ((old self).phase(now) is :interrupted)
  claim @ticks_owed(now) == (old self).ticks_owed(now)
  claim @keeps_stops_of(old self, false, now)
  claim if succeeds { @is_live(now) and @break_fits_rest(now) }
  claim if succeeds and not (old self).is_on_break(now) { @is_charging(now) }

  phase = @phase(now)
  if phase is not :interrupted { fail wrong_phase(phase) }
  @stops = stops.ended_but_for_break(@stops, now, now + @rest_left(now))
}

// She ends the sitting herself, and gives up any time that's left.
pub fn Timer.hand_in(edit self, now: Moment) {
  claim if old @finished_at is none { succeeds and @finished_at == now } else { fails }

  if @finished_at is not none { fail wrong_phase(:finished) }
  @finish(now)
}

// Someone else ends it, which says that there's no failure left to record.
pub fn Timer.close(edit self, now: Moment) {
  // She has had all of her time.
  claim succeeds == (old @finished_at is none and (old self).ticks_owed(now) <= 0)

  phase = @phase(now)
  if phase is not :out_of_time { fail wrong_phase(phase) }
  @finish(now)
}

fn Timer.finish(edit self, now: Moment) {
  @stops = stops.ended_at(@stops, now)
  @finished_at = now
}

pub fn wrong_phase(phase: Phase) -> error.Error {
  error.conflict("That can't be done while the sitting's phase is {phase}.", code: "{phase}")
}
