// The times of one sitting, whether or not she has begun it.
import ./timer { Allowance, Phase, Timer }

// Until she begins, `allowance` follows her grants. From then on it's the timer's.
pub data Timing { starts_at: Moment, allowance: Allowance, timer: Timer? }

// She may begin late, and still gets all of her time, until the moment that she was due to end.
pub fn Timing.missed_at(self) -> Moment { @starts_at + @allowance.working + @allowance.rest }

pub fn Timing.phase(self, now: Moment) -> Phase {
  claim if @timer is some(timer) { result == timer.phase(now) }
  claim if @timer is none { result is :scheduled | :ready | :missed }

  if @timer is some(timer) { return timer.phase(now) }
  if now < @starts_at { :scheduled } else if now < @missed_at() { :ready } else { :missed }
}

pub fn Timing.time_left(self, now: Moment) -> Duration {
  @timer.map(timer => timer.time_left(now)) else @allowance.working
}

pub fn Timing.rest_left(self, now: Moment) -> Duration {
  @timer.map(timer => timer.rest_left(now)) else @allowance.rest
}

// When her time ran out, or else when it will if she works as soon as she can and doesn't stop.
pub fn Timing.deadline(self, now: Moment) -> Moment {
  if @timer is some(timer) { return timer.deadline(now) }
  (if @phase(now) is :ready { now } else { @starts_at }) + @allowance.working
}

// Her deadline, or when she handed in if that came first.
pub fn Timing.work_ends(self, now: Moment) -> Moment {
  claim every tick: Int {
    if @work_has_ended(now) and @timer is some(timer) {
      timer.work_ended_by(tick) == (result.micros() <= tick)
    }
  }

  deadline = @deadline(now)
  min(@timer?.finished_at else deadline, deadline)
}

// Whether she has finished or is out of time. A late failure can still give her more time if she
// hasn't finished.
pub spec fn Timing.work_has_ended(self, now: Moment) -> Bool {
  @timer is some(timer) and (timer.finished_at is not none or timer.ticks_owed(now) <= 0)
}

// The time that she may still work for, if she takes all of her rest. It's none if she has missed
// the sitting, or her work in it has ended.
pub fn Timing.work_ahead(self, now: Moment) -> Span? {
  claim every moment: Moment {
    (result is some(span) and span.has(moment)) == @may_need(now, 0s, moment)
  }

  from = match @phase(now) {
    :scheduled => @starts_at
    :ready | :working | :resting | :interrupted => now
    :missed | :out_of_time | :finished => return none
  }

  Span { from, until: from + @time_left(now) + @rest_left(now) }
}

// What's still to come of her work and of the gap after it. A missed sitting has no gap.
pub fn Timing.work_and_gap_ahead(self, now: Moment, gap: Duration) -> Span? {
  claim every moment: Moment {
    (result is some(span) and span.has(moment)) == @may_need(now, gap, moment)
  }

  claim if @timer?.finished_at is some(end) and end < now - gap { result is none }

  if @work_ahead(now) is some(work) { return work.longer_by(gap) }
  if @timer is none or gap <= 0s { return none }
  gap_ends = @work_ends(now) + gap
  if now < gap_ends { Span { from: now, until: gap_ends } } else { none }
}

pub spec fn Timing.may_need(self, now: Moment, gap: Duration, moment: Moment) -> Bool {
  if @timer is some(timer) {
    if @work_has_ended(now) { return gap > 0s and now <= moment < @work_ends(now) + gap }
    return now <= moment < now + timer.time_left(now) + timer.rest_left(now) + gap
  }

  Allowance { working, rest } = @allowance
  start = max(@starts_at, now)
  now < @starts_at + working + rest and start <= moment < start + working + rest + gap
}

// `until` isn't part of it, so one exam may start as another ends.
pub data Span { from: Moment, until: Moment }

pub spec fn Span.has(self, moment: Moment) -> Bool { @from <= moment < @until }

pub fn Span.longer_by(self, extra: Duration) -> Span { Span { ..self, until: @until + extra } }

pub fn Span.overlap(self, other: Span) -> Span? {
  claim every moment: Moment {
    (@has(moment) and other.has(moment)) == (result is some(shared) and shared.has(moment))
  }

  claim if result is some(shared) { shared.from < shared.until }

  (from, until) = (max(@from, other.from), min(@until, other.until))
  if from < until { Span { from, until } } else { none }
}
