// The times of one sitting, whether or not she has begun it.
import ./timer { Allowance, Phase, Timer }

// Until she begins, `allowance` follows her grants. From then on it's the timer's.
pub data Timing { starts_at: Moment, allowance: Allowance, timer: Timer? }

// She may begin late, and still gets all of her time, until the moment that she was due to end.
pub fn Timing.missed_at(self) -> Moment { @starts_at + @allowance.working + @allowance.rest }

pub fn Timing.phase(self, now: Moment) -> Phase {
  claim if @timer is some(timer) { result == timer.phase(now) }
  claim if @timer is none { result is :scheduled | :ready | :missed }

  if @timer is some(timer) { return timer.phase(now) }
  if now < @starts_at { :scheduled } else if now < @missed_at() { :ready } else { :missed }
}

pub fn Timing.time_left(self, now: Moment) -> Duration {
  @timer.map(timer => timer.time_left(now)) else @allowance.working
}

pub fn Timing.rest_left(self, now: Moment) -> Duration {
  @timer.map(timer => timer.rest_left(now)) else @allowance.rest
}

// When her time ran out, or else when it will if she works as soon as she can and doesn't stop.
pub fn Timing.deadline(self, now: Moment) -> Moment {
  if @timer is some(timer) { return timer.deadline(now) }
  (if @phase(now) is :ready { now } else { @starts_at }) + @allowance.working
}
