// Counts the time for which a clock ran, given the stretches for which it was stopped. Stops may
// overlap and come in any order, since a failure can be recorded afterward.
import json { Json }

// `waiting` is the time between her deadline and the moment that she resumes, when a failure that
// was recorded late has given her more time.
pub type StopKind = rest | failure | waiting
pub StopKind is Json

// A stop with no `until` lasts until someone ends it. `recorded_by` is an account id.
pub data Stop { kind: StopKind, from: Moment, until: Moment?, recorded_by: Text }

pub fn Stop.covers(self, moment: Moment) -> Bool {
  claim result == covers_tick(self, moment.micros())

  @from <= moment and (@until is none or @until is some(end) and moment < end)
}

// Whether this is `earlier` as it was, or ended at `now` while it was under way. A break that's
// under way may also go on with another end.
fn Stop.keeps(self, earlier: Stop, now: Moment, may_end_break: Bool) -> Bool {
  may_end = earlier.covers(now) and (earlier.kind is not :rest or may_end_break)
  goes_on = earlier.kind is :rest and earlier.covers(now) and @covers(now)
  self == earlier
    or (may_end and self == Stop { ..earlier, until: now })
    or (goes_on and self == Stop { ..earlier, until: @until })
}

// Whether `later` begins with the stops of `earlier`.
pub fn are_kept(earlier: [Stop], later: [Stop], now: Moment, may_end_break: Bool) -> Bool {
  claim result
    == (earlier.size <= later.size
      and every i in 0..earlier.size { later[i].keeps(earlier[i], now, may_end_break) })

  if later.size < earlier.size { return false }
  for i, stop in earlier {
    if not later[i].keeps(stop, now, may_end_break) { return false }
  }

  true
}

// Returns how much of the time from `from` to `until` no stop covers.
pub fn running_time(stops: [Stop], from: Moment, until: Moment) -> Duration {
  claim result.micros() == running_ticks(stops, from.micros(), until.micros())

  if until <= from { return 0s }

  ordered = stops.sorted_by(stop => stop.from)
  var counted_to = from, total = 0s
  for done, stop in ordered {
    invariant total.micros() == running_ticks(stops, from.micros(), counted_to.micros())
    invariant every i in 0..done { min(ordered[i].until else until, until) <= counted_to }

    // The part of this stop that's in range, and that no earlier one has covered.
    start = min(max(stop.from, counted_to), until)
    end = min(max(stop.until else until, start), until)
    proof all_running(stops, from.micros(), counted_to.micros(), start.micros())
    total += start - counted_to
    counted_to = end
  }

  proof all_running(stops, from.micros(), counted_to.micros(), until.micros())
  total + (until - counted_to)
}

// Returns how much of the time from `from` to `until` a break covers, and no other stop.
pub fn resting_time(stops: [Stop], from: Moment, until: Moment) -> Duration {
  claim result.micros() == resting_ticks(stops, from.micros(), until.micros())

  others = stops.filter(stop => stop.kind is not :rest)
  running_time(others, from, until) - running_time(stops, from, until)
}

// Returns the moment at which the clock had run for exactly `allowed`, which it has by `now`.
pub fn ran_out_at(stops: [Stop], from: Moment, allowed: Duration, now: Moment) -> Moment {
  require allowed > 0s, running_time(stops, from, now) >= allowed
  claim from < result <= now
  claim running_ticks(stops, from.micros(), result.micros()) == allowed.micros()
  claim running_ticks(stops, from.micros(), result.micros() - 1) < allowed.micros()

  var early = from, late = now
  while late - early > 1us {
    // A binary search: she still has time at `early`,
    invariant running_ticks(stops, from.micros(), early.micros()) < allowed.micros()

    // and has had all of it by `late`.
    invariant running_ticks(stops, from.micros(), late.micros()) >= allowed.micros()

    middle = early + (late - early) / 2
    if running_time(stops, from, middle) < allowed { early = middle } else { late = middle }
  }

  late
}

// Ends each stop that's under way at `now`, and leaves the past as it was.
pub fn ended_at(stops: [Stop], now: Moment) -> List<Stop> {
  claim not is_stopped(result, now.micros())
  claim every tick: Int {
    if tick < now.micros() { is_stopped(result, tick) == is_stopped(stops, tick) }
  }

  stops.map(stop => if stop.covers(now) { Stop { ..stop, until: now } } else { stop })
}

// The same, except that a break that's under way goes on until `break_ends`.
pub fn ended_but_for_break(stops: [Stop], now: Moment, break_ends: Moment) -> List<Stop> {
  stops.map(stop => {
    until = if stop.kind is :rest { break_ends } else { now }
    if stop.covers(now) { Stop { ..stop, until } } else { stop }
  })
}

// Gives a new end to the break that's under way at `now`, if there is one.
pub fn with_break_until(stops: [Stop], now: Moment, until: Moment?) -> List<Stop> {
  stops.map(stop => {
    if stop.kind is :rest and stop.covers(now) { Stop { ..stop, until } } else { stop }
  })
}

// ## What the claims mean
// A tick is one microsecond, numbered from the start of 1970.

pub spec fn covers_tick(stop: Stop, tick: Int) -> Bool {
  stop.from.micros() <= tick and if stop.until is some(end) { tick < end.micros() } else { true }
}

pub spec fn is_stopped(stops: [Stop], tick: Int) -> Bool {
  any stop in stops { covers_tick(stop, tick) }
}

// Counts the ticks in `from..until` that no stop covers, one at a time.
pub spec fn running_ticks(stops: [Stop], from: Int, until: Int) -> Int {
  claim 0 <= result <= max(until - from, 0)
  decreases until - from

  if until <= from { return 0 }
  running_ticks(stops, from, until - 1) + if is_stopped(stops, until - 1) { 0 } else { 1 }
}

spec fn is_interrupted(stops: [Stop], tick: Int) -> Bool {
  any stop in stops { stop.kind is not :rest and covers_tick(stop, tick) }
}

// Counts the ticks in `from..until` for which only a break stopped the clock.
pub spec fn resting_ticks(stops: [Stop], from: Int, until: Int) -> Int {
  claim 0 <= result <= max(until - from, 0)
  decreases until - from

  if until <= from { return 0 }
  is_resting = is_stopped(stops, until - 1) and not is_interrupted(stops, until - 1)
  resting_ticks(stops, from, until - 1) + if is_resting { 1 } else { 0 }
}

proof fn all_running(stops: [Stop], from: Int, start: Int, end: Int) {
  require from <= start <= end, every tick in start..end { not is_stopped(stops, tick) }
  claim running_ticks(stops, from, end) == running_ticks(stops, from, start) + (end - start)
  decreases end - start

  if start < end { all_running(stops, from, start, end - 1) }
}
