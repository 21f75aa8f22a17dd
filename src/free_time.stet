// Searches for the free second that's nearest to a moment. It knows nothing of exams.

// The whole seconds since 1970 from `first` through `last`. There are none if `last` is earlier.
pub data Run { first: Int, last: Int }

pub spec fn Run.has(self, second: Int) -> Bool { @first <= second <= @last }

// Returns the second of `within` that's in some `wanted` run and no `blocked` one, and is nearest
// to `target`. The runs may overlap, and come in any order.
pub fn nearest(target: Moment, within: Run, wanted: [Run], blocked: [Run]) -> Int? {
  claim if result is some(best) { is_free(best, within, wanted, blocked) }
  claim every second: Int {
    if is_free(second, within, wanted, blocked) {
      result is some(best) and is_as_good(best, second, target)
    }
  }

  free = unblocked(within, blocked)
  wanted.filter_map(run => nearest_in(target, run, free)).min_by(second => rank(second, target))
}

fn nearest_in(target: Moment, wanted: Run, free: [Run]) -> Int? {
  claim if result is some(best) { wanted.has(best) and covers(free, best) }
  claim every second: Int {
    if wanted.has(second) and covers(free, second) {
      result is some(best) and is_as_good(best, second, target)
    }
  }

  ideal = (target.micros() + 500_000).floor_div(1_000_000)
  free
    .filter_map(run => {
      (first, last) = (max(run.first, wanted.first), min(run.last, wanted.last))
      if first <= last { ideal.clamp(first, last) } else { none }
    })
    .min_by(second => rank(second, target))
}

// The nearer second comes first, and the later of two as near.
fn rank(second: Int, target: Moment) -> (Int, Int) {
  ((second * 1_000_000 - target.micros()).abs(), -second)
}

// What's left of `within` once the blocked runs are taken out.
fn unblocked(within: Run, blocked: [Run]) -> List<Run> {
  claim every second: Int {
    covers(result, second) == (within.has(second) and not covers(blocked, second))
  }

  ordered = blocked.sorted_by(run => run.first)
  var runs = List<Run>(), next = within.first
  for done, run in ordered {
    invariant within.first <= next and every i in 0..done { ordered[i].last < next }
    invariant every second: Int {
      if covers(runs, second) { within.has(second) and not covers(ordered, second) }
    }

    invariant every second: Int {
      if second < next and within.has(second) { covers(runs, second) or covers(ordered, second) }
    }

    if next < run.first {
      runs.push(Run { first: next, last: min(run.first - 1, within.last) })
    }

    next = max(next, run.last + 1)
  }

  runs.push(Run { first: next, last: within.last })
  runs
}

// ## What the claims mean

pub spec fn covers(runs: [Run], second: Int) -> Bool {
  any run in runs { run.has(second) }
}

pub spec fn is_free(second: Int, within: Run, wanted: [Run], blocked: [Run]) -> Bool {
  within.has(second) and covers(wanted, second) and not covers(blocked, second)
}

// Whether `best` is nearer to the target than `other`, or as near and no earlier.
pub spec fn is_as_good(best: Int, other: Int, target: Moment) -> Bool {
  (ours, theirs) = (distance(best, target), distance(other, target))
  ours < theirs or (ours == theirs and best >= other)
}

spec fn distance(second: Int, target: Moment) -> Int {
  max(second * 1_000_000 - target.micros(), target.micros() - second * 1_000_000)
}
