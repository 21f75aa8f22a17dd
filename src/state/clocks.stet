// Her time in each sitting: what her clock starts with, and how it may change.
part of state

pub fn State.timing(self, key: SittingKey) -> Timing {
  claim @sittings.row(key) is some(sitting)
    and result.starts_at == sitting.starts_at
    and result.timer == sitting.timer
    and result.allowance == (sitting.timer?.allowance else @granted_allowance(key))

  Sitting { starts_at, timer, .. } = @sitting(key)
  Timing { starts_at, allowance: timer?.allowance else @granted_allowance(key), timer }
}

fn State.granted_allowance(self, key: SittingKey) -> Allowance {
  // An exam is entered with at most 100 sections. Past a million, a Duration couldn't hold the sum.
  claim if @exams.row(key.0) is some(exam) and exam.sections.size <= 1_000_000 {
    @is_granted(key, result)
  }

  granted = @grants_of(key.1)
  Allowance {
    working: grants.working_seconds(@exam(key.0).sections, granted.extra_time) * 1s,
    rest: granted.rest_seconds * 1s,
  }
}

// Whether she's working on another exam, or on a break from one.
pub fn State.has_other_clock(self, key: SittingKey, now: Moment) -> Bool {
  claim result
    == any other: SittingKey { other != key and other.1 == key.1 and @is_live(other, now) }

  @unfinished_sittings(key.1)
    .any(other => other != key and @sitting(other).timer is some(timer) and timer.can_run(now))
}

// ## Rules

fn guard_clocks(before: State, after: State, edit tx: Tx) {
  State { sittings, .. } = after
  starts_in_full = sittings.all_changes(before.sittings, (key, earlier, later) => {
    timer = later?.timer else return true
    earlier?.timer is not none or timer == Timer(tx.now, before.granted_allowance(key))
  })

  kept_start = tx.keeps_rule("her clock starts now, with all that she's granted", starts_in_full)
  proved require kept_start

  time_is_kept = sittings.all_changes(before.sittings, ((_, student), earlier, later) => {
    keeps_her_time(earlier?.timer, later?.timer, tx.user_id == student, tx.now)
  })

  kept_time = tx.keeps_rule("nobody else starts her clock or cuts her time short", time_is_kept)
  proved require kept_time

  stops_stay = sittings.all_changes(before.sittings, ((_, student), earlier, later) => {
    begun = earlier?.timer else return true
    later?.timer is some(changed) and changed.keeps_stops_of(begun, tx.user_id == student, tx.now)
  })

  kept_stops = tx.keeps_rule("her breaks and failures stay as they were recorded", stops_stay)
  proved require kept_stops

  breaks_fit = sittings.all_changes(before.sittings, (_, earlier, later) => {
    timer = later?.timer else return true
    earlier?.timer == timer or timer.break_fits_rest(tx.now)
  })

  kept_breaks = tx.keeps_rule("her break lasts for just the rest that she has left", breaks_fit)
  proved require kept_breaks

  one_at_a_time = sittings.all_changes(before.sittings, (key, earlier, later) => {
    timer = later?.timer else return true
    if earlier?.timer is some(begun) and begun.can_run(tx.now) { return true }
    not timer.can_run(tx.now) or not after.has_other_clock(key, tx.now)
  })

  kept_one_clock = tx.keeps_rule("two of her clocks never run at once", one_at_a_time)
  proved require kept_one_clock
}

// Whether a change may take a sitting's timer from `earlier` to `later`.
fn keeps_her_time(earlier: Timer?, later: Timer?, is_by_her: Bool, now: Moment) -> Bool {
  begun = earlier else return later is none or is_by_her
  changed = later else return false
  if begun.finished_at is not none { return changed == begun }
  changed.began_at == begun.began_at
    and changed.allowance == begun.allowance
    and (is_by_her or changed.finished_at is none or begun.time_left(now) == 0s)
}

// ## What the claims mean

// Whether this is just the time that her grants give her for this exam.
pub spec fn State.is_granted(self, key: SittingKey, allowance: Allowance) -> Bool {
  granted = @grants.row(key.1) else Grants {}
  @exams.row(key.0) is some(exam)
    and allowance.working.micros()
      == grants.seconds_owed(exam.sections, granted.extra_time) * 1_000_000
    and allowance.rest.micros() == granted.rest_seconds * 1_000_000
}

pub spec fn State.is_live(self, key: SittingKey, now: Moment) -> Bool {
  @sittings.row(key)?.timer is some(timer) and timer.is_live(now)
}

// No student has two clocks that can run.
spec fn State.clocks_are_apart(self, now: Moment) -> Bool {
  every key: SittingKey {
    every other: SittingKey {
      if key != other and key.1 == other.1 { not (@is_live(key, now) and @is_live(other, now)) }
    }
  }
}

// ## Proofs

// Between one change and the next, no tick is charged to two of her exams.
pub proof fn clocks_stay_apart(state: State, now: Moment, later: Moment) {
  require now <= later, state.clocks_are_apart(now)
  claim state.clocks_are_apart(later)
  claim every key: SittingKey {
    every other: SittingKey {
      if key != other
          and key.1 == other.1
          and state.sittings.row(key)?.timer is some(first)
          and state.sittings.row(other)?.timer is some(second) {
        not (first.is_charging(later) and second.is_charging(later))
      }
    }
  }
}
