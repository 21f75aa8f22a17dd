// Finds where a lengthened sitting needs the student, or her reader, in two places at once.
import json { Json }
import ./roles { Role }
import ./state { SittingKey, State }
import ./timing { Span }

// `from` and `until` are the overlap. `exam` is the other exam if it's her own, and none if her
// reader is needed in someone else's.
pub data Collision { role: Role, exam: Text?, from: Moment, until: Moment }
pub Collision is Json { writes_null = true }

pub fn of(state: State, key: SittingKey, now: Moment) -> List<Collision> {
  // Every moment for which she may need both this exam and another is shown, with that exam.
  claim every other: SittingKey {
    every moment: Moment {
      if other.1 == key.1 and overlap_at(state, key, other, now, moment) {
        any found in result {
          found.role is :student and found.exam == other.0 and found.from <= moment < found.until
        }
      }
    }
  }

  // So is every moment for which her reader may be needed in someone else's sitting.
  claim every other: SittingKey {
    every moment: Moment {
      if state.reader_in(key) is some(reader)
          and other.1 != key.1
          and attends(state, reader, other)
          and overlap_at(state, key, other, now, moment) {
        any found in result { found.role is :reader and found.from <= moment < found.until }
      }
    }
  }

  // An exam is named only if it's her own, and only for moments that do overlap.
  claim every found in result {
    every moment: Moment {
      if found.exam is some(exam_id) and found.from <= moment < found.until {
        overlap_at(state, key, (exam_id, key.1), now, moment)
      }
    }
  }

  // A sitting in which her work has ended shows none, even while its gap lasts.
  claim if state.timing(key).work_has_ended(now) { result.is_empty() }

  work = state.timing(key).work_ahead(now) else return []
  (hers, readers) = (her_others(state, key, now), her_readers_others(state, key))
  hers.filter_map(other => collision(state, key, work, :student, other, now))
    + readers.filter_map(other => collision(state, key, work, :reader, other, now))
}

fn her_others(state: State, key: SittingKey, now: Moment) -> List<SittingKey> {
  claim every other: SittingKey {
    result.has(other) == (other != key and is_commitment(state, key.1, other, now))
  }

  commitments(state, key.1, now).filter(other => other != key)
}

// Her reader collides wherever she does, which isn't worth saying twice.
fn her_readers_others(state: State, key: SittingKey) -> List<SittingKey> {
  claim every other: SittingKey {
    result.has(other)
      == (other.1 != key.1 and state.reader_in(key) is some(id) and attends(state, id, other))
  }

  reader = state.reader_in(key) else return []
  sittings_to_attend(state, reader).filter(other => other.1 != key.1)
}

// The times that this sitting's work and rest have to stay clear of, wherever it's moved to.
pub fn busy_times(state: State, key: SittingKey, now: Moment) -> List<Span> {
  claim every from: Int {
    every until: Int {
      if until > 0 {
        would_collide(state, key, now, from, until)
          == any busy in result { busy.from.micros() < until and from < busy.until.micros() }
      }
    }
  }

  others = her_others(state, key, now) + her_readers_others(state, key)
  others.filter_map(other => busy_time(state, key, other, now))
}

// Her gap has to fit on either side of her other exams.
fn busy_time(state: State, key: SittingKey, other: SittingKey, now: Moment) -> Span? {
  claim every from: Int {
    every until: Int {
      if until > 0 {
        would_overlap(state, key, other, now, from, until)
          == (result is some(busy) and busy.from.micros() < until and from < busy.until.micros())
      }
    }
  }

  gap = gap_between(state, key, other)
  needed = try state.timing(other).work_and_gap_ahead(now, gap)
  Span { ..needed, from: needed.from - gap }
}

fn collision(
  state: State,
  key: SittingKey,
  work: Span,
  role: Role,
  other: SittingKey,
  now: Moment,
) -> Collision? {
  gap = gap_between(state, key, other)
  theirs = try state.timing(other).work_and_gap_ahead(now, gap)
  Span { from, until } = try work.longer_by(gap).overlap(theirs)
  Collision { role, exam: if other.1 == key.1 { other.0 } else { none }, from, until }
}

// ## Her gap

fn gap_of(state: State, student_id: Str) -> Duration {
  state.grants_of(student_id).gap_seconds * 1s
}

// Her gap only counts between two of her own exams.
fn gap_between(state: State, key: SittingKey, other: SittingKey) -> Duration {
  if other.1 == key.1 { gap_of(state, key.1) } else { 0s }
}

// ## An adviser's list

// Says which sittings have a collision, in one state and at one moment. Asking `of` about each
// would compare every pair of a reader's sittings, so this sorts each person's just once.
pub type Finder { by_person: Map<Text, Set<SittingKey>> = Map() }

pub fn Finder.new() -> Finder { Finder {} }

pub fn Finder.has_collision(edit self, state: State, key: SittingKey, now: Moment) -> Bool {
  for role in [Role.student, :reader] {
    person_id = roles.holder(state, key, role) else continue
    if @by_person.get_or_insert_by(person_id, () => double_booked(state, person_id, now)).has(key) {
      return true
    }
  }

  false
}

// The sittings that need this person when another does too, or within their gap.
fn double_booked(state: State, person_id: Str, now: Moment) -> Set<SittingKey> {
  (keys, gap) = (commitments(state, person_id, now), gap_of(state, person_id))
  at_once = overlapping(keys, now, key => state.timing(key).work_ahead(now))
  own = keys.filter(key => key.1 == person_id)
  too_close = overlapping(own, now, key => state.timing(key).work_and_gap_ahead(now, gap))

  // An exam that they have already sat makes others collide, but shows no collision itself.
  Set.of(at_once + too_close.filter(key => state.timing(key).work_ahead(now) is not none))
}

// Those of these sittings that overlap another of them.
fn overlapping(
  keys: [SittingKey],
  now: Moment,
  span_of: fn(SittingKey) -> Span?,
) -> List<SittingKey> {
  var needs = List<(SittingKey, Span)>()
  for key in keys { needs.push((key, span_of(key) else continue)) }

  needs.sort_by(((_, span)) => span.from)

  var found = List<SittingKey>(), busy_until = now
  for i, (key, span) in needs {
    meets_next = needs.get(i + 1) is some((_, next)) and next.from < span.until
    if span.from < busy_until or meets_next { found.push(key) }
    busy_until = max(busy_until, span.until)
  }

  found
}

// ## Where someone is needed

// The sittings that may still take up this person's time: those that they have to attend, and those
// of their own whose gap may not be over. Work ends no later than a sitting is finished, so the gap
// is over for any that was finished earlier.
fn commitments(state: State, person_id: Str, now: Moment) -> List<SittingKey> {
  claim every key: SittingKey { result.has(key) == is_commitment(state, person_id, key, now) }

  just_finished = state.sittings_finished_since(person_id, now - gap_of(state, person_id))
  sittings_to_attend(state, person_id) + just_finished
}

// The unfinished sittings in which this person is the student or the reader.
fn sittings_to_attend(state: State, person_id: Str) -> List<SittingKey> {
  claim every key: SittingKey { result.has(key) == attends(state, person_id, key) }

  students = students_read_for(state, person_id)
  var keys = state.unfinished_sittings(person_id) + state.stand_in_duties(person_id)
  for done, student_id in students {
    invariant every key: SittingKey {
      keys.has(key)
        == (state.is_unfinished(key)
          and (key.1 == person_id or match state.sittings.row(key)?.stand_in {
            some(stand_in) => stand_in == person_id
            none => students[..done].has(key.1)
          }))
    }

    keys.append(
      state.sittings.all_with_key(it => it.unfinished_without_stand_in, student_id).keys()
    )
  }

  keys
}

fn students_read_for(state: State, person_id: Str) -> List<Text> {
  claim every id: Text {
    result.has(id) == (state.grants.row(id)?.reader == person_id)
  }

  state.students_assigned_to(person_id).filter(id => state.grants_of(id).reader == person_id)
}

// ## What the claims mean
// These are written apart from the code above, so that one slip can't change both.

pub spec fn attends(state: State, person_id: Str, key: SittingKey) -> Bool {
  state.is_unfinished(key) and (key.1 == person_id or roles.serves(state, key, person_id, :reader))
}

spec fn is_commitment(state: State, person_id: Str, key: SittingKey, now: Moment) -> Bool {
  is_just_finished = key.1 == person_id
    and state.sittings.row(key)?.timer?.finished_at is some(end)
    and now - gap_granted(state, person_id) <= end
  attends(state, person_id, key) or is_just_finished
}

spec fn gap_granted(state: State, student_id: Str) -> Duration {
  granted = state.grants.row(student_id) else return 0s
  granted.gap_seconds * 1s
}

spec fn gap_owed(state: State, key: SittingKey, other: SittingKey) -> Duration {
  if other.1 == key.1 { gap_granted(state, key.1) } else { 0s }
}

// Whether this sitting would have a collision if her work and rest lay between these two ticks.
pub spec fn would_collide(
  state: State,
  key: SittingKey,
  now: Moment,
  from: Int,
  until: Int,
) -> Bool {
  any other: SittingKey {
    other != key
      and ((other.1 == key.1 and state.sittings.row(other) is not none)
        or attends(state, key.1, other)
        or (state.reader_in(key) is some(reader) and attends(state, reader, other)))
      and would_overlap(state, key, other, now, from, until)
  }
}

spec fn would_overlap(
  state: State,
  key: SittingKey,
  other: SittingKey,
  now: Moment,
  from: Int,
  until: Int,
) -> Bool {
  gap = gap_owed(state, key, other)
  needed = state.timing(other).work_and_gap_ahead(now, gap) else return false
  needed.from.micros() < until + gap.micros() and from < needed.until.micros()
}

pub spec fn overlap_at(
  state: State,
  key: SittingKey,
  other: SittingKey,
  now: Moment,
  moment: Moment,
) -> Bool {
  gap = gap_owed(state, key, other)
  other != key
    and state.sittings.row(other) is not none
    and not state.timing(key).work_has_ended(now)
    and state.timing(key).may_need(now, gap, moment)
    and state.timing(other).may_need(now, gap, moment)
}
