// When each person around a sitting may have the questions.
import json { Json }
import ./grants { Grants }
import ./state { Assistants, SittingKey, State }

pub type Role = student | reader | preparer | tutor
pub Role is Json

// The times are for people to plan by, and move with her clock. A break or a failure shuts a window
// between them, so only `is_open` decides anything.
pub data Window { role: Role, person: Text, opens_at: Moment?, closes_at: Moment?, is_open: Bool }
pub Window is Json { writes_null = true }

// Returns the id of whoever has this role in the sitting.
pub fn holder(state: State, key: SittingKey, role: Role) -> Text? {
  (exam_id, student_id) = key
  granted = state.grants_of(student_id)
  match role {
    :student => student_id
    :reader => state.reader_in(key)
    :preparer => if has_diagrams(state, exam_id) { granted.preparer } else { none }
    :tutor => granted.tutor
  }
}

fn has_diagrams(state: State, exam_id: Str) -> Bool {
  state.exam(exam_id).sections.any(section => section.kind is :diagram)
}

// The students in this exam for whom this person has this role.
pub fn students_served(state: State, exam_id: Str, person_id: Str, role: Role) -> List<Text> {
  claim every student_id: Text {
    result.has(student_id) == serves(state, (exam_id, student_id), person_id, role)
  }

  candidates: List<Text> = match role {
    :student => [person_id]
    :reader => state.students_assigned_to(person_id) + stood_in_for(state, exam_id, person_id)
    :preparer | :tutor => state.students_assigned_to(person_id)
  }

  candidates.filter(student_id => {
    state.sittings.has((exam_id, student_id))
      and holder(state, (exam_id, student_id), role) == person_id
  })
}

// The students in this exam whose stand-in this person is.
fn stood_in_for(state: State, exam_id: Str, person_id: Str) -> List<Text> {
  claim every student_id: Text {
    result.has(student_id) == (state.sittings.row((exam_id, student_id))?.stand_in == person_id)
  }

  state.sittings
    .all_with_key(it => it.exam_and_stand_in, (exam_id, person_id))
    .keys()
    .map(key => key.1)
}

pub spec fn serves(state: State, key: SittingKey, person_id: Str, role: Role) -> Bool {
  granted = state.grants.row(key.1)
  state.sittings.row(key) is not none and match role {
    :student => key.1 == person_id
    :reader => (state.sittings.row(key)?.stand_in else granted?.reader) == person_id
    :preparer => granted?.preparer == person_id
      and state.exams.row(key.0) is some(exam)
      and exam.sections.any(section => section.kind is :diagram)
    :tutor => granted?.tutor == person_id
  }
}

pub fn is_open(state: State, key: SittingKey, role: Role, now: Moment) -> Bool {
  timing = state.timing(key)
  match role {
    :student | :reader => timing.phase(now) is :working
    :preparer => preparation_starts(state, key, state.assistants_in(key)) <= now
      and timing.phase(now) is :scheduled | :ready
    :tutor => state.endings.has(key.0)
  }
}

fn preparation_starts(state: State, key: SittingKey, assistants: Assistants) -> Moment {
  state.sitting(key).starts_at - assistants.preparation_seconds * 1s
}

// ## What's shown
// A finished sitting shows the assistants that it had then, so none of this decides anyone's
// access.

fn shown_assistants(state: State, key: SittingKey) -> Assistants {
  state.sitting(key).final_assistants else state.assistants_in(key)
}

fn shown_holder(state: State, key: SittingKey, role: Role) -> Text? {
  match role {
    :student | :tutor => holder(state, key, role)
    :reader => shown_assistants(state, key).reader
    :preparer => if has_diagrams(state, key.0) {
      shown_assistants(state, key).preparer
    } else {
      none
    }
  }
}

pub fn shown_roles(state: State, key: SittingKey, person_id: Str) -> List<Role> {
  Role.all.filter(role => shown_holder(state, key, role) == person_id)
}

// Returns none if the sitting shows nobody in this role.
pub fn window(state: State, key: SittingKey, role: Role, now: Moment) -> Window? {
  person = state.name_of(try shown_holder(state, key, role))
  timing = state.timing(key)
  began_at = timing.timer?.began_at
  (opens_at, closes_at): (Moment?, Moment?) = match role {
    :student | :reader => (began_at else timing.starts_at, timing.work_ends(now))
    :preparer => (
      preparation_starts(state, key, shown_assistants(state, key)),
      began_at else timing.missed_at(),
    )
    :tutor => (state.endings.get(key.0), none)
  }

  Window { role, person, opens_at, closes_at, is_open: is_open(state, key, role, now) }
}

// Once she has finished, neither new grants nor the passing of time changes any window but her
// tutor's. Nothing calls this.
pub fn finished_windows_stay(
  edit state: State,
  key: SittingKey,
  role: Role,
  granted: Grants,
  now: Moment,
  later: Moment,
) -> Bool {
  claim result

  sitting = state.sitting(key)
  if role is :tutor or not sitting.is_finished() or sitting.final_assistants is none { return true }
  shown = window(state, key, role, now)
  state.grants.put(key.1, granted)
  window(state, key, role, later) == shown
}
