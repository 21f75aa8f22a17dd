// Who has each role in a sitting, and when it lets them have the questions. Access goes by this,
// and never by what windows.stet shows.
import json { Json }
import ./state { Assistants, SittingKey, State }

pub type Role = student | reader | preparer | tutor
pub Role is Json

// Returns the id of whoever has this role in the sitting.
pub fn holder(state: State, key: SittingKey, role: Role) -> Text? {
  (exam_id, student_id) = key
  granted = state.grants_of(student_id)
  match role {
    :student => student_id
    :reader => state.reader_in(key)
    :preparer => preparer_if_needed(state, exam_id, granted.preparer)
    :tutor => granted.tutor
  }
}

// An exam without diagrams has no preparer.
pub fn preparer_if_needed(state: State, exam_id: Str, preparer: Text?) -> Text? {
  has_diagrams = state.exam(exam_id).sections.any(section => section.kind is :diagram)
  if has_diagrams { preparer } else { none }
}

// The students in this exam for whom this person has this role.
pub fn students_served(state: State, exam_id: Str, person_id: Str, role: Role) -> List<Text> {
  claim every student_id: Text {
    result.has(student_id) == serves(state, (exam_id, student_id), person_id, role)
  }

  candidates: List<Text> = match role {
    :student => [person_id]
    :reader => state.students_assigned_to(person_id) + stood_in_for(state, exam_id, person_id)
    :preparer | :tutor => state.students_assigned_to(person_id)
  }

  candidates.filter(student_id => {
    state.sittings.has((exam_id, student_id))
      and holder(state, (exam_id, student_id), role) == person_id
  })
}

// The students in this exam whose stand-in this person is.
fn stood_in_for(state: State, exam_id: Str, person_id: Str) -> List<Text> {
  claim every student_id: Text {
    result.has(student_id) == (state.sittings.row((exam_id, student_id))?.stand_in == person_id)
  }

  state.sittings
    .all_with_key(it => it.exam_and_stand_in, (exam_id, person_id))
    .keys()
    .map(key => key.1)
}

pub fn is_open(state: State, key: SittingKey, role: Role, now: Moment) -> Bool {
  timing = state.timing(key)
  match role {
    :student | :reader => timing.phase(now) is :working
    :preparer => preparation_starts(state, key, state.assistants_in(key)) <= now
      and timing.phase(now) is :scheduled | :ready
    :tutor => state.exam_has_ended(key.0)
  }
}

pub fn preparation_starts(state: State, key: SittingKey, assistants: Assistants) -> Moment {
  state.sitting(key).starts_at - assistants.preparation_seconds * 1s
}

// ## What the claims mean

pub spec fn serves(state: State, key: SittingKey, person_id: Str, role: Role) -> Bool {
  granted = state.grants.row(key.1)
  state.sittings.row(key) is not none and match role {
    :student => key.1 == person_id
    :reader => (state.sittings.row(key)?.stand_in else granted?.reader) == person_id
    :preparer => granted?.preparer == person_id
      and state.exams.row(key.0) is some(exam)
      and exam.sections.any(section => section.kind is :diagram)
    :tutor => granted?.tutor == person_id
  }
}
