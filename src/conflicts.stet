// Roles that one person can't hold together in an exam until everyone has finished. access.stet
// would shut out a tutor who had another role, so refusing these ahead of time is what makes sure
// that no candidate is left without her questions or her reader on the day.
import ./roles { Role, students_served }
import ./state { SittingKey, State }

// Whether anyone around this sitting has roles in its exam that don't go together.
pub fn exist_in(state: State, key: SittingKey) -> Bool {
  // A tutor who would come to see her exam, by sitting it or reading in it, is always found.
  claim every other: SittingKey {
    if state.has_tutor_on_duty(key, other) or state.has_tutor_on_duty(other, key) { result }
  }

  (exam_id, student_id) = key
  people = state.helpers_in(key) + [student_id, state.exam(exam_id).instructor]
  not state.everyone_has_finished(exam_id)
    and people.any(person_id => has_conflict(state, exam_id, person_id))
}

// The same for any of her sittings.
pub fn exist_for(state: State, student_id: Str) -> Bool {
  claim every key: SittingKey {
    every other: SittingKey {
      if state.has_tutor_on_duty(key, other) and (key.1 == student_id or other.1 == student_id) {
        result
      }
    }
  }

  state.sittings.all_with_key(it => it.student, student_id).keys().any(key => exist_in(state, key))
}

fn has_conflict(state: State, exam_id: Str, person_id: Str) -> Bool {
  claim every key: SittingKey {
    every other: SittingKey {
      if key.0 == exam_id
          and state.grants.row(key.1)?.tutor == person_id
          and state.has_tutor_on_duty(key, other) {
        result
      }
    }
  }

  tutors = not students_served(state, exam_id, person_id, :tutor).is_empty()
  sits = is_on_duty(state, exam_id, person_id, :student)
  assists = state.exam(exam_id).instructor == person_id
    or is_on_duty(state, exam_id, person_id, :reader)
    or is_on_duty(state, exam_id, person_id, :preparer)

  [tutors, sits, assists].count(holds => holds) > 1
}

fn is_on_duty(state: State, exam_id: Str, person_id: Str, role: Role) -> Bool {
  students_served(state, exam_id, person_id, role)
    .any(student_id => { not state.sitting((exam_id, student_id)).is_finished() })
}
