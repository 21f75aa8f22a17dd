// What is shown of a sitting. Everyone who may see it gets the same, including her instructor.
import json { Json }
import ./grants
import ./state { SittingKey, State }
import ./students { NamedGrants }

pub data SittingView {
  exam: Text,
  title: Text,
  student: Text,
  starts_at: Moment,
  working_seconds: Int,
  grants: NamedGrants,
}

pub SittingView is Json { writes_null = true }

pub fn of(state: State, key: SittingKey) -> SittingView {
  (exam_id, student_id) = key
  exam = state.exam(exam_id)
  SittingView {
    exam: exam_id,
    title: exam.title,
    student: state.name_of(student_id),
    starts_at: state.sitting(key).starts_at,
    working_seconds: grants.working_seconds(exam.sections, state.grants_of(student_id).extra_time),
    grants: students.named_grants(state, student_id),
  }
}
