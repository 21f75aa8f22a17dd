// What is shown of a sitting. Apart from the memo, everyone who may see it gets the same, including
// her instructor.
import json { Json }
import ./access { Viewer }
import ./collisions { Collision }
import ./roles { Role }
import ./state { Leeway, SittingKey, State }
import ./stops { Stop, StopKind }
import ./students { NamedGrants }
import ./timer { Phase }
import ./windows { Window }

pub data SittingView {
  exam: Text,
  title: Text,
  student: Text,
  phase: Phase,
  starts_at: Moment,
  leeway: Leeway?,
  memo: Text?,
  began_at: Moment?,
  deadline: Moment,
  finished_at: Moment?,
  working_seconds: Int,
  seconds_left: Int,
  rest_seconds_left: Int,
  stops: List<StopView>,
  windows: List<Window>,
  collisions: List<Collision>,
  grants: NamedGrants,
}

pub SittingView is Json { writes_null = true }

pub data StopView { kind: StopKind, from: Moment, until: Moment?, recorded_by: Text }
pub StopView is Json { writes_null = true }

pub fn of(state: State, viewer: Viewer, key: SittingKey, now: Moment) -> SittingView {
  claim result.collisions == collisions.of(state, key, now)
  claim result.memo == access.memo_for(state, viewer, key)
  claim if state.sittings.row(key)?.timer is some(timer) {
    result.phase == timer.phase(now) and result.deadline == timer.deadline(now)
  }

  (exam_id, student_id) = key
  timing = state.timing(key)
  SittingView {
    exam: exam_id,
    title: state.exam(exam_id).title,
    student: state.name_of(student_id),
    phase: timing.phase(now),
    starts_at: timing.starts_at,
    leeway: state.leeways.get(exam_id),
    memo: access.memo_for(state, viewer, key),
    began_at: timing.timer?.began_at,
    deadline: timing.deadline(now),
    finished_at: timing.timer?.finished_at,
    working_seconds: timing.allowance.working.seconds(),
    seconds_left: timing.time_left(now).round_up(1s).seconds(),
    rest_seconds_left: timing.rest_left(now).round_up(1s).seconds(),
    stops: (timing.timer?.stops else []).map(stop => stop_view(state, stop)),
    windows: Role.all.filter_map(role => windows.window(state, key, role, now)),
    collisions: collisions.of(state, key, now),
    grants: students.named_grants(state, student_id),
  }
}

fn stop_view(state: State, stop: Stop) -> StopView {
  Stop { kind, from, until, recorded_by } = stop
  StopView { kind, from, until, recorded_by: state.name_of(recorded_by) }
}
