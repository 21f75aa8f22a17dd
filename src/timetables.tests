// Small generated timetables, for comparing the code with plain versions of it. Their exams last a
// few seconds, so that a test can try every start.
import ./grants { Grants }
import ./sections { Section }
import ./state { empty_state, Exam, Person, Sitting, SittingKey, State }
import ./timer { Timer }

pub type Name = maya | ben | rita
pub type Brief = Int where 0 <= it <= 3

// A time in half seconds, since a start needn't be a whole one.
pub type Tick = Int where 0 <= it <= 60

pub fn time_of(tick: Tick) -> Moment { Moment.epoch() + tick * 500ms }

pub data Terms { rest: Brief, gap: Brief, reader: Name? }
pub type Progress = not_begun | begun | handed_in | handed_in_earlier
pub data Entry { student: Name, start: Tick, length: Brief, progress: Progress, stand_in: Name? }

pub data Timetable { terms: [Terms; 3], entries: List<Entry>, tick: Tick }

pub fn Timetable.now(self) -> Moment { time_of(@tick / 4) }

// Each entry is a sitting in an exam of its own, whose id is the entry's position.
pub fn Timetable.state(self) -> State {
  var state = empty_state()
  for student in Name.all {
    Terms { rest, gap, reader } = @terms[Int(student)]
    state.people.insert(student.name, Person { name: student.name })
    state.grants.insert(student.name, Grants {
      rest_seconds: rest,
      gap_seconds: gap,
      reader: helper_for(student, reader),
    })
  }

  for i, entry in @entries {
    key: SittingKey = ("{i}", entry.student.name)
    starts_at = time_of(entry.start)
    sections: List<Section> = [Section { kind: :diagram, seconds: entry.length + 1 }]
    state.exams.insert(key.0, Exam { instructor: "ivan", title: "Quiz", starts_at, sections })
    state.sittings.insert(key, Sitting {
      starts_at,
      stand_in: helper_for(entry.student, entry.stand_in),
    })

    if entry.progress is :not_begun or @now() < starts_at { continue }

    var timer = Timer(starts_at, state.timing(key).allowance)
    if entry.progress is :handed_in { timer.hand_in(@now()) }
    if entry.progress is :handed_in_earlier { timer.hand_in(starts_at + (@now() - starts_at) / 2) }
    _ = state.sittings.update(key, sitting => { sitting.timer = timer })
  }

  state
}

// The routes refuse to make her her own helper.
fn helper_for(student: Name, helper: Name?) -> Text? {
  if helper is some(other) and other != student { other.name } else { none }
}
