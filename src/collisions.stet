// Finds where a lengthened sitting needs the student, or her reader, in two places at once.
import json { Json }
import ./state { SittingKey, State }
import ./timing { Span }
import ./windows { Role }

// `from` and `until` are the overlap. `exam` is the other exam if it's her own, and none if her
// reader is needed in someone else's.
pub data Collision { role: Role, exam: Text?, from: Moment, until: Moment }
pub Collision is Json { writes_null = true }

pub fn of(state: State, key: SittingKey, now: Moment) -> List<Collision> {
  needed = state.timing(key).time_needed(now) else return []
  var found = List<Collision>()
  for role in [Role.student, Role.reader] {
    person_id = windows.holder(state, key, role) else continue
    for other in sittings_to_attend(state, person_id) {
      // Her reader collides wherever she does, which isn't worth saying twice.
      is_hers = other.1 == key.1
      if other == key or (role is :reader and is_hers) { continue }

      other_needed = state.timing(other).time_needed(now) else continue
      Span { from, until } = needed.overlap(other_needed) else continue
      found.push(Collision { role, exam: if is_hers { other.0 } else { none }, from, until })
    }
  }

  found
}

// The unfinished sittings in which this person is the student or the reader.
fn sittings_to_attend(state: State, person_id: Str) -> List<SittingKey> {
  read_for =
    state.students_helped_by(person_id).filter(id => state.grants_of(id).reader == person_id)
  state.unfinished_sittings(person_id) + read_for.flat_map(id => state.unfinished_sittings(id))
}
