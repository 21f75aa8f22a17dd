// The window that's shown for each person around a sitting. A finished sitting shows the assistants
// that it had then, so nothing here decides anyone's access.
import json { Json }
import ./grants { Grants }
import ./roles { Role }
import ./state { Assistants, SittingKey, State }

part proofs/windows

// The times are for people to plan by, and move with her clock. A break or a failure shuts a window
// between them, so only `is_open` decides anything.
pub data Window { role: Role, person: Text, opens_at: Moment?, closes_at: Moment?, is_open: Bool }
pub Window is Json { writes_null = true }

fn shown_assistants(state: State, key: SittingKey) -> Assistants {
  state.sitting(key).final_assistants else state.assistants_in(key)
}

// It's whoever has the role now, unless the sitting has a record of who had it.
fn shown_holder(state: State, key: SittingKey, role: Role) -> Text? {
  match role {
    :reader if state.sitting(key).final_assistants is some(recorded) => recorded.reader
    :preparer if state.sitting(key).final_assistants is some(recorded) =>
      roles.preparer_if_needed(state, key.0, recorded.preparer)
    else => roles.holder(state, key, role)
  }
}

pub fn shown_roles(state: State, key: SittingKey, person_id: Str) -> List<Role> {
  Role.all.filter(role => shown_holder(state, key, role) == person_id)
}

// Returns none if the sitting shows nobody in this role.
pub fn window(state: State, key: SittingKey, role: Role, now: Moment) -> Window? {
  person = state.name_of(try shown_holder(state, key, role))
  timing = state.timing(key)
  began_at = timing.timer?.began_at
  (opens_at, closes_at): (Moment?, Moment?) = match role {
    :student | :reader => (began_at else timing.starts_at, timing.work_ends(now))
    :preparer => (
      roles.preparation_starts(state, key, shown_assistants(state, key)),
      began_at else timing.missed_at(),
    )
    :tutor => (state.endings.get(key.0), none)
  }

  Window { role, person, opens_at, closes_at, is_open: roles.is_open(state, key, role, now) }
}
