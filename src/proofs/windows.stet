// Compares a window before and after a change, for the prover alone. Nothing calls this.
part of windows

// Once she has finished, neither new grants nor the passing of time changes any window but her
// tutor's.
pub fn finished_windows_stay(
  edit state: State,
  key: SittingKey,
  role: Role,
  granted: Grants,
  now: Moment,
  later: Moment,
) -> Bool {
  claim result

  sitting = state.sitting(key)
  if role is :tutor or not sitting.is_finished() or sitting.final_assistants is none { return true }
  shown = window(state, key, role, now)
  state.grants.put(key.1, granted)
  window(state, key, role, later) == shown
}
