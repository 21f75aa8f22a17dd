// Proves that an outsider is told nothing of her reasons or her memos, not even whether she has
// any. Nothing calls this. No other function can reach them, as claims in main.stet say.
import error
import ../access { Viewer }
import ../sitting_view
import ../state { MemoText, Reasons, SittingKey, State }

type Outcome = replied(Reasons) | refused(error.Error)

fn outcome_of(state: State, viewer: Viewer, name: Str) -> Outcome {
  :replied(access.reasons_for(state, viewer, name) catch refusal { return :refused(refusal) })
}

// Adding or changing her reasons makes no difference to what anyone else is sent, whoever's they
// ask for, unless they're her adviser and have set no exam of hers. Refusals are compared too.
pub fn reasons_change_no_reply(
  edit state: State,
  viewer: Viewer,
  asked_name: Str,
  student_id: Str,
  other: Reasons,
) -> ProofOnly<Bool> fails nothing {
  claim result

  may_know = viewer.id == student_id
    or (state.advises(viewer.id, student_id) and not state.has_set_her_exam(viewer.id, student_id))
  if may_know { return proof_only(true) }

  before = outcome_of(state, viewer, asked_name)
  state.set_reasons(student_id, other)
  after = outcome_of(state, viewer, asked_name)
  proof_only(identical(before, after))
}

// Nor does adding, changing or removing a memo of hers, whichever sitting they're shown.
pub fn memo_changes_no_view(
  edit state: State,
  viewer: Viewer,
  shown: SittingKey,
  now: Moment,
  key: SittingKey,
  other: MemoText,
) -> ProofOnly<Bool> fails nothing {
  claim result

  may_know = viewer.id == key.1
    or (state.advises(viewer.id, key.1) and not state.has_set_her_exam(viewer.id, key.1))
  if may_know { return proof_only(true) }

  before = sitting_view.of(state, viewer, shown, now)
  state.set_memo(key, other)
  after = sitting_view.of(state, viewer, shown, now)
  proof_only(identical(before, after))
}
