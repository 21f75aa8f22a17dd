// Proves that asking for her reasons tells an outsider nothing, not even whether she has any.
// Nothing calls this. No other function can reach the reasons, as a claim in main.stet says.
import error
import ./access { Viewer }
import ./state { Reasons, State }

type Outcome = replied(Reasons) | refused(error.Error)

fn outcome_of(state: State, viewer: Viewer, name: Str) -> Outcome {
  :replied(access.reasons_for(state, viewer, name) catch refusal { return :refused(refusal) })
}

// Adding or changing her reasons makes no difference to what anyone else is sent, whoever's they
// ask for, unless they're her adviser and have set no exam of hers. Refusals are compared too.
pub fn reasons_change_no_reply(
  edit state: State,
  viewer: Viewer,
  asked_name: Str,
  student_id: Str,
  other: Reasons,
) -> ProofOnly<Bool> fails nothing {
  claim result

  may_know = viewer.id == student_id
    or (state.advises(viewer.id, student_id) and not state.has_set_her_exam(viewer.id, student_id))
  if may_know { return proof_only(true) }

  before = outcome_of(state, viewer, asked_name)
  state.set_reasons(student_id, other)
  after = outcome_of(state, viewer, asked_name)
  proof_only(identical(before, after))
}
