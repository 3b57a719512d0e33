// R11: proves that a contractor learns nothing by asking for a claim or a run. Nothing calls this
// code.
part of state

type Outcome = shown(ClaimReply) | run(PaymentReply) | refused(error.Error)

// What GET /claims/{id} answers, without the position, which R11 says counts everyone's claims.
fn outcome_of_show(state: State, viewer: Str, id: Int) -> Outcome {
  reply = replies.of_claim(state, viewer, id) catch refusal { return :refused(refusal) }
  :shown(ClaimReply { ..reply, position: none })
}

// This doesn't call `may_see`, or a slip there would change the rule along with the code.
fn is_hidden(viewer: Str, row: Claim?) -> Bool {
  viewer != "office" and not viewer.starts_with("inspector") and row?.terms.contractor != viewer
}

// Adding another contractor's claim, or changing one in any way, makes no difference to the reply
// or the refusal. That holds for every id that's asked for, including that claim's own.
pub fn hidden_claim_changes_no_reply(
  edit state: State,
  viewer: Str,
  asked_id: Int,
  id: Int,
  other: Claim,
) -> ProofOnly<Bool> fails nothing {
  claim result

  if not (is_hidden(viewer, state.claims.get(id)) and is_hidden(viewer, other)) {
    return proof_only(true)
  }

  before = outcome_of_show(state, viewer, asked_id)
  state.claims.put(id, other)
  after = outcome_of_show(state, viewer, asked_id)
  proof_only(identical(before, after))
}

// Adding another contractor's line to a run, or changing one, makes no difference to what GET
// /payments/{ref} answers. So a run with no line for the viewer looks like an unknown one.
pub fn hidden_line_changes_no_reply(
  edit state: State,
  viewer: Str,
  asked_ref: Str,
  ref: Str,
  contractor: Str,
  other: Line,
) -> ProofOnly<Bool> fails nothing {
  claim result

  if viewer == "office" or viewer.starts_with("inspector") or viewer == contractor {
    return proof_only(true)
  }

  before = outcome_of_payment(state, viewer, asked_ref)
  state.lines.put((ref, contractor), other)
  after = outcome_of_payment(state, viewer, asked_ref)
  proof_only(identical(before, after))
}

fn outcome_of_payment(state: State, viewer: Str, ref: Str) -> Outcome {
  :run(replies.of_payment(state, viewer, ref) catch refusal { return :refused(refusal) })
}

fn refusal_of_cancel(take state: State, caller: Str, id: Int) -> error.Error? {
  // allow(lost-edit): only the refusal is compared
  state.cancel(caller, id) catch refusal { return refusal }
  none
}

// Cancelling another contractor's claim is refused just as if there were no such claim.
pub fn hidden_claim_changes_no_cancel(
  edit state: State,
  caller: Str,
  id: Int,
  other: Claim,
) -> ProofOnly<Bool> fails nothing {
  claim result

  if state.claims.has(id) or not is_hidden(caller, other) { return proof_only(true) }

  before = refusal_of_cancel(copy state, caller, id)
  state.claims.put(id, other)
  after = refusal_of_cancel(copy state, caller, id)
  proof_only(before is not none and identical(before, after))
}
