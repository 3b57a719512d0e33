// R16: proves that a call that gives `voided` takes effect at most once. Nothing calls this code.
part of state

// How many inspections and reopenings this claim has had.
spec fn turns_taken(row: Claim) -> Int {
  2 * row.voided.size + if row.inspection is none { 0 } else { 1 }
}

// `State.rules` lets a claim take no other steps than these, so this covers every change.
pub proof fn no_turn_is_forgotten(was: Claim, next: Claim) {
  claim if was.may_become(next) { turns_taken(next) >= turns_taken(was) }
}

// By that lemma, this is true of every state that any number of changes can lead to.
spec fn State.may_come_after(self, earlier: State, id: Int) -> Bool {
  earlier.claims.row(id) is some(was)
    and @claims.row(id) is some(row)
    and turns_taken(row) >= turns_taken(was)
}

// Once an inspection is accepted, no other with its number ever is, whoever sends it.
pub fn inspection_takes_effect_once(
  edit state: State,
  edit later: State,
  id: Int,
  seen: VoidedCount,
  first: Inspection,
  second: Inspection,
) -> ProofOnly<Bool> fails nothing {
  claim result

  state.inspect(first.inspector, id, first.measured, seen) catch _ { return proof_only(true) }
  spec is_later = later.may_come_after(state, id)
  later.inspect(second.inspector, id, second.measured, seen) catch _ { return proof_only(true) }
  proof_only(not is_later)
}

// The same holds of a reopening.
pub fn reopening_takes_effect_once(
  edit state: State,
  edit later: State,
  id: Int,
  seen: VoidedCount,
) -> ProofOnly<Bool> fails nothing {
  claim result

  state.reopen("office", id, seen) catch _ { return proof_only(true) }
  spec is_later = later.may_come_after(state, id)
  later.reopen("office", id, seen) catch _ { return proof_only(true) }
  proof_only(not is_later)
}
