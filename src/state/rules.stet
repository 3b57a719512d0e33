// The rules that every change has to follow, whichever route made it. A change that breaks one gets
// 500, and saves nothing. Each rule reads only the changed rows.
//
// `guard_rule` checks a rule, and `keeps_rule` has it proved as well.
part of state

pub State is saved_state.Stored {
  // The log names the first rule that's broken, and state.tests relies on this order.
  fn rules(before: State, after: State, edit tx: Tx) {
    fund_rules(before, after, edit tx)
    dwelling_rules(before, after, edit tx)
    payment_run_rules(before, after, edit tx)
    admission_rules(before, after, edit tx)
    claim_rules(before, after, edit tx)
    waiting_list_rules(before, after, edit tx)
    role_rules(before, after, edit tx)

    // This is proved from one state to the next, starting at `new_state_is_valid`. Keep it here:
    // the groups' proofs only reach the routes if this function has a `proved require` too.
    if not tx.skips_proof {
      proved require if before.paid_is_due_or_sent() { after.paid_is_due_or_sent() }
    }
  }
}

// R2 and R10.
fn fund_rules(before: State, after: State, edit tx: Tx) {
  deposits_are_final = after.deposits.all_old_rows(before.deposits, _ => false)
  kept_deposits_are_final = tx.keeps_rule("a deposit never changes", deposits_are_final)
  proved require kept_deposits_are_final

  fund_deposited_adds_up = after.deposits.total_change(before.deposits, amount => amount)
    == i128(after.fund.deposited - before.fund.deposited)
  kept_fund_deposited_adds_up =
    tx.keeps_rule("`deposited` is the sum of the deposits", fund_deposited_adds_up)
  proved require kept_fund_deposited_adds_up

  fund_reserved_adds_up = after.claims.total_change(before.claims, row => row.reserved())
    == i128(after.fund.reserved - before.fund.reserved)
  kept_fund_reserved_adds_up =
    tx.keeps_rule("`reserved` is the sum of the reserved claims", fund_reserved_adds_up)
  proved require kept_fund_reserved_adds_up

  fund_paid_adds_up = after.claims.total_change(before.claims, row => row.payout)
    == i128(after.fund.paid - before.fund.paid)
  kept_fund_paid_adds_up = tx.keeps_rule("`paid` is the sum of the payouts", fund_paid_adds_up)
  proved require kept_fund_paid_adds_up
}

// R3.
fn dwelling_rules(before: State, after: State, edit tx: Tx) {
  dwelling_paid_adds_up = after.claims.totals_match(
    before.claims,
    key: row => row.terms.dwelling,
    amount: row => row.payout,
    totals: after.dwellings,
    totals_before: before.dwellings,
    total: dwelling => dwelling.paid,
  )
  kept_dwelling_paid_adds_up =
    tx.keeps_rule("a dwelling's `paid` is the sum of its payouts", dwelling_paid_adds_up)
  proved require kept_dwelling_paid_adds_up

  dwelling_held_adds_up = after.claims.totals_match(
    before.claims,
    key: row => row.terms.dwelling,
    amount: row => row.held(),
    totals: after.dwellings,
    totals_before: before.dwellings,
    total: dwelling => dwelling.held,
  )
  kept_dwelling_held_adds_up =
    tx.keeps_rule("a dwelling holds the amounts of its open claims", dwelling_held_adds_up)
  proved require kept_dwelling_held_adds_up
}

// R13.
fn payment_run_rules(before: State, after: State, edit tx: Tx) {
  runs_are_final = after.payments.all_old_rows(before.payments, _ => false)
    and after.lines.all_changes(before.lines, ((ref, _), _, _) => not before.payments.has(ref))
  kept_runs_are_final = tx.keeps_rule("a run never changes", runs_are_final)
  proved require kept_runs_are_final

  fund_sent_adds_up = after.claims.total_change(before.claims, row => row.sent())
    == i128(after.fund.sent - before.fund.sent)
  kept_fund_sent_adds_up =
    tx.keeps_rule("`due` is the sum of the payouts that no run has taken", fund_sent_adds_up)
  proved require kept_fund_sent_adds_up

  run_total_adds_up = after.claims.totals_match(
    before.claims,
    key: row => line_key(row).0,
    amount: row => row.sent(),
    totals: after.payments,
    totals_before: before.payments,
    total: total => total,
  )

  // This isn't proved of each run, though `paid_is_due_or_sent` is of them all together.
  tx.guard_rule("a run's total is the sum of its payouts", run_total_adds_up)

  line_total_adds_up = after.claims.totals_match(
    before.claims,
    key: row => line_key(row),
    amount: row => row.sent(),
    totals: after.lines,
    totals_before: before.lines,
    total: line => line.total,
  )
  kept_line_total_adds_up =
    tx.keeps_rule("a line's total is the sum of its payouts", line_total_adds_up)
  proved require kept_line_total_adds_up

  line_count_adds_up = after.claims.totals_match(
    before.claims,
    key: row => line_key(row),
    amount: row => if row.payment is none { 0 } else { 1 },
    totals: after.lines,
    totals_before: before.lines,
    total: line => line.count,
  )
  kept_line_count_adds_up =
    tx.keeps_rule("a line's count is the number of its claims", line_count_adds_up)
  proved require kept_line_count_adds_up
}

// The run and the contractor whose line this claim counts in. `totals_match` needs a key for every
// claim, but one that no run has taken adds 0, so it doesn't matter which that one gets.
fn line_key(row: Claim) -> (Text, Text) { (row.payment else "", row.terms.contractor) }

// R4 and R5, for a claim that comes to a dwelling.
fn admission_rules(before: State, after: State, edit tx: Tx) {
  starts_as_awarded = after.claims.all_changes(before.claims, (_, old_row, new_row) => {
    if old_row is not none { return true }
    new_row is some(row) and row.starts_as_awarded(before.dwelling(row.terms.dwelling).room())
  })

  kept_starts_as_awarded =
    tx.keeps_rule("a new claim is open, with the quote and amount it's due", starts_as_awarded)
  proved require kept_starts_as_awarded

  // With no claim ever deleted, this makes the order of the ids the order of acceptance.
  joins_the_end = after.claims.all_changes(before.claims, (id, old_row, _) => {
    old_row is not none or id == before.claims.size() + 1
  })

  kept_joins_the_end = tx.keeps_rule("a new claim gets the next id", joins_the_end)
  proved require kept_joins_the_end

  // A failed claim has given up its element, so reopening it is like making a new one. So is
  // moving a claim to another dwelling.
  is_first_for_element = after.claims.all_changes(before.claims, (_, old_row, new_row) => {
    row = new_row else return true
    keeps_its_element = old_row is some(was)
      and was.status is not :failed
      and was.terms.dwelling == row.terms.dwelling
    keeps_its_element or not before.is_claimed(row.terms.dwelling, row.terms.element)
  })

  kept_is_first_for_element = tx.keeps_rule(
    "a new, reopened or corrected claim has its element to itself",
    is_first_for_element,
  )
  proved require kept_is_first_for_element
}

// R7, R9, R14 and R15, for what becomes of a claim.
fn claim_rules(before: State, after: State, edit tx: Tx) {
  // If the dwelling is left with no room, then the amount fell no further than it had to.
  amounts_stand = after.claims.all_changes(before.claims, (_, old_row, new_row) => {
    (some(was), some(row)) = (old_row, new_row) else return true
    row.terms.amount == was.terms.amount
      or (was.is_due()
        and row.is_open()
        and was.payout <= row.terms.amount < was.terms.amount
        and after.dwelling(row.terms.dwelling).room() == 0)
  })

  kept_amounts_stand =
    tx.keeps_rule("an amount only falls, to fit a reopened payout under the cap", amounts_stand)
  proved require kept_amounts_stand

  steps_allowed = after.claims.all_changes(before.claims, (_, old_row, new_row) => {
    was = old_row else return true
    new_row is some(row) and (row == was or was.may_become(row))
  })

  kept_steps_allowed = tx.keeps_rule("a claim takes only the allowed steps", steps_allowed)
  proved require kept_steps_allowed

  // A claim that only joins a run keeps the payout that was judged when it was inspected.
  paid_as_earned = after.claims.all_changes(before.claims, (_, old_row, new_row) => {
    row = new_row else return true
    row.is_paid_what_it_earned() or old_row == some(Claim { ..row, payment: none })
  })

  kept_paid_as_earned = tx.keeps_rule("a payout is what the measured work earns", paid_as_earned)
  proved require kept_paid_as_earned
}

// R6.
fn waiting_list_rules(before: State, after: State, edit tx: Tx) {
  head = after.first_waiting(1)

  // A claim that was already reserved keeps its reservation when it's corrected, even if an
  // earlier one has been reopened since and is waiting.
  in_turn = after.claims.all_changes(before.claims, (id, old_row, new_row) => {
    is_newly_reserved = new_row?.status == :reserved and old_row?.status != :reserved
    not is_newly_reserved or head.all(((head_id, _)) => id < head_id)
  })

  kept_in_turn = tx.keeps_rule("nobody jumps the waiting list", in_turn)
  proved require kept_in_turn

  head_is_unaffordable = head.all(((_, row)) => row.terms.amount > after.fund.available())
  tx.guard_rule("the first waiting claim needs more than is available", head_is_unaffordable)

  // This depends on rows that a change may not touch, so it's proved from one state to the next.
  if not tx.skips_proof {
    proved require if before.head_needs_more() { after.head_needs_more() and head_is_unaffordable }
  }
}

// Who may make each change.
fn role_rules(before: State, after: State, edit tx: Tx) {
  is_office = role_of(tx.user_id) is :office
  role_allows_it = after.deposits.all_changes(before.deposits, (_, _, _) => is_office)
    and after.claims.all_changes(before.claims, (_, old_row, new_row) => {
      new_row is some(row) and row.may_be_saved_by(tx.user_id, old_row)
    })

  tx.guard_rule("a caller does only what their role allows", role_allows_it)
}
