// The rules that every change has to follow.
part of state

pub State is saved_state.Stored {
  // This runs after every change, whichever route made it. Each rule reads only the changed rows.
  fn rules(before: State, after: State, edit tx: Tx) {
    State { fund, deposits, claims, dwellings, payments, lines } = after

    deposits_are_final = deposits.all_old_rows(before.deposits, _ => false)
    kept_deposits_are_final = tx.keeps_rule("a deposit never changes", deposits_are_final)
    proved require kept_deposits_are_final

    deposits_add_up = deposits.total_change(before.deposits, amount => amount)
      == i128(fund.deposited - before.fund.deposited)
    kept_deposits_add_up = tx.keeps_rule("`deposited` is the sum of the deposits", deposits_add_up)
    proved require kept_deposits_add_up

    reserved_adds_up = claims.total_change(before.claims, row => row.reserved())
      == i128(fund.reserved - before.fund.reserved)
    kept_reserved_adds_up =
      tx.keeps_rule("`reserved` is the sum of the reserved claims", reserved_adds_up)
    proved require kept_reserved_adds_up

    paid_adds_up =
      claims.total_change(before.claims, row => row.payout) == i128(fund.paid - before.fund.paid)
    kept_paid_adds_up = tx.keeps_rule("`paid` is the sum of the payouts", paid_adds_up)
    proved require kept_paid_adds_up

    payouts_add_up = claims.totals_match(
      before.claims,
      key: row => row.terms.dwelling,
      amount: row => row.payout,
      totals: dwellings,
      totals_before: before.dwellings,
      total: dwelling => dwelling.paid,
    )
    kept_payouts_add_up =
      tx.keeps_rule("a dwelling's `paid` is the sum of its payouts", payouts_add_up)
    proved require kept_payouts_add_up

    held_adds_up = claims.totals_match(
      before.claims,
      key: row => row.terms.dwelling,
      amount: row => row.held(),
      totals: dwellings,
      totals_before: before.dwellings,
      total: dwelling => dwelling.held,
    )
    kept_held_adds_up =
      tx.keeps_rule("a dwelling holds the amounts of its open claims", held_adds_up)
    proved require kept_held_adds_up

    runs_are_final = payments.all_old_rows(before.payments, _ => false)
      and lines.all_changes(before.lines, ((ref, _), _, _) => not before.payments.has(ref))
    kept_runs_are_final = tx.keeps_rule("a run never changes", runs_are_final)
    proved require kept_runs_are_final

    sent_adds_up =
      claims.total_change(before.claims, row => row.sent()) == i128(fund.sent - before.fund.sent)
    kept_sent_adds_up =
      tx.keeps_rule("`due` is the sum of the payouts that no run has taken", sent_adds_up)
    proved require kept_sent_adds_up

    runs_add_up = claims.totals_match(
      before.claims,
      key: row => row.line_key().0,
      amount: row => row.sent(),
      totals: payments,
      totals_before: before.payments,
      total: total => total,
    )

    // This isn't proved of each run, though `paid_is_due_or_sent` is of them all together.
    tx.guard_rule("a run's total is the sum of its payouts", runs_add_up)

    lines_add_up = claims.totals_match(
      before.claims,
      key: row => row.line_key(),
      amount: row => row.sent(),
      totals: lines,
      totals_before: before.lines,
      total: line => line.total,
    )
    kept_lines_add_up = tx.keeps_rule("a line's total is the sum of its payouts", lines_add_up)
    proved require kept_lines_add_up

    counts_add_up = claims.totals_match(
      before.claims,
      key: row => row.line_key(),
      amount: row => if row.payment is none { 0 } else { 1 },
      totals: lines,
      totals_before: before.lines,
      total: line => line.count,
    )
    kept_counts_add_up = tx.keeps_rule("a line's count is the number of its claims", counts_add_up)
    proved require kept_counts_add_up

    starts_as_awarded = claims.all_changes(before.claims, (_, old_row, new_row) => {
      if old_row is not none { return true }
      new_row is some(row) and row.starts_as_awarded(before.dwelling(row.terms.dwelling).room())
    })

    kept_starts_as_awarded =
      tx.keeps_rule("a new claim is open, with the quote and amount it's due", starts_as_awarded)
    proved require kept_starts_as_awarded

    // With no claim ever deleted, this makes the order of the ids the order of acceptance.
    joins_the_end = claims.all_changes(before.claims, (id, old_row, _) => {
      old_row is not none or id == before.claims.size() + 1
    })

    kept_joins_the_end = tx.keeps_rule("a new claim gets the next id", joins_the_end)
    proved require kept_joins_the_end

    // A failed claim has given up its element, so reopening it is like making a new one. So is
    // moving a claim to another dwelling.
    is_first_for_element = claims.all_changes(before.claims, (_, old_row, new_row) => {
      row = new_row else return true
      keeps_its_element = old_row is some(was)
        and was.status is not :failed
        and was.terms.dwelling == row.terms.dwelling
      keeps_its_element or not before.is_claimed(row.terms.dwelling, row.terms.element)
    })

    kept_is_first_for_element = tx.keeps_rule(
      "a new, reopened or corrected claim has its element to itself",
      is_first_for_element,
    )
    proved require kept_is_first_for_element

    // If the dwelling is left with no room, then the amount fell no further than it had to.
    amounts_stand = claims.all_changes(before.claims, (_, old_row, new_row) => {
      (some(was), some(row)) = (old_row, new_row) else return true
      row.terms.amount == was.terms.amount
        or (was.is_due()
          and row.is_open()
          and was.payout <= row.terms.amount < was.terms.amount
          and after.dwelling(row.terms.dwelling).room() == 0)
    })

    kept_amounts_stand =
      tx.keeps_rule("an amount only falls, to fit a reopened payout under the cap", amounts_stand)
    proved require kept_amounts_stand

    steps_allowed = claims.all_changes(before.claims, (_, old_row, new_row) => {
      was = old_row else return true
      new_row is some(row) and (row == was or was.may_become(row))
    })

    kept_steps_allowed = tx.keeps_rule("a claim takes only the allowed steps", steps_allowed)
    proved require kept_steps_allowed

    // A claim that only joins a run keeps the payout that was judged when it was inspected.
    paid_as_earned = claims.all_changes(before.claims, (_, old_row, new_row) => {
      row = new_row else return true
      row.is_paid_what_it_earned() or old_row == some(Claim { ..row, payment: none })
    })

    kept_paid_as_earned = tx.keeps_rule("a payout is what the measured work earns", paid_as_earned)
    proved require kept_paid_as_earned

    // A claim that was already reserved keeps its reservation when it's corrected, even if an
    // earlier one has been reopened since and is waiting.
    head = after.first_waiting(1)
    in_turn = claims.all_changes(before.claims, (id, old_row, new_row) => {
      is_newly_reserved = new_row?.status == :reserved and old_row?.status != :reserved
      not is_newly_reserved or head.all(((head_id, _)) => id < head_id)
    })

    kept_in_turn = tx.keeps_rule("nobody jumps the waiting list", in_turn)
    proved require kept_in_turn

    head_needs_more = head.all(((_, row)) => row.terms.amount > fund.available())
    tx.guard_rule("the first waiting claim needs more than is available", head_needs_more)

    // These depend on rows that a change may not touch, so they're proved from one state to the
    // next, starting at `new_state_is_valid`.
    if not tx.skips_proof {
      proved require if before.head_needs_more() { after.head_needs_more() and head_needs_more }
      proved require if before.paid_is_due_or_sent() { after.paid_is_due_or_sent() }
    }

    // This isn't proved. A change that breaks it gets 500, and saves nothing.
    by_right = deposits.all_changes(before.deposits, (_, _, _) => role_of(tx.user_id) is :office)
      and claims.all_changes(before.claims, (_, old_row, new_row) => {
        new_row is some(row) and row.may_be_saved_by(tx.user_id, old_row)
      })

    tx.guard_rule("a caller does only what their role allows", by_right)
  }
}
