// SPEC.md's rules in the terms that the claims use. Nothing here runs. Keep it apart from the code
// that it checks, however alike they look, or one slip would change both.
part of state

// ## Lists

// R11, and the filters. The store's claims don't say what `after` does to a walk through an index,
// so where a page starts and ends is only tested.
pub spec fn State.may_list(self, viewer: Str, filter: Filter, id: Int) -> Bool {
  @claims.row(id) is some(row)
    and (viewer == row.terms.contractor or viewer == "office" or viewer.starts_with("inspector"))
    and (filter.status is none or filter.status == row.status)
    and (filter.payment is none or filter.payment == row.payment)
    and (not filter.is_due_only or (row.status is :paid and row.payment is none))
}

// ## Admission, reopening and correcting

// Someone has an open or paid claim for this element of the dwelling.
spec fn State.has_live_claim(self, dwelling: Str, element: Element) -> Bool {
  any id: Int {
    @claims.row(id) is some(row)
      and row.terms.dwelling == dwelling
      and row.terms.element == element
      and row.status is :waiting | :reserved | :paid
  }
}

// One more claim by this contractor would be within SPEC.md's limits.
spec fn State.has_place_for(self, contractor: Str) -> Bool {
  @claims.size() < 100_000
    and @claims_by(contractor).size() < 20_000
    and @open_count(contractor) < 200
}

// None of R14's refusals applies.
spec fn State.may_reopen(self, row: Claim) -> Bool {
  (dwelling, element) = (row.terms.dwelling, row.terms.element)
  fits = not @has_live_claim(dwelling, element) and row.terms.amount <= @dwelling(dwelling).room()
  (row.status is :paid or (row.status is :failed and fits))
    and row.payment is none
    and @open_count(row.terms.contractor) < 200
    and row.voided.size < 5
}

// None of R15's refusals applies.
spec fn State.may_correct(self, row: Claim, dwelling: Str) -> Bool {
  row.status is :waiting | :reserved
    and (dwelling == row.terms.dwelling
      or (not @has_live_claim(dwelling, row.terms.element)
        and row.terms.amount <= @dwelling(dwelling).room()))
}

spec fn State.open_count(self, contractor: Str) -> Int {
  @claims_in(contractor, :waiting).size() + @claims_in(contractor, :reserved).size()
}

spec fn State.claims_by(self, contractor: Str) -> SpecMap<Int, Claim> {
  @claims.rows_with(it => it.contractor, contractor)
}

spec fn State.claims_in(self, contractor: Str, status: Status) -> SpecMap<Int, Claim> {
  @claims.rows_with(it => it.contractor_and_status, (contractor, status.name))
}

// ## The waiting list

spec fn State.is_waiting(self, id: Int) -> Bool { @claims.row(id)?.status == :waiting }

// This claim is as it was, or was waiting and is now reserved.
spec fn State.at_most_reserves(self, was: State, id: Int) -> Bool {
  @claims.row(id) == was.claims.row(id)
    or (was.claims.row(id) is some(row)
      and row.status is :waiting
      and @claims.row(id) == some(Claim { ..row, status: :reserved }))
}

spec fn State.only_reserves_since(self, was: State) -> Bool {
  every id: Int { @at_most_reserves(was, id) }
}

// Each claim that has left the waiting list was ahead of every claim that's still on it.
spec fn State.nobody_jumped_since(self, was: State) -> Bool {
  every gone: Int {
    every left: Int {
      if was.is_waiting(gone) and not @is_waiting(gone) and @is_waiting(left) { gone < left }
    }
  }
}

// The first waiting claim, if there is one, needs more than is available.
spec fn State.head_needs_more(self) -> Bool {
  every id: Int {
    if @claims.row(id) is some(row) and row.status is :waiting {
      row.terms.amount > @fund.deposited - @fund.paid - @fund.reserved
        or any earlier: Int { earlier < id and @is_waiting(earlier) }
    }
  }
}

// ## Payment runs

// `due` is the sum of the payouts of all the due claims.
spec fn State.due_adds_up(self) -> Bool { @fund.paid - @fund.sent == @claims.sum(row => row.due()) }

// `paid` equals `due` plus all runs' totals.
spec fn State.paid_is_due_or_sent(self) -> Bool {
  @due_adds_up() and @fund.sent == @payments.sum(total => total)
}

proof fn nothing_is_due(state: State) {
  require every id: Int {
    if state.claims.row(id) is some(row) { not row.is_due() }
  }

  claim state.claims.sum(row => row.due()) == 0
}

pub proof fn new_state_is_valid() {
  claim State {}.head_needs_more() and State {}.paid_is_due_or_sent()
}
