// Deposits, and the changes that are made to one claim.
part of state

const max_deposits = 10_000
const max_claims = 100_000
const max_claims_per_contractor = 20_000
const max_open_claims_per_contractor = 200
const max_reopenings = 5

// Whether a call's ref was new.
pub type Recorded = added | repeated

// R10.
pub fn State.deposit(edit self, ref: Ref, amount: DepositAmount) -> Recorded {
  claim succeeds == match old @deposits.row(ref) {
    some(known) => known == amount
    none => old @deposits.size() < 10_000
  }

  claim if succeeds {
    @deposits.row(ref) == some(amount) and (result is :added) == (old @deposits.row(ref) is none)
  }

  claim if succeeds and result is :repeated { identical(self, old self) }
  claim if succeeds and result is :added { @fund.deposited == old @fund.deposited + amount }
  claim @only_reserves_since(old self)

  if @deposits.get(ref) is some(known) {
    if known != amount { fail Refusal.ref_conflict.error() }
    return :repeated
  }

  if @deposits.size() >= max_deposits { fail Refusal.limit_reached.error() }
  @deposits.insert(ref, amount)
  @fund.deposit(amount)
  @promote()
  :added
}

// R4 and R5. Returns the new claim's id.
pub fn State.submit(
  edit self,
  contractor: Str,
  dwelling: DwellingRef,
  element: Element,
  work: Measurements,
) -> Int {
  claim succeeds
    == (rebate.quote_by_spec(element, work) > 0
      and not (old self).has_live_claim(dwelling, element)
      and (old self).dwelling(dwelling).room() > 0
      and (old self).has_place_for(contractor))
  claim if succeeds {
    @claims.row(result) is some(row)
      and row.terms.contractor == contractor
      and row.terms.dwelling == dwelling
      and row.terms.element == element
      and row.terms.work == work
  }

  claim if succeeds { old @claims.row(result) is none }
  claim if succeeds {
    every other: Int { other == result or @at_most_reserves(old self, other) }
  }

  claim @fund.deposited == old @fund.deposited

  so_far = @dwelling(dwelling)
  quote = rebate.quote(element, work)
  amount = match rebate.award(quote, so_far.paid, so_far.held) {
    :not_eligible => fail Refusal.not_eligible.error()
    _ if @is_claimed(dwelling, element) => fail Refusal.duplicate_claim.error()
    :dwelling_cap => fail Refusal.dwelling_cap.error()
    :granted(granted) => granted
  }

  if @is_at_claim_limit(contractor) { fail Refusal.limit_reached.error() }

  id = @claims.size() + 1  // No claim is ever deleted.
  @claims.insert(id, Claim { terms: Terms { contractor, dwelling, element, work, quote, amount } })
  @edit_dwelling(dwelling, totals => totals.hold(amount))
  @promote()
  id
}

// R7 and R16.
pub fn State.inspect(
  edit self,
  inspector: Str,
  id: Int,
  measured: Measurements,
  voided_seen: VoidedCount? = none,
) {
  claim succeeds
    == (old @claims.row(id) is some(was)
      and was.status is :reserved
      and (voided_seen is none or voided_seen == was.voided.size)
      and may_see(inspector, was.terms.contractor))
  claim if succeeds {
    @claims.row(id)?.inspection == some(Inspection { inspector, measured })
  }

  claim every other: Int { other == id or @at_most_reserves(old self, other) }
  claim @fund.deposited == old @fund.deposited
  claim if fails { identical(self, old self) }

  row = @claim_as_seen(inspector, id, voided_seen)
  if row.status is not :reserved { fail Refusal.wrong_state.error() }

  payout = rebate.settlement(row.terms.amount, row.terms.element, measured).payout
  status: Status = if payout > 0 { :paid } else { :failed }
  @claims.put(id, Claim { ..row, status, payout, inspection: Inspection { inspector, measured } })
  @settle_totals(row, payout)
  @promote()
}

// R8.
pub fn State.cancel(edit self, caller: Str, id: Int) {
  claim succeeds
    == (old @claims.row(id) is some(was)
      and was.status is :waiting | :reserved
      and may_see(caller, was.terms.contractor))
  claim if succeeds { @claims.row(id)?.status == :cancelled }
  claim every other: Int { other == id or @at_most_reserves(old self, other) }
  claim @fund.deposited == old @fund.deposited

  row = @claim_for(caller, id)
  if not row.is_open() { fail Refusal.wrong_state.error() }

  @claims.put(id, Claim { ..row, status: :cancelled })
  @settle_totals(row, 0)
  @promote()
}

// R14 and R16.
pub fn State.reopen(edit self, caller: Str, id: Int, voided_seen: VoidedCount? = none) {
  claim succeeds
    == (old @claims.row(id) is some(was)
      and may_see(caller, was.terms.contractor)
      and (voided_seen is none or voided_seen == was.voided.size)
      and (old self).may_reopen(was))
  claim if succeeds {
    old @claims.row(id) is some(was)
      and @claims.row(id) is some(row)
      and row.status is :waiting | :reserved
      and row.terms == Terms { ..was.terms, amount: row.terms.amount }
      and row.terms.amount
        == min(was.terms.amount, (old self).dwelling(was.terms.dwelling).room() + was.payout)
      and row.voided.size == was.voided.size + 1
      and @fund.paid == old @fund.paid - was.payout
  }

  // Whatever else its dwelling has, only a limit stops the office undoing a payout that's due.
  claim if caller == "office" and old @claims.row(id) is some(was) and was.due() > 0 {
    if voided_seen is none or voided_seen == was.voided.size {
      succeeds or was.voided.size >= 5 or (old self).open_count(was.terms.contractor) >= 200
    }
  }

  // In particular, nobody loses a reservation.
  claim every other: Int { other == id or @at_most_reserves(old self, other) }
  claim @fund.deposited == old @fund.deposited
  claim if fails { identical(self, old self) }

  row = @claim_as_seen(caller, id, voided_seen)
  inspection = row.inspection else fail Refusal.wrong_state.error()
  if row.payment is not none { fail Refusal.already_sent.error() }

  // A paid claim has its element to itself.
  if row.status is :failed and @is_claimed(row.terms.dwelling, row.terms.element) {
    fail Refusal.duplicate_claim.error()
  }

  // A paid claim is cut to what fits, which is at least its payout. A failed one has to fit whole.
  amount = min(row.terms.amount, @dwelling(row.terms.dwelling).room() + row.payout)
  if row.status is :failed and amount < row.terms.amount { fail Refusal.dwelling_cap.error() }
  if @is_at_open_limit(row.terms.contractor) or row.voided.size >= max_reopenings {
    fail Refusal.limit_reached.error()
  }

  terms = Terms { ..row.terms, amount }
  voided = row.voided + [Voided { inspection, payout: row.payout }]
  @claims.put(id, Claim { ..row, terms, status: :waiting, payout: 0, inspection: none, voided })
  @fund.void(row.payout)
  @edit_dwelling(row.terms.dwelling, totals => totals.reopen(amount, row.payout))
  @promote()
}

// R15. It frees no money, so there's nothing to promote.
pub fn State.correct_dwelling(edit self, caller: Str, id: Int, dwelling: DwellingRef) {
  claim succeeds
    == (old @claims.row(id) is some(was)
      and may_see(caller, was.terms.contractor)
      and (old self).may_correct(was, dwelling))
  claim if succeeds and old @claims.row(id) is some(was) {
    @claims.row(id) == some(Claim { ..was, terms: Terms { ..was.terms, dwelling } })
  }

  claim if old @claims.row(id)?.terms.dwelling == dwelling { identical(self, old self) }

  // The amount leaves the mistyped dwelling for the corrected one, and no other is touched.
  claim if succeeds and old @claims.row(id) is some(was) {
    every ref: Text {
      gained = if ref == dwelling { was.terms.amount } else { 0 }
      freed = if ref == was.terms.dwelling { was.terms.amount } else { 0 }
      @dwelling(ref).held == (old self).dwelling(ref).held + gained - freed
        and @dwelling(ref).paid == (old self).dwelling(ref).paid
    }
  }

  // Nobody gains or loses money, a place or a reservation.
  claim identical(@fund, old @fund)
  claim every other: Int { other == id or @claims.row(other) == old @claims.row(other) }
  claim every each_id: Int {
    @claims.row(each_id)?.status == old @claims.row(each_id)?.status
  }

  row = @claim_for(caller, id)
  if not row.is_open() { fail Refusal.wrong_state.error() }
  if dwelling == row.terms.dwelling { return }
  if @is_claimed(dwelling, row.terms.element) { fail Refusal.duplicate_claim.error() }
  if row.terms.amount > @dwelling(dwelling).room() { fail Refusal.dwelling_cap.error() }

  @claims.put(id, Claim { ..row, terms: Terms { ..row.terms, dwelling } })
  @edit_dwelling(row.terms.dwelling, mistyped => mistyped.release(row.terms.amount))
  @edit_dwelling(dwelling, corrected => corrected.hold(row.terms.amount))
}

// ## What the changes share

// R16. As `claim_for`, but fails if the caller saw another number of undone inspections.
fn State.claim_as_seen(self, caller: Str, id: Int, voided_seen: VoidedCount?) -> Claim {
  row = @claim_for(caller, id)
  if voided_seen is some(count) and count != row.voided.size { fail Refusal.out_of_date.error() }
  row
}

fn State.is_claimed(self, dwelling: Str, element: Element) -> Bool {
  claim result == @has_live_claim(dwelling, element)

  @claims.count_by(it => it.dwelling_and_element, (dwelling, element.name)) > 0
}

fn State.is_at_claim_limit(self, contractor: Str) -> Bool {
  claim result == not @has_place_for(contractor)

  // `has_place_for` counts by an index, as the code does, so this says what it holds.
  claim every id: Int {
    @claims_by(contractor).has(id)
      == (@claims.row(id) is some(row) and row.terms.contractor == contractor)
  }

  own = @claims.count_by(it => it.contractor, contractor)
  @claims.size() >= max_claims or own >= max_claims_per_contractor or @is_at_open_limit(contractor)
}

fn State.is_at_open_limit(self, contractor: Str) -> Bool {
  claim result == (@open_count(contractor) >= 200)

  // So does `open_count`.
  claim every id: Int {
    row = @claims.row(id)
    is_own = row is some(found) and found.terms.contractor == contractor
    @claims_in(contractor, :waiting).has(id) == (is_own and row?.status == :waiting)
      and @claims_in(contractor, :reserved).has(id) == (is_own and row?.status == :reserved)
  }

  open = [Status.waiting, :reserved].sum(status => {
    @claims.count_by(it => it.contractor_and_status, (contractor, status.name))
  })

  open >= max_open_claims_per_contractor
}

// Takes a claim that was open out of the totals, and puts its payout in.
fn State.settle_totals(edit self, was: Claim, payout: Size) {
  proved require payout <= was.terms.amount

  if was.status is :reserved { @fund.settle(was.terms.amount, payout) }
  @edit_dwelling(was.terms.dwelling, totals => totals.settle(was.terms.amount, payout))
}

// Changes a dwelling's totals, and gives it a row if it has none yet.
inline fn State.edit_dwelling(edit self, ref: Str, change: fn(edit Dwelling)) {
  var totals = @dwelling(ref)
  change(edit totals)
  @dwellings.put(ref, totals)
}
