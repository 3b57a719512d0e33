// The stored data, the changes that can be made to it, and the rules that every change has to
// follow. Each change is synced to disk before its response is sent.
part privacy, late_copies

import error
import server/saved_state { Tx }
import server/store
import ./callers { role_of }
import ./claims { Claim, ClaimIndexes, Filter, Inspection, Status, Terms, Voided, may_see, no_run }
import ./rebate { Element }
import ./refusal { Refusal }
import ./replies { ClaimReply, PaymentReply }
import ./totals { Dwelling, Fund, Line }
import ./values { DepositAmount, DwellingRef, Measurements, PaymentTotal, Ref, VoidedCount }

const max_deposits = 10_000
const max_claims = 100_000
const max_claims_per_contractor = 20_000
const max_open_claims_per_contractor = 200
const max_reopenings = 5

// How many waiting claims are read at a time, so that a change doesn't read the whole of a long
// list.
const promotion_batch = 32

pub type State {
  pub readonly fund: Fund = Fund.new(),
  deposits: store.Table<Text, DepositAmount> = store.Table(),  // by ref
  claims: store.Table<Int, Claim, store.InMemory, ClaimIndexes> = store.Table(),  // by id
  dwellings: store.Table<Text, Dwelling> = store.Table(),  // by reference
  payments: store.Table<Text, PaymentTotal> = store.Table(),  // by ref
  lines: store.Table<(Text, Text), Line> = store.Table(),  // by ref and contractor
}

pub State is store.Tables

pub const database = saved_state.Database<State>.new()

// ## Reads

// R11. This is the only way for another module to get a claim.
pub fn State.claim_for(self, viewer: Str, id: Int) -> Claim {
  claim succeeds == (@claims.row(id) is some(row) and may_see(viewer, row.terms.contractor))
  claim if succeeds { @claims.row(id) == some(result) }

  if @claims.get(id) is some(row) and may_see(viewer, row.terms.contractor) { return row }
  fail Refusal.not_found.error()
}

// R16. As `claim_for`, but fails if the caller saw another number of undone inspections.
fn State.claim_as_seen(self, caller: Str, id: Int, voided_seen: VoidedCount?) -> Claim {
  row = @claim_for(caller, id)
  if voided_seen is some(count) and count != row.voided.size { fail Refusal.out_of_date.error() }
  row
}

// R11, and the filters. The store's claims don't say what `after` does to a walk through an index,
// so where a page starts and ends is only tested.
pub spec fn State.may_list(self, viewer: Str, filter: Filter, id: Int) -> Bool {
  @claims.row(id) is some(row)
    and (viewer == row.terms.contractor or viewer == "office" or viewer.starts_with("inspector"))
    and (filter.status is none or filter.status == row.status)
    and (filter.payment is none or filter.payment == row.payment)
    and (not filter.is_due_only or (row.status is :paid and row.payment is none))
}

// Returns the ids of the claims on a page of the viewer's list, and one more if there is one.
pub fn State.ids_for(self, viewer: Str, filter: Filter) -> List<Int> {
  claim result.size <= filter.limit + 1
  claim every id in result { @may_list(viewer, filter, id) }
  claim every i in 0..result.size {
    every j in i + 1..result.size { result[i] < result[j] }
  }

  (after, most) = (filter.after, filter.limit + 1)
  if filter.payment is not none or filter.is_due_only {
    // Only a paid claim is due or in a run, and none is both.
    if filter.status is some(status) and status is not :paid { return [] }
    if filter.payment is not none and filter.is_due_only { return [] }

    run = filter.payment else no_run
    paid = match role_of(viewer) {
      :contractor => @claims.all_with_key(it => it.contractor_and_payment, (viewer, run))
      :office | :inspector => @claims.all_with_key(it => it.payment, run)
    }

    return paid.after(after).limit(most).keys()
  }

  match (role_of(viewer), filter.status) {
    (:contractor, none) =>
      @claims.all_with_key(it => it.contractor, viewer).after(after).limit(most).keys()
    (:contractor, some(status)) => {
      own = @claims.all_with_key(it => it.contractor_and_status, (viewer, status.name))
      own.after(after).limit(most).keys()
    }
    (:office | :inspector, none) => @claims.all().after(after).limit(most).keys()
    (:office | :inspector, some(status)) =>
      @claims.all_with_key(it => it.status, status.name).after(after).limit(most).keys()
  }
}

pub fn State.dwelling(self, ref: Str) -> Dwelling {
  claim result.paid == (@dwellings.row(ref)?.paid else 0)
  claim result.held == (@dwellings.row(ref)?.held else 0)

  @dwellings.get(ref) else Dwelling.new()
}

// R11 and R13. Returns the lines of a run that the viewer may see, in byte order of name.
pub fn State.lines_for(self, viewer: Str, ref: Str) -> List<(Text, Line)> {
  claim every (contractor, line) in result {
    @lines.row((ref, contractor)) == some(line) and may_see(viewer, contractor)
  }

  if role_of(viewer) is :contractor {
    own = @lines.get((ref, viewer)) else return []
    return [(viewer, own)]
  }

  @lines.all().under(ref).to_list().map((((_, contractor), line)) => (contractor, line))
}

pub fn State.waiting_count(self) -> Int { @claims.count_by(it => it.status, Status.waiting.name) }

pub fn State.waiting_ahead_of(self, id: Int) -> Int {
  @claims.all_with_key(it => it.status, Status.waiting.name).before(id).count()
}

// Returns the front of the waiting list, in order and with nobody left out.
fn State.first_waiting(self, most: Int) -> List<(Int, Claim)> {
  require most > 0
  claim result.size <= most
  claim every (id, row) in result { @claims.row(id) == some(row) and row.status is :waiting }
  claim every i in 0..result.size {
    every j in i + 1..result.size { result[i].0 < result[j].0 }
  }

  claim every id: Int {
    if @is_waiting(id) {
      (any i in 0..result.size { result[i].0 == id })
        or (result.size == most and result[most - 1].0 < id)
    }
  }

  @claims.all_with_key(it => it.status, Status.waiting.name).limit(most).to_list()
}

// Returns the ids of all the due claims, in order.
fn State.due_ids(self) -> List<Int> {
  claim every id: Int {
    result.has(id) == (@claims.row(id) is some(row) and row.is_due())
  }

  claim every i in 0..result.size {
    every j in i + 1..result.size { result[i] < result[j] }
  }

  @claims.all_with_key(it => it.payment, no_run).keys()
}

fn State.is_claimed(self, dwelling: Str, element: Element) -> Bool {
  claim result == @has_live_claim(dwelling, element)

  @claims.count_by(it => it.dwelling_and_element, (dwelling, element.name)) > 0
}

fn State.is_at_claim_limit(self, contractor: Str) -> Bool {
  claim result == not @has_place_for(contractor)

  // `has_place_for` counts by an index, as the code does, so this says what it holds.
  claim every id: Int {
    @claims_by(contractor).has(id)
      == (@claims.row(id) is some(row) and row.terms.contractor == contractor)
  }

  own = @claims.count_by(it => it.contractor, contractor)
  @claims.size() >= max_claims or own >= max_claims_per_contractor or @is_at_open_limit(contractor)
}

fn State.is_at_open_limit(self, contractor: Str) -> Bool {
  claim result == (@open_count(contractor) >= 200)

  // So does `open_count`.
  claim every id: Int {
    row = @claims.row(id)
    is_own = row is some(found) and found.terms.contractor == contractor
    @claims_in(contractor, :waiting).has(id) == (is_own and row?.status == :waiting)
      and @claims_in(contractor, :reserved).has(id) == (is_own and row?.status == :reserved)
  }

  open = [Status.waiting, :reserved].sum(status => {
    @claims.count_by(it => it.contractor_and_status, (contractor, status.name))
  })

  open >= max_open_claims_per_contractor
}

// ## Changes

// Whether a call's ref was new.
pub type Recorded = added | repeated

// R10.
pub fn State.deposit(edit self, ref: Ref, amount: DepositAmount) -> Recorded {
  claim succeeds == match old @deposits.row(ref) {
    some(known) => known == amount
    none => old @deposits.size() < 10_000
  }

  claim if succeeds {
    @deposits.row(ref) == some(amount) and (result is :added) == (old @deposits.row(ref) is none)
  }

  claim if succeeds and result is :repeated { identical(self, old self) }
  claim if succeeds and result is :added { @fund.deposited == old @fund.deposited + amount }
  claim @only_reserves_since(old self)

  if @deposits.get(ref) is some(known) {
    if known != amount { fail Refusal.ref_conflict.error() }
    return :repeated
  }

  if @deposits.size() >= max_deposits { fail Refusal.limit_reached.error() }
  @deposits.insert(ref, amount)
  @fund.deposit(amount)
  @promote()
  :added
}

// R4 and R5. Returns the new claim's id.
pub fn State.submit(
  edit self,
  contractor: Str,
  dwelling: DwellingRef,
  element: Element,
  work: Measurements,
) -> Int {
  claim succeeds
    == (rebate.quote_by_spec(element, work) > 0
      and not (old self).has_live_claim(dwelling, element)
      and (old self).dwelling(dwelling).room() > 0
      and (old self).has_place_for(contractor))
  claim if succeeds {
    @claims.row(result) is some(row)
      and row.terms.contractor == contractor
      and row.terms.dwelling == dwelling
      and row.terms.element == element
      and row.terms.work == work
  }

  claim if succeeds { old @claims.row(result) is none }
  claim if succeeds {
    every other: Int { other == result or @at_most_reserves(old self, other) }
  }

  claim @fund.deposited == old @fund.deposited

  var totals = @dwelling(dwelling)
  quote = rebate.quote(element, work)
  amount = match rebate.award(quote, totals.paid, totals.held) {
    :not_eligible => fail Refusal.not_eligible.error()
    _ if @is_claimed(dwelling, element) => fail Refusal.duplicate_claim.error()
    :dwelling_cap => fail Refusal.dwelling_cap.error()
    :granted(granted) => granted
  }

  if @is_at_claim_limit(contractor) { fail Refusal.limit_reached.error() }

  id = @claims.size() + 1  // No claim is ever deleted.
  @claims.insert(id, Claim { terms: Terms { contractor, dwelling, element, work, quote, amount } })
  totals.hold(amount)
  @dwellings.put(dwelling, totals)
  @promote()
  id
}

// R7 and R16.
pub fn State.inspect(
  edit self,
  inspector: Str,
  id: Int,
  measured: Measurements,
  voided_seen: VoidedCount? = none,
) {
  claim succeeds
    == (old @claims.row(id) is some(was)
      and was.status is :reserved
      and (voided_seen is none or voided_seen == was.voided.size)
      and may_see(inspector, was.terms.contractor))
  claim if succeeds {
    @claims.row(id)?.inspection == some(Inspection { inspector, measured })
  }

  claim every other: Int { other == id or @at_most_reserves(old self, other) }
  claim @fund.deposited == old @fund.deposited
  claim if fails { identical(self, old self) }

  row = @claim_as_seen(inspector, id, voided_seen)
  if row.status is not :reserved { fail Refusal.wrong_state.error() }

  payout = rebate.settlement(row.terms.amount, row.terms.element, measured).payout
  status: Status = if payout > 0 { :paid } else { :failed }
  @claims.put(id, Claim { ..row, status, payout, inspection: Inspection { inspector, measured } })
  @settle_totals(row, payout)
  @promote()
}

// R8.
pub fn State.cancel(edit self, caller: Str, id: Int) {
  claim succeeds
    == (old @claims.row(id) is some(was)
      and was.status is :waiting | :reserved
      and may_see(caller, was.terms.contractor))
  claim if succeeds { @claims.row(id)?.status == :cancelled }
  claim every other: Int { other == id or @at_most_reserves(old self, other) }
  claim @fund.deposited == old @fund.deposited

  row = @claim_for(caller, id)
  if not row.is_open() { fail Refusal.wrong_state.error() }

  @claims.put(id, Claim { ..row, status: :cancelled })
  @settle_totals(row, 0)
  @promote()
}

// R13.
pub fn State.send_payment(edit self, ref: Ref, total: PaymentTotal) -> Recorded {
  claim succeeds == match old @payments.row(ref) {
    some(known) => known == total
    none => total == old @fund.paid - old @fund.sent
  }

  claim if succeeds {
    @payments.row(ref) == some(total) and (result is :added) == (old @payments.row(ref) is none)
  }

  claim if succeeds and result is :repeated { identical(self, old self) }
  claim if succeeds and result is :added {
    every id: Int {
      if old @claims.row(id) is some(was) and was.status is :paid and was.payment is none {
        @claims.row(id) == some(Claim { ..was, payment: ref })
      } else {
        @claims.row(id) == old @claims.row(id)
      }
    }
  }

  claim if succeeds and result is :added and (old self).due_adds_up() {
    @due_adds_up() and @fund.sent == @fund.paid
  }

  claim @fund.deposited == old @fund.deposited and @fund.paid == old @fund.paid
  claim @fund.reserved == old @fund.reserved and identical(@dwellings, old @dwellings)

  if @payments.get(ref) is some(known) {
    if known != total { fail Refusal.ref_conflict.error() }
    return :repeated
  }

  if total != @fund.due() { fail Refusal.total_mismatch.error() }
  @payments.insert(ref, total)
  ids = @due_ids()
  for at, id in ids {
    // The claims so far have joined the run, and the rest are untouched.
    invariant every other: Int {
      if old @claims.row(other) is some(was) and was.is_due() and at > 0 and other <= ids[at - 1] {
        @claims.row(other) == some(Claim { ..was, payment: ref })
      } else {
        @claims.row(other) == old @claims.row(other)
      }
    }

    invariant if (old self).due_adds_up() { @due_adds_up() }

    row = @claims.get(id) else panic("an index has a claim that's missing")
    @claims.put(id, Claim { ..row, payment: ref })
    @fund.send(row.payout)

    var line = @lines.get((ref, row.terms.contractor)) else Line.new()
    line.add(row.payout)
    @lines.put((ref, row.terms.contractor), line)
  }

  proof nothing_is_due(self)
  :added
}

// R14 and R16.
pub fn State.reopen(edit self, caller: Str, id: Int, voided_seen: VoidedCount? = none) {
  claim succeeds
    == (old @claims.row(id) is some(was)
      and may_see(caller, was.terms.contractor)
      and (voided_seen is none or voided_seen == was.voided.size)
      and (old self).may_reopen(was))
  claim if succeeds {
    old @claims.row(id) is some(was)
      and @claims.row(id) is some(row)
      and row.status is :waiting | :reserved
      and row.terms == Terms { ..was.terms, amount: row.terms.amount }
      and row.terms.amount
        == min(was.terms.amount, (old self).dwelling(was.terms.dwelling).room() + was.payout)
      and row.voided.size == was.voided.size + 1
      and @fund.paid == old @fund.paid - was.payout
  }

  // Whatever else its dwelling has, only a limit stops the office undoing a payout that's due.
  claim if caller == "office" and old @claims.row(id) is some(was) and was.due() > 0 {
    if voided_seen is none or voided_seen == was.voided.size {
      succeeds or was.voided.size >= 5 or (old self).open_count(was.terms.contractor) >= 200
    }
  }

  // In particular, nobody loses a reservation.
  claim every other: Int { other == id or @at_most_reserves(old self, other) }
  claim @fund.deposited == old @fund.deposited
  claim if fails { identical(self, old self) }

  row = @claim_as_seen(caller, id, voided_seen)
  inspection = row.inspection else fail Refusal.wrong_state.error()
  if row.payment is not none { fail Refusal.already_sent.error() }

  // A paid claim has its element to itself.
  if row.status is :failed and @is_claimed(row.terms.dwelling, row.terms.element) {
    fail Refusal.duplicate_claim.error()
  }

  // A paid claim is cut to what fits, which is at least its payout. A failed one has to fit whole.
  var totals = @dwelling(row.terms.dwelling)
  amount = min(row.terms.amount, totals.room() + row.payout)
  if row.status is :failed and amount < row.terms.amount { fail Refusal.dwelling_cap.error() }
  if @is_at_open_limit(row.terms.contractor) or row.voided.size >= max_reopenings {
    fail Refusal.limit_reached.error()
  }

  terms = Terms { ..row.terms, amount }
  voided = row.voided + [Voided { inspection, payout: row.payout }]
  @claims.put(id, Claim { ..row, terms, status: :waiting, payout: 0, inspection: none, voided })
  @fund.void(row.payout)
  totals.reopen(amount, row.payout)
  @dwellings.put(row.terms.dwelling, totals)
  @promote()
}

// R15. It frees no money, so there's nothing to promote.
pub fn State.correct_dwelling(edit self, caller: Str, id: Int, dwelling: DwellingRef) {
  claim succeeds
    == (old @claims.row(id) is some(was)
      and may_see(caller, was.terms.contractor)
      and (old self).may_correct(was, dwelling))
  claim if succeeds and old @claims.row(id) is some(was) {
    @claims.row(id) == some(Claim { ..was, terms: Terms { ..was.terms, dwelling } })
  }

  claim if old @claims.row(id)?.terms.dwelling == dwelling { identical(self, old self) }

  // The amount leaves the mistyped dwelling for the corrected one, and no other is touched.
  claim if succeeds and old @claims.row(id) is some(was) {
    every ref: Text {
      gained = if ref == dwelling { was.terms.amount } else { 0 }
      freed = if ref == was.terms.dwelling { was.terms.amount } else { 0 }
      @dwelling(ref).held == (old self).dwelling(ref).held + gained - freed
        and @dwelling(ref).paid == (old self).dwelling(ref).paid
    }
  }

  // Nobody gains or loses money, a place or a reservation.
  claim identical(@fund, old @fund)
  claim every other: Int { other == id or @claims.row(other) == old @claims.row(other) }
  claim every each_id: Int {
    @claims.row(each_id)?.status == old @claims.row(each_id)?.status
  }

  row = @claim_for(caller, id)
  if not row.is_open() { fail Refusal.wrong_state.error() }
  if dwelling == row.terms.dwelling { return }
  if @is_claimed(dwelling, row.terms.element) { fail Refusal.duplicate_claim.error() }

  var corrected = @dwelling(dwelling), mistyped = @dwelling(row.terms.dwelling)
  if row.terms.amount > corrected.room() { fail Refusal.dwelling_cap.error() }

  @claims.put(id, Claim { ..row, terms: Terms { ..row.terms, dwelling } })
  mistyped.settle(row.terms.amount, 0)
  @dwellings.put(row.terms.dwelling, mistyped)
  corrected.hold(row.terms.amount)
  @dwellings.put(dwelling, corrected)
}

// Takes a claim that was open out of the totals, and puts its payout in.
fn State.settle_totals(edit self, was: Claim, payout: Size) {
  proved require payout <= was.terms.amount

  if was.status is :reserved { @fund.settle(was.terms.amount, payout) }
  var totals = @dwelling(was.terms.dwelling)
  totals.settle(was.terms.amount, payout)
  @dwellings.put(was.terms.dwelling, totals)
}

// R6. It reserves a front part of the whole list, and stops only at a claim that doesn't fit.
fn State.promote(edit self) {
  claim @only_reserves_since(old self)
  claim @nobody_jumped_since(old self)
  claim @head_needs_more()
  claim identical(@deposits, old @deposits)
  claim @fund.deposited == old @fund.deposited

  loop {
    invariant @only_reserves_since(old self)
    invariant @nobody_jumped_since(old self)

    batch = @first_waiting(promotion_batch)
    amounts = batch.map(((_, row)) => row.terms.amount)
    promoted = rebate.promotion(@fund.available(), amounts)
    spec start = self
    for at in 0..promoted.count {
      invariant @fund.available() == amounts[at..promoted.count].sum() + promoted.left
      invariant @only_reserves_since(old self)

      // The list has lost just the claims of this batch so far, and the rest are untouched.
      invariant every id: Int {
        @is_waiting(id) == (start.is_waiting(id) and (at == 0 or batch[at - 1].0 < id))
      }

      invariant every id: Int {
        if @is_waiting(id) { @claims.row(id) == start.claims.row(id) }
      }

      (id, row) = batch[at]
      prove @claims.row(id) == some(row) and row.status is :waiting
      @claims.put(id, Claim { ..row, status: :reserved })
      @fund.reserve(row.terms.amount)
    }

    if promoted.count < promotion_batch {
      // Either the list is empty, or the claim that didn't fit is now its head.
      prove if promoted.count == batch.size {
        every id: Int { not @is_waiting(id) }
      }

      prove if promoted.count < batch.size { amounts[promoted.count] > promoted.left }
      prove if promoted.count < batch.size { @is_waiting(batch[promoted.count].0) }
      prove if promoted.count < batch.size {
        every id: Int {
          if @is_waiting(id) { batch[promoted.count].0 <= id }
        }
      }

      return
    }
  }
}

// ## Admission, reopening and correcting, as claims see them

// Someone has an open or paid claim for this element of the dwelling.
spec fn State.has_live_claim(self, dwelling: Str, element: Element) -> Bool {
  any id: Int {
    @claims.row(id) is some(row)
      and row.terms.dwelling == dwelling
      and row.terms.element == element
      and row.status is :waiting | :reserved | :paid
  }
}

// One more claim by this contractor would be within SPEC.md's limits.
spec fn State.has_place_for(self, contractor: Str) -> Bool {
  @claims.size() < 100_000
    and @claims_by(contractor).size() < 20_000
    and @open_count(contractor) < 200
}

// None of R14's refusals applies.
spec fn State.may_reopen(self, row: Claim) -> Bool {
  (dwelling, element) = (row.terms.dwelling, row.terms.element)
  fits = not @has_live_claim(dwelling, element) and row.terms.amount <= @dwelling(dwelling).room()
  (row.status is :paid or (row.status is :failed and fits))
    and row.payment is none
    and @open_count(row.terms.contractor) < 200
    and row.voided.size < 5
}

// None of R15's refusals applies.
spec fn State.may_correct(self, row: Claim, dwelling: Str) -> Bool {
  row.status is :waiting | :reserved
    and (dwelling == row.terms.dwelling
      or (not @has_live_claim(dwelling, row.terms.element)
        and row.terms.amount <= @dwelling(dwelling).room()))
}

spec fn State.open_count(self, contractor: Str) -> Int {
  @claims_in(contractor, :waiting).size() + @claims_in(contractor, :reserved).size()
}

spec fn State.claims_by(self, contractor: Str) -> SpecMap<Int, Claim> {
  @claims.rows_with(it => it.contractor, contractor)
}

spec fn State.claims_in(self, contractor: Str, status: Status) -> SpecMap<Int, Claim> {
  @claims.rows_with(it => it.contractor_and_status, (contractor, status.name))
}

// ## The waiting list, as claims see it

spec fn State.is_waiting(self, id: Int) -> Bool { @claims.row(id)?.status == :waiting }

// This claim is as it was, or was waiting and is now reserved.
spec fn State.at_most_reserves(self, was: State, id: Int) -> Bool {
  @claims.row(id) == was.claims.row(id)
    or (was.claims.row(id) is some(row)
      and row.status is :waiting
      and @claims.row(id) == some(Claim { ..row, status: :reserved }))
}

spec fn State.only_reserves_since(self, was: State) -> Bool {
  every id: Int { @at_most_reserves(was, id) }
}

// Each claim that has left the waiting list was ahead of every claim that's still on it.
spec fn State.nobody_jumped_since(self, was: State) -> Bool {
  every gone: Int {
    every left: Int {
      if was.is_waiting(gone) and not @is_waiting(gone) and @is_waiting(left) { gone < left }
    }
  }
}

// The first waiting claim, if there is one, needs more than is available.
spec fn State.head_needs_more(self) -> Bool {
  every id: Int {
    if @claims.row(id) is some(row) and row.status is :waiting {
      row.terms.amount > @fund.deposited - @fund.paid - @fund.reserved
        or any earlier: Int { earlier < id and @is_waiting(earlier) }
    }
  }
}

// ## Payment runs, as claims see them

// `due` is the sum of the payouts of all the due claims.
spec fn State.due_adds_up(self) -> Bool { @fund.paid - @fund.sent == @claims.sum(row => row.due()) }

// `paid` equals `due` plus all runs' totals.
spec fn State.paid_is_due_or_sent(self) -> Bool {
  @due_adds_up() and @fund.sent == @payments.sum(total => total)
}

proof fn nothing_is_due(state: State) {
  require every id: Int {
    if state.claims.row(id) is some(row) { not row.is_due() }
  }

  claim state.claims.sum(row => row.due()) == 0
}

pub proof fn new_state_is_valid() {
  claim State {}.head_needs_more() and State {}.paid_is_due_or_sent()
}

// ## Rules

pub State is saved_state.Stored {
  // This runs after every change, whichever route made it. Each rule reads only the changed rows.
  fn rules(before: State, after: State, edit tx: Tx) {
    State { fund, deposits, claims, dwellings, payments, lines } = after

    deposits_are_final = deposits.all_old_rows(before.deposits, _ => false)
    kept_deposits_are_final = tx.keeps_rule("a deposit never changes", deposits_are_final)
    proved require kept_deposits_are_final

    deposits_add_up = deposits.total_change(before.deposits, amount => amount)
      == i128(fund.deposited - before.fund.deposited)
    kept_deposits_add_up = tx.keeps_rule("`deposited` is the sum of the deposits", deposits_add_up)
    proved require kept_deposits_add_up

    reserved_adds_up = claims.total_change(before.claims, row => row.reserved())
      == i128(fund.reserved - before.fund.reserved)
    kept_reserved_adds_up =
      tx.keeps_rule("`reserved` is the sum of the reserved claims", reserved_adds_up)
    proved require kept_reserved_adds_up

    paid_adds_up =
      claims.total_change(before.claims, row => row.payout) == i128(fund.paid - before.fund.paid)
    kept_paid_adds_up = tx.keeps_rule("`paid` is the sum of the payouts", paid_adds_up)
    proved require kept_paid_adds_up

    payouts_add_up = claims.totals_match(
      before.claims,
      key: row => row.terms.dwelling,
      amount: row => row.payout,
      totals: dwellings,
      totals_before: before.dwellings,
      total: dwelling => dwelling.paid,
    )
    kept_payouts_add_up =
      tx.keeps_rule("a dwelling's `paid` is the sum of its payouts", payouts_add_up)
    proved require kept_payouts_add_up

    held_adds_up = claims.totals_match(
      before.claims,
      key: row => row.terms.dwelling,
      amount: row => row.held(),
      totals: dwellings,
      totals_before: before.dwellings,
      total: dwelling => dwelling.held,
    )
    kept_held_adds_up =
      tx.keeps_rule("a dwelling holds the amounts of its open claims", held_adds_up)
    proved require kept_held_adds_up

    runs_are_final = payments.all_old_rows(before.payments, _ => false)
      and lines.all_changes(before.lines, ((ref, _), _, _) => not before.payments.has(ref))
    kept_runs_are_final = tx.keeps_rule("a run never changes", runs_are_final)
    proved require kept_runs_are_final

    sent_adds_up =
      claims.total_change(before.claims, row => row.sent()) == i128(fund.sent - before.fund.sent)
    kept_sent_adds_up =
      tx.keeps_rule("`due` is the sum of the payouts that no run has taken", sent_adds_up)
    proved require kept_sent_adds_up

    runs_add_up = claims.totals_match(
      before.claims,
      key: row => row.line_key().0,
      amount: row => row.sent(),
      totals: payments,
      totals_before: before.payments,
      total: total => total,
    )

    // This isn't proved of each run, though `paid_is_due_or_sent` is of them all together.
    tx.guard_rule("a run's total is the sum of its payouts", runs_add_up)

    lines_add_up = claims.totals_match(
      before.claims,
      key: row => row.line_key(),
      amount: row => row.sent(),
      totals: lines,
      totals_before: before.lines,
      total: line => line.total,
    )
    kept_lines_add_up = tx.keeps_rule("a line's total is the sum of its payouts", lines_add_up)
    proved require kept_lines_add_up

    counts_add_up = claims.totals_match(
      before.claims,
      key: row => row.line_key(),
      amount: row => if row.payment is none { 0 } else { 1 },
      totals: lines,
      totals_before: before.lines,
      total: line => line.count,
    )
    kept_counts_add_up = tx.keeps_rule("a line's count is the number of its claims", counts_add_up)
    proved require kept_counts_add_up

    starts_as_awarded = claims.all_changes(before.claims, (_, old_row, new_row) => {
      if old_row is not none { return true }
      new_row is some(row) and row.starts_as_awarded(before.dwelling(row.terms.dwelling).room())
    })

    kept_starts_as_awarded =
      tx.keeps_rule("a new claim is open, with the quote and amount it's due", starts_as_awarded)
    proved require kept_starts_as_awarded

    // With no claim ever deleted, this makes the order of the ids the order of acceptance.
    joins_the_end = claims.all_changes(before.claims, (id, old_row, _) => {
      old_row is not none or id == before.claims.size() + 1
    })

    kept_joins_the_end = tx.keeps_rule("a new claim gets the next id", joins_the_end)
    proved require kept_joins_the_end

    // A failed claim has given up its element, so reopening it is like making a new one. So is
    // moving a claim to another dwelling.
    is_first_for_element = claims.all_changes(before.claims, (_, old_row, new_row) => {
      row = new_row else return true
      keeps_its_element = old_row is some(was)
        and was.status is not :failed
        and was.terms.dwelling == row.terms.dwelling
      keeps_its_element or not before.is_claimed(row.terms.dwelling, row.terms.element)
    })

    kept_is_first_for_element = tx.keeps_rule(
      "a new, reopened or corrected claim has its element to itself",
      is_first_for_element,
    )
    proved require kept_is_first_for_element

    // If the dwelling is left with no room, then the amount fell no further than it had to.
    amounts_stand = claims.all_changes(before.claims, (_, old_row, new_row) => {
      (some(was), some(row)) = (old_row, new_row) else return true
      row.terms.amount == was.terms.amount
        or (was.is_due()
          and row.is_open()
          and was.payout <= row.terms.amount < was.terms.amount
          and after.dwelling(row.terms.dwelling).room() == 0)
    })

    kept_amounts_stand =
      tx.keeps_rule("an amount only falls, to fit a reopened payout under the cap", amounts_stand)
    proved require kept_amounts_stand

    steps_allowed = claims.all_changes(before.claims, (_, old_row, new_row) => {
      was = old_row else return true
      new_row is some(row) and (row == was or was.may_become(row))
    })

    kept_steps_allowed = tx.keeps_rule("a claim takes only the allowed steps", steps_allowed)
    proved require kept_steps_allowed

    // A claim that only joins a run keeps the payout that was judged when it was inspected.
    paid_as_earned = claims.all_changes(before.claims, (_, old_row, new_row) => {
      row = new_row else return true
      row.is_paid_what_it_earned() or old_row == some(Claim { ..row, payment: none })
    })

    kept_paid_as_earned = tx.keeps_rule("a payout is what the measured work earns", paid_as_earned)
    proved require kept_paid_as_earned

    // A claim that was already reserved keeps its reservation when it's corrected, even if an
    // earlier one has been reopened since and is waiting.
    head = after.first_waiting(1)
    in_turn = claims.all_changes(before.claims, (id, old_row, new_row) => {
      is_newly_reserved = new_row?.status == :reserved and old_row?.status != :reserved
      not is_newly_reserved or head.all(((head_id, _)) => id < head_id)
    })

    kept_in_turn = tx.keeps_rule("nobody jumps the waiting list", in_turn)
    proved require kept_in_turn

    head_needs_more = head.all(((_, row)) => row.terms.amount > fund.available())
    tx.guard_rule("the first waiting claim needs more than is available", head_needs_more)

    // These depend on rows that a change may not touch, so they're proved from one state to the
    // next, starting at `new_state_is_valid`.
    if not tx.skips_proof {
      proved require if before.head_needs_more() { after.head_needs_more() and head_needs_more }
      proved require if before.paid_is_due_or_sent() { after.paid_is_due_or_sent() }
    }

    // This isn't proved. A change that breaks it gets 500, and saves nothing.
    by_right = deposits.all_changes(before.deposits, (_, _, _) => role_of(tx.user_id) is :office)
      and claims.all_changes(before.claims, (_, old_row, new_row) => {
        new_row is some(row) and row.may_be_saved_by(tx.user_id, old_row)
      })

    tx.guard_rule("a caller does only what their role allows", by_right)
  }
}
