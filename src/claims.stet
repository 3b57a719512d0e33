// A claim for a rebate, as it's stored, and the ways to find one.
import server/store
import ./callers { role_of }
import ./rebate { Amount, Element }
import ./values { AfterId, DwellingRef, Measurements, PageSize, Ref }

pub type Status = waiting | reserved | paid | failed | cancelled

// The part of a claim that's fixed once it's accepted, except that R14 can lower the amount and
// R15 can correct the dwelling.
pub data Terms {
  contractor: Text,
  dwelling: DwellingRef,
  element: Element,
  work: Measurements,
  quote: Size,
  amount: Amount,
}

pub data Inspection { inspector: Text, measured: Measurements }

// An inspection that was undone, and what it had paid.
pub data Voided { inspection: Inspection, payout: Size }

pub data Claim {
  terms: Terms,
  status: Status = :waiting,
  payout: Size = 0,
  inspection: Inspection? = none,
  payment: Ref? = none,       // the run that took it
  voided: List<Voided> = [],  // oldest first
}
  where (payout > 0) == (status is :paid),
    (inspection is not none) == (status is :paid | :failed),
    payment is none or status is :paid

pub fn Claim.is_open(self) -> Bool { @status is :waiting | :reserved }

pub fn Claim.is_due(self) -> Bool { @status is :paid and @payment is none }

// What this claim adds to the fund's `due`.
pub spec fn Claim.due(self) -> Int {
  if @status is :paid and @payment is none { @payout } else { 0 }
}

// What this claim adds to the fund's `sent`, and to its run.
pub fn Claim.sent(self) -> Int {
  if @payment is none { 0 } else { @payout }
}

// What this claim adds to the fund's `reserved`.
pub fn Claim.reserved(self) -> Int {
  if @status is :reserved { @terms.amount } else { 0 }
}

// What this claim adds to its dwelling's `held`.
pub fn Claim.held(self) -> Int {
  if @is_open() { @terms.amount } else { 0 }
}

// R1, R4 and R5, stated of a claim that has just been accepted. `room` is what its dwelling had.
pub fn Claim.starts_as_awarded(self, room: Int) -> Bool {
  @status is :waiting | :reserved
    and @voided.is_empty()
    and @terms.quote == rebate.quote(@terms.element, @terms.work)
    and @terms.amount == min(@terms.quote, room)
}

// R7, stated of a stored claim.
pub fn Claim.is_paid_what_it_earned(self) -> Bool {
  inspection = @inspection else return @payout == 0 and @status is :waiting | :reserved | :cancelled
  earned = rebate.quote(@terms.element, inspection.measured)
  @payout == min(@terms.amount, earned) and @status == if earned > 0 { :paid } else { :failed }
}

// R14, stated of a claim whose inspection has just been undone. Its amount depends on its dwelling,
// so that has its own rule in `State.rules`.
fn Claim.reopens_as(self, next: Claim) -> Bool {
  inspection = @inspection else return false
  @payment is none
    and next.is_open()
    and next.terms == Terms { ..@terms, amount: next.terms.amount }
    and next.voided == @voided + [Voided { inspection, payout: @payout }]
}

// R15, stated of a claim whose dwelling has just been changed.
fn Claim.is_corrected_as(self, next: Claim) -> Bool {
  @is_open() and next == Claim { ..self, terms: Terms { ..@terms, dwelling: next.terms.dwelling } }
}

// R9, and the order of the statuses.
pub fn Claim.may_become(self, next: Claim) -> Bool {
  if @reopens_as(next) { return true }
  if next.terms != @terms { return @is_corrected_as(next) }
  next.voided == @voided and match @status {
    :waiting => next.status is :reserved | :cancelled
    :reserved => next.status is :paid | :failed | :cancelled and next.payment is none
    :paid => @is_due() and next == Claim { ..self, payment: next.payment }
    :failed | :cancelled => false
  }
}

// Whether this caller may be the one whose call leaves the claim as it now is.
pub fn Claim.may_be_saved_by(self, caller: Str, old_row: Claim?) -> Bool {
  role = role_of(caller)
  was = old_row else return role is :contractor and caller == @terms.contractor
  if not was.is_open() or was.terms.dwelling != @terms.dwelling { return role is :office }
  match @status {
    :waiting | :reserved => true  // Anyone's call may free the money for it.
    :paid | :failed => role is :inspector and @inspection?.inspector == caller
    :cancelled => role is :office or caller == @terms.contractor
  }
}

// R11.
pub fn may_see(viewer: Str, contractor: Str) -> Bool {
  claim result == (viewer == contractor or viewer == "office" or viewer.starts_with("inspector"))

  role_of(viewer) is not :contractor or viewer == contractor
}

// Which claims a caller wants listed.
pub data Filter {
  status: Status? = none,
  payment: Ref? = none,
  is_due_only: Bool = false,
  after: AfterId = 0,
  limit: PageSize = 50,
}

// The key that due claims have in an index by payment run. No ref is empty.
pub const no_run = ""

// The key of the line that this claim is part of, once a run has taken it.
pub fn Claim.line_key(self) -> (Text, Text) { (@payment else no_run, @terms.contractor) }

pub data ClaimIndexes {
  status: store.Index<Text>,
  contractor: store.Index<Text>,
  contractor_and_status: store.Index<(Text, Text)>,
  // The open or paid claim for an element of a dwelling. The store refuses a second one.
  dwelling_and_element: store.Index<(Text, Text)>,
  // These two have only the paid claims.
  payment: store.Index<Text>,
  contractor_and_payment: store.Index<(Text, Text)>,
}

pub ClaimIndexes is store.Indexes<Int, Claim> {
  fn add_keys(edit self, _id: Int, row: Claim) {
    @status.add(row.status.name)
    @contractor.add(row.terms.contractor)
    @contractor_and_status.add((row.terms.contractor, row.status.name))
    if row.status is :waiting | :reserved | :paid {
      @dwelling_and_element.add_unique((row.terms.dwelling, row.terms.element.name))
    }

    if row.status is :paid {
      run: Str = row.payment else no_run
      @payment.add(run)
      @contractor_and_payment.add((row.terms.contractor, run))
    }
  }
}
