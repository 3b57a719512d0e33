// A claim for a rebate, as it's stored, and the ways to find one.
import server/store
import ./callers { role_of }
import ./rebate { Amount, Element }
import ./values { AfterId, DwellingRef, Measurements, PageSize, Ref }

pub type Status = waiting | reserved | paid | failed | cancelled

// What was claimed, and what was awarded for it.
pub data Terms {
  contractor: Text,
  dwelling: DwellingRef,  // A correction changes this (R15).
  element: Element,
  work: Measurements,
  quote: Size,
  amount: Amount,  // A reopening may lower this (R14).
}

pub data Inspection { inspector: Text, measured: Measurements }

// An inspection that was undone, and what it had paid.
pub data Voided { inspection: Inspection, payout: Size }

pub data Claim {
  terms: Terms,
  status: Status = :waiting,
  payout: Size = 0,
  inspection: Inspection? = none,
  payment: Ref? = none,       // the run that took it
  voided: List<Voided> = [],  // oldest first
}
  where (payout > 0) == (status is :paid),
    (inspection is not none) == (status is :paid | :failed),
    payment is none or status is :paid

pub fn Claim.is_open(self) -> Bool { @status is :waiting | :reserved }

pub fn Claim.is_due(self) -> Bool { @status is :paid and @payment is none }

// What this claim adds to the fund's `due`.
pub spec fn Claim.due(self) -> Int {
  if @status is :paid and @payment is none { @payout } else { 0 }
}

// What this claim adds to the fund's `sent`, and to its run.
pub fn Claim.sent(self) -> Int {
  if @payment is none { 0 } else { @payout }
}

// What this claim adds to the fund's `reserved`.
pub fn Claim.reserved(self) -> Int {
  if @status is :reserved { @terms.amount } else { 0 }
}

// What this claim adds to its dwelling's `held`.
pub fn Claim.held(self) -> Int {
  if @is_open() { @terms.amount } else { 0 }
}

// R1, R4 and R5, stated of a claim that has just been accepted. `room` is what its dwelling had.
pub fn Claim.starts_as_awarded(self, room: Int) -> Bool {
  @status is :waiting | :reserved
    and @voided.is_empty()
    and @terms.quote == rebate.quote(@terms.element, @terms.work)
    and @terms.amount == min(@terms.quote, room)
}

// R7, stated of a stored claim.
pub fn Claim.is_paid_what_it_earned(self) -> Bool {
  inspection = @inspection else return @payout == 0 and @status is :waiting | :reserved | :cancelled
  earned = rebate.quote(@terms.element, inspection.measured)
  @payout == min(@terms.amount, earned) and @status == if earned > 0 { :paid } else { :failed }
}

// What one change can do to a claim that's already saved.
type Step = reserve | inspect | cancel | send | reopen | correct

// R9. The two statuses are enough to tell which step a claim took, if it's one that's allowed.
table step_between(from: Status, to: Status) -> Step? {
  :waiting              | :reserved             => :reserve
  :reserved             | :paid or :failed      => :inspect
  :waiting or :reserved | :cancelled            => :cancel
  :paid                 | :paid                 => :send
  :paid or :failed      | :waiting or :reserved => :reopen
  :waiting              | :waiting              => :correct
  :reserved             | :reserved             => :correct
  _                     | _                     => none
}

// Whether `next` is one step on from this claim, and differs only in what that step may change.
pub fn Claim.may_become(self, next: Claim) -> Bool {
  step = step_between(@status, next.status) else return false
  match step {
    :reserve | :inspect | :cancel =>
      next.terms == @terms and next.voided == @voided and next.payment is none
    :send => @is_due() and next == Claim { ..self, payment: next.payment }
    :reopen => @is_reopened_as(next)
    :correct => @is_corrected_as(next)
  }
}

// R14. The new amount depends on the dwelling, so that has a rule of its own in `claim_rules`.
fn Claim.is_reopened_as(self, next: Claim) -> Bool {
  inspection = @inspection else return false
  @payment is none
    and next.terms == Terms { ..@terms, amount: next.terms.amount }
    and next.voided == @voided + [Voided { inspection, payout: @payout }]
}

// R15.
fn Claim.is_corrected_as(self, next: Claim) -> Bool {
  dwelling = next.terms.dwelling
  dwelling != @terms.dwelling and next == Claim { ..self, terms: Terms { ..@terms, dwelling } }
}

// Whether this caller may be the one whose call leaves the claim as it now is.
pub fn Claim.may_be_saved_by(self, caller: Str, old_row: Claim?) -> Bool {
  role = role_of(caller)
  was = old_row else return role is :contractor and caller == @terms.contractor
  step = step_between(was.status, @status) else return false
  match step {
    :reserve => true  // Anyone's call may free the money for it.
    :inspect => role is :inspector and @inspection?.inspector == caller
    :cancel => role is :office or caller == @terms.contractor
    :send | :reopen | :correct => role is :office
  }
}

// R11.
pub fn may_see(viewer: Str, contractor: Str) -> Bool {
  claim result == (viewer == contractor or viewer == "office" or viewer.starts_with("inspector"))

  role_of(viewer) is not :contractor or viewer == contractor
}

// Which claims a caller wants listed.
pub data Filter {
  status: Status? = none,
  payment: Ref? = none,
  is_due_only: Bool = false,
  after: AfterId = 0,
  limit: PageSize = 50,
}

// The claims that match all of a filter's conditions, whoever's they are.
pub type Selection = all | with_status(Status) | due | in_run(Ref) | nothing

pub fn Filter.selection(self) -> Selection {
  // Only a paid claim is due or in a run, and none is both.
  match (@status, @payment, @is_due_only) {
    (none, none, false) => :all
    (some(status), none, false) => :with_status(status)
    (none | some(:paid), none, true) => :due
    (none | some(:paid), some(ref), false) => :in_run(ref)
    else => :nothing
  }
}

pub data ClaimIndexes {
  status: store.Index<Text>,
  contractor: store.Index<Text>,
  contractor_and_status: store.Index<(Text, Text)>,
  // The open or paid claim for an element of a dwelling. The store refuses a second one.
  dwelling_and_element: store.Index<(Text, Text)>,
  // These two have only the due claims. The first has them all under `true`.
  is_due: store.Index<Bool>,
  due_by_contractor: store.Index<Text>,
  // These two have only the claims that a run has taken.
  payment: store.Index<Text>,
  contractor_and_payment: store.Index<(Text, Text)>,
}

pub ClaimIndexes is store.Indexes<Int, Claim> {
  fn add_keys(edit self, _id: Int, row: Claim) {
    @status.add(row.status.name)
    @contractor.add(row.terms.contractor)
    @contractor_and_status.add((row.terms.contractor, row.status.name))
    if row.status is :waiting | :reserved | :paid {
      @dwelling_and_element.add_unique((row.terms.dwelling, row.terms.element.name))
    }

    if row.is_due() {
      @is_due.add(true)
      @due_by_contractor.add(row.terms.contractor)
    }

    if row.payment is some(ref) {
      @payment.add(ref)
      @contractor_and_payment.add((row.terms.contractor, ref))
    }
  }
}
