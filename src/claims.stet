// A claim for a rebate, as it's stored, and the ways to find one.
import server/store
import ./callers { role_of }
import ./rebate { Amount, Element }
import ./values { AfterId, DwellingRef, Measurements, PageSize }

pub type Status = waiting | reserved | paid | failed | cancelled

// The part of a claim that's fixed once it's accepted.
pub data Terms {
  contractor: Text,
  dwelling: DwellingRef,
  element: Element,
  work: Measurements,
  quote: Size,
  amount: Amount,
}

pub data Inspection { inspector: Text, measured: Measurements }

pub data Claim {
  terms: Terms,
  status: Status = :waiting,
  payout: Size = 0,
  inspection: Inspection? = none,
} where (payout > 0) == (status is :paid), (inspection is not none) == (status is :paid | :failed)

pub fn Claim.is_open(self) -> Bool { @status is :waiting | :reserved }

// What this claim adds to the fund's `reserved`.
pub fn Claim.reserved(self) -> Int {
  if @status is :reserved { @terms.amount } else { 0 }
}

// What this claim adds to its dwelling's `held`.
pub fn Claim.held(self) -> Int {
  if @is_open() { @terms.amount } else { 0 }
}

// R1, R4 and R5, stated of a claim that has just been accepted. `room` is what its dwelling had.
pub fn Claim.starts_as_awarded(self, room: Int) -> Bool {
  @status is :waiting | :reserved
    and @terms.quote == rebate.quote(@terms.element, @terms.work)
    and @terms.amount == min(@terms.quote, room)
}

// R7, stated of a stored claim.
pub fn Claim.is_paid_what_it_earned(self) -> Bool {
  inspection = @inspection else return @payout == 0 and @status is :waiting | :reserved | :cancelled
  earned = rebate.quote(@terms.element, inspection.measured)
  @payout == min(@terms.amount, earned) and @status == if earned > 0 { :paid } else { :failed }
}

// R9, and the order of the statuses.
pub fn Claim.may_become(self, next: Claim) -> Bool {
  next.terms == @terms and match @status {
    :waiting => next.status is :reserved | :cancelled
    :reserved => next.status is :paid | :failed | :cancelled
    :paid | :failed | :cancelled => false
  }
}

// Whether this caller may be the one whose call leaves the claim as it now is.
pub fn Claim.may_be_saved_by(self, caller: Str, is_new: Bool) -> Bool {
  role = role_of(caller)
  if is_new { return role is :contractor and caller == @terms.contractor }
  match @status {
    :waiting | :reserved => true  // Anyone's call may free the money for it.
    :paid | :failed => role is :inspector and @inspection?.inspector == caller
    :cancelled => role is :office or caller == @terms.contractor
  }
}

// R11.
pub fn may_see(viewer: Str, contractor: Str) -> Bool {
  claim result == (viewer == contractor or viewer == "office" or viewer.starts_with("inspector"))

  role_of(viewer) is not :contractor or viewer == contractor
}

// Which claims a caller wants listed.
pub data Filter { status: Status? = none, after: AfterId = 0, limit: PageSize = 50 }

pub data ClaimIndexes {
  status: store.Index<Text>,
  contractor: store.Index<Text>,
  contractor_and_status: store.Index<(Text, Text)>,
  // The open or paid claim for an element of a dwelling. The store refuses a second one.
  dwelling_and_element: store.Index<(Text, Text)>,
}

pub ClaimIndexes is store.Indexes<Int, Claim> {
  fn add_keys(edit self, _id: Int, row: Claim) {
    @status.add(row.status.name)
    @contractor.add(row.terms.contractor)
    @contractor_and_status.add((row.terms.contractor, row.status.name))
    if row.status is :waiting | :reserved | :paid {
      @dwelling_and_element.add_unique((row.terms.dwelling, row.terms.element.name))
    }
  }
}
