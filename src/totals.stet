// The running totals of the fund, of a dwelling and of a payment run's line. Only this module can
// change them, so its claims hold everywhere.
import server/store
import ./rebate { Amount, cap }
import ./values { DepositAmount }

// R2.
pub type Fund {
  pub readonly deposited: Size = 0,
  pub readonly paid: Size = 0,
  pub readonly reserved: Size = 0,
  // What payment runs have taken. This is stored in place of `due` because 0 is right for data that
  // was saved before there were runs.
  pub readonly sent: Size = 0,
}
  // No more is ever paid or promised than was deposited.
  claim @paid + @reserved <= @deposited
  // No more is ever sent than was paid.
  claim @sent <= @paid

pub Fund is store.Row

pub fn Fund.new() -> Fund { Fund {} }

pub fn Fund.available(self) -> Size { @deposited - @paid - @reserved }

pub fn Fund.due(self) -> Size { @paid - @sent }

pub fn Fund.deposit(edit self, amount: DepositAmount) { @deposited += amount }

pub fn Fund.reserve(edit self, amount: Amount) {
  proved require amount <= @available()

  @reserved += amount
}

// Ends a reservation. What isn't paid out becomes available again.
pub fn Fund.settle(edit self, amount: Amount, payout: Size) {
  proved require payout <= amount

  @reserved -= amount
  @paid += payout
}

pub fn Fund.send(edit self, payout: Size) {
  require payout <= @due()

  @sent += payout
}

// Takes back a payout that no run has sent, which becomes available again.
pub fn Fund.void(edit self, payout: Size) {
  require payout <= @due()

  @paid -= payout
}

// R3.
pub type Dwelling { pub readonly paid: Size = 0, pub readonly held: Size = 0 }
  // No dwelling is ever paid or promised more than its lifetime cap.
  claim @paid + @held <= 500_000

pub Dwelling is store.Row

pub fn Dwelling.new() -> Dwelling { Dwelling {} }

pub fn Dwelling.room(self) -> Size {
  claim @paid + @held + result == 500_000

  cap - @paid - @held
}

pub fn Dwelling.hold(edit self, amount: Amount) {
  proved require amount <= @room()

  @held += amount
}

// Ends a hold with nothing paid, so all of it becomes room again.
pub fn Dwelling.release(edit self, amount: Amount) { @held -= amount }

// Ends a hold. What isn't paid out becomes room again.
pub fn Dwelling.settle(edit self, amount: Amount, payout: Size) {
  proved require payout <= amount

  @held -= amount
  @paid += payout
}

// Takes back a payout, and holds the amount that its claim is reopened with.
pub fn Dwelling.reopen(edit self, amount: Amount, payout: Size) {
  proved require amount <= @room() + payout

  @paid -= payout
  @held += amount
}

// R13. One contractor's claims in one payment run.
pub type Line { pub readonly count: Size = 0, pub readonly total: Size = 0 }

pub Line is store.Row

pub fn Line.new() -> Line { Line {} }

pub fn Line.add(edit self, payout: Size) {
  @count += 1
  @total += payout
}
