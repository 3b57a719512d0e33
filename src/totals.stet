// The running totals of the fund. Only this module can change them, so its claims hold everywhere.
import server/store
import ./values { DepositAmount }

// R2.
pub type Fund {
  pub readonly deposited: Size = 0,
  pub readonly paid: Size = 0,
  pub readonly reserved: Size = 0,
}
  // No more is ever paid or promised than was deposited.
  claim @paid + @reserved <= @deposited

pub Fund is store.Row

pub fn Fund.new() -> Fund { Fund {} }

pub fn Fund.available(self) -> Size { @deposited - @paid - @reserved }

pub fn Fund.deposit(edit self, amount: DepositAmount) { @deposited += amount }
