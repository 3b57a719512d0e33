// The forms and ranges of the values that callers send.

pub type Ref = Text
  where 1 <= it.size <= 40 and it.bytes.all(b => b.is_letter() or b.is_digit() or b == '-')

// In cents, as all money is.
pub type DepositAmount = Int where 1 <= it <= 1_000_000_000
