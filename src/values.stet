// The forms and ranges of the values that callers send.

pub type Ref = Text
  where 1 <= it.size <= 40 and it.bytes.all(b => b.is_letter() or b.is_digit() or b == '-')

// In cents, as all money is.
pub type DepositAmount = Int where 1 <= it <= 1_000_000_000

// What the office approves for one payment run.
pub type PaymentTotal = Int where 1 <= it <= 10_000_000_000_000

pub type DwellingRef = Text
  where 1 <= it.size <= 32 and it.bytes.all(b => b is 'A'..='Z' | '0'..='9' | '-')

// In square metres.
pub type Area = Int where 1 <= it <= 10_000

// Thermal resistance, in hundredths of m²·K/W.
pub type Resistance = Int where 0 <= it <= 2000

// A job's figures, as a contractor submits them or as an inspector measures them.
pub data Measurements { area: Area, r_before: Resistance, r_after: Resistance }

// The query parameters of a list of claims.
pub type AfterId = Int where 0 <= it <= 1_000_000_000
pub type PageSize = Int where 1 <= it <= 200

// How many entries a caller saw in a claim's `voided`.
pub type VoidedCount = Int where 0 <= it <= 5
