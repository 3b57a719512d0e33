// How much a job earns, how much of that its dwelling has room for, and who gets the money next.
import ./values { Measurements }

// The most that one dwelling can ever get.
pub const cap = 500_000

const max_gain = 500

pub table Element | rate: Int | min_r_after: Int {
  roof            | 220       | 600
  wall            | 480       | 300
  floor           | 310       | 250
}

// What a claim holds in the fund and in its dwelling.
pub type Amount = Int where 1 <= it <= cap

// R1 with SPEC.md's own numbers, so that a slip in the table above fails a proof.
pub spec fn quote_by_spec(element: Element, work: Measurements) -> Int {
  gain = min(work.r_after - work.r_before, 500)
  if gain <= 0 { return 0 }
  match element {
    :roof => if work.r_after < 600 { 0 } else { work.area * 220 * gain / 100 }
    :wall => if work.r_after < 300 { 0 } else { work.area * 480 * gain / 100 }
    :floor => if work.r_after < 250 { 0 } else { work.area * 310 * gain / 100 }
  }
}

// R1.
pub fn quote(element: Element, work: Measurements) -> Size {
  claim result == quote_by_spec(element, work)
  claim never panics

  gain = min(work.r_after - work.r_before, max_gain)
  if gain <= 0 or work.r_after < element.min_r_after { return 0 }
  work.area * element.rate * gain / 100
}

pub type Award = granted(Amount) | not_eligible | dwelling_cap

// P1. `paid` and `held` are the dwelling's totals.
pub fn award(quoted: Int, paid: Int, held: Int) -> Award {
  require quoted >= 0, paid >= 0, held >= 0
  claim (result is :granted(_)) == (quoted > 0 and paid + held < 500_000)
  claim (result is :not_eligible) == (quoted == 0)
  claim if result is :granted(amount) {
    amount <= quoted and paid + held + amount <= 500_000 and every other: Int {
      if other <= quoted and paid + held + other <= 500_000 { other <= amount }
    }
  }

  claim never panics

  if quoted == 0 { return :not_eligible }
  if held >= cap - paid { return :dwelling_cap }
  :granted(min(quoted, cap - paid - held))
}

pub data Promotion { count: Size, left: Int }

// P2. `waiting` has the amounts on the waiting list, in order.
pub fn promotion(available: Int, waiting: [Int]) -> Promotion {
  require available >= 0, every amount in waiting { amount > 0 }
  claim result.count <= waiting.size and result.left >= 0
  claim waiting[..result.count].sum() + result.left == available
  claim every longer in result.count + 1..=waiting.size { waiting[..longer].sum() > available }
  claim never panics

  var left = available
  for count, amount in waiting {
    if amount > left { return Promotion { count, left } }
    left -= amount
  }

  Promotion { count: waiting.size, left }
}

pub data Settlement { payout: Int, released: Int }

// P3.
pub fn settlement(amount: Amount, element: Element, measured: Measurements) -> Settlement {
  claim result.payout == min(amount, quote_by_spec(element, measured))
  claim result.payout >= 0 and result.released >= 0
  claim result.payout + result.released == amount

  // Nobody is paid for work that left the dwelling no warmer.
  claim if measured.r_after <= measured.r_before { result.payout == 0 }
  claim never panics

  payout = min(amount, quote(element, measured))
  Settlement { payout, released: amount - payout }
}
