// R13: payment runs.
part of state

// R13.
pub fn State.send_payment(edit self, ref: Ref, total: PaymentTotal) -> Recorded {
  claim succeeds == match old @payments.row(ref) {
    some(known) => known == total
    none => total == old @fund.paid - old @fund.sent
  }

  claim if succeeds {
    @payments.row(ref) == some(total) and (result is :added) == (old @payments.row(ref) is none)
  }

  claim if succeeds and result is :repeated { identical(self, old self) }
  claim if succeeds and result is :added {
    every id: Int {
      if old @claims.row(id) is some(was) and was.status is :paid and was.payment is none {
        @claims.row(id) == some(Claim { ..was, payment: ref })
      } else {
        @claims.row(id) == old @claims.row(id)
      }
    }
  }

  claim if succeeds and result is :added and (old self).due_adds_up() {
    @due_adds_up() and @fund.sent == @fund.paid
  }

  claim @fund.deposited == old @fund.deposited and @fund.paid == old @fund.paid
  claim @fund.reserved == old @fund.reserved and identical(@dwellings, old @dwellings)

  if @payments.get(ref) is some(known) {
    if known != total { fail Refusal.ref_conflict.error() }
    return :repeated
  }

  if total != @fund.due() { fail Refusal.total_mismatch.error() }
  @payments.insert(ref, total)
  ids = @due_ids()
  for at, id in ids {
    // The claims so far have joined the run, and the rest are untouched.
    invariant every other: Int {
      if old @claims.row(other) is some(was) and was.is_due() and at > 0 and other <= ids[at - 1] {
        @claims.row(other) == some(Claim { ..was, payment: ref })
      } else {
        @claims.row(other) == old @claims.row(other)
      }
    }

    invariant if (old self).due_adds_up() { @due_adds_up() }

    row = @claims.get(id) else panic("an index has a claim that's missing")
    @claims.put(id, Claim { ..row, payment: ref })
    @fund.send(row.payout)

    var line = @lines.get((ref, row.terms.contractor)) else Line.new()
    line.add(row.payout)
    @lines.put((ref, row.terms.contractor), line)
  }

  proof nothing_is_due(self)
  :added
}

// Returns the ids of all the due claims, in order.
fn State.due_ids(self) -> List<Int> {
  claim every id: Int {
    result.has(id) == (@claims.row(id) is some(row) and row.is_due())
  }

  claim every i in 0..result.size {
    every j in i + 1..result.size { result[i] < result[j] }
  }

  @claims.all_with_key(it => it.is_due, true).keys()
}
