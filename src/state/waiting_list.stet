// R5 and R6: who is waiting, and who gets the money that's available.
part of state

// How many waiting claims are read at a time, so that a change doesn't read the whole of a long
// list.
const promotion_batch = 32

pub fn State.waiting_count(self) -> Int { @claims.count_by(it => it.status, Status.waiting.name) }

pub fn State.waiting_ahead_of(self, id: Int) -> Int {
  @claims.all_with_key(it => it.status, Status.waiting.name).before(id).count()
}

// Returns the front of the waiting list, in order and with nobody left out.
fn State.first_waiting(self, most: Int) -> List<(Int, Claim)> {
  require most > 0
  claim result.size <= most
  claim every (id, row) in result { @claims.row(id) == some(row) and row.status is :waiting }
  claim every i in 0..result.size {
    every j in i + 1..result.size { result[i].0 < result[j].0 }
  }

  claim every id: Int {
    if @is_waiting(id) {
      (any i in 0..result.size { result[i].0 == id })
        or (result.size == most and result[most - 1].0 < id)
    }
  }

  @claims.all_with_key(it => it.status, Status.waiting.name).limit(most).to_list()
}

// R6. It reserves a front part of the whole list, and stops only at a claim that doesn't fit.
fn State.promote(edit self) {
  claim @only_reserves_since(old self)
  claim @nobody_jumped_since(old self)
  claim @head_needs_more()
  claim identical(@deposits, old @deposits)
  claim @fund.deposited == old @fund.deposited

  loop {
    invariant @only_reserves_since(old self)
    invariant @nobody_jumped_since(old self)

    batch = @first_waiting(promotion_batch)
    amounts = batch.map(((_, row)) => row.terms.amount)
    promoted = rebate.promotion(@fund.available(), amounts)
    spec start = self
    for at in 0..promoted.count {
      invariant @fund.available() == amounts[at..promoted.count].sum() + promoted.left
      invariant @only_reserves_since(old self)

      // The list has lost just the claims of this batch so far, and the rest are untouched.
      invariant every id: Int {
        @is_waiting(id) == (start.is_waiting(id) and (at == 0 or batch[at - 1].0 < id))
      }

      invariant every id: Int {
        if @is_waiting(id) { @claims.row(id) == start.claims.row(id) }
      }

      (id, row) = batch[at]
      prove @claims.row(id) == some(row) and row.status is :waiting
      @claims.put(id, Claim { ..row, status: :reserved })
      @fund.reserve(row.terms.amount)
    }

    if promoted.count < promotion_batch {
      // Either the list is empty, or the claim that didn't fit is now its head.
      prove if promoted.count == batch.size {
        every id: Int { not @is_waiting(id) }
      }

      prove if promoted.count < batch.size { amounts[promoted.count] > promoted.left }
      prove if promoted.count < batch.size { @is_waiting(batch[promoted.count].0) }
      prove if promoted.count < batch.size {
        every id: Int {
          if @is_waiting(id) { batch[promoted.count].0 <= id }
        }
      }

      return
    }
  }
}
