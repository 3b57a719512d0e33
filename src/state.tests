// Each test breaks a rule in `State.rules` on purpose, so that it's noticed if one is weakened.

// A roof whose quote is 1,100.
const work = Measurements { area: 1, r_before: 100, r_after: 600 }

// Ann's claim 1 is paid and her claim 2 is reserved. Her claims 3 and 4 wait, with nothing
// available.
fn busy_state() -> State {
  var state = State {}
  _ = state.deposit("d1", 2200)
  for n in 1..=4 { _ = state.submit("ann", "H{n}", :roof, work) }
  state.inspect("inspector1", 1, work)
  state
}

// Returns the first rule that the change breaks, or "" if it breaks none.
fn broken_by(caller: Str, change: fn(edit State)) -> Text {
  broken_from(busy_state(), caller, change)
}

fn broken_from(before: State, caller: Str, change: fn(edit State)) -> Text {
  var after = copy before, tx = saved_state.fake_tx(caller, Moment.epoch())
  change(edit after)
  saved_state.run_rules(before, after, edit tx)
  if tx.broken_rule is some(rule) { "{rule}" } else { "" }
}

fn State.edit_claim(edit self, id: Int, change: fn(edit Claim)) {
  expect @claims.update(id, change)
}

test "a deposit is final, and the totals follow the rows" {
  expect broken_by("office", state => state.deposits.put("d1", 1)) == "a deposit never changes"
  expect broken_by("office", state => state.fund.deposit(1)).starts_with("`deposited` is")
  expect broken_by("office", state => state.fund.settle(1, 0)).starts_with("`reserved` is")
  expect broken_by("office", state => state.edit_claim(1, row => row.payout = 1))
    .starts_with("`paid` is")
  expect broken_by("office", state => state.dwellings.remove("H1"))
    .starts_with("a dwelling's `paid`")
  expect broken_by("office", state => state.dwellings.remove("H2")).starts_with("a dwelling holds")
}

// Saves a claim without `State.submit`, and keeps the totals in step with it.
fn State.forge(edit self, id: Int, row: Claim) {
  @edit_dwelling(row.terms.dwelling, totals => {
    totals.hold(row.terms.amount)
    if not row.is_open() { totals.settle(row.terms.amount, row.payout) }
  })

  @claims.insert(id, row)
}

fn new_terms() -> Terms {
  Terms { contractor: "bob", dwelling: "H5", element: :roof, work, quote: 1100, amount: 1100 }
}

const admission_rule = "a new claim is open, with the quote and amount it's due"

test "a new claim's quote follows R1, and its amount follows R4" {
  terms = new_terms()
  expect broken_by("bob", state => state.forge(5, Claim { terms })) == ""

  wrong = each(
    Terms { ..terms, quote: 1101, amount: 1101 },
    Terms { ..terms, quote: 1099, amount: 1099 },
    Terms { ..terms, amount: 1101 },
    Terms { ..terms, amount: 1099 },
    Terms { ..terms, work: Measurements { ..work, r_after: 599 } },
  )
  expect broken_by("bob", state => state.forge(5, Claim { terms: wrong })) == admission_rule
}

test "a claim that's cut to its dwelling's room gets all of that room" {
  huge = Measurements { ..work, area: 10_000 }
  terms = Terms { ..new_terms(), dwelling: "H1", element: :wall, work: huge, quote: 24_000_000 }
  for (amount, broken) in [(498_900, ""), (498_899, admission_rule)] {
    row = Claim { terms: Terms { ..terms, amount } }
    expect broken_by("bob", state => state.forge(5, row)) == broken
  }
}

test "a contractor can't save a claim that's already paid, failed or cancelled" {
  terms = new_terms()
  expect broken_by("bob", state => {
    inspection = Inspection { inspector: "inspector1", measured: work }
    state.cancel("ann", 2)
    state.cancel("ann", 4)
    state.cancel("ann", 3)
    state.forge(5, Claim { terms, status: :paid, payout: 1100, inspection })
    state.fund.reserve(1100)
    state.fund.settle(1100, 1100)
  }) == admission_rule

  inspection = Inspection { inspector: "inspector1", measured: Measurements { ..work, r_after: 0 } }
  for row in [Claim { terms, status: :failed, inspection }, Claim { terms, status: :cancelled }] {
    expect broken_by("bob", state => state.forge(5, row)) == admission_rule
  }
}

test "a new claim can't go to the front of the list, or skip an id" {
  expect broken_by("bob", state => state.forge(each(0, 6), Claim { terms: new_terms() }))
    == "a new claim gets the next id"
}

test "an element that's paid for, reserved or waiting can't be claimed again" {
  terms = Terms { ..new_terms(), dwelling: each("H1", "H2", "H3") }
  expect broken_by("bob", state => state.forge(5, Claim { terms }))
    == "a new, reopened or corrected claim has its element to itself"
}

test "a claim can't be given to another contractor, and an inspection can't be overwritten" {
  rule = "a claim takes only the allowed steps"
  expect broken_by("ann", state => state.edit_claim(3, row => row.terms.contractor = "bob")) == rule
  expect broken_by("inspector2", state => {
    state.edit_claim(1, row => row.inspection = Inspection {
      inspector: "inspector2",
      measured: work,
    })
  }) == rule
}

test "a payout can't be more than was measured" {
  expect broken_by("inspector1", state => {
    state.inspect("inspector1", 2, work)
    less = Inspection { inspector: "inspector1", measured: Measurements { ..work, r_before: 101 } }
    state.edit_claim(2, row => row.inspection = less)
  }) == "a payout is what the measured work earns"
}

test "new money has to go to the first waiting claim" {
  // Passes the money to a claim without `State.promote`, or leaves it if there's no id.
  id = each(some(3), some(4), none)
  broken = broken_by("office", state => {
    state.deposits.insert("d2", 1100)
    state.fund.deposit(1100)
    if id is some(chosen) {
      state.edit_claim(chosen, row => row.status = :reserved)
      state.fund.reserve(1100)
    }
  })

  expect broken == match id {
    some(3) => ""
    some(_) => "nobody jumps the waiting list"
    none => "the first waiting claim needs more than is available"
  }
}

test "a change is refused if its caller's role doesn't allow it" {
  rule = "a caller does only what their role allows"
  expect broken_by("ann", state => { _ = state.deposit("d2", 1) }) == rule
  expect broken_by("bob", state => { _ = state.submit("ann", "H5", :roof, work) }) == rule
  expect broken_by("office", state => { _ = state.submit("office", "H5", :roof, work) }) == rule
  expect broken_by("ann", state => state.inspect("ann", 2, work)) == rule
  expect broken_by("inspector1", state => state.cancel("inspector1", 2)) == rule
  for caller in ["ann", "inspector1"] {
    expect broken_by(caller, state => { _ = state.send_payment("r1", 1100) }) == rule
    expect broken_by(caller, state => state.reopen(caller, 1)) == rule
  }
}

test "a change can't be made in someone else's name" {
  rule = "a caller does only what their role allows"
  expect broken_by("inspector1", state => state.inspect("inspector1", 2, work)) == ""
  for caller in ["ann", "office", "inspector2"] {
    expect broken_by(caller, state => state.inspect("inspector1", 2, work)) == rule
  }

  expect broken_by("ann", state => state.cancel("ann", 2)) == ""
  expect broken_by("bob", state => state.cancel("ann", 2)) == rule
}

// As `busy_state`, but the run r1 has taken claim 1, and claim 2 is due.
fn sent_state() -> State {
  var state = busy_state()
  _ = state.send_payment("r1", 1100)
  state.inspect("inspector1", 2, work)
  state
}

fn line_of(payouts: [Size]) -> Line {
  var line = Line.new()
  for payout in payouts { line.add(payout) }
  line
}

test "a run's totals follow its claims" {
  (broken, sent, total, payouts) = each(
    ("", 1100, 1100, List.filled(1, Size(1100))),
    ("`due` is", 1099, 1100, List.filled(1, Size(1100))),
    ("a run's total", 1100, 1101, List.filled(1, Size(1100))),
    ("a line's total", 1100, 1100, List.filled(1, Size(1099))),
    ("a line's count", 1100, 1100, List.filled(2, Size(550))),
  )

  found = broken_by("office", state => {
    state.edit_claim(1, row => row.payment = "r1")
    state.fund.send(sent)
    state.payments.insert("r1", total)
    state.lines.insert(("r1", "ann"), line_of(payouts))
  })

  expect found.starts_with(broken) and found.is_empty() == broken.is_empty()
}

test "a run never changes, and nor does a claim in it" {
  (sent, rule) = (sent_state(), "a run never changes")
  expect broken_from(sent, "office", state => state.payments.remove("r1")) == rule
  expect broken_from(sent, "office", state => state.lines.remove(("r1", "ann"))) == rule
  expect broken_from(sent, "office", state => state.lines.put(("r1", "bob"), Line.new())) == rule

  // This keeps every total right, by having claims 1 and 2 trade places.
  expect broken_from(sent, "office", state => {
    state.edit_claim(1, row => row.payment = none)
    state.edit_claim(2, row => row.payment = "r1")
  }) == "a claim takes only the allowed steps"
}

test "an undone inspection has to be kept as it was, for good" {
  rule = "a claim takes only the allowed steps"
  expect broken_by("office", state => state.reopen("office", 1)) == ""
  expect broken_by("office", state => {
    state.reopen("office", 1)
    state.edit_claim(1, row => row.voided[0].payout = 1)
  }) == rule

  var reopened = busy_state()
  reopened.reopen("office", 1)
  expect broken_from(reopened, "ann", state => {
    state.cancel("ann", 1)
    state.edit_claim(1, row => row.voided.clear())
  }) == rule

  undone = Voided { inspection: Inspection { inspector: "inspector1", measured: work }, payout: 1 }
  row = Claim { terms: new_terms(), voided: [undone] }
  expect broken_by("bob", state => state.forge(5, row)) == admission_rule
}

test "a failed claim can't be reopened once another has its element" {
  var before = busy_state()
  before.inspect("inspector1", 2, Measurements { ..work, r_after: 0 })
  _ = before.submit("bob", "H2", :roof, work)

  // Cancelling the other in the same change gets round the check in `State.reopen`.
  expect broken_from(before, "office", state => {
    state.cancel("office", 5)
    state.reopen("office", 2)
  }) == "a new, reopened or corrected claim has its element to itself"
}

// Changes a waiting claim's amount, and keeps its dwelling's totals in step with it.
fn State.set_amount(edit self, id: Int, amount: rebate.Amount) {
  row = @claim_for("office", id)
  @edit_dwelling(row.terms.dwelling, totals => totals.release(row.terms.amount))
  @edit_dwelling(row.terms.dwelling, totals => totals.hold(amount))
  @edit_claim(id, changed => changed.terms.amount = amount)
}

test "an amount never rises, and falls only as far as its own reopening needs" {
  rule = "an amount only falls, to fit a reopened payout under the cap"
  huge = Measurements { ..work, area: 10_000 }

  // Claim 1 is paid 1,100 of its 2,200, and claim 2 waits with the rest of the dwelling's room.
  var full = State {}
  _ = full.deposit("d1", 2200)
  _ = full.submit("ann", "H1", :roof, Measurements { ..work, area: 2 })
  full.inspect("inspector1", 1, work)
  _ = full.submit("bob", "H1", :wall, huge)
  expect broken_from(full, "office", state => state.reopen("office", 1)) == ""

  // Claim 1 is cut too far, or claim 2 is cut to make room for it.
  for (first, second) in [(1099, 498_900), (2200, 497_800)] {
    expect broken_from(full, "office", state => {
      state.reopen("office", 1)
      state.edit_claim(1, row => row.status = :waiting)
      state.fund.settle(1100, 0)
      state.set_amount(2, second)
      state.set_amount(1, first)
    }) == rule
  }

  for amount in [1099, 1101] {
    expect broken_by("office", state => state.set_amount(3, amount)) == rule
  }
}

// Moves an open claim without `State.correct_dwelling`, and keeps the totals in step with it.
fn State.move_claim(edit self, id: Int, dwelling: DwellingRef) {
  row = @claim_for("office", id)
  @edit_dwelling(row.terms.dwelling, totals => totals.release(row.terms.amount))
  @edit_dwelling(dwelling, totals => totals.hold(row.terms.amount))
  @edit_claim(id, moved => moved.terms.dwelling = dwelling)
}

test "only the office can move a reserved or waiting claim" {
  id = each(2, 3)
  expect broken_by("office", state => state.move_claim(id, "H9")) == ""
  for caller in ["ann", "bob", "inspector1"] {
    expect broken_by(caller, state => state.move_claim(id, "H9"))
      == "a caller does only what their role allows"
  }
}

test "a claim can't be moved to where its element is paid for, reserved or waiting" {
  expect broken_by("office", state => state.move_claim(4, each("H1", "H2", "H3")))
    == "a new, reopened or corrected claim has its element to itself"
}

test "a correction changes nothing else about its claim, and is only for an open one" {
  rule = "a claim takes only the allowed steps"
  expect broken_by("office", state => {
    state.move_claim(3, "H9")
    state.edit_claim(3, row => row.terms.quote = 1101)
  }) == rule

  expect broken_by("office", state => {
    state.move_claim(3, "H9")
    state.cancel("office", 3)
  }) == rule

  var cancelled = busy_state()
  cancelled.cancel("ann", 3)
  expect broken_from(cancelled, "office", state => {
    state.edit_claim(3, row => row.terms.dwelling = "H9")
  }) == rule
}
