// Each test breaks a rule in `State.rules` on purpose, so that it's noticed if one is weakened.

// A roof whose quote is 1,100.
const work = Measurements { area: 1, r_before: 100, r_after: 600 }

// Ann's claim 1 is paid and her claim 2 is reserved. Her claims 3 and 4 wait, with nothing
// available.
fn busy_state() -> State {
  var state = State {}
  _ = state.deposit("d1", 2200)
  for n in 1..=4 { _ = state.submit("ann", "H{n}", :roof, work) }
  state.inspect("inspector1", 1, work)
  state
}

// Returns the first rule that the change breaks, or "" if it breaks none.
fn broken_by(caller: Str, change: fn(edit State)) -> Text {
  before = busy_state()
  var after = copy before, tx = saved_state.fake_tx(caller, Moment.epoch())
  change(edit after)
  saved_state.run_rules(before, after, edit tx)
  if tx.broken_rule is some(rule) { "{rule}" } else { "" }
}

fn State.edit_claim(edit self, id: Int, change: fn(edit Claim)) {
  expect @claims.update(id, change)
}

test "a deposit is final, and the totals follow the rows" {
  expect broken_by("office", state => state.deposits.put("d1", 1)) == "a deposit never changes"
  expect broken_by("office", state => state.fund.deposit(1)).starts_with("`deposited` is")
  expect broken_by("office", state => state.fund.settle(1, 0)).starts_with("`reserved` is")
  expect broken_by("office", state => state.edit_claim(1, row => row.payout = 1))
    .starts_with("`paid` is")
  expect broken_by("office", state => state.dwellings.remove("H1"))
    .starts_with("a dwelling's `paid`")
  expect broken_by("office", state => state.dwellings.remove("H2")).starts_with("a dwelling holds")
}

test "a claim's terms are fixed, and so is all of a paid one" {
  rule = "a claim only moves forward, and keeps its terms"
  expect broken_by("ann", state => state.edit_claim(3, row => row.terms.contractor = "bob")) == rule
  expect broken_by("inspector2", state => {
    state.edit_claim(1, row => row.inspection = Inspection {
      inspector: "inspector2",
      measured: work,
    })
  }) == rule
}

test "a payout can't be more than was measured" {
  expect broken_by("inspector1", state => {
    state.inspect("inspector1", 2, work)
    less = Inspection { inspector: "inspector1", measured: Measurements { ..work, r_before: 101 } }
    state.edit_claim(2, row => row.inspection = less)
  }) == "a payout is what the measured work earns"
}

test "new money has to go to the first waiting claim" {
  // Passes the money to a claim without `State.promote`, or leaves it if there's no id.
  id = each(some(3), some(4), none)
  broken = broken_by("office", state => {
    state.deposits.insert("d2", 1100)
    state.fund.deposit(1100)
    if id is some(chosen) {
      state.edit_claim(chosen, row => row.status = :reserved)
      state.fund.reserve(1100)
    }
  })

  expect broken == match id {
    some(3) => ""
    some(_) => "nobody jumps the waiting list"
    none => "the first waiting claim needs more than is available"
  }
}

test "a change is refused if its caller's role doesn't allow it" {
  rule = "a caller does only what their role allows"
  expect broken_by("ann", state => { _ = state.deposit("d2", 1) }) == rule
  expect broken_by("bob", state => { _ = state.submit("ann", "H5", :roof, work) }) == rule
  expect broken_by("office", state => { _ = state.submit("office", "H5", :roof, work) }) == rule
  expect broken_by("ann", state => state.inspect("ann", 2, work)) == rule
  expect broken_by("inspector1", state => state.cancel("inspector1", 2)) == rule
}
