// Late copies of inspections and reopenings.
import server/scenarios
import ./clients { client, deposit, fund, inspect, refusal_in, reopen, submit_roof, with_server }

with scenarios

test "a late copy of a wrong inspection doesn't pay again" {
  with_server(() => {
    _ = deposit("d1", 110_000)
    _ = submit_roof("ann", "H1", 100)
    expect inspect("inspector1", 1, 91, 100, 600, voided: 0).int_at("payout") == 100_100
    reopened = reopen(1, voided: 0)

    late = inspect("inspector1", 1, 91, 100, 600, voided: 0)
    expect fund("due") == 0 and client("ann").get("/claims/1").body == reopened.body
    expect refusal_in(late) == "409 out_of_date"
    expect inspect("inspector1", 1, 19, 100, 600, voided: 1).int_at("payout") == 20_900
  })
}

test "a late copy of a reopening doesn't void the right inspection" {
  with_server(() => {
    _ = deposit("d1", 110_000)
    _ = submit_roof("ann", "H1", 100)
    _ = inspect("inspector1", 1, 91, 100, 600, voided: 0)
    expect reopen(1, voided: 0).status() == 200
    paid = inspect("inspector1", 1, 19, 100, 600, voided: 1)

    late = reopen(1, voided: 0)
    expect fund("due") == 20_900 and client("ann").get("/claims/1").body == paid.body
    expect refusal_in(late) == "409 out_of_date"
  })
}
