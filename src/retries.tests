// R16.
import server/scenarios { Reply, kill, start }
import ./clients {
  cancel, client, correct, deposit, fund, inspect, refusal_in, reopen, send_payment, submit,
  submit_roof, with_server,
}
import ./model { Job }

with scenarios

test "a late copy of a wrong inspection doesn't pay again" {
  with_server(() => {
    _ = deposit("d1", 110_000)
    _ = submit_roof("ann", "H1", 100)
    expect inspect("inspector1", 1, 91, 100, 600, voided: 0).int_at("payout") == 100_100
    reopened = reopen(1, voided: 0)

    late = inspect("inspector1", 1, 91, 100, 600, voided: 0)
    expect fund("due") == 0 and client("ann").get("/claims/1").body == reopened.body
    expect refusal_in(late) == "409 out_of_date"
    expect inspect("inspector1", 1, 19, 100, 600, voided: 1).int_at("payout") == 20_900
  })
}

test "a late copy of a reopening doesn't void the right inspection" {
  with_server(() => {
    _ = deposit("d1", 110_000)
    _ = submit_roof("ann", "H1", 100)
    _ = inspect("inspector1", 1, 91, 100, 600, voided: 0)
    expect reopen(1, voided: 0).status() == 200
    paid = inspect("inspector1", 1, 19, 100, 600, voided: 1)

    late = reopen(1, voided: 0)
    expect fund("due") == 20_900 and client("ann").get("/claims/1").body == paid.body
    expect refusal_in(late) == "409 out_of_date"
  })
}

// All else that can happen to claim 1, or around it.
type Event = nothing | correct | take_room | restart | send_payment | cancel

fn Event.happen(self) {
  match self {
    :nothing => {}
    :correct => _ = correct(1, "H2")
    :take_room => _ = submit("bob", "H1", "wall", 10_000, 0, 500)
    :restart => {
      kill()
      start([])
    }
    :send_payment => _ = send_payment("r1", fund("due"))
    :cancel => _ = cancel("ann", 1)
  }
}

// A claim's longest life is six inspections, with five reopenings between them.
type Turns = [(Job, Event); 11]

fn take_turn(turns: Turns, at: Int) -> Reply {
  (job, _) = turns[at]
  if at % 2 == 1 { return reopen(1, voided: at / 2) }
  inspect("inspector1", 1, job.area, job.r_before, job.r_after, voided: at / 2)
}

test "a call that gives `voided` takes effect once, whatever happens before a copy" (turns: Turns) {
  with_server(() => {
    _ = deposit("d1", 1_000_000)
    _ = submit_roof("ann", "H1", 100)

    for at, (_, event) in turns {
      _ = take_turn(turns, at)  // Whether this is accepted is left to the model's tests.
      event.happen()

      claims = client("office").get("/claims").body
      for earlier in 0..=at { expect take_turn(turns, earlier).status() == 409 }
      expect client("office").get("/claims").body == claims
    }
  })
}
