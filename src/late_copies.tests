// R16: late copies of inspections and reopenings.
import server/scenarios { Reply, kill, start }
import ./clients {
  cancel, client, correct, deposit, fail_inspection, fund, inspect, refusal_in, reopen,
  send_payment, submit, submit_roof, with_server,
}
import ./examples { play_to_first_run }
import ./model { Job }

with scenarios

test "a late copy of a wrong inspection doesn't pay again" {
  with_server(() => {
    _ = deposit("d1", 110_000)
    _ = submit_roof("ann", "H1", 100)
    expect inspect("inspector1", 1, 91, 100, 600, voided: 0).int_at("payout") == 100_100
    reopened = reopen(1, voided: 0)

    late = inspect("inspector1", 1, 91, 100, 600, voided: 0)
    expect fund("due") == 0 and client("ann").get("/claims/1").body == reopened.body
    expect refusal_in(late) == "409 out_of_date"
    expect inspect("inspector1", 1, 19, 100, 600, voided: 1).int_at("payout") == 20_900
  })
}

test "a late copy of a reopening doesn't void the right inspection" {
  with_server(() => {
    _ = deposit("d1", 110_000)
    _ = submit_roof("ann", "H1", 100)
    _ = inspect("inspector1", 1, 91, 100, 600, voided: 0)
    expect reopen(1, voided: 0).status() == 200
    paid = inspect("inspector1", 1, 19, 100, 600, voided: 1)

    late = reopen(1, voided: 0)
    expect fund("due") == 20_900 and client("ann").get("/claims/1").body == paid.body
    expect refusal_in(late) == "409 out_of_date"
  })
}

test "just the claim's own number is accepted, and another is refused before any other 409" {
  with_server(() => {
    _ = deposit("d1", 1100)
    _ = submit_roof("ann", "H1", 1)
    for count in 0..=5 {
      expect_out_of_date_unless(count)
      expect refusal_in(reopen(1, count)) == "409 wrong_state"
      expect inspect("inspector1", 1, 1, 100, 600, count).status() == 200

      expect_out_of_date_unless(count)
      expect refusal_in(inspect("inspector1", 1, 1, 100, 600, count)) == "409 wrong_state"
      if count < 5 { expect reopen(1, count).status() == 200 }
    }

    expect refusal_in(reopen(1, voided: 5)) == "409 limit_reached"
    _ = send_payment("r1", 1100)
    expect_out_of_date_unless(5)
    expect refusal_in(reopen(1, voided: 5)) == "409 already_sent"
  })
}

fn expect_out_of_date_unless(count: Int) {
  for other in 0..=5 {
    if other == count { continue }
    expect refusal_in(inspect("inspector1", 1, 1, 100, 600, other)) == "409 out_of_date"
    expect refusal_in(reopen(1, other)) == "409 out_of_date"
  }
}

test "`out_of_date` also comes before a failed claim's refusals" {
  with_server(() => {
    _ = deposit("d1", 1100)
    _ = submit_roof("ann", "H1", 1)
    fail_inspection(1)

    (element, word) = each(("roof", "duplicate_claim"), ("wall", "dwelling_cap"))
    _ = submit("bob", "H1", element, 10_000, 100, 600)
    expect_out_of_date_unless(0)
    expect refusal_in(reopen(1, voided: 0)) == "409 {word}"
  })
}

const measured = `{"area":1,"r_before":100,"r_after":600}`

test "`voided` is written as `limit` is, and is judged before the id" {
  with_server(() => {
    _ = deposit("d1", 1100)
    _ = submit_roof("ann", "H1", 1)

    invalid = [
      "",
      "=",
      "=6",
      "=-0",
      "=%2B0",
      "=+0",
      "=0.0",
      "=x",
      "=%ff",
      "=0&voided=",
      "={"9".repeat(30)}",
    ]
    for (name, route) in [("inspector1", "inspection"), ("office", "reopen")] {
      for id in ["1", "2", "01", "%ff"] {
        for rest in invalid {
          expect refusal_in(client(name).post("/claims/{id}/{route}?voided{rest}", measured))
            == "400 invalid_field"
        }
      }

      expect refusal_in(client(name).post("/claims/2/{route}?voided=1", measured))
        == "404 not_found"
      query = "voided=x&voided=1&voided=0%30&Voided=1&limit=0"
      expect client(name).post("/claims/1/{route}?{query}", measured).status() == 200
    }

    expect client("ann").post("/claims/1/cancel?voided=x", "").status() == 200
  })
}

test "the role and the body are judged before `voided`" {
  with_server(() => {
    (inspection, reopening) = ("/claims/1/inspection?voided=6", "/claims/1/reopen?voided=6")
    for (name, path) in [("inspector1", inspection), ("office", reopening)] {
      expect refusal_in(client("ann").post(path, measured)) == "403 forbidden"
      expect refusal_in(client(name).post(path, "x".repeat(4097))) == "413 too_large"
    }

    expect refusal_in(client("inspector1").post(inspection, "")) == "400 bad_json"
    expect refusal_in(client("inspector1").post(inspection, `{"area":1}`)) == "400 missing_field"
  })
}

test "a lowered claim waits for just its new amount, and late copies don't disturb its repair" {
  with_server(() => {
    play_to_first_run()
    wrong = inspect("inspector1", 4, 51, 50, 300, voided: 0)
    expect wrong.int_at("amount") == 46_500 and wrong.int_at("payout") == 39_525
    wall = submit("bob", "H3", "wall", 200, 50, 550)
    expect wall.int_at("amount") == 460_475 and wall.int_at("position") == 2

    reopened = reopen(4, voided: 0)
    expect reopened.status() == 200
    expect reopened.body
      == `{"id":4,"contractor":"ann","dwelling":"H3","element":"floor","area":60,`
        + `"r_before":50,"r_after":300,"quote":46500,"amount":39525,"status":"waiting",`
        + `"position":1,"payout":0,"inspection":null,"payment":null,"voided":[`
        + `{"inspector":"inspector1","area":51,"r_before":50,"r_after":300,"payout":39525}]}`
    expect deposit("d2", 15_219).status() == 201 and fund("available") == 0

    expect refusal_in(inspect("inspector1", 4, 51, 50, 300, voided: 0)) == "409 out_of_date"
    right = inspect("inspector1", 4, 15, 50, 300, voided: 1)
    expect right.int_at("amount") == 39_525 and right.int_at("payout") == 11_625
    expect right.json_at("voided") == reopened.json_at("voided")
    expect refusal_in(reopen(4, voided: 0)) == "409 out_of_date"
    expect send_payment("run-2", 11_625).body
      == `{"ref":"run-2","total":11625,"lines":[{"contractor":"ann","count":1,"total":11625}]}`
  })
}

// All else that can happen to claim 1, or around it.
type Event = nothing | correct | take_room | restart | send_payment | cancel

fn Event.happen(self) {
  match self {
    :nothing => {}
    :correct => _ = correct(1, "H2")
    :take_room => _ = submit("bob", "H1", "wall", 10_000, 0, 500)
    :restart => {
      kill()
      start([])
    }
    :send_payment => _ = send_payment("r1", fund("due"))
    :cancel => _ = cancel("ann", 1)
  }
}

// A claim's longest life is six inspections, with five reopenings between them.
type Turns = [(Job, Event); 11]

fn take_turn(turns: Turns, at: Int) -> Reply {
  (job, _) = turns[at]
  if at % 2 == 1 { return reopen(1, voided: at / 2) }
  inspect("inspector1", 1, job.area, job.r_before, job.r_after, voided: at / 2)
}

test "a call that gives `voided` takes effect once, whatever happens before a copy" (turns: Turns) {
  with_server(() => {
    _ = deposit("d1", 1_000_000)
    _ = submit_roof("ann", "H1", 100)

    for at, (_, event) in turns {
      _ = take_turn(turns, at)  // Whether this is accepted is left to the model's tests.
      event.happen()

      claims = client("office").get("/claims").body
      for earlier in 0..=at { expect take_turn(turns, earlier).status() == 409 }
      expect client("office").get("/claims").body == claims
    }
  })
}
