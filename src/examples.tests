// One office's history, which starts with SPEC.md's examples. Other tests carry on from it.
import server/scenarios { kill, start }
import ./clients {
  cancel, client, correct, deposit, fund, inspect, refusal_in, reopen, send_payment, status_of,
  submit, with_server,
}

with scenarios

// Leaves an office with 8,806 available, and these claims:
//   1. Ann's roof at H1, which was paid 94,694 and is in run-1.
//   2. Ann's wall at H1, which is cancelled.
//   3. Bob's floor at H2, which was reopened and is waiting for 31,000.
//   4. Ann's floor at H3, which is reserved for 46,500.
pub fn play_to_first_run() {
  play_spec_examples()
  reopen_one_claim_and_send_another()
}

fn play_spec_examples() {
  expect deposit("d1", 150_000).body == `{"ref":"d1","amount":150000}`

  roof = submit("ann", "H1", "roof", 100, 100, 700)
  expect roof.status() == 201
  expect roof.body
    == `{"id":1,"contractor":"ann","dwelling":"H1","element":"roof","area":100,`
      + `"r_before":100,"r_after":700,"quote":110000,"amount":110000,"status":"reserved",`
      + `"position":null,"payout":0,"inspection":null,"payment":null,"voided":[]}`

  wall = submit("ann", "H1", "wall", 200, 50, 550)
  expect wall.int_at("quote") == 480_000 and wall.int_at("amount") == 390_000
  expect refusal_in(submit("bob", "H1", "floor", 40, 50, 300)) == "409 dwelling_cap"
  floor = submit("bob", "H2", "floor", 40, 50, 300)
  expect floor.int_at("id") == 3 and floor.int_at("quote") == 31_000
  expect status_of(2) == "waiting 1" and status_of(3) == "waiting 2"

  expect refusal_in(inspect("ann", 1, 100, 100, 700)) == "403 forbidden"
  paid = inspect("inspector1", 1, 91, 137, 610)
  expect paid.status() == 200 and paid.text_at("status") == "paid"
  expect paid.int_at("area") == 100 and paid.int_at("amount") == 110_000
  expect paid.int_at("payout") == 94_694 and fund("available") == 55_306
  expect paid.json_at("inspection")
    == `{"inspector":"inspector1","area":91,"r_before":137,"r_after":610}`

  expect refusal_in(cancel("bob", 2)) == "404 not_found"
  cancelled = cancel("ann", 2)
  expect cancelled.status() == 200 and cancelled.text_at("status") == "cancelled"
  expect cancelled.int_at("amount") == 390_000 and cancelled.int_at("payout") == 0
}

fn reopen_one_claim_and_send_another() {
  wrong = inspect("inspector1", 3, 4, 50, 300)
  expect wrong.status() == 200 and wrong.text_at("status") == "paid"
  expect wrong.int_at("amount") == 31_000 and wrong.int_at("payout") == 3100
  expect wrong.json_at("payment") == "null" and wrong.json_at("voided") == "[]"
  later = submit("ann", "H3", "floor", 60, 50, 300)
  expect later.status() == 201 and later.int_at("id") == 4 and later.int_at("amount") == 46_500
  expect later.text_at("status") == "reserved"

  reopened = reopen(3)
  expect reopened.status() == 200
  expect reopened.body
    == `{"id":3,"contractor":"bob","dwelling":"H2","element":"floor","area":40,`
      + `"r_before":50,"r_after":300,"quote":31000,"amount":31000,"status":"waiting",`
      + `"position":1,"payout":0,"inspection":null,"payment":null,"voided":[`
      + `{"inspector":"inspector1","area":4,"r_before":50,"r_after":300,"payout":3100}]}`

  expect refusal_in(send_payment("run-1", 97_794)) == "409 total_mismatch"
  run = send_payment("run-1", 94_694)
  expect run.status() == 201
  expect run.body
    == `{"ref":"run-1","total":94694,"lines":[{"contractor":"ann","count":1,"total":94694}]}`
  expect refusal_in(reopen(1)) == "409 already_sent"
  expect refusal_in(client("bob").get("/payments/run-1")) == "404 not_found"
  expect client("office").get("/fund").body
    == `{"deposited":150000,"paid":94694,"due":0,`
      + `"reserved":46500,"available":8806,"waiting_count":1}`
}

test "the spec's examples, and then a restart, a reopening and a payment run" {
  with_server(() => {
    play_spec_examples()

    kill()
    start([])
    expect client("office").get("/fund").body
      == `{"deposited":150000,"paid":94694,"due":94694,`
        + `"reserved":31000,"available":24306,"waiting_count":0}`
    expect client("bob").get("/dwellings/H1").body
      == `{"dwelling":"H1","cap":500000,"paid":94694,"held":0,"room":405306}`

    reopen_one_claim_and_send_another()
  })
}

// Goes on from `play_to_first_run`, and leaves these claims:
//   3. Bob's floor, which is now at H20 and is reserved.
//   4. Ann's floor, which is now at H2, was paid 11,625 and is in run-2.
//   5. Bob's wall at H2, which is waiting for 480,000.
fn play_to_second_run() {
  play_to_first_run()
  expect correct(3, "H20").status() == 200 and correct(4, "H2").status() == 200
  expect inspect("inspector1", 4, 15, 50, 300).int_at("payout") == 11_625
  expect submit("bob", "H2", "wall", 200, 50, 550).int_at("amount") == 480_000
  expect send_payment("run-2", 11_625).status() == 201
}

test "a claim that's been sent still has its element and its share of the cap" {
  with_server(() => {
    play_to_second_run()
    expect refusal_in(correct(3, "H2")) == "409 duplicate_claim"
    expect refusal_in(correct(5, "H1")) == "409 dwelling_cap"
  })
}

test "a claim that's paid at its third inspection is due, and an earlier run doesn't take it" {
  with_server(() => {
    play_to_second_run()
    failed = inspect("inspector1", 3, 40, 50, 249, voided: 1)
    expect failed.status() == 200 and failed.text_at("status") == "failed"
    expect failed.int_at("amount") == 31_000 and failed.int_at("payout") == 0
    expect failed.json_at("inspection")
      == `{"inspector":"inspector1","area":40,"r_before":50,"r_after":249}`

    reopened = reopen(3, voided: 1)
    expect reopened.status() == 200 and reopened.text_at("status") == "reserved"
    expect reopened.json_at("position") == "null" and reopened.json_at("inspection") == "null"
    expect reopened.int_at("amount") == 31_000
    expect reopened.json_at("voided")
      == `[{"inspector":"inspector1","area":4,"r_before":50,"r_after":300,"payout":3100},`
        + `{"inspector":"inspector1","area":40,"r_before":50,"r_after":249,"payout":0}]`

    paid = inspect("inspector1", 3, 50, 50, 300, voided: 2)
    expect paid.status() == 200
    expect paid.body
      == `{"id":3,"contractor":"bob","dwelling":"H20","element":"floor","area":40,`
        + `"r_before":50,"r_after":300,"quote":31000,"amount":31000,"status":"paid",`
        + `"position":null,"payout":31000,`
        + `"inspection":{"inspector":"inspector1","area":50,"r_before":50,"r_after":300},`
        + `"payment":null,"voided":`
        + reopened.json_at("voided")
        + "}"

    repeated = send_payment("run-2", 11_625)
    expect repeated.status() == 200
    expect repeated.body
      == `{"ref":"run-2","total":11625,"lines":[{"contractor":"ann","count":1,"total":11625}]}`
    expect client("bob").get("/claims?due=true").body
      == `{"claims":[` + paid.body + `],"next":null}`
  })
}

test "a list of paid claims has those that were sent" {
  with_server(() => {
    play_to_second_run()
    expect client("ann").get("/claims?status=paid&limit=1").body
      == `{"claims":[{"id":1,"contractor":"ann","dwelling":"H1","element":"roof","area":100,`
        + `"r_before":100,"r_after":700,"quote":110000,"amount":110000,"status":"paid",`
        + `"position":null,"payout":94694,`
        + `"inspection":{"inspector":"inspector1","area":91,"r_before":137,"r_after":610},`
        + `"payment":"run-1","voided":[]}],"next":1}`
  })
}
