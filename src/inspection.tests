import server/scenarios { kill, start }
import ./clients {
  cancel, client, deposit, fund, inspect, refusal_in, reopen, send_payment, status_of, submit,
  submit_roof, with_server,
}

with scenarios

test "the spec's examples, and then a reopening and a payment run" {
  with_server(() => {
    expect deposit("d1", 150_000).body == `{"ref":"d1","amount":150000}`

    roof = submit("ann", "H1", "roof", 100, 100, 700)
    expect roof.status() == 201
    expect roof.body
      == `{"id":1,"contractor":"ann","dwelling":"H1","element":"roof","area":100,`
        + `"r_before":100,"r_after":700,"quote":110000,"amount":110000,"status":"reserved",`
        + `"position":null,"payout":0,"inspection":null,"payment":null,"voided":[]}`

    wall = submit("ann", "H1", "wall", 200, 50, 550)
    expect wall.int_at("quote") == 480_000 and wall.int_at("amount") == 390_000
    expect refusal_in(submit("bob", "H1", "floor", 40, 50, 300)) == "409 dwelling_cap"
    floor = submit("bob", "H2", "floor", 40, 50, 300)
    expect floor.int_at("id") == 3 and floor.int_at("quote") == 31_000
    expect status_of(2) == "waiting 1" and status_of(3) == "waiting 2"

    expect refusal_in(inspect("ann", 1, 100, 100, 700)) == "403 forbidden"
    paid = inspect("inspector1", 1, 91, 137, 610)
    expect paid.status() == 200 and paid.text_at("status") == "paid"
    expect paid.int_at("area") == 100 and paid.int_at("amount") == 110_000
    expect paid.int_at("payout") == 94_694 and fund("available") == 55_306
    expect paid.json_at("inspection")
      == `{"inspector":"inspector1","area":91,"r_before":137,"r_after":610}`

    expect refusal_in(cancel("bob", 2)) == "404 not_found"
    cancelled = cancel("ann", 2)
    expect cancelled.status() == 200 and cancelled.text_at("status") == "cancelled"
    expect cancelled.int_at("amount") == 390_000 and cancelled.int_at("payout") == 0

    kill()
    start([])
    expect client("office").get("/fund").body
      == `{"deposited":150000,"paid":94694,"due":94694,`
        + `"reserved":31000,"available":24306,"waiting_count":0}`
    expect client("bob").get("/dwellings/H1").body
      == `{"dwelling":"H1","cap":500000,"paid":94694,"held":0,"room":405306}`

    wrong = inspect("inspector1", 3, 4, 50, 300)
    expect wrong.status() == 200 and wrong.text_at("status") == "paid"
    expect wrong.int_at("amount") == 31_000 and wrong.int_at("payout") == 3100
    expect wrong.json_at("payment") == "null" and wrong.json_at("voided") == "[]"
    later = submit("ann", "H3", "floor", 60, 50, 300)
    expect later.status() == 201 and later.int_at("id") == 4 and later.int_at("amount") == 46_500
    expect later.text_at("status") == "reserved"

    reopened = reopen(3)
    expect reopened.status() == 200
    expect reopened.body
      == `{"id":3,"contractor":"bob","dwelling":"H2","element":"floor","area":40,`
        + `"r_before":50,"r_after":300,"quote":31000,"amount":31000,"status":"waiting",`
        + `"position":1,"payout":0,"inspection":null,"payment":null,"voided":[`
        + `{"inspector":"inspector1","area":4,"r_before":50,"r_after":300,"payout":3100}]}`

    expect refusal_in(send_payment("run-1", 97_794)) == "409 total_mismatch"
    run = send_payment("run-1", 94_694)
    expect run.status() == 201
    expect run.body
      == `{"ref":"run-1","total":94694,"lines":[{"contractor":"ann","count":1,"total":94694}]}`
    expect refusal_in(reopen(1)) == "409 already_sent"
    expect refusal_in(client("bob").get("/payments/run-1")) == "404 not_found"
    expect client("office").get("/fund").body
      == `{"deposited":150000,"paid":94694,"due":0,`
        + `"reserved":46500,"available":8806,"waiting_count":1}`
  })
}

test "a larger job than was claimed pays only the amount, once" {
  with_server(() => {
    _ = deposit("d1", 100_000)
    _ = submit_roof("ann", "H1", 1)
    expect inspect("inspector1", 1, 50, 0, 2000).int_at("payout") == 1100
    expect refusal_in(inspect("inspector2", 1, 50, 0, 2000)) == "409 wrong_state"
    expect refusal_in(cancel("office", 1)) == "409 wrong_state"
    expect refusal_in(submit_roof("bob", "H1", 1)) == "409 duplicate_claim"
  })
}

test "a failed inspection frees the money and the element" {
  with_server(() => {
    _ = deposit("d1", 1100)
    for dwelling in ["H1", "H2"] { _ = submit_roof("ann", dwelling, 1) }
    expect refusal_in(inspect("inspector1", 2, 1, 100, 600)) == "409 wrong_state"

    failed = inspect("inspector2", 1, 1, 100, 599)
    expect failed.text_at("status") == "failed" and failed.int_at("payout") == 0
    expect failed.text_at("inspection.inspector") == "inspector2"
    expect status_of(2) == "reserved" and submit_roof("bob", "H1", 1).status() == 201
  })
}

test "an inspection's body is judged before its id" {
  with_server(() => {
    expect refusal_in(inspect("office", 1, 1, 0, 0)) == "403 forbidden"
    for id in ["1", "01", "x", "%ff"] {
      (inspector, path) = (client("inspector1"), "/claims/{id}/inspection")
      expect refusal_in(inspector.post(path, "")) == "400 bad_json"
      expect refusal_in(inspector.post(path, `{"area":0,"r_before":0}`)) == "400 missing_field"
      expect refusal_in(inspector.post(path, `{"area":0,"r_before":0,"r_after":0}`))
        == "400 invalid_field"
      expect refusal_in(inspector.post(path, `{"area":1,"r_before":0,"r_after":0}`))
        == "404 not_found"
    }
  })
}
