// R15.
import server/scenarios { kill, start }
import ./clients {
  cancel, client, correct, deposit, fail_inspection, inspect, pay_roof, refusal_in, reopen,
  send_payment, status_of, submit, submit_roof, totals_at, with_server,
}
import ./examples { play_to_first_run }

with scenarios

fn read_all(path: Str) -> Text { client("office").get(path).body }

// Expects the correction to succeed, and to change just that reference in the fund and the claims.
fn expect_corrected(id: Int, from: Str, to: Str) {
  (fund, claims) = (read_all("/fund"), read_all("/claims"))
  was = read_all("/claims/{id}")
  expect was.contains("\"dwelling\":\"{from}\"")

  reply = correct(id, to)
  expect reply.status() == 200 and reply.body == was.replace("\"{from}\"", "\"{to}\"")
  expect read_all("/fund") == fund and read_all("/claims") == claims.replace(was, reply.body)
}

test "a reopened claim is corrected, and so is a later one that's reserved while it waits" {
  with_server(() => {
    play_to_first_run()
    expect_corrected(3, "H2", "H20")
    expect refusal_in(client("ann").post("/claims/4/dwelling", `{"dwelling":"H2"}`))
      == "403 forbidden"
    expect_corrected(4, "H3", "H2")
    expect_corrected(4, "H2", "H2")
    expect refusal_in(correct(2, "H9")) == "409 wrong_state"

    kill()
    start([])
    expect [3, 4].map(id => status_of(id)) == ["waiting 1", "reserved"]
    expect totals_at("H20") == [0, 31_000, 469_000]
    expect totals_at("H2") == [0, 46_500, 453_500] and totals_at("H3") == [0, 0, 500_000]
  })
}

test "the element and any later payout go with the claim, however often it's corrected" {
  with_server(() => {
    _ = deposit("d1", 110_000)
    _ = submit_roof("ann", "H2", 100)
    for (from, to) in [("H2", "H20"), ("H20", "H2"), ("H2", "H3"), ("H3", "H20")] {
      expect_corrected(1, from, to)
    }

    expect refusal_in(submit_roof("bob", "H20", 1)) == "409 duplicate_claim"
    expect submit_roof("bob", "H2", 10_000).int_at("amount") == 500_000

    expect inspect("inspector1", 1, 10, 100, 600).text_at("dwelling") == "H20"
    expect totals_at("H20") == [11_000, 0, 489_000] and totals_at("H2") == [0, 500_000, 0]
    expect client("ann").get("/claims?due=true").text_at("claims.0.dwelling") == "H20"
  })
}

test "an amount that was cut stays cut, and a full dwelling's own claim may be sent again" {
  with_server(() => {
    _ = submit_roof("bob", "H2", 100)
    expect submit("ann", "H2", "wall", 200, 50, 550).int_at("amount") == 390_000
    expect_corrected(2, "H2", "H2")
    expect totals_at("H2") == [0, 500_000, 0]

    expect_corrected(2, "H2", "H20")
    expect totals_at("H20") == [0, 390_000, 110_000] and totals_at("H2") == [0, 110_000, 390_000]
  })
}

test "the right dwelling needs room for the whole amount, counting what it's paid and holds" {
  with_server(() => {
    _ = deposit("d1", 1_000_000)
    pay_roof("bob", "H20", 69)
    _ = submit("bob", "H20", "floor", 22, 0, 500)
    expect totals_at("H20") == [75_900, 34_100, 390_000]

    // These come to 390,000 and 390,014.
    (area, gain, fits) = each((250, 325, true), (193, 421, false))
    wall = submit("ann", "H2", "wall", area, 0, gain)
    if fits {
      expect_corrected(3, "H2", "H20")
      expect totals_at("H20") == [75_900, 424_100, 0]
    } else {
      expect refusal_in(correct(3, "H20")) == "409 dwelling_cap"
      expect read_all("/claims/3") == wall.body and totals_at("H2") == [0, 390_014, 109_986]
    }
  })
}

// Leaves a roof on each of these dwellings, in this order, with the status that it's named after.
fn make_every_status() {
  _ = deposit("d1", 2200)
  pay_roof("bob", "PAID", 1)
  _ = submit_roof("bob", "FAILED", 1)
  fail_inspection(2)
  _ = submit_roof("bob", "CANCELLED", 1)
  _ = cancel("bob", 3)
  _ = submit_roof("bob", "RESERVED", 1)
  _ = submit_roof("bob", "WAITING", 1)
  expect [1, 2, 3, 4, 5].map(id => status_of(id))
    == ["paid", "failed", "cancelled", "reserved", "waiting 1"]
}

test "an open or paid claim for the element refuses a correction, before a lack of room does" {
  with_server(() => {
    make_every_status()
    _ = submit_roof("ann", "H2", each(1, 10_000))
    for taken in ["PAID", "RESERVED", "WAITING"] {
      expect refusal_in(correct(6, taken)) == "409 duplicate_claim"
    }

    expect_corrected(6, "H2", "CANCELLED")
    expect_corrected(6, "CANCELLED", "FAILED")
    expect refusal_in(reopen(2)) == "409 duplicate_claim"
  })
}

test "a claim that isn't open can't be corrected, whichever reference is sent" {
  with_server(() => {
    make_every_status()
    if each(false, true) { expect send_payment("r1", 1100).status() == 201 }
    for id in 1..=3 {
      for ref in ["H9", "PAID", "FAILED", "CANCELLED", "RESERVED"] {
        expect refusal_in(correct(id, ref)) == "409 wrong_state"
      }
    }
  })
}

test "a contractor's limit on open claims doesn't stop a correction" {
  with_server(() => {
    for n in 1..=200 { expect submit_roof("ann", "A{n}", 1).status() == 201 }
    expect correct(200, "H20").int_at("position") == 200
  })
}

test "the caller, the body and the id are checked in that order, and before the status" {
  with_server(() => {
    _ = submit_roof("ann", "H1", 1)
    _ = cancel("ann", 1)
    (office, long) = (client("office"), "x".repeat(4097))
    for id in ["1", "0", "01", "2", "x", "%ff"] {
      path = "/claims/{id}/dwelling"
      expect refusal_in(client("ann").post(path, long)) == "403 forbidden"
      expect refusal_in(office.post(path, long)) == "413 too_large"
      expect refusal_in(office.post(path, "")) == "400 bad_json"
      expect refusal_in(office.post(path, "\{}")) == "400 missing_field"
      for sent in ["null", "20", `""`, `"h20"`, `"H 20"`, "\"{"H".repeat(33)}\""] {
        expect refusal_in(office.post(path, `{"dwelling":` + sent + "}")) == "400 invalid_field"
      }

      expect refusal_in(office.post(path, `{"dwelling":"H20"}`))
        == if id == "1" { "409 wrong_state" } else { "404 not_found" }
    }
  })
}

test "a correction takes the longest reference, and ignores a claim's other fields" {
  with_server(() => {
    (was, longest) = (submit_roof("ann", "H1", 1), "Z-9".repeat(10) + "00")
    body = `{"dwelling":"H2","element":"wall","area":7,"amount":1,"dwelling":"` + longest + `"}`
    expect client("office").post("/claims/1/dwelling", body).body == was.body.replace("H1", longest)
  })
}
