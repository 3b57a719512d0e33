// R14.
import server/scenarios
import ./clients {
  cancel, client, correct, deposit, fail_inspection, fund, inspect, pay_roof, refusal_in, reopen,
  send_payment, status_of, submit, submit_roof, totals_at, with_server,
}

with scenarios

test "a mistyped inspection is undone, and the claim is then paid what it earned" {
  with_server(() => {
    _ = deposit("d1", 110_000)
    _ = submit_roof("ann", "H1", 100)
    expect inspect("inspector1", 1, 10, 100, 600).int_at("payout") == 11_000

    expect reopen(1).text_at("status") == "reserved"
    expect ["paid", "due", "reserved", "available"].map(total => fund(total)) == [0, 0, 110_000, 0]
    expect totals_at("H1") == [0, 110_000, 390_000]

    paid = inspect("inspector2", 1, 100, 100, 600)
    expect paid.int_at("payout") == 110_000 and paid.int_at("voided.0.payout") == 11_000
    expect send_payment("r1", 110_000).int_at("lines.0.count") == 1
    expect client("ann").get("/claims/1").json_at("voided") == paid.json_at("voided")
  })
}

test "a reopened claim waits at its place by id, and takes nobody's reservation" {
  with_server(() => {
    _ = deposit("d1", 4400)
    for n, area in [2, 2, 3, 2] { _ = submit_roof("ann", "H{n}", area) }
    fail_inspection(1)
    fail_inspection(2)

    expect reopen(2).int_at("position") == 1 and reopen(1).int_at("position") == 1
    expect [2, 3, 4].map(id => status_of(id)) == ["waiting 2", "reserved", "waiting 3"]

    _ = deposit("d2", 1100)
    expect [1, 2, 4].map(id => status_of(id)) == ["reserved", "waiting 1", "waiting 2"]
    expect cancel("ann", 2).int_at("voided.size") == 1
    expect refusal_in(reopen(2)) == "409 wrong_state"
  })
}

test "a returned payout goes to an earlier claim that's waiting" {
  with_server(() => {
    _ = deposit("d1", 1100)
    _ = submit_roof("ann", "H1", 1)
    fail_inspection(1)
    pay_roof("bob", "H2", 1)

    expect reopen(1).text_at("status") == "waiting"
    expect reopen(2).int_at("position") == 1 and status_of(1) == "reserved"
  })
}

test "a paid claim keeps as much of its amount as fits, counting its own payout" {
  with_server(() => {
    _ = deposit("d1", 1_000_000)
    _ = submit_roof("ann", "H1", 100)
    _ = inspect("inspector1", 1, 10, 100, 600)

    // The roof's 110,000 leaves 390,000 for the wall. These come to 390,000 and 390,014.
    (area, gain, fits) = each((250, 325, true), (193, 421, false))
    wall = submit("bob", "H1", "wall", area, 0, gain)
    expect wall.int_at("amount") == if fits { 390_000 } else { 390_014 }
    expect reopen(1).int_at("amount") == if fits { 110_000 } else { 109_986 }
    expect totals_at("H1") == [0, 500_000, 0]
  })
}

test "a failed claim needs room for its whole amount" {
  with_server(() => {
    _ = deposit("d1", 1_000_000)
    _ = submit_roof("ann", "H1", 100)
    fail_inspection(1)

    expect submit("bob", "H1", "wall", 193, 0, 421).int_at("amount") == 390_014
    expect refusal_in(reopen(1)) == "409 dwelling_cap" and status_of(1) == "failed"

    _ = cancel("bob", 2)
    expect submit("bob", "H1", "wall", 250, 0, 325).int_at("amount") == 390_000
    expect reopen(1).int_at("amount") == 110_000 and totals_at("H1") == [0, 500_000, 0]
  })
}

// Ann's roof has an amount of 110,000, and is paid for 91 m² in place of 19. Bob's wall then takes
// the rest of the dwelling's room.
fn overpay_in_full_dwelling() {
  expect submit_roof("ann", "H1", 100).int_at("amount") == 110_000
  expect inspect("inspector1", 1, 91, 100, 600).int_at("payout") == 100_100
  expect submit("bob", "H1", "wall", 200, 50, 550).int_at("amount") == 399_900
}

test "an overpayment is put right after another claim has taken the dwelling's room" {
  with_server(() => {
    _ = deposit("d1", 500_000)
    overpay_in_full_dwelling()
    wall = client("bob").get("/claims/2").body

    reopened = reopen(1)
    expect reopened.status() == 200 and reopened.text_at("status") == "reserved"
    expect reopened.int_at("amount") == 100_100 and reopened.int_at("quote") == 110_000
    expect totals_at("H1") == [0, 500_000, 0] and fund("reserved") == 500_000

    expect inspect("inspector1", 1, 19, 100, 600).int_at("payout") == 20_900
    expect send_payment("r1", 20_900).status() == 201
    expect client("bob").get("/claims/2").body == wall
  })
}

test "a lowered amount is the most that's paid, even once room is freed, and can fall again" {
  with_server(() => {
    _ = deposit("d1", 500_000)
    overpay_in_full_dwelling()
    _ = reopen(1)
    _ = cancel("bob", 2)
    expect inspect("inspector1", 1, 100, 100, 600).int_at("payout") == 100_100
    expect reopen(1).int_at("amount") == 100_100
    expect correct(1, "H2").int_at("amount") == 100_100
    expect totals_at("H1") == [0, 0, 500_000] and totals_at("H2") == [0, 100_100, 399_900]

    // This is the smallest payout there is.
    expect inspect("inspector1", 1, 1, 599, 600).int_at("payout") == 2
    expect submit("bob", "H2", "wall", 10_000, 0, 500).int_at("amount") == 499_998
    expect reopen(1).int_at("amount") == 2
  })
}

test "a reopening that's refused lowers nothing" {
  with_server(() => {
    _ = deposit("d1", 500_000)
    overpay_in_full_dwelling()
    (paid, totals) = (client("ann").get("/claims/1").body, totals_at("H1"))

    for n in 1..=200 { _ = submit_roof("ann", "A{n}", 1) }
    expect refusal_in(reopen(1)) == "409 limit_reached"
    expect client("ann").get("/claims/1").body == paid

    _ = send_payment("r1", 100_100)
    expect refusal_in(reopen(1)) == "409 already_sent"
    expect client("ann").get("/claims/1").int_at("amount") == 110_000
    expect totals_at("H1") == totals
  })
}

test "a reopening is refused for the first reason in R14" {
  with_server(() => {
    _ = deposit("d1", 1_000_000)
    _ = submit_roof("ann", "H1", 1)
    expect refusal_in(reopen(1)) == "409 wrong_state"
    fail_inspection(1)

    // Bob takes the element and all of the room, and Ann uses up her places.
    _ = submit_roof("bob", "H1", 10_000)
    pay_roof("ann", "SENT", 1)
    _ = send_payment("r1", 1100)
    for n in 1..=200 { expect submit_roof("ann", "A{n}", 3).status() == 201 }
    expect status_of(203).starts_with("waiting") and refusal_in(reopen(203)) == "409 wrong_state"
    expect refusal_in(reopen(3)) == "409 already_sent"
    expect refusal_in(reopen(1)) == "409 duplicate_claim"

    _ = cancel("bob", 2)
    expect submit("bob", "H1", "wall", 10_000, 0, 500).int_at("id") == 204
    expect refusal_in(reopen(1)) == "409 dwelling_cap"
    _ = cancel("bob", 204)
    expect refusal_in(reopen(1)) == "409 limit_reached"

    // It then takes a place and its element, as any open claim does.
    _ = cancel("ann", 203)
    expect reopen(1).status() == 200
    expect refusal_in(submit_roof("ann", "OVER", 1)) == "409 limit_reached"
    expect refusal_in(submit_roof("bob", "H1", 1)) == "409 duplicate_claim"
  })
}

test "a failed claim isn't reopened while its element is paid under another" {
  with_server(() => {
    _ = deposit("d1", 10_000)
    _ = submit_roof("ann", "H1", 1)
    fail_inspection(1)
    pay_roof("bob", "H1", 1)
    expect refusal_in(reopen(1)) == "409 duplicate_claim"

    _ = reopen(2)
    fail_inspection(2)
    expect reopen(1).status() == 200 and refusal_in(reopen(2)) == "409 duplicate_claim"
  })
}

test "a claim is reopened five times at most, and keeps each undone inspection in order" {
  with_server(() => {
    _ = deposit("d1", 11_000)
    _ = submit_roof("ann", "H1", 10)
    for area in 1..=5 {
      _ = inspect("inspector1", 1, area, 100, 600)
      expect reopen(1).int_at("voided.size") == area
    }

    last = inspect("inspector1", 1, 6, 100, 600)
    for at in 0..5 { expect last.int_at("voided.{at}.payout") == 1100 * (at + 1) }
    expect refusal_in(reopen(1)) == "409 limit_reached"
    expect client("ann").get("/claims/1").body == last.body and fund("due") == 6600
  })
}

test "a reopening's body is ignored, unless it's over the limit" {
  with_server(() => {
    _ = deposit("d1", 1100)
    pay_roof("ann", "H1", 1)
    (office, long) = (client("office"), "x".repeat(4097))
    expect refusal_in(client("ann").post("/claims/1/reopen", long)) == "403 forbidden"
    for id in ["1", "2", "%ff"] {
      expect refusal_in(office.post("/claims/{id}/reopen", long)) == "413 too_large"
    }

    for id in ["0", "01", "2", "x", "%ff"] {
      expect refusal_in(office.post("/claims/{id}/reopen", "")) == "404 not_found"
    }

    expect office.call_with_bytes("POST", "/claims/1/reopen", [0xff]).status() == 200
  })
}
