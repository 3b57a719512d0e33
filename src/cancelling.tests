import server/scenarios
import ./clients {
  cancel, client, deposit, fund, refusal_in, status_of, submit, submit_roof, with_server,
}

with scenarios

test "cancelling a reserved claim passes its money to the waiting list" {
  with_server(() => {
    _ = deposit("d1", 3300)
    for n, area in [3, 1, 1, 2] { _ = submit_roof("ann", "H{n}", area) }

    expect cancel(each("ann", "office"), 1).text_at("status") == "cancelled"
    expect [2, 3, 4].map(id => status_of(id)) == ["reserved", "reserved", "waiting 1"]
    expect fund("available") == 1100
    expect refusal_in(cancel("ann", 1)) == "409 wrong_state"
  })
}

test "cancelling the first waiting claim frees no money, but lets the next one through" {
  with_server(() => {
    _ = deposit("d1", 1100)
    for n, area in [2, 1, 1] { _ = submit_roof("ann", "H{n}", area) }

    expect cancel("ann", 1).json_at("position") == "null"
    expect status_of(2) == "reserved" and status_of(3) == "waiting 1" and fund("available") == 0
  })
}

test "cancelling frees the element and the room, but no other claim's amount grows" {
  with_server(() => {
    _ = submit_roof("ann", "H1", 100)
    _ = submit("ann", "H1", "wall", 200, 50, 550)
    _ = cancel("ann", 1)
    expect client("ann").get("/claims/2").int_at("amount") == 390_000
    expect submit_roof("bob", "H1", 200).int_at("amount") == 110_000
  })
}

test "only its contractor or the office cancels a claim" {
  with_server(() => {
    _ = submit_roof("ann", "H1", 1)
    expect refusal_in(cancel("inspector1", 1)) == "403 forbidden"
    expect refusal_in(cancel("bob", 1)) == "404 not_found"
    expect refusal_in(cancel("office", 2)) == "404 not_found"
    expect status_of(1) == "waiting 1"

    _ = cancel("ann", 1)
    expect refusal_in(cancel("bob", 1)) == "404 not_found"
  })
}

test "a cancel's body is ignored, unless it's over the limit" {
  with_server(() => {
    _ = submit_roof("ann", "H1", 1)
    for id in ["1", "2", "%ff"] {
      reply = client("ann").post("/claims/{id}/cancel", "x".repeat(4097))
      expect refusal_in(reply) == "413 too_large"
    }

    expect refusal_in(client("ann").post("/claims/%ff/cancel", "")) == "404 not_found"
    expect client("ann").call_with_bytes("POST", "/claims/1/cancel", [0xff]).status() == 200
  })
}
