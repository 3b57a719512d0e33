// Making a claim, and reading it and its dwelling.
import tasks
import server/scenarios
import ./clients {
  cancel, client, deposit, fund, inspect, refusal_in, status_of, submit, submit_roof, with_server,
}

with scenarios

test "a claim is cut to its dwelling's room, and waits if there's no money" {
  with_server(() => {
    expect client("bob").get("/dwellings/H1").int_at("room") == 500_000
    expect submit_roof("bob", "H1", 100).int_at("position") == 1

    wall = submit("ann", "H1", "wall", 200, 50, 550)
    expect wall.status() == 201 and wall.int_at("id") == 2 and wall.text_at("contractor") == "ann"
    expect wall.int_at("quote") == 480_000 and wall.int_at("amount") == 390_000
    expect wall.text_at("status") == "waiting" and wall.int_at("position") == 2
    expect client("ann").get("/claims/2").body == wall.body
    expect client("ann").get("/fund").int_at("waiting_count") == 2
    expect client("ann").get("/dwellings/H1").body
      == `{"dwelling":"H1","cap":500000,"paid":0,"held":500000,"room":0}`
  })
}

test "a claim is refused for the first reason in R4, and uses up no id" {
  with_server(() => {
    expect submit_roof("ann", "FULL", 10_000).int_at("amount") == 500_000
    for n in 1..200 { expect submit_roof("ann", "H{n}", 1).status() == 201 }

    expect refusal_in(submit("ann", "FULL", "roof", 1, 0, 599)) == "422 not_eligible"
    expect refusal_in(submit_roof("ann", "FULL", 1)) == "409 duplicate_claim"
    expect refusal_in(submit_roof("bob", "FULL", 1)) == "409 duplicate_claim"
    expect refusal_in(submit("ann", "FULL", "wall", 1, 0, 500)) == "409 dwelling_cap"
    expect refusal_in(submit_roof("ann", "H200", 1)) == "409 limit_reached"
    expect submit_roof("bob", "H200", 1).int_at("id") == 201
  })
}

// Expects that Ann may make one more claim, which gets this id, and then no other.
fn expect_one_place(id: Int) {
  expect submit_roof("ann", "H{id}", 1).int_at("id") == id
  expect refusal_in(submit_roof("ann", "OVER", 1)) == "409 limit_reached"
}

test "reserved and waiting claims count toward the 200, and closing one frees its place" {
  with_server(() => {
    _ = deposit("d1", 1100 * 120)
    for n in 1..200 { expect submit_roof("ann", "H{n}", 1).status() == 201 }
    expect_one_place(200)
    expect status_of(120) == "reserved" and fund("waiting_count") == 80

    // Promotion frees no place, since the claims stay open.
    _ = deposit("d2", 1100 * 80)
    expect fund("waiting_count") == 0
    expect refusal_in(submit_roof("ann", "OVER", 1)) == "409 limit_reached"

    expect inspect("inspector1", 1, 1, 100, 600).text_at("status") == "paid"
    expect_one_place(201)
    expect inspect("inspector2", 2, 1, 100, 599).text_at("status") == "failed"
    expect_one_place(202)
    expect status_of(3) == "reserved" and cancel("office", 3).status() == 200
    expect_one_place(203)
    expect status_of(203) == "waiting 1" and cancel("ann", 203).status() == 200
    expect_one_place(204)

    // Nor does closing another contractor's claim.
    expect submit_roof("bob", "B", 1).int_at("id") == 205 and cancel("bob", 205).status() == 200
    expect refusal_in(submit_roof("ann", "OVER", 1)) == "409 limit_reached"
  })
}

test "claims that race for a contractor's last place don't both get it" {
  with_server(() => {
    _ = deposit("d1", 1100 * 100)
    for n in 1..200 { _ = submit_roof("ann", "H{n}", 1) }
    replies = tasks.map_index(3, n => submit_roof("ann", "LAST{n}", 1))
    expect replies.map(reply => Int(reply.status())).sorted() == [201, 409, 409]
  })
}

test "only a contractor claims, with fields that are in range" {
  with_server(() => {
    for name in ["office", "inspector1"] {
      expect refusal_in(submit_roof(name, "H1", 1)) == "403 forbidden"
    }

    invalid = [
      submit_roof("ann", "", 1),
      submit_roof("ann", "h1", 1),
      submit_roof("ann", "H".repeat(33), 1),
      submit_roof("ann", "H1", 0),
      submit_roof("ann", "H1", 10_001),
      submit("ann", "H1", "Roof", 1, 0, 600),
      submit("ann", "H1", "roof", 1, -1, 600),
      submit("ann", "H1", "roof", 1, 0, 2001),
    ]

    for reply in invalid { expect refusal_in(reply) == "400 invalid_field" }
    expect submit("ann", "AZ-9".repeat(8), "roof", 10_000, 0, 2000).status() == 201
  })
}

test "a contractor can't read another's claim, and an id has one spelling" {
  with_server(() => {
    _ = submit_roof("ann", "H1", 1)
    for name in ["ann", "office", "inspector1"] {
      expect client(name).get("/claims/1").status() == 200
    }

    expect refusal_in(client("bob").get("/claims/1")) == "404 not_found"
    for id in ["", "0", "2", "01", "+1", "-1", "1.0", "1/", "x", "%ff", "..", "9".repeat(30)] {
      expect refusal_in(client("ann").get("/claims/{id}")) == "404 not_found"
    }
  })
}

test "a dwelling in a path has to be well formed" {
  with_server(() => {
    for ref in ["h1", "H".repeat(33), "H%201", "H%2F1", "H;1", "%ff", "%00", "%", ".", ".."] {
      expect refusal_in(client("ann").get("/dwellings/{ref}")) == "400 invalid_field"
    }

    for path in ["/dwellings", "/dwellings/", "/dwellings/H1/"] {
      expect refusal_in(client("ann").get(path)) == "404 not_found"
    }
  })
}
