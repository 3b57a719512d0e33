// R11: a contractor learns of others' claims only through the totals, the positions, the ids and
// R4's refusals. Each scene is played in two worlds that agree on those, and differ in the rest.
import server/scenarios { Reply }
import server/two_worlds
import ./clients {
  cancel, client, deposit, inspect, pay_roof, send_payment, submit, submit_roof, with_server,
}

with scenarios

// Ann's claim 2 lies between two of Bob's. It's reserved if the fund is large, and otherwise it
// waits with Bob's claim 3 behind it. Bob then tries all that he can on it, and on its dwelling.
fn expect_hidden(cents: Int, first: concurrent fn() -> Reply, second: concurrent fn() -> Reply) {
  two_worlds.run(with_server, worlds => {
    _ = deposit("d1", cents)
    _ = submit_roof("bob", "H1", 1)
    _ = worlds.secretly_either(owner: client("office"), outsiders: [client("bob")], first, second)
    expect submit_roof("bob", "H3", 1).int_at("id") == 3

    _ = cancel("bob", 2)
    _ = submit_roof("bob", "H2", 1)
    _ = submit("bob", "H2", "wall", 10_000, 0, 500)
    _ = client("bob").post("/payments", `{"ref":"r1","total":2200}`)
    _ = client("bob").get("/payments/r1")
    _ = client("bob").post("/claims/2/reopen", "")
    for id in 1..=2 {
      _ = client("bob").post("/claims/{id}/dwelling", `{"dwelling":"H2"}`)
    }

    worlds.also_get(["/claims/2", "/dwellings/H2", "/claims?limit=1", "/claims?after=1&limit=1"])
    worlds.also_get(["waiting", "reserved", "paid", "failed", "cancelled"].map(status => {
      "/claims?status={status}&limit=1"
    }))
  })
}

const large_fund = 2_000_000

test "Bob can't tell whose an open claim is" {
  expect_hidden(
    each(1100, large_fund),
    () => submit_roof("ann", "H2", 2),
    () => submit_roof("cy", "H2", 2),
  )
}

test "Bob can't tell an open claim's figures, or its quote if that's over its amount" {
  expect_hidden(
    each(1100, large_fund),
    () => submit("ann", "H2", "roof", 500, 100, 600),
    () => submit("ann", "H2", "roof", 9000, 650, 900),
  )
}

test "Bob can't tell who inspected a paid claim, or what they measured" {
  expect_hidden(
    large_fund,
    () => {
      _ = submit_roof("ann", "H2", 2)
      inspect("inspector1", 2, 2, 100, 600)
    },
    () => {
      _ = submit_roof("ann", "H2", 7)
      inspect("inspector2", 2, 4, 450, 700)
    },
  )
}

test "Bob can't tell a failed claim from a cancelled one, or anything else about either" {
  expect_hidden(
    large_fund,
    () => {
      _ = submit_roof("ann", "H2", 2)
      inspect("inspector1", 2, 2, 100, 599)
    },
    () => {
      _ = submit("cy", "H9", "floor", 40, 50, 300)
      cancel("cy", 2)
    },
  )
}

test "Bob can't tell whose claims a run took besides his own, or that there's a run without him" {
  two_worlds.run(with_server, worlds => {
    _ = deposit("d1", large_fund)
    pay_roof("bob", "H1", 1)
    _ = worlds.secretly_either(
      owner: client("office"),
      outsiders: [client("bob")],
      () => {
        pay_roof("ann", "H2", 2)
        _ = send_payment("r1", 3300)
        pay_roof("ann", "H3", 1)
        send_payment("r2", 1100)
      },
      () => {
        pay_roof("cy", "H2", 2)
        pay_roof("ann", "H3", 1)
        send_payment("r1", 4400)
      },
    )

    _ = cancel("bob", 2)
    _ = client("bob").post("/claims/2/reopen", "")
    _ = client("bob").post("/claims/2/dwelling", `{"dwelling":"H3"}`)
    _ = client("bob").post("/payments", `{"ref":"r2","total":1100}`)
    worlds.also_get(["/payments/r1", "/payments/r2"])
    worlds.also_get(
      ["payment=r1&limit=1", "payment=r2", "due=true"].map(query => "/claims?{query}")
    )
  })
}
