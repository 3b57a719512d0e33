// R11 and the roles, on every route that the server has, including any that's added later.
import json
import server/access_test { Customer }
import server/scenarios { as_user }
import ./clients { cancel, client, deposit, inspect, submit_roof, token_of, with_tokens }

with scenarios

fn with_customers(scene: fn()) {
  names = ["office", "inspector1", access_test.names[0], access_test.names[1]]
  with_tokens(names.map(name => "{name}:{token_of(name)}").join(","), scene)
}

// Leaves the contractor with claims that are reserved, sent, due and cancelled.
fn set_up_contractor(name: Str) -> Customer {
  expect deposit(name, 10_000).status() == 201
  ids = List.filled_by(4, n => submit_roof(name, "{name.upper_ascii()}-{n}", 1).int_at("id"))
  expect inspect("inspector1", ids[1], 1, 100, 600).status() == 200

  // The test tries an inspection as the office only if the set-up is done with that client by then.
  clerk = as_user("clerk").with_header("authorization", "Bearer {token_of("office")}")
  run = json.object().put("ref", "run-{ids[0]}").put("total", clerk.get("/fund").int_at("due"))
  expect clerk.post("/payments", run.finish()).status() == 201

  expect inspect("inspector1", ids[3], 1, 100, 600).status() == 200
  expect cancel(name, ids[2]).status() == 200

  Customer {
    people: [client(name)],
    staff: [client("office"), client("inspector1")],
    staff_only: [
      "POST /deposits",
      "POST /claims/:id/inspection",
      "POST /claims/:id/reopen",
      "POST /claims/:id/dwelling",
      "POST /payments",
    ],
    refused: [
      (client("office"), "POST /claims /claims/:id/inspection"),
      (client("inspector1"), "POST /* except /claims/:id/inspection"),
    ],
  }
}

test "each route keeps contractors apart, and each role to its own work" {
  set_time_limit(5m)

  // R11 has these count everyone's claims.
  access_test.run(with_customers, set_up_contractor, [
    :shared("GET /dwellings/:dwelling"),
    :shared_reply("GET /fund"),
  ])
}
