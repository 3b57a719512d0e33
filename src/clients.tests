// What the scenario tests share: the callers, the calls that they make, and ways to read a reply.
import json
import server/scenarios { Reply, TestClient, as_user }
import ./main

const names: List<Text> = ["office", "ann", "bob", "cy", "inspector1", "inspector2"]

pub fn token_of(name: Str) -> Text { "{name}-0123456789abcdef" }

pub fn with_server(scene: fn()) {
  with_tokens(names.map(name => "{name}:{token_of(name)}").join(","), scene)
}

pub fn with_tokens(tokens: Str, scene: fn()) {
  scenarios.run(main.main, settings: ["TOKENS={tokens}"], scene)
}

pub fn client(name: Str) -> TestClient {
  as_user(name).with_header("authorization", "Bearer {token_of(name)}")
}

pub fn deposit(ref: Str, amount: Int) -> Reply {
  client("office").post("/deposits", json.object().put("ref", ref).put("amount", amount).finish())
}

pub fn submit(
  name: Str,
  dwelling: Str,
  element: Str,
  area: Int,
  r_before: Int,
  r_after: Int,
) -> Reply {
  body = json.object()
    .put("dwelling", dwelling)
    .put("element", element)
    .put("area", area)
    .put("r_before", r_before)
    .put("r_after", r_after)
  client(name).post("/claims", body.finish())
}

// Claims a roof whose quote is 1,100 for each square metre.
pub fn submit_roof(name: Str, dwelling: Str, area: Int) -> Reply {
  submit(name, dwelling, "roof", area, 100, 600)
}

pub fn cancel(name: Str, id: Int) -> Reply { client(name).post("/claims/{id}/cancel", "") }

fn voided_query(voided: Int?) -> Text { voided.map(count => "?voided={count}") else "" }

pub fn inspect(
  name: Str,
  id: Int,
  area: Int,
  r_before: Int,
  r_after: Int,
  voided: Int? = none,
) -> Reply {
  body = json.object().put("area", area).put("r_before", r_before).put("r_after", r_after)
  client(name).post("/claims/{id}/inspection{voided_query(voided)}", body.finish())
}

pub fn reopen(id: Int, voided: Int? = none) -> Reply {
  client("office").post("/claims/{id}/reopen{voided_query(voided)}", "")
}

pub fn correct(id: Int, dwelling: Str) -> Reply {
  client("office").post("/claims/{id}/dwelling", json.object().put("dwelling", dwelling).finish())
}

pub fn send_payment(ref: Str, total: Int) -> Reply {
  client("office").post("/payments", json.object().put("ref", ref).put("total", total).finish())
}

// Claims a roof and has it paid in full, which needs 1,100 in the fund for each square metre.
pub fn pay_roof(name: Str, dwelling: Str, area: Int) {
  id = submit_roof(name, dwelling, area).int_at("id")
  expect inspect("inspector1", id, area, 100, 600).int_at("payout") == 1100 * area
}

// Has a reserved claim inspected, with measurements that earn nothing.
pub fn fail_inspection(id: Int) {
  expect inspect("inspector2", id, 1, 0, 0).text_at("status") == "failed"
}

// Returns a claim's status, and its position if it has one, as in "waiting 2".
pub fn status_of(id: Int) -> Text {
  reply = client("office").get("/claims/{id}")
  status = reply.text_at("status")
  if reply.json_at("position") == "null" { status } else { "{status} {reply.int_at("position")}" }
}

pub fn fund(total: Str) -> Int { client("office").get("/fund").int_at(total) }

// Returns a dwelling's paid, held and room.
pub fn totals_at(ref: Str) -> List<Int> {
  reply = client("ann").get("/dwellings/{ref}")
  expect reply.text_at("dwelling") == ref and reply.int_at("cap") == 500_000
  ["paid", "held", "room"].map(total => reply.int_at(total))
}

// Returns a reply's status and error, as in "404 not_found".
pub fn refusal_in(reply: Reply) -> Text {
  word = reply.text_at("error")
  expect reply.body == json.object().put("error", word).finish()
  expect reply.header("content-type").starts_with("application/json")
  "{reply.status()} {word}"
}
