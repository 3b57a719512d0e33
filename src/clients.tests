// What the scenario tests share: the callers, the calls that they make, and ways to read a reply.
import json
import server/scenarios { Reply, TestClient, as_user }
import ./main

const names: List<Text> = ["office", "ann", "bob", "inspector1", "inspector2"]

pub fn token_of(name: Str) -> Text { "{name}-0123456789abcdef" }

pub fn with_server(scene: fn()) {
  tokens = names.map(name => "{name}:{token_of(name)}").join(",")
  scenarios.run(main.main, settings: ["TOKENS={tokens}"], scene)
}

pub fn client(name: Str) -> TestClient {
  as_user(name).with_header("authorization", "Bearer {token_of(name)}")
}

pub fn deposit(ref: Str, amount: Int) -> Reply {
  client("office").post("/deposits", json.object().put("ref", ref).put("amount", amount).finish())
}

// Returns a reply's status and error, as in "404 not_found".
pub fn refusal_in(reply: Reply) -> Text {
  word = reply.text_at("error")
  expect reply.body == json.object().put("error", word).finish()
  expect reply.header("content-type").starts_with("application/json")
  "{reply.status()} {word}"
}
