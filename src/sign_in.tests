// Who is signed in, and what everyone else is told.
import server/scenarios { Reply, anonymous }
import ./clients { refusal_in, with_tokens }

with scenarios

fn deposit_with(token: Str) -> Reply {
  caller = anonymous().with_header("authorization", "Bearer {token}")
  caller.post("/deposits", `{"ref":"a","amount":7}`)
}

test "a token that's too short gets 401, even if TOKENS lists it" {
  with_tokens("office:x", () => { expect refusal_in(deposit_with("x")) == "401 unauthorized" })
}

test "a contractor whose name begins with `office:` can't sign in as the office" {
  with_tokens("office:north:0123456789abcdef", () => {
    expect refusal_in(deposit_with("north:0123456789abcdef")) == "401 unauthorized"
  })
}
