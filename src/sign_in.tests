// Who is signed in, and what everyone else is told.
import server/scenarios { Reply, anonymous }
import ./clients { client, refusal_in, with_server, with_tokens }

with scenarios

fn deposit_with(token: Str) -> Reply {
  caller = anonymous().with_header("authorization", "Bearer {token}")
  caller.post("/deposits", `{"ref":"a","amount":7}`)
}

test "a token that's too short gets 401, even if TOKENS lists it" {
  with_tokens("office:x", () => { expect refusal_in(deposit_with("x")) == "401 unauthorized" })
}

test "a contractor whose name begins with `office:` can't sign in as the office" {
  with_tokens("office:north:0123456789abcdef", () => {
    expect refusal_in(deposit_with("north:0123456789abcdef")) == "401 unauthorized"
  })
}

// SPEC.md's characters for a token, and the others that an entry of TOKENS can have.
const allowed = "abcdefghijklmnopqrstuvwxyzABCDEFGHIJKLMNOPQRSTUVWXYZ0123456789-"
const others = "!#$%&'()*+./:;<=>?@[\\]^_`\{|}~é"

test "a listed token signs in just if it's 16 or more letters, digits and hyphens" {
  var cases = List<(Text, Bool)>()  // a token, and whether it signs in
  for size in 1..=70 { cases.push(("s".repeat(size), size >= 16)) }
  for (chars, signs_in) in [(allowed, true), (others, false)] {
    for char in chars.chars {
      for token in ["{char}0123456789abcdef", "01234567{char}89abcdef", "0123456789abcdef{char}"] {
        cases.push((token, signs_in))
      }
    }
  }

  with_tokens(cases.map(((token, _)) => "ann:{token}").join(","), () => {
    for (token, signs_in) in cases {
      reply = anonymous().with_header("authorization", "Bearer {token}").get("/fund")
      expect (token, reply.status()) == (token, if signs_in { 200 } else { 401 })
    }
  })
}

test "a caller behind a proxy gets 401 for a wrong token, however often it's tried" {
  with_server(() => {
    stranger = anonymous().with_header("x-forwarded-for", "8.8.8.8")
    for guess in 0..70 {
      reply = stranger.with_header("authorization", "Bearer {guess}").get("/fund")
      expect refusal_in(reply) == "401 unauthorized"
    }
  })
}

test "a caller who uses a host's name and port gets the spec's 401 and 404" {
  with_server(() => {
    host = "rebates.example.org:8443"
    expect refusal_in(anonymous().with_header("host", host).get("/fund")) == "401 unauthorized"
    expect refusal_in(client("ann").with_header("host", host).get("/nowhere")) == "404 not_found"
  })
}
