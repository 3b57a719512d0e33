// Who is signed in, and what everyone else is told.
import server/scenarios { Reply, TestClient, anonymous }
import ./clients { client, refusal_in, token_of, with_server, with_tokens }

with scenarios

fn deposit_with(token: Str) -> Reply {
  caller = anonymous().with_header("authorization", "Bearer {token}")
  caller.post("/deposits", `{"ref":"a","amount":7}`)
}

test "a token that's too short gets 401, even if TOKENS lists it" {
  with_tokens("office:x", () => { expect refusal_in(deposit_with("x")) == "401 unauthorized" })
}

test "a contractor whose name begins with `office:` can't sign in as the office" {
  with_tokens("office:north:0123456789abcdef", () => {
    expect refusal_in(deposit_with("north:0123456789abcdef")) == "401 unauthorized"
  })
}

// SPEC.md's characters for a token, and the others that an entry of TOKENS can have.
const allowed = "abcdefghijklmnopqrstuvwxyzABCDEFGHIJKLMNOPQRSTUVWXYZ0123456789-"
const others = "!#$%&'()*+./:;<=>?@[\\]^_`\{|}~é"

test "a listed token signs in just if it's 16 or more letters, digits and hyphens" {
  var cases = List<(Text, Bool)>()  // a token, and whether it signs in
  for size in 1..=70 { cases.push(("s".repeat(size), size >= 16)) }
  for (chars, signs_in) in [(allowed, true), (others, false)] {
    for char in chars.chars {
      for token in ["{char}0123456789abcdef", "01234567{char}89abcdef", "0123456789abcdef{char}"] {
        cases.push((token, signs_in))
      }
    }
  }

  with_tokens(cases.map(((token, _)) => "ann:{token}").join(","), () => {
    for (token, signs_in) in cases {
      reply = anonymous().with_header("authorization", "Bearer {token}").get("/fund")
      expect (token, reply.status()) == (token, if signs_in { 200 } else { 401 })
    }
  })
}

test "a caller behind a proxy gets 401 for a wrong token, however often it's tried" {
  with_server(() => {
    stranger = anonymous().with_header("x-forwarded-for", "8.8.8.8")
    for guess in 0..70 {
      reply = stranger.with_header("authorization", "Bearer {guess}").get("/fund")
      expect refusal_in(reply) == "401 unauthorized"
    }
  })
}

test "a caller who uses a host's name and port gets the spec's 401 and 404" {
  with_server(() => {
    host = "rebates.example.org:8443"
    expect refusal_in(anonymous().with_header("host", host).get("/fund")) == "401 unauthorized"
    expect refusal_in(client("ann").with_header("host", host).get("/nowhere")) == "404 not_found"
  })
}

// Every route, an unknown path and a wrong method, and the status that each role gets for it if
// there's no body and no claim.
table Probe    | method: Str | path: Str              | office: u16 | contractor: u16 | inspector: u16 {
  deposit      | "POST"      | "/deposits"            | 400         | 403             | 403
  fund         | "GET"       | "/fund"                | 200         | 200             | 200
  submit       | "POST"      | "/claims"              | 403         | 400             | 403
  list         | "GET"       | "/claims"              | 200         | 200             | 200
  show         | "GET"       | "/claims/1"            | 404         | 404             | 404
  cancel       | "POST"      | "/claims/1/cancel"     | 404         | 404             | 403
  inspect      | "POST"      | "/claims/1/inspection" | 403         | 403             | 400
  reopen       | "POST"      | "/claims/1/reopen"     | 404         | 403             | 403
  correct      | "POST"      | "/claims/1/dwelling"   | 400         | 403             | 403
  dwelling     | "GET"       | "/dwellings/H1"        | 200         | 200             | 200
  send_payment | "POST"      | "/payments"            | 400         | 403             | 403
  show_payment | "GET"       | "/payments/r1"         | 404         | 404             | 404
  no_path      | "GET"       | "/nowhere"             | 404         | 404             | 404
  wrong_method | "PUT"       | "/fund"                | 405         | 405             | 405
}

fn expect_spec_statuses(headers: List<(Text, Text)>) {
  for probe in Probe.all {
    cases: List<(Text?, u16)> = [
      (none, 401),
      ("short", 401),
      (token_of("nobody"), 401),
      (token_of("office"), probe.office),
      (token_of("ann"), probe.contractor),
      (token_of("inspector1"), probe.inspector),
    ]

    for (token, status) in cases {
      var caller = TestClient { headers }
      if token is some(sent) {
        caller = caller.with_header("authorization", "Bearer {sent}")
      }

      expect caller.call(probe.method, probe.path, "").status() == status
    }
  }
}

test "each route answers by the caller's token, whatever way the call came" {
  with_server(() => {
    // An Origin together with a cookie has a rule of its own in NOTES.md.
    (name, value) = each(
      ("accept", "*/*"),
      ("x-forwarded-for", "8.8.8.8"),
      ("x-forwarded-for", "2001:4860::1, 10.0.0.1"),
      ("forwarded", "for=8.8.8.8"),
      ("origin", "https://example.com"),
      ("sec-fetch-site", "cross-site"),
      ("cookie", "a=b"),
    )

    for host in ["127.0.0.1", "localhost", "[::1]", "rebates.example.org"] {
      for port in ["", ":8443"] { expect_spec_statuses([("host", host + port), (name, value)]) }
    }
  })
}
