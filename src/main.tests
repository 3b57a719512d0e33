// What holds for every route: how a body is read, and the order of refusals.
import server/scenarios { anonymous }
import ./clients { client, deposit, refusal_in, token_of, with_server }

with scenarios

test "refusals come in the order of the spec's table" {
  with_server(() => {
    (office, long) = (client("office"), " ".repeat(4097))
    expect refusal_in(anonymous().put("/nowhere", long)) == "401 unauthorized"
    expect refusal_in(anonymous().put("/deposits", long)) == "401 unauthorized"
    expect refusal_in(client("ann").put("/nowhere", long)) == "404 not_found"
    expect refusal_in(client("ann").put("/deposits", long)) == "405 method_not_allowed"
    expect refusal_in(client("ann").post("/deposits", long)) == "403 forbidden"
    expect refusal_in(office.post("/deposits", long)) == "413 too_large"
    expect refusal_in(office.post("/deposits", long[1..])) == "400 bad_json"
    expect refusal_in(office.post("/deposits", `{"ref":null}`)) == "400 missing_field"
    expect refusal_in(office.post("/deposits", `{"ref":null,"amount":1}`)) == "400 invalid_field"
    expect office.get("/deposits").header("allow") == "POST"
    expect office.call("HEAD", "/fund", "").status() == 405
  })
}

test "a token that's malformed or unknown gets 401, however often it's tried" {
  with_server(() => {
    token = token_of("office")
    for sent in ["", "Bearer", token, "Basic {token}", "Bearer {token}x", "Bearer {token} x"] {
      reply = anonymous().with_header("authorization", sent).post("/deposits", "\{}")
      expect refusal_in(reply) == "401 unauthorized"
    }

    for guess in 0..70 {
      reply = anonymous().with_header("authorization", "Bearer {guess}").post("/deposits", "\{}")
      expect refusal_in(reply) == "401 unauthorized"
    }
  })
}

test "a path has to be exact" {
  with_server(() => {
    for path in ["/", "/deposits/", "//deposits", "/Deposits", "/x/../deposits", "/%ff"] {
      expect refusal_in(client("office").post(path, "\{}")) == "404 not_found"
      expect refusal_in(client("office").get(path)) == "404 not_found"
      expect refusal_in(anonymous().get(path)) == "401 unauthorized"
    }
  })
}

test "a body has to be a JSON object, and a number has to be written as an integer" {
  with_server(() => {
    office = client("office")
    for body in ["", "[]", "null", "7", `{"ref":"a","amount":1`, `{"ref":"a","amount":01}`] {
      expect refusal_in(office.post("/deposits", body)) == "400 bad_json"
    }

    not_utf8 = concat([`{"ref":"a","amount":1,"x":"`, [0xff], `"}`])
    expect refusal_in(office.call_with_bytes("POST", "/deposits", not_utf8)) == "400 bad_json"

    for amount in ["1.0", "1e2", `"1"`, "null", "true", "[1]", "9".repeat(30)] {
      reply = office.post("/deposits", `{"ref":"a","amount":` + amount + "}")
      expect refusal_in(reply) == "400 invalid_field"
    }
  })
}

test "the last of a repeated key counts, and unknown fields and the content type are ignored" {
  with_server(() => {
    deep = "[".repeat(2000) + "]".repeat(2000)
    body = `{"amount":null,"ref":"a","amount":7,"other":1.5,"deep":` + deep + "}"
    reply = client("office").post("/deposits", body.pad_end(4096), :form)
    expect reply.status() == 201 and reply.int_at("amount") == 7
  })
}

test "an idempotency key is ignored" {
  with_server(() => {
    office = client("office").with_header("idempotency-key", "k")
    expect office.post("/deposits", `{"ref":"a","amount":7}`).status() == 201
    expect office.post("/deposits", `{"ref":"a","amount":7}`).status() == 200
    expect office.post("/deposits", `{"ref":"b","amount":7}`).status() == 201
  })
}

test "a body that isn't needed is ignored, unless it's over the limit" {
  with_server(() => {
    expect client("ann").call("GET", "/fund", "x".repeat(4096)).status() == 200
    expect refusal_in(client("ann").call("GET", "/fund", "x".repeat(4097))) == "413 too_large"
  })
}

test "a call from another site's page needs a token and no cookie" {
  with_server(() => {
    body = `{"ref":"a","amount":7}`
    stranger = anonymous().with_header("origin", "http://example.com")
    expect refusal_in(stranger.post("/deposits", body, :text)) == "401 unauthorized"

    office = client("office").with_header("origin", "http://example.com")
    expect office.post("/deposits", body, :text).status() == 201

    // The server library takes this for a forged write, and doesn't sign its sender in (NOTES.md).
    with_cookie = office.with_header("cookie", "a=b")
    expect refusal_in(with_cookie.post("/deposits", body, :text)) == "401 unauthorized"
  })
}

test "a write with a cookie is also refused if `sec-fetch-site` alone says it's from another page" {
  with_server(() => {
    office = client("office").with_header("sec-fetch-site", each("same-site", "cross-site"))
    with_cookie = office.with_header("cookie", "a=b")
    expect refusal_in(office.post("/claims/1/cancel", "", :text)) == "404 not_found"
    expect refusal_in(with_cookie.post("/claims/1/cancel", "", :text)) == "401 unauthorized"
    expect refusal_in(with_cookie.post("/claims/1/cancel", "\{}", :json)) == "404 not_found"
  })
}

test "a head that the server library won't accept is refused before the token is looked at" {
  with_server(() => {
    cases: List<(Text, Text, Text)> = [
      ("bad name", "x", "400 bad_http"),
      ("expect", "foo", "417 bad_expect"),
      ("x", "x".repeat(100_000), "431 large_head"),
    ]

    for (name, value, refusal) in cases {
      expect refusal_in(anonymous().with_header(name, value).get("/fund")) == refusal
    }
  })
}
