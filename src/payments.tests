// R13.
import server/scenarios { kill, start }
import ./clients {
  cancel, client, deposit, fund, inspect, pay_roof, refusal_in, send_payment, status_of,
  submit_roof, token_of, with_server, with_tokens,
}

with scenarios

fn payment_of(id: Int) -> Text { client("office").get("/claims/{id}").json_at("payment") }

test "a run takes just the due claims, and changes no status and no other total" {
  with_server(() => {
    _ = deposit("d1", 8800)
    pay_roof("bob", "H1", 1)
    pay_roof("ann", "H2", 2)
    pay_roof("bob", "H3", 4)
    for n in 4..=7 { _ = submit_roof("cy", "H{n}", 1) }
    _ = inspect("inspector1", 4, 1, 100, 599)
    _ = cancel("cy", 5)
    before = client("ann").get("/fund").body
    expect fund("due") == 7700 and payment_of(1) == "null"

    run = send_payment("r1", 7700)
    expect run.status() == 201
    expect run.body
      == `{"ref":"r1","total":7700,"lines":[{"contractor":"ann","count":1,"total":2200},`
        + `{"contractor":"bob","count":2,"total":5500}]}`
    expect client("ann").get("/fund").body == before.replace(`"due":7700`, `"due":0`)
    expect client("ann").get("/dwellings/H2").int_at("paid") == 2200
    for id in 1..=3 { expect status_of(id) == "paid" and payment_of(id) == `"r1"` }
    for id in 4..=7 { expect payment_of(id) == "null" }
    expect [4, 5, 6, 7].map(id => status_of(id)) == ["failed", "cancelled", "reserved", "waiting 1"]
  })
}

test "a new run's total has to be just what's due, and a refusal doesn't use up its ref" {
  with_server(() => {
    expect refusal_in(send_payment("r1", 1100)) == "409 total_mismatch"
    _ = deposit("r1", 1100)
    pay_roof("ann", "H1", 1)
    for total in [1, 1099, 1101, 10_000_000_000_000] {
      expect refusal_in(send_payment("r1", total)) == "409 total_mismatch"
    }

    expect send_payment("r1", 1100).status() == 201
    expect refusal_in(send_payment("r2", 1100)) == "409 total_mismatch"
  })
}

test "a repeated run takes nothing, even after a restart and with the same sum due again" {
  with_server(() => {
    _ = deposit("d1", 10_000)
    pay_roof("ann", "H1", 1)
    first = send_payment("r1", 1100)
    pay_roof("bob", "H2", 1)
    kill()
    start([])

    again = send_payment("r1", 1100)
    expect again.status() == 200 and again.body == first.body
    expect fund("due") == 1100 and payment_of(2) == "null"

    pay_roof("bob", "H3", 1)
    expect refusal_in(send_payment("r1", 2200)) == "409 ref_conflict"
    expect send_payment("R1", 2200).status() == 201 and payment_of(1) == `"r1"`
    expect deposit("r1", 5).status() == 201
  })
}

test "a run's lines are in byte order of name, and leave out a run whose ref begins the same" {
  names = ["Zed", "a", "a b", "a-b", "a10", "a9", "ab", "zed", "émile"]
  tokens = List.filled_by(names.size, n => "{names[n]}:{token_of("c{n}")}")
    + ["office", "inspector1"].map(name => "{name}:{token_of(name)}")
  with_tokens(tokens.join(","), () => {
    _ = deposit("d1", 20_000)
    pay_roof("c0", "FIRST", 1)
    _ = send_payment("r10", 1100)
    for n in reverse 0..names.size { pay_roof("c{n}", "H{n}", 1) }

    run = send_payment("r1", 9900)
    expect run.int_at("lines.size") == names.size
    for n, name in names { expect run.text_at("lines.{n}.contractor") == name }
  })
}

test "a run needs a well-formed ref and a total that's in range" {
  with_server(() => {
    office = client("office")
    expect refusal_in(office.post("/payments", "")) == "400 bad_json"
    expect refusal_in(office.post("/payments", `{"ref":"","amount":1}`)) == "400 missing_field"
    expect refusal_in(office.post("/payments", `{"ref":"r","total":1.0}`)) == "400 invalid_field"
    for ref in ["", "a".repeat(41), "a_b", "é"] {
      expect refusal_in(send_payment(ref, 1)) == "400 invalid_field"
    }

    for total in [-1, 0, 10_000_000_000_001] {
      expect refusal_in(send_payment("r1", total)) == "400 invalid_field"
    }

    expect refusal_in(office.get("/payments")) == "405 method_not_allowed"
  })
}

test "a contractor sees only its own line of a run, and others see it all" {
  with_server(() => {
    _ = deposit("d1", 10_000)
    pay_roof("ann", "H1", 1)
    pay_roof("bob", "H2", 2)
    run = send_payment("r1", 3300)
    pay_roof("cy", "H3", 1)

    for name in ["office", "inspector1"] {
      expect client(name).get("/payments/r1").body == run.body
    }

    expect client("bob").get("/payments/r1").body
      == `{"ref":"r1","total":2200,"lines":[{"contractor":"bob","count":1,"total":2200}]}`
    expect refusal_in(client("cy").get("/payments/r1")) == "404 not_found"
    viewer = client(each("office", "ann"))
    for ref in ["r", "R1", "r10", "d1"] {
      expect refusal_in(viewer.get("/payments/{ref}")) == "404 not_found"
    }
  })
}

test "a ref in a path has to be well formed" {
  with_server(() => {
    for ref in ["a_b", "a".repeat(41), "r%201", "r%2F1", "%ff", "%00", "%", ".", ".."] {
      expect refusal_in(client("ann").get("/payments/{ref}")) == "400 invalid_field"
    }

    for path in ["/payments/", "/payments/r1/"] {
      expect refusal_in(client("ann").get(path)) == "404 not_found"
    }
  })
}
