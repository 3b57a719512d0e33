import server/scenarios
import ./clients { cancel, client, deposit, refusal_in, submit_roof, with_server }

with scenarios

// Returns a page's ids and its `next`, as in "1 2, next 2".
fn page(name: Str, query: Str) -> Text {
  reply = client(name).get("/claims?{query}")
  ids = List.filled_by(reply.int_at("claims.size"), at => reply.json_at("claims.{at}.id"))
  "{ids.join(" ")}, next {reply.json_at("next")}"
}

test "a list has the claims that the caller may see and that match" {
  with_server(() => {
    expect client("ann").get("/claims").body == `{"claims":[],"next":null}`

    _ = deposit("d1", 1100)
    for n, name in ["ann", "bob", "ann", "ann", "bob", "ann"] { _ = submit_roof(name, "H{n}", 1) }
    _ = cancel("ann", 3)

    expect page("office", "") == "1 2 3 4 5 6, next null"
    expect page("inspector1", "status=waiting&after=2&limit=2") == "4 5, next 5"
    expect page("ann", "") == "1 3 4 6, next null"
    expect page("ann", "limit=3") == "1 3 4, next 4"
    expect page("ann", "status=waiting&limit=2") == "4 6, next null"
    expect page("bob", "status=reserved") == ", next null"
    expect page("bob", "after=1000000000") == ", next null"

    // A position counts everyone's claims.
    expect client("bob").get("/claims").json_at("claims.1") == client("bob").get("/claims/5").body
    expect client("bob").get("/claims").int_at("claims.1.position") == 3
  })
}

test "a page has 50 claims unless it's given a limit" {
  with_server(() => {
    for n in 0..51 { _ = submit_roof("ann", "H{n}", 1) }
    expect client("ann").get("/claims").int_at("next") == 50
    expect client("ann").get("/claims?limit=200").int_at("claims.size") == 51
  })
}

test "only the last of each known parameter is judged" {
  with_server(() => {
    for n in 0..3 { _ = submit_roof("ann", "H{n}", 1) }
    expect page("ann", "limit=0&x=%ff&%zz&limit=01&after=x&after=%31&x") == "2, next 2"
    expect page("ann", "due=false&payment=&due=true&payment=r1") == ", next null"

    invalid = [
      "status=",
      "status=open",
      "status=Waiting",
      "payment=",
      "payment=a_b",
      "payment={"a".repeat(41)}",
      "payment=%ff",
      "due",
      "due=false",
      "due=TRUE",
      "due=1",
      "status=waiting&due=true&payment=",
      "after",
      "after=-1",
      "after=%2B1",
      "after=+1",
      "after=1000000001",
      "limit=0",
      "limit=201",
      "limit=1.0",
      "limit=%ff",
      "limit=1&limit=",
      "limit=1;after=1",
      "after={"9".repeat(30)}",
    ]

    for query in invalid {
      expect refusal_in(client("ann").get("/claims?{query}")) == "400 invalid_field"
    }

    expect client("ann").get("/fund?limit=0").status() == 200
  })
}
