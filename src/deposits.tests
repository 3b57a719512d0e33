import server/scenarios { anonymous, kill, start }
import ./clients { client, deposit, refusal_in, with_server }

with scenarios

test "a ref counts once, even after a restart, and can't be used for another amount" {
  with_server(() => {
    first = deposit("d1", 500)
    expect first.status() == 201 and first.body == `{"ref":"d1","amount":500}`
    kill()
    start([])
    again = deposit("d1", 500)
    expect again.status() == 200 and again.body == first.body
    expect refusal_in(deposit("d1", 501)) == "409 ref_conflict"
    expect deposit("D1", 501).status() == 201
    expect client("ann").get("/fund").int_at("deposited") == 1001
  })
}

test "a ref and an amount are checked at both ends of their ranges" {
  with_server(() => {
    expect deposit("a", 1).status() == 201
    expect deposit("aZ9-".repeat(10), 1_000_000_000).status() == 201
    for ref in ["", "a".repeat(41), "a_b", "a b", "é"] {
      expect refusal_in(deposit(ref, 1)) == "400 invalid_field"
    }

    for amount in [-1, 0, 1_000_000_001] {
      expect refusal_in(deposit("b", amount)) == "400 invalid_field"
    }
  })
}

test "only the office deposits" {
  with_server(() => {
    body = `{"ref":"d1","amount":5}`
    expect refusal_in(anonymous().post("/deposits", body)) == "401 unauthorized"
    expect refusal_in(client("ann").post("/deposits", body)) == "403 forbidden"
    expect refusal_in(client("inspector1").post("/deposits", body)) == "403 forbidden"
  })
}

test "the fund starts empty, and every role can read it" {
  with_server(() => {
    empty = `{"deposited":0,"paid":0,"due":0,"reserved":0,"available":0,"waiting_count":0}`
    expect client(each("office", "ann", "inspector1")).get("/fund").body == empty
  })
}
