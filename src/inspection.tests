// R7.
import server/scenarios
import ./clients {
  cancel, client, deposit, inspect, refusal_in, status_of, submit_roof, with_server,
}

with scenarios

test "a larger job than was claimed pays only the amount, once" {
  with_server(() => {
    _ = deposit("d1", 100_000)
    _ = submit_roof("ann", "H1", 1)
    expect inspect("inspector1", 1, 50, 0, 2000).int_at("payout") == 1100
    expect refusal_in(inspect("inspector2", 1, 50, 0, 2000)) == "409 wrong_state"
    expect refusal_in(cancel("office", 1)) == "409 wrong_state"
    expect refusal_in(submit_roof("bob", "H1", 1)) == "409 duplicate_claim"
  })
}

test "a failed inspection frees the money and the element" {
  with_server(() => {
    _ = deposit("d1", 1100)
    for dwelling in ["H1", "H2"] { _ = submit_roof("ann", dwelling, 1) }
    expect refusal_in(inspect("inspector1", 2, 1, 100, 600)) == "409 wrong_state"

    failed = inspect("inspector2", 1, 1, 100, 599)
    expect failed.text_at("status") == "failed" and failed.int_at("payout") == 0
    expect failed.text_at("inspection.inspector") == "inspector2"
    expect status_of(2) == "reserved" and submit_roof("bob", "H1", 1).status() == 201
  })
}

test "an inspection's body is judged before its id" {
  with_server(() => {
    expect refusal_in(inspect("office", 1, 1, 0, 0)) == "403 forbidden"
    for id in ["1", "01", "x", "%ff"] {
      (inspector, path) = (client("inspector1"), "/claims/{id}/inspection")
      expect refusal_in(inspector.post(path, "")) == "400 bad_json"
      expect refusal_in(inspector.post(path, `{"area":0,"r_before":0}`)) == "400 missing_field"
      expect refusal_in(inspector.post(path, `{"area":0,"r_before":0,"r_after":0}`))
        == "400 invalid_field"
      expect refusal_in(inspector.post(path, `{"area":1,"r_before":0,"r_after":0}`))
        == "404 not_found"
    }
  })
}
