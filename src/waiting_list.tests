import server/scenarios
import ./clients { deposit, fund, status_of, submit_roof, with_server }

with scenarios

test "a claim that fits exactly is reserved in the call that makes it" {
  with_server(() => {
    _ = deposit("d1", 1100)
    reply = submit_roof("ann", "H1", 1)
    expect reply.text_at("status") == "reserved" and reply.json_at("position") == "null"
    expect fund("reserved") == 1100 and fund("available") == 0
  })
}

test "a small claim waits behind a large one that's a cent short" {
  with_server(() => {
    _ = deposit("d1", 10_999)
    _ = submit_roof("ann", "H1", 10)
    _ = submit_roof("bob", "H2", 1)
    expect status_of(1) == "waiting 1" and status_of(2) == "waiting 2"

    _ = deposit("d2", 1)
    expect status_of(1) == "reserved" and status_of(2) == "waiting 1"
  })
}

test "one deposit reserves as many claims as it covers" {
  with_server(() => {
    for n in 1..=70 { _ = submit_roof("ann", "H{n}", 1) }
    covered = each(31, 32, 33, 64, 69)  // They're read 32 at a time.
    _ = deposit("d1", 1100 * covered + 1099)
    expect status_of(covered) == "reserved" and status_of(covered + 1) == "waiting 1"
    expect fund("waiting_count") == 70 - covered and fund("available") == 1099
  })
}
