import server/scenarios { Reply, power_loss, start }
import ./clients { cancel, client, deposit, fund, inspect, status_of, submit_roof, with_server }

with scenarios

test "a claim that fits exactly is reserved in the call that makes it" {
  with_server(() => {
    _ = deposit("d1", 1100)
    reply = submit_roof("ann", "H1", 1)
    expect reply.text_at("status") == "reserved" and reply.json_at("position") == "null"
    expect fund("reserved") == 1100 and fund("available") == 0
  })
}

test "a small claim waits behind a large one that's a cent short" {
  with_server(() => {
    _ = deposit("d1", 10_999)
    _ = submit_roof("ann", "H1", 10)
    _ = submit_roof("bob", "H2", 1)
    expect status_of(1) == "waiting 1" and status_of(2) == "waiting 2"

    _ = deposit("d2", 1)
    expect status_of(1) == "reserved" and status_of(2) == "waiting 1"
  })
}

test "one deposit reserves as many claims as it covers" {
  with_server(() => {
    for n in 1..=70 { _ = submit_roof("ann", "H{n}", 1) }
    covered = each(31, 32, 33, 64, 69)  // They're read 32 at a time.
    _ = deposit("d1", 1100 * covered + 1099)
    expect status_of(covered) == "reserved" and status_of(covered + 1) == "waiting 1"
    expect fund("waiting_count") == 70 - covered and fund("available") == 1099
  })
}

// Each of these frees 77,000 cents, and so reserves 70 claims, which takes three batches.
type Release = deposit | cancel | inspect

fn Release.send(self) -> Reply {
  match self {
    :deposit => deposit("d2", 77_000)
    :cancel => cancel("ann", 1)
    :inspect => inspect("inspector1", 1, 10, 100, 600)  // This pays 11,000 of the 88,000.
  }
}

// Expects that exactly the first `count` of claims 2 to 76 are reserved, and that the rest wait.
fn expect_reserved(count: Int) {
  listed = client("office").get("/claims?after=1&limit=200")
  expect listed.int_at("claims.size") == 75 and fund("waiting_count") == 75 - count
  for at in 0..75 {
    expect listed.text_at("claims.{at}.status") == if at < count { "reserved" } else { "waiting" }
  }
}

test "P6: whatever fails, a promotion of several batches is there in full or not at all" {
  with_server(() => {
    release = each(Release.all)
    area = if release is :inspect { 80 } else { 70 }
    _ = deposit("d1", 1100 * area)
    _ = submit_roof("ann", "H1", area)
    for n in 2..=76 { _ = submit_roof("bob", "H{n}", 1) }

    reply = simulate(() => release.send())
    power_loss()
    start([])

    is_absent = fund("deposited") == 1100 * area and status_of(1) == "reserved"
    if is_absent {
      expect not (reply.end is :status(status) and status < 500)
      expect_reserved(0)
      expect fund("reserved") == 1100 * area and fund("paid") == 0
      expect release.send().status() == if release is :deposit { 201 } else { 200 }
    }

    expect_reserved(70)
    expect (status_of(1), fund("paid"), fund("reserved")) == match release {
      :deposit => ("reserved", 0, 154_000)
      :cancel => ("cancelled", 0, 77_000)
      :inspect => ("paid", 11_000, 77_000)
    }

    expect fund("available") == 0 and submit_roof("ann", "NEXT", 1).int_at("id") == 77
  })
}
