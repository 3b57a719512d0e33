// The promises in SPEC.md that are tested, each against the model.
import concurrency_check
import tasks
import server/scenarios { power_loss, start }
import ./clients { with_server }
import ./model { Call, Limit, Model, Query, RefNumber, Stage, Viewer, reads, send }

with scenarios

type Calls = List<Call> where it.size <= 40

// Makes the calls on both the server and the model.
fn play(edit model: Model, calls: [Call]) {
  for call in calls {
    expect send(call) == model.answer(call)
    model.expect_on_server()
  }
}

// Leaves claim 1 reserved, with claims 2 and 3 waiting. Either could be paid for by claim 1's
// money.
const busy_office: List<Call> = [
  :deposit(1, :modest),
  :submit(:ann, 1, :roof, :odd),
  :submit(:bob, 2, :roof, :odd),
  :submit(:bob, 1, :floor, :thin),
]

// Leaves nine claims, with every status among them, and with Ann's and Bob's ids mixed.
const varied_office: List<Call> = [
  :deposit(1, :modest),
  :submit(:ann, 1, :roof, :small),
  :submit(:bob, 2, :roof, :small),
  :submit(:ann, 1, :wall, :small),
  :submit(:bob, 2, :wall, :small),
  :submit(:ann, 1, :floor, :small),
  :inspect(:inspector1, 1, :small),
  :inspect(:inspector2, 2, :odd),
  :inspect(:inspector2, 3, :thin),
  :cancel(:office, 4),
  :submit(:bob, 2, :floor, :thin),
  :submit(:ann, 2, :wall, :large),
  :cancel(:ann, 5),
  :submit(:bob, 1, :wall, :small),
  :submit(:ann, 1, :floor, :odd),
]

// Leaves claims 1 and 3 in run 1 and claim 2 in run 2. Claims 4 and 5 are due, and 6 is open.
const paying_office: List<Call> = [
  :deposit(1, :modest),
  :submit(:ann, 1, :roof, :small),
  :submit(:bob, 1, :wall, :small),
  :submit(:bob, 2, :roof, :small),
  :submit(:ann, 1, :floor, :small),
  :submit(:ann, 2, :wall, :small),
  :inspect(:inspector1, 1, :small),
  :inspect(:inspector1, 3, :small),
  :send_payment(1, :two_roofs),
  :inspect(:inspector2, 2, :small),
  :send_payment(2, :small_wall),
  :inspect(:inspector1, 4, :small),
  :inspect(:inspector2, 5, :small),
  :submit(:bob, 2, :floor, :small),
]

// Leaves claim 1 reopened and waiting, while claims 2 and 3 are reserved. Dwelling 2 has no room
// for claim 1, and dwelling 1 has room for claim 2 or claim 3, but not for both.
const reopened_office: List<Call> = [
  :deposit(1, :one_cap),
  :submit(:ann, 1, :roof, :small),
  :inspect(:inspector1, 1, :thin),
  :submit(:bob, 2, :wall, :large),
  :submit(:ann, 2, :floor, :small),
  :reopen(1),
]

// Leaves dwelling 1 full. Claims 1 and 2 are due there, each for less than its amount, and claim 3
// has taken the room that they freed.
const crowded_office: List<Call> = [
  :deposit(1, :one_cap),
  :submit(:ann, 1, :roof, :odd),
  :submit(:bob, 1, :floor, :odd),
  :inspect(:inspector1, 1, :small),
  :inspect(:inspector2, 2, :small),
  :submit(:bob, 1, :wall, :large),
]

type Start = empty | busy | varied | paying | reopened | crowded

test "P4: replies agree with the model" (start_at: Start, calls: Calls) {
  with_server(() => {
    var model = Model.new()
    match start_at {
      :empty => {}
      :busy => play(edit model, busy_office)
      :varied => play(edit model, varied_office)
      :paying => play(edit model, paying_office)
      :reopened => play(edit model, reopened_office)
      :crowded => play(edit model, crowded_office)
    }

    play(edit model, calls)
    for who in Viewer.all {
      for id in 1..=5 { expect send(:show(who, id)) == model.answer(:show(who, id)) }
      for ref in 1..=4 {
        expect send(:payment(who, ref)) == model.answer(:payment(who, ref))
      }
    }
  })
}

test "P4: each correction of each claim agrees with the model" {
  with_server(() => {
    var model = Model.new()
    play(edit model, each(busy_office, varied_office, paying_office, reopened_office))
    for home in [1, 2, 1] {
      for id in 1..=5 { play(edit model, [:correct(id, home)]) }
    }
  })
}

// Generated queries are too few to hit each edge of a page, so this tries them all on one office.
test "P4: every list agrees with the model, for each viewer, status, after and limit" {
  with_server(() => {
    var model = Model.new()
    play(edit model, varied_office)
    for status in Stage.all {
      expect clients.client("office").get("/claims?status={status}").int_at("claims.size") > 0
    }

    who = each(Viewer.all)
    statuses: List<Stage?> = [none, :waiting, :reserved, :paid, :failed, :cancelled]
    limits: List<Limit?> = [none, 1, 2, 3, 4]
    for status in statuses {
      for limit in limits {
        for after in 0..=9 {
          call = Call.list(who, Query { status, after, limit })
          expect send(call) == model.answer(call)
        }
      }
    }
  })
}

test "P4: every list of due or sent claims agrees with the model" {
  with_server(() => {
    var model = Model.new()
    play(edit model, paying_office)
    for (query, count) in [("payment=d1", 2), ("payment=d2", 1), ("due=true", 2)] {
      expect clients.client("office").get("/claims?{query}").int_at("claims.size") == count
    }

    (who, is_due_only) = (each(Viewer.all), each(false, true))
    statuses: List<Stage?> = [none, :waiting, :reserved, :paid, :failed, :cancelled]
    payments: List<RefNumber?> = [none, 1, 2, 3]
    for status in statuses {
      for payment in payments {
        for limit in 1..=3 {
          for after in 0..=6 {
            call = Call.list(who, Query { status, payment, is_due_only, after, limit })
            expect send(call) == model.answer(call)
          }
        }
      }
    }
  })
}

// Makes the calls at once, and expects that some order of them explains every reply and what's
// left on the server. Returns the statuses.
fn race_after(first: [Call], calls: [Call]) -> List<Int> {
  var model = Model.new()
  play(edit model, first)

  pace = concurrency_check.Timing {}
  var records = simulate(only: [], () => {
    tasks.map(calls, call => concurrency_check.call(call, pace, sent => send(sent)))
  })

  statuses =
    records.map(record => (record.result else none)?.status else panic("a call got no answer"))
  for call in reads {
    records.push(concurrency_check.call(call, pace, sent => send(sent)))
  }

  violation = concurrency_check.find_violation(
    model,
    concurrency_check.merge([records]),
    (state, record) => { record.result == some(some(state.answer(record.request))) },
  )

  expect violation is none
  statuses
}

test "P5: of the inspections and cancellations that race for a claim, exactly one succeeds" {
  with_server(() => {
    calls: List<Call> = [
      :inspect(:inspector1, 1, :small),
      :cancel(:ann, 1),
      :inspect(:inspector2, 1, :thin),
      :cancel(:office, 1),
    ]
    expect race_after(busy_office, calls).sorted() == [200, 409, 409, 409]
  })
}

test "P5: claims that race for the same money and the same room don't both get it" {
  with_server(() => {
    calls: List<Call> = [
      :submit(:ann, 1, :roof, :huge),
      :submit(:bob, 1, :wall, :huge),
      :submit(:bob, 2, :wall, :huge),
    ]

    expect race_after([:deposit(1, :one_cap)], calls).sorted() == [201, 201, 409]
    expect clients.fund("reserved") == 500_000 and clients.fund("waiting_count") == 1
  })
}

test "P5: a deposit that races with its own repeats counts once" {
  with_server(() => {
    expect race_after(busy_office, List.filled(3, Call.deposit(2, :modest))).sorted()
      == [200, 200, 201]
  })
}

// Leaves claim 1 due, with claims 2 and 3 reserved.
const due_office: List<Call> = busy_office + [Call.inspect(:inspector1, 1, :small)]

test "P5: a claim that a run and a reopening race for is sent or reopened, and never both" {
  with_server(() => {
    calls: List<Call> = [:send_payment(1, :small_roof), :reopen(1), :send_payment(2, :small_roof)]
    expect race_after(due_office, calls) is [201, 409, 409] | [409, 200, 409] | [409, 409, 201]
  })
}

test "P5: a run that races with its own repeat and an inspection takes just what was approved" {
  with_server(() => {
    run = Call.send_payment(1, :small_roof)
    statuses = race_after(due_office, [run, :inspect(:inspector2, 2, :small), run])
    expect statuses is [201, 200, 200] | [200, 200, 201] | [409, 200, 409]
  })
}

test "P5: of a reopening and a new claim that race for one element, exactly one succeeds" {
  with_server(() => {
    failed = busy_office + [Call.inspect(:inspector1, 1, :thin)]
    calls: List<Call> = [:reopen(1), :submit(:bob, 1, :roof, :small)]
    expect race_after(failed, calls) is [200, 409] | [409, 201]
  })
}

test "P5: due claims are reopened, whoever races them for their dwelling's room" {
  with_server(() => {
    calls: List<Call> = [:reopen(1), :cancel(:bob, 3), :submit(:ann, 1, :wall, :huge), :reopen(2)]
    expect race_after(crowded_office, calls) is [200, 200, 201 | 409, 200]
  })
}

test "P5: copies that race with a repair take no effect" {
  with_server(() => {
    calls: List<Call> = [
      :reopen_if(0, 1),
      :inspect_if(0, :inspector1, 1, :small),
      :inspect_if(1, :inspector2, 1, :thin),
      :reopen_if(0, 1),
    ]
    expect race_after(crowded_office, calls) is [200, 409, _, 409] | [409, 409, _, 200]
  })
}

test "P5: of two corrections that race for one dwelling's room, exactly one succeeds" {
  with_server(() => {
    expect race_after(reopened_office, [:correct(2, 1), :correct(3, 1)]).sorted() == [200, 409]
  })
}

test "P5: of a correction and a new claim that race for one element, exactly one succeeds" {
  with_server(() => {
    calls: List<Call> = [:correct(3, 2), :submit(:ann, 2, :floor, :small)]
    expect race_after(busy_office, calls) is [200, 409] | [409, 201]
  })
}

test "P5: a payout that races with a correction counts at the dwelling that its claim shows" {
  with_server(() => {
    calls: List<Call> = [:correct(3, 1), :inspect(:inspector1, 3, :small), :correct(3, 1)]
    expect race_after(reopened_office, calls) is [_, 200, _]
  })
}

type FewCalls = List<Call> where it.size <= 5

test "P5: any calls made at once take effect one at a time" (calls: FewCalls) {
  with_server(() => { _ = race_after(busy_office, calls) })
}

test "P5: the same holds where claims are due and sent" (calls: FewCalls) {
  with_server(() => { _ = race_after(paying_office, calls) })
}

// Each run has another fault during the call, such as a kill, a power loss or a full disk.
fn expect_whole_or_absent(first: [Call], call: Call) {
  var before = Model.new()
  for earlier in first { expect send(earlier) == before.answer(earlier) }

  var after = copy before
  expected = after.answer(call)
  expect expected.status < 300

  answer = simulate(() => send(call))
  expect answer is none or answer == expected
  power_loss()
  start([])

  is_absent =
    answer is none and send(:list(:office, Query {})) == before.answer(:list(:office, Query {}))
  var model = if is_absent { before } else { after }
  model.expect_on_server()
  play(edit model, [:submit(:bob, 2, :floor, :small)])  // This gets the next id.
}

test "P6: whatever fails, a change is there in full or wasn't acknowledged" {
  with_server(() => {
    // The first three each reserve the two waiting claims.
    call = each(
      Call.deposit(2, :modest),
      Call.cancel(:ann, 1),
      Call.inspect(:inspector1, 1, :small),
      Call.submit(:ann, 2, :wall, :small),
    )
    expect_whole_or_absent(busy_office, call)
  })
}

test "P6: the same holds of a run and of a reopening" {
  with_server(() => {
    // The run has two lines, and the reopened claim is reserved again at once.
    first = due_office + [Call.inspect(:inspector2, 2, :small)]
    expect_whole_or_absent(first, each(Call.send_payment(1, :two_roofs), Call.reopen(1)))
  })
}

test "P6: the same holds of a reopening that lowers an amount" {
  with_server(() => expect_whole_or_absent(crowded_office, Call.reopen(1)))
}

test "P6: the same holds of a correction" {
  with_server(() => {
    expect_whole_or_absent(busy_office + [Call.submit(:ann, 1, :wall, :small)], Call.correct(4, 2))
  })
}
