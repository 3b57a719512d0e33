// The promises in SPEC.md that are tested, each against the model.
import server/scenarios { kill, start }
import ./clients { with_server }
import ./model { Call, Model, send }

with scenarios

type Calls = List<Call> where it.size <= 40

// Makes the calls on both the server and the model.
fn play(edit model: Model, calls: [Call]) {
  for call in calls {
    expect send(call) == model.answer(call)
    model.expect_on_server()
  }
}

// Leaves claim 1 reserved, with claims 2 and 3 waiting. Either could be paid for by claim 1's
// money.
const busy_office: List<Call> = [
  :deposit(1, :modest),
  :submit(:ann, 1, :roof, :odd),
  :submit(:bob, 2, :roof, :odd),
  :submit(:bob, 1, :floor, :thin),
]

test "P4: replies agree with the model" (starts_busy: Bool, calls: Calls) {
  with_server(() => {
    var model = Model.new()
    if starts_busy { play(edit model, busy_office) }
    play(edit model, calls)
  })
}
