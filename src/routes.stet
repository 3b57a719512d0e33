// The routes. Each handler reads what was sent, makes one read or one change, and replies.
import server/http { Request, Response }
import server/verbs { Verbs }
import ./callers { Caller, Contractors, ContractorsAndOffice, Everyone, Inspectors, Office }
import ./input { Fields, valid }
import ./rebate { Element }
import ./replies { ClaimReply, DepositReply, DwellingReply, FundReply, PageReply, PaymentReply }
import ./state { database }
import ./values { DepositAmount, DwellingRef, PaymentTotal, Ref }

pub fn add_routes(edit router: http.Router<Text>) {
  router.read("GET /fund", show_fund)
  router.read("GET /claims", list_claims)
  router.read("GET /claims/:id", show_claim)
  router.read("GET /dwellings/:dwelling", show_dwelling)
  router.read("GET /payments/:ref", show_payment)
  router.write("POST /claims", submit_claim)
  router.write("POST /claims/:id/dwelling", correct_dwelling)

  // Each of these may reserve or send 100,000 claims, and R12 makes that one change. If they
  // all have five undone inspections, it takes several times the usual limit on memory.
  router.with(http.Options { cpu: 25s, memory: 2 << 30 }, group => {
    group.write("POST /deposits", deposit)
    group.write("POST /claims/:id/cancel", cancel_claim)
    group.write("POST /claims/:id/inspection", inspect_claim)
    group.write("POST /claims/:id/reopen", reopen_claim)
    group.write("POST /payments", send_payment)
  })
}

fn deposit(caller: Caller<Office>, request: Request, body: http.Body) -> Response {
  fields = Fields.read(body, ["ref", "amount"])
  ref = valid(Ref.of(fields.text("ref")))
  amount = valid(DepositAmount.of(fields.int("amount")))

  database.write(request, caller.signed_in, (state, _) => {
    deposited = state.deposit(ref, amount)
    http.json_of(if deposited is :added { 201 } else { 200 }, DepositReply { ref, amount })
  })
}

fn show_fund(_: Caller<Everyone>, request: Request) -> FundReply {
  database.read(request, state => replies.of_fund(state))
}

fn submit_claim(caller: Caller<Contractors>, request: Request, body: http.Body) -> Response {
  fields = Fields.read(body, ["dwelling", "element", "area", "r_before", "r_after"])
  dwelling = valid(DwellingRef.of(fields.text("dwelling")))
  element = valid(Element.from_name(fields.text("element")))
  work = fields.measurements()

  database.write(request, caller.signed_in, (state, tx) => {
    id = state.submit(tx.user_id, dwelling, element, work)
    http.json_of(201, replies.of_claim(state, tx.user_id, id))
  })
}

fn list_claims(caller: Caller<Everyone>, request: Request) -> PageReply {
  filter = input.filter(request)
  database.read(request, state => replies.of_page(state, caller.signed_in.id, filter))
}

fn show_claim(caller: Caller<Everyone>, request: Request, id: Str) -> ClaimReply {
  claim_id = input.claim_id(id)
  database.read(request, state => replies.of_claim(state, caller.signed_in.id, claim_id))
}

// The body is taken only so that one over the limit is refused.
fn cancel_claim(
  caller: Caller<ContractorsAndOffice>,
  request: Request,
  _body: http.Body,
  id: http.Later<Text>,
) -> Response {
  claim_id = input.claim_id(id.read())
  database.write(request, caller.signed_in, (state, tx) => {
    state.cancel(tx.user_id, claim_id)
    http.json_of(200, replies.of_claim(state, tx.user_id, claim_id))
  })
}

fn inspect_claim(
  caller: Caller<Inspectors>,
  request: Request,
  body: http.Body,
  id: http.Later<Text>,
) -> Response {
  measured = Fields.read(body, ["area", "r_before", "r_after"]).measurements()
  voided_seen = input.voided_seen(request)
  claim_id = input.claim_id(id.read())
  database.write(request, caller.signed_in, (state, tx) => {
    state.inspect(tx.user_id, claim_id, measured, voided_seen)
    http.json_of(200, replies.of_claim(state, tx.user_id, claim_id))
  })
}

// The body is taken only so that one over the limit is refused.
fn reopen_claim(
  caller: Caller<Office>,
  request: Request,
  _body: http.Body,
  id: http.Later<Text>,
) -> Response {
  voided_seen = input.voided_seen(request)
  claim_id = input.claim_id(id.read())
  database.write(request, caller.signed_in, (state, tx) => {
    state.reopen(tx.user_id, claim_id, voided_seen)
    http.json_of(200, replies.of_claim(state, tx.user_id, claim_id))
  })
}

fn correct_dwelling(
  caller: Caller<Office>,
  request: Request,
  body: http.Body,
  id: http.Later<Text>,
) -> Response {
  fields = Fields.read(body, ["dwelling"])
  dwelling = valid(DwellingRef.of(fields.text("dwelling")))
  claim_id = input.claim_id(id.read())
  database.write(request, caller.signed_in, (state, tx) => {
    state.correct_dwelling(tx.user_id, claim_id, dwelling)
    http.json_of(200, replies.of_claim(state, tx.user_id, claim_id))
  })
}

fn show_dwelling(
  _: Caller<Everyone>,
  request: Request,
  dwelling: http.Later<Text>,
) -> DwellingReply {
  ref = valid(DwellingRef.of(input.reference(dwelling)))
  database.read(request, state => replies.of_dwelling(state, ref))
}

fn send_payment(caller: Caller<Office>, request: Request, body: http.Body) -> Response {
  fields = Fields.read(body, ["ref", "total"])
  ref = valid(Ref.of(fields.text("ref")))
  total = valid(PaymentTotal.of(fields.int("total")))

  database.write(request, caller.signed_in, (state, tx) => {
    recorded = state.send_payment(ref, total)
    run = replies.of_payment(state, tx.user_id, ref)
    http.json_of(if recorded is :added { 201 } else { 200 }, run)
  })
}

fn show_payment(caller: Caller<Everyone>, request: Request, ref: http.Later<Text>) -> PaymentReply {
  run = valid(Ref.of(input.reference(ref)))
  database.read(request, state => replies.of_payment(state, caller.signed_in.id, run))
}
