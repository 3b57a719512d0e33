// The routes. Each handler reads what was sent, makes one read or one change, and replies.
import json { Json }
import server/http { Request, Response }
import server/verbs { Verbs }
import ./callers { Caller, Everyone, Office }
import ./input { Fields, valid }
import ./state { database }
import ./values { DepositAmount, Ref }

pub fn add_routes(edit router: http.Router<Text>) {
  router.write("POST /deposits", deposit)
  router.read("GET /fund", show_fund)
}

data DepositReply is Json { ref: Text, amount: Int }

fn deposit(caller: Caller<Office>, request: Request, body: http.Body) -> Response {
  fields = Fields.read(body, ["ref", "amount"])
  ref = valid(Ref.of(fields.text("ref")))
  amount = valid(DepositAmount.of(fields.int("amount")))

  database.write(request, caller.signed_in, (state, _) => {
    deposited = state.deposit(ref, amount) catch refusal { fail refusal.error() }
    http.json_of(if deposited is :added { 201 } else { 200 }, DepositReply { ref, amount })
  })
}

data FundReply is Json {
  deposited: Int,
  paid: Int,
  reserved: Int,
  available: Int,
  waiting_count: Int,
}

fn show_fund(_: Caller<Everyone>, request: Request) -> FundReply {
  database.read(request, state => FundReply {
    deposited: state.fund.deposited,
    paid: state.fund.paid,
    reserved: state.fund.reserved,
    available: state.fund.available(),
    waiting_count: 0,
  })
}
