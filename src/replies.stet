// The JSON that the routes reply with.
import json { Json }
import ./claims { Filter, Status }
import ./rebate { Element }
import ./refusal { Refusal }
import ./state { State }

pub data DepositReply is Json { ref: Text, amount: Int }

pub data FundReply is Json {
  deposited: Int,
  paid: Int,
  due: Int,
  reserved: Int,
  available: Int,
  waiting_count: Int,
}

pub fn of_fund(state: State) -> FundReply {
  FundReply {
    deposited: state.fund.deposited,
    paid: state.fund.paid,
    due: state.fund.due(),
    reserved: state.fund.reserved,
    available: state.fund.available(),
    waiting_count: state.waiting_count(),
  }
}

pub data DwellingReply is Json { dwelling: Text, cap: Int, paid: Int, held: Int, room: Int }

pub fn of_dwelling(state: State, dwelling: Str) -> DwellingReply {
  totals = state.dwelling(dwelling)
  DwellingReply {
    dwelling,
    cap: rebate.cap,
    paid: totals.paid,
    held: totals.held,
    room: totals.room(),
  }
}

pub data InspectionReply { inspector: Text, area: Int, r_before: Int, r_after: Int }
pub data VoidedReply { inspector: Text, area: Int, r_before: Int, r_after: Int, payout: Int }

pub data ClaimReply {
  id: Int,
  contractor: Text,
  dwelling: Text,
  element: Element,
  area: Int,
  r_before: Int,
  r_after: Int,
  quote: Int,
  amount: Int,
  status: Status,
  position: Int?,
  payout: Int,
  inspection: InspectionReply?,
  payment: Text?,
  voided: List<VoidedReply>,
}

pub ClaimReply is Json { writes_null = true }

// Fails unless the viewer may see a claim with this id.
pub fn of_claim(state: State, viewer: Str, id: Int) -> ClaimReply {
  row = state.claim_for(viewer, id)
  ClaimReply {
    id,
    contractor: row.terms.contractor,
    dwelling: row.terms.dwelling,
    element: row.terms.element,
    area: row.terms.work.area,
    r_before: row.terms.work.r_before,
    r_after: row.terms.work.r_after,
    quote: row.terms.quote,
    amount: row.terms.amount,
    status: row.status,
    position: if row.status is :waiting { state.waiting_ahead_of(id) + 1 } else { none },
    payout: row.payout,
    inspection: row.inspection.map(found => InspectionReply {
      inspector: found.inspector,
      area: found.measured.area,
      r_before: found.measured.r_before,
      r_after: found.measured.r_after,
    }),
    payment: row.payment,
    voided: row.voided.map(undone => VoidedReply {
      inspector: undone.inspection.inspector,
      area: undone.inspection.measured.area,
      r_before: undone.inspection.measured.r_before,
      r_after: undone.inspection.measured.r_after,
      payout: undone.payout,
    }),
  }
}

pub data PageReply { claims: List<ClaimReply>, next: Int? }
pub PageReply is Json { writes_null = true }

pub fn of_page(state: State, viewer: Str, filter: Filter) -> PageReply {
  claim succeeds
  claim if succeeds { result.claims.size <= filter.limit }
  claim if succeeds {
    every shown in result.claims { state.may_list(viewer, filter, shown.id) }
  }

  claim if succeeds and result.next is some(last) { result.claims.last()?.id == last }

  ids = state.ids_for(viewer, filter)
  listed = ids.first_items(filter.limit)
  PageReply {
    claims: listed.map(id => of_claim(state, viewer, id)),
    next: if ids.size > listed.size { listed.last() } else { none },
  }
}

pub data LineReply { contractor: Text, count: Int, total: Int }
pub data PaymentReply is Json { ref: Text, total: Int, lines: List<LineReply> }

// Fails unless the viewer may see a line of this run. Every run has at least one.
pub fn of_payment(state: State, viewer: Str, ref: Str) -> PaymentReply {
  lines = state.lines_for(viewer, ref).map(((contractor, line)) => {
    LineReply { contractor, count: line.count, total: line.total }
  })

  if lines.is_empty() { fail Refusal.not_found.error() }
  PaymentReply { ref, total: lines.sum(line => line.total), lines }
}
