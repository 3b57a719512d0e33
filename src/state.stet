// The stored data. Only this module's parts can change it, and each change is synced to disk before
// its response is sent.
part state/reads, state/changes, state/waiting_list, state/runs, state/rules
part state/specs, state/privacy, state/late_copies

import error
import server/saved_state { Tx }
import server/store
import ./callers { role_of }
import ./claims { Claim, ClaimIndexes, Filter, Inspection, Status, Terms, Voided, may_see }
import ./rebate { Element }
import ./refusal { Refusal }
import ./replies { ClaimReply, PaymentReply }
import ./totals { Dwelling, Fund, Line }
import ./values { DepositAmount, DwellingRef, Measurements, PaymentTotal, Ref, VoidedCount }

pub type State {
  pub readonly fund: Fund = Fund.new(),
  deposits: store.Table<Text, DepositAmount> = store.Table(),  // by ref
  claims: store.Table<Int, Claim, store.InMemory, ClaimIndexes> = store.Table(),  // by id
  dwellings: store.Table<Text, Dwelling> = store.Table(),  // by reference
  payments: store.Table<Text, PaymentTotal> = store.Table(),  // by ref
  lines: store.Table<(Text, Text), Line> = store.Table(),  // by ref and contractor
}

pub State is store.Tables

pub const database = saved_state.Database<State>.new()
