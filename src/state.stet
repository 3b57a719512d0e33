// The stored data, the changes that can be made to it, and the rules that every change has to
// follow. Each change is synced to disk before its response is sent.
import server/saved_state { Tx }
import server/store
import ./refusal { Refusal }
import ./totals { Fund }
import ./values { DepositAmount, Ref }

const max_deposits = 10_000

pub type State {
  pub readonly fund: Fund = Fund.new(),
  deposits: store.Table<Text, DepositAmount> = store.Table(),  // by ref
}

pub State is store.Tables

pub const database = saved_state.Database<State>.new()

pub type Deposited = added | repeated

// R10.
pub fn State.deposit(edit self, ref: Ref, amount: DepositAmount) -> Deposited {
  if @deposits.get(ref) is some(known) {
    if known != amount { fail Refusal.ref_conflict }
    return :repeated
  }

  if @deposits.size() >= max_deposits { fail Refusal.limit_reached }
  @deposits.insert(ref, amount)
  @fund.deposit(amount)
  :added
}

pub State is saved_state.Stored {
  fn rules(before: State, after: State, edit tx: Tx) {
    State { fund, deposits } = after

    deposits_are_final = deposits.all_old_rows(before.deposits, _ => false)
    kept_deposits_are_final = tx.keeps_rule("a deposit never changes", deposits_are_final)
    proved require kept_deposits_are_final

    deposits_add_up = deposits.total_change(before.deposits, amount => amount)
      == i128(fund.deposited - before.fund.deposited)
    kept_deposits_add_up = tx.keeps_rule("`deposited` is the sum of the deposits", deposits_add_up)
    proved require kept_deposits_add_up
  }
}
