// What each member has been charged, and what she owes. Members go by their ids, which are never
// reused, so nobody inherits a bill with a name.
import json { Json }
import server/saved_state { Tx }
import server/store
import ./access { Payer }

// A bill lists this many of its latest charges.
pub const max_listed = 100

// The names are as they were at the drop, and `cents` is for the whole quantity.
pub data Charge is Json { at: Moment, piece: Text, quantity: Int, container: Text, cents: Int }

// It counts all of her charges, including those that are no longer kept.
data Balance { charge_count: Int = 0, charged_cents: Int = 0 }

// The tables are private, so that a bill can only be read with a Payer.
pub type Ledger {
  balances: store.Table<Text, Balance> = store.Table(),       // by payer
  charges: store.Table<(Text, Int), Charge> = store.Table(),  // by payer, and her count of them
}

pub Ledger is store.Tables

pub fn Ledger.new() -> Ledger { Ledger {} }

fn Ledger.balance(self, payer_id: Str) -> Balance { @balances.get(payer_id) else Balance {} }

pub fn Ledger.owed_cents(self, payer: Payer) -> Int { @balance(payer.id).charged_cents }

// Newest first.
pub fn Ledger.latest_charges(self, payer: Payer) -> List<Charge> {
  @charges.all().under(payer.id).reversed().values()
}

// Charges whoever the change is for, unless the drop was free.
pub fn Ledger.charge(edit self, tx: Tx, charge: Charge) {
  if charge.cents == 0 { return }
  var balance = @balance(tx.user_id)
  balance.charge_count += 1
  balance.charged_cents += charge.cents
  @balances.put(tx.user_id, balance)
  @charges.insert((tx.user_id, balance.charge_count), charge)
  @charges.remove((tx.user_id, balance.charge_count - max_listed))
}

// Deletes the bill of whoever the change is for.
pub fn Ledger.remove_bill(edit self, tx: Tx) {
  @balances.remove(tx.user_id)
  _ = @charges.remove_range(:under(tx.user_id))
}
