// What each member has been charged, and what she has paid. Members go by their ids, which are
// never reused, so nobody inherits a bill with a name.
part ledger_rules

import error
import json { Json }
import time
import server/members { Members }
import server/saved_state { Tx }
import server/store
import ./access { Attendant, Payer }

// A bill stores only this many of its latest charges, and lists them all.
pub const max_stored_charges = 100

// The most receipts or bills in a list.
const max_listed = 100

// The names are as they were at the drop, and `cents` is for the whole quantity.
pub data Charge is Json { at: Moment, piece: Text, quantity: Int, container: Text, cents: Int }

pub type Method = cash | card | waived
pub type Amount = Int where it >= 1
pub data Payment is Json { cents: Amount, method: Method }

// It has the taker's name as well as his id, since it outlasts his account.
pub data Receipt {
  at: Moment,
  cents: Amount,
  method: Method,
  payer_id: Text,
  taker_id: Text,
  taken_by: Text,
  is_void: Bool = false,
}

// It counts all of her charges, including those that are no longer kept.
data Balance { charge_count: Int = 0, charged_cents: Int = 0, paid_cents: Int = 0 }
  where 0 <= paid_cents <= charged_cents

fn Balance.owed_cents(self) -> Int { @charged_cents - @paid_cents }

// The tables are private, so that a bill can only be read with a Payer, or by staff.
pub type Ledger {
  balances: store.Table<Text, Balance, store.InMemory, BalanceIndexes> = store.Table(),  // by payer
  charges: store.Table<(Text, Int), Charge> = store.Table(),  // by payer, and her count of them
  receipts: store.Table<Int, Receipt, store.InMemory, ReceiptIndexes> = store.Table(),  // by number
}

pub Ledger is store.Tables

data BalanceIndexes { owed: store.Index<Int> }

BalanceIndexes is store.Indexes<Text, Balance> {
  fn add_keys(edit self, _payer_id: Text, balance: Balance) { @owed.add(balance.owed_cents()) }
}

data ReceiptIndexes { payer: store.Index<Text>, day: store.Index<time.Date> }

ReceiptIndexes is store.Indexes<Int, Receipt> {
  fn add_keys(edit self, _number: Int, receipt: Receipt) {
    @payer.add(receipt.payer_id)
    @day.add(time.date(receipt.at))
  }
}

pub fn Ledger.new() -> Ledger { Ledger {} }

fn Ledger.balance(self, payer_id: Str) -> Balance { @balances.get(payer_id) else Balance {} }

pub fn Ledger.owed_cents(self, payer: Payer) -> Int {
  claim result >= 0

  @balance(payer.id).owed_cents()
}

// Newest first.
pub fn Ledger.latest_charges(self, payer: Payer) -> List<Charge> {
  @charges.all().under(payer.id).reversed().values()
}

// With their numbers, newest first.
pub fn Ledger.latest_receipts(self, payer: Payer) -> List<(Int, Receipt)> {
  @receipts.all_with_key(it => it.payer, payer.id).reversed().limit(max_listed).to_list()
}

pub data Debt { name: Text, owed_cents: Int }

// The largest come first, and ties go by name.
pub fn Ledger.largest_debts(self, _: Attendant, everyone: Members) -> List<Debt> {
  var debts = List<Debt>()
  for row in @balances.all_by(it => it.owed).after(0).reversed() {
    owed_cents = row.walk_key()

    // The index doesn't know their names, so take all who tie for the last place.
    if debts.size >= max_listed and owed_cents < debts[max_listed - 1].owed_cents { break }

    // A removed member's bill outlasts her for a moment.
    member = everyone.get(row.key()) else continue
    debts.push(Debt { name: member.name, owed_cents })
  }

  debts.sort_by(each => (-each.owed_cents, each.name[..]))
  debts.truncate(max_listed)
  debts
}

pub data Takings { taken_by: Text, cash_cents: Int = 0, card_cents: Int = 0, waived_cents: Int = 0 }

// For each person who took a receipt that day that isn't void, in order of name.
pub fn Ledger.takings(self, _: Attendant, day: time.Date) -> List<Takings> {
  var by_taker = Map<Text, Takings>()
  for row in @receipts.all_with_key(it => it.day, day) {
    receipt = row.value()
    if receipt.is_void { continue }
    edit taken = by_taker.get_or_insert(receipt.taker_id, Takings { taken_by: receipt.taken_by })
    match receipt.method {
      :cash => taken.cash_cents += receipt.cents
      :card => taken.card_cents += receipt.cents
      :waived => taken.waived_cents += receipt.cents
    }
  }

  by_taker.values().sorted_by(each => each.taken_by[..])
}

// Charges whoever the change is for, unless the drop was free.
pub fn Ledger.charge(edit self, tx: Tx, charge: Charge) {
  if charge.cents == 0 { return }
  var balance = @balance(tx.user_id)
  balance.charge_count += 1
  balance.charged_cents += charge.cents
  @balances.put(tx.user_id, balance)
  @charges.insert((tx.user_id, balance.charge_count), charge)
  @charges.remove((tx.user_id, balance.charge_count - max_stored_charges))
}

// Records a payment that's taken by whoever the change is for. Returns its receipt, and the number.
pub fn Ledger.take_payment(edit self, tx: Tx, payer: Payer, payment: Payment) -> (Int, Receipt) {
  claim succeeds == (payment.cents <= (old self).owed_cents(payer))
  claim if succeeds {
    @owed_cents(payer) == (old self).owed_cents(payer) - payment.cents
  }

  var balance = @balance(payer.id)
  if payment.cents > balance.owed_cents() {
    fail error.conflict("that's more than is owed", code: "more_than_owed")
  }

  taker = tx.members.get(tx.user_id) else panic("the caller is a member")
  receipt = Receipt {
    at: tx.now,
    cents: payment.cents,
    method: payment.method,
    payer_id: payer.id,
    taker_id: tx.user_id,
    taken_by: taker.name,
  }

  number = @receipts.size() + 1
  @receipts.insert(number, receipt)
  balance.paid_cents += payment.cents
  @balances.put(payer.id, balance)
  (number, receipt)
}

// The amount is owed again, unless the payer's bill has gone with her.
pub fn Ledger.void(edit self, number: Int) {
  receipt = error.found(@receipts.get(number))
  if receipt.is_void {
    fail error.conflict("that receipt is already void", code: "already_void")
  }

  @receipts.put(number, Receipt { ..receipt, is_void: true })
  _ = @balances.update(receipt.payer_id, balance => balance.paid_cents -= receipt.cents)
}

// Deletes the bill of whoever the change is for.
pub fn Ledger.remove_bill(edit self, tx: Tx) {
  @balances.remove(tx.user_id)
  _ = @charges.remove_range(:under(tx.user_id))
}
