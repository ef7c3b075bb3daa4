// The rules that every change to the ledger has to keep. State.rules applies them.
part of ledger

// It's 0 if her bill has gone.
pub fn Ledger.charged_since(self, before: Ledger, payer_id: Str) -> Int {
  (@balances.get(payer_id) else return 0).charged_cents - before.balance(payer_id).charged_cents
}

pub inline fn Ledger.charges_only(self, before: Ledger, payer_id: Str) -> Bool {
  @balances.all_changes(
    before.balances,
    (id, _, _) => id == payer_id or @charged_since(before, id) == 0,
  )
}

// Whether what each member has paid has moved with her receipts, unless her bill has gone.
pub inline fn Ledger.follows_receipts(self, before: Ledger) -> Bool {
  @balances.all_changes(before.balances, (id, _, _) => @follows_receipts_of(before, id))
    and @receipts.all_changes(before.receipts, (_, was, now) => {
      now is some(receipt)
        and @follows_receipts_of(before, receipt.payer_id)
        and (was is not none or @balances.has(receipt.payer_id))
    })
}

inline fn Ledger.follows_receipts_of(self, before: Ledger, payer_id: Str) -> Bool {
  received = @receipts.total_change(before.receipts, receipt => {
    if receipt.payer_id == payer_id and not receipt.is_void { receipt.cents } else { 0 }
  })

  paid = @balance(payer_id).paid_cents - before.balance(payer_id).paid_cents
  not @balances.has(payer_id) or paid == received
}

// Whether every earlier receipt is still as it was, apart from having become void.
pub inline fn Ledger.keeps_receipts(self, before: Ledger) -> Bool {
  @receipts.all_changes(before.receipts, (_, was, now) => match was {
    some(earlier) => now == Receipt { ..earlier, is_void: true }
    none => true
  })
}

// Whether each new receipt takes one of the next numbers, and says that it was taken just now, by
// whoever the change is for, from someone else.
pub inline fn Ledger.has_true_receipts(self, before: Ledger, tx: Tx) -> Bool {
  @receipts.all_changes(before.receipts, (number, was, now) => match (was, now) {
    (none, some(receipt)) => before.receipts.size() < number <= @receipts.size()
      and receipt.at == tx.now
      and receipt.taker_id == tx.user_id
      and receipt.payer_id != tx.user_id
      and not receipt.is_void
    else => true
  })
}

pub fn Ledger.receipts_suit_role(self, before: Ledger, role: Int) -> Bool {
  role >= access.manager_role or @receipts.all_changes(before.receipts, (_, was, now) => {
    role >= access.attendant_role and was is none and now?.method != Method.waived
  })
}

pub fn Ledger.keeps_bills_of(self, before: Ledger, everyone: Members) -> Bool {
  @balances.all_changes(
    before.balances,
    (id, _, now) => now is not none or everyone.get(id) is none,
  )
}
