// These tests break each rule on the ledger on purpose, as state.tests does for the others.
import settings
import server/members
import server/private_rows { Private }
import ./expiry
import ./guide { Guide }
import ./item { Item }
import ./samples
import ./state { database, State, the_yard }
import ./visit { Visit }
import ./yard { Yard }

with settings.Given = settings.give(expiry.usual_retention)

const cash_receipt = Receipt {
  at: Moment.epoch(),
  cents: 100,
  method: :cash,
  payer_id: "ann",
  taker_id: "al",
  taken_by: "Al",
}

// She stands at the south bay, with an item of toys for each of these quantities.
fn visit_with_toys(quantities: [Int]) -> Visit {
  var visit = Visit(Moment.epoch(), [])
  for quantity in quantities { _ = visit.add_item(Item("toy", samples.toy(), quantity)) }
  visit.arrive("south", samples.layout())
  visit
}

// Ann has listed three toys and one more, and has no bill.
fn unbilled_state() -> State {
  var state = State {}
  state.yards.put(the_yard, Yard { layout: samples.layout() })
  state.visits.put(("ann", "trip"), Private("ann", visit_with_toys([3, 1])))
  state
}

// She has dropped the three. Receipt 1 counts, and receipt 2 is void.
fn billed_state() -> State {
  var state = unbilled_state()
  state.drop(saved_state.fake_tx("ann", Moment.epoch()), "trip", 1, "body", "electricals")
  for number in [1, 2] { state.ledger.add_receipt(number, cash_receipt) }
  state.ledger.void(2)
  state
}

fn Ledger.add_paid(edit self, cents: Int) {
  expect @balances.update("ann", balance => balance.paid_cents += cents)
}

fn Ledger.add_receipt(edit self, number: Int, receipt: Receipt) {
  @receipts.insert(number, receipt)
  @add_paid(receipt.cents)
}

// Returns the rule that a member breaks by making this edit, or "" if there's none.
fn broken_rule(user_id: Str, role: Int, make_edit: fn(edit State, Tx)) -> Text {
  before = billed_state()
  var after = copy before, tx = saved_state.fake_tx(user_id, Moment.epoch(), role)
  make_edit(edit after, tx)
  saved_state.run_rules(before, after, edit tx)
  "{tx.broken_rule else return ""}"
}

// This is what a drop did before there were bills.
fn drop_uncharged(edit state: State, tx: Tx, item: Int) {
  _ = access.drop_piece(edit state, tx, "trip", item, "body", "electricals")
}

fn charge_of(cents: Int) -> Charge {
  Charge { at: Moment.epoch(), piece: "Toy", quantity: 1, container: "Bin", cents }
}

test "she's charged for each new drop, and for nothing else" {
  (drops, cents) = (each(false, true), each(-200, 0, 199, 200, 400))
  broken = broken_rule("ann", 0, (state, tx) => {
    if drops { drop_uncharged(edit state, tx, 2) }
    state.ledger.charge(tx, charge_of(cents))
  })

  is_right = cents == if drops { 200 } else { 0 }
  expect if is_right { broken == "" } else { broken.contains("is charged") }
}

test "one charge can't stand for two drops" {
  var before = unbilled_state(), tx = saved_state.fake_tx("ann", Moment.epoch())
  for id in ["trip", "other"] {
    before.visits.put(("ann", id), Private("ann", visit_with_toys([1, 1])))
  }

  var after = copy before
  drop_uncharged(edit after, tx, 1)
  after.drop(tx, each("trip", "other"), 2, "body", "electricals")
  saved_state.run_rules(before, after, edit tx)
  expect tx.broken_rule is some(rule) and "{rule}".contains("is charged")
}

test "deleting a visit refunds nothing, and nobody is charged for another" {
  expect broken_rule("ann", 0, (state, _) => state.visits.remove(("ann", "trip"))) == ""
  refunded = broken_rule("ann", 0, (state, tx) => {
    state.visits.remove(("ann", "trip"))
    state.ledger.balances.put("ann", Balance { charged_cents: 100, paid_cents: 100 })
  })

  passed_on = broken_rule("ann", 0, (state, tx) => {
    drop_uncharged(edit state, tx, 2)
    state.ledger.charge(saved_state.fake_tx("bo", Moment.epoch()), charge_of(200))
  })

  expect refunded.contains("is charged") and passed_on.contains("is charged")
}

test "what she has paid moves only with her receipts" {
  broken = broken_rule("al", 2, (state, _) => match each(0..5) {
    0 => state.ledger.add_paid(each(-1, 1))
    1 => state.ledger.receipts.insert(3, cash_receipt)
    2 => state.ledger.receipts.insert(3, Receipt { ..cash_receipt, payer_id: "bo" })
    3 => state.ledger.add_receipt(3, Receipt { ..cash_receipt, payer_id: "bo" })
    else => state.ledger.receipts.put(1, Receipt { ..cash_receipt, is_void: true })
  })

  expect broken.contains("has paid")
}

test "a receipt can't be lost, changed or made good again" {
  broken = broken_rule("max", 2, (state, _) => match each(0..4) {
    0 => state.ledger.receipts.remove(each(1, 2))
    1 => state.ledger.receipts.put(1, Receipt { ..cash_receipt, method: :card })
    2 => state.ledger.receipts.put(each(1, 2), Receipt { ..cash_receipt, cents: 1, is_void: true })
    else => state.ledger.receipts.put(2, cash_receipt)
  })

  expect broken.contains("never lost or changed")
}

test "a new receipt has the next number, the time, and a taker who isn't the payer" {
  expect broken_rule("al", 1, (state, _) => state.ledger.add_receipt(3, cash_receipt)) == ""
  (caller, number, receipt) = each(
    ("al", 0, cash_receipt),
    ("al", 4, cash_receipt),
    ("al", 3, Receipt { ..cash_receipt, at: Moment.epoch() + 24h }),
    ("bea", 3, cash_receipt),
    ("ann", 3, Receipt { ..cash_receipt, taker_id: "ann" }),
  )

  expect broken_rule(caller, 2, (state, _) => state.ledger.add_receipt(number, receipt))
    .contains("a new receipt")
}

test "only staff take a payment, and only a manager waives or voids one" {
  (role, waiver) = (each(0..3), Receipt { ..cash_receipt, method: :waived })
  takes = broken_rule("al", role, (state, _) => state.ledger.add_receipt(3, cash_receipt)) == ""
  waives = broken_rule("al", role, (state, _) => state.ledger.add_receipt(3, waiver)) == ""
  voids = broken_rule("al", role, (state, _) => state.ledger.void(1)) == ""
  expect (takes, waives, voids) == (role >= 1, role == 2, role == 2)
}

test "a bill can't be removed while its member is still there" {
  var tx = saved_state.fake_tx("", Moment.epoch()), before = State {}
  ann = members.add_account(edit tx, "ann", members.no_password(), database).id
  saved_state.act_as(edit tx, ann)
  before.ledger.charge(tx, charge_of(200))

  var after = copy before
  after.ledger.remove_bill(tx)
  saved_state.run_rules(before, after, edit tx)
  expect tx.broken_rule is some(rule) and "{rule}".contains("a bill only disappears")
}

test "drops from before there were bills aren't charged, even when their visit goes on" {
  tx = saved_state.fake_tx("ann", Moment.epoch())
  viewer = access.writer_for(tx)
  var before = unbilled_state(), checked = saved_state.fake_tx("ann", Moment.epoch())
  drop_uncharged(edit before, tx, 1)
  expect before.ledger.owed_cents(viewer.as_payer()) == 0
  visit = access.visit(before, viewer, "trip", expiry.cutoff(tx.now))
  expect Guide(visit, before.yard(), owed_cents: 0).fees.dropped_cents == 600

  var state = copy before
  state.drop(tx, "trip", 2, "body", "electricals")
  saved_state.run_rules(before, state, edit checked)
  expect checked.broken_rule is none and state.ledger.owed_cents(viewer.as_payer()) == 200

  for id in ["second", "third"] {
    state.visits.put(("ann", id), Private("ann", visit_with_toys(List.filled(50, 1))))
    for item in 1..=50 { state.drop(tx, id, item, "body", "electricals") }
  }

  expect state.ledger.owed_cents(viewer.as_payer()) == 20_200
  expect state.ledger.latest_charges(viewer.as_payer()).size == 100
}
