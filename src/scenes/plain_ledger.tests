// Random drops, payments and voids are made on both the server and a slow, plain model.
import json
import server/scenarios { TestClient }
import ../ledger { Method }
import ../main { with_server }
import ./clients { restart_after_power_loss, sign_up }
import ./staff { hire, open_yard, pay, takings, today, void }
import ./trips { drop_toys }

type Person = max | al | ann
type Hundreds = Int where 1 <= it <= 4
type ReceiptNumber = Int where 1 <= it <= 4

type TillAction =
  | drop(Person)
  | collect(Person, Person, Hundreds, Method)  // The first takes it from the second.
  | void(ReceiptNumber)
  | replace_ann
  | crash

type TillActions = List<TillAction> where it.size <= 24

// Its payer is none once she has gone.
data PlainReceipt {
  payer: Person?,
  taker: Person,
  cents: Int,
  method: Method,
  is_void: Bool = false,
}

// Every charge and receipt, from which each total is worked out afresh. A charge is always 200.
data PlainLedger { charges: List<Person> = [], receipts: List<PlainReceipt> = [] }

fn PlainLedger.total(self, counts: fn(PlainReceipt) -> Bool) -> Int {
  @receipts.filter(each => not each.is_void and counts(each)).sum(each => each.cents)
}

fn PlainLedger.owed(self, person: Person) -> Int {
  200 * @charges.count(payer => payer == person) - @total(each => each.payer == person)
}

fn PlainLedger.takings(self) -> List<Text> {
  [Person.al, :max].filter(taker => @total(each => each.taker == taker) > 0).map(taker => {
    totals = Method.all.map(method => @total(each => each.taker == taker and each.method == method))
    "{json.quote(taker.name)} {totals[0]} {totals[1]} {totals[2]}"
  })
}

// Takes the action on the server too, and compares the replies.
fn PlainLedger.act(edit self, edit clients: List<TestClient>, action: TillAction) {
  match action {
    :drop(person) => {
      _ = drop_toys(clients[Int(person)], 1)
      @charges.push(person)
    }
    :collect(taker, payer, hundreds, method) => {
      cents = 100 * hundreds
      is_allowed = taker != payer and (taker is :max or (taker is :al and method is not :waived))
      status = if not is_allowed { 403 } else if cents > @owed(payer) { 409 } else { 201 }
      expect pay(clients[Int(taker)], payer.name, cents, method.name).status() == status
      if status == 201 { @receipts.push(PlainReceipt { payer, taker, cents, method }) }
    }
    :void(number) => {
      status = if number > @receipts.size {
        404
      } else if @receipts[number - 1].is_void {
        409
      } else {
        204
      }

      expect void(clients[Int(Person.max)], number).status() == status
      if status == 204 { @receipts[number - 1].is_void = true }
    }
    :replace_ann => {
      owes = @owed(:ann) > 0
      expect clients[Int(Person.ann)].delete("/me").status() == if owes { 409 } else { 204 }
      if owes {
        expect clients[Int(Person.max)].delete("/accounts/ann").status() == 204
      }

      clients[Int(Person.ann)] = sign_up("ann")
      @charges.retain(payer => payer is not :ann)
      for edit receipt in @receipts {
        if receipt.payer == Person.ann { receipt.payer = none }
      }
    }
    :crash => restart_after_power_loss()
  }
}

test "bills and takings agree with a plain list of charges and receipts" (actions: TillActions)
    with scenarios {
  set_time_limit(5m)
  with_server(() => {
    (manager, al) = (open_yard(), hire("al"))
    var clients: List<TestClient> = [manager, al, sign_up("ann")], model = PlainLedger {}
    opening: List<TillAction> = [
      :drop(:max),
      :drop(:al),
      :drop(:ann),
      :collect(:al, :ann, 1, :cash),
    ]
    for action in opening + actions {
      model.act(edit clients, action)
      expect takings(al, today) == model.takings()
      for person in Person.all {
        bill = clients[Int(person)].get("/bill")
        expect bill.int_at("owed_cents") == model.owed(person)
        expect bill.int_at("charges.size") == model.charges.count(payer => payer == person)
        expect bill.int_at("receipts.size") == model.receipts.count(each => each.payer == person)
      }
    }
  })
}
