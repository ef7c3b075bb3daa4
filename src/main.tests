// These tests run the real server on a simulated network, disk and clock.
import json
import server/access_test { Customer }
import server/request_search
import server/scenarios { Reply, start_command, TestClient }
import server/two_worlds
import ./ledger { Method }
import ./samples
import ./scenes/clients { log_in, restart_after_power_loss, sign_up }
import ./scenes/staff {
  appoint, close, describe, describe_samples, describe_toy, hire, open_yard, pay, takings, today,
  void,
}
import ./scenes/trips { drop_toys, start_trip, Trip }

pub fn with_server(scene: fn()) {
  scenarios.run(main, settings: ["MANAGER_NAME=max", "MANAGER_PASSWORD=max password"], scene)
}

test "a bad KEEP_VISITS_SECONDS stops the start" with scenarios {
  value = each("0", "-1", "1.5", "soon", " ")  // A scene unsets a variable that's empty.
  scenarios.run(main, autostart: false, settings: ["KEEP_VISITS_SECONDS={value}"], () => {
    expect start_command("").wait_for_exit(1s) == 2
  })
}

type Person = max | al | ann
type Hundreds = Int where 1 <= it <= 4
type ReceiptNumber = Int where 1 <= it <= 4

type TillAction =
  | drop(Person)
  | collect(Person, Person, Hundreds, Method)  // The first takes it from the second.
  | void(ReceiptNumber)
  | replace_ann
  | crash

type TillActions = List<TillAction> where it.size <= 24

// Its payer is none once she has gone.
data PlainReceipt {
  payer: Person?,
  taker: Person,
  cents: Int,
  method: Method,
  is_void: Bool = false,
}

// Every charge and receipt, from which each total is worked out afresh. A charge is always 200.
data PlainLedger { charges: List<Person> = [], receipts: List<PlainReceipt> = [] }

fn PlainLedger.total(self, counts: fn(PlainReceipt) -> Bool) -> Int {
  @receipts.filter(each => not each.is_void and counts(each)).sum(each => each.cents)
}

fn PlainLedger.owed(self, person: Person) -> Int {
  200 * @charges.count(payer => payer == person) - @total(each => each.payer == person)
}

fn PlainLedger.takings(self) -> List<Text> {
  [Person.al, :max].filter(taker => @total(each => each.taker == taker) > 0).map(taker => {
    totals = Method.all.map(method => @total(each => each.taker == taker and each.method == method))
    "{json.quote(taker.name)} {totals[0]} {totals[1]} {totals[2]}"
  })
}

// Takes the action on the server too, and compares the replies.
fn PlainLedger.act(edit self, edit clients: List<TestClient>, action: TillAction) {
  match action {
    :drop(person) => {
      _ = drop_toys(clients[Int(person)], 1)
      @charges.push(person)
    }
    :collect(taker, payer, hundreds, method) => {
      cents = 100 * hundreds
      is_allowed = taker != payer and (taker is :max or (taker is :al and method is not :waived))
      status = if not is_allowed { 403 } else if cents > @owed(payer) { 409 } else { 201 }
      expect pay(clients[Int(taker)], payer.name, cents, method.name).status() == status
      if status == 201 { @receipts.push(PlainReceipt { payer, taker, cents, method }) }
    }
    :void(number) => {
      status = if number > @receipts.size {
        404
      } else if @receipts[number - 1].is_void {
        409
      } else {
        204
      }

      expect void(clients[Int(Person.max)], number).status() == status
      if status == 204 { @receipts[number - 1].is_void = true }
    }
    :replace_ann => {
      owes = @owed(:ann) > 0
      expect clients[Int(Person.ann)].delete("/me").status() == if owes { 409 } else { 204 }
      if owes {
        expect clients[Int(Person.max)].delete("/accounts/ann").status() == 204
      }

      clients[Int(Person.ann)] = sign_up("ann")
      @charges.retain(payer => payer is not :ann)
      for edit receipt in @receipts {
        if receipt.payer == Person.ann { receipt.payer = none }
      }
    }
    :crash => restart_after_power_loss()
  }
}

test "bills and takings agree with a plain list of charges and receipts" (actions: TillActions)
    with scenarios {
  set_time_limit(5m)
  with_server(() => {
    (manager, al) = (open_yard(), hire("al"))
    var clients: List<TestClient> = [manager, al, sign_up("ann")], model = PlainLedger {}
    opening: List<TillAction> = [
      :drop(:max),
      :drop(:al),
      :drop(:ann),
      :collect(:al, :ann, 1, :cash),
    ]
    for action in opening + actions {
      model.act(edit clients, action)
      expect takings(al, today) == model.takings()
      for person in Person.all {
        bill = clients[Int(person)].get("/bill")
        expect bill.int_at("owed_cents") == model.owed(person)
        expect bill.int_at("charges.size") == model.charges.count(payer => payer == person)
        expect bill.int_at("receipts.size") == model.receipts.count(each => each.payer == person)
      }
    }
  })
}

// Creates one resident. The next two tests find each route by themselves, and copy the requests
// that are sent here.
fn set_up_customer(name: Str) -> Customer {
  (resident, spare, manager) = (sign_up(name), log_in(name), log_in("max"))
  describe_samples(manager)
  soiled = samples.toy_json.replace(`"name": "Body",`, `"name": "Body", "contaminants": ["paint"],`)
  expect manager.put("/catalog/painted-toy", soiled).status() == 204
  expect close(manager, "cable").status() == 204
  for role in ["attendant", "resident"] { expect appoint(name, role).status() == 204 }
  _ = sign_up("{name}-twin")
  expect manager.delete("/accounts/{name}-twin").status() == 204

  trip = start_trip(resident, [name], ["lamp", "toy"])
  expect trip.answer(1, "base", "oil", "no").status() == 204
  expect trip.report(1, "shade", "removed").status() == 204
  expect trip.arrive("south").status() == 204
  expect trip.drop(2, "body", "electricals").status() == 204
  expect trip.confirm(1).status() == 204
  expect trip.add("lamp", 3).status() == 201 and trip.split(3, 1).status() == 201
  expect pay(manager, name, 50, "cash").status() == 201
  expect void(manager, pay(manager, name, 150, "waived").int_at("number")).status() == 204
  expect pay(manager, name, 150, "card").status() == 201  // so that she may leave
  Customer {
    people: [resident],
    leavers: [(spare, spare.new_request("POST", "/logout", ""))],
    staff: [manager],
    staff_only: [
      "PUT /yard/*",
      "PUT DELETE /catalog/*",
      "PUT /roles",
      "GET DELETE /accounts/*",
      "/bills/*",
      "/receipts/*",
      "/takings/*",
    ],
  }
}

test "each route keeps residents apart" with scenarios {
  set_time_limit(5m)
  access_test.run(with_server, set_up_customer, [:shared("GET /yard/*"), :shared("GET /catalog/*")])
}

// This sends thousands of generated requests, and fails if one breaks a rule in state.stet, causes
// a panic or gets a 500.
test "no sequence of requests breaks a rule" (seed: request_search.Seed) with scenarios {
  set_time_limit(5m)
  request_search.run(with_server, seed, set_up_customer)
}

// Starts a visit with one item, and returns the reply that has its id.
fn start_secret_visit(resident: TestClient, tool: Text, kind: Str, quantity: Int) -> Reply {
  reply = resident.post("/visits", json.object().put("tools", [tool]).finish())
  expect Trip { resident, path: "/visits/{reply.text_at("id")}" }.add(kind, quantity).status()
    == 201
  reply
}

// The outsider calls every route with each id and word of the scene, so the scene is kept small.
test "no resident can tell that Ann has made a visit, and no manager what's in it" with scenarios {
  set_time_limit(5m)
  is_manager = each(false, true)
  two_worlds.run(with_server, worlds => {
    (manager, ann, bo) = (log_in("max"), sign_up("ann"), sign_up("bo"))
    expect manager.put("/yard", samples.layout_json).status() == 204
    describe(manager, "teddy", samples.teddy(has_battery: false))
    if is_manager { describe_toy(manager, [samples.toy().parts[0]]) }
    outsider = if is_manager { manager } else { bo }
    expect start_trip(outsider, [], ["teddy"]).drop(1, "body", "press").status() == 409
    started = if is_manager {
      worlds.secretly_either(
        ann,
        [manager],
        () => start_secret_visit(ann, "crowbar", "teddy", 1),
        () => start_secret_visit(ann, "saw", "toy", 7),
      )
    } else {
      worlds.secretly(ann, [bo], () => start_secret_visit(ann, "crowbar", "teddy", 1))
    }

    stolen = Trip { resident: outsider, path: "/visits/{started.text_at("id")}" }
    expect stolen.drop(1, "body", "press").status() == 404 and stolen.split(1, 1).status() == 404
    expect pay(outsider, "ann", 1, "cash").status() == if is_manager { 409 } else { 403 }
  })
}

test "no resident can tell that Ann has been charged or has paid" with scenarios {
  set_time_limit(5m)
  two_worlds.run(with_server, worlds => {
    (manager, ann, bo) = (log_in("max"), sign_up("ann"), sign_up("bo"))
    expect manager.put("/yard", samples.layout_json).status() == 204
    describe_toy(manager, [samples.toy().parts[0]])
    his = drop_toys(bo, 1)
    _ = worlds.secretly(ann, [bo], () => {
      _ = drop_toys(ann, 3)
      pay(manager, "ann", 250, "cash")
    })

    expect pay(bo, "ann", 1, "cash").status() == 403 and void(bo, 1).status() == 403
    expect his.report(1, "body", "stuck").status() == 409 and bo.delete("/me").status() == 409
    expect his.split(1, 1).status() == 409
    worlds.also_get(["/bills/ann", "/takings/{today}"])
  })
}
