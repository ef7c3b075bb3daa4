// These tests run the real server on a simulated network, disk and clock.
import json
import runtime
import tasks
import server/access_test { Customer }
import server/request_search
import server/scenarios {
  anonymous, becomes_true, move_clock, Reply, start, start_command, stored_rows, TestClient,
}
import server/two_worlds
import ./ledger { Method }
import ./samples
import ./scenes/clients {
  column, is_conflict, log_in, restart_after_power_loss, rows, sign_up, under_key,
}
import ./scenes/staff {
  appoint, close, describe, describe_samples, describe_toy, hire, open_yard, pay, pay_in_two_parts,
  strike_out_battery, takings, today, void,
}
import ./scenes/trips { bring, charges, drop_toys, owed, start_trip, Trip }

pub fn with_server(scene: fn()) {
  scenarios.run(main, settings: ["MANAGER_NAME=max", "MANAGER_PASSWORD=max password"], scene)
}

test "a bad KEEP_VISITS_SECONDS stops the start" with scenarios {
  value = each("0", "-1", "1.5", "soon", " ")  // A scene unsets a variable that's empty.
  scenarios.run(main, autostart: false, settings: ["KEEP_VISITS_SECONDS={value}"], () => {
    expect start_command("").wait_for_exit(1s) == 2
  })
}

test "a drop is charged at once, with the names and the fee that applied then" with scenarios {
  with_server(() => {
    (manager, al, ann) = (open_yard(), hire("al"), sign_up("ann"))
    trip = bring(ann, "toy", 3).at("south")
    expect owed(ann) == 0 and charges(ann.get("/bill")).is_empty()
    move_clock(1h)
    for status in [204, 409] {
      expect trip.drop(1, "body", "electricals").status() == status
    }

    bill = ann.get("/bill")
    expect bill.text_at("name") == "ann" and bill.int_at("owed_cents") == 600
    expect charges(bill) == [`"Plastic toy: Body + Battery" 3 "Small electricals" 600`]
    expect bill.text_at("charges.0.at").starts_with("2027-03-01T10:0")

    dearer = samples.layout_json.replace(`"fee_cents": 200`, `"fee_cents": 350`)
    expect manager.put("/yard", dearer.replace("Small electricals", "Gadgets")).status() == 204
    strike_out_battery(manager)
    for shown in [ann.get("/bill"), al.get("/bills/ANN"), manager.get("/bills/ann")] {
      expect shown.body == bill.body
    }
  })
}

test "each piece is charged by itself, without what's missing, unless it's free" with scenarios {
  with_server(() => {
    (_, ann) = (open_yard(), sign_up("ann"))
    trip = start_trip(ann, [], ["lamp"])
    expect trip.answer(1, "base", "oil", "no").status() == 204
    expect trip.answer(1, "battery", "present", "no").status() == 204
    for part in ["shade", "cable"] { expect trip.report(1, part, "removed").status() == 204 }
    expect trip.arrive("south").status() == 204
    expect trip.drop(1, "base", "electricals").status() == 204
    expect trip.arrive("last").status() == 204 and trip.drop(1, "shade", "press").status() == 204
    expect trip.drop(1, "cable", "cable").status() == 204
    expect owed(ann) == 700
    expect charges(ann.get("/bill")) == [
      `"Old lamp: Shade" 1 "Bulky waste press" 500`,
      `"Old lamp: Base" 1 "Small electricals" 200`,
    ]
  })
}

test "only staff see another's bill, or learn whether a name exists" with scenarios {
  with_server(() => {
    (_, al, cy) = (open_yard(), hire("al"), sign_up("cy"))
    for name in ["al", "cy", "nobody"] { expect cy.get("/bills/{name}").status() == 403 }
    expect al.get("/bills/nobody").status() == 404 and anonymous().get("/bill").status() == 401
    expect al.get(drop_toys(cy, 1).path).status() == 404
  })
}

test "a bill lists the latest 100 charges, and the older ones are still owed" with scenarios {
  with_server(() => {
    (_, ann) = (open_yard(), sign_up("ann"))
    for quantity in 1..=102 {
      expect ann.delete(drop_toys(ann, quantity).path).status() == 204
    }

    expect owed(ann) == 200 * 102 * 103 / 2
    expect rows(ann.get("/bill"), "charges", ["quantity"])
      == List.filled_by(100, at => "{102 - at}")
    expect stored_rows("ledger.charges").size == 100
  })
}

test "staff see who owes most, and nobody who owes nothing" with scenarios {
  with_server(() => {
    (manager, al, bea, ann) = (open_yard(), hire("al"), hire("bea"), sign_up("ann"))
    pay_in_two_parts(ann, al, bea)
    _ = bring(sign_up("cy"), "toy").at("south")
    expect al.get("/bills").body == `{"bills":[]}` and ann.get("/bills").status() == 403
    for resident in [bea, al] { _ = drop_toys(resident, 1) }
    expect void(manager, 1).status() == 204
    expect rows(al.get("/bills"), "bills", ["name", "owed_cents"])
      == [`"ann" 250`, `"al" 200`, `"bea" 200`]
  })
}

test "only the 100 largest bills are listed, and a tie for the last place goes by name"
    with scenarios {
  with_server(() => {
    (_, al) = (open_yard(), hire("al"))
    for number in 0..102 { _ = drop_toys(sign_up("r{100 + (number + 50) % 102}"), 1) }
    _ = drop_toys(sign_up("zoe"), 2)
    names = column(al.get("/bills"), "bills", "name")
    expect names[0] == "zoe" and names[1..] == List.filled_by(99, at => "r{100 + at}")
  })
}

fn Trip.leave(self) {
  expect @arrive("out").status() == 204 and @finish().status() == 204
}

test "her guide gives a drop's fee, and at the exit says to pay for as long as she owes"
    with scenarios {
  with_server(() => {
    (manager, al, bea) = (open_yard(), hire("al"), hire("bea"))
    trip = bring(sign_up("ann"), "toy", 3).at("south")
    expect trip.guide().json_at("fees")
      == `{"dropped_cents":0,"planned_cents":600,"total_cents":600,"owed_cents":0}`
    expect trip.next()
      == "drop: Put this in Small electricals. 3 x Plastic toy: Body + Battery. The fee is 6.00."
    expect trip.drop(1, "body", "electricals").status() == 204
    expect trip.guide().int_at("fees.owed_cents") == 600
    trip.leave()
    expect trip.next() == "pay: Pay an attendant 6.00."
    expect pay(al, "ann", 250, "cash").status() == 201
    expect trip.next() == "pay: Pay an attendant 3.50."
    expect pay(bea, "ann", 350, "card").status() == 201
    expect trip.next() == "done: Your visit is over."
    expect void(manager, 1).status() == 204 and trip.next() == "pay: Pay an attendant 2.50."

    // One bill covers all of her visits.
    _ = drop_toys(trip.resident, 1)
    expect trip.next() == "pay: Pay an attendant 4.50."
  })
}

test "a load that's all free gives no fee, no charge and no step to pay" with scenarios {
  with_server(() => {
    (_, al, cy) = (open_yard(), hire("al"), sign_up("cy"))
    trip = start_trip(cy, ["cutters"], ["lamp"])
    trip.answer_for_lamp(1)
    expect trip.answer(1, "battery", "present", "no").status() == 204
    for part in ["shade", "cable"] { expect trip.report(1, part, "removed").status() == 204 }
    for (place, part, container) in [
      ("first", "base", "metal"),
      ("north", "shade", "glass"),
      ("last", "cable", "cable"),
    ] {
      expect trip.arrive(place).status() == 204
      expect trip.next().starts_with("drop: ") and not trip.next().contains("fee")
      expect trip.drop(1, part, container).status() == 204
    }

    trip.leave()
    expect trip.next() == "done: Your visit is over."
    expect cy.get("/bill").body == `{"name":"cy","owed_cents":0,"charges":[],"receipts":[]}`
    expect al.get("/bills").body == `{"bills":[]}`
  })
}

test "a bill outlasts her visits but not her account, and receipts outlast both" with scenarios {
  is_full = each(false, true)
  with_server(() => {
    start(["KEEP_VISITS_SECONDS=4"])
    (manager, al, ann) = (open_yard(), hire("al"), sign_up("ann"))
    trips = [drop_toys(ann, 1), drop_toys(ann, 1)]
    expect ann.delete(trips[0].path).status() == 204
    expect becomes_true(10s, () => stored_rows("visits").is_empty())
    restart_after_power_loss()
    expect owed(ann) == 400 and charges(ann.get("/bill")).size == 2
    expect is_conflict(ann.delete("/me"), "unpaid")
    expect pay(al, "ann", 100, "cash").status() == 201

    runtime.simulate_memory_shortage(is_full)
    expect manager.delete("/accounts/ann").status() == 204
    expect al.get("/bills").body == `{"bills":[]}` and al.get("/bills/ann").status() == 404
    expect becomes_true(10s, () => stored_rows("ledger.balances").is_empty())
    expect stored_rows("ledger.charges").is_empty()
    runtime.simulate_memory_shortage(false)

    (successor, empty) =
      (sign_up("ann"), `{"name":"ann","owed_cents":0,"charges":[],"receipts":[]}`)
    expect successor.get("/bill").body == empty and takings(al, today) == [`"al" 100 0 0`]
    expect void(manager, 1).status() == 204 and takings(al, today).is_empty()
    expect successor.get("/bill").body == empty and stored_rows("ledger.balances").is_empty()
  })
}

test "once she has paid she may leave, even with no room left" with scenarios {
  is_full = each(false, true)
  with_server(() => {
    (_, al, bea, ann) = (open_yard(), hire("al"), hire("bea"), sign_up("ann"))
    pay_in_two_parts(ann, al, bea)
    runtime.simulate_memory_shortage(is_full)
    expect under_key(ann, "bye").delete("/me").status() == 204
    expect ann.get("/bill").status() == 401
    expect becomes_true(10s, () => stored_rows("ledger.charges").is_empty())
    expect takings(al, today).size == 2
  })
}

test "she can't leave a debt behind by racing with a drop" with scenarios {
  with_server(() => {
    _ = open_yard()
    trip = bring(sign_up("ann"), "toy").at("south")
    statuses = simulate(only: [], () => tasks.map_index(2, caller => {
      if caller == 0 {
        trip.resident.delete("/me").status()
      } else {
        trip.drop(1, "body", "electricals").status()
      }
    }))

    expect statuses == [204, 401] or statuses == [409, 204]
  })
}

test "a payment and a void that race with her removal leave nobody owing" with scenarios {
  with_server(() => {
    (manager, al) = (open_yard(), hire("al"))
    _ = drop_toys(sign_up("ann"), 1)
    expect pay(al, "ann", 100, "cash").status() == 201
    statuses = simulate(only: [], () => tasks.map_index(3, caller => match caller {
      0 => manager.delete("/accounts/ann").status()
      1 => void(manager, 1).status()
      else => pay(al, "ann", 50, "card").status()
    }))

    expect statuses[..2] == [204, 204] and al.get("/bills").body == `{"bills":[]}`
    expect (statuses[2], takings(al, today).size) is (201, 1) | (404, 0)
    expect becomes_true(10s, () => stored_rows("ledger.balances").is_empty())
  })
}

type Person = max | al | ann
type Hundreds = Int where 1 <= it <= 4
type ReceiptNumber = Int where 1 <= it <= 4

type TillAction =
  | drop(Person)
  | collect(Person, Person, Hundreds, Method)  // The first takes it from the second.
  | void(ReceiptNumber)
  | replace_ann
  | crash

type TillActions = List<TillAction> where it.size <= 24

// Its payer is none once she has gone.
data PlainReceipt {
  payer: Person?,
  taker: Person,
  cents: Int,
  method: Method,
  is_void: Bool = false,
}

// Every charge and receipt, from which each total is worked out afresh. A charge is always 200.
data PlainLedger { charges: List<Person> = [], receipts: List<PlainReceipt> = [] }

fn PlainLedger.total(self, counts: fn(PlainReceipt) -> Bool) -> Int {
  @receipts.filter(each => not each.is_void and counts(each)).sum(each => each.cents)
}

fn PlainLedger.owed(self, person: Person) -> Int {
  200 * @charges.count(payer => payer == person) - @total(each => each.payer == person)
}

fn PlainLedger.takings(self) -> List<Text> {
  [Person.al, :max].filter(taker => @total(each => each.taker == taker) > 0).map(taker => {
    totals = Method.all.map(method => @total(each => each.taker == taker and each.method == method))
    "{json.quote(taker.name)} {totals[0]} {totals[1]} {totals[2]}"
  })
}

// Takes the action on the server too, and compares the replies.
fn PlainLedger.act(edit self, edit clients: List<TestClient>, action: TillAction) {
  match action {
    :drop(person) => {
      _ = drop_toys(clients[Int(person)], 1)
      @charges.push(person)
    }
    :collect(taker, payer, hundreds, method) => {
      cents = 100 * hundreds
      is_allowed = taker != payer and (taker is :max or (taker is :al and method is not :waived))
      status = if not is_allowed { 403 } else if cents > @owed(payer) { 409 } else { 201 }
      expect pay(clients[Int(taker)], payer.name, cents, method.name).status() == status
      if status == 201 { @receipts.push(PlainReceipt { payer, taker, cents, method }) }
    }
    :void(number) => {
      status = if number > @receipts.size {
        404
      } else if @receipts[number - 1].is_void {
        409
      } else {
        204
      }

      expect void(clients[Int(Person.max)], number).status() == status
      if status == 204 { @receipts[number - 1].is_void = true }
    }
    :replace_ann => {
      owes = @owed(:ann) > 0
      expect clients[Int(Person.ann)].delete("/me").status() == if owes { 409 } else { 204 }
      if owes {
        expect clients[Int(Person.max)].delete("/accounts/ann").status() == 204
      }

      clients[Int(Person.ann)] = sign_up("ann")
      @charges.retain(payer => payer is not :ann)
      for edit receipt in @receipts {
        if receipt.payer == Person.ann { receipt.payer = none }
      }
    }
    :crash => restart_after_power_loss()
  }
}

test "bills and takings agree with a plain list of charges and receipts" (actions: TillActions)
    with scenarios {
  set_time_limit(5m)
  with_server(() => {
    (manager, al) = (open_yard(), hire("al"))
    var clients: List<TestClient> = [manager, al, sign_up("ann")], model = PlainLedger {}
    opening: List<TillAction> = [
      :drop(:max),
      :drop(:al),
      :drop(:ann),
      :collect(:al, :ann, 1, :cash),
    ]
    for action in opening + actions {
      model.act(edit clients, action)
      expect takings(al, today) == model.takings()
      for person in Person.all {
        bill = clients[Int(person)].get("/bill")
        expect bill.int_at("owed_cents") == model.owed(person)
        expect bill.int_at("charges.size") == model.charges.count(payer => payer == person)
        expect bill.int_at("receipts.size") == model.receipts.count(each => each.payer == person)
      }
    }
  })
}

// Creates one resident. The next two tests find each route by themselves, and copy the requests
// that are sent here.
fn set_up_customer(name: Str) -> Customer {
  (resident, spare, manager) = (sign_up(name), log_in(name), log_in("max"))
  describe_samples(manager)
  soiled = samples.toy_json.replace(`"name": "Body",`, `"name": "Body", "contaminants": ["paint"],`)
  expect manager.put("/catalog/painted-toy", soiled).status() == 204
  expect close(manager, "cable").status() == 204
  for role in ["attendant", "resident"] { expect appoint(name, role).status() == 204 }
  _ = sign_up("{name}-twin")
  expect manager.delete("/accounts/{name}-twin").status() == 204

  trip = start_trip(resident, [name], ["lamp", "toy"])
  expect trip.answer(1, "base", "oil", "no").status() == 204
  expect trip.report(1, "shade", "removed").status() == 204
  expect trip.arrive("south").status() == 204
  expect trip.drop(2, "body", "electricals").status() == 204
  expect trip.confirm(1).status() == 204
  expect trip.add("lamp", 3).status() == 201 and trip.split(3, 1).status() == 201
  expect pay(manager, name, 50, "cash").status() == 201
  expect void(manager, pay(manager, name, 150, "waived").int_at("number")).status() == 204
  expect pay(manager, name, 150, "card").status() == 201  // so that she may leave
  Customer {
    people: [resident],
    leavers: [(spare, spare.new_request("POST", "/logout", ""))],
    staff: [manager],
    staff_only: [
      "PUT /yard/*",
      "PUT DELETE /catalog/*",
      "PUT /roles",
      "GET DELETE /accounts/*",
      "/bills/*",
      "/receipts/*",
      "/takings/*",
    ],
  }
}

test "each route keeps residents apart" with scenarios {
  set_time_limit(5m)
  access_test.run(with_server, set_up_customer, [:shared("GET /yard/*"), :shared("GET /catalog/*")])
}

// This sends thousands of generated requests, and fails if one breaks a rule in state.stet, causes
// a panic or gets a 500.
test "no sequence of requests breaks a rule" (seed: request_search.Seed) with scenarios {
  set_time_limit(5m)
  request_search.run(with_server, seed, set_up_customer)
}

// Starts a visit with one item, and returns the reply that has its id.
fn start_secret_visit(resident: TestClient, tool: Text, kind: Str, quantity: Int) -> Reply {
  reply = resident.post("/visits", json.object().put("tools", [tool]).finish())
  expect Trip { resident, path: "/visits/{reply.text_at("id")}" }.add(kind, quantity).status()
    == 201
  reply
}

// The outsider calls every route with each id and word of the scene, so the scene is kept small.
test "no resident can tell that Ann has made a visit, and no manager what's in it" with scenarios {
  set_time_limit(5m)
  is_manager = each(false, true)
  two_worlds.run(with_server, worlds => {
    (manager, ann, bo) = (log_in("max"), sign_up("ann"), sign_up("bo"))
    expect manager.put("/yard", samples.layout_json).status() == 204
    describe(manager, "teddy", samples.teddy(has_battery: false))
    if is_manager { describe_toy(manager, [samples.toy().parts[0]]) }
    outsider = if is_manager { manager } else { bo }
    expect start_trip(outsider, [], ["teddy"]).drop(1, "body", "press").status() == 409
    started = if is_manager {
      worlds.secretly_either(
        ann,
        [manager],
        () => start_secret_visit(ann, "crowbar", "teddy", 1),
        () => start_secret_visit(ann, "saw", "toy", 7),
      )
    } else {
      worlds.secretly(ann, [bo], () => start_secret_visit(ann, "crowbar", "teddy", 1))
    }

    stolen = Trip { resident: outsider, path: "/visits/{started.text_at("id")}" }
    expect stolen.drop(1, "body", "press").status() == 404 and stolen.split(1, 1).status() == 404
    expect pay(outsider, "ann", 1, "cash").status() == if is_manager { 409 } else { 403 }
  })
}

test "no resident can tell that Ann has been charged or has paid" with scenarios {
  set_time_limit(5m)
  two_worlds.run(with_server, worlds => {
    (manager, ann, bo) = (log_in("max"), sign_up("ann"), sign_up("bo"))
    expect manager.put("/yard", samples.layout_json).status() == 204
    describe_toy(manager, [samples.toy().parts[0]])
    his = drop_toys(bo, 1)
    _ = worlds.secretly(ann, [bo], () => {
      _ = drop_toys(ann, 3)
      pay(manager, "ann", 250, "cash")
    })

    expect pay(bo, "ann", 1, "cash").status() == 403 and void(bo, 1).status() == 403
    expect his.report(1, "body", "stuck").status() == 409 and bo.delete("/me").status() == 409
    expect his.split(1, 1).status() == 409
    worlds.also_get(["/bills/ann", "/takings/{today}"])
  })
}
