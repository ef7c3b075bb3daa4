// Each drop is charged to a bill, which outlasts her visits and goes with her account.
import runtime
import tasks
import server/scenarios { anonymous, becomes_true, move_clock, start, stored_rows }
import ../main { with_server }
import ../samples
import ./clients { column, is_conflict, restart_after_power_loss, rows, sign_up, under_key }
import ./staff { hire, open_yard, pay, pay_in_two_parts, strike_out_battery, takings, today, void }
import ./trips { bring, charges, drop_toys, owed, start_trip, Trip }

fn Trip.leave(self) {
  expect @arrive("out").status() == 204 and @finish().status() == 204
}

test "a drop is charged at once, with the names and the fee that applied then" with scenarios {
  with_server(() => {
    (manager, al, ann) = (open_yard(), hire("al"), sign_up("ann"))
    trip = bring(ann, "toy", 3).at("south")
    expect owed(ann) == 0 and charges(ann.get("/bill")).is_empty()
    move_clock(1h)
    for status in [204, 409] {
      expect trip.drop(1, "body", "electricals").status() == status
    }

    bill = ann.get("/bill")
    expect bill.text_at("name") == "ann" and bill.int_at("owed_cents") == 600
    expect charges(bill) == [`"Plastic toy: Body + Battery" 3 "Small electricals" 600`]
    expect bill.text_at("charges.0.at").starts_with("2027-03-01T10:0")

    dearer = samples.layout_json.replace(`"fee_cents": 200`, `"fee_cents": 350`)
    expect manager.put("/yard", dearer.replace("Small electricals", "Gadgets")).status() == 204
    strike_out_battery(manager)
    for shown in [ann.get("/bill"), al.get("/bills/ANN"), manager.get("/bills/ann")] {
      expect shown.body == bill.body
    }
  })
}

test "each piece is charged by itself, without what's missing, unless it's free" with scenarios {
  with_server(() => {
    (_, ann) = (open_yard(), sign_up("ann"))
    trip = start_trip(ann, [], ["lamp"])
    expect trip.answer(1, "base", "oil", "no").status() == 204
    expect trip.answer(1, "battery", "present", "no").status() == 204
    for part in ["shade", "cable"] { expect trip.report(1, part, "removed").status() == 204 }
    expect trip.arrive("south").status() == 204
    expect trip.drop(1, "base", "electricals").status() == 204
    expect trip.arrive("last").status() == 204 and trip.drop(1, "shade", "press").status() == 204
    expect trip.drop(1, "cable", "cable").status() == 204
    expect owed(ann) == 700
    expect charges(ann.get("/bill")) == [
      `"Old lamp: Shade" 1 "Bulky waste press" 500`,
      `"Old lamp: Base" 1 "Small electricals" 200`,
    ]
  })
}

test "a bill lists the latest 100 charges, and the older ones are still owed" with scenarios {
  with_server(() => {
    (_, ann) = (open_yard(), sign_up("ann"))
    for quantity in 1..=102 {
      expect ann.delete(drop_toys(ann, quantity).path).status() == 204
    }

    expect owed(ann) == 200 * 102 * 103 / 2
    expect rows(ann.get("/bill"), "charges", ["quantity"])
      == List.filled_by(100, at => "{102 - at}")
    expect stored_rows("ledger.charges").size == 100
  })
}

test "her guide gives a drop's fee, and at the exit says to pay for as long as she owes"
    with scenarios {
  with_server(() => {
    (manager, al, bea) = (open_yard(), hire("al"), hire("bea"))
    trip = bring(sign_up("ann"), "toy", 3).at("south")
    expect trip.guide().json_at("fees")
      == `{"dropped_cents":0,"planned_cents":600,"total_cents":600,"owed_cents":0}`
    expect trip.next()
      == "drop: Put this in Small electricals. 3 x Plastic toy: Body + Battery. The fee is 6.00."
    expect trip.drop(1, "body", "electricals").status() == 204
    expect trip.guide().int_at("fees.owed_cents") == 600
    trip.leave()
    expect trip.next() == "pay: Pay an attendant 6.00."
    expect pay(al, "ann", 250, "cash").status() == 201
    expect trip.next() == "pay: Pay an attendant 3.50."
    expect pay(bea, "ann", 350, "card").status() == 201
    expect trip.next() == "done: Your visit is over."
    expect void(manager, 1).status() == 204 and trip.next() == "pay: Pay an attendant 2.50."

    // One bill covers all of her visits.
    _ = drop_toys(trip.resident, 1)
    expect trip.next() == "pay: Pay an attendant 4.50."
  })
}

test "a load that's all free gives no fee, no charge and no step to pay" with scenarios {
  with_server(() => {
    (_, al, cy) = (open_yard(), hire("al"), sign_up("cy"))
    trip = start_trip(cy, ["cutters"], ["lamp"])
    trip.answer_for_lamp(1)
    expect trip.answer(1, "battery", "present", "no").status() == 204
    for part in ["shade", "cable"] { expect trip.report(1, part, "removed").status() == 204 }
    for (place, part, container) in [
      ("first", "base", "metal"),
      ("north", "shade", "glass"),
      ("last", "cable", "cable"),
    ] {
      expect trip.arrive(place).status() == 204
      expect trip.next().starts_with("drop: ") and not trip.next().contains("fee")
      expect trip.drop(1, part, container).status() == 204
    }

    trip.leave()
    expect trip.next() == "done: Your visit is over."
    expect cy.get("/bill").body == `{"name":"cy","owed_cents":0,"charges":[],"receipts":[]}`
    expect al.get("/bills").body == `{"bills":[]}`
  })
}

test "only staff see another's bill, or learn whether a name exists" with scenarios {
  with_server(() => {
    (_, al, cy) = (open_yard(), hire("al"), sign_up("cy"))
    for name in ["al", "cy", "nobody"] { expect cy.get("/bills/{name}").status() == 403 }
    expect al.get("/bills/nobody").status() == 404 and anonymous().get("/bill").status() == 401
    expect al.get(drop_toys(cy, 1).path).status() == 404
  })
}

test "staff see who owes most, and nobody who owes nothing" with scenarios {
  with_server(() => {
    (manager, al, bea, ann) = (open_yard(), hire("al"), hire("bea"), sign_up("ann"))
    pay_in_two_parts(ann, al, bea)
    _ = bring(sign_up("cy"), "toy").at("south")
    expect al.get("/bills").body == `{"bills":[]}` and ann.get("/bills").status() == 403
    for resident in [bea, al] { _ = drop_toys(resident, 1) }
    expect void(manager, 1).status() == 204
    expect rows(al.get("/bills"), "bills", ["name", "owed_cents"])
      == [`"ann" 250`, `"al" 200`, `"bea" 200`]
  })
}

test "only the 100 largest bills are listed, and a tie for the last place goes by name"
    with scenarios {
  with_server(() => {
    (_, al) = (open_yard(), hire("al"))
    for number in 0..102 { _ = drop_toys(sign_up("r{100 + (number + 50) % 102}"), 1) }
    _ = drop_toys(sign_up("zoe"), 2)
    names = column(al.get("/bills"), "bills", "name")
    expect names[0] == "zoe" and names[1..] == List.filled_by(99, at => "r{100 + at}")
  })
}

test "a bill outlasts her visits but not her account, and receipts outlast both" with scenarios {
  is_full = each(false, true)
  with_server(() => {
    start(["KEEP_VISITS_SECONDS=4"])
    (manager, al, ann) = (open_yard(), hire("al"), sign_up("ann"))
    trips = [drop_toys(ann, 1), drop_toys(ann, 1)]
    expect ann.delete(trips[0].path).status() == 204
    expect becomes_true(10s, () => stored_rows("visits").is_empty())
    restart_after_power_loss()
    expect owed(ann) == 400 and charges(ann.get("/bill")).size == 2
    expect is_conflict(ann.delete("/me"), "unpaid")
    expect pay(al, "ann", 100, "cash").status() == 201

    runtime.simulate_memory_shortage(is_full)
    expect manager.delete("/accounts/ann").status() == 204
    expect al.get("/bills").body == `{"bills":[]}` and al.get("/bills/ann").status() == 404
    expect becomes_true(10s, () => stored_rows("ledger.balances").is_empty())
    expect stored_rows("ledger.charges").is_empty()
    runtime.simulate_memory_shortage(false)

    (successor, empty) =
      (sign_up("ann"), `{"name":"ann","owed_cents":0,"charges":[],"receipts":[]}`)
    expect successor.get("/bill").body == empty and takings(al, today) == [`"al" 100 0 0`]
    expect void(manager, 1).status() == 204 and takings(al, today).is_empty()
    expect successor.get("/bill").body == empty and stored_rows("ledger.balances").is_empty()
  })
}

test "once she has paid she may leave, even with no room left" with scenarios {
  is_full = each(false, true)
  with_server(() => {
    (_, al, bea, ann) = (open_yard(), hire("al"), hire("bea"), sign_up("ann"))
    pay_in_two_parts(ann, al, bea)
    runtime.simulate_memory_shortage(is_full)
    expect under_key(ann, "bye").delete("/me").status() == 204
    expect ann.get("/bill").status() == 401
    expect becomes_true(10s, () => stored_rows("ledger.charges").is_empty())
    expect takings(al, today).size == 2
  })
}

test "she can't leave a debt behind by racing with a drop" with scenarios {
  with_server(() => {
    _ = open_yard()
    trip = bring(sign_up("ann"), "toy").at("south")
    statuses = simulate(only: [], () => tasks.map_index(2, caller => {
      if caller == 0 {
        trip.resident.delete("/me").status()
      } else {
        trip.drop(1, "body", "electricals").status()
      }
    }))

    expect statuses == [204, 401] or statuses == [409, 204]
  })
}

test "a payment and a void that race with her removal leave nobody owing" with scenarios {
  with_server(() => {
    (manager, al) = (open_yard(), hire("al"))
    _ = drop_toys(sign_up("ann"), 1)
    expect pay(al, "ann", 100, "cash").status() == 201
    statuses = simulate(only: [], () => tasks.map_index(3, caller => match caller {
      0 => manager.delete("/accounts/ann").status()
      1 => void(manager, 1).status()
      else => pay(al, "ann", 50, "card").status()
    }))

    expect statuses[..2] == [204, 204] and al.get("/bills").body == `{"bills":[]}`
    expect (statuses[2], takings(al, today).size) is (201, 1) | (404, 0)
    expect becomes_true(10s, () => stored_rows("ledger.balances").is_empty())
  })
}
