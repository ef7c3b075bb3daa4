// Staff take payments, void receipts and count the takings.
import runtime
import tasks
import server/scenarios { move_clock, Reply, wait }
import ../main { with_server }
import ./clients { is_conflict, restart_after_power_loss, rows, sign_up }
import ./staff { hire, open_yard, pay, pay_in_two_parts, pay_under_key, takings, today, void }
import ./trips { bring, drop_toys, owed }

fn receipts(bill: Reply) -> List<Text> {
  rows(bill, "receipts", ["number", "cents", "method", "taken_by", "is_void"])
}

test "staff take payments up to what she owes, and number the receipts" with scenarios {
  with_server(() => {
    (_, al, bea, ann) = (open_yard(), hire("al"), hire("bea"), sign_up("ann"))
    expect is_conflict(pay(al, "ann", 1, "cash"), "more_than_owed")
    _ = drop_toys(ann, 3)
    first = pay(al, "ann", 250, "cash")
    expect first.status() == 201 and first.body == ann.get("/bill").json_at("receipts.0")
    expect first.text_at("at").starts_with("2027-03-01T09:0") and owed(ann) == 350
    for cents in [351, Int.max_value()] {
      expect is_conflict(pay(al, "ann", cents, "cash"), "more_than_owed")
    }

    restart_after_power_loss()
    expect pay(bea, "ann", 350, "card").int_at("number") == 2 and owed(ann) == 0
    expect receipts(ann.get("/bill")) == [`2 350 "card" "bea" false`, `1 250 "cash" "al" false`]
    expect receipts(al.get("/bill")).is_empty()
  })
}

test "a payment needs the right caller, a known name and good values" with scenarios {
  with_server(() => {
    (manager, al, ann) = (open_yard(), hire("al"), sign_up("ann"))
    for resident in [ann, manager] { _ = drop_toys(resident, 1) }
    for name in ["ann", "max", "nobody"] {
      expect pay(ann, name, 1, "cash").status() == 403
        and pay(al, name, 1, "waived").status() == 403
    }

    for method in ["cash", "waived"] { expect pay(manager, "MAX", 1, method).status() == 403 }
    expect pay(al, "nobody", 1, "cash").status() == 404
    for cents in ["0", "-1", "1.5", `"1"`, "null", "99999999999999999999"] {
      refused = al.post("/bills/ann/payments", `{"method":"cash","cents":` + cents + "}")
      expect refused.status() == 400 and refused.text_at("field") == "cents"
    }

    expect pay(al, "ann", 1, "cheque").text_at("field") == "method"
    expect pay(manager, "ann", 200, "waived").int_at("number") == 1 and owed(ann) == 0
  })
}

test "a resident whose name is an address can pay, and be removed" with scenarios {
  with_server(() => {
    (manager, al) = (open_yard(), hire("al"))
    _ = drop_toys(sign_up("ann@example.com"), 1)
    expect pay(al, "ann@example.com", 50, "cash").status() == 201
    expect al.get("/bills/ann@example.com").int_at("owed_cents") == 150
    expect manager.delete("/accounts/ann@example.com").status() == 204
  })
}

test "a bill lists the latest 100 receipts" with scenarios {
  with_server(() => {
    (_, al, ann) = (open_yard(), hire("al"), sign_up("ann"))
    _ = drop_toys(ann, 1)
    for number in 1..=102 { expect pay(al, "ann", 1, "cash").int_at("number") == number }
    expect rows(ann.get("/bill"), "receipts", ["number"]) == List.filled_by(100, at => "{102 - at}")
    expect owed(ann) == 98
  })
}

test "of two payments at once of all that she owes, exactly one is taken" with scenarios {
  with_server(() => {
    (_, al, bea, ann) = (open_yard(), hire("al"), hire("bea"), sign_up("ann"))
    _ = drop_toys(ann, 3)
    replies =
      simulate(only: [], () => tasks.map([al, bea], staff => pay(staff, "ann", 600, "cash")))
    expect replies.map(reply => reply.status()).sorted() == [201, 409]
    expect rows(ann.get("/bill"), "receipts", ["number"]) == ["1"] and owed(ann) == 0

    _ = drop_toys(al, 1)
    expect pay(al, "al", 200, "cash").status() == 403
    expect pay(bea, "al", 200, "cash").int_at("number") == 2
  })
}

// The simulated shortage is 79%, where the store only takes a manager's additions. The scripts have
// attendants take payments when room is merely short.
test "with no room left, a manager still takes a payment, and no key is ignored" with scenarios {
  with_server(() => {
    (manager, al, ann) = (open_yard(), hire("al"), sign_up("ann"))
    _ = drop_toys(ann, 3)
    expect pay_under_key(al, 100).int_at("number") == 1
    runtime.simulate_memory_shortage(true)
    expect pay_under_key(al, 100).int_at("number") == 1 and pay_under_key(al, 1).status() == 507
    for _ in 0..2 { expect pay_under_key(manager, 150).int_at("number") == 2 }
    expect owed(ann) == 350
  })
}

test "whatever fails, an acknowledged receipt is kept and a retry isn't paid twice" with scenarios {
  with_server(() => {
    (_, al, ann) = (open_yard(), hire("al"), sign_up("ann"))
    _ = drop_toys(ann, 3)
    replies = simulate(() => tasks.map_index(2, at => pay_under_key(al, 100 + at)))
    for at, reply in replies {
      retried = pay_under_key(al, 100 + at)
      expect retried.status() == 201
      if reply.end is :status(201) { expect retried.body == reply.body }
    }

    expect rows(ann.get("/bill"), "receipts", ["number"]) == ["2", "1"] and owed(ann) == 399
  })
}

test "a manager voids a receipt once, and that amount is owed again" with scenarios {
  with_server(() => {
    (manager, al, bea, ann) = (open_yard(), hire("al"), hire("bea"), sign_up("ann"))
    pay_in_two_parts(ann, al, bea)
    for number in [1, 99] {
      expect void(al, number).status() == 403 and void(ann, number).status() == 403
    }

    for number in [-1, 0, 3] { expect void(manager, number).status() == 404 }
    expect void(manager, 1).status() == 204
    expect is_conflict(void(manager, 1), "already_void") and owed(ann) == 250

    expect pay(manager, "ann", 250, "waived").status() == 201 and owed(ann) == 0
    expect receipts(ann.get("/bill"))
      == [`3 250 "waived" "max" false`, `2 350 "card" "bea" false`, `1 250 "cash" "al" true`]
  })
}

test "a manager may void a receipt on his own bill" with scenarios {
  with_server(() => {
    (manager, al) = (open_yard(), hire("al"))
    _ = drop_toys(manager, 1)
    expect pay(al, "max", 200, "cash").int_at("number") == 1 and owed(manager) == 0
    expect void(manager, 1).status() == 204 and owed(manager) == 200
  })
}

test "voids that race with each other, a payment and a drop leave her bill exact" with scenarios {
  with_server(() => {
    (manager, al, bea, ann) = (open_yard(), hire("al"), hire("bea"), sign_up("ann"))
    pay_in_two_parts(ann, al, bea)
    trip = bring(ann, "toy").at("south")
    statuses = simulate(only: [], () => tasks.map_index(4, caller => match caller {
      0 => trip.drop(1, "body", "electricals").status()
      1 => pay(al, "ann", 450, "cash").status()
      else => void(manager, 1).status()
    }))

    expect statuses[0] == 204 and statuses[2..].sorted() == [204, 409]
    expect (statuses[1], owed(ann)) is (201, 0) | (409, 450)
  })
}

test "the takings add up each person's receipts that aren't void" with scenarios {
  with_server(() => {
    (manager, al, bea, ann) = (open_yard(), hire("al"), hire("bea"), sign_up("ann"))
    pay_in_two_parts(ann, al, bea)
    restart_after_power_loss()
    expect takings(al, today) == [`"al" 250 0 0`, `"bea" 0 350 0`]
    expect al.get("/takings/2027-02-28").body == `{"takings":[]}`
    expect void(manager, 1).status() == 204 and takings(al, today) == [`"bea" 0 350 0`]
    expect pay(manager, "ann", 250, "waived").status() == 201
    expect takings(manager, today) == [`"bea" 0 350 0`, `"max" 0 0 250`]

    for date in [today, "soon"] { expect ann.get("/takings/{date}").status() == 403 }
    for date in ["2027-02-29", "soon"] { expect al.get("/takings/{date}").status() == 404 }
    for date in ["0001-01-01", "9999-12-31"] { expect takings(al, date).is_empty() }
  })
}

test "a receipt counts on the day it was taken, in UTC, and so does its void" with scenarios {
  with_server(() => {
    (manager, al, bea) = (open_yard(), hire("al"), hire("bea"))
    _ = drop_toys(sign_up("ann"), 3)
    move_clock(14h + 58m)
    for staff in [bea, al, al] { expect pay(staff, "ann", 10, "cash").status() == 201 }
    expect pay(al, "ann", 5, "card").status() == 201
    move_clock(2m)
    expect pay(al, "ann", 100, "cash").status() == 201
    expect takings(al, today) == [`"al" 20 5 0`, `"bea" 10 0 0`]
    expect void(manager, 1).status() == 204 and takings(al, today) == [`"al" 20 5 0`]
    expect takings(al, "2027-03-02") == [`"al" 100 0 0`]
  })
}

test "receipts outlast their taker, and a successor of the same name has his own row"
    with scenarios {
  with_server(() => {
    (_, al, bea, ann) = (open_yard(), hire("al"), hire("bea"), sign_up("ann"))
    _ = drop_toys(ann, 3)
    expect pay(al, "ann", 250, "cash").status() == 201 and al.delete("/me").status() == 204
    successor = hire("al")
    expect pay(successor, "ann", 100, "cash").status() == 201
    wait(10s)
    expect takings(bea, today) == [`"al" 250 0 0`, `"al" 100 0 0`] and owed(ann) == 250
  })
}
