// A resident splits an item whose members turn out to differ.
import runtime
import tasks
import server/scenarios { TestClient }
import ../main { with_server }
import ../samples
import ./clients { column, is_conflict, log_in, restart_after_power_loss, rows, sign_up }
import ./staff { close, correct, describe, describe_toy, open_yard }
import ./trips { bring, charges, drop_rows, owed, start_trip, Trip }

// Each item's number and quantity.
fn Trip.quantities(self) -> List<Text> { rows(@guide(), "items", ["number", "quantity"]) }

// She has put the shades of three lamps in the press, and has dropped nothing else.
fn drop_shades(resident: TestClient) -> Trip {
  trip = bring(resident, "lamp", 3)
  trip.answer_for_lamp(1)
  expect trip.report(1, "shade", "removed").status() == 204
  expect trip.arrive("last").status() == 204 and trip.drop(1, "shade", "press").status() == 204
  trip
}

test "she splits her toys, and answers for each lot" with scenarios {
  with_server(() => {
    _ = open_yard()
    trip = bring(sign_up("ann"), "toy", 5, tools: ["screwdriver"])
    expect trip.planned_cents() == 1_000
    split = trip.split(1, 2)
    expect split.status() == 201 and split.body == `{"number":2}`
    expect trip.quantities() == ["1 3", "2 2"]
    expect trip.next() == "answer: 3 x Plastic toy (item 1): Is there a battery in it?"
    expect trip.answer(1, "battery", "present", "no").status() == 204
    expect trip.answer(2, "battery", "present", "yes").status() == 204
    expect trip.next()
      == "take_apart: Take this off. 2 x Plastic toy (item 2): Battery. Unscrew the flap."
    expect trip.planned_cents() == 1_000
  })
}

test "the toys that she splits off lose her answer, and only the rest are charged" with scenarios {
  with_server(() => {
    expect close(open_yard(), "electricals").status() == 204
    trip = bring(sign_up("ann"), "toy", 5)
    expect trip.answer(1, "battery", "present", "no").status() == 204
    expect trip.planned_cents() == 2_500
    trip.expect_bound_for("press")

    expect trip.split(1, 2).status() == 201 and trip.planned_cents() == 1_500
    expect trip.guide().json_at("items.0.parts.1.answers") == `{"present":"no"}`
    expect trip.next() == "answer: 2 x Plastic toy (item 2): Is there a battery in it?"
    expect trip.answer(2, "battery", "present", "unsure").status() == 204
    expect column(trip.guide(), "take_home", "piece.item") == ["2"]

    expect trip.arrive("last").status() == 204 and trip.drop(1, "body", "press").status() == 204
    expect is_conflict(trip.drop(2, "body", "press"), "not_accepted")
    expect owed(trip.resident) == 1_500
    expect charges(trip.resident.get("/bill")) == [`"Plastic toy: Body" 3 "Bulky waste press" 1500`]
  })
}

test "what she has taken off is off in both items, even after a restart" with scenarios {
  with_server(() => {
    _ = open_yard()
    trip = bring(sign_up("ann"), "lamp", 3, tools: ["cutters"])
    trip.answer_for_lamp(1)
    expect trip.answer(1, "battery", "present", "no").status() == 204
    for part in ["shade", "cable"] { expect trip.report(1, part, "removed").status() == 204 }
    expect trip.split(1, 1).status() == 201

    restart_after_power_loss()
    guide = trip.guide()
    expect trip.quantities() == ["1 2", "2 1"]
    expect rows(guide, "items.0.parts", ["answers"])
      == [`{"oil":"no"}`, `{"material":"glass"}`, `{}`, `{"present":"no"}`]
    expect rows(guide, "items.1.parts", ["answers"]) == [`{}`, `{}`, `{}`, `{}`]
    for item in 0..2 {
      joints = [1, 2, 3].map(part => guide.text_at("items.{item}.parts.{part}.joint"))
      expect joints == ["removed", "removed", "attached"]
    }

    expect trip.next() == "answer: Old lamp (item 2): Is the base oily?"
    expect trip.answer(2, "base", "oil", "yes").status() == 204
    expect trip.answer(2, "shade", "material", "glass").status() == 204
    expect trip.answer(2, "battery", "present", "no").status() == 204
    expect trip.planned().filter(piece => piece.contains("base"))
      == [`1 2 "base" "metal"`, `2 1 "base" "hazardous"`]
    expect trip.planned_cents() == 800
  })
}

test "a withdrawn kind can be split, and split again, and a repeat splits nothing" with scenarios {
  with_server(() => {
    _ = open_yard()
    trip = bring(sign_up("ann"), "toy", 5)
    expect trip.add("lamp").int_at("number") == 2
    expect trip.resident.delete("{trip.path}/items/2").status() == 204
    expect log_in("max").delete("/catalog/toy").status() == 204
    for _ in 0..2 {
      expect trip.under_key("three").split(1, 3).int_at("number") == 3
    }

    expect trip.split(3, 1).int_at("number") == 4
    expect trip.quantities() == ["1 2", "3 2", "4 1"]
  })
}

test "what she dropped before a split stays dropped in both items, and is paid for once"
    with scenarios {
  with_server(() => {
    (_, ann) = (open_yard(), sign_up("ann"))
    trip = drop_shades(ann)
    bill = ann.get("/bill").body
    dearer = samples.layout_json.replace(`"fee_cents": 500`, `"fee_cents": 900`)
    expect log_in("max").put("/yard", dearer).status() == 204
    expect close(log_in("max"), "press").status() == 204
    expect trip.arrive("south").status() == 204 and trip.split(1, 1).status() == 201

    restart_after_power_loss()
    guide = trip.guide()
    expect drop_rows(guide, "dropped") == [`1 2 "shade" "press"`, `2 1 "shade" "press"`]
    expect guide.int_at("fees.dropped_cents") == 1_500 and ann.get("/bill").body == bill
    expect rows(guide, "items.1.parts", ["answers"]) == [`{}`, `{"material":"glass"}`, `{}`, `{}`]
    expect trip.next() == "answer: Old lamp (item 2): Is the base oily?"
    for item in [1, 2] {
      expect is_conflict(trip.drop(item, "shade", "electricals"), "already_dropped")
      expect is_conflict(ann.delete("{trip.path}/items/{item}"), "already_dropped")
    }

    expect trip.drop(1, "base", "electricals").status() == 204 and owed(ann) == 1_900
    expect is_conflict(trip.split(1, 1), "already_dropped") and trip.quantities() == ["1 2", "2 1"]
  })
}

test "a split puts no battery in the press, where she has said that there was none" with scenarios {
  with_server(() => {
    (manager, toy) = (open_yard(), samples.toy().parts)
    describe_toy(manager, toy + [samples.teddy(has_battery: false).parts[1]])
    trip = bring(sign_up("ann"), "toy", 5)
    expect trip.answer(1, "battery", "present", "no").status() == 204
    expect trip.report(1, "bell", "removed").status() == 204
    expect trip.arrive("last").status() == 204 and trip.drop(1, "body", "press").status() == 204

    expect trip.split(1, 2).status() == 201
    expect rows(trip.guide(), "dropped", ["piece.parts"]) == [`["body"]`, `["body"]`]
    expect is_conflict(trip.answer(2, "battery", "present", "yes"), "already_dropped")
  })
}

test "a split doesn't shake off what staff found once she had begun to unload" with scenarios {
  (is_split_first, is_battery) = (each(false, true), each(false, true))
  with_server(() => {
    manager = open_yard()
    describe(manager, "teddy", samples.teddy(has_battery: false))
    trip = bring(sign_up("ann"), "teddy", 3)
    expect trip.report(1, "bell", "removed").status() == 204
    expect trip.arrive("first").status() == 204 and trip.drop(1, "bell", "metal").status() == 204

    if is_split_first { expect trip.split(1, 1).status() == 201 }
    if is_battery {
      describe(manager, "teddy", samples.teddy(has_battery: true))
      describe(manager, "teddy", samples.teddy(has_battery: false))
    } else {
      correct(manager, "teddy", "body", body => body.contaminants = ["asbestos"])
    }

    if not is_split_first { expect trip.split(1, 1).status() == 201 }
    expect trip.arrive("last").status() == 204
    expect column(trip.guide(), "take_home", "piece.item") == ["1", "2"]
    for item in [1, 2] {
      expect is_conflict(trip.drop(item, "body", "press"), "not_accepted")
    }
  })
}

test "a split needs a good quantity, and an item in an open visit of her own" with scenarios {
  with_server(() => {
    _ = open_yard()
    trip = bring(sign_up("ann"), "toy", 5)
    before = trip.guide().body
    for quantity in [5, 6, 1_000] { expect is_conflict(trip.split(1, quantity), "too_few") }
    for body in [`{"quantity":0}`, `{"quantity":1.5}`, `{"quantity":1001}`, `{}`] {
      refused = trip.resident.post("{trip.path}/items/1/split", body)
      expect refused.status() == 400 and refused.text_at("field") == "quantity"
    }

    expect trip.split(9, 1).status() == 404
    expect Trip { ..trip, resident: log_in("max") }.split(1, 1).status() == 404
    expect trip.guide().body == before
    expect trip.finish().status() == 204 and is_conflict(trip.split(1, 2), "finished")
    expect trip.quantities() == ["1 5"]
  })
}

test "a split counts towards her 50 items" with scenarios {
  with_server(() => {
    _ = open_yard()
    trip = start_trip(sign_up("ann"), [], [])
    for _ in 0..49 { expect trip.add("toy", 3).status() == 201 }
    expect trip.split(1, 1).int_at("number") == 50
    expect is_conflict(trip.split(2, 1), "load_full")
    expect trip.quantities() == ["1 2"] + List.filled_by(48, at => "{at + 2} 3") + ["50 1"]
  })
}

test "with no room, a split is refused and changes nothing, but a repeat gets its reply"
    with scenarios {
  with_server(() => {
    _ = open_yard()
    trip = bring(sign_up("ann"), "toy", 5)
    expect trip.under_key("two").split(1, 2).int_at("number") == 2
    before = trip.guide().body

    runtime.simulate_memory_shortage(true)
    expect trip.split(1, 1).status() == 507 and trip.under_key("one").split(1, 1).status() == 507
    expect trip.under_key("two").split(1, 2).int_at("number") == 2 and trip.guide().body == before

    runtime.simulate_memory_shortage(false)
    expect trip.split(1, 1).int_at("number") == 3
  })
}

test "a split that could be refused for several reasons gets the first of them" with scenarios {
  with_server(() => {
    _ = open_yard()
    trip = start_trip(sign_up("ann"), [], [])
    for _ in 0..50 { expect trip.add("toy", 2).status() == 201 }
    expect trip.arrive("south").status() == 204
    expect trip.drop(1, "body", "electricals").status() == 204
    expect trip.split(51, 2).status() == 404
    for item in [1, 2] { expect is_conflict(trip.split(item, 2), "too_few") }
    expect is_conflict(trip.split(1, 1), "already_dropped")
    expect is_conflict(trip.split(2, 1), "load_full")
    expect trip.finish().status() == 204 and is_conflict(trip.split(51, 1), "finished")
  })
}

test "splits that race with each other and with a drop lose no lamp, and charge each once"
    with scenarios {
  with_server(() => {
    (_, ann) = (open_yard(), sign_up("ann"))
    trip = bring(ann, "lamp", 3)
    expect trip.answer(1, "shade", "material", "glass").status() == 204
    expect trip.report(1, "shade", "removed").status() == 204
      and trip.arrive("last").status() == 204
    statuses = simulate(only: [], () => tasks.map_index(3, caller => {
      if caller == 0 { trip.drop(1, "shade", "press").status() } else { trip.split(1, 2).status() }
    }))

    expect statuses[0] == 204 and statuses[1..].sorted() == [201, 409]
    expect trip.quantities() == ["1 1", "2 2"]
    is_dropped_first = trip.guide().int_at("dropped.size") == 2
    expect trip.drop(2, "shade", "press").status() == if is_dropped_first { 409 } else { 204 }
    expect owed(ann) == 1_500 and trip.guide().int_at("fees.dropped_cents") == 1_500
  })
}

test "whatever fails, an acknowledged split is kept and a retry doesn't split twice"
    with scenarios {
  with_server(() => {
    _ = open_yard()
    trip = bring(sign_up("ann"), "toy", 5)
    reply = simulate(() => trip.under_key("two").split(1, 2))
    quantities = trip.quantities()
    expect quantities == ["1 3", "2 2"] or (quantities == ["1 5"] and reply.end is not :status(201))
    expect trip.under_key("two").split(1, 2).int_at("number") == 2
    expect trip.quantities() == ["1 3", "2 2"]
  })
}
