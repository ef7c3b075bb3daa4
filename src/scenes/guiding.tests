// A resident lists her load, and is led round the yard until she has dropped it.
import json
import runtime
import tasks
import server/scenarios { anonymous, Reply }
import ../main { with_server }
import ../samples
import ./clients { column, is_conflict, log_in, restart_after_power_loss, sign_up }
import ./staff { close, hire, open_yard, pay, reopen }
import ./trips { bring, owed, start_trip, Trip }

fn Trip.drop_toy_under_key(self, number: Int) -> Reply {
  @under_key("toy-{number}").drop(number, "body", "electricals")
}

test "a resident lists her load, and says what she knows of it" with scenarios {
  with_server(() => {
    ann = sign_up("ann")
    expect is_conflict(ann.post("/visits", `{"tools":[]}`), "no_yard")
    _ = open_yard()
    trip = start_trip(ann, [], ["toy", "lamp"])
    expect trip.add("piano").status() == 404 and trip.add("lamp", 0).status() == 400
    expect ann.delete("{trip.path}/items/1").status() == 204
    expect trip.add("toy", 3).int_at("number") == 3
    expect trip.answer(1, "battery", "present", "no").status() == 404
    expect trip.answer(2, "base", "oil", "no").status() == 204
    expect trip.report(2, "shade", "removed").status() == 204
    expect ann.put("{trip.path}/tools", `{"tools":["saw"]}`).status() == 204

    restart_after_power_loss()
    guide = trip.guide()
    expect guide.json_at("tools") == `["saw"]` and guide.int_at("items.1.quantity") == 3
    expect guide.json_at("items.0.parts.0.answers") == `{"oil":"no"}`
    expect guide.text_at("items.0.parts.1.joint") == "removed"
    expect sign_up("bo").get(trip.path).status() == 404
    expect log_in("max").get(trip.path).status() == 404

    expect ann.get("/visits").int_at("visits.size") == 1
    expect ann.delete(trip.path).status() == 204 and trip.guide().status() == 404
  })
}

test "with no room, nothing new is let in, but a repeat still gets its reply" with scenarios {
  with_server(() => {
    _ = open_yard()
    trip = start_trip(sign_up("ann"), [], [])
    repeating = trip.under_key("lamp")
    expect repeating.add("lamp").int_at("number") == 1

    runtime.simulate_memory_shortage(true)
    expect anonymous().post("/join", "name=bo&password=bo+password", :form).status() == 507
    expect trip.resident.post("/visits", `{"tools":[]}`).status() == 507
    expect trip.add("lamp").status() == 507 and repeating.add("lamp").int_at("number") == 1
    expect trip.guide().int_at("items.size") == 1
  })
}

test "the guide asks, suggests separations and orders the stops" with scenarios {
  with_server(() => {
    _ = open_yard()
    trip = start_trip(sign_up("ann"), ["cutters", "screwdriver"], ["lamp"])
    expect column(trip.guide(), "questions", "question") == ["oil", "material", "present"]
    expect column(trip.guide(), "questions.0.choices", "id") == ["yes", "no", "unsure"]

    trip.answer_for_lamp(1)
    guide = trip.guide()
    expect guide.int_at("questions.size") == 0
    expect column(guide, "separations", "part") == ["shade", "cable", "battery"]
    expect column(guide, "stops", "place.id") == ["first", "north", "last"]
    expect column(guide, "stops.1.drops", "container.id") == ["glass", "batteries"]
    expect column(guide, "stops.0.directions", "to") == ["first"]
    expect column(guide, "way_out", "to") == ["out"]
    expect guide.int_at("laps") == 1 and guide.int_at("fees.total_cents") == 0
  })
}

test "closing a container updates the stops, the fees and the take-home list" with scenarios {
  with_server(() => {
    (_, otto) = (open_yard(), hire("otto"))
    trip = bring(sign_up("ann"), "toy", 3)
    expect column(trip.guide(), "stops", "place.id") == ["south"]
    expect trip.guide().int_at("fees.total_cents") == 600

    expect close(otto, "electricals").status() == 204
    expect column(trip.guide(), "take_home", "piece.name") == ["Plastic toy: Body + Battery"]
    expect trip.guide().text_at("take_home.0.reason") == "container_closed"
    expect trip.guide().int_at("fees.total_cents") == 0

    // Only now does it matter whether there's a battery.
    expect column(trip.guide(), "questions", "question") == ["present"]
    expect trip.answer(1, "battery", "present", "no").status() == 204
    guide = trip.guide()
    expect column(guide, "stops.0.drops", "container.id") == ["press"]
    expect guide.json_at("stops.0.drops.0.piece.parts") == `["body"]`
    expect guide.int_at("take_home.size") == 0 and guide.int_at("fees.total_cents") == 1_500

    expect trip.add("lamp").status() == 201
    expect trip.answer(2, "base", "oil", "yes").status() == 204
    expect trip.guide().text_at("take_home.0.reason") == "no_open_container"
  })
}

test "she's led from bay to bay, and told of a second lap before a closure sends her on it"
    with scenarios {
  with_server(() => {
    (_, otto) = (open_yard(), hire("otto"))
    trip = start_trip(sign_up("ann"), ["cutters", "screwdriver"], ["lamp"])
    expect trip.next() == "answer: Old lamp: Is the base oily?"
    trip.answer_for_lamp(1)
    expect trip.next() == "take_apart: Take this off. Old lamp: Shade. Lift the shade off."
    for part in ["shade", "cable", "battery"] {
      expect trip.report(1, part, "removed").status() == 204
    }

    expect trip.next() == "drive: Drive to First bay."
    expect is_conflict(trip.confirm(2), "not_announced")
    expect trip.arrive("first").status() == 204
    expect trip.next() == "drop: Put this in Scrap metal. Old lamp: Base."
    expect trip.drop(1, "base", "metal").status() == 204
    expect trip.arrive("north").status() == 204
    expect trip.drop(1, "shade", "glass").status() == 204

    expect close(otto, "batteries").status() == 204
    expect trip.next()
      == "confirm_laps: Your route now takes 2 laps of the yard, and you're on lap 1."
    expect trip.guide().int_at("fees.total_cents") == 200
    expect trip.confirm(2).status() == 204
    expect trip.next() == "drive: Drive to Last bay."
    expect trip.arrive("last").status() == 204
    expect trip.drop(1, "cable", "cable").status() == 204
    expect trip.next()
      == "drive: Drive to First bay, then South bay. This takes you round again, on to lap 2."
    expect trip.arrive("south").status() == 204

    // Confirming a second lap doesn't cover a third.
    expect close(otto, "electricals").status() == 204 and reopen(otto, "batteries").status() == 204
    expect trip.next()
      == "confirm_laps: Your route now takes 3 laps of the yard, and you're on lap 2."
    expect reopen(otto, "electricals").status() == 204 and close(otto, "batteries").status() == 204
    expect trip.drop(1, "battery", "electricals").status() == 204
    expect trip.next() == "drive: Drive to Last bay, then Exit gate."
    expect trip.arrive("out").status() == 204
    expect trip.next() == "finish: There's nothing more to drop."
    expect trip.finish().status() == 204
    expect trip.next() == "pay: Pay an attendant 2.00."
    expect pay(otto, "ann", 200, "cash").status() == 201
    expect trip.next() == "done: Your visit is over."
  })
}

test "the next step says how many of an item there are, and which it is" with scenarios {
  with_server(() => {
    expect close(open_yard(), "electricals").status() == 204
    trip = bring(sign_up("ann"), "toy", 3)
    expect trip.next() == "answer: 3 x Plastic toy: Is there a battery in it?"
    expect trip.add("toy").status() == 201
    expect trip.next() == "answer: 3 x Plastic toy (item 1): Is there a battery in it?"
    expect trip.guide().text_at("questions.0.text") == "Plastic toy: Is there a battery in it?"
    expect trip.answer(1, "battery", "present", "no").status() == 204
    expect trip.next() == "answer: Plastic toy (item 2): Is there a battery in it?"
    expect trip.answer(2, "battery", "present", "yes").status() == 204
    expect trip.arrive("last").status() == 204
    expect trip.next()
      == "drop: Put this in Bulky waste press. 3 x Plastic toy (item 1): Body. The fee is 15.00."
    expect trip.guide().text_at("stops.0.drops.0.piece.name") == "Plastic toy: Body"

    // The first toys still count once they've been dropped.
    expect trip.drop(1, "body", "press").status() == 204
    expect trip.resident.put("{trip.path}/tools", `{"tools":["screwdriver"]}`).status() == 204
    expect trip.next()
      == "take_apart: Take this off. Plastic toy (item 2): Battery. Unscrew the flap."
    expect trip.guide().text_at("separations.0.name") == "Plastic toy: Battery"
  })
}

test "an item is numbered if another has its name, whatever their kinds" with scenarios {
  with_server(() => {
    expect close(open_yard(), "electricals").status() == 204
    expect log_in("max").put("/catalog/robot", samples.toy_json).status() == 204
    trip = start_trip(sign_up("ann"), [], ["toy", "lamp"])
    expect trip.next() == "answer: Plastic toy: Is there a battery in it?"
    expect trip.add("robot").status() == 201
    expect trip.next() == "answer: Plastic toy (item 1): Is there a battery in it?"
  })
}

test "if her place is taken out of the layout, she's asked where she is" with scenarios {
  with_server(() => {
    _ = open_yard()
    trip = start_trip(sign_up("ann"), [], ["toy"])
    expect trip.arrive("south").status() == 204
    expect log_in("max").put("/yard", samples.layout_json.replace(`"south"`, `"east"`)).status()
      == 204
    expect trip.guide().text_at("next.step") == "report_place"
    expect is_conflict(trip.drop(1, "body", "electricals"), "wrong_place")
    expect trip.arrive("east").status() == 204
    expect trip.guide().text_at("next.step") == "drop"
  })
}

test "after a drop at the entrance, her directions start there even if the entrance moves"
    with scenarios {
  with_server(() => {
    manager = open_yard()
    var layout = samples.layout()
    for edit container in layout.containers { container.place = "gate" }
    expect manager.put("/yard", json.encode(layout)).status() == 204
    trip = start_trip(sign_up("ann"), [], ["toy"])
    expect trip.drop(1, "body", "electricals").status() == 204

    // Cars now come in at the first bay, and the old gate is the way out.
    layout.places = layout.places[1..] + [layout.places[0]]
    expect manager.put("/yard", json.encode(layout)).status() == 204
    expect trip.guide().text_at("place.id") == "gate"
    expect trip.next() == "finish: There's nothing more to drop."
  })
}

test "when she finishes early, the rest goes home and she's led to the exit" with scenarios {
  with_server(() => {
    _ = open_yard()
    trip = start_trip(sign_up("ann"), [], ["toy"])
    expect trip.arrive("north").status() == 204 and trip.guide().int_at("laps") == 2
    expect trip.finish().status() == 204
    guide = trip.guide()
    expect guide.text_at("stage") == "leaving" and guide.int_at("laps") == 1
    expect column(guide, "way_out", "to") == ["last", "out"]
    expect column(guide, "take_home", "reason") == ["finished"]
    expect is_conflict(trip.add("lamp"), "finished")
    expect is_conflict(trip.drop(1, "body", "batteries"), "finished")

    expect trip.arrive("out").status() == 204 and trip.guide().text_at("stage") == "left"
    expect is_conflict(trip.arrive("gate"), "finished")
  })
}

test "a drop needs an open container where she is, and its fee is then fixed" with scenarios {
  with_server(() => {
    (_, otto) = (open_yard(), hire("otto"))
    trip = start_trip(sign_up("ann"), [], ["toy", "toy"])
    expect is_conflict(trip.drop(1, "body", "electricals"), "wrong_place")
    expect trip.arrive("moon").status() == 404 and trip.arrive("south").status() == 204
    expect trip.drop(1, "body", "moon").status() == 404
    expect trip.drop(1, "body", "electricals").status() == 204
    expect is_conflict(trip.drop(1, "body", "electricals"), "already_dropped")
    expect is_conflict(trip.resident.delete("{trip.path}/items/1"), "already_dropped")

    dearer = samples.layout_json.replace(`"fee_cents": 200`, `"fee_cents": 350`)
    expect log_in("max").put("/yard", dearer).status() == 204
    expect trip.guide().json_at("fees")
      == `{"dropped_cents":200,"planned_cents":350,"total_cents":550,"owed_cents":200}`

    expect close(otto, "electricals").status() == 204
    expect is_conflict(trip.drop(2, "body", "electricals"), "container_closed")
    expect column(trip.guide(), "dropped", "container.id") == ["electricals"]
    expect trip.guide().int_at("fees.total_cents") == 200
  })
}

// Each run has another order of the server's tasks.
test "of drops that race with each other and with a closure, at most one is charged"
    with scenarios {
  with_server(() => {
    (_, otto) = (open_yard(), hire("otto"))
    trip = start_trip(sign_up("ann"), [], ["toy"])
    expect trip.arrive("south").status() == 204
    statuses = simulate(only: [], () => tasks.map_index(3, caller => {
      if caller == 0 {
        close(otto, "electricals").status()
      } else {
        trip.drop(1, "body", "electricals").status()
      }
    }))

    drops = statuses[1..].count(status => status == 204)
    guide = trip.guide()
    expect statuses[0] == 204
      and drops <= 1
      and statuses.count(status => status == 409) == 2 - drops
    expect guide.int_at("dropped.size") == drops and guide.int_at("take_home.size") == 1 - drops
    expect guide.int_at("fees.total_cents") == 200 * drops
    expect owed(trip.resident) == 200 * drops
  })
}

// Each run has another fault: a crash, a power loss, a full disk or a failed sync.
test "whatever fails, an acknowledged drop is kept and a retry isn't charged twice" with scenarios {
  with_server(() => {
    _ = open_yard()
    trip = start_trip(sign_up("ann"), [], ["toy", "toy"])
    expect trip.arrive("south").status() == 204
    replies = simulate(() => tasks.map_index(2, at => trip.drop_toy_under_key(at + 1)))

    dropped = column(trip.guide(), "dropped", "piece.item")
    for at, reply in replies {
      if reply.end is :status(204) { expect dropped.has("{at + 1}") }
    }

    retries = tasks.map_index(2, at => trip.drop_toy_under_key(at + 1))
    expect retries.all(reply => reply.status() == 204)
    expect trip.guide().int_at("fees.dropped_cents") == 400
    expect owed(trip.resident) == 400
  })
}
