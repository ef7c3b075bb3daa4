// Staff correct what an item is made of, or find a battery in it, while it's in someone's load.
import json
import tasks
import server/scenarios { TestClient }
import ../catalog { Part, Removal }
import ../main { with_server }
import ../samples
import ./clients { column, is_conflict, log_in, restart_after_power_loss, rows, sign_up }
import ./staff { close, correct, describe, describe_toy, open_yard, reopen }
import ./trips { bring, start_trip, Trip }

// She stands at the press with a teddy that it would take. Its bell is off, and may be dropped.
fn bring_teddy(manager: TestClient, is_half_unloaded: Bool) -> Trip {
  describe(manager, "teddy", samples.teddy(has_battery: false))
  trip = start_trip(sign_up("ann"), [], ["teddy"])
  expect trip.report(1, "bell", "removed").status() == 204
  if is_half_unloaded {
    expect trip.arrive("first").status() == 204 and trip.drop(1, "bell", "metal").status() == 204
  }

  expect trip.arrive("last").status() == 204
  expect column(trip.guide(), "stops.0.drops", "container.id") == ["press"]
  trip
}

// The sample yard, with a container for textiles at the last bay.
fn describe_yard_with_textiles(manager: TestClient) {
  var layout = samples.layout()
  layout.containers.push(samples.textiles())
  expect manager.put("/yard", json.encode(layout)).status() == 204
}

// She has dropped her teddy's bell, and stands at the textiles with its body.
fn drop_bell(manager: TestClient) -> Trip {
  describe_yard_with_textiles(manager)
  describe(manager, "teddy", samples.teddy(has_battery: false))
  trip = start_trip(sign_up("ann"), [], ["teddy"])
  expect trip.report(1, "bell", "removed").status() == 204
  expect trip.arrive("first").status() == 204 and trip.drop(1, "bell", "metal").status() == 204
  expect trip.arrive("last").status() == 204
  trip.expect_bound_for("textiles")
  trip
}

fn Trip.expect_teddy_goes_home(self) {
  expect column(@guide(), "take_home", "piece.part") == ["body"]
  expect is_conflict(@drop(1, "body", "press"), "not_accepted")
}

fn Trip.expect_warning_keeps_body_from_press(self) {
  guide = @guide()
  expect guide.json_at("items.0.has_battery_warning") == "true"
  expect rows(guide, "take_home", ["piece.part", "reason"]) == [`"body" "container_closed"`]
  expect is_conflict(@drop(1, "body", "press"), "not_accepted")
}

fn Trip.expect_correction_keeps_body_from(self, container: Str) {
  expect is_conflict(@drop(1, "body", container), "not_accepted")
  guide = @guide()
  expect column(guide, "take_home", "piece.part") == ["body"]
  expect guide.text_at("take_home.0.reason") == "description_changed"
  expect guide.int_at("stops.size") == 0 and guide.int_at("fees.total_cents") == 0
}

test "an answer survives a correction that's undone before her next write, but not after"
    with scenarios {
  with_server(() => {
    manager = open_yard()
    expect close(manager, "electricals").status() == 204
    trip = start_trip(sign_up("ann"), [], ["toy"])
    expect trip.answer(1, "battery", "present", "no").status() == 204
    correct(manager, "toy", "battery", battery => battery.name = "Cells")
    expect trip.guide().text_at("next.step") == "answer"
    describe(manager, "toy", samples.toy())
    expect trip.guide().int_at("questions.size") == 0 and trip.planned() == [`1 1 "body" "press"`]

    correct(manager, "toy", "battery", battery => battery.name = "Cells")
    expect trip.arrive("first").status() == 204
    describe(manager, "toy", samples.toy())
    expect trip.next() == "answer: Plastic toy: Is there a battery in it?"
  })
}

test "a half-unloaded teddy with asbestos goes home, until staff undo that" with scenarios {
  with_server(() => {
    manager = log_in("max")
    trip = drop_bell(manager)
    correct(manager, "teddy", "body", body => body.contaminants = ["asbestos"])
    trip.expect_correction_keeps_body_from("textiles")
    expect column(trip.guide(), "dropped", "piece.part") == ["bell"]

    expect manager.delete("/catalog/teddy").status() == 204
    trip.expect_correction_keeps_body_from("textiles")
    expect trip.arrive("last").status() == 204
    restart_after_power_loss()
    trip.expect_correction_keeps_body_from("textiles")

    describe(manager, "teddy", samples.teddy(has_battery: false))
    expect trip.drop(1, "body", "textiles").status() == 204
  })
}

test "a correction moves a half-unloaded teddy to another container, unless it's only wording"
    with scenarios {
  with_server(() => {
    manager = log_in("max")
    trip = drop_bell(manager)
    correct(manager, "teddy", "body", body => body.contaminants = ["paint"])
    trip.expect_bound_for("press")
    expect trip.guide().int_at("fees.total_cents") == 500

    correct(manager, "teddy", "body", body => body.name = "Fur")
    trip.expect_bound_for("textiles")
    correct(manager, "teddy", "bell", bell => bell = Part { ..bell, name: "Pin", removal: none })
    trip.expect_bound_for("textiles")
  })
}

test "a piece's reason for going home is a correction only if it would otherwise be taken"
    with scenarios {
  with_server(() => {
    manager = log_in("max")
    trip = drop_bell(manager)
    describe(manager, "teddy", samples.teddy(has_battery: true))
    expect close(manager, "textiles").status() == 204
    expect trip.guide().text_at("take_home.0.reason") == "description_changed"

    // Reopening would be no help.
    expect close(manager, "press").status() == 204
    expect trip.guide().text_at("take_home.0.reason") == "no_open_container"

    describe(manager, "teddy", samples.teddy(has_battery: false))
    expect reopen(manager, "press").status() == 204
    expect trip.guide().text_at("take_home.0.reason") == "container_closed"
  })
}

test "she isn't asked about, or told to take apart, what a correction sends home" with scenarios {
  with_server(() => {
    manager = open_yard()
    trip = start_trip(sign_up("ann"), ["cutters", "screwdriver"], ["lamp"])
    expect trip.report(1, "cable", "removed").status() == 204
    expect trip.arrive("last").status() == 204 and trip.drop(1, "cable", "cable").status() == 204
    expect trip.guide().int_at("questions.size") > 0 and trip.guide().int_at("separations.size") > 0

    correct(manager, "lamp", "shade", shade => {
      shade.questions[0].choices[1].contaminants = ["asbestos"]
    })

    guide = trip.guide()
    expect guide.int_at("questions.size") == 0 and guide.int_at("separations.size") == 0
    expect guide.json_at("take_home.0.piece.parts") == `["base","shade","battery"]`
  })
}

test "a toy that keeps its parts for her battery is still judged by the latest description"
    with scenarios {
  with_server(() => {
    manager = open_yard()
    describe_toy(manager, samples.toy().parts)
    trip = bring(sign_up("ann"), "toy").at("last")
    expect trip.answer(1, "battery", "present", "yes").status() == 204
    describe_toy(manager, [Part { ..samples.toy().parts[0], contaminants: ["oil"] }])
    expect trip.arrive("south").status() == 204
    trip.expect_correction_keeps_body_from("electricals")
    expect trip.guide().json_at("take_home.0.piece.parts") == `["body","battery"]`
  })
}

test "a battery that staff add to a description keeps an open visit from the compactor"
    with scenarios {
  with_server(() => {
    manager = open_yard()
    expect manager.put(
      "/catalog/duck",
      `{"name":"Duck","parts":[{"id":"body","name":"Body","materials":["plastic"]}]}`,
    ).status() == 204
    trip = start_trip(sign_up("ann"), [], ["duck"])
    expect trip.arrive("last").status() == 204

    expect manager.put("/catalog/duck", samples.toy_json).status() == 204
    expect is_conflict(trip.drop(1, "body", "press"), "not_accepted")
    expect trip.guide().json_at("stops.0.drops.0.piece.parts") == `["body","battery"]`
  })
}

test "a resident who has been sent to the press hears at once that staff have found a battery"
    with scenarios {
  with_server(() => {
    manager = open_yard()
    trip = bring_teddy(manager, is_half_unloaded: false)
    events = trip.resident.stream("/yard/events")
    expect events.next(1s).contains("changed") and events.read_for(3s).is_empty()
    describe(manager, "teddy", samples.teddy(has_battery: true))
    expect events.next(1s).contains("changed")
    trip.expect_teddy_goes_home()
  })
}

test "a battery that staff have found isn't forgotten when they withdraw the item" with scenarios {
  is_half_unloaded = each(false, true)
  with_server(() => {
    manager = open_yard()
    trip = bring_teddy(manager, is_half_unloaded)
    describe(manager, "teddy", samples.teddy(has_battery: true))
    trip.expect_teddy_goes_home()

    expect manager.delete("/catalog/teddy").status() == 204
    restart_after_power_loss()
    trip.expect_teddy_goes_home()
    expect trip.add("teddy").status() == 404
  })
}

test "a battery that was struck out before she began to unload doesn't stop her" with scenarios {
  with_server(() => {
    manager = open_yard()
    trip = bring_teddy(manager, is_half_unloaded: false)
    for has_battery in [true, false] { describe(manager, "teddy", samples.teddy(has_battery)) }
    expect trip.arrive("first").status() == 204 and trip.drop(1, "bell", "metal").status() == 204

    // Nor does saving the same description again.
    describe(manager, "teddy", samples.teddy(has_battery: false))
    expect trip.arrive("last").status() == 204 and trip.drop(1, "body", "press").status() == 204
  })
}

test "a half-unloaded item keeps its warning, even if the battery is then struck out"
    with scenarios {
  withdraws_first = each(false, true)
  with_server(() => {
    manager = open_yard()
    trip = bring_teddy(manager, is_half_unloaded: true)
    describe(manager, "teddy", samples.teddy(has_battery: true))
    if withdraws_first { expect manager.delete("/catalog/teddy").status() == 204 }
    describe(manager, "teddy", samples.teddy(has_battery: false))
    trip.expect_teddy_goes_home()
  })
}

test "a battery that's found and struck out again only leaves its warning against compactors"
    with scenarios {
  with_server(() => {
    manager = log_in("max")
    trip = drop_bell(manager)
    describe(manager, "teddy", samples.teddy(has_battery: true))
    for container in ["textiles", "press"] { trip.expect_correction_keeps_body_from(container) }

    describe(manager, "teddy", samples.teddy(has_battery: false))
    trip.expect_bound_for("textiles")
    expect is_conflict(trip.drop(1, "body", "press"), "not_accepted")
  })
}

test "rewording a dropped battery's removal keeps the rest out of the press for good"
    with scenarios {
  with_server(() => {
    manager = open_yard()
    expect close(manager, "electricals").status() == 204
    trip = start_trip(sign_up("ann"), ["screwdriver"], ["toy"])
    expect trip.answer(1, "battery", "present", "yes").status() == 204
    expect trip.report(1, "battery", "removed").status() == 204
    expect trip.arrive("north").status() == 204
    expect trip.drop(1, "battery", "batteries").status() == 204
    expect trip.arrive("last").status() == 204 and trip.planned() == [`1 1 "body" "press"`]

    reworded = Removal { how: "Unscrew the flap underneath.", tools: ["screwdriver"] }
    for removal in [some(reworded), samples.toy().parts[1].removal] {
      correct(manager, "toy", "battery", part => part.removal = removal)
      trip.expect_warning_keeps_body_from_press()
    }
  })
}

test "writes that race with a battery's finding and withdrawal can't lose it" with scenarios {
  is_half_unloaded = each(false, true)
  with_server(() => {
    manager = open_yard()
    trip = bring_teddy(manager, is_half_unloaded)
    statuses = simulate(only: [], () => tasks.map_index(3, caller => {
      if caller > 0 { return trip.arrive("last").status() }
      describe(manager, "teddy", samples.teddy(has_battery: true))
      manager.delete("/catalog/teddy").status()
    }))

    expect statuses == [204, 204, 204]
    trip.expect_teddy_goes_home()
  })
}
