// What she has taken off stays off through a correction, and the rest comes off as staff now say.
import server/scenarios
import ../catalog { Description, Removal }
import ../main { with_server }
import ../samples
import ./clients { column, expect_lasting, is_conflict, log_in, sign_up }
import ./staff { close, correct, describe, open_yard }
import ./trips { start_trip, Trip }

// She has cutters, and has lifted the glass shade off a clean lamp that has no battery.
fn bring_lamp_without_shade() -> Trip {
  trip = start_trip(sign_up("ann"), ["cutters"], ["lamp"])
  trip.answer_for_lamp(1)
  expect trip.answer(1, "battery", "present", "no").status() == 204
  expect trip.report(1, "shade", "removed").status() == 204
  trip
}

fn Trip.expect_cable_stays_on_base(self) {
  guide = @guide()
  expect guide.int_at("separations.size") == 0 and @planned_cents() == 200
  expect @planned().filter(piece => not piece.contains("shade")) == [`1 1 "base" "electricals"`]
  expect guide.contains(`"parts":["base","cable"]`)
}

test "a battery that she has taken out stays out when staff reword how it comes off"
    with scenarios {
  with_server(() => {
    manager = open_yard()
    expect close(manager, "electricals").status() == 204
    trip = start_trip(sign_up("ann"), ["screwdriver"], ["toy"])
    expect trip.answer(1, "battery", "present", "yes").status() == 204
    expect trip.report(1, "battery", "removed").status() == 204
    reworded = Removal { how: "Unscrew the flap underneath.", tools: ["screwdriver"] }
    correct(manager, "toy", "battery", part => part.removal = reworded)
    expect_lasting(() => {
      guide = trip.guide()
      expect guide.int_at("questions.size") == 0 and guide.int_at("separations.size") == 0
      expect trip.planned() == [`1 1 "battery" "batteries"`, `1 1 "body" "press"`]
      expect trip.planned_cents() == 500
      expect is_conflict(trip.answer(1, "battery", "present", "no"), "contradiction")
    })
  })
}

test "a cable that she has cut stays off when staff strike out its removal, until she undoes that"
    with scenarios {
  with_server(() => {
    manager = open_yard()
    trip = bring_lamp_without_shade()
    expect trip.report(1, "cable", "removed").status() == 204
    correct(manager, "lamp", "cable", part => part.removal = none)
    expect trip.planned() == [`1 1 "base" "metal"`, `1 1 "shade" "glass"`, `1 1 "cable" "cable"`]
    expect trip.planned_cents() == 0

    expect trip.report(1, "cable", "attached").status() == 204
    trip.expect_cable_stays_on_base()
    expect is_conflict(trip.report(1, "cable", "removed"), "not_removable")
  })
}

test "a part that she has taken off is a reported battery once staff describe it as one"
    with scenarios {
  with_server(() => {
    manager = open_yard()
    trip = bring_lamp_without_shade()
    expect trip.report(1, "cable", "removed").status() == 204
    correct(manager, "lamp", "cable", cable => cable.materials = ["battery"])
    expect trip.planned().has(`1 1 "cable" "batteries"`)

    expect trip.arrive("first").status() == 204
    parts = samples.lamp().parts.filter(part => part.id != "cable")
    describe(manager, "lamp", Description { ..samples.lamp(), parts })
    expect column(trip.guide(), "items.0.parts", "id").has("cable")
    expect trip.planned().has(`1 1 "cable" "batteries"`)
  })
}

test "a half-unloaded lamp's cable only comes off as staff now say" with scenarios {
  with_server(() => {
    manager = open_yard()
    trip = bring_lamp_without_shade()
    expect trip.arrive("north").status() == 204 and trip.drop(1, "shade", "glass").status() == 204
    correct(manager, "lamp", "cable", part => part.removal = none)
    trip.expect_cable_stays_on_base()
    how: Text = "Wear gloves, and cut the cable."
    with_gloves = Removal { how, tools: ["gloves", "cutters"] }
    correct(manager, "lamp", "cable", part => part.removal = with_gloves)
    trip.expect_cable_stays_on_base()

    expect trip.resident.put("{trip.path}/tools", `{"tools":["cutters","gloves"]}`).status() == 204
    if each(false, true) { expect log_in("max").delete("/catalog/lamp").status() == 204 }
    expect_lasting(() => {
      expect trip.next() == "take_apart: Take this off. Old lamp: Cable. {how}"
      expect trip.guide().json_at("separations.0.tools") == `["gloves","cutters"]`
      expect trip.planned_cents() == 0
    })
  })
}

test "a half-unloaded lamp's cable stays stuck when staff give it another removal" with scenarios {
  with_server(() => {
    manager = open_yard()
    trip = bring_lamp_without_shade()
    expect trip.report(1, "cable", "stuck").status() == 204
    expect trip.arrive("north").status() == 204 and trip.drop(1, "shade", "glass").status() == 204
    correct(manager, "lamp", "cable", part => part.removal = Removal { how: "Unplug it." })
    trip.expect_cable_stays_on_base()

    expect trip.report(1, "cable", "attached").status() == 204
    expect trip.next() == "take_apart: Take this off. Old lamp: Cable. Unplug it."
    expect trip.planned_cents() == 0
  })
}

test "she can report a separation that her copy of a description has, or the latest one"
    with scenarios {
  (is_in_hers, joint) = (each(true, false), each("removed", "stuck"))
  with_server(() => {
    (manager, removal) = (open_yard(), samples.lamp().parts[2].removal)
    if not is_in_hers {
      correct(manager, "lamp", "cable", part => part.removal = none)
    }

    trip = bring_lamp_without_shade()
    expect trip.arrive("north").status() == 204 and trip.drop(1, "shade", "glass").status() == 204
    latest = if is_in_hers { none } else { removal }
    correct(manager, "lamp", "cable", part => part.removal = latest)
    expect trip.guide().int_at("separations.size") == if is_in_hers { 0 } else { 1 }
    expect trip.report(1, "cable", joint).status() == 204

    correct(manager, "lamp", "cable", part => part.removal = none)
    expect trip.planned_cents() == if joint == "removed" { 0 } else { 200 }
    expect trip.report(1, "cable", "attached").status() == 204
    trip.expect_cable_stays_on_base()
  })
}
