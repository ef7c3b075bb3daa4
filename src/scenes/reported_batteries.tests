// A battery that a resident has reported counts until she takes that back, whatever staff write.
import server/scenarios
import ../catalog { Part }
import ../main { with_server }
import ../samples
import ./clients { column, expect_lasting, is_conflict, rows, sign_up }
import ./staff { close, describe_toy, open_yard, strike_out_battery }
import ./trips { bring, Trip }

fn Trip.expect_toy_has_its_battery(self) {
  expect @drop(1, "body", "press").status() == 409
  expect @guide().json_at("stops.0.drops.0.piece.parts") == `["body","battery"]`
}

test "saying what state a battery is in is her word of it" with scenarios {
  with_server(() => {
    (manager, body) = (open_yard(), samples.toy().parts[0])
    describe_toy(manager, [body, samples.battery_that_may_leak()])
    trip = bring(sign_up("ann"), "toy").at("last")
    expect trip.answer(1, "battery", "leak", "yes").status() == 204
    strike_out_battery(manager)
    expect trip.drop(1, "body", "press").status() == 409
    expect trip.guide().json_at("take_home.0.piece.parts") == `["body","battery"]`
  })
}

test "she can report a battery without knowing its type" with scenarios {
  with_server(() => {
    (manager, body) = (open_yard(), samples.toy().parts[0])
    describe_toy(manager, [body, samples.battery_of_either_type()])
    trip = bring(sign_up("ann"), "toy").at("last")
    expect trip.answer(1, "battery", "present", "yes").status() == 204
    strike_out_battery(manager)
    expect trip.drop(1, "body", "press").status() == 409
    expect trip.guide().json_at("take_home.0.piece.parts") == `["body","battery"]`
  })
}

test "a battery that she finds after saying that there's none stays out of the press"
    with scenarios {
  is_stuck = each(true, false)
  with_server(() => {
    describe_toy(open_yard(), [samples.toy().parts[0], samples.battery_that_may_leak()])
    trip = bring(sign_up("ann"), "toy").at("last")
    expect trip.answer(1, "battery", "present", "no").status() == 204
    found = if is_stuck {
      trip.report(1, "battery", "stuck")
    } else {
      trip.answer(1, "battery", "leak", "yes")
    }

    expect found.status() == 204
    expect is_conflict(trip.drop(1, "body", "press"), "not_accepted")

    // If that was a slip, she says so again.
    expect trip.answer(1, "battery", "present", "no").status() == 204
    expect trip.drop(1, "body", "press").status() == 204
  })
}

test "her word of a battery outlasts its being reworded and then struck out" with scenarios {
  with_server(() => {
    (manager, body, battery) = (open_yard(), samples.toy().parts[0], samples.toy().parts[1])
    describe_toy(manager, [body, battery])
    trip = bring(sign_up("ann"), "toy").at("last")
    expect trip.answer(1, "battery", "present", "yes").status() == 204
    describe_toy(manager, [body, Part { ..battery, name: "Button cell" }])
    expect trip.arrive("last").status() == 204
    strike_out_battery(manager)
    trip.expect_toy_has_its_battery()
  })
}

test "her word of a battery outlasts a correction that only has another" with scenarios {
  with_server(() => {
    (manager, body, battery) = (open_yard(), samples.toy().parts[0], samples.toy().parts[1])
    spare = Part { ..battery, id: "spare" }
    describe_toy(manager, [body, battery, spare])
    trip = bring(sign_up("ann"), "toy").at("last")
    expect trip.answer(1, "battery", "present", "yes").status() == 204
    expect trip.answer(1, "spare", "present", "no").status() == 204
    describe_toy(manager, [body, spare])
    trip.expect_toy_has_its_battery()
  })
}

test "being unsure doesn't take back a battery that staff have struck out, but saying no does"
    with scenarios {
  with_server(() => {
    manager = open_yard()
    expect close(manager, "electricals").status() == 204
    trip = bring(sign_up("ann"), "toy", 5).at("last")
    expect trip.answer(1, "battery", "present", "yes").status() == 204
    strike_out_battery(manager)
    expect trip.answer(1, "battery", "present", "unsure").status() == 204
    expect_lasting(() => {
      expect rows(trip.guide(), "take_home", ["piece.quantity", "piece.part"]) == [`5 "body"`]
      expect trip.planned_cents() == 0
        and is_conflict(trip.drop(1, "body", "press"), "not_accepted")
    })

    expect trip.answer(1, "battery", "present", "no").status() == 204
    expect trip.planned() == [`1 5 "body" "press"`] and trip.planned_cents() == 2_500
  })
}

test "a battery that she has reported still counts in the toys that she splits off" with scenarios {
  is_struck_first = each(false, true)
  with_server(() => {
    manager = open_yard()
    trip = bring(sign_up("ann"), "toy", 5)
    expect trip.answer(1, "battery", "present", "yes").status() == 204
    if is_struck_first { strike_out_battery(manager) }
    expect trip.split(1, 3).status() == 201 and trip.split(2, 1).status() == 201
    strike_out_battery(manager)
    expect trip.arrive("last").status() == 204
    for item in 1..=3 {
      expect is_conflict(trip.drop(item, "body", "press"), "not_accepted")
    }

    expect trip.answer(2, "battery", "present", "no").status() == 204
    expect trip.drop(2, "body", "press").status() == 204
    for item in [1, 3] {
      expect is_conflict(trip.drop(item, "body", "press"), "not_accepted")
    }
  })
}

test "a battery that she became unsure of outlasts a correction and a split, if she had reported it"
    with scenarios {
  with_server(() => {
    manager = open_yard()
    expect close(manager, "electricals").status() == 204
    hers = bring(sign_up("ann"), "toy", 5).at("last")
    his = bring(sign_up("bo"), "toy", 5).at("last")
    for (trip, answer) in [(hers, "yes"), (hers, "unsure"), (his, "unsure")] {
      expect trip.answer(1, "battery", "present", answer).status() == 204
    }

    strike_out_battery(manager)
    expect hers.split(1, 2).status() == 201
    for item in [1, 2] {
      expect is_conflict(hers.drop(item, "body", "press"), "not_accepted")
    }

    expect his.planned() == [`1 5 "body" "press"`] and his.planned_cents() == 2_500
  })
}

test "once she's unsure again, a battery from before a split counts again" with scenarios {
  with_server(() => {
    manager = open_yard()
    expect close(manager, "electricals").status() == 204
    trip = bring(sign_up("ann"), "toy", 5).at("last")
    expect trip.answer(1, "battery", "present", "yes").status() == 204
    expect trip.split(1, 2).status() == 201
    expect trip.answer(2, "battery", "present", "no").status() == 204
    expect trip.planned() == [`2 2 "body" "press"`] and trip.planned_cents() == 1_000

    expect trip.answer(2, "battery", "present", "unsure").status() == 204
    strike_out_battery(manager)
    expect_lasting(() => {
      expect column(trip.guide(), "take_home", "piece.item") == ["1", "2"]
      expect trip.planned_cents() == 0
      for item in [1, 2] {
        expect is_conflict(trip.drop(item, "body", "press"), "not_accepted")
      }
    })
  })
}
