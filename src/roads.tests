import ./samples

fn lane(from: Str, to: Str) -> Lane {
  samples.layout().lanes.first_where(each => each.from == from and each.to == to)
    else panic("the sample has it")
}

test "a place that she has passed is reached by the return lane" {
  layout = samples.layout()
  lanes = Roads(layout).lanes(layout, 2, 3)
  expect lanes == [lane("north", "last"), lane("last", "first"), lane("first", "south")]
  expect layout.laps_started(lanes) == 1
}

test "the check refuses the wrong way, a gap, and the wrong start or end" {
  layout = samples.layout()
  (onward, backward) = (lane("gate", "first"), Lane { from: "first", to: "gate", meters: 20 })
  expect is_drivable(layout, "gate", [onward], "first") and is_drivable(layout, "gate", [], "gate")
  expect not is_drivable(layout, "first", [backward], "gate")
  expect not is_drivable(layout, "gate", [onward, lane("north", "last")], "last")
  expect not is_drivable(layout, "north", [onward], "first")
  expect not is_drivable(layout, "gate", [onward], "north")
}
