import server/private_rows { Private }
import ./item { Item }
import ./samples
import ./yard { Yard }

fn visit_with_lamps(count: Int) -> Visit {
  var visit = Visit(Moment.epoch(), [])
  for _ in 0..count { _ = visit.add_item(Item("lamp", samples.lamp(), 1_000)) }
  visit
}

// 3,700 for the visit to grow, four charges of 700, and twice the 53 bytes of their names.
const lamp_bytes = 3_700 + 2_800 + 106

test "room is kept back for each part until it's dropped, or she finishes" {
  var visit = visit_with_lamps(2)
  expect needed_by(visit) == 2_700 + 2 * lamp_bytes

  yard = Yard { layout: samples.layout() }
  visit.answer(1, "base", "oil", "no")
  visit.arrive("south", yard.layout)
  visit.drop(1, "base", "electricals", yard)
  expect needed_by(visit) == 2_700 + lamp_bytes

  visit.finish(yard.layout)
  expect needed_by(visit) == 0
}

test "room is kept back for no more charges than a bill keeps" {
  expect needed_by(visit_with_lamps(50)) == 2_700 + 50 * (3_700 + 106) + 100 * 700
}

test "nothing new is let in once it would leave too little for everyone's loads" {
  var state = State {}
  for owner in ["ann", "bo"] {
    state.visits.put((owner, "trip"), Private(owner, visit_with_lamps(1)))
  }

  most = 600_000 - 2 * (2_700 + lamp_bytes)
  Memory { limit: 1_000_000, in_use: most }.check_room_for_new(state)
  Memory { limit: none, in_use: most + 1 }.check_room_for_new(state)
  short = Memory { limit: 1_000_000, in_use: most + 1 }
  expect short.check_room_for_new(state) fails e and e.status == 507

  state.visits.remove(("bo", "trip"))
  short.check_room_for_new(state)
}
