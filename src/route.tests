import random
import ./random_samples
import ./samples

fn Route.lanes(self) -> List<Lane> { @stops.flat_map(leg => leg.lanes) + @way_out.lanes }

// The stops and the number of new laps, in the sample yard.
fn sample_route(start: Size, needs: [List<Size>]) -> (List<Size>, Int) {
  route = plan(samples.layout(), start, needs)
  (route.stops.map(leg => leg.to), route.new_laps(samples.layout()))
}

test "stops are in driving order, and only a fork or a bay behind her takes another lap" {
  (gate, first, north, south, last) = (0, 1, 2, 3, 4)
  expect sample_route(gate, []) == ([], 0)
  expect sample_route(gate, [[last], [first], [north], [first]]) == ([first, north, last], 0)
  expect sample_route(gate, [[north, south], [south]]) == ([south], 0)
  expect sample_route(gate, [[north], [south]]) == ([north, south], 1)
  expect sample_route(north, [[first], [north]]) == ([north, first], 1)
}

// The fewest laps and then meters, found by trying every way to drive, a lane at a time.
fn best_possible(layout: Layout, start: Size, needs: [List<Size>]) -> (Int, Int) {
  var waiting: List<(Int, Int, Size, List<List<Size>>)> = [(0, 0, start, copy needs)]
  var done = Set<(Size, List<List<Size>>)>()
  loop {
    (laps, meters, place, before) =
      waiting.swap_remove(waiting.find_min_by(each => (each.0, each.1)) else panic("there's a way"))
    left = before.filter(places => not places.has(place))
    if left.is_empty() and place == layout.places.size - 1 { return (laps, meters) }
    if not done.add((place, left)) { continue }
    for lane in layout.lanes {
      (from, to) = layout.ends_of(lane)
      if from == place {
        waiting.push((laps + if to < from { 1 } else { 0 }, meters + lane.meters, to, left))
      }
    }
  }
}

test "in a small yard, no way of driving is better" (seed: u64) {
  var rng = random.new(seed)
  layout = random_samples.roads(edit rng)
  count = layout.places.size
  start = rng.below(count)
  needs: List<List<Size>> =
    List.filled_by(rng.below(8), _ => List.filled_by(1 + rng.below(2), _ => rng.below(count)))
  route = plan(layout, start, needs)
  lanes = route.lanes()
  expect roads.is_drivable(layout, layout.places[start].id, lanes, layout.places[count - 1].id)
  expect needs.all(places => route.stops.any(leg => places.has(leg.to)))
  expect (route.new_laps(layout), lanes.sum(lane => Int(lane.meters)))
    == best_possible(layout, start, needs)
}

test "a large yard with many forks is driven in one lap when that's possible" {
  // Places 1 and 2 are the two sides of the first fork, 4 and 5 of the second, and so on.
  var joins: List<(Int, Int)> = [(57, 0)], needs = List<List<Size>>()
  for fork in 0..57 by 3 {
    joins += [(fork, fork + 1), (fork, fork + 2), (fork + 1, fork + 3), (fork + 2, fork + 3)]

    // The first side is nearer, and of use, but only the second has everything.
    needs += [[fork + 1, fork + 2], [fork + 2], [fork + 3]]
  }

  layout = random_samples.layout_of(58, joins, (from, to) => 10 * (to - from).abs())
  expect plan(layout, 0, needs).new_laps(layout) == 0
}
