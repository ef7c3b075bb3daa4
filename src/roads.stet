// The best way from one place to another: with the fewest laps, and then the fewest meters.
import graph
import ./yard { Lane, Layout }

// What a lap costs, in meters. It's more than any whole route's length.
pub const lap_cost = 1_000_000_000

// Places are given by their positions in the layout.
pub type Roads { from: List<graph.ShortestPaths> }

pub fn Roads.new(layout: Layout) -> Roads {
  var edges = List<(Int, Int)>(), costs = List<u32>()
  for lane in layout.lanes {
    edges.push(layout.ends_of(lane))
    costs.push(u32(lane.meters + if layout.starts_lap(lane) { lap_cost } else { 0 }))
  }

  network = graph.Network.from_edges(layout.places.size, edges) else panic("lanes join places")
  Roads {
    from: List.filled_by(layout.places.size, start => network.shortest_paths([start], costs)),
  }
}

pub fn Roads.cost(self, from: Size, to: Size) -> Int {
  @from[from].cost(to) else panic("every place leads to every other")
}

// The lanes to drive, in order. There are none if she's already there.
pub fn Roads.lanes(self, layout: Layout, from: Size, to: Size) -> List<Lane> {
  claim from < layout.places.size and to < layout.places.size
  claim leads(layout, layout.places[from].id, result, layout.places[to].id)

  path = @from[from].path(to) else panic("every place leads to every other")
  lanes = path.edges.map(edge => layout.lanes[edge])
  if not is_drivable(layout, layout.places[from].id, lanes, layout.places[to].id) {
    panic("directions follow the lanes")
  }

  lanes
}

// Whether these are lanes of the yard, each of which starts where the one before it ends.
pub fn is_drivable(layout: Layout, from: Str, lanes: [Lane], to: Str) -> Bool {
  claim result == leads(layout, from, lanes, to)

  var place = from
  for lane in lanes {
    if lane.from != place or not layout.lanes.has(lane) { return false }
    place = lane.to
  }

  place == to
}

// Driving these lanes of the yard, each the right way, takes her from one place to the other.
pub spec fn leads(layout: Layout, from: Str, lanes: [Lane], to: Str) -> Bool {
  if lanes.is_empty() { return from == to }
  lanes[0].from == from
    and lanes[lanes.size - 1].to == to
    and (every lane in lanes { layout.lanes.has(lane) })
    and every at in 1..lanes.size { lanes[at].from == lanes[at - 1].to }
}

// No way of driving gets her to an earlier place without a lane that counts as a lap.
pub proof fn going_back_takes_a_lap(layout: Layout, from: Str, lanes: [Lane], to: Str) {
  require leads(layout, from, lanes, to)
  claim lanes.any(lane => layout.goes_back(lane))
    or (layout.find_place(from) else layout.places.size)
      <= (layout.find_place(to) else layout.places.size)

  if lanes.last() is some(lane) {
    going_back_takes_a_lap(layout, from, lanes[..lanes.size - 1], lane.from)
  }
}
