// Orders the stops around the yard.
//
// With forks in the lanes and a choice of containers, this is a traveling salesman's problem. So
// tours are grown a stop at a time, and only the most promising are kept at each length.
import bitset { BitSet }
import ./roads { lap_cost, Roads }
import ./yard { Lane, Layout }

// This keeps every tour if at most 8 places are of use, so the route is then the best there is.
const tours_kept = 280

// The drive to a place, which is given by its position in the layout.
pub data Leg { lanes: List<Lane>, to: Size }

pub data Route { stops: List<Leg>, way_out: Leg }

// Every lane of the route, in the order that she drives them.
pub spec fn Route.all_lanes(self) -> [Lane] { @stops.flat_map(leg => leg.lanes) + @way_out.lanes }

// Each leg starts where the one before it ends, and the last one ends at the exit.
pub spec fn Route.joins_up(self, layout: Layout, start: Size) -> Bool {
  @way_out.to == layout.places.size - 1
    and is_leg_from(layout, @stops.last()?.to else start, @way_out)
    and every at, leg in @stops {
      is_leg_from(layout, if at == 0 { start } else { @stops[at - 1].to }, leg)
    }
}

pub spec fn is_leg_from(layout: Layout, from: Size, leg: Leg) -> Bool {
  from < layout.places.size
    and leg.to < layout.places.size
    and roads.leads(layout, layout.places[from].id, leg.lanes, layout.places[leg.to].id)
}

// Each of the `needs` is a list of places, and the route stops at one of them or more.
pub fn plan(layout: Layout, start: Size, needs: [List<Size>]) -> Route {
  claim result.joins_up(layout, start)

  roads = Roads(layout)
  var stops = List<Leg>(), place = start
  for stop in Search(layout, roads, needs).best_stops(roads, start) {
    invariant place == (stops.last()?.to else start)

    stops.push(Leg { lanes: roads.lanes(layout, place, stop), to: stop })
    place = stop
  }

  Route {
    stops,
    way_out: Leg { lanes: roads.lanes(layout, place, layout.exit()), to: layout.exit() },
  }
}

// How many more laps she starts on this route.
pub fn Route.new_laps(self, layout: Layout) -> Int {
  claim result == @all_lanes().count(lane => layout.goes_back(lane))

  proof laps_add_up(layout, @stops)
  @stops.sum(leg => layout.laps_started(leg.lanes)) + layout.laps_started(@way_out.lanes)
}

proof fn laps_add_up(layout: Layout, legs: [Leg]) {
  claim legs.flat_map(leg => leg.lanes).count(lane => layout.goes_back(lane))
    == legs.sum(leg => leg.lanes.count(lane => layout.goes_back(lane)))

  if not legs.is_empty() { laps_add_up(layout, legs[..legs.size - 1]) }
}

// For each place, the needs that it meets, and those that take another lap to reach from it.
data Search { need_count: Size, exit: Size, met_at: List<BitSet>, behind: List<BitSet> }

fn Search.new(layout: Layout, roads: Roads, needs: [List<Size>]) -> Search {
  distinct = Set.of(needs).keys()
  place_count = layout.places.size
  var met_at = List.filled(place_count, BitSet()), behind = List.filled(place_count, BitSet())
  for number, places in distinct {
    for place in places { met_at[place].add(number) }
    for from in 0..place_count {
      if places.all(place => roads.cost(from, place) >= lap_cost) { behind[from].add(number) }
    }
  }

  Search { need_count: distinct.size, exit: layout.exit(), met_at, behind }
}

data Tour { stops: List<Size>, place: Size, cost: Int, unmet: BitSet }

fn Search.best_stops(self, roads: Roads, start: Size) -> List<Size> {
  var first = Tour { stops: [], place: start, cost: 0, unmet: BitSet().complement(@need_count) }

  // She always drops what she can where she is, so planning again at each stop makes progress.
  if first.unmet.has_any(@met_at[start]) { @add_stop(roads, edit first, start) }

  var tours: List<Tour> = [first], best: (Int, List<Size>)? = none
  while not tours.is_empty() {
    for tour in tours {
      cost = tour.cost + roads.cost(tour.place, @exit)
      if tour.unmet.is_empty() and (best is none or best is some((lowest, _)) and cost < lowest) {
        best = (cost, tour.stops)
      }
    }

    tours = @longer_tours(roads, tours)
  }

  (best else panic("each stop meets a need, so some tour meets them all")).1
}

// The most promising tours that have one more stop.
fn Search.longer_tours(self, roads: Roads, tours: [Tour]) -> List<Tour> {
  var options = List<(Int, Size, Size)>()
  for number, tour in tours {
    for place, met in @met_at {
      if not tour.unmet.has_any(met) { continue }

      // A tour that has left a need behind is as costly as one that has already gone round for it.
      lap_owed = if tour.unmet.has_any(@behind[place]) { lap_cost } else { 0 }
      options.push((tour.cost + roads.cost(tour.place, place) + lap_owed, number, place))
    }
  }

  options.sort_by_int(((outlook, _, _)) => outlook)
  var longer = List<Tour>(), seen = Set<(Size, List<u64>)>()
  for (_, number, place) in options {
    var tour = tours[number]
    @add_stop(roads, edit tour, place)
    if seen.add((place, copy tour.unmet.key())) { longer.push(tour) }
    if longer.size == tours_kept { break }
  }

  longer
}

fn Search.add_stop(self, roads: Roads, edit tour: Tour, place: Size) {
  tour.cost += roads.cost(tour.place, place)
  tour.place = place
  tour.stops.push(place)
  tour.unmet.remove_all(@met_at[place])
}
