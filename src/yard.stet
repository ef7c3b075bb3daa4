// The yard: its places, the one-way lanes between them, and the containers that stand there.
import error
import graph
import json { Json }
import ./containers { Container, Makeup }
import ./names { check_distinct, check_field, Label, Wording }

pub data Place is Json { id: Label, name: Wording }

pub type Meters = Int where 1 <= it <= 100_000
pub data Lane is Json { from: Label, to: Label, meters: Meters }

pub type Places = List<Place> where 2 <= it.size <= 60, "must have 2 to 60 places"
pub type Lanes = List<Lane> where it.size <= 200, "must have at most 200 lanes"
pub type Containers = List<Container> where it.size <= 100, "must have at most 100 containers"

// The places are in driving order, from the entrance to the exit.
pub data Layout is Json { places: Places, lanes: Lanes, containers: Containers }

pub fn Layout.find_place(self, id: Str) -> Size? { @places.find_where(place => place.id == id) }

// Fails with a 400 that names the first mistake.
pub fn Layout.validate(self) {
  check_distinct(@places.map(place => place.id), "places")
  @validate_lanes()
  @validate_containers()
}

fn Layout.validate_containers(self) {
  check_distinct(@containers.map(container => container.id), "containers")
  for at, container in @containers {
    field = "containers[{at}]"
    check_field(@find_place(container.place) is not none, "{field}.place", "isn't a place")
    check_field(not container.materials.is_empty(), "{field}.materials", "can't be empty")
    listed = Makeup { materials: container.materials, contaminants: container.tolerates }
    crushes_batteries = container.is_compactor and listed.has_battery()
    check_field(not crushes_batteries, field, "is a compactor, so it can't take batteries")
  }
}

fn Layout.validate_lanes(self) {
  for at, lane in @lanes {
    check_field(@find_place(lane.from) is not none, "lanes[{at}].from", "isn't a place")
    check_field(@find_place(lane.to) is not none, "lanes[{at}].to", "isn't a place")
    check_field(lane.from != lane.to, "lanes[{at}].to", "is where the lane starts")
    is_repeat = @lanes[..at].any(other => other.from == lane.from and other.to == lane.to)
    check_field(not is_repeat, "lanes[{at}]", "is listed twice")
  }

  // Wherever a resident is when a container closes, she has to be able to reach another.
  roads = @roads()

  // allow(slow-guard): the list of starts that it checks has one entry.
  (from_entrance, to_entrance) = (roads.reached([0]), roads.reversed().reached([0]))
  for at in 0..@places.size {
    check_field(from_entrance[at], "places[{at}]", "can't be reached from the entrance")
    check_field(to_entrance[at], "places[{at}]", "has no way back round to the entrance")
  }
}

// The positions in `places` of where a lane starts and ends.
pub fn Layout.ends_of(self, lane: Lane) -> (Size, Size) {
  (
    @find_place(lane.from) else panic("a lane starts at a place"),
    @find_place(lane.to) else panic("a lane ends at a place"),
  )
}

pub fn Layout.exit(self) -> Size { @places.size - 1 }

// A lane back to an earlier place starts another lap. Nobody passes a place twice without taking
// one.
pub fn Layout.starts_lap(self, lane: Lane) -> Bool {
  claim result == @goes_back(lane)

  (from, to) = @ends_of(lane)
  to < from
}

// Going through the places in order, she'd come to the lane's end before its start.
pub spec fn Layout.goes_back(self, lane: Lane) -> Bool {
  any at, place in @places {
    place.id == lane.to and every earlier in 0..=at { @places[earlier].id != lane.from }
  }
}

pub fn Layout.laps_started(self, lanes: [Lane]) -> Size {
  claim result == lanes.count(lane => @goes_back(lane))

  lanes.count(lane => @starts_lap(lane))
}

fn Layout.roads(self) -> graph.Graph {
  var edges = List<(Int, Int)>()
  for lane in @lanes { edges.push(@ends_of(lane)) }
  graph.Graph.from_edges(@places.size, edges) else panic("every lane joins two places")
}

pub fn Layout.container(self, id: Str) -> Container? {
  @containers.first_where(container => container.id == id)
}

pub fn Layout.place_of(self, container: Container) -> Size {
  @find_place(container.place) else panic("a container stands at a place")
}

// `closed` has the ids of the containers that an attendant has closed. `revision` rises with each
// change, so that a listener notices even one that has been undone.
pub data Yard { layout: Layout, closed: List<Label> = [], revision: Int = 0 }

pub fn Yard.open_containers(self) -> List<Container> {
  claim every container: Container {
    result.has(container) == (@layout.containers.has(container) and not @closed.has(container.id))
  }

  @layout.containers.filter(container => not @closed.has(container.id))
}

// A container that's closed stays closed, so a manager's edit can't undo an attendant's work.
pub fn Yard.rearrange(edit self, layout: Layout) {
  claim @layout == layout
  claim every container in layout.containers {
    @closed.has(container.id) == (old @closed).has(container.id)
  }

  @closed.retain(id => layout.container(id) is not none)
  @layout = layout
  @revision += 1
}

pub fn Yard.set_open(edit self, id: Label, is_open: Bool) {
  claim if succeeds { @closed.has(id) == not is_open }
  claim every other: Label {
    other == id or @closed.has(other) == (old @closed).has(other)
  }

  _ = error.found(@layout.container(id))
  if is_open { @closed.retain(other => other != id) } else { @closed.push_unique(id) }
  @revision += 1
}
