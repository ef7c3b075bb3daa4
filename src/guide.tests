// A simulated resident does what the guide says in a random yard, while an attendant closes and
// reopens containers. The test knows what's really in her car, and judges by that, without asking
// the code what fits where.
import random { Rng }
import ./catalog { Choice, Part }
import ./containers { Container }
import ./random_samples { one_of }

// A part as it really is. `truth` has the right choice for each of its questions.
data RealPart {
  item: Int,
  part: Part,
  truth: List<Choice>,
  is_off: Bool = false,
  is_dropped: Bool = false,
}

fn RealPart.exists(self) -> Bool { not @truth.any(choice => choice.is_missing) }

data World {
  yard: Yard,
  visit: Visit,
  car: List<RealPart>,
  place: Label,
  passed: Set<Label>,  // on this lap
  lap: Int = 1,
  laps_told_of: Int = 1,
  paid_cents: Int = 0,
}

fn World.new(edit rng: Rng) -> World {
  var layout = random_samples.roads(edit rng)
  places = layout.places.map(place => place.id)
  layout.containers = random_samples.containers(edit rng, places, most: 8)
  var visit = Visit(Moment.epoch(), random_samples.tools(edit rng))
  var car = List<RealPart>()
  for _ in 0..rng.below(5) {
    description = random_samples.description(edit rng)
    item = visit.add_item(Item("thing", description, 1 + rng.below(3)))
    for part in description.parts {
      truth = part.questions.map(question => one_of(edit rng, question.choices))
      car.push(RealPart { item, part, truth })
    }
  }

  World { yard: Yard { layout }, visit, car, place: places[0], passed: Set.of(places[..1]) }
}

fn World.find(self, item: Int, part: Str) -> Size {
  @car.find_where(real => real.item == item and real.part.id == part) else panic("it's in her car")
}

// The main part of the piece that a part is really in.
fn World.main_part(self, at: Size) -> Size {
  real = @car[at]
  if real.is_off { return at }
  @main_part(@find(real.item, real.part.attached_to else return at))
}

fn World.answer(edit self, edit rng: Rng, asked: QuestionView) {
  real = @car[@find(asked.item, asked.part)]
  number =
    real.part.questions.find_where(each => each.id == asked.question) else panic("it's asked")
  answer: Label = if rng.below(4) == 0 { "unsure" } else { real.truth[number].id }
  @visit.answer(asked.item, asked.part, asked.question, answer)
}

fn World.take_apart(edit self, edit rng: Rng, separation: SeparationView) {
  edit real = @car[@find(separation.item, separation.part)]
  expect real.part.removal is some(removal) and removal.tools.all(tool => @visit.tools.has(tool))
  real.is_off = real.exists() and rng.below(5) > 0
  joint: Joint = if real.is_off { :removed } else { :stuck }
  @visit.report_joint(separation.item, separation.part, joint)
}

// She may report her place before she reaches the stop.
fn World.drive(edit self, edit rng: Rng, directions: [Direction]) {
  for direction in directions[..1 + rng.below(directions.size)] {
    lane = @yard.layout.lanes.first_where(each => each.from == @place and each.to == direction.to)
    @place = (lane else panic("she's sent where no lane leads")).to
    if direction.starts_lap {
      @lap += 1
      @passed.clear()
    }

    expect @passed.add(@place) and @lap <= @laps_told_of
  }

  @visit.arrive(@place, @yard.layout)
}

fn World.drop(edit self, drop: DropView) {
  container = @yard.layout.container(drop.container.id) else panic("it's in the yard")
  expect container.place == @place and not @yard.closed.has(container.id)
  main = @find(drop.piece.item, drop.piece.part)
  for at in 0..@car.size {
    if @main_part(at) != main { continue }
    expect not @car[at].is_dropped
    @car[at].is_dropped = true
    if @car[at].exists() { expect_no_harm(@car[at], container) }
  }

  @paid_cents += container.fee_cents * drop.piece.quantity
  @visit.drop(drop.piece.item, drop.piece.part, container.id, @yard)
}

fn expect_no_harm(real: RealPart, container: Container) {
  for material in real.part.materials + real.truth.flat_map(choice => choice.materials) {
    expect container.materials.has(material)
    expect not (container.is_compactor and material == "battery")
  }

  for dirt in real.part.contaminants + real.truth.flat_map(choice => choice.contaminants) {
    expect container.tolerates.has(dirt)
  }
}

fn World.expect_each_part_listed_once(self, guide: Guide) {
  dropped = guide.dropped.map(drop => drop.piece)
  in_car = guide.stops.flat_map(stop => stop.drops.map(drop => drop.piece))
    + guide.take_home.map(entry => entry.piece)
  for real in @car {
    if not real.exists() { continue }
    counts = [dropped, in_car].map(list => {
      list.count(piece => piece.item == real.item and piece.parts.has(real.part.id))
    })

    expect counts == if real.is_dropped { [1, 0] } else { [0, 1] }
  }
}

test "a resident who follows the guide comes to no harm, whatever closes" (seed: u64) {
  var rng = random.new(seed)
  var world = World(edit rng), surprises = rng.below(6)
  for _ in 0..500 {
    if surprises > 0 and rng.below(4) == 0 and not world.yard.layout.containers.is_empty() {
      surprises -= 1
      world.yard.set_open(one_of(edit rng, world.yard.layout.containers).id, rng.below(4) == 0)
    }

    guide = Guide(world.visit, world.yard)
    world.expect_each_part_listed_once(guide)
    expect guide.fees.dropped_cents == world.paid_cents and guide.lap == world.lap
    expect guide.stops.all(stop => not stop.drops.is_empty())
    match guide.next.step {
      :answer => world.answer(edit rng, guide.questions[0])
      :take_apart => world.take_apart(edit rng, guide.separations[0])
      :confirm_laps => {
        world.laps_told_of = guide.laps
        world.visit.confirm_laps(guide.laps, planned_laps: guide.laps)
      }
      :drive => world.drive(edit rng, guide.stops.first()?.directions else guide.way_out)
      :drop => world.drop(guide.stops[0].drops[0])
      :finish => world.visit.finish(world.yard.layout)
      :report_place => panic("the layout hasn't changed")
      :done => {
        expect world.place == world.yard.layout.places.last()?.id
        return
      }
    }
  }

  panic("the visit never ends")
}
