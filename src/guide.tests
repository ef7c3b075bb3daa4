// A simulated resident does what the guide says in a random yard, between surprises of her own
// making and the staff's. The test knows what's really in her car, and judges by that, without
// asking the code what fits where.
import random { Rng }
import ./catalog { Choice, Part }
import ./containers { Container }
import ./random_samples { one_of }

// A part as it really is. `truth` has the right choice for each of its questions.
data RealPart {
  item: Int,
  part: Part,
  truth: List<Choice>,
  is_off: Bool = false,
  is_dropped: Bool = false,
}

fn RealPart.exists(self) -> Bool { not @truth.any(choice => choice.is_missing) }

data World {
  yard: Yard,
  visit: Visit,
  car: List<RealPart>,
  place: Label,
  passed: Set<Label>,  // on this lap
  lap: Int = 1,
  laps_told_of: Int = 1,
  paid_cents: Int = 0,
  closed: Set<Label> = Set(),
  has_finished: Bool = false,
}

fn random_layout(edit rng: Rng) -> Layout {
  var layout = random_samples.roads(edit rng)
  layout.containers =
    random_samples.containers(edit rng, layout.places.map(place => place.id), most: 8)
  layout
}

fn World.new(edit rng: Rng) -> World {
  layout = random_layout(edit rng)
  places = layout.places.map(place => place.id)
  var visit = Visit(Moment.epoch(), random_samples.tools(edit rng))
  var car = List<RealPart>()
  for _ in 0..rng.below(5) {
    description = random_samples.description(edit rng)
    item = visit.add_item(Item("thing", description, 1 + rng.below(3)))
    for part in description.parts {
      truth = part.questions.map(question => one_of(edit rng, question.choices))
      car.push(RealPart { item, part, truth })
    }
  }

  World { yard: Yard { layout }, visit, car, place: places[0], passed: Set.of(places[..1]) }
}

fn World.find(self, item: Int, part: Str) -> Size {
  @car.find_where(real => real.item == item and real.part.id == part) else panic("it's in her car")
}

// The main part of the piece that a part is really in.
fn World.main_part(self, at: Size) -> Size {
  real = @car[at]
  if real.is_off { return at }
  @main_part(@find(real.item, real.part.attached_to else return at))
}

fn World.answer(edit self, edit rng: Rng, asked: QuestionView) {
  real = @car[@find(asked.item, asked.part)]
  number =
    real.part.questions.find_where(each => each.id == asked.question) else panic("it's asked")
  answer: Label = if rng.below(4) == 0 { "unsure" } else { real.truth[number].id }
  @visit.answer(asked.item, asked.part, asked.question, answer)
}

fn World.take_apart(edit self, edit rng: Rng, separation: SeparationView) {
  edit real = @car[@find(separation.item, separation.part)]
  expect real.part.removal is some(removal) and removal.tools.all(tool => @visit.tools.has(tool))
  real.is_off = real.exists() and rng.below(5) > 0
  joint: Joint = if real.is_off { :removed } else { :stuck }
  @visit.report_joint(separation.item, separation.part, joint)
}

// Drives down one lane, and returns whether that started a lap.
fn World.take_lane(edit self, to: Str) -> Bool {
  lane = @yard.layout.lanes.first_where(each => each.from == @place and each.to == to)
    else panic("she's sent where no lane leads")
  starts_lap =
    @yard.layout.places.first_where(place => place.id == @place or place.id == to)?.id == lane.to
  if starts_lap {
    @lap += 1
    @passed.clear()
  }

  @place = lane.to
  expect @passed.add(@place)
  starts_lap
}

// She may report her place before she reaches the stop.
fn World.drive(edit self, edit rng: Rng, directions: [Direction]) {
  for direction in directions[..1 + rng.below(directions.size)] {
    expect @take_lane(direction.to) == direction.starts_lap
    expect @lap <= @laps_told_of
  }

  @report_place()
}

fn World.report_place(edit self) { @visit.arrive(@place, @yard.layout) }

fn World.finish(edit self) {
  @has_finished = true
  @visit.finish(@yard.layout)
}

fn World.is_lost(self) -> Bool { not @yard.layout.places.any(place => place.id == @place) }

// She drives past her bay, or takes the wrong fork. A lap that she starts herself needs no notice.
fn World.miss_bay(edit self, edit rng: Rng) {
  if @is_lost() { return }
  _ = @take_lane(one_of(edit rng, @yard.layout.lanes.filter(lane => lane.from == @place)).to)
  @laps_told_of = max(@laps_told_of, @lap)
  @report_place()
}

// She looks again, and finds that any earlier answer was wrong.
fn World.correct_answer(edit self, edit rng: Rng) {
  if @car.is_empty() { return }
  at = rng.below(@car.size)
  real = @car[at]
  if real.part.questions.is_empty() { return }
  number = rng.below(real.part.questions.size)
  question = real.part.questions[number]
  choice = one_of(edit rng, question.choices)
  is_too_late = @has_finished or real.is_dropped or (real.is_off and choice.is_missing)
  @visit.answer(real.item, real.part.id, question.id, choice.id) catch e {
    expect is_too_late and e.status == 409
    return
  }

  expect not is_too_late
  @car[at].truth[number] = choice
}

fn World.close_or_reopen(edit self, edit rng: Rng) {
  if @yard.layout.containers.is_empty() { return }
  (id, is_open) = (one_of(edit rng, @yard.layout.containers).id, rng.below(4) == 0)
  if is_open { @closed.retain(other => other != id) } else { @closed.add(id) }
  @yard.set_open(id, is_open)
}

// Places and containers keep their ids, but anything else about them may change.
fn World.rearrange(edit self, edit rng: Rng) {
  layout = random_layout(edit rng)
  @closed.retain(id => layout.containers.any(container => container.id == id))
  @passed = Set.of([@place])
  @yard.rearrange(layout)
}

fn World.surprise(edit self, edit rng: Rng) {
  match rng.below(12) {
    0 => @finish()
    1 | 2 => @rearrange(edit rng)
    3 | 4 => @miss_bay(edit rng)
    5..=7 => @correct_answer(edit rng)
    else => @close_or_reopen(edit rng)
  }
}

fn World.drop(edit self, drop: DropView) {
  container = @yard.layout.container(drop.container.id) else panic("it's in the yard")
  expect container.place == @place and not @closed.has(container.id) and not @has_finished
  main = @find(drop.piece.item, drop.piece.part)
  for at in 0..@car.size {
    if @main_part(at) != main { continue }
    expect not @car[at].is_dropped
    @car[at].is_dropped = true
    if @car[at].exists() { expect_no_harm(@car[at], container) }
  }

  @paid_cents += container.fee_cents * drop.piece.quantity
  @visit.drop(drop.piece.item, drop.piece.part, container.id, @yard)
}

fn expect_no_harm(real: RealPart, container: Container) {
  for material in real.part.materials + real.truth.flat_map(choice => choice.materials) {
    expect container.materials.has(material)
    expect not (container.is_compactor and material == "battery")
  }

  for dirt in real.part.contaminants + real.truth.flat_map(choice => choice.contaminants) {
    expect container.tolerates.has(dirt)
  }
}

fn World.expect_each_part_listed_once(self, guide: Guide) {
  dropped = guide.dropped.map(drop => drop.piece)
  in_car = guide.stops.flat_map(stop => stop.drops.map(drop => drop.piece))
    + guide.take_home.map(entry => entry.piece)
  for real in @car {
    if not real.exists() { continue }
    counts = [dropped, in_car].map(list => {
      list.count(piece => piece.item == real.item and piece.parts.has(real.part.id))
    })

    expect counts == if real.is_dropped { [1, 0] } else { [0, 1] }
  }
}

// Does what the guide says, and returns whether the visit is over.
fn World.take_step(edit self, edit rng: Rng) -> Bool {
  guide = Guide(@visit, @yard)
  @expect_each_part_listed_once(guide)
  expect guide.fees.dropped_cents == @paid_cents and guide.lap == @lap
  expect guide.stops.all(stop => not stop.drops.is_empty())
  expect (guide.next.step is :report_place) == @is_lost()
  if @has_finished {
    expect guide.questions.is_empty() and guide.separations.is_empty() and guide.stops.is_empty()
  }

  match guide.next.step {
    :answer => @answer(edit rng, guide.questions[0])
    :take_apart => @take_apart(edit rng, guide.separations[0])
    :confirm_laps => {
      @laps_told_of = guide.laps
      @visit.confirm_laps(guide.laps, planned_laps: guide.laps)
    }
    :drive => @drive(edit rng, guide.stops.first()?.directions else guide.way_out)
    :drop => @drop(guide.stops[0].drops[0])
    :finish => @finish()
    :report_place => {
      @place = one_of(edit rng, @yard.layout.places).id
      @passed = Set.of([@place])
      @report_place()
    }
    :done => expect @has_finished and @place == @yard.layout.places.last()?.id
  }

  guide.next.step is :done
}

fn run_visit(edit rng: Rng) {
  var world = World(edit rng), surprises = rng.below(12)
  for _ in 0..500 {
    // Several may come between two looks at the guide.
    while surprises > 0 and world.visit.stage is not :left and rng.below(3) == 0 {
      surprises -= 1
      world.surprise(edit rng)
    }

    if world.take_step(edit rng) { return }
  }

  panic("the visit never ends")
}

test "a resident who follows the guide comes to no harm, whatever happens" (seed: u64) {
  var rng = random.new(seed)
  for _ in 0..3 { run_visit(edit rng) }
}
