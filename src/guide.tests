// A simulated resident does what the guide says in a random yard, between surprises of her own
// making and the staff's. The test knows what's really in her car, and judges by that, without
// asking the code what fits where.
import error
import random { Rng }
import settings
import server/private_rows { Private }
import server/saved_state
import ./access
import ./catalog { Choice, Description, Part, Removal }
import ./containers { Container }
import ./expiry
import ./random_samples { one_of }
import ./samples
import ./state { State, the_yard }

with settings.Given = settings.give(expiry.usual_retention)

// A part as it really is. `truth` has the right choice for each of its questions.
data RealPart {
  item: Int,
  part: Part,
  truth: List<Choice>,
  is_off: Bool = false,
  is_dropped: Bool = false,
  is_known: Bool = true,       // Whether her guide should list it.
  is_warned_of: Bool = false,  // Whether staff found a battery too late for it to be listed.
}

fn RealPart.exists(self) -> Bool { not @truth.any(choice => choice.is_missing) }

// An item as it really is. `kind` is a position in World.kinds.
data RealItem { kind: Size, quantity: Int }

// The state is read and saved as the routes do it, so a look at the guide saves nothing.
data World {
  state: State,
  tools: Labels,
  kinds: List<Description>,    // What staff last wrote for each.
  items: List<RealItem> = [],  // An item's number is 1 more than its position.
  car: List<RealPart>,
  place: Label,
  passed: Set<Label>,  // on this lap
  lap: Int = 1,
  laps_told_of: Int = 1,
  charged_cents: Int = 0,
  closed: Set<Label> = Set(),
  has_finished: Bool = false,
}

fn random_layout(edit rng: Rng) -> Layout {
  var layout = random_samples.roads(edit rng)
  layout.containers =
    random_samples.containers(edit rng, layout.places.map(place => place.id), most: 8)
  layout
}

fn kind_id(kind: Size) -> Label { "kind-{kind}" }

// Each item has this battery, which staff may or may not have found.
const hidden_cell = samples.cell(holder: "part-0")

fn World.new(edit rng: Rng) -> World {
  (layout, tools) = (random_layout(edit rng), random_samples.tools(edit rng))
  place = layout.places[0].id
  var world = World { state: State {}, tools, kinds: [], car: [], place, passed: Set.of([place]) }
  world.state.yards.put(the_yard, Yard { layout })
  world.state.visits.put(("ann", "trip"), Private("ann", Visit(Moment.epoch(), tools)))
  for item in 1..=rng.below(5) {
    (kind, description) = (world.kinds.size, random_samples.description(edit rng))
    world.kinds.push(description)
    world.state.describe(kind_id(kind), description)
    loaded = Item(kind_id(kind), description, 1 + rng.below(5))
    world.items.push(RealItem { kind, quantity: loaded.quantity })
    world.write((visit, _) => expect visit.add_item(loaded) == item)
    for part in description.parts {
      truth = part.questions.map(question => one_of(edit rng, question.choices))
      world.car.push(RealPart { item, part, truth })
    }

    world.car.push(RealPart { item, part: hidden_cell, truth: [], is_known: false })
  }

  world
}

fn World.yard(self) -> Yard { @state.yards.get(the_yard) else panic("it's described") }

fn World.guide(self) -> Guide {
  viewer = access.writer_for(saved_state.fake_tx("ann", Moment.epoch()))
  owed_cents = @state.ledger.owed_cents(viewer.as_payer())
  Guide(access.visit(@state, viewer, "trip", expiry.cutoff(Moment.epoch())), @yard(), owed_cents)
}

fn World.write(edit self, change: fn(edit Visit, Yard) fails error.Error) {
  @save((state, tx) => access.edit_visit(edit state, tx, "trip", change))
}

fn World.save(edit self, change: fn(edit State, saved_state.Tx) fails error.Error) {
  before = copy @state
  var tx = saved_state.fake_tx("ann", Moment.epoch())
  change(edit @state, tx)
  saved_state.run_rules(before, @state, edit tx)
  expect tx.broken_rule is none
}

fn World.find(self, item: Int, part: Str) -> Size {
  @car.find_where(real => real.item == item and real.part.id == part) else panic("it's in her car")
}

// The main part of the piece that a part is really in.
fn World.main_part(self, at: Size) -> Size {
  real = @car[at]
  if real.is_off { return at }
  @main_part(@find(real.item, real.part.attached_to else return at))
}

fn World.answer(edit self, edit rng: Rng, asked: QuestionView) {
  real = @car[@find(asked.item, asked.part)]
  number =
    real.part.questions.find_where(each => each.id == asked.question) else panic("it's asked")
  answer: Label = if rng.below(4) == 0 { "unsure" } else { real.truth[number].id }
  @write((visit, _) => visit.answer(asked.item, asked.part, asked.question, answer))
}

// It's just what staff last wrote, and she has the tools for it.
fn World.expect_safe(self, separation: SeparationView) {
  latest = @kinds[@items[separation.item - 1].kind]
  removal = latest.parts.first_where(part => part.id == separation.part)?.removal
  expect removal == Removal { how: separation.how, tools: separation.tools }
  expect separation.tools.all(tool => @tools.has(tool))
}

fn World.take_apart(edit self, edit rng: Rng, separation: SeparationView) {
  edit real = @car[@find(separation.item, separation.part)]
  real.is_off = real.exists() and rng.below(5) > 0
  joint: Joint = if real.is_off { :removed } else { :stuck }
  @write((visit, _) => visit.report_joint(separation.item, separation.part, joint))
}

// Drives down one lane, and returns whether that started a lap.
fn World.take_lane(edit self, to: Str) -> Bool {
  lane = @yard().layout.lanes.first_where(each => each.from == @place and each.to == to)
    else panic("she's sent where no lane leads")
  starts_lap =
    @yard().layout.places.first_where(place => place.id == @place or place.id == to)?.id == lane.to
  if starts_lap {
    @lap += 1
    @passed.clear()
  }

  @place = lane.to
  expect @passed.add(@place)
  starts_lap
}

// She may report her place before she reaches the stop.
fn World.drive(edit self, edit rng: Rng, directions: [Direction]) {
  for direction in directions[..1 + rng.below(directions.size)] {
    expect @take_lane(direction.to) == direction.starts_lap
    expect @lap <= @laps_told_of
  }

  @report_place()
}

fn World.report_place(edit self) {
  place = @place
  @write((visit, yard) => visit.arrive(place, yard.layout))
}

fn World.finish(edit self) {
  @has_finished = true
  @write((visit, yard) => visit.finish(yard.layout))
}

fn World.is_lost(self) -> Bool { not @yard().layout.places.any(place => place.id == @place) }

// She drives past her bay, or takes the wrong fork. A lap that she starts herself needs no notice.
fn World.miss_bay(edit self, edit rng: Rng) {
  if @is_lost() { return }
  _ = @take_lane(one_of(edit rng, @yard().layout.lanes.filter(lane => lane.from == @place)).to)
  @laps_told_of = max(@laps_told_of, @lap)
  @report_place()
}

// She looks again, and finds that any earlier answer was wrong.
fn World.correct_answer(edit self, edit rng: Rng) {
  if @car.is_empty() { return }
  at = rng.below(@car.size)
  real = @car[at]
  if real.part.questions.is_empty() { return }
  number = rng.below(real.part.questions.size)
  question = real.part.questions[number]
  choice = one_of(edit rng, question.choices)
  is_too_late = @has_finished or real.is_dropped or (real.is_off and choice.is_missing)
  @write((visit, _) => visit.answer(real.item, real.part.id, question.id, choice.id)) catch e {
    expect is_too_late and e.status == 409
    return
  }

  expect not is_too_late
  @car[at].truth[number] = choice
}

// An item that's half unloaded is rare, and the hardest to follow.
fn World.choose_item(self, edit rng: Rng) -> Int {
  begun = @car.first_where(real => not real.is_dropped and @is_half_unloaded(real.item))
  begun?.item else (1 + rng.below(@items.size))
}

// Some of an item turn out to differ from the rest, in any part that's still in the car.
fn World.split(edit self, edit rng: Rng) {
  if @items.is_empty() { return }
  (item, quantity) = (@choose_item(edit rng), 1 + rng.below(2))
  parts = @car.filter(real => real.item == item)
  is_refused =
    @has_finished or quantity >= @items[item - 1].quantity or parts.all(real => real.is_dropped)
  number = @items.size + 1
  @write((visit, _) => _ = visit.split_item(item, quantity)) catch e {
    expect is_refused and e.status == 409
    return
  }

  expect not is_refused
  @items[item - 1].quantity -= quantity
  @items.push(RealItem { kind: @items[item - 1].kind, quantity })
  for real in parts {
    truth = if real.is_dropped {
      real.truth
    } else {
      real.part.questions.map(question => {
        one_of(edit rng, question.choices.filter(choice => not (real.is_off and choice.is_missing)))
      })
    }

    @car.push(RealPart { ..real, item: number, truth })
  }
}

fn World.close_or_reopen(edit self, edit rng: Rng) {
  if @yard().layout.containers.is_empty() { return }
  (id, is_open) = (one_of(edit rng, @yard().layout.containers).id, rng.below(4) == 0)
  if is_open { @closed.retain(other => other != id) } else { @closed.add(id) }
  expect @state.yards.update(the_yard, yard => yard.set_open(id, is_open))
}

// Places and containers keep their ids, but anything else about them may change.
fn World.rearrange(edit self, edit rng: Rng) {
  layout = random_layout(edit rng)
  @closed.retain(id => layout.containers.any(container => container.id == id))
  @passed = Set.of([@place])
  expect @state.yards.update(the_yard, yard => yard.rearrange(layout))
}

fn World.is_half_unloaded(self, item: Int) -> Bool {
  @car.any(real => real.item == item and real.is_dropped)
}

// Staff find a battery, or change what they had written of one.
fn World.warn_of_battery(edit self, item: Int) {
  for edit real in @car {
    if real.item == item and not real.is_dropped { real.is_warned_of = true }
  }
}

fn World.items_of(self, kind: Size) -> List<Int> {
  List.filled_by(@items.size, at => at + 1).filter(item => @items[item - 1].kind == kind)
}

fn World.find_or_strike_cell(edit self, kind: Size) {
  edit described = @kinds[kind]
  is_found = not described.parts.has(hidden_cell)
  described.parts = if is_found {
    described.parts + [hidden_cell]
  } else {
    described.parts.filter(part => part != hidden_cell)
  }

  if @has_finished { return }
  for item in @items_of(kind) {
    if not @is_half_unloaded(item) {
      @car[@find(item, hidden_cell.id)].is_known = is_found
    } else if is_found {
      @warn_of_battery(item)
    }
  }
}

// Staff reword a part, and may find oil on it or change how it comes off. If she has taken it off,
// it's still off.
fn World.correct_part(edit self, edit rng: Rng, kind: Size) {
  at = rng.below(@kinds[kind].parts.size)
  part = @kinds[kind].parts[at]
  if part == hidden_cell { return }
  @kinds[kind].parts[at].name = "{part.name}!"
  if rng.below(2) == 0 { @kinds[kind].parts[at].contaminants = ["oil"] }
  if at > 0 and rng.below(3) > 0 {
    @kinds[kind].parts[at].removal = random_samples.removal(edit rng)
  }

  if @has_finished { return }
  materials = part.materials
    + part.questions.flat_map(asked => asked.choices.flat_map(choice => choice.materials))
  for item in @items_of(kind) {
    if not @is_half_unloaded(item) {
      at_hand = @find(item, part.id)
      @car[at_hand].part = @kinds[kind].parts[at]
    } else if materials.has("battery") {
      @warn_of_battery(item)
    }
  }
}

// Staff make a few changes to one kind, with no write of hers between them.
fn World.edit_catalog(edit self, edit rng: Rng) {
  if @items.is_empty() { return }
  kind = @items[@choose_item(edit rng) - 1].kind
  for _ in 0..=rng.below(3) {
    match rng.below(4) {
      0 => @correct_part(edit rng, kind)
      1 | 2 => @find_or_strike_cell(kind)
      else => {}
    }

    @state.describe(kind_id(kind), @kinds[kind])
    if rng.below(3) == 0 { @state.withdraw(kind_id(kind)) }
  }
}

// With other tools there may be more to take off, just as staff are correcting it.
fn World.borrow_tools(edit self, edit rng: Rng) {
  if @has_finished or @items.is_empty() { return }
  tools = random_samples.tools(edit rng)
  @tools = tools
  @write((visit, _) => visit.set_tools(tools))
  kind = @items[@choose_item(edit rng) - 1].kind
  @correct_part(edit rng, kind)
  @state.describe(kind_id(kind), @kinds[kind])
}

fn World.surprise(edit self, edit rng: Rng) {
  match rng.below(20) {
    0 => @finish()
    1 | 2 => @rearrange(edit rng)
    3 | 4 => @miss_bay(edit rng)
    5..=7 => @correct_answer(edit rng)
    8..=11 => @edit_catalog(edit rng)
    12..=15 => @split(edit rng)
    else => @close_or_reopen(edit rng)
  }
}

fn World.drop(edit self, drop: DropView) {
  container = @yard().layout.container(drop.container.id) else panic("it's in the yard")
  expect container.place == @place and not @closed.has(container.id) and not @has_finished
  main = @find(drop.piece.item, drop.piece.part)
  for at in 0..@car.size {
    if @main_part(at) != main { continue }
    expect not @car[at].is_dropped
    @car[at].is_dropped = true
    if @car[at].exists() and @car[at].is_known { expect_no_harm(@car[at], container) }
  }

  // What staff found too late for her guide to list it might be in any piece.
  RealItem { kind, quantity } = @items[drop.piece.item - 1]
  for part in @kinds[kind].parts {
    real = @car[@find(drop.piece.item, part.id)]
    if not real.is_known or real.part.contaminants != part.contaminants {
      every_choice = part.questions.flat_map(asked => asked.choices)
      expect_no_harm(RealPart { item: real.item, part, truth: every_choice }, container)
    }
  }

  @charged_cents += container.fee_cents * quantity
  @save((state, tx) => state.drop(tx, "trip", drop.piece.item, drop.piece.part, container.id))
}

fn expect_no_harm(real: RealPart, container: Container) {
  expect not (container.is_compactor and real.is_warned_of)
  for material in real.part.materials + real.truth.flat_map(choice => choice.materials) {
    expect container.materials.has(material)
    expect not (container.is_compactor and material == "battery")
  }

  for dirt in real.part.contaminants + real.truth.flat_map(choice => choice.contaminants) {
    expect container.tolerates.has(dirt)
  }
}

fn World.expect_each_part_listed_once(self, guide: Guide) {
  dropped = guide.dropped.map(drop => drop.piece)
  in_car = guide.stops.flat_map(stop => stop.drops.map(drop => drop.piece))
    + guide.take_home.map(entry => entry.piece)
  for real in @car {
    if not real.exists() { continue }
    counts = [dropped, in_car].map(list => {
      list.count(piece => piece.item == real.item and piece.parts.has(real.part.id))
    })

    expect counts
      == if not real.is_known { [0, 0] } else if real.is_dropped { [1, 0] } else { [0, 1] }
  }
}

// Does what the guide says, and returns whether the visit is over.
fn World.take_step(edit self, edit rng: Rng) -> Bool {
  guide = @guide()
  @expect_each_part_listed_once(guide)
  expect guide.fees.dropped_cents == @charged_cents and guide.lap == @lap
  expect guide.fees.owed_cents == @charged_cents
  expect guide.items.map(shown => (shown.kind, shown.quantity))
    == @items.map(real => ("{kind_id(real.kind)}", real.quantity))
  for separation in guide.separations { @expect_safe(separation) }
  expect guide.stops.all(stop => not stop.drops.is_empty())
  expect (guide.next.step is :report_place) == @is_lost()
  for shown in guide.items {
    for part in shown.parts {
      expect (part.joint == Joint.removed) == @car[@find(shown.number, part.id)].is_off
    }

    expect shown.has_battery_warning
      == @car.any(real => real.item == shown.number and real.is_known and real.is_warned_of)
  }

  if @has_finished {
    expect guide.questions.is_empty() and guide.separations.is_empty() and guide.stops.is_empty()
  }

  match guide.next.step {
    :answer => @answer(edit rng, guide.questions[0])
    :take_apart => @take_apart(edit rng, guide.separations[0])
    :confirm_laps => {
      @laps_told_of = guide.laps
      @write((visit, _) => visit.confirm_laps(guide.laps, planned_laps: guide.laps))
    }
    :drive => @drive(edit rng, guide.stops.first()?.directions else guide.way_out)
    :drop => @drop(guide.stops[0].drops[0])
    :finish => @finish()
    :report_place => {
      @place = one_of(edit rng, @yard().layout.places).id
      @passed = Set.of([@place])
      @report_place()
    }
    :pay | :done => {
      expect @has_finished and @place == @yard().layout.places.last()?.id
      expect (guide.next.step is :pay) == (@charged_cents > 0)
    }
  }

  guide.next.step is :pay | :done
}

fn run_visit(edit rng: Rng) {
  var world = World(edit rng), surprises = rng.below(20)
  for _ in 0..500 {
    // Several may come between two looks at the guide.
    while surprises > 0 and world.guide().stage is not :left and rng.below(3) == 0 {
      surprises -= 1
      world.surprise(edit rng)
    }

    drops = world.car.count(real => real.is_dropped)
    if world.take_step(edit rng) { return }

    // The surprises above are often over before she has dropped anything.
    if world.car.count(real => real.is_dropped) > drops {
      if rng.below(2) == 0 { world.split(edit rng) }
      if rng.below(2) == 0 { world.surprise(edit rng) }
      if rng.below(2) == 0 { world.borrow_tools(edit rng) }
    }
  }

  panic("the visit never ends")
}

test "a resident who follows the guide comes to no harm, whatever happens" (seed: u64) {
  var rng = random.new(seed)
  for _ in 0..10 { run_visit(edit rng) }
}
