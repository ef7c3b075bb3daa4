// What a resident is shown about her visit: its plan, with names in place of positions.
part guide_terms

import json { Json }
import ./catalog
import ./containers { Makeup }
import ./item { Item }
import ./loaded_part { Joint, LoadedPart }
import ./names { Label, Labels }
import ./next_step { Step }
import ./pieces { Piece }
import ./plan { ItemPlan, Plan }
import ./route { Leg }
import ./visit { Stage, Visit }
import ./yard { Lane, Layout, Yard }

pub data Guide is Json {
  next: Next,
  stage: Stage,
  place: Named?,
  lap: Int,
  laps: Int,
  questions: List<QuestionView>,
  separations: List<SeparationView>,
  stops: List<Stop>,
  way_out: List<Direction>,
  dropped: List<DropView>,
  take_home: List<TakeHome>,
  fees: Fees,
  tools: Labels,
  items: List<ItemView>,
}

// A step is about the first of the questions, the separations or the stops.
data Next { step: Step, text: Text = "" }

data Named { id: Text, name: Text }
data ChoiceView { id: Text, text: Text }
data QuestionView { item: Int, part: Text, question: Text, text: Text, choices: List<ChoiceView> }
data SeparationView { item: Int, part: Text, name: Text, how: Text, tools: Labels }

// `part` is the main part, by which a request names the piece.
data PieceView { item: Int, part: Text, name: Text, quantity: Int, parts: List<Text> }

// The fee is for the whole quantity.
data DropView { piece: PieceView, container: Named, fee_cents: Int }

data Direction { from: Text, to: Text, meters: Int, starts_lap: Bool }
data Stop { place: Named, lap: Int, directions: List<Direction>, drops: List<DropView> }

type HomeReason = description_changed | container_closed | no_open_container | finished
data TakeHome { piece: PieceView, reason: HomeReason }

// `owed_cents` is from her bill, which covers all of her visits.
pub data Fees { dropped_cents: Int, planned_cents: Int, total_cents: Int, owed_cents: Int }

data ItemView {
  number: Int,
  kind: Text,
  name: Text,
  quantity: Int,
  has_battery_warning: Bool,
  parts: List<PartView>,
}

data PartView { id: Text, name: Text, joint: Joint?, answers: Map<Text, Label> }

pub fn Guide.new(visit: Visit, yard: Yard, owed_cents: Int) -> Guide {
  spec plan = Plan(visit, yard)

  // Each part is shown just where the plan has it, and just as often.
  claim every mention: Mention {
    times_shown(result.stops, result.dropped, result.take_home, mention)
      == times_planned(plan.items, mention)
  }

  // Each piece is charged once, and the fees are the totals of the entries that she's shown.
  claim result.fees.dropped_cents
    == plan.items.sum(each => each.pieces.sum(piece => paid(each, piece)))
  claim result.fees.planned_cents
    == plan.items.sum(each => each.pieces.sum(piece => due(each, piece)))
  claim result.fees.dropped_cents == total(result.dropped)
    and result.fees.planned_cents == result.stops.sum(stop => total(stop.drops))
    and result.fees.total_cents == result.fees.dropped_cents + result.fees.planned_cents
  claim result.fees.owed_cents == owed_cents

  // She's told to take off just the parts that the plan does.
  claim every item: Int, part: Text {
    result.separations.any(shown => shown.item == item and shown.part == part)
      == plan.items.any(each => takes_off(each, item, part))
  }

  // Her directions and her laps are the route's.
  claim follows(yard.layout, result.stops, plan.route.stops)
  claim describes(yard.layout, result.way_out, plan.route.way_out.lanes)
  claim every stop in result.stops { has_its_containers(stop, yard) }
  claim result.lap == visit.lap and result.laps == plan.laps(visit, yard.layout)
  claim result.next.step == next_step.choose(visit, plan, yard.layout, owed_cents)

  layout = yard.layout
  planned = Plan(visit, yard)
  Lists { stops, dropped, take_home } = take Lists(planned, visit, yard)
  var guide = Guide {
    next: Next { step: next_step.choose(visit, planned, layout, owed_cents) },
    stage: visit.stage,
    place: visit.position(layout).map(at => named_place(layout, at)),
    lap: visit.lap,
    laps: planned.laps(visit, layout),
    questions: planned.items.flat_map(question_views),
    separations: planned.items.flat_map(separation_views),
    way_out: directions(layout, planned.route.way_out.lanes),
    fees: Fees(dropped, stops, owed_cents),
    stops,
    dropped,
    take_home,
    tools: visit.tools,
    items: visit.items.map((number, item) => ItemView(number, item)),
  }

  guide.next.text = guide.instruction(layout, next_step.next_leg(planned))
  guide
}

// Each piece is on one of these.
data Lists { stops: List<Stop>, dropped: List<DropView> = [], take_home: List<TakeHome> = [] }

fn Lists.new(planned: Plan, visit: Visit, yard: Yard) -> Lists {
  proved require every each in planned.items {
    every piece in each.pieces { is_for_open_container(piece, yard) }
  }

  claim follows(yard.layout, result.stops, planned.route.stops)
  claim every stop in result.stops { has_its_containers(stop, yard) }
  claim every mention: Mention {
    result.times(mention) == times_planned(planned.items, mention)
  }

  claim total(result.dropped)
    == planned.items.sum(each => each.pieces.sum(piece => paid(each, piece)))
  claim result.due() == planned.items.sum(each => each.pieces.sum(piece => due(each, piece)))

  var lists = Lists { stops: empty_stops(planned, yard.layout, visit.lap) }
  for done, each in planned.items {
    invariant every mention: Mention {
      lists.times(mention) == times_planned(planned.items[..done], mention)
    }

    spec before = lists
    for at, piece in each.pieces {
      invariant every mention: Mention {
        lists.times(mention)
          == before.times(mention)
            + each.pieces[..at].count(other => calls_for(each, other, mention))
      }

      lists.add(each, piece, visit, yard)
    }
  }

  lists
}

fn Lists.add(edit self, each: ItemPlan, piece: Piece, visit: Visit, yard: Yard) {
  proved require is_for_open_container(piece, yard)
  proved require every stop in @stops { has_its_containers(stop, yard) }
  claim every stop in @stops { has_its_containers(stop, yard) }
  claim @stops.size == (old @stops).size and every at, was in old @stops {
    @stops[at].place == was.place and @stops[at].directions == was.directions
  }

  claim every mention: Mention {
    @times(mention)
      == (old self).times(mention) + if calls_for(each, piece, mention) { 1 } else { 0 }
  }

  claim total(@dropped) == total(old @dropped) + paid(each, piece)
  claim @due() == (old self).due() + due(each, piece)

  view = PieceView(each, piece)
  match piece.fate {
    :dropped(drop) =>
      @dropped.push(DropView(view, drop.container, drop.container_name, drop.fee_cents))
    :take_home =>
      @take_home.push(TakeHome { piece: view, reason: home_reason(visit, each.item, piece, yard) })
    :bound_for(container) => {
      edit stop = @stops.first_where(stop => stop.place.id == container.place)
        else panic("a piece is only bound for a stop")
      stop.drops.push(DropView(view, container.id, container.name, container.fee_cents))
    }
  }
}

// The next step, in words.
fn Guide.instruction(self, layout: Layout, leg: Leg) -> Text {
  match @next.step {
    :report_place => "The yard has been rearranged. Tell us where you are."
    :answer => @spelled_out(@questions[0].item, @questions[0].text)
    :take_apart => {
      separation = @separations[0]
      "Take this off. {@spelled_out(separation.item, separation.name)}. {separation.how}"
    }
    :confirm_laps => "Your route now takes {@laps} laps of the yard, and you're on lap {@lap}."
    :drive => driving_instruction(layout, leg, @lap)
    :drop => {
      DropView { piece, container, fee_cents } = @stops[0].drops[0]
      fee = if fee_cents > 0 { " The fee is {amount(fee_cents)}." } else { "" }
      "Put this in {container.name}. {@spelled_out(piece.item, piece.name)}.{fee}"
    }
    :finish => "There's nothing more to drop."
    :pay => "Pay an attendant {amount(@fees.owed_cents)}."
    :done => "Your visit is over."
  }
}

type Money = Decimal(2)

fn amount(cents: Int) -> Text { "{Money.units(cents)}" }

expect amount(5) == "0.05" and amount(100_000_000_000) == "1000000000.00"
expect amount(Int.max_value()) == "92233720368547758.07"

// Says how many of the item there are, and which it is, in a text that begins with its name.
fn Guide.spelled_out(self, number: Int, text: Str) -> Text {
  item = @items.first_where(each => each.number == number) else panic("it's in the load")
  rest = text.strip_prefix(item.name) else panic("it begins with the item's name")
  has_namesake = @items.any(other => other.number != number and other.name == item.name)
  how_many = if item.quantity > 1 { "{item.quantity} x " } else { "" }
  which = if has_namesake { " (item {number})" } else { "" }
  "{how_many}{item.name}{which}{rest}"
}

fn driving_instruction(layout: Layout, leg: Leg, lap: Int) -> Text {
  names: List<Text> = leg.lanes.map(lane => layout.places[layout.ends_of(lane).1].name)
  new_laps = layout.laps_started(leg.lanes)
  warning = if new_laps > 0 {
    " This takes you round again, on to lap {lap + new_laps}."
  } else {
    ""
  }

  "Drive to {names.join(", then ")}.{warning}"
}

fn Fees.new(dropped: [DropView], stops: [Stop], owed_cents: Int) -> Fees {
  dropped_cents = dropped.sum(drop => drop.fee_cents)
  planned_cents = stops.sum(stop => stop.drops.sum(drop => drop.fee_cents))
  Fees { dropped_cents, planned_cents, total_cents: dropped_cents + planned_cents, owed_cents }
}

fn named_place(layout: Layout, at: Size) -> Named {
  Named { id: layout.places[at].id, name: layout.places[at].name }
}

fn empty_stops(planned: Plan, layout: Layout, first_lap: Int) -> List<Stop> {
  claim follows(layout, result, planned.route.stops)
  claim every stop in result { stop.drops.is_empty() }

  var stops = List<Stop>(), lap = first_lap
  for leg in planned.route.stops {
    lap += layout.laps_started(leg.lanes)
    stops.push(Stop {
      place: named_place(layout, leg.to),
      lap,
      directions: directions(layout, leg.lanes),
      drops: [],
    })
  }

  stops
}

fn directions(layout: Layout, lanes: [Lane]) -> List<Direction> {
  claim describes(layout, result, lanes)

  lanes.map(lane => {
    Direction {
      from: lane.from,
      to: lane.to,
      meters: lane.meters,
      starts_lap: layout.starts_lap(lane),
    }
  })
}

fn home_reason(visit: Visit, item: Item, piece: Piece, yard: Yard) -> HomeReason {
  if visit.stage is not :unloading { return :finished }
  if is_held_back_by_correction(item, piece, yard) { return :description_changed }
  would_fit = yard.layout.containers.any(container => {
    yard.closed.has(container.id)
      and piece.parts.all(at => item.parts[at].fits(container))
      and container.accepts(item.suspected)
  })

  if would_fit { :container_closed } else { :no_open_container }
}

// Whether an open container would have taken this piece, which is going home, but for the item's
// changed parts. While those list a battery, the warning against compactors is their doing too.
fn is_held_back_by_correction(item: Item, piece: Piece, yard: Yard) -> Bool {
  if item.suspected == Makeup {} { return false }
  parts = piece.parts.map(at => LoadedPart {
    ..item.parts[at],
    has_battery_warning: item.parts[at].has_battery_warning and not item.suspected.has_battery(),
  })

  yard.layout.containers.any(container => {
    not yard.closed.has(container.id) and parts.all(part => part.fits(container))
  })
}

fn question_views(each: ItemPlan) -> List<QuestionView> {
  each.questions.map(asked => {
    part = each.item.parts[asked.part].described
    question = part.questions[asked.question]
    QuestionView {
      item: each.number,
      part: part.id,
      question: question.id,
      text: "{each.item.name}: {question.text}",
      choices: question.choices.map(choice => ChoiceView { id: choice.id, text: choice.text })
        + [ChoiceView { id: catalog.unsure, text: "Not sure" }],
    }
  })
}

fn separation_views(each: ItemPlan) -> List<SeparationView> {
  claim every item: Int, part: Text {
    result.any(shown => shown.item == item and shown.part == part) == takes_off(each, item, part)
  }

  each.separations.map(at => {
    part = each.item.parts[at].described
    removal = each.item.parts[at].removal() else panic("only a removable part is taken off")
    SeparationView {
      item: each.number,
      part: part.id,
      name: "{each.item.name}: {part.name}",
      how: removal.how,
      tools: removal.tools,
    }
  })
}

// A part that she has said is missing isn't shown.
fn PieceView.new(each: ItemPlan, piece: Piece) -> PieceView {
  claim result.quantity == each.item.quantity
  claim every number: Int, part: Text {
    result.has(number, part) == holds(each, piece, number, part)
  }

  parts = each.item.parts
  present = piece.parts.filter(at => not parts[at].is_missing())
  PieceView {
    item: each.number,
    part: parts[piece.main].described.id,
    name: each.item.piece_name(piece.parts),
    quantity: each.item.quantity,
    parts: present.map(at => parts[at].described.id),
  }
}

fn DropView.new(take piece: PieceView, container_id: Str, name: Str, fee_cents: Int) -> DropView {
  DropView {
    fee_cents: fee_cents * piece.quantity,
    piece,
    container: Named { id: container_id, name },
  }
}

fn ItemView.new(number: Int, item: Item) -> ItemView {
  parts = item.parts.map(part => PartView {
    id: part.described.id,
    name: part.described.name,
    joint: if part.holder is none { none } else { part.joint },
    answers: part.answers,
  })

  ItemView {
    number,
    kind: item.kind,
    name: item.name,
    quantity: item.quantity,
    has_battery_warning: item.parts.any(part => part.has_battery_warning),
    parts,
  }
}
