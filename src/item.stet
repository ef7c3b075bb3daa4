// An item in a resident's load: what she has said about it, what she has taken off it, and which
// of its pieces she has dropped.
part corrections

import error
import server/store
import ./catalog { Description, Findings, Part }
import ./catalog_terms
import ./containers { Container, Makeup }
import ./drop_rules
import ./ledger { Charge }
import ./loaded_part { Drop, Joint, LoadedPart }
import ./names { Label, Wording }
import ./pieces

// Identical items share their answers, and are taken apart and dropped together.
pub type Quantity = Int where 1 <= it <= 1_000

// It keeps its own copy of the description, so that an edit of the catalog can't add or lose a part
// of something that's half unloaded.
pub type Item {
  pub readonly kind: Label,
  pub readonly name: Wording,
  pub readonly quantity: Quantity,
  pub readonly parts: List<LoadedPart>,
  pub readonly battery_alerts: Int = 0,  // The catalog's count when the parts were last revised.

  // What the latest description lists in the parts that this copy couldn't follow. Nobody knows
  // which piece has it, so each one might.
  pub readonly suspected: Makeup = Makeup {},
}
  claim every at, part in @parts {
    if part.holder is some(holder) { holder < at }
  }

  // Parts that are still joined are dropped together.
  claim every part in @parts {
    if part.holder is some(holder) and part.joint is not :removed {
      holder < @parts.size and part.drop == @parts[holder].drop
    }
  }

  // Nothing that might contain a battery is in a compactor.
  claim every part in @parts {
    if part.drop is some(drop) and drop.is_compactor { not part.might_have_battery() }
  }

  // What has been dropped stays where it is, at the same fee.
  claim every method { drop_rules.has_drops_of(self, old self) }

  // Only her own word takes back a battery that she has reported.
  claim every method except [answer, report_joint] { @has_batteries_reported_in(old self) }

pub Item is store.Row
pub Item is Equal

pub fn Item.new(kind: Label, description: Description, quantity: Quantity) -> Item {
  claim not result.has_drops()
  claim result.kind == kind and result.quantity == quantity
  claim result.parts.map(part => part.described) == description.parts
  claim result.is_joined_as_described()
  claim every part in result.parts { part.answers.is_empty() and part.joint is :attached }

  parts = List.filled_by(description.parts.size, at => {
    described = description.parts[at]
    holder = description.parts[..at].find_where(other => some(other.id) == described.attached_to)
    LoadedPart { described, holder }
  })

  Item { kind, name: description.name, quantity, parts }
}

// A part that's described as attached to an earlier one is held by it, and no other part is held.
spec fn Item.is_joined_as_described(self) -> Bool {
  every at, part in @parts {
    match part.holder {
      some(holder) => part.described.attached_to == @parts[holder].described.id
      none => every earlier in 0..at { part.described.attached_to != @parts[earlier].described.id }
    }
  }
}

pub fn Item.described_parts(self) -> List<Part> { @parts.map(part => part.described) }

pub fn Item.position_of(self, id: Str) -> Size? {
  @parts.find_where(part => part.described.id == id)
}

fn Item.find_part(self, id: Str) -> Size {
  @position_of(id) else fail error.not_found("no such part")
}

fn already_dropped() -> error.Error {
  error.conflict("that piece has already been dropped", code: "already_dropped")
}

fn removed_yet_missing() -> error.Error {
  error.conflict("a part can't be both missing and removed", code: "contradiction")
}

// Records an answer, or corrects one.
pub fn Item.answer(edit self, part_id: Str, question_id: Str, answer: Label) {
  // Her latest word counts: once she has described a part, it's only missing if she just said so.
  claim if succeeds {
    @position_of(part_id) is some(answered)
      and @parts[answered].answers.get(question_id) == answer
      and (answer == catalog.unsure
        or not @parts[answered].is_missing()
        or any asked in @parts[answered].described.questions {
          asked.id == question_id and asked.asks_if_present()
        })
  }

  // Being unsure takes back no battery. `Description.validate` lets no choice have that id.
  claim if answer == catalog.unsure
      and not @parts.any(part => part.described.has_choice(catalog.unsure)) {
    @has_batteries_reported_in(old self)
  }

  at = @find_part(part_id)
  var part = copy @parts[at]  // so that a refusal changes nothing
  question = part.described.questions.first_where(question => question.id == question_id)
    else fail error.not_found("no such question")
  if answer != catalog.unsure and not question.choices.any(choice => choice.id == answer) {
    fail error.not_found("no such choice")
  }

  if part.drop is not none { fail already_dropped() }
  part.record(question.id, answer)
  if part.is_missing() and part.joint is :removed { fail removed_yet_missing() }
  @parts[at] = part
}

// Records whether a part came off. She may have found a way without the tools that it calls for.
pub fn Item.report_joint(edit self, part_id: Str, joint: Joint) {
  // Her latest word counts: a part that she has tried to take off is there.
  claim if succeeds {
    @position_of(part_id) is some(tried)
      and @parts[tried].joint == joint
      and (joint is :attached or not @parts[tried].is_missing())
  }

  // She can undo a separation until either piece is dropped, however it's described by then.
  claim if joint is :attached and (old self).position_of(part_id) is some(undone) {
    if (old self).is_at_hand(undone) and (old @parts)[undone].joint is :removed { succeeds }
  }

  // She can report a separation that she may be told to make, or that her own copy describes.
  claim if (old self).position_of(part_id) is some(made) and (old self).is_at_hand(made) {
    succeeds
      or (old @parts)[made].is_missing()
      or ((old @parts)[made].removal() is none and (old @parts)[made].described.removal is none)
  }

  at = @find_part(part_id)
  part = @parts[at]
  (some(holder), true) = (part.holder, part.takes_joint_report())
    else fail error.conflict("that part doesn't come off", code: "not_removable")
  if part.drop is not none or @parts[holder].drop is not none { fail already_dropped() }
  if part.is_missing() and joint is :removed { fail removed_yet_missing() }
  if joint is :stuck { @parts[at].mark_found() }
  @parts[at].joint = joint
}

// Whether the part has a holder, and both are still in the car.
spec fn Item.is_at_hand(self, at: Size) -> Bool {
  at < @parts.size
    and @parts[at].drop is none
    and @parts[at].holder is some(holder)
    and @parts[holder].drop is none
}

// Returns those that stay, and then the `quantity` that turn out to differ from them.
pub fn Item.split(self, quantity: Quantity) -> (Item, Item) {
  claim succeeds == (quantity < @quantity and any part in @parts { part.drop is none })

  // Those that stay only lose some of their number.
  claim if succeeds { identical(Item { ..result.0, quantity: @quantity }, self) }
  claim if succeeds {
    result.1.quantity == quantity and drop_rules.share_drops(self, result.0, result.1)
  }

  // The others have come apart in the same way, and have no answers for what's still in the car.
  claim if succeeds {
    every at, part in result.1.parts {
      part.joint == @parts[at].joint and (part.drop is not none or part.answers.is_empty())
    }
  }

  // Neither what she has said of a battery nor what staff have found is lost.
  claim if succeeds {
    result.1.has_batteries_reported_in(self) and result.1.suspected == @suspected
  }

  if quantity >= @quantity {
    fail error.conflict("at least one has to stay in the item", code: "too_few")
  }

  if @parts.all(part => part.drop is not none) {
    fail error.conflict("all of that item has been dropped", code: "already_dropped")
  }

  rest = Item { ..self, quantity: @quantity - quantity }
  (rest, Item { ..self, quantity, parts: @parts.map(part => part.split_off()) })
}

// For each part, the main part of the piece that it's in once the `separations` are made too.
pub fn Item.main_parts(self, separations: [Size] = []) -> List<Size> {
  claim result.size == @parts.size
  claim every at, part in @parts {
    result[at] <= at
      and result[at] == match part.holder {
        some(holder) if part.joint is not :removed and not separations.has(at) => result[holder]
        else => at
      }
  }

  claim every main in result { main < result.size and result[main] == main }
  claim every at, part in @parts { part.drop == @parts[result[at]].drop }

  var mains = List<Size>()
  for at, part in @parts {
    mains.push(match part.holder {
      some(holder) if part.joint is not :removed and not separations.has(at) => mains[holder]
      else => at
    })
  }

  mains
}

// Those of the containers that any piece of this item may go in, if its own parts fit.
pub fn Item.candidates(self, containers: [Container]) -> List<Container> {
  claim every container: Container {
    result.has(container) == (containers.has(container) and container.accepts(@suspected))
  }

  containers.filter(container => container.accepts(@suspected))
}

// Whether this is the main part of a piece that's in the car, and the container takes all of it.
pub spec fn Item.can_drop(self, main_part_id: Str, container: Container) -> Bool {
  main = @position_of(main_part_id) else return false
  if not container.accepts(@suspected) { return false }
  @parts[main].drop is none and @parts[main].is_loose() and every at, its_main in @main_parts() {
    if its_main == main { @parts[at].fits(container) }
  }
}

// Puts a piece in a container. Only the separations that she has reported count here, and not those
// that were suggested, so a battery that she forgot to take out stops the whole piece.
pub fn Item.drop(edit self, main_part_id: Str, container: Container) {
  claim if fails { identical(self, old self) }

  // A part only ever goes from the car to this container, which accepts it, at this fee.
  claim @parts.size == (old @parts).size
  claim every at, was in old @parts {
    @parts[at].drop == was.drop
      or (was.drop is none
        and was.fits(container)
        and @parts[at].drop is some(drop)
        and drop.container == container.id
        and drop.is_compactor == container.is_compactor
        and drop.fee_cents == container.fee_cents)
  }

  // A loose piece that the container takes is never refused, and all of it goes in.
  claim succeeds == (old self).can_drop(main_part_id, container)
  claim if succeeds and (old self).position_of(main_part_id) is some(dropped) {
    every at, its_main in (old self).main_parts() {
      (@parts[at].drop is not none) == (its_main == dropped or (old @parts)[at].drop is not none)
    }
  }

  claim if succeeds { drop_rules.adds_piece(old self, self, main_part_id) }

  main = @find_part(main_part_id)
  if @parts[main].drop is not none { fail already_dropped() }
  if not @parts[main].is_loose() {
    fail error.conflict("that part is still attached to another", code: "still_attached")
  }

  mains = @main_parts()
  for at, part in @parts {
    if mains[at] == main and not part.fits(container) {
      fail error.conflict("that container doesn't accept all of the piece", code: "not_accepted")
    }
  }

  if not container.accepts(@suspected) {
    fail error.conflict(
      "that container doesn't accept all that the item's latest description lists",
      code: "not_accepted",
    )
  }

  drop = Drop {
    container: container.id,
    container_name: container.name,
    is_compactor: container.is_compactor,
    fee_cents: container.fee_cents,
  }

  @parts = List.filled_by(@parts.size, at => {
    if mains[at] == main { LoadedPart { ..@parts[at], drop } } else { @parts[at] }
  })
}

pub fn Item.has_drops(self) -> Bool { @parts.any(part => part.drop is not none) }

// What the piece with the parts at these positions is called. It leaves out any that are missing.
pub fn Item.piece_name(self, positions: [Size]) -> Text {
  present = positions.filter(at => not @parts[at].is_missing())
  "{@name}: {present.map(at => @parts[at].described.name).join(" + ")}"
}

// What a piece that has been dropped costs, for the whole quantity.
pub spec fn Item.cost_of(self, main_part_id: Str) -> Int {
  main = @position_of(main_part_id) else return 0
  drop = @parts[main].drop else return 0
  drop.fee_cents * @quantity
}

// The charge for a piece that has been dropped.
pub fn Item.charge_for(self, main_part_id: Str, now: Moment) -> Charge {
  claim result.cents == @cost_of(main_part_id)

  main = @position_of(main_part_id) else panic("it's one of the parts")
  drop = @parts[main].drop else panic("it has been dropped")
  Charge {
    at: now,
    piece: @piece_name(pieces.members(@main_parts(), main)),
    quantity: @quantity,
    container: drop.container_name,
    cents: drop.fee_cents * @quantity,
  }
}
