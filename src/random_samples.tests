// Small random items, containers and yards. They share a few labels, so that they often match.
import random { Rng }
import ./catalog { Choice, Description, Part, Question, Removal }
import ./containers { Container, Grade }
import ./item { Item }
import ./names { Label }
import ./yard { Lane, Layout, Place }

const materials: List<Label> = ["metal", "glass", "battery"]
const contaminants: List<Label> = ["oil"]
const all_tools: List<Label> = ["saw", "pliers"]

pub fn one_of<T: Copy + Owned>(edit rng: Rng, options: [T]) -> T {
  options[rng.below(options.size)]
}

fn some_of(edit rng: Rng, labels: [Label], percent: Int) -> List<Label> {
  labels.filter(_ => rng.below(100) < percent)
}

pub fn tools(edit rng: Rng) -> List<Label> { some_of(edit rng, all_tools, 70) }

pub fn containers(edit rng: Rng, places: [Label] = ["gate"], most: Size = 4) -> List<Container> {
  List.filled_by(rng.below(most + 1), at => {
    var accepted = some_of(edit rng, materials, 45)
    accepted.push_unique(one_of(edit rng, materials))
    Container {
      id: "container-{at}",
      name: "Container",
      place: one_of(edit rng, places),
      grade: one_of(edit rng, Grade.all),
      is_compactor: rng.below(3) == 0,
      materials: accepted,
      tolerates: some_of(edit rng, contaminants, 40),
      fee_cents: one_of(edit rng, [0, 0, 100, 250]),
    }
  })
}

fn question(edit rng: Rng, id: Label, may_be_missing: Bool) -> Question {
  choices = List.filled_by(2, at => {
    if at == 1 and may_be_missing {
      return Choice { id: "missing", text: "No", is_missing: true }
    }

    Choice {
      id: "choice-{at}",
      text: "Choice",
      materials: some_of(edit rng, materials, 15),
      contaminants: some_of(edit rng, contaminants, 30),
    }
  })

  Question { id, text: "Well?", choices }
}

pub fn removal(edit rng: Rng) -> Removal? {
  if rng.below(4) == 0 { return none }
  Removal { how: one_of(edit rng, ["Pull", "Twist"]), tools: some_of(edit rng, all_tools, 30) }
}

pub fn description(edit rng: Rng) -> Description {
  holders = List.filled_by(1 + rng.below(4), at => if at == 0 { none } else { some(rng.below(at)) })
  parts = List.filled_by(holders.size, at => {
    may_be_missing = at > 0 and not holders.has(some(at)) and rng.below(3) == 0
    Part {
      id: "part-{at}",
      name: "Part",
      materials: [one_of(edit rng, materials)],
      contaminants: some_of(edit rng, contaminants, 10),
      attached_to: holders[at].map(holder => "part-{holder}"),
      removal: if at > 0 { removal(edit rng) } else { none },
      questions: List.filled_by(one_of(edit rng, [0, 1, 1, 2]), number => {
        question(edit rng, "question-{number}", may_be_missing and number == 0)
      }),
    }
  })

  made = Description { name: "Thing", parts }
  made.validate() catch e { panic("the sample isn't valid: {e}") }
  made
}

// An item that a resident has started on. What the item refuses is left undone.
pub fn item(edit rng: Rng, containers: [Container]) -> Item {
  described = description(edit rng)
  var made = Item("thing", described, 1)
  for _ in 0..rng.below(6) {
    part = one_of(edit rng, described.parts)
    match rng.below(4) {
      0 => made.report_joint(part.id, one_of(edit rng, [:removed, :stuck])) catch _ {}
      1 if not containers.is_empty() => made.drop(part.id, one_of(edit rng, containers)) catch _ {}
      else => for asked in part.questions {
        answers = asked.choices.map(choice => choice.id) + ["unsure"]
        made.answer(part.id, asked.id, one_of(edit rng, answers)) catch _ {}
      }
    }
  }

  made
}

// A yard with no containers, whose lanes join the places at these positions.
pub fn layout_of(place_count: Size, joins: [(Int, Int)], meters: fn(Int, Int) -> Int) -> Layout {
  made = Layout {
    places: List.filled_by(place_count, at => Place { id: "place-{at}", name: "Place" }),
    lanes: joins.map(((from, to)) => Lane {
      from: "place-{from}",
      to: "place-{to}",
      meters: meters(from, to),
    }),
    containers: [],
  }

  made.validate() catch e { panic("the sample isn't valid: {e}") }
  made
}

// A yard of up to 8 places and no containers, with forks, shortcuts and several ways back.
pub fn roads(edit rng: Rng) -> Layout {
  count = 2 + rng.below(7)
  var joins: List<(Int, Int)> = [(count - 1, 0)]
  for place in 1..count {
    joins.push_unique((max(place - 1 - rng.below(2), 0), place))
    joins.push_unique((place - 1, min(place + rng.below(2), count - 1)))
    if rng.below(4) == 0 { joins.push_unique((place, rng.below(place))) }
  }

  layout_of(count, joins, (_, _) => 1 + rng.below(50))
}
