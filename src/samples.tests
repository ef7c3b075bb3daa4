// The examples that README.md uses, for the tests to share.
import json
import ./catalog { Choice, Description, Part, Question, Removal }
import ./containers { Container }
import ./names { Label }
import ./yard { Layout }

// Its lanes fork after the first bay, so one lap can't pass both the north and the south bay.
pub const layout_json: Str = embed "../examples/yard.json"

pub fn layout() -> Layout {
  json.try_decode<Layout>(layout_json) else panic("it's a layout")
}

pub fn container(id: Str) -> Container {
  layout().containers.first_where(each => each.id == id) else panic("the sample has it")
}

pub const lamp_json: Str = embed "../examples/lamp.json"
pub const toy_json: Str = embed "../examples/toy.json"

pub fn lamp() -> Description { description(lamp_json) }
pub fn toy() -> Description { description(toy_json) }

// The toy's battery, with a second question.
pub fn battery_that_may_leak() -> Part {
  battery = toy().parts[1]
  yes = Choice { id: "yes", text: "Yes", contaminants: ["acid"] }
  leak = Question {
    id: "leak",
    text: "Is it leaking?",
    choices: [yes, Choice { id: "no", text: "No" }],
  }

  Part { ..battery, questions: battery.questions + [leak] }
}

// The same battery, where it takes an answer to say what it's made of.
pub fn battery_of_either_type() -> Part {
  choices: List<Choice> = [
    Choice { id: "lead", text: "Lead", materials: ["lead_battery"] },
    Choice { id: "lithium", text: "Lithium", materials: ["lithium_battery"] },
  ]

  battery = battery_that_may_leak()
  asks_type = Question { id: "type", text: "What type is it?", choices }
  Part { ..battery, materials: [], questions: battery.questions + [asks_type] }
}

// A battery that doesn't come off, and that she isn't asked about.
pub fn cell(holder: Label) -> Part {
  Part { id: "cell", name: "Cell", materials: ["battery"], attached_to: holder, removal: none }
}

// Its body may go in the press, unless there's a battery sewn into it.
pub fn teddy(has_battery: Bool) -> Description {
  body = Part { id: "body", name: "Body", materials: ["textile"], attached_to: none, removal: none }
  bell = Part {
    id: "bell",
    name: "Bell",
    materials: ["metal"],
    attached_to: "body",
    removal: Removal { how: "Cut it off." },
  }

  parts: List<Part> = if has_battery { [body, bell, cell("body")] } else { [body, bell] }
  Description { name: "Teddy", parts }
}

// It isn't in the sample yard, where a teddy's body can only go in the press.
pub fn textiles() -> Container {
  Container {
    id: "textiles",
    name: "Textiles",
    place: "last",
    grade: :sorted,
    is_compactor: false,
    materials: ["textile"],
  }
}

pub fn description(text: Str) -> Description {
  json.try_decode<Description>(text) else panic("it's a description")
}
