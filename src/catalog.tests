import error
import ./samples

// Returns the field that's refused once the lamp's parts have been edited, or "" if none is.
fn refused_field(make_edit: fn(edit List<Part>)) -> Text {
  var parts: List<Part> = samples.lamp().parts
  make_edit(edit parts)
  Description { name: "Lamp", parts }.validate() catch e { return error.field_of(e) }
  ""
}

test "the parts have to form one item" {
  expect refused_field(_ => {}) == ""
  expect refused_field(parts => parts[2].id = "shade") == "parts[2].id"
  expect refused_field(parts => parts[0].attached_to = "shade") == "parts[0]"
  expect refused_field(parts => parts[0].removal = Removal { how: "Pull" }) == "parts[0]"
  expect refused_field(parts => parts[1].attached_to = none) == "parts[1].attached_to"
  holder: Label = each("shade", "cable", "moon")
  expect refused_field(parts => parts[1].attached_to = holder) == "parts[1].attached_to"
}

test "a part is made of something, whatever the answers are" {
  expect refused_field(parts => parts[2].materials = []) == "parts[2]"
  expect refused_field(parts => parts[1].questions[0].choices[1].materials = []) == "parts[1]"
}

test "only a part that holds nothing may be missing" {
  expect refused_field(parts => parts[0].questions = parts[3].questions) == "parts[0]"
  expect refused_field(parts => {
    parts.swap(2, 3)
    parts[3].attached_to = "battery"
  }) == "parts[2]"
}

test "a question's mistakes are named" {
  presence = samples.lamp().parts[3].questions[0]
  expect refused_field(parts => parts[3].questions = [presence, presence])
    == "parts[3].questions[1].id"
  expect refused_field(parts => parts[3].questions = [presence, Question { ..presence, id: "b" }])
    == "parts[3].questions"

  choices = "parts[3].questions[0].choices"
  expect refused_field(parts => parts[3].questions[0].choices[0].is_missing = true) == choices
  expect refused_field(parts => parts[3].questions[0].choices[1].id = each("yes", "unsure"))
    == "{choices}[1].id"
  expect refused_field(parts => parts[3].questions[0].choices[1].materials = ["battery"])
    == "{choices}[1]"
}

test "a description lists at most 500 materials and contaminants" {
  extra = each(0, 1)
  expect refused_field(parts => {
    // The lamp has 6 of its own.
    for number in 0..19 {
      parts.push(Part { ..parts[2], id: "wire-{number}", materials: List.filled(26, "cable") })
    }

    parts[0].contaminants = List.filled(extra, "rust")
  }) == if extra == 0 { "" } else { "parts" }
}
