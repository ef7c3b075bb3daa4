import ./catalog { Choice, Part, Question, Removal }
import ./samples { container }

fn lamp() -> Item { Item("lamp", samples.lamp(), 1) }
fn toy() -> Item { Item("toy", samples.toy(), 1) }

// The container that each part is in, or "" if it's still in the car.
fn Item.whereabouts(self) -> List<Text> { @parts.map(part => part.drop?.container else "") }

test "a toy stays out of the compactor while it might have a battery" {
  var item = toy()
  answer: Label? = each(none, "unsure", "yes")
  if answer is some(given) { item.answer("battery", "present", given) }
  item.report_joint("battery", each(:attached, :stuck))
  expect item.drop("body", container("press")) fails e and e.client_code() == "not_accepted"
  expect not item.has_drops()

  item.report_joint("battery", :removed)
  expect item.drop("battery", container("press")) fails e and e.client_code() == "not_accepted"
  item.drop("body", container("press"))
  expect item.whereabouts() == ["press", ""]
}

test "a toy with no battery can be compacted, and can't gain one afterward" {
  var item = toy()
  item.answer("battery", "present", "no")
  item.drop("body", container("press"))
  expect item.answer("battery", "present", "yes") fails e and e.client_code() == "already_dropped"
}

test "a battery can't turn out to be stuck in something that's been dropped" {
  var item = toy()
  item.report_joint("battery", :removed)
  item.drop("body", container("press"))
  expect item.report_joint("battery", :stuck) fails e and e.client_code() == "already_dropped"
}

test "a piece is dropped once, with all that's attached to it" {
  var item = lamp()
  expect item.drop("base", container("electricals")) fails e and e.client_code() == "not_accepted"
  item.answer("base", "oil", "no")
  expect item.drop("cable", container("cable")) fails e and e.client_code() == "still_attached"
  item.report_joint("cable", :removed)
  item.drop("base", container("electricals"))
  expect item.whereabouts() == ["electricals", "electricals", "", "electricals"]
  expect item.drop(each("base", "shade"), container("electricals")) fails e
    and e.client_code() == "already_dropped"
}

test "a part isn't both missing and removed" {
  var removed = toy(), missing = toy()
  removed.report_joint("battery", :removed)
  expect removed.answer("battery", "present", "no") fails e and e.client_code() == "contradiction"
  missing.answer("battery", "present", "no")
  expect missing.report_joint("battery", :removed) fails e and e.client_code() == "contradiction"
}

test "a report has to match the description" {
  var item = lamp()
  expect item.answer("bulb", "oil", "no") fails e and e.status == 404
  expect item.answer("shade", "oil", "no") fails e and e.status == 404
  expect item.answer("base", "oil", "glass") fails e and e.status == 404
  expect item.report_joint("base", :removed) fails e and e.client_code() == "not_removable"
}

// The lamp as it was described before staff knew of its battery.
fn batteryless_lamp() -> Description {
  Description { name: "Lamp", parts: copy samples.lamp().parts[..3] }
}

fn lamp_without_battery() -> Item { Item("lamp", batteryless_lamp(), 1) }

test "a corrected description keeps what she said of the parts that didn't change" {
  var item = lamp_without_battery(), corrected = samples.lamp()
  item.answer("base", "oil", "no")
  item.report_joint("shade", :removed)
  item.report_joint("cable", :stuck)
  corrected.parts[2].contaminants = ["oil"]

  revised = item.revised(Findings { description: corrected })
  expect revised.parts.map(part => part.described) == corrected.parts
  expect revised.parts.map(part => part.joint) == [:attached, :removed, :attached, :attached]
  expect revised.parts[0].answers.get("oil") == "no"
}

test "a corrected part stays off without its answers, unless it's moved or has another id" {
  var item = lamp(), corrected = samples.lamp()
  item.answer("shade", "material", "glass")
  item.report_joint("shade", :removed)
  shade = corrected.parts[1]
  (part, joint) = each(
    (Part { ..shade, contaminants: ["paint"] }, Joint.removed),
    (Part { ..shade, removal: none }, Joint.removed),
    (Part { ..shade, id: "globe" }, Joint.attached),
    (Part { ..shade, attached_to: "cable" }, Joint.attached),
  )

  corrected.parts = [corrected.parts[0], corrected.parts[2], part]
  revised = item.revised(Findings { description: corrected })
  expect revised.parts.map(each => each.joint) == [:attached, :attached, joint]
  expect revised.parts[2].answers.is_empty()
}

test "if a battery is found in something half unloaded, the rest stays out of the compactor" {
  var item = lamp_without_battery()
  for part in ["shade", "cable"] { item.report_joint(part, :removed) }
  item.drop("cable", container("cable"))
  expect item.parts[1].fits(container("press"))

  revised = item.revised(
    each(
      Findings { description: samples.lamp() },
      Findings { description: batteryless_lamp(), battery_alerts: 1 },
    )
  )
  expect revised.whereabouts() == ["", "", "cable"]
  expect not revised.parts[1].fits(container("press"))
  expect revised.parts[1].fits(container("electricals"))
}

test "a description that hasn't changed changes nothing" {
  var item = toy()
  item.report_joint("battery", :removed)
  if each(true, false) { item.drop("battery", container("batteries")) }
  expect item.revised(Findings { description: samples.toy() }) == item
}

test "a battery that she has seen isn't lost when staff strike it from the description" {
  var item = Item("lamp", samples.lamp(), 1)
  corrected = Findings { description: batteryless_lamp() }
  expect item.revised(corrected).parts.size == 3

  if each(true, false) {
    item.answer("battery", "present", "yes")
  } else {
    item.report_joint("battery", each(:removed, :stuck))
  }

  expect item.revised(corrected) == item
}

test "once she takes back her word of a battery, the item follows the catalog again" {
  var item = Item("lamp", samples.lamp(), 1)
  item.answer("battery", "present", "yes")
  item.answer("battery", "present", "no")
  expect item.revised(Findings { description: batteryless_lamp() }).parts.size == 3
}

test "an answer that names a battery is her word of one too" {
  var described = samples.lamp()
  described.parts = copy described.parts[..3]
  described.parts[0].questions[0].choices[0].contaminants = ["battery_acid"]
  var item = Item("lamp", described, 1)
  answer: Label = each("yes", "no")
  item.answer("base", "oil", answer)
  revised = item.revised(Findings { description: batteryless_lamp() })
  expect (revised.parts == item.parts) == (answer == "yes")
}

// What staff may write of a toy's battery, which is really in its body. There may be a spare too.
type BatteryEntry = as_it_was | reworded | renamed | in_the_lid | mislabeled | struck_out
data Correction { entry: BatteryEntry, has_spare: Bool }

fn Correction.description(self, battery: Part) -> Description {
  body = samples.toy().parts[0]
  lid = Part { ..body, id: "lid", attached_to: "body", removal: Removal { how: "Lift it." } }
  var parts: List<Part> = [body, lid]
  match @entry {
    :as_it_was => parts.push(battery)
    :reworded => parts.push(Part { ..battery, name: "Button cell" })
    :renamed => parts.push(Part { ..battery, id: "cell" })
    :in_the_lid => parts.push(Part { ..battery, attached_to: "lid" })
    :mislabeled => parts.push(Part { ..battery, materials: ["plastic"], questions: [] })
    :struck_out => {}
  }

  if @has_spare { parts.push(Part { ..battery, id: "spare" }) }
  Description { name: "Toy", parts }
}

test "no corrections get a battery that she has reported into the press" (
  corrections: List<Correction>,
) {
  battery = each(samples.battery_that_may_leak(), samples.battery_of_either_type())
  var item = Item("toy", Correction { entry: :as_it_was, has_spare: true }.description(battery), 1)
  match each(0..3) {
    0 => item.answer("battery", "present", "yes")
    1 => item.answer("battery", "leak", "no")
    else => item.report_joint("battery", :stuck)
  }

  for correction in corrections {
    item = item.revised(Findings { description: correction.description(battery) })

    // She takes off the lid, and finds no other battery.
    var stripped = copy item
    stripped.report_joint("lid", :removed)
    for part in item.parts {
      if part.described.id is "cell" | "spare" {
        stripped.answer(part.described.id, "present", "no")
      }
    }

    expect stripped.drop("body", container("press")) fails e and e.client_code() == "not_accepted"
    expect item.position_of("battery") is not none
  }
}

fn asks_of_battery(id: Label) -> Question {
  yes = Choice { id: "yes", text: "Yes", materials: ["battery"] }
  Question { id, text: "Is there one?", choices: [yes, Choice { id: "no", text: "No" }] }
}

fn toy_whose_body_asks(question_ids: [Label]) -> Description {
  body = Part { ..samples.toy().parts[0], questions: question_ids.map(asks_of_battery) }
  Description { name: "Toy", parts: [body] }
}

// Whether the press would take its body, if staff now struck out every battery.
fn Item.is_crushed_once_struck(self) -> Bool {
  var item = @revised(Findings { description: toy_whose_body_asks([]) })
  item.drop("body", container("press")) catch _ { return false }
  true
}

test "a battery that she's unsure of is taken back by the question that reported it, and no other" {
  var item = Item("toy", toy_whose_body_asks(["front", "back"]), 1)
  for answer in ["yes", "unsure", "unsure"] { item.answer("body", "front", answer) }
  item.answer("body", "back", each("no", "unsure"))
  expect not item.is_crushed_once_struck()
  item.answer("body", "front", "no")
  if each(true, false) { item.answer("body", "front", "unsure") }
  expect item.is_crushed_once_struck()
}

test "undoing a separation takes back a battery that she's unsure of, unless she had said yes" {
  var item = toy()
  has_said_yes = each(true, false)
  if has_said_yes { item.answer("battery", "present", "yes") }
  item.report_joint("battery", each(:removed, :stuck))
  item.answer("battery", "present", "unsure")
  item.report_joint("battery", :attached)
  expect item.is_crushed_once_struck() == not has_said_yes
}

test "undoing the removal of a corrected battery takes it back, unless she had said yes" {
  var item = toy(), corrected = samples.toy()
  has_said_yes = each(true, false)
  if has_said_yes { item.answer("battery", "present", "yes") }
  item.report_joint("battery", :removed)
  corrected.parts[1].removal = none
  item = item.revised(Findings { description: corrected })
  item.report_joint("battery", :attached)
  expect item.is_crushed_once_struck() == not has_said_yes
}

type Word = yes | no | unsure
type ToyEvent = say(Word) | reword | strike_out | restore | follow_rest | follow_split_off
type ToyEvents = List<ToyEvent> where it.size <= 24

test "her last definite answer decides about a battery, whatever else comes between" (
  events: ToyEvents,
) {
  (original, part_id) = each((samples.toy(), "battery"), (toy_whose_body_asks(["present"]), "body"))
  var item = Item("toy", original, 1_000), description = copy original
  var definite_words = List<Word>(), last_word: Word? = none
  for event in events {
    match event {
      :say(word) => {
        item.answer(part_id, "present", word.name) catch e {
          expect e.status == 404 and definite_words.last() != Word.yes
          continue
        }

        if word is not :unsure { definite_words.push(word) }
        last_word = word
      }
      :reword => for edit part in description.parts { part.name = "{part.name}!" }
      :strike_out => description = toy_whose_body_asks([])
      :restore => description = original
      :follow_rest => item = item.split(1).0
      :follow_split_off => item = item.split(item.quantity - 1).1
    }

    item = item.revised(Findings { description })
    if definite_words.last() == Word.yes {
      expect not item.is_crushed_once_struck()
    } else if last_word == Word.no or not definite_words.has(:yes) {
      expect item.is_crushed_once_struck()
    }
  }
}

test "she can take back her word of a battery that has since been reworded" {
  var item = toy(), reworded = samples.toy()
  reworded.parts[1].name = "Button cell"
  item.answer("battery", "present", "yes")
  item = item.revised(Findings { description: reworded })
  expect item.parts.map(part => part.described) == reworded.parts

  item.answer("battery", "present", "no")
  item.drop("body", container("press"))
}

test "an item that keeps its parts for her battery is still warned of another" {
  var item = toy(), renamed = samples.toy()
  renamed.parts[1].id = "cell"
  item.report_joint("battery", :removed)
  item = item.revised(Findings { description: renamed })
  expect item.drop("body", container("press")) fails e and e.client_code() == "not_accepted"

  // She hadn't begun to drop it, so the warning goes when staff undo that.
  item = item.revised(Findings { description: samples.toy(), battery_alerts: 2 })
  item.drop("body", container("press"))
}

// The lamp once she has dropped its cable, and staff have edited its battery.
fn suspected_after(make_edit: fn(edit Part)) -> Makeup {
  var item = lamp(), description = samples.lamp()
  item.report_joint("cable", :removed)
  item.drop("cable", container("cable"))
  make_edit(edit description.parts[3])
  item.revised(Findings { description }).suspected
}

test "a part isn't changed by its wording or its removal" {
  suspected = suspected_after(part => match each(0..5) {
    0 => part.name = "Cell"
    1 => part.questions[0].text = "Any cells?"
    2 => part.questions[0].choices[0].text = "There are"
    3 => part.removal = Removal { how: "Pry it out.", tools: ["crowbar"] }
    else => part.removal = none
  })

  expect suspected == Makeup {}
}

test "an item that keeps its parts follows the removal of each one that keeps its id and holder" {
  var item = lamp(), corrected = samples.lamp()
  item.report_joint("battery", :removed)
  if each(true, false) { item.drop("battery", container("batteries")) }
  (base, shade, cable) = (corrected.parts[0], corrected.parts[1], corrected.parts[2])
  unplugged = Part { ..cable, removal: Removal { how: "Unplug it." } }
  corrected.parts = [base, shade, unplugged]
  item = item.revised(Findings { description: corrected })
  expect item.parts.size == 4 and item.parts[2].removal() == unplugged.removal

  corrected.parts = match each(0..4) {
    0 => [base, shade]
    1 => [base, shade, Part { ..unplugged, id: "cord" }]
    2 => [base, shade, Part { ..unplugged, attached_to: "shade" }]
    else => samples.lamp().parts
  }

  expect item.revised(Findings { description: corrected }).parts[2].removal() == cable.removal
}

test "any other difference puts all that the part lists under suspicion" {
  suspected = suspected_after(part => match each(0..10) {
    0 => part.id = "cell"
    1 => part.attached_to = "shade"
    2 => part.materials = ["battery", "metal"]
    3 => part.contaminants = ["acid"]
    4 => part.questions = []
    5 => part.questions[0].id = "there"
    6 => part.questions[0].choices[0].id = "one"
    7 => part.questions[0].choices[0].materials = ["metal"]
    8 => part.questions[0].choices[0].contaminants = ["acid"]
    else => part.questions[0].choices[1].is_missing = false
  })

  expect suspected.materials.has("battery") and not suspected.materials.has("glass")
}
