import random
import ./catalog { Choice, Description, Part }
import ./random_samples
import ./samples
import ./separations { Cost }

fn solve(item: Item, tools: [Label], containers: [Container]) -> Solution {
  separations.solve(item, tools, containers, separations.known_fits(item, containers))
}

fn ask(item: Item, tools: [Label], containers: [Container]) -> List<Asked> {
  worth_asking(item, tools, containers, solve(item, tools, containers))
}

fn Item.question(self, asked: Asked) -> Question {
  @parts[asked.part].described.questions[asked.question]
}

fn asked_ids(item: Item, tools: [Label], open: [Str]) -> List<Text> {
  ask(item, tools, open.map(id => samples.container(id))).map(asked => item.question(asked).id)
}

fn lamp() -> Item { Item("lamp", samples.lamp(), 1) }

test "she isn't asked what wouldn't change where anything goes" {
  expect asked_ids(lamp(), [], ["electricals"]) == ["oil"]
  expect asked_ids(lamp(), [], ["electricals", "glass"]) == ["oil", "material"]
  expect asked_ids(lamp(), ["screwdriver"], ["electricals", "batteries"]) == ["oil", "present"]
  expect asked_ids(lamp(), [], ["metal", "batteries"]) == []
  expect asked_ids(lamp(), ["screwdriver"], []) == []
}

test "a question that she has answered, or can't answer, isn't asked again" {
  var item = lamp()
  item.answer("base", "oil", each("yes", "no", "unsure"))
  expect asked_ids(item, [], ["electricals"]) == []
}

test "she's asked about a battery that keeps a toy out of the compactor" {
  toy = Item("toy", samples.toy(), 1)
  expect asked_ids(toy, [], ["press"]) == ["present"]
  expect asked_ids(toy, [], ["press", "electricals"]) == []
}

fn soiled_with(contaminant: Label) -> Question {
  yes = Choice { id: "yes", text: "Yes", contaminants: [contaminant] }
  Question { id: contaminant, text: "Well?", choices: [yes, Choice { id: "no", text: "No" }] }
}

test "two questions that only help together are asked until one of them disappoints" {
  questions = [soiled_with("oil"), soiled_with("paint")]
  drum = Part {
    id: "drum",
    name: "Drum",
    materials: ["metal"],
    attached_to: none,
    removal: none,
    questions,
  }

  var item = Item("drum", Description { name: "Drum", parts: [drum] }, 1)
  expect asked_ids(item, [], ["metal", "hazardous"]) == ["oil", "paint"]
  item.answer("drum", "oil", "yes")
  expect asked_ids(item, [], ["metal", "hazardous"]) == []
}

// The item as it would be after each way of answering its open questions, apart from `skipped`.
fn completions(item: Item, skipped: Asked? = none) -> List<Item> {
  var all: List<Item> = [item]
  for at, part in item.parts {
    for number, question in part.described.questions {
      if part.answers.has(question.id) or part.drop is not none { continue }
      if skipped == Asked { part: at, question: number } { continue }
      all = all.flat_map(each => {
        // Describing a part that she has said is missing would take that answer back.
        if each.parts[at].is_missing() { return [each] }
        answered(each, Asked { part: at, question: number }, true)
      })
    }
  }

  all
}

// The item after each answer that it would take to one question.
fn answered(item: Item, asked: Asked, may_be_unsure: Bool) -> List<Item> {
  question = item.question(asked)
  var answers = question.choices.map(choice => choice.id)
  if may_be_unsure { answers.push("unsure") }
  answers.filter_map(answer => {
    var next = item
    next.answer(item.parts[asked.part].described.id, question.id, answer) catch _ { return none }
    next
  })
}

// A random case that has few enough open questions to try all of their answers.
fn small_case(edit rng: random.Rng) -> (Item, List<Label>, List<Container>) {
  loop {
    containers = random_samples.containers(edit rng)
    item = random_samples.item(edit rng, containers)
    if item.parts.sum(part => part.described.questions.size - part.answers.size) <= 4 {
      return (item, random_samples.tools(edit rng), containers)
    }
  }
}

test "each question that's asked has an answer that changes the outcome" (seed: u64) {
  var rng = random.new(seed)
  for _ in 0..5 {
    (item, tools, containers) = small_case(edit rng)
    for asked in ask(item, tools, containers) {
      expect completions(item, skipped: asked).any(others => {
        unasked = solve(others, tools, containers).cost
        answered(others, asked, false).any(each => solve(each, tools, containers).cost != unasked)
      })
    }
  }
}

test "once nothing is asked, no answers would give a better outcome" (seed: u64) {
  var rng = random.new(seed)
  for _ in 0..5 {
    (first, tools, containers) = small_case(edit rng)
    var item = first
    while ask(item, tools, containers).first() is some(asked) {
      item = random_samples.one_of(edit rng, answered(item, asked, true))
    }

    settled = solve(item, tools, containers).cost
    for other in completions(item) { expect solve(other, tools, containers).cost == settled }
  }
}
