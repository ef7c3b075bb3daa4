import random
import ./catalog { Description, Findings }
import ./loaded_part { LoadedPart }
import ./random_samples
import ./samples

// A lamp that's clean, with a glass shade and a battery.
fn lamp() -> Item {
  var item = Item("lamp", samples.lamp(), 1)
  item.answer("base", "oil", "no")
  item.answer("shade", "material", "glass")
  item.answer("battery", "present", "yes")
  item
}

fn parts_to_remove(item: Item, tools: [Label], closed: [Str] = []) -> List<Text> {
  open = samples.layout().containers.filter(container => not closed.has(container.id))
  solve(item, tools, open, known_fits(item, open)).separations
    .map(at => item.parts[at].described.id)
}

test "a lamp comes apart as far as her tools allow" {
  expect parts_to_remove(lamp(), ["cutters", "screwdriver"]) == ["shade", "cable", "battery"]
  expect parts_to_remove(lamp(), ["cutters"]) == ["shade", "cable"]
  expect parts_to_remove(lamp(), []) == ["shade"]
}

test "a part stays on if it's stuck, or if taking it off gains nothing" {
  expect parts_to_remove(lamp(), [], closed: ["glass"]) == []

  var item = lamp()
  item.report_joint("shade", :stuck)
  expect parts_to_remove(item, ["cutters"]) == ["cable"]
}

test "recycling counts for more than money, and money for more than effort" {
  expect Cost { cents: 900, separations: 9 } < Cost { loss: 1 }
  expect Cost { separations: 9 } < Cost { cents: 1 }
}

// The cost of making just these separations, and then putting each piece in its best place.
fn cost_of(item: Item, containers: [Container], separations: [Size]) -> Cost {
  mains = item.main_parts(separations)
  var total = Cost { separations: separations.size }
  for main in Set.of(mains) {
    if item.parts[main].drop is not none { continue }
    var parts = List<LoadedPart>()
    for at, part in item.parts {
      if mains[at] == main { parts.push(part) }
    }

    prices = containers
      .filter(container => parts.all(part => part.fits(container)))
      .map(container => (container.grade.loss, Int(container.fee_cents)))
    (loss, cents) = prices.min() else (3, 0)
    total.loss += loss * parts.size
    total.cents += cents
  }

  total
}

test "no other set of separations is better" (seed: u64) {
  var rng = random.new(seed)
  for _ in 0..20 {
    containers = random_samples.containers(edit rng)
    (listed, tools) = (random_samples.item(edit rng, containers), random_samples.tools(edit rng))

    // Staff may since have changed how its parts come off.
    var latest = Description { name: listed.name, parts: listed.described_parts() }
    for edit part in latest.parts[1..] {
      if rng.below(3) == 0 { part.removal = random_samples.removal(edit rng) }
    }

    item = listed.revised(Findings { description: latest })
    solution = solve(item, tools, containers, known_fits(item, containers))
    expect cost_of(item, containers, solution.separations) == solution.cost

    var subsets: List<List<Size>> = [[]]
    for at, part in item.parts {
      needed = latest.parts[at].removal?.tools else continue
      is_at_hand = part.joint is :attached and part.drop is none and not part.is_missing()
      if is_at_hand and needed.all(tool => tools.has(tool)) {
        subsets += subsets.map(subset => subset + [at])
      }
    }

    expect subsets.has(solution.separations)
    for subset in subsets { expect solution.cost <= cost_of(item, containers, subset) }
  }
}
