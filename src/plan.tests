import ./samples

// A clean lamp with a glass shade and a battery, and every tool that it needs.
fn lamp_visit() -> Visit {
  var lamp = Item("lamp", samples.lamp(), 1)
  lamp.answer("base", "oil", "no")
  lamp.answer("shade", "material", "glass")
  lamp.answer("battery", "present", "yes")
  var visit = Visit(Moment.epoch(), ["cutters", "screwdriver"])
  _ = visit.add_item(lamp)
  visit
}

// Each piece's parts, and where it goes.
fn Plan.outline(self) -> List<Text> {
  @items.flat_map(each => each.pieces.map(piece => {
    parts = piece.parts.map(at => each.item.parts[at].described.id).join("+")
    match piece.fate {
      :dropped(drop) => "{parts} in {drop.container}"
      :bound_for(container) => "{parts} to {container.id}"
      :take_home => "{parts} home"
    }
  }))
}

fn outline(visit: Visit, closed: List<Label>) -> List<Text> {
  Plan(visit, Yard { layout: samples.layout(), closed }).outline()
}

test "an old lamp goes to four containers" {
  expect outline(lamp_visit(), [])
    == ["base to metal", "shade to glass", "cable to cable", "battery to batteries"]
}

test "parts whose containers are closed go to the next best, and else home" {
  expect outline(lamp_visit(), ["metal", "batteries"])
    == ["base+battery to electricals", "shade to glass", "cable to cable"]
  expect outline(lamp_visit(), ["glass", "batteries", "electricals"])
    == ["base to metal", "shade to press", "cable to cable", "battery home"]
}

test "of two containers that are as good, she's sent to the one that saves a lap" {
  var yard = Yard { layout: samples.layout(), closed: ["batteries"] }
  yard.layout.containers.push(Container {
    ..samples.container("glass"),
    id: "glass-2",
    place: "south",
  })

  plan = Plan(lamp_visit(), yard)
  expect plan.outline().has("shade to glass-2") and plan.route.new_laps(yard.layout) == 0
}
