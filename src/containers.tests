import ./samples { container }

test "a container takes its own materials, with only the contaminants that it tolerates" {
  expect container("metal").accepts(Makeup { materials: ["metal"] })
  expect not container("metal").accepts(Makeup { materials: ["metal", "glass"] })
  expect not container("metal").accepts(Makeup { materials: ["metal"], contaminants: ["oil"] })
  expect container("hazardous").accepts(Makeup { materials: ["metal"], contaminants: ["oil"] })
}

test "tolerating paint on wood isn't accepting paint" {
  expect container("press").accepts(Makeup { materials: ["wood"], contaminants: ["paint"] })
  expect not container("press").accepts(Makeup { materials: ["paint"] })
}

test "a compactor refuses a battery, even if it lists one" {
  label: Label = each("battery", "lead_battery", "button-batteries")
  press = Container { ..container("press"), materials: [label], tolerates: [label] }
  makeup = each(Makeup { materials: [label] }, Makeup { contaminants: [label] })
  expect not press.accepts(makeup)
  expect Container { ..press, is_compactor: false }.accepts(makeup)
}
