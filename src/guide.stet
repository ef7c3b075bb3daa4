// What a resident is shown about her visit.
import json { Json }
import ./item { Item }
import ./loaded_part { Joint }
import ./names { Label, Labels }
import ./visit { Visit }

pub data Guide is Json { tools: Labels, items: List<ItemView> }

data ItemView { number: Int, kind: Text, name: Text, quantity: Int, parts: List<PartView> }
data PartView { id: Text, name: Text, joint: Joint?, answers: Map<Text, Label> }

pub fn Guide.new(visit: Visit) -> Guide {
  Guide { tools: visit.tools, items: visit.items.map((number, item) => ItemView(number, item)) }
}

fn ItemView.new(number: Int, item: Item) -> ItemView {
  parts = item.parts.map(part => PartView {
    id: part.described.id,
    name: part.described.name,
    joint: if part.holder is none { none } else { part.joint },
    answers: part.answers,
  })

  ItemView { number, kind: item.kind, name: item.name, quantity: item.quantity, parts }
}
