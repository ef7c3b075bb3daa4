// The plan for the rest of a visit, as the yard is now.
import ./containers { Container }
import ./item { Item }
import ./names { Label }
import ./pieces { Piece }
import ./questions { Asked }
import ./route { Route }
import ./separations { Solution }
import ./visit { Visit }
import ./yard { Layout, Yard }

// The pieces are what she'll hold once she has made the `separations`.
pub data ItemPlan {
  number: Int,
  item: read Item,
  questions: List<Asked>,
  separations: List<Size>,
  pieces: List<Piece>,
}

pub data Plan { items: List<ItemPlan>, route: Route }

data Draft { number: Int, item: read Item, solution: Solution }

// A piece is only sent to an open container that accepts all of it, and all that it might hold.
spec fn is_safe(item: Item, placed: [Piece], yard: Yard) -> Bool {
  every piece in placed {
    if piece.fate is :bound_for(container) {
      yard.layout.containers.has(container)
        and not yard.closed.has(container.id)
        and container.accepts(item.suspected)
        and every at in piece.parts { at < item.parts.size and item.parts[at].fits(container) }
    }
  }
}

// Each piece is what she'll really hold. While she's unloading it goes to the best open container
// that takes it, if there's any, and once she has finished it goes home.
spec fn is_helpful(each: ItemPlan, visit: Visit, yard: Yard) -> Bool {
  every piece in each.pieces {
    pieces.is_whole(each.item, each.separations, piece)
      and pieces.has_true_drop(each.item, piece)
      and if visit.stage is :unloading {
        pieces.has_best_fate(each.item, piece, each.item.candidates(yard.open_containers()))
      } else {
        piece.fate is not :bound_for(_)
      }
  }
}

// Nothing comes off a piece that's been dropped, which would then be charged as two.
spec fn can_make(item: Item, suggested: [Size], tools: [Label]) -> Bool {
  every at in suggested {
    at < item.parts.size and item.parts[at].drop is none and item.parts[at].can_remove(tools)
  }
}

spec fn is_in_load(visit: Visit, number: Int, item: Item) -> Bool {
  visit.items.get(number) is some(listed) and identical(listed, item)
}

pub fn Plan.new(visit: Visit, yard: Yard) -> Plan {
  // It has each of her items once.
  claim result.items.map(each => each.number) == visit.items.keys()
  claim every each in result.items { is_in_load(visit, each.number, each.item) }

  // Every part is in exactly one piece.
  claim every each in result.items {
    every at in 0..each.item.parts.size { each.pieces.count(piece => piece.parts.has(at)) == 1 }
  }

  claim every each in result.items { is_safe(each.item, each.pieces, yard) }
  claim every each in result.items { is_helpful(each, visit, yard) }
  claim every each in result.items { can_make(each.item, each.separations, visit.tools) }

  // The route leads from where she is to the exit.
  claim result.route.joins_up(yard.layout, visit.position(yard.layout) else 0)

  layout = yard.layout
  open = if visit.stage is :unloading { yard.open_containers() } else { [] }

  // What comes apart doesn't depend on the route, since every container can be reached.
  var drafts = List<Draft>(), needs = List<List<Size>>()
  numbers = visit.items.keys()
  for done, number in numbers {
    invariant drafts.map(draft => draft.number) == numbers[..done]
    invariant every draft in drafts { is_in_load(visit, draft.number, draft.item) }
    invariant every draft in drafts {
      can_make(draft.item, draft.solution.separations, visit.tools)
    }

    item = visit.items.get(number) else panic("it's one of the keys")
    usable = item.candidates(open)
    solution = separations.solve(item, visit.tools, usable, separations.known_fits(item, usable))
    for options in pieces.options(item, solution.separations, usable) {
      needs.push(options.map(container => layout.place_of(container)))
    }

    drafts.push(Draft { number, item, solution })
  }

  // If her place is gone from the layout, the route is from the entrance until she says where she
  // is.
  way = route.plan(layout, visit.position(layout) else 0, needs)
  stops: List<Text> = way.stops.map(leg => layout.places[leg.to].id)
  var items = List<ItemPlan>()
  for done, Draft { number, item, solution } in drafts {
    invariant items.map(each => each.number) == numbers[..done]

    // The prover can find these by itself. They show what each item's plan has to keep true.
    invariant every each in items { is_in_load(visit, each.number, each.item) }
    invariant every each in items { can_make(each.item, each.separations, visit.tools) }
    invariant every each in items { is_safe(each.item, each.pieces, yard) }
    invariant every each in items { is_helpful(each, visit, yard) }

    usable = item.candidates(open)
    placed = pieces.place(item, solution.separations, usable, stops)
    prove is_safe(item, placed, yard)
    items.push(ItemPlan {
      number,
      item,
      questions: questions.worth_asking(item, visit.tools, usable, solution),
      separations: solution.separations,
      pieces: placed,
    })
  }

  Plan { items, route: way }
}

// How many laps the whole visit takes, including those that she has driven.
pub fn Plan.laps(self, visit: Visit, layout: Layout) -> Int {
  claim result == visit.lap + @route.all_lanes().count(lane => layout.goes_back(lane))

  visit.lap + @route.new_laps(layout)
}
