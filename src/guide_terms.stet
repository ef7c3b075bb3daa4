// The terms in which the guide's claims compare what she's shown with the plan.
part of guide

// One of the guide's lists, and the container that an entry there names.
type Listing = to_take_home | to_drop_in(Text) | dropped_in(Text)

// That a part of an item is on one of the lists.
data Mention { item: Int, part: Text, listing: Listing }

spec fn PieceView.has(self, item: Int, part: Text) -> Bool { @item == item and @parts.has(part) }

// Whether the piece has this part, and she hasn't said that it's missing.
spec fn holds(each: ItemPlan, piece: Piece, item: Int, part: Text) -> Bool {
  each.number == item and any at in piece.parts {
    at < each.item.parts.size
      and each.item.parts[at].described.id == part
      and not each.item.parts[at].is_missing()
  }
}

spec fn calls_for(each: ItemPlan, piece: Piece, mention: Mention) -> Bool {
  holds(each, piece, mention.item, mention.part) and match piece.fate {
    :take_home => mention.listing is :to_take_home
    :bound_for(container) => mention.listing is :to_drop_in(id) and id == container.id
    :dropped(drop) => mention.listing is :dropped_in(id) and id == drop.container
  }
}

spec fn times_planned(items: [ItemPlan], mention: Mention) -> Int {
  items.sum(each => each.pieces.count(piece => calls_for(each, piece, mention)))
}

spec fn times_shown(
  stops: [Stop],
  dropped: [DropView],
  take_home: [TakeHome],
  mention: Mention,
) -> Int {
  Mention { item, part, listing } = mention
  match listing {
    :to_take_home => take_home.count(entry => entry.piece.has(item, part))
    :to_drop_in(id) => stops.sum(stop => times_in(stop.drops, item, part, id))
    :dropped_in(id) => times_in(dropped, item, part, id)
  }
}

spec fn times_in(drops: [DropView], item: Int, part: Text, container: Text) -> Int {
  drops.count(drop => drop.piece.has(item, part) and drop.container.id == container)
}

spec fn takes_off(each: ItemPlan, item: Int, part: Text) -> Bool {
  each.number == item and any at in each.separations {
    at < each.item.parts.size and each.item.parts[at].described.id == part
  }
}

// What she has been charged for a piece, and what she will be, for the item's whole quantity.
spec fn paid(each: ItemPlan, piece: Piece) -> Int {
  if piece.fate is :dropped(drop) { drop.fee_cents * each.item.quantity } else { 0 }
}

spec fn due(each: ItemPlan, piece: Piece) -> Int {
  if piece.fate is :bound_for(container) { container.fee_cents * each.item.quantity } else { 0 }
}

spec fn total(drops: [DropView]) -> Int { drops.sum(drop => drop.fee_cents) }

spec fn Lists.times(self, mention: Mention) -> Int {
  times_shown(@stops, @dropped, @take_home, mention)
}

spec fn Lists.due(self) -> Int { @stops.sum(stop => total(stop.drops)) }

// The directions are these lanes, and say which of them start a lap.
spec fn describes(layout: Layout, shown: [Direction], lanes: [Lane]) -> Bool {
  shown.size == lanes.size and every at, lane in lanes {
    shown[at].from == lane.from
      and shown[at].to == lane.to
      and shown[at].starts_lap == layout.goes_back(lane)
  }
}

spec fn follows(layout: Layout, stops: [Stop], legs: [Leg]) -> Bool {
  stops.size == legs.size and every at, leg in legs {
    layout.places.get(leg.to)?.id == stops[at].place.id
      and describes(layout, stops[at].directions, leg.lanes)
  }
}

// Each container that a stop names is open, and stands at that stop.
spec fn has_its_containers(stop: Stop, yard: Yard) -> Bool {
  every drop in stop.drops {
    any container in yard.layout.containers {
      container.id == drop.container.id
        and container.place == stop.place.id
        and not yard.closed.has(container.id)
    }
  }
}

spec fn is_for_open_container(piece: Piece, yard: Yard) -> Bool {
  if piece.fate is :bound_for(container) {
    yard.layout.containers.has(container) and not yard.closed.has(container.id)
  }
}
