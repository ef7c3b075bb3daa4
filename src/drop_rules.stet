// The rules about drops that every change to a saved visit has to keep. State.rules applies them.
part drop_lemmas

import server/private_rows { Private }
import ./access { Viewer }
import ./catalog { Findings }
import ./catalog_terms
import ./containers { Container }
import ./item { Item }
import ./loaded_part { Drop, LoadedPart }
import ./names { Label }
import ./state { State, the_yard }
import ./visit { Visit }
import ./yard { Yard }

// `was` is none for a new visit, and `now` for one that she has deleted, which she may always do.
pub fn row_keeps_drops(viewer: Viewer, was: Private<Visit>?, now: Private<Visit>?) -> Bool {
  later = viewer.stored_visit(now else return true) else return false
  earlier = viewer.stored_visit(was else return true) else return false
  keeps_drops(earlier, later) or splits_some_item(earlier, later.items)
}

pub fn row_has_allowed_drops(
  state: State,
  viewer: Viewer,
  was: Private<Visit>?,
  now: Private<Visit>?,
) -> Bool {
  later = viewer.stored_visit(now else return true) else return false
  old_row = was else return allows_new_drops(state, none, later)
  earlier = viewer.stored_visit(old_row) else return false
  allows_new_drops(state, earlier, later) or splits_some_item(earlier, later.items)
}

pub fn row_costs(viewer: Viewer, was: Private<Visit>?, now: Private<Visit>?, cents: Int) -> Bool {
  // Nothing is charged for a visit that hasn't changed.
  claim if result and was == now { cents == 0 }

  later = viewer.stored_visit(now else return cents == 0) else return false
  old_row = was else return cents == 0 and not later.items.any((_, item) => item.has_drops())
  earlier = viewer.stored_visit(old_row) else return false
  costs(earlier, later.items, cents) or (cents == 0 and splits_some_item(earlier, later.items))
}

// Whether all that she had dropped is still in the same container, at the same fee.
pub fn keeps_drops(was: Visit, now: Visit) -> Bool {
  every number, item in was.items {
    not item.has_drops() or (now.items.get(number) is some(later) and has_drops_of(later, item))
  }
}

// Whether it's the same item, with the same parts, and has lost none of its drops or warnings.
pub fn has_drops_of(later: Item, earlier: Item) -> Bool {
  later.quantity == earlier.quantity and has_parts_of(later, earlier)
}

// The same, whatever their quantities.
fn has_parts_of(later: Item, earlier: Item) -> Bool {
  later.kind == earlier.kind
    and later.battery_alerts == earlier.battery_alerts
    and later.parts.size == earlier.parts.size
    and every at, part in earlier.parts {
      later.parts[at].described == part.described
        and later.parts[at].holder == part.holder
        and (later.parts[at].has_battery_warning or not part.has_battery_warning)
        and (part.drop is none
          or (later.parts[at].drop == part.drop and later.parts[at].joint == part.joint))
    }
}

// Whether `splits_item_into` holds for any old item and any new one.
fn splits_some_item(was: Visit, now: Map<Int, Item>) -> Bool {
  any to, _ in now {
    not was.items.has(to) and any from, _ in was.items { splits_item_into(was, now, from, to) }
  }
}

// Whether the drops of item `from` are now shared with the new item `to`, and nothing else has
// become of any drop.
pub fn splits_item_into(was: Visit, now: Map<Int, Item>, from: Int, to: Int) -> Bool {
  whole = was.items.get(from) else return false
  rest = now.get(from) else return false
  split_off = now.get(to) else return false
  not was.items.has(to)
    and share_drops(whole, rest, split_off)
    and every number, item in was.items {
      number == from
        or not item.has_drops()
        or (now.get(number) is some(later) and has_drops_of(later, item))
    }
    and every number, item in now {
      number == to
        or every at, part in item.parts { part.drop is none or was_dropped(was, number, at) }
    }
}

// Whether the two add up to the whole, and have its drops, with the same answers behind them.
pub fn share_drops(whole: Item, rest: Item, split_off: Item) -> Bool {
  rest.quantity + split_off.quantity == whole.quantity
    and has_parts_of(rest, whole)
    and has_parts_of(split_off, whole)
    and every at, part in split_off.parts {
      part.drop is none
        or (whole.parts[at].drop is not none and part.answers == rest.parts[at].answers)
    }
}

// Whether each part that has been dropped since `was` could go where it did, in this state.
fn allows_new_drops(state: State, was: Visit?, now: Visit) -> Bool {
  every number, item in now.items {
    every at in 0..item.parts.size { is_allowed(state, was, now, number, item, at) }
  }
}

fn is_allowed(state: State, was: Visit?, now: Visit, number: Int, item: Item, at: Size) -> Bool {
  part = item.parts[at]
  drop = part.drop else return true
  if was_dropped(was, number, at) { return true }
  yard = state.yards.get(the_yard) else return false
  container = yard.layout.container(drop.container) else return false
  is_accepted(yard, now.place, part, drop)
    and catalog_terms.may_take(container, item, state.findings(item.kind))
    and (not drop.is_compactor or catalog_terms.may_crush(item, part, state.findings(item.kind)))
}

fn was_dropped(was: Visit?, number: Int, at: Size) -> Bool {
  visit = was else return false
  item = visit.items.get(number) else return false
  at < item.parts.size and item.parts[at].drop is not none
}

// Whether she has dropped just one piece since `was`, whose fee for its whole quantity is `cents`,
// or else none, and `cents` is 0.
fn costs(was: Visit, now: Map<Int, Item>, cents: Int) -> Bool {
  (cents == 0 or has_new_piece(was, now, besides: none)) and every number, item in now {
    every at, part in item.parts {
      not is_new_piece(was, number, at, part)
        or (part.drop is some(drop)
          and drop.fee_cents * item.quantity == cents
          and not has_new_piece(was, now, besides: (number, at)))
    }
  }
}

fn has_new_piece(was: Visit, now: Map<Int, Item>, besides: (Int, Size)?) -> Bool {
  any number, item in now {
    any at, part in item.parts {
      is_new_piece(was, number, at, part) and besides != (number, at)
    }
  }
}

// Whether this is the main part of a piece that has been dropped since `was`.
fn is_new_piece(was: Visit, number: Int, at: Size, part: LoadedPart) -> Bool {
  part.drop is not none and part.is_loose() and not was_dropped(was, number, at)
}

// Whether the drop describes an open container that accepts the part, at the place that her visit
// has recorded.
fn is_accepted(yard: Yard, place: Label?, part: LoadedPart, drop: Drop) -> Bool {
  not yard.closed.has(drop.container) and yard.layout.containers.any(container => {
    container.id == drop.container
      and place == container.place
      and container.is_compactor == drop.is_compactor
      and container.fee_cents == drop.fee_cents
      and part.fits(container)
  })
}
