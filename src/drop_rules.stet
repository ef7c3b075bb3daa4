// The rules about drops that every change to a saved visit has to keep. State.rules applies them.
import server/private_rows { Private }
import ./access { Viewer }
import ./catalog { Findings }
import ./catalog_terms
import ./containers { Container }
import ./item { Item }
import ./loaded_part { Drop, LoadedPart }
import ./names { Label }
import ./state { State, the_yard }
import ./visit { Visit }
import ./yard { Yard }

// `was` is none for a new visit, and `now` for one that she has deleted, which she may always do.
pub fn row_keeps_drops(viewer: Viewer, was: Private<Visit>?, now: Private<Visit>?) -> Bool {
  later = viewer.stored_visit(now else return true) else return false
  earlier = viewer.stored_visit(was else return true) else return false
  keeps_drops(earlier, later) or splits_an_item(earlier, later.items)
}

pub fn row_has_allowed_drops(
  state: State,
  viewer: Viewer,
  was: Private<Visit>?,
  now: Private<Visit>?,
) -> Bool {
  later = viewer.stored_visit(now else return true) else return false
  old_row = was else return allows_new_drops(state, none, later)
  earlier = viewer.stored_visit(old_row) else return false
  allows_new_drops(state, earlier, later) or splits_an_item(earlier, later.items)
}

pub fn row_costs(viewer: Viewer, was: Private<Visit>?, now: Private<Visit>?, cents: Int) -> Bool {
  // Nothing is charged for a visit that hasn't changed.
  claim if result and was == now { cents == 0 }

  later = viewer.stored_visit(now else return cents == 0) else return false
  old_row = was else return cents == 0 and not later.items.any((_, item) => item.has_drops())
  earlier = viewer.stored_visit(old_row) else return false
  costs(earlier, later.items, cents) or (cents == 0 and splits_an_item(earlier, later.items))
}

// Whether all that she had dropped is still in the same container, at the same fee.
pub fn keeps_drops(was: Visit, now: Visit) -> Bool {
  every number, item in was.items {
    not item.has_drops() or (now.items.get(number) is some(later) and has_drops_of(later, item))
  }
}

// Whether it's the same item, with the same parts, and has lost none of its drops or warnings.
pub fn has_drops_of(later: Item, earlier: Item) -> Bool {
  later.quantity == earlier.quantity and has_parts_of(later, earlier)
}

// The same, whatever their quantities.
fn has_parts_of(later: Item, earlier: Item) -> Bool {
  later.kind == earlier.kind
    and later.battery_alerts == earlier.battery_alerts
    and later.parts.size == earlier.parts.size
    and every at, part in earlier.parts {
      later.parts[at].described == part.described
        and later.parts[at].holder == part.holder
        and (later.parts[at].has_battery_warning or not part.has_battery_warning)
        and (part.drop is none
          or (later.parts[at].drop == part.drop and later.parts[at].joint == part.joint))
    }
}

// Whether one item's drops are now shared with a new item, and nothing else has become of any drop.
fn splits_an_item(was: Visit, now: Map<Int, Item>) -> Bool {
  any to, _ in now {
    not was.items.has(to) and any from, _ in was.items { is_split(was, now, from, to) }
  }
}

pub fn is_split(was: Visit, now: Map<Int, Item>, from: Int, to: Int) -> Bool {
  whole = was.items.get(from) else return false
  rest = now.get(from) else return false
  split_off = now.get(to) else return false
  not was.items.has(to)
    and share_drops(whole, rest, split_off)
    and every number, item in was.items {
      number == from
        or not item.has_drops()
        or (now.get(number) is some(later) and has_drops_of(later, item))
    }
    and every number, item in now {
      number == to
        or every at, part in item.parts { part.drop is none or was_dropped(was, number, at) }
    }
}

// Whether the two add up to the whole, and have its drops, with the same answers behind them.
pub fn share_drops(whole: Item, rest: Item, split_off: Item) -> Bool {
  rest.quantity + split_off.quantity == whole.quantity
    and has_parts_of(rest, whole)
    and has_parts_of(split_off, whole)
    and every at, part in split_off.parts {
      part.drop is none
        or (whole.parts[at].drop is not none and part.answers == rest.parts[at].answers)
    }
}

// Whether each part that has been dropped since `was` could go where it did, in this state.
fn allows_new_drops(state: State, was: Visit?, now: Visit) -> Bool {
  every number, item in now.items {
    every at in 0..item.parts.size { is_allowed(state, was, now, number, item, at) }
  }
}

fn is_allowed(state: State, was: Visit?, now: Visit, number: Int, item: Item, at: Size) -> Bool {
  part = item.parts[at]
  drop = part.drop else return true
  if was_dropped(was, number, at) { return true }
  yard = state.yards.get(the_yard) else return false
  container = yard.layout.container(drop.container) else return false
  is_accepted(yard, now.place, part, drop)
    and catalog_terms.may_take(container, item, state.findings(item.kind))
    and (not drop.is_compactor or catalog_terms.may_crush(item, part, state.findings(item.kind)))
}

fn was_dropped(was: Visit?, number: Int, at: Size) -> Bool {
  visit = was else return false
  item = visit.items.get(number) else return false
  at < item.parts.size and item.parts[at].drop is not none
}

// Whether she has dropped just one piece since `was`, whose fee for its whole quantity is `cents`,
// or else none, and `cents` is 0.
fn costs(was: Visit, now: Map<Int, Item>, cents: Int) -> Bool {
  (cents == 0 or has_new_piece(was, now, besides: none)) and every number, item in now {
    every at, part in item.parts {
      not is_new_piece(was, number, at, part)
        or (part.drop is some(drop)
          and drop.fee_cents * item.quantity == cents
          and not has_new_piece(was, now, besides: (number, at)))
    }
  }
}

fn has_new_piece(was: Visit, now: Map<Int, Item>, besides: (Int, Size)?) -> Bool {
  any number, item in now {
    any at, part in item.parts {
      is_new_piece(was, number, at, part) and besides != (number, at)
    }
  }
}

// Whether this is the main part of a piece that has been dropped since `was`.
fn is_new_piece(was: Visit, number: Int, at: Size, part: LoadedPart) -> Bool {
  part.drop is not none and part.is_loose() and not was_dropped(was, number, at)
}

// Whether the drop describes an open container that accepts the part, at the place that her visit
// has recorded.
fn is_accepted(yard: Yard, place: Label?, part: LoadedPart, drop: Drop) -> Bool {
  not yard.closed.has(drop.container) and yard.layout.containers.any(container => {
    container.id == drop.container
      and place == container.place
      and container.is_compactor == drop.is_compactor
      and container.fee_cents == drop.fee_cents
      and part.fits(container)
  })
}

// Nothing is dropped in `now` that wasn't already.
pub spec fn adds_no_drops(was: Visit, now: Visit) -> Bool {
  opaque
  every number, item in now.items {
    every at, part in item.parts { part.drop is none or was_dropped(was, number, at) }
  }
}

// The load is the same, and each new drop is in a container that may take it.
pub spec fn only_drops(was: Visit, now: Visit, yard: Yard) -> Bool {
  opaque
  was.stage is :unloading and every number, item in now.items {
    was.items.get(number) is some(earlier)
      and has_drops_of(item, earlier)
      and every at, part in item.parts {
        if part.drop is some(drop) and earlier.parts[at].drop is none {
          is_accepted(yard, now.place, part, drop)
            and yard.layout.container(drop.container) is some(container)
            and container.accepts(earlier.suspected)
        }
      }
  }
}

// The piece with this main part has been dropped since `earlier`, and no other has.
pub spec fn adds_piece(earlier: Item, later: Item, main_part: Str) -> Bool {
  opaque
  later.parts.size == earlier.parts.size
    and later.position_of(main_part) is some(main)
    and every at, part in later.parts {
      (part.is_loose() and part.drop is not none and earlier.parts[at].drop is none) == (at == main)
    }
}

// `costs`, for the proofs that only pass it on.
pub spec fn load_costs(was: Visit, now: Map<Int, Item>, cents: Int) -> Bool {
  opaque
  costs(was, now, cents)
}

// `splits_an_item`, for the proofs that only pass it on.
pub spec fn only_splits(was: Visit, now: Map<Int, Item>) -> Bool {
  opaque
  splits_an_item(was, now)
}

spec fn keeps_items(was: Visit, now: Visit) -> Bool {
  every number, _ in was.items { now.items.has(number) }
}

// A write first follows the catalog, and then records what she says. The rules compare its ends.
pub proof fn write_keeps_rules(
  state: State,
  yard: Yard,
  saved: Visit,
  revised: Visit,
  edited: Visit,
) {
  require state.yards.get(the_yard) is some(stored) and identical(stored, yard)
  require keeps_drops(saved, revised) and adds_no_drops(saved, revised)
  require catalog_terms.follows_catalog(state, revised) and keeps_items(saved, revised)
  require only_splits(revised, edited.items)
    or (keeps_drops(revised, edited)
      and (adds_no_drops(revised, edited) or only_drops(revised, edited, yard)))
  claim splits_an_item(saved, edited.items)
    or (keeps_drops(saved, edited) and allows_new_drops(state, saved, edited))

  if only_splits(revised, edited.items) { split_keeps_rules(saved, revised, edited) }
  if keeps_drops(revised, edited) and only_drops(revised, edited, yard) {
    prove every number, item in edited.items {
      every at, part in item.parts { is_allowed(state, saved, edited, number, item, at) }
    } by {
      if revised.items.get(number) is some(earlier) {
        if state.findings(item.kind) is some(found) { stays_up_to_date(earlier, item, found) }
      }
    }
  }
}

// Following the catalog may change an item's parts, but not once it has drops to share.
proof fn split_keeps_rules(saved: Visit, revised: Visit, edited: Visit) {
  require keeps_drops(saved, revised) and adds_no_drops(saved, revised)
  require keeps_items(saved, revised) and only_splits(revised, edited.items)
  claim splits_an_item(saved, edited.items)
    or (keeps_drops(revised, edited) and adds_no_drops(revised, edited))

  prove every from, whole in revised.items {
    every to, _ in edited.items {
      if is_split(revised, edited.items, from, to) {
        if whole.has_drops() {
          is_split(saved, edited.items, from, to)
        } else {
          keeps_drops(revised, edited) and adds_no_drops(revised, edited)
        }
      }
    }
  }
}

pub proof fn one_piece_costs(was: Visit, now: Map<Int, Item>, number: Int, main_part: Str) {
  require now.has(number) and every each, item in now {
    was.items.get(each) is some(earlier)
      and if each == number {
        adds_piece(earlier, item, main_part)
      } else {
        identical(earlier, item)
      }
  }

  claim now.get(number) is some(item) and load_costs(was, now, item.cost_of(main_part))

  if now.get(number) is some(dropped) and dropped.position_of(main_part) is some(main) {
    prove is_new_piece(was, number, main, dropped.parts[main])
    prove every each, item in now {
      every at, part in item.parts {
        is_new_piece(was, each, at, part) == (each == number and at == main)
      }
    }
  }
}

// Following the catalog drops nothing, so a write costs just what her own part of it does.
pub proof fn revision_is_free(saved: Visit, revised: Visit, edited: Visit) {
  require keeps_drops(saved, revised) and adds_no_drops(saved, revised)
  require keeps_items(saved, revised)
  claim if adds_no_drops(revised, edited) { costs(saved, edited.items, 0) }
  claim if only_splits(revised, edited.items) {
    splits_an_item(saved, edited.items) or costs(saved, edited.items, 0)
  }

  claim every cents: Int {
    if load_costs(revised, edited.items, cents) { costs(saved, edited.items, cents) }
  }

  if only_splits(revised, edited.items) { split_keeps_rules(saved, revised, edited) }
  prove every number: Int, at: Size {
    was_dropped(saved, number, at) == was_dropped(revised, number, at)
  }
}

proof fn stays_up_to_date(earlier: Item, later: Item, found: Findings) {
  require has_drops_of(later, earlier) and catalog_terms.is_up_to_date(earlier, found)
  claim catalog_terms.knows_batteries(later, found) or every at, part in later.parts {
    earlier.parts[at].drop is not none or part.has_battery_warning
  }

  claim every container: Container {
    if container.accepts(earlier.suspected) { catalog_terms.may_take(container, later, found) }
  }
}
