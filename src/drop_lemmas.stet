// Why a write to a visit keeps the rules on drops: the terms in which a visit's methods say what
// they do, and the lemmas that lead from those to the rules. None of this is run.
part of drop_rules

// Nothing is dropped in `now` that wasn't already.
pub spec fn adds_no_drops(was: Visit, now: Visit) -> Bool {
  opaque
  every number, item in now.items {
    every at, part in item.parts { part.drop is none or was_dropped(was, number, at) }
  }
}

// The load is the same, and each new drop is in a container that may take it.
pub spec fn only_drops(was: Visit, now: Visit, yard: Yard) -> Bool {
  opaque
  was.stage is :unloading and every number, item in now.items {
    was.items.get(number) is some(earlier)
      and has_drops_of(item, earlier)
      and every at, part in item.parts {
        if part.drop is some(drop) and earlier.parts[at].drop is none {
          is_accepted(yard, now.place, part, drop)
            and yard.layout.container(drop.container) is some(container)
            and container.accepts(earlier.suspected)
        }
      }
  }
}

// The piece with this main part has been dropped since `earlier`, and no other has.
pub spec fn adds_piece(earlier: Item, later: Item, main_part: Str) -> Bool {
  opaque
  later.parts.size == earlier.parts.size
    and later.position_of(main_part) is some(main)
    and every at, part in later.parts {
      (part.is_loose() and part.drop is not none and earlier.parts[at].drop is none) == (at == main)
    }
}

// The next two mean just what they call. The prover looks inside them last, which speeds up the
// proofs that only pass them on.
pub spec fn opaque_costs(was: Visit, now: Map<Int, Item>, cents: Int) -> Bool {
  opaque
  costs(was, now, cents)
}

pub spec fn opaque_splits_some_item(was: Visit, now: Map<Int, Item>) -> Bool {
  opaque
  splits_some_item(was, now)
}

spec fn keeps_items(was: Visit, now: Visit) -> Bool {
  every number, _ in was.items { now.items.has(number) }
}

// A write first follows the catalog, and then records what she says. The rules compare its ends.
pub proof fn write_keeps_rules(
  state: State,
  yard: Yard,
  saved: Visit,
  revised: Visit,
  edited: Visit,
) {
  require state.yards.get(the_yard) is some(stored) and identical(stored, yard)
  require keeps_drops(saved, revised) and adds_no_drops(saved, revised)
  require catalog_terms.follows_catalog(state, revised) and keeps_items(saved, revised)
  require opaque_splits_some_item(revised, edited.items)
    or (keeps_drops(revised, edited)
      and (adds_no_drops(revised, edited) or only_drops(revised, edited, yard)))
  claim splits_some_item(saved, edited.items)
    or (keeps_drops(saved, edited) and allows_new_drops(state, saved, edited))

  if opaque_splits_some_item(revised, edited.items) { split_keeps_rules(saved, revised, edited) }
  if keeps_drops(revised, edited) and only_drops(revised, edited, yard) {
    prove every number, item in edited.items {
      every at, part in item.parts { is_allowed(state, saved, edited, number, item, at) }
    } by {
      if revised.items.get(number) is some(earlier) {
        if state.findings(item.kind) is some(found) { stays_up_to_date(earlier, item, found) }
      }
    }
  }
}

// Following the catalog may change an item's parts, but not once it has drops to share.
proof fn split_keeps_rules(saved: Visit, revised: Visit, edited: Visit) {
  require keeps_drops(saved, revised) and adds_no_drops(saved, revised)
  require keeps_items(saved, revised) and opaque_splits_some_item(revised, edited.items)
  claim splits_some_item(saved, edited.items)
    or (keeps_drops(revised, edited) and adds_no_drops(revised, edited))

  prove every from, whole in revised.items {
    every to, _ in edited.items {
      if splits_item_into(revised, edited.items, from, to) {
        if whole.has_drops() {
          splits_item_into(saved, edited.items, from, to)
        } else {
          keeps_drops(revised, edited) and adds_no_drops(revised, edited)
        }
      }
    }
  }
}

pub proof fn one_piece_costs(was: Visit, now: Map<Int, Item>, number: Int, main_part: Str) {
  require now.has(number) and every each, item in now {
    was.items.get(each) is some(earlier)
      and if each == number {
        adds_piece(earlier, item, main_part)
      } else {
        identical(earlier, item)
      }
  }

  claim now.get(number) is some(item) and opaque_costs(was, now, item.cost_of(main_part))

  if now.get(number) is some(dropped) and dropped.position_of(main_part) is some(main) {
    prove is_new_piece(was, number, main, dropped.parts[main])
    prove every each, item in now {
      every at, part in item.parts {
        is_new_piece(was, each, at, part) == (each == number and at == main)
      }
    }
  }
}

// Following the catalog drops nothing, so a write costs just what her own part of it does.
pub proof fn revision_is_free(saved: Visit, revised: Visit, edited: Visit) {
  require keeps_drops(saved, revised) and adds_no_drops(saved, revised)
  require keeps_items(saved, revised)
  claim if adds_no_drops(revised, edited) { costs(saved, edited.items, 0) }
  claim if opaque_splits_some_item(revised, edited.items) {
    splits_some_item(saved, edited.items) or costs(saved, edited.items, 0)
  }

  claim every cents: Int {
    if opaque_costs(revised, edited.items, cents) { costs(saved, edited.items, cents) }
  }

  if opaque_splits_some_item(revised, edited.items) { split_keeps_rules(saved, revised, edited) }
  prove every number: Int, at: Size {
    was_dropped(saved, number, at) == was_dropped(revised, number, at)
  }
}

proof fn stays_up_to_date(earlier: Item, later: Item, found: Findings) {
  require has_drops_of(later, earlier) and catalog_terms.is_up_to_date(earlier, found)
  claim catalog_terms.knows_batteries(later, found) or every at, part in later.parts {
    earlier.parts[at].drop is not none or part.has_battery_warning
  }

  claim every container: Container {
    if container.accepts(earlier.suspected) { catalog_terms.may_take(container, later, found) }
  }
}
