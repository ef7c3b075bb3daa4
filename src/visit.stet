// One resident's trip to the yard. It holds only what she has told us. What she should do next is
// worked out afresh at each request, so it's never out of date.
import error
import server/store
import ./catalog_terms
import ./drop_rules
import ./item { Item, Quantity }
import ./ledger { Charge }
import ./loaded_part { Joint }
import ./names { Label, Labels }
import ./roads { Roads }
import ./state { Knowledge }
import ./yard { Layout, Yard }

pub const max_items = 50

// Once she's `leaving`, she takes home whatever is still in the car.
pub type Stage = unloading | leaving | left

pub type Visit {
  pub readonly started_at: Moment,
  pub readonly tools: Labels,
  pub readonly items: Map<Int, Item> = Map(),  // by number
  last_number: Int = 0,
  pub readonly stage: Stage = :unloading,
  pub readonly place: Label? = none,  // Where she last arrived or dropped, or none at the entrance.
  pub readonly lap: Int = 1,
  pub readonly confirmed_laps: Int = 1,  // The most laps that she has confirmed being told of.
  written_at: Moment? = none,            // It's none until the first write after the start.
}
  // Numbers aren't reused, so a new item can't replace another, and a late request can't hit one.
  claim every number, _ in @items { number <= @last_number }
  claim every method { @last_number >= old @last_number }

  claim every method except [split_item] { drop_rules.keeps_drops(old self, self) }
  claim every method except [add_item, split_item, drop] {
    drop_rules.adds_no_drops(old self, self)
  }

  // Only driving starts a lap, and only she can confirm one.
  claim every method except [arrive] { @lap == old @lap }
  claim every method except [arrive, drop] { @place == old @place }
  claim every method except [confirm_laps] { @confirmed_laps == old @confirmed_laps }

pub Visit is store.Row
pub Visit is Equal

pub fn Visit.new(started_at: Moment, tools: Labels) -> Visit {
  claim result.items.is_empty()

  Visit { started_at, tools }
}

pub fn Visit.last_write(self) -> Moment { @written_at else @started_at }

pub fn Visit.has_expired(self, cutoff: Moment) -> Bool { @last_write() <= cutoff }

pub fn Visit.mark_written(edit self, now: Moment) {
  claim @last_write() == now and identical(@items, old @items)

  @written_at = now
}

// Her position in the layout, or none if a manager has since removed that place.
pub fn Visit.position(self, layout: Layout) -> Size? {
  claim if @stage is not :left {
    match (@place, result) {
      (none, _) => result == 0
      (some(id), some(at)) => at < layout.places.size and layout.places[at].id == id
      (some(id), none) => every place in layout.places { place.id != id }
    }
  }

  if @stage is :left { return layout.exit() }
  layout.find_place(@place else return 0)
}

// Follows the corrections that staff have made to the catalog since she listed her load.
pub fn Visit.revise(edit self, known: Knowledge) {
  claim if @stage is :unloading {
    every _, item in @items {
      if known.findings(item.kind) is some(found) { catalog_terms.is_up_to_date(item, found) }
    }
  }

  claim if @stage is :unloading {
    every _, item in @items {
      if known.findings(item.kind) is some(found) { item.has_removals_of(found.description) }
    }
  }

  claim every number, was in old @items {
    @items.get(number) is some(item) and item.has_batteries_reported_in(was)
  }

  claim every number, was in old @items {
    if known.findings(was.kind) is some(found) {
      @items.get(number) is some(item) and item.has_parts_removed_in(was, found.description)
    }
  }

  if @stage is not :unloading { return }
  for _, edit item in @items {
    if known.findings(item.kind) is some(found) { item = item.revised(found) }
  }
}

pub fn Visit.set_tools(edit self, tools: Labels) {
  @check_unloading()
  @tools = tools
}

// Returns the item's number.
pub fn Visit.add_item(edit self, take item: Item) -> Int {
  claim if not (old item).has_drops() { drop_rules.adds_no_drops(old self, self) }

  @check_unloading()
  if @items.size >= max_items {
    fail error.conflict("a load has at most {max_items} items", code: "load_full")
  }

  @last_number += 1
  @items[@last_number] = item
  @last_number
}

// Makes a new item of some of an old one, and returns its number.
pub fn Visit.split_item(edit self, number: Int, quantity: Quantity) -> Int {
  claim every kind: Label { @count_of(kind) == (old self).count_of(kind) }
  claim if fails { identical(self, old self) }
  claim if succeeds { drop_rules.opaque_splits_some_item(old self, @items) }

  claim succeeds
    == (old @stage is :unloading
      and (old @items).size < max_items
      and (old @items).get(number) is some(whole)
      and quantity < whole.quantity
      and any part in whole.parts { part.drop is none })

  // The two take the old number and the next one, and no other item changes.
  claim if succeeds and (old @items).get(number) is some(whole) {
    result == old @last_number + 1
      and identical(@items.get(number), some(whole.split(quantity).0))
      and identical(@items.get(result), some(whole.split(quantity).1))
      and every other: Int {
        other == number or other == result or identical(@items.get(other), (old @items).get(other))
      }
  }

  @check_unloading()
  (rest, split_off) = (@items.get(number) else fail no_such_item()).split(quantity)
  new_number = @add_item(split_off)
  @items[number] = rest
  prove drop_rules.splits_item_into(old self, @items, number, new_number)
  new_number
}

// How many of a kind are in the load.
spec fn Visit.count_of(self, kind: Label) -> Int {
  @items.values().sum(item => if item.kind == kind { item.quantity } else { 0 })
}

pub fn Visit.remove_item(edit self, number: Int) {
  @check_unloading()
  if (@items.get(number) else fail no_such_item()).has_drops() {
    fail error.conflict("some of that item has been dropped", code: "already_dropped")
  }

  @items.retain((other, _) => other != number)
}

pub fn Visit.answer(edit self, number: Int, part: Str, question: Str, answer: Label) {
  @check_unloading()
  edit item = @items.get(number) else fail no_such_item()
  item.answer(part, question, answer)
}

pub fn Visit.report_joint(edit self, number: Int, part: Str, joint: Joint) {
  @check_unloading()
  edit item = @items.get(number) else fail no_such_item()
  item.report_joint(part, joint)
}

// Records where she is. That may be anywhere, since she may have missed a bay. We take it that she
// came by the way that we'd have sent her, so a place behind her means another lap.
pub fn Visit.arrive(edit self, place: Label, layout: Layout) {
  claim succeeds == (old @stage is not :left and layout.find_place(place) is not none)
  claim if succeeds { @place == place and @lap >= old @lap }
  claim if succeeds
      and (old self).position(layout) is some(from)
      and layout.find_place(place) is some(to) {
    if to < from { @lap > old @lap }
  }

  if @stage is :left { fail finished() }
  to = layout.find_place(place) else fail error.not_found("no such place")
  if @position(layout) is some(from) {
    lanes = Roads(layout).lanes(layout, from, to)
    proof roads.going_back_takes_a_lap(layout, layout.places[from].id, lanes, place)
    @lap += layout.laps_started(lanes)
  }

  @place = place
  if @stage is :leaving and to == layout.exit() { @stage = :left }
}

// She can't confirm laps in advance, which would silence their announcement.
pub fn Visit.confirm_laps(edit self, laps: Int, planned_laps: Int) {
  claim succeeds == (laps <= planned_laps)
  claim @confirmed_laps
    == if succeeds { max(old @confirmed_laps, laps) } else { old @confirmed_laps }

  if laps > planned_laps {
    fail error.conflict("the route doesn't take that many laps", code: "not_announced")
  }

  @confirmed_laps = max(@confirmed_laps, laps)
}

// She may use any open container that accepts the piece, even if it isn't the one in the plan.
pub fn Visit.drop(edit self, number: Int, main_part: Str, container_id: Label, yard: Yard) {
  claim if succeeds { drop_rules.only_drops(old self, self, yard) }
  claim @position(yard.layout) == (old self).position(yard.layout)

  claim if succeeds {
    @items.get(number) is some(dropped)
      and drop_rules.opaque_costs(old self, @items, dropped.cost_of(main_part))
  }

  // At an open container, she's only refused a piece that it doesn't take.
  claim if old @stage is :unloading
      and yard.layout.container(container_id) is some(chosen)
      and not yard.closed.has(container_id)
      and (old self).position(yard.layout) == yard.layout.find_place(chosen.place)
      and (old @items).get(number) is some(held) {
    succeeds == held.can_drop(main_part, chosen)
  }

  claim before Item.drop(_, _, container) {
    yard.layout.containers.has(container) and not yard.closed.has(container.id)
  }

  @check_unloading()
  container = yard.layout.container(container_id) else fail error.not_found("no such container")
  if yard.closed.has(container.id) {
    fail error.conflict("that container is closed", code: "container_closed")
  }

  if @position(yard.layout) != yard.layout.place_of(container) {
    fail error.conflict("that container is at another place", code: "wrong_place")
  }

  edit item = @items.get(number) else fail no_such_item()
  item.drop(main_part, container)
  proof drop_rules.one_piece_costs(old self, @items, number, main_part)

  // At the entrance she needn't have reported a place, and a new layout may have another entrance.
  @place = container.place
}

// The charge for a piece that she has just dropped.
pub fn Visit.charge_for(self, number: Int, main_part: Str, now: Moment) -> Charge {
  claim @items.get(number) is some(item) and result.cents == item.cost_of(main_part)

  (@items.get(number) else panic("it's in the load")).charge_for(main_part, now)
}

// She may stop at any time, as when she doesn't want another lap or a fee.
pub fn Visit.finish(edit self, layout: Layout) {
  @stage = if @position(layout) == layout.exit() { :left } else { :leaving }
}

fn Visit.check_unloading(self) {
  if @stage is not :unloading { fail finished() }
}

fn finished() -> error.Error { error.conflict("this visit is finished", code: "finished") }

fn no_such_item() -> error.Error { error.not_found("no such item") }
