// These tests break each rule in `State.rules` on purpose. The routes never do, so nothing else
// would notice if a rule were weakened or removed.
import settings
import server/members
import ./guide { Guide }
import ./item { Item }
import ./keys { KeyCount }
import ./ledger { Charge }
import ./samples

with settings.Given = settings.give(expiry.usual_retention)

// The sample yard, a teddy, a withdrawn toy and a visit of Ann's.
fn sample_state() -> State {
  var state = State {}
  state.yards.put(the_yard, Yard { layout: samples.layout() })
  state.describe("teddy", samples.teddy(has_battery: false))
  state.describe("toy", samples.toy())
  state.withdraw("toy")
  add_visit(edit state, "ann", 0)
  state
}

// Returns the rule that a member breaks by making this edit, or "" if there's none. The edit is
// announced, so that the rule on listeners can't stand in for the one that's being tested.
fn broken_rule(before: State, user_id: Str, role: Int, make_edit: fn(edit State)) -> Text {
  var after = copy before, tx = saved_state.fake_tx(user_id, Moment.epoch(), role)
  after.catalog_revision += 10
  make_edit(edit after)
  saved_state.run_rules(before, after, edit tx)
  "{tx.broken_rule else return ""}"
}

fn is_allowed(user_id: Str, role: Int, make_edit: fn(edit State)) -> Bool {
  broken_rule(sample_state(), user_id, role, make_edit) == ""
}

fn lengthen_lane(edit state: State) {
  expect state.yards.update(the_yard, yard => yard.layout.lanes[0].meters = 99)
}

test "only a manager describes the yard" {
  expect is_allowed("max", 2, lengthen_lane)
  expect not is_allowed("ann", each(0, 1), lengthen_lane)
  expect not is_allowed("ann", 1, state => state.yards.remove(the_yard))
}

fn close_metal(edit state: State) {
  expect state.yards.update(the_yard, yard => yard.closed.push("metal"))
}

test "only staff close and reopen containers" {
  expect is_allowed("otto", each(1, 2), close_metal)
  expect not is_allowed("ann", 0, close_metal)
}

test "only a manager changes the catalog" {
  expect is_allowed("max", 2, state => state.catalog.put("lamp", samples.lamp()))
  expect not is_allowed("ann", each(0, 1), state => state.catalog.put("lamp", samples.lamp()))
  expect not is_allowed("ann", each(0, 1), state => state.withdrawn.put("lamp", samples.lamp()))
}

test "a description is only ever replaced by another" {
  expect is_allowed("max", 2, state => state.withdraw("teddy"))
  expect is_allowed("max", 2, state => state.describe("toy", samples.teddy(has_battery: false)))
  expect not is_allowed("max", 2, state => state.catalog.remove("teddy"))
  expect not is_allowed("max", 2, state => state.withdrawn.remove("toy"))
  expect not is_allowed("max", 2, state => state.withdrawn.put("toy", samples.lamp()))
}

test "each new battery is counted, for good" {
  expect is_allowed("max", 2, state => state.describe("teddy", samples.teddy(has_battery: true)))
  expect not is_allowed("max", 2, state => {
    state.catalog.put("teddy", samples.teddy(has_battery: true))
  })

  expect not is_allowed("max", 2, state => state.battery_alerts.put("toy", -1))
  expect not is_allowed("ann", each(0, 1), state => state.battery_alerts.put("toy", 1))
}

test "listeners hear of each change that staff make" {
  before = sample_state()
  broken = broken_rule(before, "max", 2, state => {
    match each(0..4) {
      0 => lengthen_lane(edit state)
      1 => close_metal(edit state)
      2 => state.describe("teddy", samples.teddy(has_battery: true))
      else => state.withdraw("teddy")
    }

    state.catalog_revision = before.catalog_revision
  })

  expect broken.contains("listeners")
}

fn add_visit(edit state: State, owner: Str, number: Int) {
  state.visits.put((owner, "{number}"), Private(owner, Visit(Moment.epoch(), [])))
}

test "a resident changes only her own visits" {
  expect is_allowed("ann", 0, state => state.visits.remove(("ann", "0")))
  expect not is_allowed("bo", each(0, 2), state => state.visits.remove(("ann", "0")))
  expect not is_allowed("bo", 0, state => add_visit(edit state, "ann", 1))

  planted = Private("ann", Visit(Moment.epoch(), []))
  expect not is_allowed("bo", 0, state => state.visits.insert(("bo", "1"), planted))
}

test "a resident has at most 100 visits" {
  expect is_allowed("ann", 0, state => for i in 1..100 { add_visit(edit state, "ann", i) })
  expect not is_allowed("ann", 0, state => for i in 1..101 { add_visit(edit state, "ann", i) })
}

test "a count of keys only changes for its own member, until it expires" {
  (age, user_id) = (each(24h - 1ms, 24h), each("ann", "bo", ""))
  var state = State {}
  state.key_counts.put("ann", KeyCount { keys: 5, last_stored_at: Moment.epoch() - age })
  lowered = KeyCount { keys: 1, last_stored_at: Moment.epoch() }
  expect (broken_rule(state, user_id, 0, after => after.key_counts.put("ann", lowered)) == "")
    == (user_id == "ann")
  expect (broken_rule(state, user_id, 0, after => after.key_counts.remove("ann")) == "")
    == (user_id == "ann" or age == 24h)
}

test "a removed member's visits are deleted, and nobody else's are" {
  var state = State {}, tx = saved_state.fake_tx("ann", Moment.epoch())
  for owner in ["ann", "bo"] { add_visit(edit state, owner, 0) }
  state.remove_member(edit tx, "ann")
  expect state.visits.size() == 1 and state.visits.has(("bo", "0"))
}

test "work in the background removes a visit only once it has expired" {
  age = each(30 * 24h - 1ms, 30 * 24h)
  var tx = saved_state.fake_tx("", Moment.epoch() + age), before = State {}
  ann = members.add_account(edit tx, "ann", members.no_password(), database).id
  saved_state.act_as(edit tx, ann)
  add_visit(edit before, ann, 0)

  var after = copy before
  after.visits.remove((ann, "0"))
  saved_state.run_rules(before, after, edit tx)
  expect (tx.broken_rule is none) == (age == 30 * 24h)
}

test "whoever dismisses someone is still a manager afterward" {
  var tx = saved_state.fake_tx("", Moment.epoch())
  ids = ["max", "mo"].map(
    name => members.add_account(edit tx, name, members.no_password(), database).id
  )
  saved_state.act_as(edit tx, ids[0])
  for id in ids {
    members.set_role(edit tx, id, 2, members.allowed_by_app(), database)
  }

  dismissed = each(0, 1)
  members.set_role(edit tx, ids[dismissed], each(0, 1), members.allowed_by_app(), database)
  saved_state.run_rules(State {}, State {}, edit tx)
  expect (tx.broken_rule is none) == (dismissed == 1)
}

test "a visit can't be saved without starting its time again" {
  var later = teddy_visit()
  later.mark_written(Moment.epoch() + each(-1ms, 1ms))
  expect broken_by_saving(sample_state(), teddy_visit(), later).contains("starts again")
}

// Ann has taken the bell off her teddies, and stands at the first bay.
fn teddy_visit(quantity: Int = 1) -> Visit {
  var visit = Visit(Moment.epoch(), [])
  _ = visit.add_item(Item("teddy", samples.teddy(has_battery: false), quantity))
  visit.report_joint(1, "bell", :removed)
  visit.arrive("first", samples.layout())
  visit
}

// The visit once she has dropped the bell, in a yard that's been edited.
fn bell_dropped(take visit: Visit, make_edit: fn(edit Yard)) -> Visit {
  var yard = Yard { layout: samples.layout() }
  make_edit(edit yard)
  visit.drop(1, "bell", yard.layout.containers[0].id, yard)
  visit
}

fn dropped_cents(visit: Visit) -> Int {
  Guide(visit, Yard { layout: samples.layout() }, owed_cents: 0).fees.dropped_cents
}

// The rule that's broken by saving `now` over `was`, and charging her the difference in fees.
fn broken_by_saving(take state: State, was: Visit, now: Visit) -> Text {
  state.visits.put(("ann", "0"), Private("ann", was))
  cents = dropped_cents(now) - dropped_cents(was)
  charge = Charge { at: Moment.epoch(), piece: "Teddy", quantity: 1, container: "Bin", cents }
  broken_rule(state, "ann", 0, after => {
    after.visits.put(("ann", "0"), Private("ann", now))
    after.ledger.charge(saved_state.fake_tx("ann", Moment.epoch()), charge)
  })
}

test "a saved drop can't be undone, moved, repriced or made for another quantity" {
  dropped = bell_dropped(teddy_visit(), _ => {})
  var later = copy dropped
  later.finish(samples.layout())
  expect broken_by_saving(sample_state(), dropped, later) == ""

  rewritten = each(
    Visit(Moment.epoch(), []),
    teddy_visit(),
    bell_dropped(teddy_visit(), yard => yard.layout.containers[0].id = "other"),
    bell_dropped(teddy_visit(), yard => yard.layout.containers[0].fee_cents = 1),
    bell_dropped(teddy_visit(quantity: 2), _ => {}),
  )

  expect broken_by_saving(sample_state(), dropped, rewritten).contains("stays dropped")
}

// The visit with more teddies, whose bells are in the first container of a yard that's been edited.
fn with_dropped_bells(take visit: Visit, quantity: Int, make_edit: fn(edit Yard)) -> Visit {
  item = bell_dropped(teddy_visit(quantity), make_edit).items.get(1) else panic("it's listed")
  _ = visit.add_item(item)
  visit
}

test "a split only shares out the drops that there were" {
  whole = bell_dropped(teddy_visit(quantity: 3), _ => {})
  rest = bell_dropped(teddy_visit(quantity: 2), _ => {})
  expect broken_by_saving(sample_state(), whole, with_dropped_bells(rest, 1, _ => {})) == ""

  var undropped = copy rest
  _ = undropped.add_item(Item("teddy", samples.teddy(has_battery: false), 1))
  var with_new_drop = with_dropped_bells(rest, 1, _ => {})
  with_new_drop.arrive("last", samples.layout())
  with_new_drop.drop(each(1, 2), "body", "press", Yard { layout: samples.layout() })
  for forged in [
    undropped,
    with_new_drop,
    with_dropped_bells(rest, 2, _ => {}),
    with_dropped_bells(rest, 1, yard => yard.layout.containers[0].id = "other"),
    with_dropped_bells(rest, 1, yard => yard.layout.containers[0].fee_cents = 1),
    with_dropped_bells(with_dropped_bells(rest, 1, _ => {}), 1, _ => {}),
  ] {
    expect broken_by_saving(sample_state(), whole, forged).contains("stays dropped")
  }
}

test "a split can't be charged, or lose another item's drops" {
  whole = with_dropped_bells(bell_dropped(teddy_visit(quantity: 3), _ => {}), 5, _ => {})
  var split = copy whole, state = sample_state()
  _ = split.split_item(1, 1)
  expect broken_by_saving(sample_state(), whole, split) == ""

  var with_less = with_dropped_bells(bell_dropped(teddy_visit(quantity: 3), _ => {}), 4, _ => {})
  _ = with_less.split_item(1, 1)
  expect broken_by_saving(sample_state(), whole, with_less).contains("stays dropped")

  state.visits.put(("ann", "0"), Private("ann", whole))
  charge = Charge { at: Moment.epoch(), piece: "Teddy", quantity: 1, container: "Bin", cents: 1 }
  broken = broken_rule(state, "ann", 0, after => {
    after.visits.put(("ann", "0"), Private("ann", split))
    after.ledger.charge(saved_state.fake_tx("ann", Moment.epoch()), charge)
  })

  expect broken.contains("nothing else is")
}

test "a new drop has to be in an open container that takes it, where she is, at today's fee" {
  (was, dropped) = (teddy_visit(), bell_dropped(teddy_visit(), _ => {}))
  expect broken_by_saving(sample_state(), was, dropped) == ""

  var state = sample_state()
  expect state.yards.update(the_yard, yard => match each(0..6) {
    0 => yard.closed.push("metal")
    1 => yard.layout.containers[0].id = "other"
    2 => yard.layout.containers[0].place = "last"
    3 => yard.layout.containers[0].materials = ["wood"]
    4 => yard.layout.containers[0].fee_cents = 1
    else => yard.layout.containers[0].is_compactor = true
  })

  expect broken_by_saving(state, was, dropped).contains("where it may go")
}

test "a visit that has overlooked a battery can't be saved with a drop in a compactor" {
  yard = Yard { layout: samples.layout() }
  var was = bell_dropped(teddy_visit(), _ => {})
  was.arrive("last", yard.layout)
  var crushed = copy was, state = sample_state()
  crushed.drop(1, "body", "press", yard)
  expect broken_by_saving(sample_state(), was, crushed) == ""

  // The first is a battery that was found before alerts were counted.
  if each(true, false) {
    state.catalog.put("teddy", samples.teddy(has_battery: true))
  } else {
    for has_battery in [true, false] { state.describe("teddy", samples.teddy(has_battery)) }
  }

  if each(true, false) { state.withdraw("teddy") }
  expect broken_by_saving(state, was, crushed).contains("where it may go")
}

test "a visit that has overlooked a correction can't be saved with a drop that it rules out" {
  yard = Yard { layout: samples.layout() }
  var was = bell_dropped(teddy_visit(), _ => {})
  was.arrive("last", yard.layout)
  var dropped = copy was, state = sample_state(), teddy = samples.teddy(has_battery: false)
  dropped.drop(1, "body", "press", yard)
  teddy.parts[0].contaminants = ["paint"]
  teddy.parts[1].name = "Jingle"
  state.describe("teddy", teddy)
  expect broken_by_saving(copy state, was, dropped) == ""

  match each(0..4) {
    0 => teddy.parts[0].contaminants = ["asbestos"]
    1 => teddy.parts[0].questions = samples.lamp().parts[0].questions
    2 => teddy.parts[1].contaminants = ["paint"]  // The press takes no metal.
    else => teddy.parts[1].id = "badge"
  }

  state.describe("teddy", teddy)
  if each(true, false) { state.withdraw("teddy") }
  expect broken_by_saving(state, was, dropped).contains("where it may go")
}
