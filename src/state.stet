// The stored data. Rows are kept in memory, and each change is synced to a log on disk before its
// response is sent.
part state_rules

import error
import server/private_rows { Private }
import server/saved_state { Tx }
import server/store
import ./access { Viewer }
import ./catalog { Description, Findings }
import ./drop_rules
import ./expiry
import ./keys { KeyCount, KeyCountIndexes }
import ./ledger { Ledger }
import ./names { Label }
import ./room
import ./visit { Visit }
import ./yard { Yard }

// The service has one yard, which is stored under this key once a manager has described it.
pub const the_yard = "yard"

pub type State {
  pub yards: store.Table<Text, Yard> = store.Table(),
  pub catalog: store.Table<Text, Description> = store.Table(),

  // by resident and id
  pub visits: store.Table<(Text, Text), Private<Visit>, store.InMemory, VisitIndexes> =
    store.Table(),

  // The last description of each kind that's no longer in the catalog, for the loads that have one.
  pub withdrawn: store.Table<Text, Description> = store.Table(),
  pub battery_alerts: store.Table<Text, Int> = store.Table(),  // by kind
  pub catalog_revision: Int = 0,
  pub ledger: Ledger = Ledger(),

  // by member
  pub key_counts: store.Table<Text, KeyCount, store.InMemory, KeyCountIndexes> = store.Table(),
}

pub State is store.Tables

// Any code can read these, so they only say how large a load is, and not what's in it.
pub data VisitIndexes {
  room: store.Index<Text>,
  last_write: store.Index<(Moment, Int)>,  // with the number of items
}

pub VisitIndexes is store.Indexes<(Text, Text), Private<Visit>> {
  fn add_keys(edit self, _key: (Text, Text), stored: Private<Visit>) {
    @room.add_amount(the_yard, room.needed_by(stored.read_for_index(@room)))
    visit = stored.read_for_index(@last_write)
    @last_write.add((visit.last_write(), visit.items.size))
  }
}

// The bytes that all of the visits may yet grow by.
pub fn State.room_kept_back(self) -> Size { @visits.sum_by(it => it.room, the_yard) }

pub data Usage { visits: Int = 0, items: Int = 0 }

// By the id of each member who has a visit that hasn't expired.
pub fn State.usage(self, cutoff: Moment) -> Map<Text, Usage> {
  var by_owner = Map<Text, Usage>()
  for row in @visits.all_by(it => it.last_write).after(cutoff) {
    edit usage = by_owner.get_or_insert(row.key().0, Usage {})
    usage.visits += 1
    usage.items += row.walk_key().1
  }

  by_owner
}

pub const database = saved_state.Database<State>.new()

pub fn State.yard(self) -> Yard {
  claim if succeeds {
    @yards.get(the_yard) is some(stored) and identical(stored, result)
  }

  @yards.get(the_yard)
    else fail error.conflict("the yard hasn't been described yet", code: "no_yard")
}

// What a resident's app listens to, so as to know when to read her guide again.
pub fn State.revision(self) -> Int {
  @catalog_revision + (@yards.read(the_yard, yard => yard.revision) else -1)
}

// The tables that a visit follows. Code that's given only these can't depend on another visit.
pub data Knowledge {
  catalog: read store.Table<Text, Description>,
  withdrawn: read store.Table<Text, Description>,
  battery_alerts: read store.Table<Text, Int>,
}

pub fn State.knowledge(self) -> Knowledge {
  Knowledge { catalog: @catalog, withdrawn: @withdrawn, battery_alerts: @battery_alerts }
}

pub fn State.findings(self, kind: Str) -> Findings? { @knowledge().findings(kind) }

// What staff know of a kind of item, even if they have since withdrawn it.
pub fn Knowledge.findings(self, kind: Str) -> Findings? {
  Findings {
    description: try (@catalog.get(kind) else @withdrawn.get(kind)),
    battery_alerts: @battery_alerts.get(kind) else 0,
  }
}

pub fn State.describe(edit self, kind: Str, description: Description) {
  if @findings(kind) is some(was) and description.has_new_battery(was.description.parts) {
    @battery_alerts.put(kind, was.battery_alerts + 1)
  }

  @withdrawn.remove(kind)
  @catalog.put(kind, description)
  @catalog_revision += 1
}

pub fn State.withdraw(edit self, kind: Str) {
  @withdrawn.put(kind, error.found(@catalog.get(kind)))
  @catalog.remove(kind)
  @catalog_revision += 1
}

// Drops a piece for whoever the change is for, and charges her its fee.
pub fn State.drop(edit self, tx: Tx, visit_id: Str, item: Int, part: Str, container: Label) {
  charge = access.drop_piece(edit self, tx, visit_id, item, part, container)
  @ledger.charge(tx, charge)
}

// Deletes a removed member's visits, bill and count of keys. The library calls it as that member.
pub fn State.remove_member(edit self, edit tx: Tx, _member_id: Str) {
  // A new table won't compile until it's here.
  State {
    yards: _,
    catalog: _,
    visits: _,
    withdrawn: _,
    battery_alerts: _,
    catalog_revision: _,
    ledger: _,
    key_counts: _,
  } = self

  tx.allow_when_full()
  _ = @visits.remove_range(:under(tx.user_id))
  @ledger.remove_bill(tx)
  @key_counts.remove(tx.user_id)
}

pub State is saved_state.Stored {
  keeps_members = true

  // This runs after every change, whichever route made it. If a rule is broken, nothing is saved.
  fn rules(before: State, after: State, edit tx: Tx) {
    // A new table won't compile until it's listed here. Give it its rules in state_rules.stet.
    State {
      yards: _,
      catalog: _,
      visits: _,
      withdrawn: _,
      battery_alerts: _,
      catalog_revision: _,
      ledger: _,
      key_counts: _,
    } = after

    guard_roles(edit tx)
    guard_yard(before, after, edit tx)
    guard_catalog(before, after, edit tx)

    // The prover only passes the helpers' `proved require` lines on to the routes if this function
    // has one of its own.
    kept_news = tx.keeps_rule(
      "listeners hear of each change that staff make",
      after.announces_changes_since(before),
    )
    proved require kept_news

    // A rule reads a visit as the member that the change is for.
    viewer = access.writer_for(tx)
    guard_visits(before, after, viewer, edit tx)
    guard_drops(before, after, viewer, edit tx)
    guard_bills(before, after, viewer, edit tx)
    guard_receipts(before.ledger, after.ledger, edit tx)
    guard_key_counts(before, after, edit tx)

    // This comes last, so that its 409 can't hide a bug that breaks another rule.
    guard_number_of_visits(after, edit tx)
  }
}
