// The stored data, and the rules that it follows. Rows are kept in memory, and each change is
// synced to a log on disk before its response is sent.
import error
import server/private_rows { Private }
import server/saved_state { Tx }
import server/store
import ./access { Viewer }
import ./catalog { Description, Findings }
import ./drop_rules
import ./expiry
import ./keys { KeyCount, KeyCountIndexes }
import ./ledger { Ledger }
import ./names { Label }
import ./room
import ./visit { Visit }
import ./yard { Yard }

// The service has one yard, which is stored under this key once a manager has described it.
pub const the_yard = "yard"

pub type State {
  pub yards: store.Table<Text, Yard> = store.Table(),
  pub catalog: store.Table<Text, Description> = store.Table(),

  // by resident and id
  pub visits: store.Table<(Text, Text), Private<Visit>, store.InMemory, VisitIndexes> =
    store.Table(),

  // The last description of each kind that's no longer in the catalog, for the loads that have one.
  pub withdrawn: store.Table<Text, Description> = store.Table(),
  pub battery_alerts: store.Table<Text, Int> = store.Table(),  // by kind
  pub catalog_revision: Int = 0,
  pub ledger: Ledger = Ledger(),

  // by member
  pub key_counts: store.Table<Text, KeyCount, store.InMemory, KeyCountIndexes> = store.Table(),
}

pub State is store.Tables

// Any code can read these, so they only say how large a load is, and not what's in it.
pub data VisitIndexes {
  room: store.Index<Text>,
  last_write: store.Index<(Moment, Int)>,  // with the number of items
}

pub VisitIndexes is store.Indexes<(Text, Text), Private<Visit>> {
  fn add_keys(edit self, _key: (Text, Text), stored: Private<Visit>) {
    @room.add_amount(the_yard, room.needed_by(stored.read_for_index(@room)))
    visit = stored.read_for_index(@last_write)
    @last_write.add((visit.last_write(), visit.items.size))
  }
}

// The bytes that all of the visits may yet grow by.
pub fn State.room_kept_back(self) -> Size { @visits.sum_by(it => it.room, the_yard) }

pub data Usage { visits: Int = 0, items: Int = 0 }

// By the id of each member who has a visit that hasn't expired.
pub fn State.usage(self, cutoff: Moment) -> Map<Text, Usage> {
  var by_owner = Map<Text, Usage>()
  for row in @visits.all_by(it => it.last_write).after(cutoff) {
    edit usage = by_owner.get_or_insert(row.key().0, Usage {})
    usage.visits += 1
    usage.items += row.walk_key().1
  }

  by_owner
}

pub const database = saved_state.Database<State>.new()

pub fn State.yard(self) -> Yard {
  claim if succeeds {
    @yards.get(the_yard) is some(stored) and identical(stored, result)
  }

  @yards.get(the_yard)
    else fail error.conflict("the yard hasn't been described yet", code: "no_yard")
}

// What a resident's app listens to, so as to know when to read her guide again.
pub fn State.revision(self) -> Int {
  @catalog_revision + (@yards.read(the_yard, yard => yard.revision) else -1)
}

// The tables that a visit follows. Code that's given only these can't depend on another visit.
pub data Knowledge {
  catalog: read store.Table<Text, Description>,
  withdrawn: read store.Table<Text, Description>,
  battery_alerts: read store.Table<Text, Int>,
}

pub fn State.knowledge(self) -> Knowledge {
  Knowledge { catalog: @catalog, withdrawn: @withdrawn, battery_alerts: @battery_alerts }
}

pub fn State.findings(self, kind: Str) -> Findings? { @knowledge().findings(kind) }

// What staff know of a kind of item, even if they have since withdrawn it.
pub fn Knowledge.findings(self, kind: Str) -> Findings? {
  Findings {
    description: try (@catalog.get(kind) else @withdrawn.get(kind)),
    battery_alerts: @battery_alerts.get(kind) else 0,
  }
}

pub fn State.describe(edit self, kind: Str, description: Description) {
  if @findings(kind) is some(was) and description.has_new_battery(was.description.parts) {
    @battery_alerts.put(kind, was.battery_alerts + 1)
  }

  @withdrawn.remove(kind)
  @catalog.put(kind, description)
  @catalog_revision += 1
}

pub fn State.withdraw(edit self, kind: Str) {
  @withdrawn.put(kind, error.found(@catalog.get(kind)))
  @catalog.remove(kind)
  @catalog_revision += 1
}

// Drops a piece for whoever the change is for, and charges her its fee.
pub fn State.drop(edit self, tx: Tx, visit_id: Str, item: Int, part: Str, container: Label) {
  charge = access.drop_piece(edit self, tx, visit_id, item, part, container)
  @ledger.charge(tx, charge)
}

// Deletes a removed member's visits, bill and count of keys. The library calls it as that member.
pub fn State.remove_member(edit self, edit tx: Tx, _member_id: Str) {
  // A new table won't compile until it's here.
  State {
    yards: _,
    catalog: _,
    visits: _,
    withdrawn: _,
    battery_alerts: _,
    catalog_revision: _,
    ledger: _,
    key_counts: _,
  } = self

  tx.allow_when_full()
  _ = @visits.remove_range(:under(tx.user_id))
  @ledger.remove_bill(tx)
  @key_counts.remove(tx.user_id)
}

// Whether a kind's description has either been kept, or replaced by one that's in the catalog, and
// its alerts count any new battery.
fn State.remembers(self, before: State, kind: Str) -> Bool {
  was = before.findings(kind) else return true
  now = @findings(kind) else return false
  has_new_battery = now.description.has_new_battery(was.description.parts)
  (@catalog.has(kind) or now.description == was.description)
    and now.battery_alerts >= was.battery_alerts
    and (now.battery_alerts > was.battery_alerts or not has_new_battery)
}

inline fn State.changes_one_visit(self, before: State) -> Bool {
  not @visits.all_changes(before.visits, (_, _, _) => false)
    and @visits.all_changes(before.visits, (key, _, _) => {
      @visits.all_changes(before.visits, (other, _, _) => other == key)
    })
}

pub State is saved_state.Stored {
  keeps_members = true

  // This runs after every change, whichever route made it. If a rule is broken, nothing is saved.
  fn rules(before: State, after: State, edit tx: Tx) {
    // A new table won't compile until it's listed here.
    State {
      yards,
      catalog,
      visits,
      withdrawn,
      battery_alerts,
      catalog_revision: _,
      ledger,
      key_counts,
    } = after

    is_manager = tx.role >= access.manager_role
    tx.guard_rule(
      "only a manager describes the yard",
      is_manager or yards.all_changes(before.yards, (_, was, now) => was?.layout == now?.layout),
    )

    tx.guard_rule(
      "whoever dismisses someone is still a manager afterward",
      tx.members.new_roles().all(given => given.role == access.manager_role)
        or tx.members.get(tx.user_id)?.role == access.manager_role,
    )

    is_same_catalog = catalog.all_changes(before.catalog, (_, was, now) => was == now)
      and withdrawn.all_changes(before.withdrawn, (_, was, now) => was == now)
      and battery_alerts.all_changes(before.battery_alerts, (_, was, now) => was == now)
    tx.guard_rule("only a manager changes the catalog", is_manager or is_same_catalog)

    // A visit only catches up when it's read, so the catalog has to remember for it.
    remembers = catalog.all_changes(before.catalog, (kind, _, _) => after.remembers(before, kind))
      and withdrawn.all_changes(before.withdrawn, (kind, _, _) => after.remembers(before, kind))
      and battery_alerts.all_changes(
        before.battery_alerts,
        (kind, _, _) => after.remembers(before, kind),
      )
    kept_findings = tx.keeps_rule("what staff have found isn't forgotten", remembers)
    proved require kept_findings

    is_attendant = tx.role >= access.attendant_role
    tx.guard_rule(
      "only staff close and reopen containers",
      is_attendant or yards.all_changes(before.yards, (_, was, now) => was?.closed == now?.closed),
    )

    is_same_yard = yards.all_changes(before.yards, (_, was, now) => was == now)
    is_announced = (is_same_yard and is_same_catalog) or after.revision() > before.revision()
    kept_news = tx.keeps_rule("listeners hear of each change that staff make", is_announced)
    proved require kept_news

    only_own = visits.all_changes(before.visits, ((owner, _), _, _) => owner == tx.user_id)
      and visits.all_new_values(before.visits, row => row.owner, id => id == tx.user_id)
    kept_own = tx.keeps_rule("a resident changes only her own visits", only_own)
    proved require kept_own

    // A rule reads a visit as the member that the change is for.
    viewer = access.writer_for(tx)
    keeps_drops = visits.all_changes(before.visits, (_, was, now) => {
      drop_rules.row_keeps_drops(viewer, was, now)
    })

    kept_drops = tx.keeps_rule("what's been dropped stays dropped, at its fee", keeps_drops)
    proved require kept_drops

    allows_drops = visits.all_changes(before.visits, (_, was, now) => {
      drop_rules.row_has_allowed_drops(before, viewer, was, now)
    })

    kept_safe_drops = tx.keeps_rule("a part is only dropped where it may go", allows_drops)
    proved require kept_safe_drops

    is_renewed = visits.all_changes(before.visits, (_, was, now) => {
      was == now
        or now is none
        or (now is some(row) and viewer.stored_visit(row)?.last_write() == tx.now)
    })

    kept_renewals = tx.keeps_rule("a visit's time starts again with each write", is_renewed)
    proved require kept_renewals

    // Work in the background is done for her, but isn't asked for by her.
    may_delete = tx.caller_id == tx.user_id or tx.members.get(tx.user_id) is none
    cutoff = expiry.cutoff(tx.now)
    tx.guard_rule(
      "a visit only disappears when it expires, she deletes it, or her account is removed",
      may_delete or visits.all_old_rows(before.visits, row => {
        viewer.stored_visit(row)?.has_expired(cutoff) == true
      }),
    )

    // A change that charges her is about one visit, so that one charge can't stand for two drops.
    cents = ledger.charged_since(before.ledger, tx.user_id)
    is_charged = ledger.charges_only(before.ledger, tx.user_id)
      and visits.all_changes(
        before.visits,
        (_, was, now) => drop_rules.row_costs(viewer, was, now, cents),
      )
      and (cents == 0 or after.changes_one_visit(before))
    kept_charges = tx.keeps_rule("each drop is charged, and nothing else is", is_charged)
    proved require kept_charges

    kept_receipts = tx.keeps_rule(
      "a receipt is never lost or changed, except to void it",
      ledger.keeps_receipts(before.ledger),
    )
    proved require kept_receipts

    kept_new_receipts = tx.keeps_rule(
      "a new receipt has the next number, the time, and a taker who isn't the payer",
      ledger.has_true_receipts(before.ledger, tx),
    )
    proved require kept_new_receipts

    kept_paid = tx.keeps_rule(
      "she has paid the total of her receipts that aren't void",
      ledger.follows_receipts(before.ledger),
    )
    proved require kept_paid

    tx.guard_rule(
      "only staff take a payment, and only a manager waives or voids one",
      ledger.receipts_suit_role(before.ledger, tx.role),
    )

    tx.guard_rule(
      "a bill only disappears with its account",
      ledger.keeps_bills_of(before.ledger, tx.members),
    )

    tx.guard_rule(
      "a count of keys only changes for its own member, until it expires",
      key_counts.all_changes(before.key_counts, (member_id, was, now) => {
        member_id == tx.user_id or (now is none and was?.has_expired(tx.now) == true)
      }),
    )

    // A request may break this rule. It has a message, so that gets 409 and not 500.
    tx.guard_rule(
      "a resident has at most 100 visits",
      visits.count_under(tx.user_id) <= 100,
      message: "You have too many visits. Delete an old one.",
    )
  }
}
