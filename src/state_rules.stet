// The rules that every change to the stored data has to keep, by topic. State.rules applies them
// all. A `guard_rule` is checked as the change is saved, and a `keeps_rule` is proved as well.
part of state

fn guard_roles(edit tx: Tx) {
  tx.guard_rule(
    "whoever dismisses someone is still a manager afterward",
    tx.members.new_roles().all(given => given.role == access.manager_role)
      or tx.members.get(tx.user_id)?.role == access.manager_role,
  )
}

fn guard_yard(before: State, after: State, edit tx: Tx) {
  tx.guard_rule(
    "only a manager describes the yard",
    tx.role >= access.manager_role
      or after.yards.all_changes(before.yards, (_, was, now) => was?.layout == now?.layout),
  )

  tx.guard_rule(
    "only staff close and reopen containers",
    tx.role >= access.attendant_role
      or after.yards.all_changes(before.yards, (_, was, now) => was?.closed == now?.closed),
  )
}

fn guard_catalog(before: State, after: State, edit tx: Tx) {
  State { catalog, withdrawn, battery_alerts, .. } = after
  tx.guard_rule(
    "only a manager changes the catalog",
    tx.role >= access.manager_role or after.has_catalog_of(before),
  )

  // A visit only catches up when it's read, so the catalog has to remember for it.
  remembers = catalog.all_changes(before.catalog, (kind, _, _) => after.remembers(before, kind))
    and withdrawn.all_changes(before.withdrawn, (kind, _, _) => after.remembers(before, kind))
    and battery_alerts.all_changes(
      before.battery_alerts,
      (kind, _, _) => after.remembers(before, kind),
    )
  kept_findings = tx.keeps_rule("what staff have found isn't forgotten", remembers)
  proved require kept_findings
}

inline fn State.has_catalog_of(self, before: State) -> Bool {
  @catalog.all_changes(before.catalog, (_, was, now) => was == now)
    and @withdrawn.all_changes(before.withdrawn, (_, was, now) => was == now)
    and @battery_alerts.all_changes(before.battery_alerts, (_, was, now) => was == now)
}

// Whether a kind's description has either been kept, or replaced by one that's in the catalog, and
// its alerts count any new battery.
fn State.remembers(self, before: State, kind: Str) -> Bool {
  was = before.findings(kind) else return true
  now = @findings(kind) else return false
  has_new_battery = now.description.has_new_battery(was.description.parts)
  (@catalog.has(kind) or now.description == was.description)
    and now.battery_alerts >= was.battery_alerts
    and (now.battery_alerts > was.battery_alerts or not has_new_battery)
}

inline fn State.announces_changes_since(self, before: State) -> Bool {
  is_same_yard = @yards.all_changes(before.yards, (_, was, now) => was == now)
  (is_same_yard and @has_catalog_of(before)) or @revision() > before.revision()
}

fn guard_visits(before: State, after: State, viewer: Viewer, edit tx: Tx) {
  visits = after.visits
  only_own = visits.all_changes(before.visits, ((owner, _), _, _) => owner == tx.user_id)
    and visits.all_new_values(before.visits, row => row.owner, id => id == tx.user_id)
  kept_own = tx.keeps_rule("a resident changes only her own visits", only_own)
  proved require kept_own

  is_renewed = visits.all_changes(before.visits, (_, was, now) => {
    was == now
      or now is none
      or (now is some(row) and viewer.stored_visit(row)?.last_write() == tx.now)
  })

  kept_renewals = tx.keeps_rule("a visit's time starts again with each write", is_renewed)
  proved require kept_renewals

  // Work in the background is done for her, but isn't asked for by her.
  may_delete = tx.caller_id == tx.user_id or tx.members.get(tx.user_id) is none
  cutoff = expiry.cutoff(tx.now)
  tx.guard_rule(
    "a visit only disappears when it expires, she deletes it, or her account is removed",
    may_delete or visits.all_old_rows(before.visits, row => {
      viewer.stored_visit(row)?.has_expired(cutoff) == true
    }),
  )
}

fn guard_drops(before: State, after: State, viewer: Viewer, edit tx: Tx) {
  keeps_drops = after.visits.all_changes(before.visits, (_, was, now) => {
    drop_rules.row_keeps_drops(viewer, was, now)
  })

  kept_drops = tx.keeps_rule("what's been dropped stays dropped, at its fee", keeps_drops)
  proved require kept_drops

  allows_drops = after.visits.all_changes(before.visits, (_, was, now) => {
    drop_rules.row_has_allowed_drops(before, viewer, was, now)
  })

  kept_safe_drops = tx.keeps_rule("a part is only dropped where it may go", allows_drops)
  proved require kept_safe_drops
}

fn guard_bills(before: State, after: State, viewer: Viewer, edit tx: Tx) {
  State { visits, ledger, .. } = after

  // A change that charges her is about one visit, so that one charge can't stand for two drops.
  cents = ledger.charged_since(before.ledger, tx.user_id)
  is_charged = ledger.charges_only(before.ledger, tx.user_id)
    and visits.all_changes(
      before.visits,
      (_, was, now) => drop_rules.row_costs(viewer, was, now, cents),
    )
    and (cents == 0 or after.changes_one_visit(before))
  kept_charges = tx.keeps_rule("each drop is charged, and nothing else is", is_charged)
  proved require kept_charges

  tx.guard_rule(
    "a bill only disappears with its account",
    ledger.keeps_bills_of(before.ledger, tx.members),
  )
}

inline fn State.changes_one_visit(self, before: State) -> Bool {
  not @visits.all_changes(before.visits, (_, _, _) => false)
    and @visits.all_changes(before.visits, (key, _, _) => {
      @visits.all_changes(before.visits, (other, _, _) => other == key)
    })
}

fn guard_receipts(before: Ledger, after: Ledger, edit tx: Tx) {
  kept_receipts = tx.keeps_rule(
    "a receipt is never lost or changed, except to void it",
    after.keeps_receipts(before),
  )
  proved require kept_receipts

  kept_new_receipts = tx.keeps_rule(
    "a new receipt has the next number, the time, and a taker who isn't the payer",
    after.has_true_receipts(before, tx),
  )
  proved require kept_new_receipts

  kept_paid = tx.keeps_rule(
    "she has paid the total of her receipts that aren't void",
    after.follows_receipts(before),
  )
  proved require kept_paid

  tx.guard_rule(
    "only staff take a payment, and only a manager waives or voids one",
    after.receipts_suit_role(before, tx.role),
  )
}

fn guard_key_counts(before: State, after: State, edit tx: Tx) {
  tx.guard_rule(
    "a count of keys only changes for its own member, until it expires",
    after.key_counts.all_changes(before.key_counts, (member_id, was, now) => {
      member_id == tx.user_id or (now is none and was?.has_expired(tx.now) == true)
    }),
  )
}

// A request may break this rule. It has a message, so that gets 409 and not 500.
fn guard_number_of_visits(after: State, edit tx: Tx) {
  tx.guard_rule(
    "a resident has at most 100 visits",
    after.visits.count_under(tx.user_id) <= 100,
    message: "You have too many visits. Delete an old one.",
  )
}
