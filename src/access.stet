// Who may do what. Handlers don't test the caller themselves.
import error
import server/http
import server/members { Member, Members, Permission }
import server/private_rows { Private, Reader }
import server/saved_state { Tx }
import server/verbs
import ./catalog_terms
import ./drop_rules
import ./expiry
import ./ledger { Charge, Method }
import ./names { Label }
import ./state { State }
import ./visit { Visit }
import ./yard { Yard }

// A role may do all that a lower one may.
pub const attendant_role = 1
pub const manager_role = 2

pub table Role | rank: Int {
  resident     | 0
  attendant    | attendant_role
  manager      | manager_role
}

pub fn Role.of_rank(rank: Int) -> Role {
  Role.all.first_where(role => role.rank == rank) else panic("a member has one of the roles")
}

// Anyone who has an account.
pub type Resident = http.SignedIn<Text>

// Closes and reopens containers, and collects the fees.
pub type Attendant = verbs.HasRole<Text, attendant_role>

// Describes the yard and the catalog, and appoints staff.
pub type Manager = http.Staff<Text>

// The store checks in the same change that the caller is still a manager. So whoever is dismissed,
// the caller is left, even if two managers dismiss each other at once.
pub fn permission_to_appoint(manager: Manager, member: Member) -> Permission {
  if member.id == manager.id {
    fail error.forbidden("you can't change your own role", code: "outranked")
  }

  members.allowed_by_app()
}

pub fn permission_to_remove(manager: Manager, member: Member) -> Permission {
  if member.role != Role.resident.rank {
    fail error.conflict("only a resident's account can be removed", code: "is_staff")
  }

  members.as_staff(manager)
}

// Anyone may join under a name with an @, which `by_name` takes for an unconfirmed address and
// doesn't find. Here it's only a name, and it's for a manager to make sure whose it is.
pub fn member_named(everyone: Members, name: Str) -> Member {
  error.found(everyone.any_by_name(name))
}

// Who is asking. The field is private, so that handlers can't read a row themselves.
pub check Viewer { reader: Reader }

pub fn viewer_for(caller: Resident) -> Viewer {
  claim result.reader.owner == caller.id

  Viewer { reader: private_rows.read_as(caller.id) }
}

// Who a change is for, which a handler can't set.
pub fn writer_for(tx: Tx) -> Viewer {
  claim result.reader.owner == tx.user_id

  Viewer { reader: private_rows.read_as(tx.user_id) }
}

pub fn Viewer.owner(self) -> Str { @reader.owner }

// A member whose bill the caller may see. Unlike a Viewer, it doesn't open her visits.
pub check Payer { pub readonly id: Text }

pub fn Viewer.as_payer(self) -> Payer { Payer { id: @reader.owner } }

pub fn payer_for_staff(_: Attendant, member: Member) -> Payer { Payer { id: member.id } }

// The member whose payment the caller may take. A caller who may not learns nothing of the name.
pub fn payer_to_collect_from(attendant: Attendant, tx: Tx, name: Str, method: Method) -> Payer {
  if method is :waived and tx.role < manager_role {
    fail error.forbidden("only a manager can waive a fee")
  }

  payer = payer_for_staff(attendant, member_named(tx.members, name))
  if payer.id == tx.user_id {
    fail error.forbidden("you can't record a payment on your own bill")
  }

  payer
}

// The key of one of the viewer's visits.
pub fn Viewer.key(self, id: Str) -> (Text, Text) { (@reader.owner, id) }

// The visit exactly as it's stored, or none if it's someone else's.
pub fn Viewer.stored_visit(self, stored: Private<Visit>) -> read Visit? { stored.read(@reader) }

// Someone else's visit gets 404, as if it didn't exist. So does one that has expired, even if it
// hasn't been removed yet.
fn saved_visit(state: State, viewer: Viewer, id: Str, cutoff: Moment) -> Visit {
  stored = error.found(state.visits.get(viewer.key(id)))
  found = error.found(stored.read(viewer.reader))
  error.found(if found.has_expired(cutoff) { none } else { found })
}

// Both the guide and the check of a drop get their visit here, so both see the catalog's latest
// corrections.
pub fn visit(state: State, viewer: Viewer, id: Str, cutoff: Moment) -> Visit {
  claim if succeeds { catalog_terms.follows_catalog(state, result) }
  claim if succeeds { result.last_write() > cutoff }

  var found = saved_visit(state, viewer, id, cutoff)
  found.revise(state.knowledge())
  found
}

// Describes each of the viewer's visits that hasn't expired, oldest first.
pub fn visits<T: Owned>(
  state: State,
  viewer: Viewer,
  cutoff: Moment,
  describe: fn(Str, Visit) -> T,
) -> List<T> {
  var described = List<T>()
  for row in state.visits.all().under(viewer.reader.owner) {
    stored = row.value()
    visit = stored.read(viewer.reader) else panic("a visit is stored under its owner")
    if not visit.has_expired(cutoff) { described.push(describe(row.key().1, visit)) }
  }

  described
}

// Removes the expired visits of whoever the change is for.
pub fn remove_expired_visits(edit state: State, tx: Tx) {
  claim every key: (Text, Text) {
    identical(state.visits.row(key), (old state).visits.row(key))
      or (state.visits.row(key) is none and key.0 == tx.user_id)
  }

  (viewer, cutoff) = (writer_for(tx), expiry.cutoff(tx.now))
  for key in state.visits.keys_in(:under(tx.user_id)) {
    has_expired =
      state.visits.read(key, row => viewer.stored_visit(row)?.has_expired(cutoff) == true)
    if has_expired == true { state.visits.remove(key) }
  }
}

// What State.rules needs of a write to her visit, for which she's to be charged `cents`.
spec fn is_good_write(before: State, after: State, tx: Tx, id: Str, cents: Int) -> Bool {
  was = before.visits.row((tx.user_id, id))
  now = after.visits.row((tx.user_id, id))
  drop_rules.row_keeps_drops(writer_for(tx), was, now)
    and drop_rules.row_has_allowed_drops(before, writer_for(tx), was, now)
    and drop_rules.row_costs(writer_for(tx), was, now, cents)
    and now is some(row)
    and writer_for(tx).stored_visit(row)?.last_write() == tx.now
}

// For any change but a drop, which has to be charged.
pub fn edit_visit<T: Owned>(
  edit state: State,
  tx: Tx,
  id: Str,
  change: fn(edit Visit, Yard) -> T fails error.Error,
) -> T {
  claim state.visits.differs_only_at((old state).visits, (tx.user_id, id))
  claim if succeeds { is_good_write(old state, state, tx, id, 0) }

  write_visit(edit state, tx, id, change)
}

// Returns what she's to be charged.
pub fn drop_piece(
  edit state: State,
  tx: Tx,
  id: Str,
  item: Int,
  part: Str,
  container: Label,
) -> Charge {
  claim state.visits.differs_only_at((old state).visits, (tx.user_id, id))
  claim if succeeds { is_good_write(old state, state, tx, id, result.cents) }

  write_visit(edit state, tx, id, (edited, yard) => {
    edited.drop(item, part, container, yard)
    edited.charge_for(item, part, tx.now)
  })
}

// `change` gets the yard as it is in this change, so a container can't close between the check of a
// drop and its saving.
inline fn write_visit<T: Owned>(
  edit state: State,
  tx: Tx,
  id: Str,
  change: fn(edit Visit, Yard) -> T fails error.Error,
) -> T {
  (viewer, cutoff) = (writer_for(tx), expiry.cutoff(tx.now))
  var edited = visit(state, viewer, id, cutoff)
  spec revised = edited
  yard = state.yard()
  outcome = change(edit edited, yard)
  spec saved = saved_visit(state, viewer, id, cutoff)
  proof drop_rules.revision_is_free(saved, revised, edited)
  edited.mark_written(tx.now)
  proof drop_rules.write_keeps_rules(state, yard, saved, revised, edited)
  state.visits.put(viewer.key(id), Private(tx.user_id, edited))
  outcome
}
