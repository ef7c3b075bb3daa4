// Every write to a visit is made here, so that the idempotency key that it stores is counted. Keys
// take room even once the visit has gone, so a manager needs to see whose they are.
import server/http { Request, Response }
import server/jobs
import server/members { Members }
import server/rules
import server/saved_state { Edit, Tx }
import server/store
import ./access { Manager, Resident }
import ./room
import ./state { database, State }

// It's as long as the store keeps a key.
const lifetime = 24h

// The keys that one member's writes have stored, since she last went a whole day without one.
pub data KeyCount { keys: Int, last_stored_at: Moment }

fn KeyCount.expires_at(self) -> Moment { @last_stored_at + lifetime }

pub fn KeyCount.has_expired(self, now: Moment) -> Bool { @expires_at() <= now }

pub data KeyCountIndexes { expiry: store.Due }

pub KeyCountIndexes is store.Indexes<Text, KeyCount> {
  fn add_keys(edit self, _member_id: Text, count: KeyCount) { @expiry.add(count.expires_at()) }
}

pub fn add_sweeper(edit router: http.Router<Text>) {
  router.background(
    () => jobs.when_due(
      database,
      state => state.key_counts.times(it => it.expiry),
      (state, _, member_id) => state.key_counts.remove(member_id),
    )
  )
}

// For a write that adds nothing new, and so has to go on when there's no room for its key.
pub inline fn write(
  request: Request,
  resident: Resident,
  change: Edit<State, Response>,
) -> Response {
  write_counted(request, resident, room.has_room_for_keys(), change)
}

// For a write that adds a visit or an item. When room is short it's refused, key and all. Room is
// checked after the change, so that what it adds counts, and so that its own refusals come first.
pub inline fn write_new(
  request: Request,
  resident: Resident,
  change: Edit<State, Response>,
) -> Response {
  memory = room.memory()
  write_counted(request, resident, keeps_key: true, (state, tx) => {
    response = change(edit state, edit tx)
    memory.check_room_for_new(state)
    response
  })
}

// The store doesn't run the change for a repeat, and saves none of it for a refusal.
inline fn write_counted(
  request: Request,
  resident: Resident,
  keeps_key: Bool,
  change: Edit<State, Response>,
) -> Response {
  caller = rules.caller(resident)
  author = if keeps_key { caller } else { caller.ignore_idempotency_key() }
  database.write(request, author, (state, tx) => {
    response = change(edit state, edit tx)
    if keeps_key and request.header("idempotency-key") is not none { count_key(edit state, tx) }
    response
  })
}

fn count_key(edit state: State, tx: Tx) {
  earlier = match state.key_counts.get(tx.user_id) {
    some(count) if not count.has_expired(tx.now) => count.keys
    else => 0
  }

  state.key_counts.put(tx.user_id, KeyCount { keys: earlier + 1, last_stored_at: tx.now })
}

pub data KeyHolder { name: Text, keys: Int }

// Those with the most come first, and ties go by name.
pub fn holders(_: Manager, state: State, everyone: Members, now: Moment) -> List<KeyHolder> {
  var found = List<KeyHolder>()
  for row in state.key_counts.all() {
    // A count outlasts its day, or a removed member, for a moment.
    count = row.value()
    if count.has_expired(now) { continue }
    member = everyone.get(row.key()) else continue
    found.push(KeyHolder { name: member.name, keys: count.keys })
  }

  found.sort_by(each => (-each.keys, each.name[..]))
  found
}
