// Keeps memory back for the loads that are already listed. The store refuses every write that adds
// data once 75% of the memory limit is in use, and that mustn't happen to someone in the yard.
import error
import runtime
import ./ledger
import ./state { database, State }
import ./visit { Visit }

// What's in use and what's kept back may come to this much of the limit. The rest is for sessions,
// the staff's changes, and the requests that are on their way when a threshold is reached.
const percent_for_new = 60
const percent_for_keys = 70

// The most that these take in memory, with the longest labels and names.
const tools_bytes = 2_500
const answer_bytes = 300
const drop_bytes = 700
const balance_bytes = 200
const charge_bytes = 700  // apart from the name of its piece

// How much the visit and her bill may yet grow, as she answers for its load, takes it apart and
// drops it. Each part may be dropped by itself, and staff may give any container a fee.
pub fn needed_by(visit: Visit) -> Size {
  if visit.stage is not :unloading { return 0 }
  var bytes = tools_bytes + balance_bytes, charges = 0
  for _, item in visit.items {
    for part in item.parts {
      if part.drop is none {
        bytes += drop_bytes + answer_bytes * part.described.questions.size

        // A long row may take twice its size.
        bytes += 2 * (item.name.size + part.described.name.size)
        charges += 1
      }
    }
  }

  bytes + charge_bytes * min(charges, ledger.max_stored_charges)
}

// A change can't ask the runtime, so this is read just before it.
pub data Memory { limit: Int?, in_use: Int }

pub fn memory() -> Memory {
  Memory { limit: runtime.read(:memory_limit), in_use: runtime.read(:memory_long_lived) else 0 }
}

fn Memory.is_past(self, percent: Int, state: State) -> Bool {
  @limit is some(limit) and @in_use + state.room_kept_back() > limit / 100 * percent
}

// Fails with 507 unless there's room for a new account, visit or item.
pub fn Memory.check_room_for_new(self, state: State) {
  if @is_past(percent_for_new, state) {
    refusal = error.new(507, "the room that's left is kept for listed loads", code: "memory")
    fail error.with_client_message(refusal, "there's no room for anything new")
  }
}

// Anyone can store idempotency keys without end, so those have to give way before the loads do.
pub fn has_room_for_keys() -> Bool { not memory().is_past(percent_for_keys, database.state()) }
