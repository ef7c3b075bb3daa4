// Proves that asking for a visit tells nobody anything about someone else's. Nothing calls this.
import error
import server/private_rows { Private }
import ./access { Viewer }
import ./state { State }
import ./visit { Visit }

type Outcome = found(Visit) | refused(error.Error)

// The guide, and each write to a visit, start from this.
fn look_up(state: State, viewer: Viewer, id: Str, cutoff: Moment) -> Outcome {
  :found(access.visit(state, viewer, id, cutoff) catch refusal { return :refused(refusal) })
}

// Starting, changing or deleting another resident's visit makes no difference, even to a refusal.
pub fn others_visits_are_hidden(
  edit state: State,
  viewer: Viewer,
  asked_id: Str,
  cutoff: Moment,
  other_key: (Text, Text),
  other_visit: Private<Visit>?,
) -> ProofOnly<Bool> fails nothing {
  claim result

  if other_key.0 == viewer.owner() { return proof_only(true) }
  before = look_up(state, viewer, asked_id, cutoff)
  match other_visit {
    some(row) => state.visits.put(other_key, row)
    none => state.visits.remove(other_key)
  }

  after = look_up(state, viewer, asked_id, cutoff)
  proof_only(identical(before, after))
}
