// A visit expires some time after its last write. Every request checks that for itself, and a
// background task frees the room.
import settings
import system
import tasks
import server/http
import server/rules
import server/saved_state { Operator }
import ./access
import ./state { database }

pub data Retention { time: Duration }

pub const usual_retention = Retention { time: 24h * 30 }

pub fn retention_from_env() -> Retention {
  // The library would take this for no setting, and visits could then go sooner than was meant.
  if Env.get("KEEP_VISITS_SECONDS") is some(value) and value.is_blank() {
    fail settings.invalid("KEEP_VISITS_SECONDS", "it's empty")
  }

  seconds = settings.int("KEEP_VISITS_SECONDS", min: 1) else return usual_retention
  Retention { time: Duration.from_seconds(seconds) }
}

// A visit has expired by `now` if it hasn't been written to since this.
pub fn cutoff(now: Moment) -> Moment { now - settings.Given<Retention>.get().time }

// `jobs.when_due` would need each row to hold its deadline, which a new setting wouldn't move.
pub fn add_sweeper(edit router: http.Router<Text>) {
  database.background(edit router, operator => {
    while tasks.sleep(2s) is :woke { sweep(operator) }
  })
}

// Finding the visits holds up other requests, so any more than this wait for the next sweep.
const batch_size = 10_000

fn sweep(operator: Operator) {
  expired = database.state().visits
    .all_by(it => it.last_write)
    .through(cutoff(Clock.now()))
    .limit(batch_size)
    .keys()
  for owner in Set.of(expired.map(key => key.0)) {
    database.change(rules.no_caller(), (state, tx) => {
      tx.act_for(operator, owner)
      tx.allow_when_full()
      access.remove_expired_visits(edit state, tx)
    })
  }
}
