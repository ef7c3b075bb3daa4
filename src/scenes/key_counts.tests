// A manager sees whose writes have stored the most idempotency keys.
import json
import runtime
import tasks
import server/scenarios { becomes_true, day, move_clock, stored_rows, TestClient, wait }
import ../main { with_server }
import ./clients {
  column, expect_lasting, log_in, restart_after_power_loss, rows, sign_up, under_key,
}
import ./staff { hire, open_yard, pay_under_key }
import ./trips { start_trip, Trip }

fn key_holders(manager: TestClient) -> List<Text> {
  rows(manager.get("/accounts"), "key_holders", ["name", "keys"])
}

test "a manager sees who has stored keys, even once her visit has gone" with scenarios {
  with_server(() => {
    (manager, otto, ann) = (open_yard(), hire("otto"), sign_up("ann"))
    trip = Trip { ..start_trip(under_key(ann, "a"), [], []), resident: ann }
    for _ in 0..2 { expect trip.under_key("b").set_tools().status() == 204 }
    expect trip.under_key("c").add("piano").status() == 404
    expect trip.under_key("d").resident.delete(trip.path).status() == 204
    _ = start_trip(sign_up("bo"), [], [])
    expect_lasting(() => {
      reply = manager.get("/accounts")
      expect reply.json_at("key_holders") == `[{"name":"ann","keys":3}]`
      expect column(reply, "accounts", "name") == ["bo"]
    })

    expect otto.get("/accounts").status() == 403
    expect manager.delete("/accounts/ann").status() == 204 and key_holders(manager).is_empty()
    _ = sign_up("ann")
    expect key_holders(manager).is_empty()
    expect becomes_true(10s, () => stored_rows("key_counts").is_empty())
  })
}

test "each write to a visit counts the key that it stores, and its repeat doesn't" with scenarios {
  with_server(() => {
    (manager, ann) = (open_yard(), sign_up("ann"))
    trip = start_trip(ann, [], [])
    for step in 1..=12 {
      keyed = trip.under_key("key-{step}")
      for _ in 0..2 {
        reply = match step {
          1 => keyed.resident.post("/visits", `{"tools":[]}`)
          2 => keyed.set_tools()
          3 => keyed.add("toy", 3)
          4 => keyed.split(1, 1)
          5 => keyed.resident.delete("{trip.path}/items/2")
          6 => keyed.answer(1, "battery", "present", "yes")
          7 => keyed.report(1, "battery", "stuck")
          8 => keyed.arrive("south")
          9 => keyed.confirm(1)
          10 => keyed.drop(1, "body", "electricals")
          11 => keyed.finish()
          else => keyed.resident.delete(trip.path)
        }

        expect reply.status() is 201 | 204 and key_holders(manager) == [`"ann"` + " {step}"]
      }
    }

    expect stored_rows("kit_keys_used").size == 12
    expect pay_under_key(manager, 1).status() == 201 and key_holders(manager) == [`"ann" 12`]
  })
}

test "a count goes when its last key is a day old, and then starts again" with scenarios {
  with_server(() => {
    manager = open_yard()
    trip = start_trip(sign_up("ann"), [], [])
    for key in ["a", "b"] {
      expect trip.under_key(key).set_tools().status() == 204
      move_clock(day - 1m)
    }

    expect trip.under_key("b").set_tools().status() == 204 and key_holders(manager) == [`"ann" 2`]

    // Moving the clock leaves no time for the count to be removed.
    if each(true, false) {
      wait(2m)
      expect stored_rows("key_counts").is_empty()
    } else {
      move_clock(1m)
    }

    expect key_holders(manager).is_empty()
    expect trip.under_key("b").set_tools().status() == 204 and key_holders(manager) == [`"ann" 1`]
  })
}

test "only the 100 with the most keys are listed, and ties go by name" with scenarios {
  with_server(() => {
    _ = open_yard()
    for number in reverse 100..201 { _ = start_trip(under_key(sign_up("r{number}"), "a"), [], []) }

    trip = start_trip(sign_up("zoe"), [], [])
    for key in ["a", "b"] { expect trip.under_key(key).set_tools().status() == 204 }
    names = column(log_in("max").get("/accounts"), "key_holders", "name")
    expect names[0] == "zoe" and names[1..] == List.filled_by(99, at => "r{100 + at}")
  })
}

test "whatever fails, keys that race and are retried are each counted once" with scenarios {
  with_server(() => {
    manager = open_yard()
    trip = start_trip(sign_up("ann"), [], [])
    _ = simulate(() => tasks.map(["a", "a", "b"], key => trip.under_key(key).set_tools()))
    for key in ["a", "b"] { expect trip.under_key(key).set_tools().status() == 204 }
    expect key_holders(manager) == [`"ann" 2`]
  })
}

type KeyUse = fresh | repeated | refused | left_out | ignored
type KeyAction = write(Bool, KeyUse) | pass_9_hours | replace_bo | crash  // True is for Bo.
type KeyActions = List<KeyAction> where it.size <= 16

// A resident, and the hour at which each of her counted keys was stored.
data KeyHolder { name: Text, trip: Trip, hours: List<Int> = [] }

fn KeyHolder.new(name: Str) -> KeyHolder {
  KeyHolder { name, trip: start_trip(sign_up(name), [], []) }
}

fn KeyHolder.write(edit self, use: KeyUse, key: Str, hour: Int) {
  keyed = @trip.under_key(key)
  runtime.simulate_memory_shortage(use is :ignored)
  match use {
    :fresh | :ignored => expect keyed.confirm(1).status() == 204
    :repeated => for _ in 0..2 { expect keyed.confirm(1).status() == 204 }
    :refused => expect keyed.confirm(2).status() == 409
    :left_out => expect @trip.confirm(1).status() == 204
  }

  runtime.simulate_memory_shortage(false)
  if use is :fresh | :repeated { @hours.push(hour) }
}

test "the key holders agree with a plain list of the keys that were stored" (actions: KeyActions)
    with scenarios {
  set_time_limit(5m)
  with_server(() => {
    manager = open_yard()
    var holders: List<KeyHolder> = [KeyHolder("ann"), KeyHolder("bo")], hour = 0
    for at, action in actions {
      match action {
        :write(is_bo, use) => holders[if is_bo { 1 } else { 0 }].write(use, "key-{at}", hour)
        :pass_9_hours => {
          move_clock(9h)
          hour += 9
        }
        :replace_bo => {
          expect manager.delete("/accounts/bo").status() == 204
          holders[1] = KeyHolder("bo")
        }
        :crash => restart_after_power_loss()
      }

      for edit holder in holders {
        if holder.hours.all(stored => hour - stored >= 24) { holder.hours.clear() }
      }

      listed = holders.filter(each => not each.hours.is_empty()).sorted_by(each => -each.hours.size)
      expect key_holders(manager) == listed.map(each => "{json.quote(each.name)} {each.hours.size}")
    }
  })
}
