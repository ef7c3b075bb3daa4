// A visit expires some time after its last write.
import tasks
import server/scenarios { day, move_clock, start, stored_rows, wait }
import ../main { with_server }
import ./clients { column, log_in, restart_after_power_loss, sign_up }
import ./staff { hire, open_yard, pay }
import ./trips { drop_toys, start_trip }

test "a visit expires after its last write, and reading it doesn't count" with scenarios {
  with_server(() => {
    start(["KEEP_VISITS_SECONDS=4"])
    (_, ann) = (open_yard(), sign_up("ann"))
    (first, second) = (start_trip(ann, [], []), start_trip(ann, [], []))
    wait(3s)
    expect first.guide().status() == 200 and first.arrive("moon").status() == 404
    expect second.set_tools().status() == 204

    // Moving the clock leaves no time for the visit to be removed.
    if each(true, false) { wait(2s) } else { move_clock(2s) }
    expect first.guide().status() == 404 and first.set_tools().status() == 404
    expect first.confirm(1).status() == 404 and ann.delete(first.path).status() == 404
    expect column(ann.get("/visits"), "visits", "id").map(id => "/visits/{id}") == [second.path]
  })
}

test "a write that changes nothing keeps a visit from expiring, but a repeat doesn't"
    with scenarios {
  with_server(() => {
    start(["KEEP_VISITS_SECONDS=4"])
    (_, ann) = (open_yard(), sign_up("ann"))
    (first, second) = (start_trip(ann, [], []), start_trip(ann, [], []))
    for (second_key, pause) in [("b", 3s), ("c", 2s)] {
      for trip in [first.under_key("a"), second.under_key(second_key)] {
        expect trip.resident.put("{trip.path}/tools", `{"tools":[]}`).status() == 204
      }

      wait(pause)
    }

    expect first.guide().status() == 404 and second.guide().status() == 200
  })
}

test "a payment doesn't keep a visit from expiring" with scenarios {
  with_server(() => {
    start(["KEEP_VISITS_SECONDS=4"])
    (_, al) = (open_yard(), hire("al"))
    trip = drop_toys(sign_up("ann"), 1)
    wait(3s)
    expect pay(al, "ann", 100, "cash").status() == 201 and trip.guide().status() == 200
    wait(2s)
    expect trip.guide().status() == 404
  })
}

test "a visit is kept for 30 days, finished or not, and is then removed without her"
    with scenarios {
  with_server(() => {
    _ = open_yard()
    (open, finished) = (start_trip(sign_up("ann"), [], ["toy"]), start_trip(sign_up("bo"), [], []))
    expect finished.finish().status() == 204
    move_clock(day * 30 - 1m)
    wait(10s)
    expect open.guide().status() == 200 and finished.guide().status() == 200

    restart_after_power_loss()
    wait(1m)
    expect stored_rows("visits").is_empty()
    expect log_in("ann").get(open.path).status() == 404
  })
}

test "a new time applies to the visits that are already saved" with scenarios {
  with_server(() => {
    _ = open_yard()
    trip = start_trip(sign_up("ann"), [], [])
    wait(1m)
    start(["KEEP_VISITS_SECONDS={Int.max_value()}"])
    wait(5s)
    expect trip.guide().status() == 200
    start(["KEEP_VISITS_SECONDS=60"])
    expect trip.guide().status() == 404
  })
}

test "an expired visit doesn't count towards her 100" with scenarios {
  with_server(() => {
    (_, ann) = (open_yard(), sign_up("ann"))
    start(["KEEP_VISITS_SECONDS=3600"])
    trips = List.filled_by(100, _ => start_trip(ann, [], []))
    move_clock(30m)
    expect trips[0].set_tools().status() == 204
    expect ann.post("/visits", `{"tools":[]}`).status() == 409

    move_clock(31m)
    expect ann.post("/visits", `{"tools":[]}`).status() == 201
    expect ann.get("/visits").int_at("visits.size") == 2 and trips[0].guide().status() == 200
  })
}

test "a write that races with the removal of expired visits is either refused or kept"
    with scenarios {
  delay = each(3_990ms, 4s)
  with_server(() => {
    (_, ann) = (open_yard(), sign_up("ann"))
    start(["KEEP_VISITS_SECONDS=4"])
    trips = List.filled_by(3, _ => start_trip(ann, [], []))
    wait(delay)
    written = simulate(only: [], () => tasks.map_index(2, at => trips[at].set_tools().status()))
    wait(2_500ms)
    for at, status in written {
      expect (status, trips[at].guide().status()) is (204, 200) | (404, 404)
    }

    expect stored_rows("visits").size == written.count(status => status == 204)
  })
}
