// Roles, the manager's list of accounts, and removing an account.
import json
import runtime
import tasks
import server/scenarios { anonymous, becomes_true, day, move_clock, start, stored_rows, wait }
import ../main { with_server }
import ../samples
import ./clients { column, is_conflict, log_in, sign_up }
import ./staff { appoint, close, describe_samples, hire, open_yard, reopen }
import ./trips { start_trip }

test "an attendant only closes containers, and only until they're dismissed" with scenarios {
  with_server(() => {
    (_, otto) = (open_yard(), hire("otto"))
    expect otto.put("/yard", samples.layout_json).status() == 403
    expect otto.put("/roles", `{"name":"otto","role":"manager"}`).status() == 403
    expect appoint("nobody", "attendant").status() == 404
    expect appoint("otto", "resident").status() == 204
    expect close(otto, "metal").status() == 403
  })
}

test "someone who joined under an email address can be appointed and dismissed" with scenarios {
  with_server(() => {
    (_, tom) = (open_yard(), sign_up("tom@yard.org"))
    expect appoint("tom@yard.org", "attendant").status() == 204
    expect close(tom, "metal").status() == 204
    expect appoint("tom@yard.org", "resident").status() == 204
    expect reopen(tom, "metal").status() == 403
    expect appoint("nobody@yard.org", "attendant").status() == 404
  })
}

test "a manager can appoint and dismiss another, but can't change his own role" with scenarios {
  with_server(() => {
    mo = sign_up("mo")
    expect appoint("mo", "manager").status() == 204
    describe_samples(mo)
    expect is_conflict(log_in("max").delete("/accounts/mo"), "is_staff")
    expect appoint("mo", "resident").status() == 204
    expect mo.put("/yard", samples.layout_json).status() == 403

    refused = appoint(each("max", "MAX"), each("resident", "attendant", "manager"))
    expect refused.status() == 403 and refused.text_at("error") == "outranked"
  })
}

test "of two managers who dismiss each other at once, exactly one succeeds" with scenarios {
  with_server(() => {
    managers = [log_in("max"), sign_up("mo")]
    expect appoint("mo", "manager").status() == 204
    statuses = simulate(only: [], () => tasks.map_index(2, at => {
      body = json.object().put("name", ["mo", "max"][at]).put("role", "resident").finish()
      managers[at].put("/roles", body).status()
    }))

    expect statuses.sorted() == [204, 403]
    expect managers.map(manager => manager.put("/yard", samples.layout_json).status()) == statuses
  })
}

test "a manager sees who has listed the most items, whatever their quantities" with scenarios {
  with_server(() => {
    start(["KEEP_VISITS_SECONDS=3600"])
    (manager, otto) = (open_yard(), hire("otto"))
    expect manager.get("/accounts").body == `{"accounts":[],"key_holders":[]}`
    (cy, bo, ann) = (sign_up("cy"), sign_up("bo"), sign_up("ann"))
    for resident in [cy, sign_up("di")] { _ = start_trip(resident, [], ["toy", "toy", "toy"]) }
    move_clock(30m)
    for kinds in [["toy"], ["lamp"]] { _ = start_trip(cy, [], kinds) }
    expect start_trip(bo, [], []).add("toy", 1_000).status() == 201
    expect start_trip(ann, [], ["toy"]).finish().status() == 204
    _ = start_trip(otto, [], [])

    // The first two visits expire.
    move_clock(31m)
    expect manager.get("/accounts").json_at("accounts")
      == `[{"name":"cy","role":"resident","visits":2,"items":2},`
        + `{"name":"ann","role":"resident","visits":1,"items":1},`
        + `{"name":"bo","role":"resident","visits":1,"items":1},`
        + `{"name":"otto","role":"attendant","visits":1,"items":0}]`
    expect otto.get("/accounts").status() == 403 and ann.get("/accounts").status() == 403
    expect anonymous().get("/accounts").status() == 401
  })
}

test "only the 100 largest accounts are listed" with scenarios {
  with_server(() => {
    _ = open_yard()
    for number in 100..200 { _ = start_trip(sign_up("r{number}"), [], []) }
    _ = start_trip(sign_up("zoe"), [], ["toy"])
    names = column(log_in("max").get("/accounts"), "accounts", "name")
    expect names.size == 100 and names[0] == "zoe" and names[99] == "r198"
  })
}

test "a manager removes a resident with her visits and sessions, even with no room left"
    with scenarios {
  is_full = each(false, true)
  with_server(() => {
    (manager, otto) = (open_yard(), hire("otto"))
    (hers, his) = (start_trip(sign_up("ann"), [], ["toy"]), start_trip(sign_up("bo"), [], ["toy"]))
    other_session = log_in("ann")
    expect otto.delete("/accounts/ann").status() == 403
    expect his.resident.delete("/accounts/ann").status() == 403
    expect manager.delete("/accounts/nobody").status() == 404
    for name in ["otto", "max"] {
      expect is_conflict(manager.delete("/accounts/{name}"), "is_staff")
    }

    runtime.simulate_memory_shortage(is_full)
    expect manager.delete("/accounts/ann").status() == 204
    expect hers.guide().status() == 401 and other_session.get("/visits").status() == 401
    expect column(manager.get("/accounts"), "accounts", "name") == ["bo"]
    expect becomes_true(10s, () => stored_rows("visits").size == 1) and his.guide().status() == 200
  })
}

test "a resident who writes while she's being removed leaves no visit behind" with scenarios {
  with_server(() => {
    manager = open_yard()
    trip = start_trip(sign_up("ann"), [], [])
    replies = simulate(only: [], () => tasks.map_index(3, caller => match caller {
      0 => manager.delete("/accounts/ann")
      1 => trip.add("toy")
      else => trip.resident.post("/visits", `{"tools":[]}`)
    }))

    expect replies[0].status() == 204 and replies[1..].all(reply => reply.status() is 201 | 401)
    expect sign_up("ann").get("/visits").int_at("visits.size") == 0
    expect becomes_true(10s, () => stored_rows("visits").is_empty())
  })
}

test "an old session needs the password to delete the account" with scenarios {
  with_server(() => {
    ann = sign_up("ann")
    wait(day)
    expect ann.delete("/me").status() == 403
    expect ann.call("DELETE", "/me", `{"password":"ann password"}`).status() == 204
  })
}
