// A scene runs the real server on a simulated network, disk and clock. Those here are about its
// start, or about all of its routes at once. src/scenes/ has the rest, by topic.
import json
import server/access_test { Customer }
import server/request_search
import server/scenarios { Reply, start_command, TestClient }
import server/two_worlds
import ./samples
import ./scenes/clients { log_in, sign_up }
import ./scenes/staff { appoint, close, describe, describe_samples, describe_toy, pay, today, void }
import ./scenes/trips { drop_toys, start_trip, Trip }

pub fn with_server(scene: fn()) {
  scenarios.run(main, settings: ["MANAGER_NAME=max", "MANAGER_PASSWORD=max password"], scene)
}

test "a bad KEEP_VISITS_SECONDS stops the start" with scenarios {
  value = each("0", "-1", "1.5", "soon", " ")  // A scene unsets a variable that's empty.
  scenarios.run(main, autostart: false, settings: ["KEEP_VISITS_SECONDS={value}"], () => {
    expect start_command("").wait_for_exit(1s) == 2
  })
}

// Creates one resident. The next two tests find each route by themselves, and copy the requests
// that are sent here.
fn set_up_customer(name: Str) -> Customer {
  (resident, spare, manager) = (sign_up(name), log_in(name), log_in("max"))
  describe_samples(manager)
  soiled = samples.toy_json.replace(`"name": "Body",`, `"name": "Body", "contaminants": ["paint"],`)
  expect manager.put("/catalog/painted-toy", soiled).status() == 204
  expect close(manager, "cable").status() == 204
  for role in ["attendant", "resident"] { expect appoint(name, role).status() == 204 }
  _ = sign_up("{name}-twin")
  expect manager.delete("/accounts/{name}-twin").status() == 204

  trip = start_trip(resident, [name], ["lamp", "toy"])
  expect trip.answer(1, "base", "oil", "no").status() == 204
  expect trip.report(1, "shade", "removed").status() == 204
  expect trip.arrive("south").status() == 204
  expect trip.drop(2, "body", "electricals").status() == 204
  expect trip.confirm(1).status() == 204
  expect trip.add("lamp", 3).status() == 201 and trip.split(3, 1).status() == 201
  expect pay(manager, name, 50, "cash").status() == 201
  expect void(manager, pay(manager, name, 150, "waived").int_at("number")).status() == 204
  expect pay(manager, name, 150, "card").status() == 201  // so that she may leave
  Customer {
    people: [resident],
    leavers: [(spare, spare.new_request("POST", "/logout", ""))],
    staff: [manager],
    staff_only: [
      "PUT /yard/*",
      "PUT DELETE /catalog/*",
      "PUT /roles",
      "GET DELETE /accounts/*",
      "/bills/*",
      "/receipts/*",
      "/takings/*",
    ],
  }
}

test "each route keeps residents apart" with scenarios {
  set_time_limit(5m)
  access_test.run(with_server, set_up_customer, [:shared("GET /yard/*"), :shared("GET /catalog/*")])
}

// This sends thousands of generated requests, and fails if one breaks one of `State.rules`, causes
// a panic or gets a 500.
test "no sequence of requests breaks a rule" (seed: request_search.Seed) with scenarios {
  set_time_limit(5m)
  request_search.run(with_server, seed, set_up_customer)
}

// Starts a visit with one item, and returns the reply that has its id.
fn start_secret_visit(resident: TestClient, tool: Text, kind: Str, quantity: Int) -> Reply {
  reply = resident.post("/visits", json.object().put("tools", [tool]).finish())
  expect Trip { resident, path: "/visits/{reply.text_at("id")}" }.add(kind, quantity).status()
    == 201
  reply
}

// The outsider calls every route with each id and word of the scene, so the scene is kept small.
test "no resident can tell that Ann has made a visit, and no manager what's in it" with scenarios {
  set_time_limit(5m)
  is_manager = each(false, true)
  two_worlds.run(with_server, worlds => {
    (manager, ann, bo) = (log_in("max"), sign_up("ann"), sign_up("bo"))
    expect manager.put("/yard", samples.layout_json).status() == 204
    describe(manager, "teddy", samples.teddy(has_battery: false))
    if is_manager { describe_toy(manager, [samples.toy().parts[0]]) }
    outsider = if is_manager { manager } else { bo }
    expect start_trip(outsider, [], ["teddy"]).drop(1, "body", "press").status() == 409
    started = if is_manager {
      worlds.secretly_either(
        ann,
        [manager],
        () => start_secret_visit(ann, "crowbar", "teddy", 1),
        () => start_secret_visit(ann, "saw", "toy", 7),
      )
    } else {
      worlds.secretly(ann, [bo], () => start_secret_visit(ann, "crowbar", "teddy", 1))
    }

    stolen = Trip { resident: outsider, path: "/visits/{started.text_at("id")}" }
    expect stolen.drop(1, "body", "press").status() == 404 and stolen.split(1, 1).status() == 404
    expect pay(outsider, "ann", 1, "cash").status() == if is_manager { 409 } else { 403 }
  })
}

test "no resident can tell that Ann has been charged or has paid" with scenarios {
  set_time_limit(5m)
  two_worlds.run(with_server, worlds => {
    (manager, ann, bo) = (log_in("max"), sign_up("ann"), sign_up("bo"))
    expect manager.put("/yard", samples.layout_json).status() == 204
    describe_toy(manager, [samples.toy().parts[0]])
    his = drop_toys(bo, 1)
    _ = worlds.secretly(ann, [bo], () => {
      _ = drop_toys(ann, 3)
      pay(manager, "ann", 250, "cash")
    })

    expect pay(bo, "ann", 1, "cash").status() == 403 and void(bo, 1).status() == 403
    expect his.report(1, "body", "stuck").status() == 409 and bo.delete("/me").status() == 409
    expect his.split(1, 1).status() == 409
    worlds.also_get(["/bills/ann", "/takings/{today}"])
  })
}
