// These tests run the real server on a simulated network, disk and clock.
import server/access_test { Customer }
import server/request_search
import server/scenarios { TestClient, anonymous, as_user, day, wait }
import ./samples

fn with_server(scene: fn()) {
  scenarios.run(main, settings: ["MANAGER_NAME=max", "MANAGER_PASSWORD=max password"], scene)
}

fn sign_up(name: Str) -> TestClient {
  as_user(name).with_login(anonymous().post("/join", "name={name}&password={name}+password", :form))
}

fn log_in(name: Str) -> TestClient {
  as_user(name)
    .with_login(anonymous().post("/login", "name={name}&password={name}+password", :form))
}

test "a manager describes the yard, and is told of a mistake" with scenarios {
  with_server(() => {
    manager = log_in("max")
    expect manager.put("/yard", samples.layout_json).status() == 204
    expect sign_up("ann").put("/yard", samples.layout_json).status() == 403
    expect anonymous().put("/yard", samples.layout_json).status() == 401

    refused = manager.put("/yard", samples.layout_json.replace(`"to": "out"`, `"to": "moon"`))
    expect refused.status() == 400 and refused.text_at("field") == "lanes[5].to"
  })
}

// Creates one resident. The next two tests find each route by themselves, and copy the requests
// that are sent here.
fn set_up_customer(name: Str) -> Customer {
  (resident, manager) = (sign_up(name), log_in("max"))
  expect manager.put("/yard", samples.layout_json).status() == 204
  Customer { people: [resident], staff: [manager], staff_only: ["PUT /yard"] }
}

test "each route keeps residents apart" with scenarios {
  set_time_limit(5m)
  access_test.run(with_server, set_up_customer)
}

// This sends thousands of generated requests, and fails if one breaks a rule in state.stet, causes
// a panic or gets a 500.
test "no sequence of requests breaks a rule" (seed: request_search.Seed) with scenarios {
  request_search.run(with_server, seed, set_up_customer)
}

test "an old session needs the password to delete the account" with scenarios {
  with_server(() => {
    ann = sign_up("ann")
    wait(day)
    expect ann.delete("/me").status() == 403
    expect ann.call("DELETE", "/me", `{"password":"ann password"}`).status() == 204
  })
}
