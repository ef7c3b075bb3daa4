// What managers and attendants do in the scenes.
import json
import server/scenarios { Reply, TestClient }
import ../catalog { Description, Part }
import ../samples
import ./clients { log_in, rows, sign_up, under_key }
import ./trips { drop_toys }

// Describes the sample yard and items, and returns the manager, Max.
pub fn open_yard() -> TestClient {
  manager = log_in("max")
  describe_samples(manager)
  manager
}

pub fn describe_samples(manager: TestClient) {
  expect manager.put("/yard", samples.layout_json).status() == 204
  expect manager.put("/catalog/lamp", samples.lamp_json).status() == 204
  expect manager.put("/catalog/toy", samples.toy_json).status() == 204
}

pub fn appoint(name: Str, role: Str) -> Reply {
  log_in("max").put("/roles", json.object().put("name", name).put("role", role).finish())
}

// Returns a new attendant.
pub fn hire(name: Str) -> TestClient {
  attendant = sign_up(name)
  expect appoint(name, "attendant").status() == 204
  attendant
}

pub fn close(client: TestClient, container: Str) -> Reply {
  client.put("/yard/containers/{container}", `{"is_open":false}`)
}

pub fn reopen(client: TestClient, container: Str) -> Reply {
  client.put("/yard/containers/{container}", `{"is_open":true}`)
}

pub fn describe(manager: TestClient, kind: Str, description: Description) {
  expect manager.put("/catalog/{kind}", json.encode(description)).status() == 204
}

pub fn describe_toy(manager: TestClient, parts: List<Part>) {
  describe(manager, "toy", Description { name: "Toy", parts })
}

// Describes a kind as its sample is, but for an edit of one part. That undoes any earlier edit.
pub fn correct(manager: TestClient, kind: Str, part_id: Str, make_edit: fn(edit Part)) {
  var description = match kind {
    "lamp" => samples.lamp()
    "toy" => samples.toy()
    "teddy" => samples.teddy(has_battery: false)
    else => panic("it's a sample")
  }

  edit part = description.parts.first_where(each => each.id == part_id) else panic("it's a part")
  make_edit(edit part)
  describe(manager, kind, description)
}

pub fn strike_out_battery(manager: TestClient) { describe_toy(manager, [samples.toy().parts[0]]) }

pub fn pay(staff: TestClient, name: Str, cents: Int, method: Str) -> Reply {
  staff.post(
    "/bills/{name}/payments",
    json.object().put("cents", cents).put("method", method).finish(),
  )
}

pub fn pay_under_key(staff: TestClient, cents: Int) -> Reply {
  pay(under_key(staff, "pay-{cents}"), "ann", cents, "cash")
}

// Ann drops three toys, and pays Al 250 in cash and Bea 350 by card.
pub fn pay_in_two_parts(ann: TestClient, al: TestClient, bea: TestClient) {
  _ = drop_toys(ann, 3)
  expect pay(al, "ann", 250, "cash").status() == 201
    and pay(bea, "ann", 350, "card").status() == 201
}

pub fn void(staff: TestClient, number: Int) -> Reply { staff.post("/receipts/{number}/void", "") }

// A scene starts on this date.
pub const today = "2027-03-01"

pub fn takings(staff: TestClient, date: Str) -> List<Text> {
  rows(staff.get("/takings/{date}"), "takings", [
    "taken_by", "cash_cents", "card_cents", "waived_cents",
  ])
}
