// What a resident does and sees in the scenes.
import json
import server/scenarios { Reply, TestClient }
import ./clients { column, rows, under_key }

// A resident, and the path of one of her visits.
pub data Trip { resident: TestClient, path: Text }

pub fn start_trip(resident: TestClient, tools: List<Text>, kinds: [Str]) -> Trip {
  started = resident.post("/visits", json.object().put("tools", tools).finish())
  trip = Trip { resident, path: "/visits/{started.text_at("id")}" }
  for kind in kinds { expect trip.add(kind).status() == 201 }
  trip
}

// Starts a visit whose only item is this many of one kind.
pub fn bring(resident: TestClient, kind: Str, quantity: Int = 1, tools: List<Text> = []) -> Trip {
  trip = start_trip(resident, tools, [])
  expect trip.add(kind, quantity).status() == 201
  trip
}

// She drops this many toys as one item, for 200 each.
pub fn drop_toys(resident: TestClient, quantity: Int) -> Trip {
  trip = bring(resident, "toy", quantity).at("south")
  expect trip.drop(1, "body", "electricals").status() == 204
  trip
}

// The same trip, once she has arrived there.
pub fn Trip.at(self, place: Str) -> Trip {
  expect @arrive(place).status() == 204
  self
}

pub fn Trip.under_key(self, key: Str) -> Trip {
  Trip { ..self, resident: under_key(@resident, key) }
}

pub fn Trip.set_tools(self) -> Reply { @resident.put("{@path}/tools", `{"tools":["saw"]}`) }

pub fn Trip.add(self, kind: Str, quantity: Int = 1) -> Reply {
  @resident.post(
    "{@path}/items",
    json.object().put("kind", kind).put("quantity", quantity).finish(),
  )
}

pub fn Trip.split(self, item: Int, quantity: Int) -> Reply {
  @resident.post("{@path}/items/{item}/split", json.object().put("quantity", quantity).finish())
}

pub fn Trip.answer(self, item: Int, part: Str, question: Str, answer: Str) -> Reply {
  body = json.object().put("item", item).put("part", part).put("question", question)
  @resident.post("{@path}/answers", body.put("answer", answer).finish())
}

pub fn Trip.answer_for_lamp(self, item: Int) {
  expect @answer(item, "base", "oil", "no").status() == 204
  expect @answer(item, "shade", "material", "glass").status() == 204
  expect @answer(item, "battery", "present", "yes").status() == 204
}

pub fn Trip.report(self, item: Int, part: Str, joint: Str) -> Reply {
  body = json.object().put("item", item).put("part", part).put("joint", joint)
  @resident.post("{@path}/separations", body.finish())
}

pub fn Trip.arrive(self, place: Str) -> Reply {
  @resident.post("{@path}/arrivals", json.object().put("place", place).finish())
}

pub fn Trip.confirm(self, laps: Int) -> Reply {
  @resident.post("{@path}/laps", json.object().put("laps", laps).finish())
}

pub fn Trip.drop(self, item: Int, part: Str, container: Str) -> Reply {
  body = json.object().put("item", item).put("part", part).put("container", container)
  @resident.post("{@path}/drops", body.finish())
}

pub fn Trip.finish(self) -> Reply { @resident.post("{@path}/finish", "") }

pub fn Trip.guide(self) -> Reply { @resident.get(@path) }

pub fn Trip.next(self) -> Text {
  guide = @guide()
  "{guide.text_at("next.step")}: {guide.text_at("next.text")}"
}

// The drops at all of her stops.
pub fn Trip.planned(self) -> List<Text> {
  guide = @guide()
  List
    .filled_by(guide.int_at("stops.size"), at => at)
    .flat_map(at => drop_rows(guide, "stops.{at}.drops"))
}

// Each drop in the list, as its item, quantity, main part and container.
pub fn drop_rows(guide: Reply, list: Str) -> List<Text> {
  rows(guide, list, ["piece.item", "piece.quantity", "piece.part", "container.id"])
}

pub fn Trip.planned_cents(self) -> Int { @guide().int_at("fees.planned_cents") }

pub fn Trip.expect_bound_for(self, container: Text) {
  expect column(@guide(), "stops.0.drops", "container.id") == [container]
}

pub fn owed(resident: TestClient) -> Int { resident.get("/bill").int_at("owed_cents") }

pub fn charges(bill: Reply) -> List<Text> {
  rows(bill, "charges", ["piece", "quantity", "container", "cents"])
}
