// The routes for a resident's visits. A write only records what she says, and she reads the visit
// again to see what to do next.
import error
import json { Json }
import server/http { Created, Reply, Request, Response }
import server/private_rows { Private }
import server/verbs { Verbs }
import ./access { Resident }
import ./expiry
import ./guide { Guide }
import ./item { Item, Quantity }
import ./keys
import ./loaded_part { Joint }
import ./names { Label, Labels }
import ./plan { Plan }
import ./state { database }
import ./visit { Visit }
import ./yard { Yard }

pub fn add_routes(edit router: http.Router<Text>) {
  router.read("GET /visits", list)
  router.write("POST /visits", start)
  router.read("GET /visits/:id", show)
  router.write("DELETE /visits/:id", delete)
  router.write("PUT /visits/:id/tools", set_tools)
  router.write("POST /visits/:id/items", add_item)
  router.write("POST /visits/:id/items/:number/split", split_item)
  router.write("DELETE /visits/:id/items/:number", remove_item)
  router.write("POST /visits/:id/answers", answer)
  router.write("POST /visits/:id/separations", report_joint)
  router.write("POST /visits/:id/arrivals", arrive)
  router.write("POST /visits/:id/laps", confirm_laps)
  router.write("POST /visits/:id/drops", drop)
  router.write("POST /visits/:id/finish", finish)
}

// Makes a change to her visit that adds no item and costs her nothing.
inline fn record(
  resident: Resident,
  request: Request,
  id: Str,
  change: fn(edit Visit, Yard) fails error.Error,
) -> Response {
  keys.write(request, resident, (state, tx) => {
    access.edit_visit(edit state, tx, id, change)
    http.empty(204)
  })
}

data Summary { id: Text, started_at: Moment }
data Summaries is Json { visits: List<Summary> }

fn list(resident: Resident, request: Request) -> Summaries {
  cutoff = expiry.cutoff(Clock.now())
  database.read(request, state => {
    visits = access.visits(state, access.viewer_for(resident), cutoff, (id, visit) => {
      Summary { id, started_at: visit.started_at }
    })

    Summaries { visits }
  })
}

data Toolbox is Json { tools: Labels }
data Started is Json { id: Text }

fn start(resident: Resident, request: Request, toolbox: Toolbox) -> Response {
  keys.write_new(request, resident, (state, tx) => {
    _ = state.yard()
    id = tx.new_id()
    visit = Visit(tx.now, toolbox.tools)
    state.visits.insert(access.writer_for(tx).key(id), Private(tx.user_id, visit))
    access.remove_expired_visits(edit state, tx)  // They don't count towards her limit.
    Created(Started { id }).respond()
  })
}

fn show(resident: Resident, request: Request, id: Str) -> Guide {
  cutoff = expiry.cutoff(Clock.now())
  database.read(request, state => {
    viewer = access.viewer_for(resident)
    owed_cents = state.ledger.owed_cents(viewer.as_payer())
    Guide(access.visit(state, viewer, id, cutoff), state.yard(), owed_cents)
  })
}

fn delete(resident: Resident, request: Request, id: Str) -> Response {
  keys.write(request, resident, (state, tx) => {
    viewer = access.writer_for(tx)
    _ = access.visit(state, viewer, id, expiry.cutoff(tx.now))
    state.visits.remove(viewer.key(id))
    http.empty(204)
  })
}

fn set_tools(resident: Resident, request: Request, id: Str, toolbox: Toolbox) -> Response {
  record(resident, request, id, (visit, _) => visit.set_tools(toolbox.tools))
}

data NewItem is Json { kind: Label, quantity: Quantity = 1 }
data AddedItem is Json { number: Int }

fn add_item(resident: Resident, request: Request, id: Str, new: NewItem) -> Response {
  keys.write_new(request, resident, (state, tx) => {
    description = state.catalog.get(new.kind) else fail error.not_found("no such kind of item")
    number = access.edit_visit(edit state, tx, id, (visit, _) => {
      visit.add_item(Item(new.kind, description, new.quantity))
    })

    Created(AddedItem { number }).respond()
  })
}

data Split is Json { quantity: Quantity }

fn split_item(
  resident: Resident,
  request: Request,
  id: Str,
  number: Int,
  split: Split,
) -> Response {
  keys.write_new(request, resident, (state, tx) => {
    new_number = access.edit_visit(edit state, tx, id, (visit, _) => {
      visit.split_item(number, split.quantity)
    })

    Created(AddedItem { number: new_number }).respond()
  })
}

fn remove_item(resident: Resident, request: Request, id: Str, number: Int) -> Response {
  record(resident, request, id, (visit, _) => visit.remove_item(number))
}

data Answer is Json { item: Int, part: Label, question: Label, answer: Label }

fn answer(resident: Resident, request: Request, id: Str, given: Answer) -> Response {
  record(resident, request, id, (visit, _) => {
    visit.answer(given.item, given.part, given.question, given.answer)
  })
}

data JointReport is Json { item: Int, part: Label, joint: Joint }

fn report_joint(resident: Resident, request: Request, id: Str, report: JointReport) -> Response {
  record(resident, request, id, (visit, _) => {
    visit.report_joint(report.item, report.part, report.joint)
  })
}

data Arrival is Json { place: Label }

fn arrive(resident: Resident, request: Request, id: Str, arrival: Arrival) -> Response {
  record(resident, request, id, (visit, yard) => visit.arrive(arrival.place, yard.layout))
}

type LapCount = Int where it >= 1
data Laps is Json { laps: LapCount }

// Planning is too slow to do while other writers wait, and needn't be: she has seen a plan with
// this many laps, whatever it becomes before the write.
fn confirm_laps(resident: Resident, request: Request, id: Str, confirmed: Laps) -> Response {
  cutoff = expiry.cutoff(Clock.now())
  planned_laps = database.read(request, state => {
    (visit, yard) = (access.visit(state, access.viewer_for(resident), id, cutoff), state.yard())
    Plan(visit, yard).laps(visit, yard.layout)
  })

  record(resident, request, id, (visit, _) => visit.confirm_laps(confirmed.laps, planned_laps))
}

data NewDrop is Json { item: Int, part: Label, container: Label }

fn drop(resident: Resident, request: Request, id: Str, new: NewDrop) -> Response {
  keys.write(request, resident, (state, tx) => {
    state.drop(tx, id, new.item, new.part, new.container)
    http.empty(204)
  })
}

fn finish(resident: Resident, request: Request, id: Str) -> Response {
  record(resident, request, id, (visit, yard) => visit.finish(yard.layout))
}
