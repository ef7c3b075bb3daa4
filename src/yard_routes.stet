// The routes for the yard.
import error
import json { Json }
import server/http { Anyone, Request, Response }
import server/updates
import server/verbs { Verbs }
import ./access { Attendant, Manager, Resident }
import ./names { Label }
import ./state { database, the_yard }
import ./yard { Layout, Yard }

pub fn add_routes(edit router: http.Router<Text>) {
  router.read("GET /yard", show)
  router.stream("GET /yard/events", watch)
  router.write("PUT /yard", describe)
  router.write("PUT /yard/containers/:id", set_status)
}

data YardResponse is Json { layout: Layout, closed: List<Label> }

fn show(_: Anyone) -> YardResponse {
  yard = error.found(database.state().yards.get(the_yard))
  YardResponse { layout: yard.layout, closed: yard.closed }
}

// A resident's app listens to this, and reads her visit again at each event.
fn watch(resident: Resident, edit out: http.Stream, request: Request) {
  updates.notify_on_change(request, resident.id, edit out, () => some(database.state().revision()))
}

fn describe(manager: Manager, request: Request, layout: Layout) -> Response {
  layout.validate()
  database.write(request, manager, (state, _) => {
    if not state.yards.update(the_yard, yard => yard.rearrange(layout)) {
      state.yards.insert(the_yard, Yard { layout })
    }

    http.empty(204)
  })
}

data Status is Json { is_open: Bool }

fn set_status(attendant: Attendant, request: Request, id: Label, status: Status) -> Response {
  database.write(request, attendant.caller, (state, tx) => {
    tx.allow_when_full()  // A full disk mustn't keep residents coming to a full container.
    var yard = error.found(state.yards.get(the_yard))
    yard.set_open(id, status.is_open)
    state.yards.put(the_yard, yard)
    http.empty(204)
  })
}
