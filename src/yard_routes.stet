// The routes for the yard.
import server/http { Request, Response }
import server/verbs { Verbs }
import ./access { Manager }
import ./state { database, the_yard }
import ./yard { Layout, Yard }

pub fn add_routes(edit router: http.Router<Text>) { router.write("PUT /yard", describe) }

fn describe(manager: Manager, request: Request, layout: Layout) -> Response {
  layout.validate()
  database.write(request, manager, (state, _) => {
    state.yards.put(the_yard, Yard { layout })
    http.empty(204)
  })
}
