// The routes for the catalog of items.
import error
import json { Json }
import server/http { Anyone, Request, Response }
import server/verbs { Verbs }
import ./access { Manager }
import ./catalog { Description }
import ./names { Label }
import ./state { database }

pub fn add_routes(edit router: http.Router<Text>) {
  router.read("GET /catalog", list)
  router.read("GET /catalog/:id", show)

  // allow(mass-assignment): a manager writes every field of a description.
  router.write("PUT /catalog/:id", describe)
  router.write("DELETE /catalog/:id", withdraw)
}

type PageSize = Int where 1 <= it <= 200
data Wanted is http.Query { from: Text = "", limit: PageSize = 50 }

data Entry { id: Text, name: Text }
data Page is Json { kinds: List<Entry>, next: Text? }

fn list(_: Anyone, request: Request, wanted: Wanted) -> Page {
  database.read(request, state => {
    page = state.catalog.all().page(wanted.from, wanted.limit, (id, description) => {
      Entry { id, name: description.name }
    })

    Page { kinds: page.items, next: page.next }
  })
}

fn show(_: Anyone, id: Label) -> Description { error.found(database.state().catalog.get(id)) }

fn describe(manager: Manager, request: Request, id: Label, description: Description) -> Response {
  description.validate()
  database.write(request, manager, (state, _) => {
    state.describe(id, description)
    http.empty(204)
  })
}

fn withdraw(manager: Manager, request: Request, id: Label) -> Response {
  database.write(request, manager, (state, _) => {
    state.withdraw(id)
    http.empty(204)
  })
}
