// The routes for bills. Money changes hands outside the service.
import error
import json { Json }
import server/http { Request }
import server/verbs { Verbs }
import ./access { Attendant, Payer, Resident }
import ./ledger { Charge }
import ./state { database }

pub fn add_routes(edit router: http.Router<Text>) {
  router.read("GET /bill", show_own)
  router.read("GET /bills/:name", show)
}

data Bill is Json { name: Text, owed_cents: Int, charges: List<Charge> }

fn read_bill(request: Request, name: Str, payer: Payer) -> Bill {
  database.read(request, state => Bill {
    name,
    owed_cents: state.ledger.owed_cents(payer),
    charges: state.ledger.latest_charges(payer),
  })
}

fn show_own(resident: Resident, request: Request) -> Bill {
  member = error.found(database.members().get(resident.id))
  read_bill(request, member.name, access.viewer_for(resident).as_payer())
}

fn show(attendant: Attendant, request: Request, name: Str) -> Bill {
  member = access.member_named(database.members(), name)
  read_bill(request, member.name, access.payer_for_staff(attendant, member))
}
