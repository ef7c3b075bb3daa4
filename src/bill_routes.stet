// The routes for bills, receipts and the till. Money changes hands outside the service.
import error
import json { Json }
import time
import server/http { Created, Reply, Request, Response }
import server/verbs { Verbs }
import ./access { Attendant, Manager, Payer, Resident }
import ./ledger { Charge, Debt, Method, Payment, Receipt, Takings }
import ./state { database }

pub fn add_routes(edit router: http.Router<Text>) {
  router.read("GET /bill", show_own)
  router.read("GET /bills", list_largest)
  router.read("GET /bills/:name", show)
  router.write("POST /bills/:name/payments", take_payment)
  router.write("POST /receipts/:number/void", void)
  router.read("GET /takings/:date", count_till)
}

data ReceiptView is Json {
  number: Int,
  at: Moment,
  cents: Int,
  method: Method,
  taken_by: Text,
  is_void: Bool,
}

fn ReceiptView.new(number: Int, receipt: Receipt) -> ReceiptView {
  Receipt { at, cents, method, taken_by, is_void, .. } = receipt
  ReceiptView { number, at, cents, method, taken_by, is_void }
}

data Bill is Json {
  name: Text,
  owed_cents: Int,
  charges: List<Charge>,
  receipts: List<ReceiptView>,
}

fn read_bill(request: Request, name: Str, payer: Payer) -> Bill {
  database.read(request, state => Bill {
    name,
    owed_cents: state.ledger.owed_cents(payer),
    charges: state.ledger.latest_charges(payer),
    receipts: state.ledger.latest_receipts(payer)
      .map(((number, receipt)) => ReceiptView(number, receipt)),
  })
}

fn show_own(resident: Resident, request: Request) -> Bill {
  member = error.found(database.members().get(resident.id))
  read_bill(request, member.name, access.viewer_for(resident).as_payer())
}

fn show(attendant: Attendant, request: Request, name: Str) -> Bill {
  member = access.member_named(database.members(), name)
  read_bill(request, member.name, access.payer_for_staff(attendant, member))
}

data Bills is Json { bills: List<Debt> }

fn list_largest(attendant: Attendant, request: Request) -> Bills {
  everyone = database.members()
  database.read(request, state => Bills { bills: state.ledger.largest_debts(attendant, everyone) })
}

// This doesn't use `keys.write`, since a repeat that ignored its key would be paid twice.
fn take_payment(attendant: Attendant, request: Request, name: Str, payment: Payment) -> Response {
  database.write(request, attendant.caller, (state, tx) => {
    tx.allow_when_full()
    payer = access.payer_to_collect_from(attendant, tx, name, payment.method)
    (number, receipt) = state.ledger.take_payment(tx, payer, payment)
    Created(ReceiptView(number, receipt)).respond()
  })
}

fn void(manager: Manager, request: Request, number: Int) -> Response {
  database.write(request, manager, (state, _) => {
    state.ledger.void(number)
    http.empty(204)
  })
}

data Till is Json { takings: List<Takings> }

fn count_till(attendant: Attendant, request: Request, date: time.Date) -> Till {
  database.read(request, state => Till { takings: state.ledger.takings(attendant, date) })
}
