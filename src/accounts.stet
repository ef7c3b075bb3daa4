// Signing up, logging in and leaving, and what a manager does with accounts.
import error
import json { Json }
import server/account
import server/http { Anyone, NoLimit, Request, Response, SignedIn }
import server/members
import server/verbs { Verbs }
import ./access { Manager, Role }
import ./expiry
import ./keys { KeyHolder }
import ./room
import ./state { database, State }

pub fn add_routes(edit router: http.Router<Text>) {
  router.write("POST /logout", log_out)
  router.write("PUT /roles", appoint)
  router.read("GET /accounts", list_largest)
  router.write("DELETE /accounts/:name", remove)

  // These hash a password, so they get a longer time limit.
  router.with(members.slow, group => {
    group.write("POST /join", join)
    group.write("POST /login", log_in)
    group.write("DELETE /me", leave)
  })

  members.on_removed(edit router, database, State.remove_member)
}

// server/members limits these two itself.
fn join(_: Anyone<NoLimit>, request: Request) -> Response {
  room.memory().check_room_for_new(database.state())
  members.sign_up_by_name(request, database)
}

fn log_in(_: Anyone<NoLimit>, request: Request) -> Response {
  members.log_in_by_name(request, database)
}

fn log_out(caller: SignedIn<Text>, request: Request) -> Response {
  members.log_out(request, caller, database)
}

// Ten minutes after logging in, a member has to send their password to do this. Her bill is checked
// in the change that removes her, so that a drop or a void can't come between the two.
fn leave(caller: SignedIn<Text>, request: Request) -> Response {
  password = account.password_if_sent(request)
  members.confirm_caller(request, caller, password, database, grace: 600s)
  database.change(caller, (state, tx) => {
    tx.allow_when_full()
    if state.ledger.owed_cents(access.writer_for(tx).as_payer()) > 0 {
      fail error.conflict("pay your bill before you leave", code: "unpaid")
    }

    members.remove_account(edit tx, tx.user_id, members.as_self(), database)
  })

  http.empty(204)
}

data Appointment is Json { name: Text, role: Role }

fn appoint(manager: Manager, request: Request, appointment: Appointment) -> Response {
  database.write(request, manager, (_, tx) => {
    member = access.member_named(tx.members, appointment.name)
    permission = access.permission_to_appoint(manager, member)
    members.set_role(edit tx, member.id, appointment.role.rank, permission, database)
    http.empty(204)
  })
}

data Account { name: Text, role: Role, visits: Int, items: Int }
data Accounts is Json { accounts: List<Account>, key_holders: List<KeyHolder> }

const max_listed = 100

fn list_largest(manager: Manager, request: Request) -> Accounts {
  (everyone, now) = (database.members(), Clock.now())
  cutoff = expiry.cutoff(now)
  database.read(request, state => {
    var accounts = state.usage(cutoff).filter_map((id, usage) => {
      // A removed member's visits outlast her for a moment.
      member = try everyone.get(id)
      role = Role.of_rank(member.role)
      Account { name: member.name, role, visits: usage.visits, items: usage.items }
    })

    accounts.sort_by(each => (-each.items, each.name[..]))
    accounts.truncate(max_listed)
    var key_holders = keys.holders(manager, state, everyone, now)
    key_holders.truncate(max_listed)
    Accounts { accounts, key_holders }
  })
}

// Her sessions end in this change, and `State.remove_member` then deletes her visits and bill.
fn remove(manager: Manager, request: Request, name: Str) -> Response {
  database.write(request, manager, (_, tx) => {
    tx.allow_when_full()
    member = access.member_named(tx.members, name)
    members.remove_account(
      edit tx,
      member.id,
      access.permission_to_remove(manager, member),
      database,
    )
    http.empty(204)
  })
}
