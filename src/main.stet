// A service that guides residents around a one-way recycling yard. NOTES.md lists what must always
// hold, and README.md says what makes sure of each rule.

import cores
import settings
import system
import server/account
import server/auth
import server/config
import server/http
import server/members
import server/private_rows
import server/saved_state
import ./access
import ./accounts
import ./bill_routes
import ./catalog_routes
import ./expiry
import ./keys
import ./privacy
import ./state { database }
import ./visit_routes
import ./yard_routes

// A saved visit can only be read for its owner, once she has signed in or in a change that's made
// for her. That takes this claim and the two in src/access.stet.
claim never uses private_rows.read_as except [access.viewer_for, access.writer_for]

fn add_routes(edit router: http.Router<Text>) {
  accounts.add_routes(edit router)
  bill_routes.add_routes(edit router)
  catalog_routes.add_routes(edit router)
  visit_routes.add_routes(edit router)
  yard_routes.add_routes(edit router)
  expiry.add_sweeper(edit router)
  keys.add_sweeper(edit router)
  router.health("/healthz", () => true)
}

fn sign_in(request: http.SignInRequest) -> auth.SignIn<Text> {
  members.identify_caller(request, database.members())
}

// HOSTS lists the names that the server answers to, and DATA is the folder for its data.
// MANAGER_NAME and MANAGER_PASSWORD give the first manager an account. KEEP_VISITS_SECONDS is how
// long a visit is kept after its last write.
fn main() {
  system.private_file_modes()  // so that this machine's other users can't read what it saves
  host = settings.host("HOST") else "127.0.0.1"
  port = settings.port("PORT") else 8080
  retention = expiry.retention_from_env()

  http_config = http.Config {
    max_body: 65_536,
    staff_role: access.manager_role,
    logged_params: ["id"],  // The log shows each write's :id, so it mustn't be a secret.
  }

  // Check the settings first, since opening the data may upgrade it, and that can't be undone.
  http_config.validate(host)
  account.reserve_hash_memory()  // so that people can log in however full the store is
  with saved_state.Store = database.open(), settings.Given = settings.give(retention) {
    members.add_admin_from_env("MANAGER_NAME", "MANAGER_PASSWORD", database, access.manager_role)

    // Up to four cores serve requests. They share what's provided above, and each has its own
    // copy of anything that's created inside this call.
    cores.each(config.core_count(port), _ => {
      http.serve(
        host,
        port,
        http_config,
        sign_in,
        http.coded_errors,
        add_routes,
        store: database.upkeep(),
      )
    })
  }
}
