// A service that approves moving farmed salmon between pens. NOTES.md lists the rules that must
// always hold, and those in rules/ are checked on every change that is saved.

import cores
import settings
import system
import server/auth
import server/config
import server/http
import server/members
import server/saved_state
import ./access
import ./routes/accounts
import ./routes/approvals
import ./routes/batches
import ./routes/discrepancies
import ./routes/pens
import ./routes/places
import ./routes/planning
import ./routes/proposals
import ./routes/records
import ./routes/shipping
import ./state { database }

fn add_routes(edit router: http.Router<Text>) {
  accounts.add_routes(edit router)
  places.add_routes(edit router)
  pens.add_routes(edit router)
  batches.add_routes(edit router)
  planning.add_routes(edit router)
  proposals.add_routes(edit router)
  approvals.add_routes(edit router)
  shipping.add_routes(edit router)
  discrepancies.add_routes(edit router)
  records.add_routes(edit router)
  router.health("/healthz", () => true)
}

fn sign_in(request: http.SignInRequest) -> auth.SignIn<Text> {
  members.identify_caller(request, database.members())
}

pub fn main() {
  system.private_file_modes()  // so that this machine's other users can't read what it saves
  host = settings.host("HOST") else "127.0.0.1"
  port = settings.port("PORT") else 8080
  http_config = http.Config {
    max_body: 65_536,
    staff_role: access.admin_role,
    logged_params: ["id"],
  }

  // Check the settings first, since opening the data may upgrade it, and that can't be undone.
  http_config.validate(host)
  with saved_state.Store = database.open() {
    members.add_admin_from_env("ADMIN_NAME", "ADMIN_PASSWORD", database, access.admin_role)
    cores.each(config.core_count(port), _ => {
      http.serve(
        host,
        port,
        http_config,
        sign_in,
        http.coded_errors,
        add_routes,
        store: database.upkeep(),
      )
    })
  }
}
