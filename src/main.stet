// A checklist of plant names that botanists keep together. README.md describes the API, and
// NOTES.md lists the rules that must always hold.

import cores
import settings
import system
import server/auth
import server/config
import server/http
import server/members
import server/saved_state
import ./accounts
import ./folders
import ./names
import ./regroupings
import ./specimens
import ./state { curator_role, database, max_regrouped }

fn add_routes(edit router: http.Router<Text>) {
  accounts.add_routes(edit router)

  // A request may list or rewrite the specimens of a very large species.
  router.with(http.Options { max_body: 4 << 20, cpu: 10s }, group => {
    specimens.add_routes(edit group)
    names.add_routes(edit group)
    regroupings.add_routes(edit group)
    folders.add_routes(edit group)
  })

  router.health("/healthz", () => true)
}

fn sign_in(request: http.SignInRequest) -> auth.SignIn<Text> {
  members.identify_caller(request, database.members())
}

pub fn main() {
  system.private_file_modes()  // so that this machine's other users can't read what it saves
  host = settings.host("HOST") else "127.0.0.1"
  port = settings.port("PORT") else 8080
  http_config = http.Config { max_body: 65_536, staff_role: curator_role, logged_params: ["id"] }

  // A regrouping is saved whole, and may write up to about 3 KB for each specimen that it affects.
  store_options = saved_state.Options { max_change_bytes: max_regrouped * 4_096 }

  // Check the settings first, since opening the data may upgrade it, and that can't be undone.
  http_config.validate(host)
  with saved_state.Store = database.open(store_options) {
    accounts.add_curator_from_env()
    cores.each(config.core_count(port), _ => {
      http.serve(
        host,
        port,
        http_config,
        sign_in,
        http.coded_errors,
        add_routes,
        store: database.upkeep(),
      )
    })
  }
}
