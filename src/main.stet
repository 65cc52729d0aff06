// A service that helps someone choose spoken home commands that their recognizer can tell apart.
// NOTES.md lists the rules that must always hold, and README.md says what's proved or tested.

import cores
import settings
import system
import server/auth
import server/config
import server/http
import server/members
import server/private_rows
import server/saved_state
import ./access
import ./accounts
import ./action_routes
import ./approval
import ./approval_routes
import ./daily_use
import ./fitting_routes
import ./sitting
import ./sitting_routes
import ./state { database }
import ./use_routes
import ./vocabulary

// A fitting's private rows can only be read for someone who takes part in it, or to check a change.
claim never uses private_rows.read_as except [access.participant, state.State.rules]
claim never uses access.participant except [access.viewer, access.editor]

// Each of these comes only from the request that's meant for it.
claim never uses vocabulary.Vocabulary.choose_asking except [action_routes.choose_asking]
claim never uses sitting.Sitting.start except [sitting_routes.start]
claim never uses sitting.Sitting.answer except [sitting_routes.answer]
claim never uses vocabulary.Vocabulary.hear except [sitting.Sitting.answer]
claim never uses sitting.Sitting.stop except [sitting_routes.stop]
claim never uses approval.Approval.new except [approval_routes.approve]
claim never uses daily_use.UseLog.hear except [use_routes.hear]
claim never uses daily_use.UseLog.confirm except [use_routes.confirm]

fn add_routes(edit router: http.Router<Text>) {
  accounts.add_routes(edit router)
  fitting_routes.add_routes(edit router)
  action_routes.add_routes(edit router)
  sitting_routes.add_routes(edit router)
  approval_routes.add_routes(edit router)
  use_routes.add_routes(edit router)
  router.health("/healthz", () => true)
}

fn sign_in(request: http.SignInRequest) -> auth.SignIn<Text> {
  members.identify_caller(request, database.members())
}

// His home stops when his client is signed out, so a sign-in that's in use lasts ten years.
const sign_ins = members.Options { lifetime: 3_650 * 24h, idle_timeout: 30 * 24h }

// HOSTS lists the names that the server answers to, and DATA is the folder for its data.
fn main() {
  system.private_file_modes()  // so that this machine's other users can't read what it saves
  host = settings.host("HOST") else "127.0.0.1"
  port = settings.port("PORT") else 8080

  http_config = http.Config {
    max_body: 65_536,
    logged_params: ["id"],  // The log shows each write's :id, so it mustn't be a secret.
  }

  // Check the settings first, since opening the data may upgrade it, and that can't be undone.
  http_config.validate(host)
  with saved_state.Store = database.open(saved_state.Options { members: sign_ins }) {
    // Up to four cores serve requests. They share what's provided above, and each has its own
    // copy of anything that's created inside this call.
    cores.each(config.core_count(port), _ => {
      upkeep = database.upkeep()
      http.serve(host, port, http_config, sign_in, http.coded_errors, add_routes, store: upkeep)
    })
  }
}
