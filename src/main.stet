// Ad Trial Coach. trial.stet is the heart of it, trial_routes.stet has the specialist's routes, and
// state.stet has the data. NOTES.md lists what must never happen, and README.md says what stops it.

import cores
import settings
import system
import server/account
import server/auth
import server/config
import server/http
import server/members
import server/private_rows
import server/saved_state
import ./access
import ./accounts
import ./client_routes
import ./state { database }
import ./trial_routes

// A saved trial can only be read for its owner, or for someone who has its client link. That takes
// this claim and those in src/access.stet.
// - It trusts sign-in, and doesn't cover another program that opens the same data.
// - It doesn't follow a trial's text once that's been read. Nor does it hide keys, counts or what's
//   in an index, and `==` can confirm an exact guess.
claim never uses private_rows.read_as except [
  access.viewer_for,
  access.writer_for,
  access.linked_trial,
]

// There's only one way to get an account.
claim never uses account.sign_up_with_rules except [accounts.join]
claim never uses members.add_account except [accounts.join]

fn add_routes(edit router: http.Router<Text>) {
  accounts.add_routes(edit router)
  trial_routes.add_routes(edit router)
  client_routes.add_routes(edit router)
  router.health("/healthz", () => true)
}

fn sign_in(request: http.SignInRequest) -> auth.SignIn<Text> {
  members.identify_caller(request, database.members())
}

// HOSTS lists the names that the server answers to, DATA is the folder for its data, and JOIN_CODE
// is what new members have to send.
fn main() {
  system.private_file_modes()  // so that this machine's other users can't read what it saves
  host = settings.host("HOST") else "127.0.0.1"
  port = settings.port("PORT") else 8080
  join_code = access.JoinCode.from_settings()

  http_config = http.Config {
    max_body: 65_536,
    logged_params: ["id"],  // The log shows each write's :id, so it mustn't be a secret.
  }

  // Check the settings first, since opening the data may upgrade it, and that can't be undone.
  http_config.validate(host)
  with settings.Given = settings.give(join_code), saved_state.Store = database.open() {
    // Up to four cores serve requests. They share what's provided above, and each has its own
    // copy of anything that's created inside this call.
    cores.each(config.core_count(port), _ => {
      http.serve(
        host,
        port,
        http_config,
        sign_in,
        http.coded_errors,
        add_routes,
        store: database.upkeep(),
      )
    })
  }
}
