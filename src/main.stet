// Delivers the school office's messages to each testing room at its next break.
// NOTES.md lists the rules that must always hold.

import cores
import settings
import system
import server/auth
import server/config
import server/http
import server/members
import server/saved_state
import ./access { Role }
import ./accounts
import ./rooms
import ./pupils
import ./sections
import ./clocks
import ./moves
import ./timetables
import ./messages
import ./bundles
import ./notices
import ./interruptions
import ./state { database }

fn add_routes(edit router: http.Router<Text>) {
  accounts.add_routes(edit router)
  rooms.add_routes(edit router)
  pupils.add_routes(edit router)
  sections.add_routes(edit router)
  clocks.add_routes(edit router)
  moves.add_routes(edit router)
  timetables.add_routes(edit router)
  messages.add_routes(edit router)
  bundles.add_routes(edit router)
  notices.add_routes(edit router)
  interruptions.add_routes(edit router)
  router.health("/healthz", () => true)
}

fn sign_in(request: http.SignInRequest) -> auth.SignIn<Text> {
  members.identify_caller(request, database.members())
}

pub fn main() {
  system.private_file_modes()  // so that this machine's other users can't read what it saves
  host = settings.host("HOST") else "127.0.0.1"
  port = settings.port("PORT") else 8080
  http_config = http.Config { max_body: 262_144, cpu: 1s, staff_role: Role.principal.rank }

  // Check the settings first, since opening the data may upgrade it, and that can't be undone.
  http_config.validate(host)
  with saved_state.Store = database.open() {
    members.add_admin_from_env(
      "PRINCIPAL_NAME",
      "PRINCIPAL_PASSWORD",
      database,
      Role.principal.rank,
    )
    cores.each(config.core_count(port), _ => {
      http.serve(
        host,
        port,
        http_config,
        sign_in,
        http.coded_errors,
        add_routes,
        store: database.upkeep(),
      )
    })
  }
}
