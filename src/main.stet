// Who Delayed the Trains: traces each second that a train lost back to the incident behind it.
// NOTES.md lists the rules that must always hold, and README.md says what checks each one.

import cores
import settings
import system
import server/config
import server/http
import server/saved_state
import server/saved_state_disk
import ./refusal
import ./roles { Credentials }
import ./routes/controlling
import ./routes/managing
import ./routes/planning
import ./routes/reporting
import ./routes/ruling
import ./state { database }

fn add_routes(edit router: http.Router<Text>) {
  planning.add_routes(edit router)
  reporting.add_routes(edit router)
  controlling.add_routes(edit router)
  ruling.add_routes(edit router)
  managing.add_routes(edit router)
  router.health("/healthz", () => true)
}

// HOSTS lists the names that the server answers to, and DATA is the folder for its data.
pub fn main() {
  system.private_file_modes()  // so that this machine's other users can't read what it saves
  host = settings.host("HOST") else "127.0.0.1"
  port = settings.port("PORT") else 8080
  credentials = Credentials.from_env()
  http_config = http.Config { max_body: 65_536 }

  // Check the settings first, since opening the data may upgrade it, and that can't be undone.
  http_config.validate(host)
  with saved_state.Store = saved_state_disk.open(database) {
    // Up to four cores serve requests. They share what's provided above, and each has its own
    // copy of anything that's created inside this call.
    cores.each(config.core_count(port), _ => {
      http.serve(
        host,
        port,
        http_config,
        request => credentials.sign_in(request),
        refusal.respond,
        add_routes,
        store: database.upkeep(),
      )
    })
  }
}
