// Follow the Footnotes: a library hunt in which teams trace a quotation to its source.
// NOTES.md has the rules that must always hold, and README.md says what checks each one.

import cores
import settings
import system
import server/auth
import server/config
import server/http
import server/members
import server/saved_state
import ./accounts
import ./enquiries
import ./hunts
import ./invention
import ./loans
import ./organizers
import ./photocopies
import ./printing
import ./progress
import ./reading
import ./results
import ./scoring
import ./search
import ./state { database, NewCatalog, organizer_role, State }
import ./teams

// Whatever routes are added, a book's pages and index are printed only once the desk has checked
// that the team has them.
claim never uses printing.page except [State.read_page]
claim never uses printing.index except [State.read_index]

// Nor can a route invent a catalog of its own, and read that before it's saved.
claim never uses invention.invent except [NewCatalog.draw]

// And a chain is judged only at the desk, which has the hunt's own to compare it with.
claim never uses scoring.Score.judge except [State.judge]

fn add_routes(edit router: http.Router<Text>) {
  accounts.add_routes(edit router)
  hunts.add_routes(edit router)
  teams.add_routes(edit router)
  search.add_routes(edit router)
  photocopies.add_routes(edit router)
  loans.add_routes(edit router)
  reading.add_routes(edit router)
  enquiries.add_routes(edit router)
  progress.add_routes(edit router)
  results.add_routes(edit router)
  router.health("/healthz", () => true)
}

fn sign_in(request: http.SignInRequest) -> auth.SignIn<Text> {
  members.identify_caller(request, database.members())
}

fn main() { serve(hunts.Setup { scale: invention.full_size }) }

// HOSTS lists the names that the server answers to, and DATA is the folder for its data.
pub fn serve(setup: hunts.Setup) {
  system.private_file_modes()  // so that this machine's other users can't read what it saves
  host = settings.host("HOST") else "127.0.0.1"
  port = settings.port("PORT") else 8080

  http_config = http.Config { max_body: 65_536, staff_role: organizer_role }

  // Check the settings first, since opening the data may upgrade it, and that can't be undone.
  http_config.validate(host)
  with saved_state.Store = database.open(), settings.Given = settings.give(setup) {
    organizers.appoint()
    cores.each(config.core_count(port), _ => {
      http.serve(
        host,
        port,
        http_config,
        sign_in,
        http.coded_errors,
        add_routes,
        store: database.upkeep(),
      )
    })
  }
}
