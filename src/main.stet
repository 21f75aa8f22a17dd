// A service that turns a student's accommodations into timed exam access for her and her helpers.
// NOTES.md lists the rules that must always hold, and README.md says what checks each of them.

import cores
import settings
import system
import server/auth
import server/config
import server/http
import server/members
import server/private_rows
import server/saved_state
import ./access
import ./accounts
import ./booking
import ./clock
import ./exams
import ./notes
import ./proofs/privacy
import ./questions
import ./sittings
import ./staff
import ./stand_ins
import ./state { database }
import ./students

// These are the only ways into a private row, and each has claims about whom it lets in.
claim never uses private_rows.read_as except [
  access.read_reasons,
  access.memo_for,
  access.open_paper,
  access.open_notebook,
]

// No other code can tell even whether she has reasons, or a sitting has a memo.
claim never uses state.State.stored_reasons except [access.reasons_for]
claim never uses state.State.stored_memo except [access.memo_for]

fn add_routes(edit router: http.Router<Text>) {
  accounts.add_routes(edit router)
  staff.add_routes(edit router)
  students.add_routes(edit router)
  exams.add_routes(edit router)
  sittings.add_routes(edit router)
  clock.add_routes(edit router)
  stand_ins.add_routes(edit router)
  booking.add_routes(edit router)
  questions.add_routes(edit router)
  notes.add_routes(edit router)
  router.health("/healthz", () => true)
}

fn sign_in(request: http.SignInRequest) -> auth.SignIn<Text> {
  members.identify_caller(request, database.members())
}

pub fn main() {
  system.private_file_modes()  // so that this machine's other users can't read what it saves
  host = settings.host("HOST") else "127.0.0.1"
  port = settings.port("PORT") else 8080
  http_config = http.Config { max_body: 65_536 }

  // Check the settings first, since opening the data may upgrade it, and that can't be undone.
  http_config.validate(host)
  with saved_state.Store = database.open() {
    accounts.add_registrar()
    cores.each(config.core_count(port), _ => {
      http.serve(
        host,
        port,
        http_config,
        sign_in,
        http.coded_errors,
        add_routes,
        store: database.upkeep(),
      )
    })
  }
}
