// Cards That Pull Parts: a factory game, served over HTTP. NOTES.md lists the rules that must
// always hold, and README.md says what checks each of them.

import cores
import settings
import system
import server/auth
import server/config
import server/http
import server/members
import server/private_rows
import server/saved_state
import server/slots
import ./access
import ./account_routes
import ./cards
import ./floor
import ./game_routes
import ./history
import ./privacy
import ./score_routes
import ./seat_routes
import ./shift_routes
import ./workshop_routes
import ./state { database }

// A game's rows are only read for someone who takes part in it, for a shift that's due, or to
// check that a shift isn't past the game's end.
claim never uses private_rows.read_as except [
  access.viewer_for,
  access.writer_for,
  access.night_shift,
  state.has_shift,
]

// No request passes for the night shift.
claim never uses access.night_shift except [shift_routes.run_overnight]

// A shift's sales are read only to run it. privacy.stet proves that `Viewer.setup` hides them.
claim never uses access.Viewer.setup_for_next_shift except [shift_routes.run_next]

claim never uses access.Viewer.setup_known_after except [
  access.Viewer.setup,
  access.Viewer.setup_for_next_shift,
]

// No card leaves the board for a machine without the check for its parts.
claim never uses cards.Loop.start_bin except [floor.Floor.start_bin]

// Full bins come only from a machine, or from the stores that a new game starts with. A what-if
// starts the game again on a floor of its own, and can neither save that nor give it out.
claim never uses cards.Loop.ship_bin except [floor.Floor.deliver]
claim never uses cards.Loop.new except [game_routes.create, history.History.what_if]

// Whichever route asks for a what-if, it's only worked out while it holds a slot.
claim before history.History.what_if(_, _, _, _) inside slots.try_run { true }

fn add_routes(edit router: http.Router<Text>) {
  account_routes.add_routes(edit router)
  game_routes.add_routes(edit router)
  seat_routes.add_routes(edit router)
  workshop_routes.add_routes(edit router)
  shift_routes.add_routes(edit router)
  score_routes.add_routes(edit router)
  router.health("/healthz", () => true)
}

fn sign_in(request: http.SignInRequest) -> auth.SignIn<Text> {
  members.identify_caller(request, database.members())
}

// HOSTS lists the names that the server answers to, and DATA is the folder for its data.
fn main() {
  system.private_file_modes()  // so that this machine's other users can't read what it saves
  host = settings.host("HOST") else "127.0.0.1"
  port = settings.port("PORT") else 8080

  http_config = http.Config { max_body: 65_536, logged_params: ["game"] }

  // Check the settings first, since opening the data may upgrade it, and that can't be undone.
  http_config.validate(host)

  // All cores share the slots, so a member's what-ifs are counted together.
  with saved_state.Store = database.open(), slots.Slots = slots.SlotTable.new() {
    cores.each(config.core_count(port), _ => {
      http.serve(
        host,
        port,
        http_config,
        sign_in,
        http.coded_errors,
        add_routes,
        store: database.upkeep(),
      )
    })
  }
}
