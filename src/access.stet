// Who may see and do what in a game. Other modules look inside its rows only through a Viewer.
import error
import server/http { SignedIn }
import server/private_rows { Private, Reader }
import server/saved_state { Tx }
import ./chain { Chain, WorkshopId }
import ./floor { Floor }
import ./plan { Plan }
import ./shift_record { ShiftRecord }
import ./state { Setup, State }
import ./steady { SteadyFloor }

// Someone who takes part in a game, as its trainer or a player.
pub check Viewer { reader: Reader, user: Text }

// Anyone else gets 404, as if the game didn't exist.
pub fn viewer_for(state: State, caller: SignedIn<Text>, game: Str) -> Viewer {
  claim if succeeds { takes_part(state, caller.id, result.reader.owner) }

  admit(state, caller.id, game)
}

// The same for whoever a change is made for.
pub fn writer_for(state: State, tx: Tx, game: Str) -> Viewer {
  claim if succeeds { takes_part(state, tx.user_id, result.reader.owner) }

  admit(state, tx.user_id, game)
}

fn takes_part(state: State, user: Str, game: Str) -> Bool {
  state.is_trainer(user, game) or state.is_player(user, game)
}

// The service itself, when a game's shift is due. It's nobody, so `permit` allows it nothing.
pub fn night_shift(state: State, tx: Tx, game: Str) -> Viewer {
  require tx.user_id == "" and state.games.get(game)?.next_shift_at is some(at) and at <= tx.now

  Viewer { reader: private_rows.read_as(game), user: "" }
}

fn admit(state: State, user: Str, game: Str) -> Viewer {
  claim if succeeds { result.reader.owner == game }
  claim succeeds == takes_part(state, user, game)

  if not takes_part(state, user, game) { fail error.not_found() }
  Viewer { reader: private_rows.read_as(game), user }
}

pub type Action = run_game | unseat(WorkshopId) | plan(WorkshopId)

// Fails with 403 unless the viewer may do this.
pub fn Viewer.permit(self, state: State, action: Action) {
  is_trainer = state.is_trainer(@user, @game())
  is_allowed = match action {
    :run_game => is_trainer
    :unseat(workshop) => is_trainer or state.seats.get((@game(), workshop)) == @user
    :plan(workshop) => state.planner(@game(), workshop) == @user
  }

  if not is_allowed { fail error.forbidden(code: "not_allowed") }
}

pub fn Viewer.game(self) -> Str { @reader.owner }

// Its chain has no sales of shifts that haven't run, so no route can give those away.
pub fn Viewer.setup(self, state: State) -> Setup {
  @setup_known_after(state, state.shifts_run(@game()))
}

// The same with one more shift's sales, for running that shift.
pub fn Viewer.setup_for_next_shift(self, state: State) -> Setup {
  @setup_known_after(state, state.shifts_run(@game()) + 1)
}

fn Viewer.setup_known_after(self, state: State, shift: Int) -> Setup {
  stored = @open(state.setups.get(@game()))
  Setup { ..stored, chain: stored.chain.known_after(shift) }
}

pub fn Viewer.floor(self, state: State) -> Floor { @open(state.floors.get(@game())) }

pub fn Viewer.steady_floor(self, state: State) -> SteadyFloor {
  @open(state.steady_floors.get(@game()))
}

pub fn Viewer.plan(self, state: State, workshop: WorkshopId) -> Plan {
  @open(state.plans.get((@game(), workshop)))
}

// Every workshop's plan for the next shift. `chain` is the game's.
pub fn Viewer.tonights_plans(self, state: State, chain: Chain) -> List<Plan> {
  List.filled_by(chain.workshops.size, workshop => @plan(state, workshop))
}

// Returns what `keep` makes of each shift's record, from shift 1 through `last_shift`. They're
// opened one at a time, since a large game's records take tens of megabytes.
pub fn Viewer.map_records<T: Owned>(
  self,
  state: State,
  last_shift: Int,
  keep: fn(take ShiftRecord) -> T,
) -> List<T> {
  List.filled_by(last_shift, at => keep(@open(state.reports.get((@game(), at + 1)))))
}

fn Viewer.open<T: Copy + Owned>(self, row: Private<T>?) -> T {
  stored = row else panic("a game has all of its rows")
  stored.read(@reader) else panic("a game's rows belong to it")
}
