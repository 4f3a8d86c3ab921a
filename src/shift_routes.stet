// Runs a game's shifts, and serves their debriefs.
import error
import json { Json }
import server/http { Created, Reply, Request, Response, SignedIn }
import server/jobs
import server/private_rows { Private }
import server/saved_state { Tx }
import server/verbs { Verbs }
import ./access { Viewer }
import ./calendar
import ./debrief { Debrief }
import ./shift
import ./shift_record { ShiftRecord }
import ./state { ShiftCount, State, database }

pub fn add_routes(edit router: http.Router<Text>) {
  // The largest chain takes about half a second to run, and has a debrief of several megabytes.
  router.with(http.Options { cpu: 10s }, group => {
    group.write("POST /games/:game/shifts", run_now)
    group.read("GET /games/:game/shifts/:number", show)
  })

  router.background(
    () => jobs.when_due(database, state => state.games.times(it => it.next_shift), run_overnight)
  )
}

// `number` is the game's next shift. The floors and the record are saved in one change, so a shift
// has either run or it hasn't.
fn run_next(edit state: State, viewer: Viewer, number: Int) {
  (game, setup) = (viewer.game(), viewer.setup_for_next_shift(state))
  plans = viewer.tonights_plans(state, setup.chain)

  var floor = viewer.floor(state), steady = viewer.steady_floor(state)
  report = shift.run(edit floor, setup.chain, plans)
  record = ShiftRecord(report, made_if_steady: steady.run(setup.chain, plans))
  state.floors.put(game, Private(game, floor))
  state.steady_floors.put(game, Private(game, steady))
  state.reports.insert((game, number), Private(game, record))
  if number == setup.shifts { schedule(edit state, game, none) }
}

fn schedule(edit state: State, game: Str, at: Moment?) {
  _ = state.games.update(game, row => { row.next_shift_at = at })
}

// The next night is counted from now, and not from when this one was due. So after an outage the
// players still get a day to plan each shift.
fn run_overnight(edit state: State, edit tx: Tx, game: Str) {
  viewer = access.night_shift(state, tx, game)
  setup = viewer.setup(state)
  schedule(edit state, game, calendar.next_night(setup.time_zone, tx.now))
  run_next(edit state, viewer, setup.shift_after(state.shifts_run(game)))
}

// The trainer says which shift they mean, so that asking twice can't run two.
data ShiftNumber is Json { shift: ShiftCount }

fn run_now(caller: SignedIn<Text>, request: Request, game: Str, wanted: ShiftNumber) -> Response {
  database.write(request, caller, (state, tx) => {
    viewer = access.writer_for(state, tx, game)
    viewer.permit(state, :run_game)
    next = viewer.setup(state).shift_after(state.shifts_run(game))
    if wanted.shift != next {
      fail error.conflict("shift {next} is next", code: "not_next")
    }

    run_next(edit state, viewer, next)
    Created(wanted).respond()
  })
}

fn show(caller: SignedIn<Text>, request: Request, game: Str, number: Int) -> Debrief {
  database.read(request, state => {
    viewer = access.viewer_for(state, caller, game)
    if not 1 <= number <= state.shifts_run(game) { fail error.not_found() }
    Debrief(viewer.setup(state).chain, viewer.map_records(state, number, record => record))
  })
}
