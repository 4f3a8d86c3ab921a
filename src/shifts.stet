// Runs a game's shifts, and serves their debriefs.
import error
import json { Json }
import server/http { Created, Reply, Request, Response, SignedIn }
import server/private_rows { Private }
import server/verbs { Verbs }
import ./access { Viewer }
import ./debrief { Debrief }
import ./shift
import ./state { ShiftCount, State, database }

pub fn add_routes(edit router: http.Router<Text>) {
  router.write("POST /games/:game/shifts", run_now)
  router.read("GET /games/:game/shifts/:number", show)
}

// The floor and the report are saved in one change, so a shift has either run or it hasn't.
fn run_next(edit state: State, viewer: Viewer) {
  (game, setup) = (viewer.game(), viewer.setup(state))
  number = state.shifts_run(game) + 1
  plans = List.filled_by(setup.chain.workshops.size, workshop => viewer.plan(state, workshop))

  var floor = viewer.floor(state)
  report = shift.run(edit floor, setup.chain, plans)
  state.floors.put(game, Private(game, floor))
  state.reports.insert((game, number), Private(game, report))
}

// The trainer says which shift they mean, so that asking twice can't run two.
data ShiftNumber is Json { shift: ShiftCount }

fn run_now(caller: SignedIn<Text>, request: Request, game: Str, wanted: ShiftNumber) -> Response {
  database.write(request, caller, (state, tx) => {
    viewer = access.writer_for(state, tx, game)
    viewer.permit(state, :run_game)
    viewer.setup(state).check_not_over(state.shifts_run(game))
    next = state.shifts_run(game) + 1
    if wanted.shift != next {
      fail error.conflict("shift {next} is next", code: "not_next")
    }

    run_next(edit state, viewer)
    Created(wanted).respond()
  })
}

fn show(caller: SignedIn<Text>, request: Request, game: Str, number: Int) -> Debrief {
  database.read(request, state => {
    viewer = access.viewer_for(state, caller, game)
    Debrief(viewer.setup(state).chain, number, error.found(viewer.report(state, number)))
  })
}
