// The route that shows what a game's plans have cost.
import server/http { Request, SignedIn }
import server/verbs { Verbs }
import ./access
import ./score { Bill, Score }
import ./state { database }

pub fn add_routes(edit router: http.Router<Text>) { router.read("GET /games/:game/score", show) }

fn show(caller: SignedIn<Text>, request: Request, game: Str) -> Score {
  database.read(request, state => {
    viewer = access.viewer_for(state, caller, game)
    chain = viewer.setup(state).chain
    bills = List.filled_by(state.shifts_run(game), at => Bill(chain, viewer.report(state, at + 1)))
    Score(chain, bills)
  })
}
