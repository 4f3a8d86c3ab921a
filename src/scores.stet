// The routes that show what a game's plans have cost, and what others would have.
import error
import json { Json }
import server/http { Request, SignedIn }
import server/verbs { Verbs }
import ./access { Viewer }
import ./chain { Chain, WorkshopId }
import ./history { History, Played }
import ./plan { Plan }
import ./score { Bill, Score }
import ./state { Setup, State, database }
import ./workshops { PlanView }

pub fn add_routes(edit router: http.Router<Text>) {
  router.read("GET /games/:game/score", show)

  // The largest game takes about 15 s to replay, and longer while others are being replayed.
  router.with(
    http.Options { cpu: 10s, time_limit: 5m },
    group => group.read("POST /games/:game/what-if", what_if),
  )
}

fn show(caller: SignedIn<Text>, request: Request, game: Str) -> Score {
  database.read(request, state => {
    viewer = access.viewer_for(state, caller, game)
    chain = viewer.setup(state).chain
    bills = List.filled_by(state.shifts_run(game), at => Bill(chain, viewer.report(state, at + 1)))
    Score(chain, bills)
  })
}

// `plans` is by the workshop's name.
data WhatIf is Json { from_shift: Int, plans: Map<Text, PlanView> }

fn what_if(caller: SignedIn<Text>, request: Request, game: Str, body: http.Later<WhatIf>) -> Score {
  real = database.read(request, state => history_of(state, access.viewer_for(state, caller, game)))
  asked = body.read()
  if not 1 <= asked.from_shift <= real.shifts.size {
    fail error.with_field(error.bad_request("must be a shift that has run"), "from_shift")
  }

  other_plans = asked.other_plans(real.chain)
  request.compute(() => real.what_if(asked.from_shift, real.shifts.size, other_plans))
}

fn history_of(state: State, viewer: Viewer) -> History {
  Setup { chain, starting_plans, .. } = viewer.setup(state)
  History {
    chain,
    starting_plans: starting_plans else fail error.conflict(
      "this game was saved by a version that didn't keep how it began",
      code: "no_history",
    ),
    shifts: List.filled_by(state.shifts_run(viewer.game()), at => {
      report = viewer.report(state, at + 1)
      Played { plans: report.workshops.map(workshop => workshop.plan), bill: Bill(chain, report) }
    }),
    tonights_plans: List.filled_by(chain.workshops.size, workshop => viewer.plan(state, workshop)),
  }
}

fn WhatIf.other_plans(self, chain: Chain) -> Map<WorkshopId, Plan> {
  var by_id = Map<WorkshopId, Plan>()
  for name, sent in @plans {
    id = chain.find_workshop(name)
      else fail error.with_field(error.bad_request("must be one of the workshops"), "plans.{name}")
    by_id[id] = sent.to_plan(chain, id, "plans.{name}.order")
  }

  by_id
}
