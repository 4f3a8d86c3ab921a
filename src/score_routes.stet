// The routes that show what a game's plans have cost, and what others would have.
import error
import format { Flat }
import json { Json }
import server/http { Request, SignedIn }
import server/slots
import server/verbs { Verbs }
import ./access { Viewer }
import ./chain { Chain, WorkshopId }
import ./history { AssumedSales, History, Played }
import ./plan { Plan }
import ./plan_view { PlanView }
import ./refusal { bad_field }
import ./score { Bill, Score }
import ./state { Setup, State, database }

const what_ifs_per_member = slots.Limit { name: "what-ifs", max_per_key: 2 }

pub fn add_routes(edit router: http.Router<Text>) {
  router.read("GET /games/:game/score", show)

  // The largest game takes about 15 s to replay, and longer while others are being replayed.
  router.with(
    http.Options { cpu: 10s, time_limit: 5m },
    group => group.read("POST /games/:game/what-if", what_if),
  )
}

fn show(caller: SignedIn<Text>, request: Request, game: Str) -> Score {
  database.read(request, state => {
    viewer = access.viewer_for(state, caller, game)
    chain = viewer.setup(state).chain
    bills =
      viewer.map_records(state, state.shifts_run(game), record => Bill(chain, record.into_report()))
    Score(chain, bills)
  })
}

// `plans` is by the workshop's name.
data WhatIf { from_shift: Int, through_shift: Int?, plans: Map<Text, PlanView> }
WhatIf is Json { null_is_none = false }

data Answer is Json { score: Flat<Score>, assumed_sales: AssumedSales? }

fn what_if(
  caller: SignedIn<Text>,
  request: Request,
  game: Str,
  body: http.Later<WhatIf>,
) -> Answer {
  (real, last_shift) = database.read(request, state => {
    viewer = access.viewer_for(state, caller, game)
    (history_of(state, viewer), viewer.setup(state).shifts)
  })

  asked = body.read()
  through_shift = asked.checked_through_shift(real.shifts.size, last_shift)
  other_plans = asked.other_plans(real.chain)

  // This comes after every other refusal, so a request that's at fault never takes a slot.
  score = slots.try_run(
    what_ifs_per_member,
    caller.id,
    () => request.compute(() => real.what_if(asked.from_shift, through_shift, other_plans)),
  ) else fail error.new(429, "wait for one of your what-ifs to end", code: "too_many_what_ifs")

  Answer { score: Flat(score), assumed_sales: real.assumed_sales(through_shift) }
}

// Its chain has no sales to come, so shifts ahead repeat the latest that are known.
fn history_of(state: State, viewer: Viewer) -> History {
  Setup { chain, starting_plans, .. } = viewer.setup(state)
  History {
    chain,
    starting_plans: starting_plans else fail error.conflict(
      "this game was saved by a version that didn't keep how it began",
      code: "no_history",
    ),
    shifts: viewer.map_records(state, state.shifts_run(viewer.game()), record => {
      report = record.into_report()
      Played { plans: report.workshops.map(workshop => workshop.plan), bill: Bill(chain, report) }
    }),
    tonights_plans: viewer.tonights_plans(state, chain),
  }
}

// Returns the last shift to score, or fails with a 400 that names the field at fault.
fn WhatIf.checked_through_shift(self, shifts_run: Int, last_shift: Int) -> Int {
  through_shift = @through_shift else {
    if not 1 <= @from_shift <= shifts_run {
      fail bad_field(:bad_request, "from_shift", "must be a shift that has run")
    }

    return shifts_run
  }

  earliest = max(1, shifts_run)
  if not earliest <= through_shift <= last_shift {
    fail bad_field(:bad_request, "through_shift", "must be from {earliest} to {last_shift}")
  }

  if not 1 <= @from_shift <= through_shift {
    fail bad_field(:bad_request, "from_shift", "must be from 1 to {through_shift}")
  }

  through_shift
}

fn WhatIf.other_plans(self, chain: Chain) -> Map<WorkshopId, Plan> {
  var by_id = Map<WorkshopId, Plan>()
  for name, sent in @plans {
    id = chain.find_workshop(name)
      else fail bad_field(:bad_request, "plans.{name}", "must be one of the workshops")
    by_id[id] = sent.to_plan(chain, id, "plans.{name}.order")
  }

  by_id
}
