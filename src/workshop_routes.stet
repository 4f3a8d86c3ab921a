// The routes for a player's day: seeing where their cards are, and setting their plan.
import json { Json }
import server/http { Request, Response, SignedIn }
import server/private_rows { Private }
import server/verbs { Verbs }
import ./access
import ./cards { Card, Loop }
import ./plan_view { PlanView }
import ./state { database }

pub fn add_routes(edit router: http.Router<Text>) {
  router.read("GET /games/:game/workshops/:workshop", show)
  router.write("PUT /games/:game/workshops/:workshop/plan", set_plan)
}

// The numbers of the cards that are in each place.
data Places {
  free: List<Int>,
  in_work: List<Int>,
  shipping: List<Int>,
  stocked: List<Int>,
  returning: List<Int>,
}

fn places(cards: Loop) -> Places {
  Places {
    free: numbers(cards.free),
    in_work: numbers(cards.in_work),
    shipping: numbers(cards.shipping),
    stocked: numbers(cards.stocked),
    returning: numbers(cards.returning),
  }
}

fn numbers(place: [Card]) -> List<Int> { place.map(card => card.number) }

// `plan` is for the next shift, and the rest is as the last shift left it.
data Board is Json { plan: PlanView, set_up_for: Text, cards: Map<Text, Places> }

fn show(caller: SignedIn<Text>, request: Request, game: Str, workshop: Str) -> Board {
  database.read(request, state => {
    viewer = access.viewer_for(state, caller, game)
    (setup, floor) = (viewer.setup(state), viewer.floor(state))
    (chain, id) = (setup.chain, setup.workshop_named(workshop))
    Board {
      plan: PlanView(chain, viewer.plan(state, id)),
      set_up_for: chain.parts[floor.machines[id].part].name,
      cards: Map.of(
        chain.workshops[id].parts,
        part => (chain.parts[part].name, places(floor.loops[part])),
      ),
    }
  })
}

fn set_plan(
  caller: SignedIn<Text>,
  request: Request,
  game: Str,
  workshop: Str,
  sent: PlanView,
) -> Response {
  database.write(request, caller, (state, tx) => {
    viewer = access.writer_for(state, tx, game)
    setup = viewer.setup(state)
    id = setup.workshop_named(workshop)
    viewer.permit(state, :plan(id))
    setup.check_not_over(state.shifts_run(game))

    state.plans.put((game, id), Private(game, sent.to_plan(setup.chain, id, "order")))
    http.json_of(200, sent)
  })
}
