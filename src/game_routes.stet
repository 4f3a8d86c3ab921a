// The routes that create, show and delete games.
import json { Json }
import time { Date }
import server/http { Created, Reply, Request, Response, SignedIn }
import server/members { Members }
import server/private_rows { Private }
import server/verbs { Verbs }
import ./access { Viewer }
import ./calendar { TimeZone }
import ./chain { Chain, Part, WorkshopId }
import ./layout { Layout }
import ./refusal { bad_field }
import ./shift
import ./state { Game, GameName, Setup, ShiftCount, State, database }
import ./steady { SteadyFloor }

pub fn add_routes(edit router: http.Router<Text>) {
  router.with(
    http.Options { max_body: 1 << 20, cpu: 10s },
    group => group.write("POST /games", create),
  )
  router.read("GET /games", list)
  router.read("GET /games/:game", show)
  router.write("DELETE /games/:game", delete)
}

// This leaves out the later sales, which players only learn of as they happen.
data PartView {
  name: Text,
  minutes_per_bin: Int,
  travel_minutes: Int,
  changeover_minutes: Int,
  changeover_from: Map<Text, Int>,
  needs: Map<Text, Int>,
  opening_sales: Int,
  stock_price: Int,
  miss_price: Int,
}

fn part_view(chain: Chain, part: Part) -> PartView {
  PartView {
    name: part.name,
    minutes_per_bin: part.minutes_per_bin,
    travel_minutes: part.travel_minutes,
    changeover_minutes: part.changeover_minutes,
    changeover_from: Map.of(
      part.changeover_from,
      ((from, minutes)) => (chain.parts[from].name, minutes),
    ),
    needs: Map.of(part.needs, need => (chain.parts[need.part].name, Int(need.bins))),
    opening_sales: part.orders_in(1),
    stock_price: part.stock_price,
    miss_price: part.miss_price,
  }
}

data WorkshopView { name: Text, manager: Text?, parts: List<PartView> }
WorkshopView is Json { writes_null = true }

data GameView {
  id: Text,
  name: Text,
  shifts: Int,
  shifts_run: Int,
  time_zone: Text,
  next_shift_at: Moment?,
  workshops: List<WorkshopView>,
}

GameView is Json { writes_null = true }

fn game_view(state: State, people: Members, viewer: Viewer) -> GameView {
  Setup { name, shifts, time_zone, chain, .. } = viewer.setup(state)
  var workshops = List<WorkshopView>()
  for id, workshop in chain.workshops {
    workshops.push(WorkshopView {
      name: workshop.name,
      manager: manager_name(state, people, viewer.game(), id),
      parts: workshop.parts.map(part => part_view(chain, chain.parts[part])),
    })
  }

  GameView {
    id: viewer.game(),
    name,
    shifts,
    shifts_run: state.shifts_run(viewer.game()),
    time_zone,
    next_shift_at: state.games.get(viewer.game())?.next_shift_at,
    workshops,
  }
}

fn manager_name(state: State, people: Members, game: Str, workshop: WorkshopId) -> Text? {
  people.get(try state.seats.get((game, workshop)))?.name
}

data NewGame is Json {
  name: GameName,
  shifts: ShiftCount = 20,
  time_zone: TimeZone = "UTC",
  first_day: Date?,
  chain: Layout?,
}

fn NewGame.first_night(self, now: Moment) -> Moment {
  today = calendar.today(@time_zone, now)
  first_day = @first_day else today
  if not 0 <= time.days_between(today, first_day) <= 366 {
    fail bad_field(:bad_request, "first_day", "must be within the coming year")
  }

  calendar.night_after(@time_zone, first_day)
}

fn create(caller: SignedIn<Text>, request: Request, new: NewGame) -> Response {
  chosen = new.chain else layout.bicycles()
  chain = chosen.to_chain()
  plans = chosen.starting_plans(chain)

  // Players see the cards that the rehearsal leaves, so it's given no sales that are still secret.
  floor = request.compute(() => shift.opening_floor(chain.known_after(0), plans))

  database.write(request, caller, (state, tx) => {
    id = tx.new_id()
    state.games.insert(id, Game { trainer: tx.user_id, next_shift_at: new.first_night(tx.now) })
    state.setups.insert(id, Private(id, Setup {
      name: new.name,
      shifts: new.shifts,
      time_zone: new.time_zone,
      chain,
      starting_plans: plans,
    }))

    state.floors.insert(id, Private(id, floor))
    state.steady_floors.insert(id, Private(id, SteadyFloor(floor)))
    for workshop, plan in plans { state.plans.insert((id, workshop), Private(id, plan)) }
    Created(game_view(state, tx.members, access.writer_for(state, tx, id))).respond()
  })
}

// `workshop` is the one that the caller manages.
data GameSummary { id: Text, name: Text, is_trainer: Bool, workshop: Text? }
data GameList { games: List<GameSummary> }
GameList is Json { writes_null = true }

fn list(caller: SignedIn<Text>, request: Request) -> GameList {
  database.read(request, state => {
    var seats = Map<Text, Int?>()
    for id in state.games.all_with_key(it => it.trainer, caller.id).keys() { seats[id] = none }
    for (id, workshop) in state.seats_of(caller.id) { seats[id] = workshop }

    GameList {
      games: seats.map((id, seat) => {
        setup = access.viewer_for(state, caller, id).setup(state)
        GameSummary {
          id,
          name: setup.name,
          is_trainer: state.is_trainer(caller.id, id),
          workshop: seat.map(workshop => setup.chain.workshops[workshop].name),
        }
      }),
    }
  })
}

fn show(caller: SignedIn<Text>, request: Request, game: Str) -> GameView {
  people = database.members()
  database.read(request, state => game_view(state, people, access.viewer_for(state, caller, game)))
}

fn delete(caller: SignedIn<Text>, request: Request, game: Str) -> Response {
  database.write(request, caller, (state, tx) => {
    access.writer_for(state, tx, game).permit(state, :run_game)
    state.remove_game(game)
    http.empty(204)
  })
}
