// The steps that scenes share. A scene runs the real server on a simulated network, disk and clock.
// `game` is always a game's path, as in "/games/ID".
import json
import server/scenarios { Reply, TestClient, anonymous, as_user }
import ../main
import ./bodies { GameBody, bicycle_game, knife_game, tool_game }

pub fn with_server(scene: fn()) { scenarios.run(main.main, scene) }

pub fn sign_up(name: Str) -> TestClient {
  as_user(name).with_login(anonymous().post("/join", "name={name}&password={name}+password", :form))
}

pub fn post_game(trainer: TestClient, body: GameBody) -> Reply {
  trainer.post("/games", json.encode(body))
}

pub fn path_of(created: Reply) -> Text { "/games/" + created.text_at("id") }

// Creates a game, runs its first shifts, and returns its path.
pub fn new_game(trainer: TestClient, body: GameBody = bicycle_game(), shifts_run: Int = 0) -> Text {
  game = path_of(post_game(trainer, body))
  run_shifts(trainer, game, 1, shifts_run)
  game
}

pub fn set_plan(client: TestClient, game: Str, workshop: Str, plan: Str) -> Reply {
  client.put("{game}/workshops/{workshop}/plan", plan)
}

pub fn run_shift(client: TestClient, game: Str, number: Int) -> Reply {
  client.post("{game}/shifts", json.object().put("shift", number).finish())
}

// Expects each shift from `first` to `last` to run.
pub fn run_shifts(trainer: TestClient, game: Str, first: Int, last: Int) {
  for number in first..=last { expect run_shift(trainer, game, number).status() == 201 }
}

pub fn invite(trainer: TestClient, game: Str, workshop: Str) -> Reply {
  trainer.post("{game}/workshops/{workshop}/invitation", "")
}

pub fn seat(trainer: TestClient, game: Str, workshop: Str, player: TestClient) -> Int {
  player.post("/seats", invite(trainer, game, workshop).body).status()
}

// Tess trains a knife game, in which Ann has the forge and Bo the shop.
pub data Class { game: Text, tess: TestClient, ann: TestClient, bo: TestClient }

pub fn knife_class(minutes: Int = 10, sales: [Int] = [8]) -> Class {
  (tess, ann, bo) = (sign_up("tess"), sign_up("ann"), sign_up("bo"))
  game = new_game(tess, knife_game(minutes, sales))
  expect seat(tess, game, "forge", ann) == 201 and seat(tess, game, "shop", bo) == 201
  Class { game, tess, ann, bo }
}

// Each of `plans` is a workshop's name and its plan.
pub fn what_if(
  client: TestClient,
  game: Str,
  from_shift: Int,
  plans: [(Text, Text)],
  through: Int? = none,
) -> Reply {
  entries = plans.map(((workshop, plan)) => "\"{workshop}\":{plan}").join(",")
  ahead = through.map(number => "\"through_shift\":{number},") else ""
  client.post("{game}/what-if", "\{\"from_shift\":{from_shift},{ahead}\"plans\":\{{entries}}}")
}

// Returns the path of a tool game that has run two of its five shifts.
pub fn two_of_five(trainer: TestClient, sales: [Int] = [6, 12]) -> Text {
  new_game(trainer, tool_game(sales, shifts: 5), shifts_run: 2)
}
