// These tests break each rule in `State.rules` on purpose. The routes never do, so nothing else
// would notice if a rule were weakened or removed.

import ./samples
import ./shift { PartReport }

// Tess trains the game "g", which has had one shift, and Ann manages its workshop 0. There's an
// invitation to workshop 1.
fn one_game() -> State {
  var state = State {}
  add_game(edit state, "g", "tess")
  set_up(edit state, "March")
  add_report(edit state, 1)
  for workshop in 0..2 { replan(edit state, workshop, 1) }
  state.seats.put(("g", 0), "ann")
  state.invitations.put(("g", 1), "hash")
  state
}

fn add_game(edit state: State, id: Str, trainer: Str) {
  state.games.put(id, Game { trainer, next_shift_at: none })
}

fn set_up(edit state: State, take name: GameName) {
  state.setups.put("g", Private("g", Setup {
    name,
    shifts: 20,
    time_zone: "UTC",
    chain: samples.mill_and_assembly().to_chain(),
  }))
}

fn replan(edit state: State, workshop: Int, cards: Int) {
  state.plans.put(("g", workshop), Private("g", samples.plan_of([(0, cards, 1)])))
}

fn record_of(take parts: List<PartReport>) -> ShiftRecord {
  ShiftRecord { workshops: [], parts, made_if_steady: [] }
}

fn add_report(edit state: State, shift: Int) {
  state.reports.put(("g", shift), Private("g", record_of([])))
}

fn is_allowed(user_id: Str, make_edit: fn(edit State)) -> Bool {
  before = one_game()
  var after = copy before, tx = saved_state.fake_tx(user_id, Moment.epoch())
  make_edit(edit after)
  saved_state.run_rules(before, after, edit tx)
  tx.broken_rule is none
}

test "only its trainer creates or deletes a game" {
  expect is_allowed("tess", state => state.remove_game("g"))
  expect not is_allowed("ann", state => state.remove_game("g"))
  expect not is_allowed("ann", state => add_game(edit state, "h", "tess"))
  expect not is_allowed("ann", state => add_game(edit state, "g", "ann"))
}

test "a trainer has at most 50 games" {
  expect is_allowed("tess", state => for i in 1..50 { add_game(edit state, "{i}", "tess") })
  expect not is_allowed("tess", state => for i in 1..51 { add_game(edit state, "{i}", "tess") })
}

test "a removed trainer's games are deleted, and nobody else's are" {
  var state = one_game(), tx = saved_state.fake_tx("tess", Moment.epoch())
  add_game(edit state, "h", "ann")
  state.remove_member(edit tx, "tess")
  expect state.games.all().keys() == ["h"]
}

test "a game's setup never changes" {
  expect not is_allowed("tess", state => set_up(edit state, "April"))
  expect not is_allowed("tess", state => state.setups.remove("g"))
}

test "only the trainer invites players" {
  expect is_allowed("tess", state => state.invitations.put(("g", 1), "other"))
  expect not is_allowed("ann", state => state.invitations.put(("g", 1), "other"))
}

fn take_seat(edit state: State, workshop: Int, member: Str) {
  state.invitations.remove(("g", workshop))
  state.seats.put(("g", workshop), member)
}

test "a seat uses up an invitation, and only its player or trainer ends it" {
  expect is_allowed("bo", state => take_seat(edit state, 1, "bo"))
  expect not is_allowed("bo", state => take_seat(edit state, 0, "bo"))
  expect not is_allowed("tess", state => take_seat(edit state, 1, "bo"))
  expect not is_allowed("bo", state => state.seats.put(("g", 1), "bo"))
  expect is_allowed(each("ann", "tess"), state => state.seats.remove(("g", 0)))
  expect not is_allowed("bo", state => state.seats.remove(("g", 0)))
}

test "only its manager changes a workshop's plan, or the trainer if it has none" {
  expect is_allowed("ann", state => replan(edit state, 0, 2))
  expect not is_allowed(each("tess", "bo"), state => replan(edit state, 0, 2))
  expect is_allowed("tess", state => replan(edit state, 1, 2))
  expect not is_allowed("ann", state => replan(edit state, 1, 2))
}

test "shifts run once and in order, and their reports never change" {
  expect is_allowed("tess", state => add_report(edit state, 2))
  expect not is_allowed("tess", state => add_report(edit state, 3))
  expect not is_allowed("tess", state => state.reports.remove(("g", 1)))

  rewritten = record_of([PartReport { opening_stock: 1, closing_stock: 1 }])
  expect not is_allowed("tess", state => state.reports.put(("g", 1), Private("g", rewritten)))
}

test "no shift runs past its game's end" {
  var before = one_game(), tx = saved_state.fake_tx(each("tess", ""), Moment.epoch())
  shifts_run = each(19, 20)
  for shift in 2..=shifts_run { add_report(edit before, shift) }
  var after = copy before
  add_report(edit after, shifts_run + 1)
  saved_state.run_rules(before, after, edit tx)
  expect (tx.broken_rule is none) == (shifts_run == 19)
}

test "a deleted game gets no more reports" {
  expect not is_allowed("tess", state => {
    state.remove_game("g")
    add_report(edit state, 2)
  })
}

test "only a shift moves cards" {
  expect not is_allowed("tess", state => state.floors.put("g", Private("g", Floor([]))))
  steady = SteadyFloor(Floor([]))
  expect not is_allowed("tess", state => state.steady_floors.put("g", Private("g", steady)))
}

test "a player has at most 50 seats" {
  var before = one_game(), tx = saved_state.fake_tx("bo", Moment.epoch())
  held = each(49, 50)
  for i in 0..held { before.seats.put(("{i}", 0), "bo") }
  var after = copy before
  take_seat(edit after, 1, "bo")
  saved_state.run_rules(before, after, edit tx)
  expect (tx.broken_rule is none) == (held == 49)
}

test "a deleted game leaves no rows behind" {
  var state = one_game()
  state.floors.put("g", Private("g", Floor([])))
  state.steady_floors.put("g", Private("g", SteadyFloor(Floor([]))))
  state.remove_game("g")
  State { games, setups, floors, steady_floors, reports, plans, seats, invitations } = state
  expect [
    games.size(),
    setups.size(),
    floors.size(),
    steady_floors.size(),
    reports.size(),
    plans.size(),
    seats.size(),
    invitations.size(),
  ].sum() == 0
}
