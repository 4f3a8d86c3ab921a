// The stored data, and the rules that every change to it has to pass.
import error
import server/private_rows { Private }
import server/saved_state { Tx }
import server/store
import ./calendar { TimeZone }
import ./chain { Chain, WorkshopId, max_shifts }
import ./floor { Floor }
import ./plan { Plan }
import ./shift_record { ShiftRecord }
import ./steady { SteadyFloor }

const max_games_per_trainer = 50
const max_seats_per_player = 50

// `next_shift_at` is none once the game is over.
pub data Game { trainer: Text, next_shift_at: Moment? }
pub data GameIndexes { trainer: store.Index<Text>, next_shift: store.Due }

pub GameIndexes is store.Indexes<Text, Game> {
  fn add_keys(edit self, _id: Text, game: Game) {
    @trainer.add(game.trainer)
    @next_shift.add(game.next_shift_at)
  }
}

pub type GameName = Text where 1 <= it.char_count() <= 100
pub type ShiftCount = Int where 1 <= it <= max_shifts

// What the trainer chose, which never changes.
pub data Setup {
  name: GameName,
  shifts: ShiftCount,
  time_zone: TimeZone,
  chain: Chain,
  starting_plans: List<Plan>? = none,  // the rehearsal's. Games from before what-ifs have none.
}

// Fails with 404 if the game has no such workshop.
pub fn Setup.workshop_named(self, name: Str) -> WorkshopId {
  error.found(@chain.find_workshop(name))
}

pub fn Setup.check_not_over(self, shifts_run: Int) {
  if shifts_run >= @shifts { fail error.conflict("the game is over", code: "game_over") }
}

// Returns the number of the next shift, or fails with 409 if the game is over.
pub fn Setup.shift_after(self, shifts_run: Int) -> Int {
  @check_not_over(shifts_run)
  shifts_run + 1
}

pub data SeatIndexes { member_and_game: store.Index<(Text, Text)> }

pub SeatIndexes is store.Indexes<(Text, Int), Text> {
  fn add_keys(edit self, seat: (Text, Int), member: Text) {
    @member_and_game.add_unique((member, seat.0))  // A player manages one workshop in a game.
  }
}

pub data InvitationIndexes { hash: store.Index<Text> }

pub InvitationIndexes is store.Indexes<(Text, Int), Text> {
  fn add_keys(edit self, _seat: (Text, Int), hash: Text) { @hash.add_unique(hash) }
}

// Each key is, or begins with, a game's id. A `Private` row belongs to that game, and can only be
// read through access.stet.
pub type State {
  pub games: store.Table<Text, Game, store.InMemory, GameIndexes> = store.Table(),
  pub setups: store.Table<Text, Private<Setup>> = store.Table(),
  pub floors: store.Table<Text, Private<Floor>> = store.Table(),
  pub steady_floors: store.Table<Text, Private<SteadyFloor>> = store.Table(),
  pub reports: store.Table<(Text, Int), Private<ShiftRecord>> = store.Table(),

  // Each workshop's plan for the next shift.
  pub plans: store.Table<(Text, Int), Private<Plan>> = store.Table(),

  // The id of each workshop's manager.
  pub seats: store.Table<(Text, Int), Text, store.InMemory, SeatIndexes> = store.Table(),

  // The hash of the code that lets someone take a vacant workshop.
  pub invitations: store.Table<(Text, Int), Text, store.InMemory, InvitationIndexes> =
    store.Table(),
}

// Games that were saved under the removed names have no steady floor, and can't be given one, since
// their opening state wasn't kept.
pub State is store.Tables {
  games as "games_2"
  setups as "setups_2"
  floors as "floors_2"
  reports as "reports_2"
  plans as "plans_2"
  seats as "seats_2"
  invitations as "invitations_2"
  removed = ["games", "setups", "floors", "reports", "plans", "seats", "invitations"]
}

pub const database = saved_state.Database<State>.new()

pub fn State.shifts_run(self, game: Str) -> Int { @reports.count_under(game) }

pub fn State.seats_of(self, member: Str) -> List<(Text, Int)> {
  claim every seat in result { @seats.row(seat) == member }

  @seats.all_by(it => it.member_and_game).under(member).keys()
}

pub fn State.is_trainer(self, member: Str, game: Str) -> Bool {
  claim result == (@games.row(game) is some(row) and row.trainer == member)

  @games.get(game)?.trainer == member
}

pub fn State.is_player(self, member: Str, game: Str) -> Bool {
  claim result == any workshop: Int { @seats.row((game, workshop)) == member }

  @seats.count_by(it => it.member_and_game, (member, game)) > 0
}

// A workshop is planned by its manager, or by the trainer while it has none.
pub fn State.planner(self, game: Str, workshop: Int) -> Text? {
  // The routes and the rules both call this, so neither would notice a mistake in it.
  claim if @seats.row((game, workshop)) is some(manager) {
    result == manager
  } else {
    result == @games.row(game)?.trainer
  }

  @seats.get((game, workshop)) else @games.get(game)?.trainer
}

pub fn State.remove_game(edit self, id: Str) {
  // A new table won't compile until it's listed here.
  State {
    games: _,
    setups: _,
    floors: _,
    steady_floors: _,
    reports: _,
    plans: _,
    seats: _,
    invitations: _,
  } = self

  @games.remove(id)
  @setups.remove(id)
  @floors.remove(id)
  @steady_floors.remove(id)
  _ = @reports.remove_range(:under(id))
  _ = @plans.remove_range(:under(id))
  _ = @seats.remove_range(:under(id))
  _ = @invitations.remove_range(:under(id))
}

// A removed member's games go with them, and their workshops are left vacant. The library calls
// this as that member.
pub fn State.remove_member(edit self, edit tx: Tx, _member_id: Str) {
  // Nobody else loses a seat, unless it was in one of those games.
  claim every seat: (Text, Int) {
    @seats.row(seat) == (old @seats).row(seat)
      or (@seats.row(seat) is none
        and ((old @seats).row(seat) == tx.user_id or (old self).is_trainer(tx.user_id, seat.0)))
  }

  // Cards go only with their game.
  claim every game: Text {
    ((old @games).has(game) and not @games.has(game))
      or (identical(@floors.row(game), (old @floors).row(game))
        and identical(@steady_floors.row(game), (old @steady_floors).row(game)))
  }

  for id in @games.all_with_key(it => it.trainer, tx.user_id).keys() { @remove_game(id) }
  for seat in @seats_of(tx.user_id) { @seats.remove(seat) }
}

// A change may if it creates or deletes the game, or runs a shift of it.
fn may_move_cards(before: State, after: State, game: Str) -> Bool {
  after.games.has(game) != before.games.has(game)
    or after.shifts_run(game) > before.shifts_run(game)
}

// This is all that the rules read of a game's private rows.
fn has_shift(state: State, game: Str, number: Int) -> Bool {
  row = state.setups.get(game) else return false
  row.read(private_rows.read_as(game)) is some(setup) and number <= setup.shifts
}

pub State is saved_state.Stored {
  keeps_members = true

  fn rules(before: State, after: State, edit tx: Tx) {
    // A new table won't compile until it's listed here.
    State { games, setups, floors, steady_floors, reports, plans, seats, invitations } = after

    only_trainer = games.all_changes(before.games, (_, was, now) => match (was, now) {
      (some(old_game), some(new_game)) => old_game.trainer == new_game.trainer
      (some(game), none) | (none, some(game)) => game.trainer == tx.user_id
      (none, none) => true
    })

    kept_only_trainer = tx.keeps_rule("only its trainer creates or deletes a game", only_trainer)
    proved require kept_only_trainer

    setup_is_fixed =
      setups.all_changes(before.setups, (id, _, _) => games.has(id) != before.games.has(id))
    kept_setup_is_fixed = tx.keeps_rule("a game's setup never changes", setup_is_fixed)
    proved require kept_setup_is_fixed

    run_once = reports.all_changes(before.reports, ((game, number), was, now) => {
      if games.has(game) {
        was is none and number == before.shifts_run(game) + 1
      } else {
        now is none
      }
    })

    kept_run_once =
      tx.keeps_rule("shifts run once and in order, and their reports never change", run_once)
    proved require kept_run_once

    within_game = reports.all_changes(before.reports, ((game, number), _, now) => {
      now is none or has_shift(before, game, number)
    })

    kept_within_game = tx.keeps_rule("no shift runs past its game's end", within_game)
    proved require kept_within_game

    moved_by_shift = floors.all_changes(
      before.floors,
      (game, _, _) => may_move_cards(before, after, game),
    )
      and steady_floors.all_changes(
        before.steady_floors,
        (game, _, _) => may_move_cards(before, after, game),
      )

    kept_moved_by_shift = tx.keeps_rule("only a shift moves cards", moved_by_shift)
    proved require kept_moved_by_shift

    only_planner = plans.all_changes(before.plans, ((game, workshop), _, _) => {
      games.has(game) != before.games.has(game) or before.planner(game, workshop) == tx.user_id
    })

    kept_only_planner = tx.keeps_rule("only its manager changes a workshop's plan", only_planner)
    proved require kept_only_planner

    trainer_invites = invitations.all_changes(before.invitations, ((game, _), _, now) => {
      now is none or before.is_trainer(tx.user_id, game)
    })

    kept_trainer_invites = tx.keeps_rule("only the trainer invites players", trainer_invites)
    proved require kept_trainer_invites

    seated_fairly = seats.all_changes(before.seats, (seat, was, now) => match now {
      some(member) =>
        member == tx.user_id and before.invitations.has(seat) and not invitations.has(seat)
      none => was == tx.user_id or before.is_trainer(tx.user_id, seat.0)
    })

    kept_seated_fairly = tx.keeps_rule(
      "a seat uses up an invitation, and only its player or trainer ends it",
      seated_fairly,
    )
    proved require kept_seated_fairly

    tx.guard_rule(
      "a player's seats are within the quota",
      after.seats_of(tx.user_id).size <= max_seats_per_player,
      message: "You're in too many games. Leave an old one first.",
    )

    tx.guard_rule(
      "a trainer's games are within the quota",
      games.count_by(it => it.trainer, tx.user_id) <= max_games_per_trainer,
      message: "You have too many games. Delete an old one first.",
    )
  }
}
