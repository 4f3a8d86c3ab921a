// The stored data, and the rules that every change to it has to pass.
import server/private_rows { Private }
import server/saved_state { Tx }
import server/store
import ./chain { Chain, max_shifts }

const max_games_per_trainer = 50

pub data Game { trainer: Text }
pub data GameIndexes { trainer: store.Index<Text> }

pub GameIndexes is store.Indexes<Text, Game> {
  fn add_keys(edit self, _id: Text, game: Game) { @trainer.add(game.trainer) }
}

pub type GameName = Text where 1 <= it.char_count() <= 100
pub type ShiftCount = Int where 1 <= it <= max_shifts

// What the trainer chose, which never changes.
pub data Setup { name: GameName, shifts: ShiftCount, chain: Chain }

// Each key is, or begins with, a game's id. A `Private` row belongs to that game, and can only be
// read through access.stet.
pub type State {
  pub games: store.Table<Text, Game, store.InMemory, GameIndexes> = store.Table(),
  pub setups: store.Table<Text, Private<Setup>> = store.Table(),
}

pub State is store.Tables

pub const database = saved_state.Database<State>.new()

pub fn State.remove_game(edit self, id: Str) {
  State { games: _, setups: _ } = self  // A new table won't compile until it's listed here.
  @games.remove(id)
  @setups.remove(id)
}

// A removed member's games go with them. The library calls this as that member.
pub fn State.remove_member(edit self, edit tx: Tx, _member_id: Str) {
  for id in @games.all_with_key(it => it.trainer, tx.user_id).keys() { @remove_game(id) }
}

pub State is saved_state.Stored {
  keeps_members = true

  fn rules(before: State, after: State, edit tx: Tx) {
    State { games, setups } = after  // A new table won't compile until it's listed here.

    only_trainer = games.all_changes(before.games, (_, was, now) => match (was, now) {
      (some(old_game), some(new_game)) => old_game.trainer == new_game.trainer
      (some(game), none) | (none, some(game)) => game.trainer == tx.user_id
      (none, none) => true
    })

    tx.guard_rule("only its trainer creates or deletes a game", only_trainer)

    setup_is_fixed =
      setups.all_changes(before.setups, (id, _, _) => games.has(id) != before.games.has(id))
    tx.guard_rule("a game's setup never changes", setup_is_fixed)

    tx.guard_rule(
      "a trainer's games are within the quota",
      games.count_by(it => it.trainer, tx.user_id) <= max_games_per_trainer,
      message: "You have too many games. Delete an old one first.",
    )
  }
}
