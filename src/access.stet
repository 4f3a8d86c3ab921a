// Who may see and do what in a game. Other modules look inside its rows only through a Viewer.
import error
import server/http { SignedIn }
import server/private_rows { Private, Reader }
import server/saved_state { Tx }
import ./state { Setup, State }

// Someone who takes part in a game.
pub check Viewer { reader: Reader }

// Anyone else gets 404, as if the game didn't exist.
pub fn viewer_for(state: State, caller: SignedIn<Text>, game: Str) -> Viewer {
  admit(state, caller.id, game)
}

// The same for whoever a change is made for.
pub fn writer_for(state: State, tx: Tx, game: Str) -> Viewer { admit(state, tx.user_id, game) }

fn admit(state: State, user: Str, game: Str) -> Viewer {
  claim if succeeds { result.reader.owner == game }
  claim succeeds == (state.games.get(game) is some(found) and found.trainer == user)

  is_trainer = error.found(state.games.get(game)).trainer == user
  if not is_trainer { fail error.not_found() }
  Viewer { reader: private_rows.read_as(game) }
}

pub fn Viewer.game(self) -> Str { @reader.owner }

pub fn Viewer.setup(self, state: State) -> Setup { @open(state.setups.get(@game())) }

fn Viewer.open<T: Copy + Owned>(self, row: Private<T>?) -> T {
  stored = row else panic("a game has all of its rows")
  stored.read(@reader) else panic("a game's rows belong to it")
}
