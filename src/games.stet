// The routes that create, show and delete games.
import json { Json }
import server/http { Created, Reply, Request, Response, SignedIn }
import server/verbs { Verbs }
import ./state { Game, database }

pub fn add_routes(edit router: http.Router<Text>) { router.write("POST /games", create) }

data GameView is Json { id: Text }

fn create(caller: SignedIn<Text>, request: Request) -> Response {
  database.write(request, caller, (state, tx) => {
    id = tx.new_id()
    state.games.insert(id, Game { trainer: tx.user_id })
    Created(GameView { id }).respond()
  })
}
