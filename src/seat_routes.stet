// The routes that put a player in charge of a workshop, and take them out again. It takes a code
// from the trainer, so nobody joins a game uninvited, or is put in one without asking.
import codec
import error
import json { Json }
import sha256
import server/http { Created, Reply, Request, Response, SignedIn }
import server/verbs { Verbs }
import ./access
import ./state { database }

pub fn add_routes(edit router: http.Router<Text>) {
  router.write("POST /games/:game/workshops/:workshop/invitation", invite)
  router.write("POST /seats", take_seat)
  router.write("DELETE /games/:game/workshops/:workshop/manager", unseat)
}

data Invitation is Json { code: Text }

fn Invitation.hash(self) -> Text { codec.hex(sha256.sha256(@code)) }

// A new invitation replaces the workshop's last one.
fn invite(caller: SignedIn<Text>, request: Request, game: Str, workshop: Str) -> Response {
  database.write(request, caller, (state, tx) => {
    viewer = access.writer_for(state, tx, game)
    id = viewer.setup(state).workshop_named(workshop)
    viewer.permit(state, :run_game)
    if state.seats.has((game, id)) {
      fail error.conflict("the workshop already has a manager", code: "has_manager")
    }

    invitation = Invitation { code: codec.hex(Random.bytes(16)) }
    state.invitations.put((game, id), invitation.hash())
    tx.mark_response_secret()
    Created(invitation).respond()
  })
}

data Seat is Json { game: Text, workshop: Text }

fn take_seat(caller: SignedIn<Text>, request: Request, invitation: Invitation) -> Response {
  database.write(request, caller, (state, tx) => {
    ((game, id), _) = error.found(state.invitations.find(it => it.hash, invitation.hash()))
    if state.is_player(tx.user_id, game) {
      fail error.conflict("you already manage a workshop in this game", code: "already_seated")
    }

    state.invitations.remove((game, id))
    state.seats.insert((game, id), tx.user_id)
    setup = access.writer_for(state, tx, game).setup(state)
    Created(Seat { game, workshop: setup.chain.workshops[id].name }).respond()
  })
}

fn unseat(caller: SignedIn<Text>, request: Request, game: Str, workshop: Str) -> Response {
  database.write(request, caller, (state, tx) => {
    viewer = access.writer_for(state, tx, game)
    id = viewer.setup(state).workshop_named(workshop)
    viewer.permit(state, :unseat(id))

    tx.withhold_stored_responses(error.found(state.seats.get((game, id))))
    state.seats.remove((game, id))
    http.empty(204)
  })
}
