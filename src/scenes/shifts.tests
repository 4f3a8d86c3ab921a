// The shifts that a trainer runs by hand.
import tasks
import server/scenarios
import ./bodies { bicycle_game, plan_json }
import ./steps {
  Class, knife_class, path_of, post_game, run_shift, run_shifts, set_plan, sign_up, with_server,
}

with scenarios

test "the trainer runs each shift once and in order, until the game is over" {
  with_server(() => {
    Class { game, tess, ann, .. } = knife_class()
    expect run_shift(ann, game, 1).status() == 403
    expect run_shift(tess, game, 2).text_at("error") == "not_next"
    expect ann.get("{game}/shifts/1").status() == 404

    for number in 1..=3 { expect run_shift(tess, game, number).status() == 201 }
    expect ann.get(game).int_at("shifts_run") == 3
    expect run_shift(tess, game, 4).text_at("error") == "game_over"
    expect set_plan(ann, game, "forge", plan_json([("blade", 5, 2)])).status() == 409
    expect tess.delete(game).status() == 204
  })
}

test "shifts that are run by hand move the cards, and leave the night's shift when it was due" {
  with_server(() => {
    tess = sign_up("tess")
    created = post_game(tess, bicycle_game())
    game = path_of(created)
    run_shifts(tess, game, 1, 2)
    expect tess.get(game).text_at("next_shift_at") == created.text_at("next_shift_at")

    again = run_shift(tess, game, 2)
    expect again.status() == 409 and again.text_at("error") == "not_next"
    expect again.text_at("message") == "shift 3 is next"

    board = tess.get("{game}/workshops/paint")
    expect board.text_at("set_up_for") == "black-frame"
    expect board.json_at("cards.black-frame")
      == `{"free":[5,1],"in_work":[4],"shipping":[3],"stocked":[2],"returning":[]}`
  })
}

test "plans and two calls for one shift, all at once, lose no plan and run one shift" {
  with_server(() => {
    Class { game, tess, ann, bo } = knife_class()
    (blades, knives) = (plan_json([("blade", 5, 2)]), plan_json([("knife", 6, 3)]))
    replies = simulate(only: [], () => tasks.map_index(4, i => match i {
      0 => set_plan(ann, game, "forge", blades)
      1 => set_plan(bo, game, "shop", knives)
      else => run_shift(tess, game, 1)
    }))

    expect replies.map(reply => reply.status()).sorted() == [200, 200, 201, 409]

    expect run_shift(tess, game, 2).status() == 201
    debrief = tess.get("{game}/shifts/2")
    expect debrief.json_at("workshops.0.plan") == blades
    expect debrief.json_at("workshops.1.plan") == knives
  })
}
