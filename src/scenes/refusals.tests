// The exact words of the refusals that name a field.
import server/scenarios { Reply }
import ./bodies { GameBody, PartBody, custom_game, plan_json }
import ./steps { new_game, post_game, set_plan, sign_up, what_if, with_server }

with scenarios

fn one_shop(cards: Int? = none, batch: Int? = none) -> GameBody {
  custom_game([("shop", [PartBody { name: "tool", minutes_per_bin: 5, sales: [8], cards, batch }])])
}

fn expect_refusal(reply: Reply, code: Str, field: Str, reason: Str) {
  expect reply.status() == 400
  expect reply.text_at("error") == code and reply.text_at("field") == field
  expect reply.text_at("message") == "{field}: {reason}"
}

test "a plan that could jam is refused in the same words, wherever it's sent" {
  with_server(() => {
    tess = sign_up("tess")
    (game, plan) = (new_game(tess, one_shop()), plan_json([("tool", 3, 4)]))
    for (refused, code, field) in [
      (
        post_game(tess, one_shop(cards: 3, batch: 4)),
        "bad_chain",
        "chain.workshops[0].parts[0].cards",
      ),
      (set_plan(tess, game, "shop", plan), "bad_plan", "order[0].cards"),
      (
        what_if(tess, game, 1, [("shop", plan)], through: 1),
        "bad_plan",
        "plans.shop.order[0].cards",
      ),
    ] {
      expect_refusal(refused, code, field, "must be at least 4, or the line could jam")
    }
  })
}

test "a shift or a day that's out of range is a bad request, which says what would do" {
  with_server(() => {
    tess = sign_up("tess")
    game = new_game(tess, one_shop())
    long_ago = GameBody { ..one_shop(), first_day: "2020-01-01" }
    for (refused, field, reason) in [
      (what_if(tess, game, 1, [], through: 21), "through_shift", "must be from 1 to 20"),
      (what_if(tess, game, 1, []), "from_shift", "must be a shift that has run"),
      (post_game(tess, long_ago), "first_day", "must be within the coming year"),
    ] {
      expect_refusal(refused, "bad_request", field, reason)
    }
  })
}
