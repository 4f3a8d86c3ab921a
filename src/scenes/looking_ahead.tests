// What-ifs that run on into shifts ahead, and the sales that they suppose.
import json
import server/scenarios
import ./bodies { bicycle_game, forge_with, light_to_dark, plan_json, tool_and_jig_game, tool_game }
import ./replies { assumed_sales, cost_and_missed, of_each_workshop, score_in, summary }
import ./steps {
  new_game, run_shift, run_shifts, seat, set_plan, sign_up, two_of_five, what_if, with_server,
}

with scenarios

fn bikes_from(first_shift: Int, white: Int, red: Int, black: Int) -> Text {
  orders = json.object().put("white-bike", white).put("red-bike", red).put("black-bike", black)
  json.object().put("first_shift", first_shift).object("orders", orders).finish()
}

test "a player can try a plan before the first shift, and nothing changes" {
  with_server(() => {
    (tess, ann) = (sign_up("tess"), sign_up("ann"))
    game = new_game(tess)
    expect seat(tess, game, "paint", ann) == 201
    board = ann.get("{game}/workshops/paint").body

    untouched = what_if(ann, game, 1, [], through: 4)
    expect untouched.int_at("ordered") == 120
    expect summary(untouched) == "1094 by [207,244,345,298], 10 missed"
    expect summary(what_if(ann, game, 1, [("paint", light_to_dark())], through: 4))
      == "677 by [158,164,176,179], 0 missed"
    expect summary(what_if(ann, game, 3, [("paint", light_to_dark())], through: 4))
      == "797 by [207,244,191,155], 4 missed"

    expect summary(ann.get("{game}/score")) == "0 by [], 0 missed"
    expect ann.get("{game}/workshops/paint").body == board
    run_shifts(tess, game, 1, 4)
    expect ann.get("{game}/score").body == score_in(untouched)
  })
}

test "the bicycle factory's last shifts run on the plan that paint has set for tonight" {
  with_server(() => {
    tess = sign_up("tess")
    game = new_game(tess, bicycle_game(), shifts_run: 16)
    expect set_plan(tess, game, "paint", light_to_dark()).status() == 200
    ahead = what_if(tess, game, 17, [], through: 20)
    expect cost_and_missed(ahead) == (6_617, 75)
    expect json.decode<List<Int>>(ahead.json_at("by_shift"))[16..] == [286, 190, 241, 246]

    kept = plan_json([("black-frame", 5, 4), ("red-frame", 5, 4), ("white-frame", 5, 4)])
    expect cost_and_missed(what_if(tess, game, 17, [("paint", kept)], through: 20)) == (7_427, 91)

    so_far = what_if(tess, game, 1, [])
    expect so_far.int_at("cost") == 5_654 and so_far.body == tess.get("{game}/score").body
  })
}

test "a what-if runs on from the cards and stock that its replay left" {
  with_server(() => {
    tess = sign_up("tess")
    game = two_of_five(tess)
    untouched = what_if(tess, game, 1, [], through: 5)
    expect untouched.int_at("ordered") == 54
    expect summary(untouched) == "1414 by [8,203,401,401,401], 14 missed"

    for (from_shift, through, cost, by_shift) in [
      (2, 5, 818, "[8,104,202,302,202]"),
      (2, 3, 314, "[8,104,202]"),
      (4, 5, 1_116, "[8,203,401,302,202]"),
    ] {
      answer = what_if(tess, game, from_shift, forge_with(6), through)
      expect answer.int_at("cost") == cost and answer.json_at("by_shift") == by_shift
      expect of_each_workshop(answer, "cost").sum() == cost
    }
  })
}

test "tonight's plan counts only in shifts ahead, until another takes over" {
  with_server(() => {
    tess = sign_up("tess")
    game = two_of_five(tess)
    expect set_plan(tess, game, "forge", plan_json([("blank", 6, 1)])).status() == 200
    for (answer, cost, by_shift) in [
      (what_if(tess, game, 1, [], through: 5), 1_017, "[8,203,302,202,302]"),
      (what_if(tess, game, 5, forge_with(1), through: 5), 1_117, "[8,203,302,202,402]"),
      (what_if(tess, game, 1, [], through: 2), 211, "[8,203]"),
    ] {
      expect answer.int_at("cost") == cost and answer.json_at("by_shift") == by_shift
    }

    expect what_if(tess, game, 1, [], through: 2).body == tess.get("{game}/score").body
  })
}

test "a what-if ends between the latest shift and the game's last" {
  with_server(() => {
    (tess, eve) = (sign_up("tess"), sign_up("eve"))
    game = two_of_five(tess)
    for through in ["0", "1", "6", "2.5", "-1", "null", `"3"`, "99999999999999999999"] {
      body = `{"from_shift":1,"through_shift":N,"plans":{}}`.replace("N", through)
      refused = tess.post("{game}/what-if", body)
      expect refused.status() == 400 and refused.text_at("field") == "through_shift"
      expect eve.post("{game}/what-if", body).status() == 404
    }

    for (refused, field) in [
      (what_if(tess, game, 5, [], through: 4), "from_shift"),
      (what_if(tess, game, 0, [], through: 4), "from_shift"),
      (what_if(tess, game, 3, []), "from_shift"),
      (what_if(tess, game, 7, [], through: 6), "through_shift"),
      (what_if(tess, new_game(tess), 1, [], through: 0), "through_shift"),
      (what_if(tess, game, 3, forge_with(41), through: 4), "plans.forge.order[0].cards"),
    ] {
      expect refused.status() == 400 and refused.text_at("field") == field
    }

    expect what_if(eve, game, 1, [], through: 5).status() == 404

    run_shifts(tess, game, 3, 5)
    at_the_end = what_if(tess, game, 2, forge_with(6), through: 5)
    expect at_the_end.int_at("cost") == 818
    expect at_the_end.body == what_if(tess, game, 2, forge_with(6)).body
  })
}

test "shifts ahead repeat the latest sales, and not those that are really to come" {
  with_server(() => {
    tess = sign_up("tess")
    rising = two_of_five(tess, [6, 12, 40, 0, 3])
    expect what_if(tess, rising, 1, [], through: 5).body
      == what_if(tess, two_of_five(tess), 1, [], through: 5).body

    _ = run_shift(tess, rising, 3)
    expect what_if(tess, rising, 1, [], through: 5).int_at("ordered") == 6 + 12 + 3 * 40
    expect what_if(tess, new_game(tess, tool_game()), 1, [], through: 3).int_at("ordered") == 3 * 6
  })
}

test "before any shift has run, only the first one's sales are known" {
  with_server(() => {
    tess = sign_up("tess")
    game = new_game(tess)
    (first, four) = (what_if(tess, game, 1, [], through: 1), what_if(tess, game, 1, [], through: 4))
    expect first.int_at("cost") == 207 and assumed_sales(first) is none
    expect four.int_at("cost") == 1_094
    expect assumed_sales(four)
      == `{"first_shift":2,"orders":{"white-bike":10,"red-bike":10,"black-bike":10}}`
  })
}

test "a plan that looks like a saving comes with the sales that it was tried on" {
  with_server(() => {
    tess = sign_up("tess")
    game = new_game(tess)
    expect set_plan(tess, game, "paint", light_to_dark()).status() == 200
    run_shifts(tess, game, 1, 4)

    lean: List<(Text, Text)> = [
      ("assembly", plan_json([("white-bike", 2, 2), ("red-bike", 2, 2), ("black-bike", 2, 2)])),
    ]
    for (answer, cost) in [
      (what_if(tess, game, 5, [], through: 20), 3_545),
      (what_if(tess, game, 5, lean, through: 20), 2_975),
    ] {
      expect answer.int_at("cost") == cost and assumed_sales(answer) == bikes_from(5, 10, 10, 10)
    }

    score = tess.get("{game}/score")
    expect score.int_at("cost") == 677 and assumed_sales(score) is none
    expect what_if(tess, game, 1, [], through: 4).body == score.body
    expect what_if(tess, game, 1, []).body == score.body

    run_shifts(tess, game, 5, 5)
    risen = what_if(tess, game, 6, [], through: 20)
    expect risen.int_at("cost") == 3_658 and assumed_sales(risen) == bikes_from(6, 11, 11, 11)

    // Sales won't change again, but nobody knows that yet.
    run_shifts(tess, game, 6, 16)
    settled = what_if(tess, game, 17, [], through: 20)
    expect settled.int_at("cost") == 3_471 and assumed_sales(settled) == bikes_from(17, 11, 10, 12)

    run_shifts(tess, game, 17, 20)
    exact = what_if(tess, game, 17, [], through: 20)
    expect exact.int_at("cost") == 3_471 and assumed_sales(exact) is none
    expect what_if(tess, game, 5, lean).int_at("cost") == 4_688
  })
}

test "assumed sales leave out a part with no orders, even if it will have some" {
  with_server(() => {
    tess = sign_up("tess")
    games = [tool_and_jig_game([6, 0, 9], [0, 0, 4]), tool_and_jig_game([6, 0], [0])].map(
      body => new_game(tess, body)
    )
    for (number, ordered, assumed) in [
      (1, 30, `{"first_shift":2,"orders":{"tool":6}}`),
      (2, 6, `{"first_shift":3,"orders":{}}`),
    ] {
      for game in games { run_shifts(tess, game, number, number) }
      answer = what_if(tess, games[0], 1, [], through: 5)
      expect answer.int_at("ordered") == ordered and assumed_sales(answer) == assumed
      expect what_if(tess, games[1], 1, [], through: 5).body == answer.body
    }
  })
}
