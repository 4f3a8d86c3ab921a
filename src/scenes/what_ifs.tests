// What-ifs that replay the shifts that have run.
import json
import server/scenarios { kill, start }
import ./bodies { PlanBody, bicycle_game, light_to_dark, plan_json, tool_game }
import ./replies { cost_and_missed, of_each_workshop, summary }
import ./steps { new_game, run_shifts, seat, set_plan, sign_up, what_if, with_server }

with scenarios

fn with_40_cards(plan: Str) -> Text {
  var edited = json.decode<PlanBody>(plan)
  for edit setting in edited.order { setting.cards = 40 }
  json.encode(edited)
}

test "a player can ask what if another workshop had planned otherwise, and nothing changes" {
  with_server(() => {
    (tess, ann) = (sign_up("tess"), sign_up("ann"))
    game = new_game(tess, tool_game(), shifts_run: 3)
    expect seat(tess, game, "shop", ann) == 201
    paths = ["score", "shifts/1", "shifts/2", "shifts/3", "workshops/forge", "workshops/shop"]
    before = paths.map(path => ann.get("{game}/{path}").body)

    six_blanks = plan_json([("blank", 6, 1)])
    from_second = what_if(ann, game, 2, [("forge", six_blanks)])
    expect from_second.status() == 200 and summary(from_second) == "314 by [8,104,202], 3 missed"
    expect of_each_workshop(from_second, "misses.machine_busy") == [3, 0]
    expect summary(what_if(tess, game, 1, [("forge", six_blanks)])) == "26 by [10,10,6], 0 missed"
    for from_shift in 1..=3 { expect what_if(ann, game, from_shift, []).body == before[0] }

    expect paths.map(path => ann.get("{game}/{path}").body) == before
  })
}

test "a what-if that can't be played is refused, naming the field" {
  with_server(() => {
    tess = sign_up("tess")
    game = new_game(tess, tool_game(), shifts_run: 3)
    (blanks, knives) = (plan_json([("blank", 6, 1)]), plan_json([("knife", 6, 1)]))
    for (refused, field) in [
      (what_if(tess, game, 0, []), "from_shift"),
      (what_if(tess, game, 4, []), "from_shift"),
      (what_if(tess, new_game(tess, tool_game()), 1, []), "from_shift"),
      (what_if(tess, new_game(tess, tool_game(), shifts_run: 2), 3, []), "from_shift"),
      (what_if(tess, game, 1, [("nowhere", blanks)]), "plans.nowhere"),
      (what_if(tess, game, 1, [("forge", blanks), ("shop", blanks)]), "plans.shop.order"),
      (what_if(tess, game, 1, [("shop", knives)]), "plans.shop.order"),
      (
        what_if(tess, game, 1, [("forge", plan_json([("blank", 1, 2)]))]),
        "plans.forge.order[0].cards",
      ),
      (
        what_if(tess, game, 1, [("forge", plan_json([("blank", 41, 1)]))]),
        "plans.forge.order[0].cards",
      ),
      (tess.post("{game}/what-if", `{"from_shift":1}`), "plans"),
    ] {
      expect refused.status() == 400 and refused.text_at("field") == field
    }
  })
}

test "painting light to dark would have paid, and 40 cards of everything wouldn't" {
  with_server(() => {
    (tess, ann) = (sign_up("tess"), sign_up("ann"))
    game = new_game(tess, bicycle_game(), shifts_run: 20)
    expect seat(tess, game, "mill", ann) == 201
    expect cost_and_missed(what_if(ann, game, 1, [("paint", light_to_dark())])) == (3_471, 4)
    expect cost_and_missed(what_if(ann, game, 11, [("paint", light_to_dark())])) == (5_418, 46)

    var plans: List<(Text, Text)> = [("paint", with_40_cards(light_to_dark()))]
    for name in ["mill", "machining", "welding", "wheels", "assembly"] {
      plans.push((name, with_40_cards(ann.get("{game}/workshops/{name}").json_at("plan"))))
    }

    expect cost_and_missed(what_if(ann, game, 1, plans)) == (13_621, 10)
  })
}

test "a what-if shows that assembly's batches caused misses that began elsewhere" {
  with_server(() => {
    tess = sign_up("tess")
    game = new_game(tess)
    for (workshop, plan, first, last) in [
      ("paint", light_to_dark(), 1, 3),
      (
        "assembly",
        plan_json([("white-bike", 8, 8), ("red-bike", 13, 12), ("black-bike", 2, 1)]),
        4,
        6,
      ),
      ("mill", plan_json([("tube", 24, 16), ("rim", 24, 16)]), 7, 10),
    ] {
      expect set_plan(tess, game, workshop, plan).status() == 200
      run_shifts(tess, game, first, last)
    }

    score = tess.get("{game}/score")
    expect cost_and_missed(score) == (4_150, 47)
    expect of_each_workshop(score, "miss_cost") == [0, 0, 7 * 50, 40 * 50, 0, 0]

    tonight = plan_json([("rim", 1, 1), ("tube", 1, 1)])
    expect set_plan(tess, game, "mill", tonight).status() == 200
    kill()
    start([])

    kept = plan_json([("white-bike", 4, 2), ("red-bike", 4, 2), ("black-bike", 4, 2)])
    expect summary(what_if(tess, game, 4, [("assembly", kept)]))
      == "1663 by [158,164,176,179,173,164,150,137,184,178], 2 missed"
    expect what_if(tess, game, 1, []).body == score.body
  })
}
