// What a game's shifts have cost, and which workshops pay.
import server/scenarios { Reply, TestClient }
import ./bodies { GameBody, PartBody, bicycle_game, custom_game, needing, tool_game }
import ./replies { cost_and_missed, of_each_workshop, summary }
import ./steps { new_game, run_shifts, seat, sign_up, with_server }

with scenarios

// A mill with slow tubes, and a shop that makes two parts from them in batches.
fn rack_and_stand_game(tube_cards: Int) -> GameBody {
  tube = PartBody { name: "tube", minutes_per_bin: 15, cards: tube_cards }
  rack = PartBody {
    name: "rack",
    minutes_per_bin: 15,
    changeover_minutes: 10,
    needs: needing("tube"),
    sales: [12],
    cards: 2,
    batch: 2,
  }

  custom_game([("mill", [tube]), ("shop", [copy rack, PartBody { ..rack, name: "stand" }])])
}

// A mill that sells its tubes, and a shop that needs three of them at once.
fn scarce_tube_game(tube_cards: Int) -> GameBody {
  tube = PartBody { name: "tube", minutes_per_bin: 5, sales: [48], cards: tube_cards }
  rack = PartBody { name: "rack", minutes_per_bin: 5, needs: needing("tube", 3), sales: [10] }
  custom_game([("mill", [tube]), ("shop", [rack])])
}

fn score_after_five(trainer: TestClient, body: GameBody) -> Reply {
  trainer.get("{new_game(trainer, body, shifts_run: 5)}/score")
}

test "a miss costs the price of what was ordered, and the workshop where it began pays" {
  with_server(() => {
    (tess, ann, eve) = (sign_up("tess"), sign_up("ann"), sign_up("eve"))
    game = new_game(tess, tool_game())
    expect seat(tess, game, "shop", ann) == 201
    expect summary(ann.get("{game}/score")) == "0 by [], 0 missed"

    run_shifts(tess, game, 1, 3)
    score = ann.get("{game}/score")
    expect score.int_at("ordered") == 30 and summary(score) == "612 by [8,203,401], 6 missed"
    expect score.json_at("workshops.0")
      == `{"name":"forge","stock_cost":0,"miss_cost":600,"cost":600,"by_shift":[0,200,400],`
        + `"misses":{"too_few_cards":6,"filling_batch":0,"changeovers":0,"machine_busy":0}}`
    expect score.json_at("workshops.1")
      == `{"name":"shop","stock_cost":12,"miss_cost":0,"cost":12,"by_shift":[8,3,1],`
        + `"misses":{"too_few_cards":0,"filling_batch":0,"changeovers":0,"machine_busy":0}}`

    expect tess.get("{game}/score").body == score.body
    expect eve.get("{game}/score").status() == 404
  })
}

test "a game whose prices are all 0 costs nothing, and still counts its misses" {
  with_server(() => {
    tess = sign_up("tess")
    var body = tool_game()
    for at in 0..2 {
      edit part = body.workshop(at).parts[0]
      part.stock_price = 0.0
      part.miss_price = 0.0
    }

    score = tess.get("{new_game(tess, body, shifts_run: 3)}/score")
    expect summary(score) == "0 by [0,0,0], 6 missed"
    expect of_each_workshop(score, "misses.too_few_cards") == [6, 0]
  })
}

test "the paint shop pays the most in the untouched bicycle factory" {
  with_server(() => {
    tess = sign_up("tess")
    score = tess.get("{new_game(tess, bicycle_game(), shifts_run: 20)}/score")
    expect score.int_at("ordered") == 633 and score.int_at("missed") == 91
    expect score.int_at("cost") == 7_427
    expect of_each_workshop(score, "cost") == [632, 325, 460, 4_922, 628, 460]
    expect score.int_at("workshops.3.stock_cost") == 372
    expect score.int_at("workshops.3.misses.changeovers") == 91
  })
}

test "a shop can pay for misses that more cards at its supplier would have ended" {
  with_server(() => {
    tess = sign_up("tess")
    score = score_after_five(tess, rack_and_stand_game(tube_cards: 1))
    expect score.int_at("ordered") == 120 and cost_and_missed(score) == (2_005, 40)
    expect of_each_workshop(score, "misses.filling_batch") == [0, 40]
    expect cost_and_missed(score_after_five(tess, rack_and_stand_game(tube_cards: 40))) == (200, 0)
  })
}

test "a mill pays when its customers leave a shop too few tubes to start on" {
  with_server(() => {
    tess = sign_up("tess")
    score = score_after_five(tess, scarce_tube_game(tube_cards: 3))
    expect score.int_at("ordered") == 290 and cost_and_missed(score) == (2_510, 50)
    expect of_each_workshop(score, "misses.too_few_cards") == [50, 0]
    expect cost_and_missed(score_after_five(tess, scarce_tube_game(tube_cards: 5))) == (65, 0)
  })
}
