// What-ifs on generated games, each held to the score of a game that's really played that way.
import json { Json }
import server/scenarios { TestClient, kill, start }
import ../layout { Layout, Orders }
import ../samples { Drawn, Scale, Sketch }
import ./bodies { drawn_game }
import ./drawing { ShiftsRun, named_plans, set_drawn_plans, with_sales_held }
import ./replies { assumed_sales, score_in }
import ./steps { new_game, run_shift, sign_up, what_if, with_server }

with scenarios

// Runs one more shift of a drawn game, on the plans that are drawn for `plans_number`.
fn run_on_drawn_plans(trainer: TestClient, game: Str, drawn: Drawn, plans_number: Int) {
  set_drawn_plans(trainer, game, drawn, plans_number)
  expect run_shift(trainer, game, trainer.get(game).int_at("shifts_run") + 1).status() == 201
}

data SalesShown is Json { first_shift: Int, orders: Map<Text, Orders> }

// The drawn chain, with its sales replaced by those that a what-if showed.
fn with_sales_shown(drawn: Drawn, shown: SalesShown) -> Layout {
  var supposed = copy drawn.layout
  for id, workshop in drawn.chain.workshops {
    for at, part in workshop.parts {
      edit listed = supposed.workshops[id].parts[at]
      listed.sales =
        List.filled_by(shown.first_shift - 1, shift => drawn.chain.parts[part].orders_in(shift + 1))
      listed.sales.push(shown.orders.get(listed.name) else 0)
    }
  }

  supposed
}

test "of any two games that part ways, each one's what-if is the other's score" (sketch: Sketch) {
  set_time_limit(120s)
  drawn = sketch.draw(each(Scale.all), most_workshops: 4)
  with_server(() => {
    tess = sign_up("tess")
    body = drawn_game(drawn.layout)
    (game, other) = (new_game(tess, body), new_game(tess, body))
    for plans_number in [1, 2, 2] { run_on_drawn_plans(tess, game, drawn, plans_number) }
    for plans_number in [1, 3, 3] { run_on_drawn_plans(tess, other, drawn, plans_number) }
    kill()
    start([])

    expect what_if(tess, game, 2, named_plans(drawn, 3)).body == tess.get("{other}/score").body
    expect what_if(tess, other, 2, named_plans(drawn, 2)).body == tess.get("{game}/score").body
    expect what_if(tess, game, 1, []).body == tess.get("{game}/score").body
  })
}

test "a what-if foretells any game whose sales stay as they are" (
  sketch: Sketch,
  shifts_run: ShiftsRun,
) {
  set_time_limit(120s)
  drawn = sketch.draw(each(Scale.all), most_workshops: 4)
  with_server(() => {
    tess = sign_up("tess")
    game = new_game(tess, drawn_game(with_sales_held(drawn, shifts_run)))
    for plans_number in 1..=shifts_run { run_on_drawn_plans(tess, game, drawn, plans_number) }
    set_drawn_plans(tess, game, drawn, 4)

    (second, third) = (shifts_run + 2, shifts_run + 3)
    near = what_if(tess, game, second, named_plans(drawn, 5), through: second)
    far = what_if(tess, game, second, named_plans(drawn, 5), through: third)
    for plans_number in [4, 5] { run_on_drawn_plans(tess, game, drawn, plans_number) }
    expect tess.get("{game}/score").body == score_in(near)
    _ = run_shift(tess, game, third)
    expect tess.get("{game}/score").body == score_in(far)
  })
}

test "any what-if comes true, on the real sales or else on those that it shows" (
  sketch: Sketch,
  shifts_run: ShiftsRun,
) {
  set_time_limit(120s)
  drawn = sketch.draw(each(Scale.all), most_workshops: 4)
  with_server(() => {
    tess = sign_up("tess")
    game = new_game(tess, drawn_game(drawn.layout), shifts_run)
    known = max(1, shifts_run)
    for through in known..=known + 2 {
      answer = what_if(tess, game, 1, [], through)
      shown = assumed_sales(answer).map(text => json.decode_strict<SalesShown>(text))
      layout = shown.map(sales => with_sales_shown(drawn, sales)) else drawn.layout
      twin = new_game(tess, drawn_game(layout), shifts_run: through)
      expect score_in(answer) == tess.get("{twin}/score").body

      // It owns up to a guess even when that's right, and names only parts that have orders.
      expect shown?.first_shift == if through > known { some(known + 1) } else { none }
      for name, orders in (shown else continue).orders {
        expect orders > 0 and drawn.chain.find_part(name) is not none
      }
    }
  })
}
