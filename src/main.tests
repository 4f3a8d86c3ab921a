// These tests run the real server on a simulated network, disk and clock.
import json { Json }
import tasks
import server/access_test { Customer }
import server/request_search
import server/scenarios { Reply, TestClient, kill, start }
import server/two_worlds
import ./chain { Chain, PartId }
import ./floor { Floor }
import ./layout { Layout, Orders }
import ./ripple { Tenths }
import ./samples { Drawn, Scale, Sketch }
import ./shift { Report }
import ./scenes/bodies {
  GameBody, PartBody, bicycle_game, game_on, knife_game, light_to_dark, plan_json,
  tool_and_jig_game, tool_game,
}
import ./scenes/replies { cost_and_missed, of_each_workshop, summary }
import ./scenes/steps {
  Class, knife_class, new_game, path_of, post_game, run_shift, run_shifts, seat, set_plan, sign_up,
  what_if, with_server,
}

test "a score and a what-if hide the sales to come, and strangers get neither" with scenarios {
  with_server(() => {
    (tess, eve) = (sign_up("tess"), sign_up("eve"))
    (game, other) = (
      new_game(tess, tool_game(), shifts_run: 2),
      new_game(tess, tool_game([6, 12, 40]), shifts_run: 2),
    )
    expect tess.get("{game}/score").body == tess.get("{other}/score").body
    for from_shift in 1..=3 {
      for cards in [1, 6, 41] {
        plans: List<(Text, Text)> = [("forge", plan_json([("blank", cards, 1)]))]
        expect what_if(tess, game, from_shift, plans).body
          == what_if(tess, other, from_shift, plans).body
        expect what_if(eve, game, from_shift, plans).status() == 404
      }
    }

    expect eve.get("{game}/score").status() == 404
  })
}

test "a player can try a plan before the first shift, and nothing changes" with scenarios {
  with_server(() => {
    (tess, ann) = (sign_up("tess"), sign_up("ann"))
    game = new_game(tess)
    expect seat(tess, game, "paint", ann) == 201
    board = ann.get("{game}/workshops/paint").body

    untouched = what_if(ann, game, 1, [], through: 4)
    expect untouched.int_at("ordered") == 120
    expect summary(untouched) == "1094 by [207,244,345,298], 10 missed"
    expect summary(what_if(ann, game, 1, [("paint", light_to_dark())], through: 4))
      == "677 by [158,164,176,179], 0 missed"
    expect summary(what_if(ann, game, 3, [("paint", light_to_dark())], through: 4))
      == "797 by [207,244,191,155], 4 missed"

    expect summary(ann.get("{game}/score")) == "0 by [], 0 missed"
    expect ann.get("{game}/workshops/paint").body == board
    run_shifts(tess, game, 1, 4)
    expect ann.get("{game}/score").body == score_in(untouched)
  })
}

test "the bicycle factory's last shifts run on the plan that paint has set for tonight"
    with scenarios {
  with_server(() => {
    tess = sign_up("tess")
    game = new_game(tess, bicycle_game(), shifts_run: 16)
    expect set_plan(tess, game, "paint", light_to_dark()).status() == 200
    ahead = what_if(tess, game, 17, [], through: 20)
    expect cost_and_missed(ahead) == (6_617, 75)
    expect json.decode<List<Int>>(ahead.json_at("by_shift"))[16..] == [286, 190, 241, 246]

    kept = plan_json([("black-frame", 5, 4), ("red-frame", 5, 4), ("white-frame", 5, 4)])
    expect cost_and_missed(what_if(tess, game, 17, [("paint", kept)], through: 20)) == (7_427, 91)

    so_far = what_if(tess, game, 1, [])
    expect so_far.int_at("cost") == 5_654 and so_far.body == tess.get("{game}/score").body
  })
}

// Returns the path of a tool game that has run two of its five shifts.
fn two_of_five(trainer: TestClient, sales: [Int] = [6, 12]) -> Text {
  new_game(trainer, tool_game(sales, shifts: 5), shifts_run: 2)
}

fn forge_with(cards: Int) -> List<(Text, Text)> { [("forge", plan_json([("blank", cards, 1)]))] }

test "a what-if runs on from the cards and stock that its replay left" with scenarios {
  with_server(() => {
    tess = sign_up("tess")
    game = two_of_five(tess)
    untouched = what_if(tess, game, 1, [], through: 5)
    expect untouched.int_at("ordered") == 54
    expect summary(untouched) == "1414 by [8,203,401,401,401], 14 missed"

    for (from_shift, through, cost, by_shift) in [
      (2, 5, 818, "[8,104,202,302,202]"),
      (2, 3, 314, "[8,104,202]"),
      (4, 5, 1_116, "[8,203,401,302,202]"),
    ] {
      answer = what_if(tess, game, from_shift, forge_with(6), through)
      expect answer.int_at("cost") == cost and answer.json_at("by_shift") == by_shift
      expect of_each_workshop(answer, "cost").sum() == cost
    }
  })
}

test "tonight's plan counts only in shifts ahead, until another takes over" with scenarios {
  with_server(() => {
    tess = sign_up("tess")
    game = two_of_five(tess)
    expect set_plan(tess, game, "forge", plan_json([("blank", 6, 1)])).status() == 200
    for (answer, cost, by_shift) in [
      (what_if(tess, game, 1, [], through: 5), 1_017, "[8,203,302,202,302]"),
      (what_if(tess, game, 5, forge_with(1), through: 5), 1_117, "[8,203,302,202,402]"),
      (what_if(tess, game, 1, [], through: 2), 211, "[8,203]"),
    ] {
      expect answer.int_at("cost") == cost and answer.json_at("by_shift") == by_shift
    }

    expect what_if(tess, game, 1, [], through: 2).body == tess.get("{game}/score").body
  })
}

test "a what-if ends between the latest shift and the game's last" with scenarios {
  with_server(() => {
    (tess, eve) = (sign_up("tess"), sign_up("eve"))
    game = two_of_five(tess)
    for through in ["0", "1", "6", "2.5", "-1", "null", `"3"`, "99999999999999999999"] {
      body = `{"from_shift":1,"through_shift":N,"plans":{}}`.replace("N", through)
      refused = tess.post("{game}/what-if", body)
      expect refused.status() == 400 and refused.text_at("field") == "through_shift"
      expect eve.post("{game}/what-if", body).status() == 404
    }

    for (refused, field) in [
      (what_if(tess, game, 5, [], through: 4), "from_shift"),
      (what_if(tess, game, 0, [], through: 4), "from_shift"),
      (what_if(tess, game, 3, []), "from_shift"),
      (what_if(tess, game, 7, [], through: 6), "through_shift"),
      (what_if(tess, new_game(tess), 1, [], through: 0), "through_shift"),
      (what_if(tess, game, 3, forge_with(41), through: 4), "plans.forge.order[0].cards"),
    ] {
      expect refused.status() == 400 and refused.text_at("field") == field
    }

    expect what_if(eve, game, 1, [], through: 5).status() == 404

    run_shifts(tess, game, 3, 5)
    at_the_end = what_if(tess, game, 2, forge_with(6), through: 5)
    expect at_the_end.int_at("cost") == 818
    expect at_the_end.body == what_if(tess, game, 2, forge_with(6)).body
  })
}

test "shifts ahead repeat the latest sales, and not those that are really to come" with scenarios {
  with_server(() => {
    tess = sign_up("tess")
    rising = two_of_five(tess, [6, 12, 40, 0, 3])
    expect what_if(tess, rising, 1, [], through: 5).body
      == what_if(tess, two_of_five(tess), 1, [], through: 5).body

    _ = run_shift(tess, rising, 3)
    expect what_if(tess, rising, 1, [], through: 5).int_at("ordered") == 6 + 12 + 3 * 40
    expect what_if(tess, new_game(tess, tool_game()), 1, [], through: 3).int_at("ordered") == 3 * 6
  })
}

// Returns a what-if's `assumed_sales`, if it has that field.
fn assumed_sales(answer: Reply) -> Text? {
  if answer.contains("assumed_sales") { answer.json_at("assumed_sales") } else { none }
}

// Returns a what-if's answer without its `assumed_sales`.
fn score_in(answer: Reply) -> Text {
  shown = assumed_sales(answer) else return answer.body
  answer.body.replace(",\"assumed_sales\":{shown}", "")
}

fn bikes_from(first_shift: Int, white: Int, red: Int, black: Int) -> Text {
  orders = json.object().put("white-bike", white).put("red-bike", red).put("black-bike", black)
  json.object().put("first_shift", first_shift).object("orders", orders).finish()
}

test "before any shift has run, only the first one's sales are known" with scenarios {
  with_server(() => {
    tess = sign_up("tess")
    game = new_game(tess)
    (first, four) = (what_if(tess, game, 1, [], through: 1), what_if(tess, game, 1, [], through: 4))
    expect first.int_at("cost") == 207 and assumed_sales(first) is none
    expect four.int_at("cost") == 1_094
    expect assumed_sales(four)
      == `{"first_shift":2,"orders":{"white-bike":10,"red-bike":10,"black-bike":10}}`
  })
}

test "a plan that looks like a saving comes with the sales that it was tried on" with scenarios {
  with_server(() => {
    tess = sign_up("tess")
    game = new_game(tess)
    expect set_plan(tess, game, "paint", light_to_dark()).status() == 200
    run_shifts(tess, game, 1, 4)

    lean: List<(Text, Text)> = [
      ("assembly", plan_json([("white-bike", 2, 2), ("red-bike", 2, 2), ("black-bike", 2, 2)])),
    ]
    for (answer, cost) in [
      (what_if(tess, game, 5, [], through: 20), 3_545),
      (what_if(tess, game, 5, lean, through: 20), 2_975),
    ] {
      expect answer.int_at("cost") == cost and assumed_sales(answer) == bikes_from(5, 10, 10, 10)
    }

    score = tess.get("{game}/score")
    expect score.int_at("cost") == 677 and assumed_sales(score) is none
    expect what_if(tess, game, 1, [], through: 4).body == score.body
    expect what_if(tess, game, 1, []).body == score.body

    run_shifts(tess, game, 5, 5)
    risen = what_if(tess, game, 6, [], through: 20)
    expect risen.int_at("cost") == 3_658 and assumed_sales(risen) == bikes_from(6, 11, 11, 11)

    // Sales won't change again, but nobody knows that yet.
    run_shifts(tess, game, 6, 16)
    settled = what_if(tess, game, 17, [], through: 20)
    expect settled.int_at("cost") == 3_471 and assumed_sales(settled) == bikes_from(17, 11, 10, 12)

    run_shifts(tess, game, 17, 20)
    exact = what_if(tess, game, 17, [], through: 20)
    expect exact.int_at("cost") == 3_471 and assumed_sales(exact) is none
    expect what_if(tess, game, 5, lean).int_at("cost") == 4_688
  })
}

test "assumed sales leave out a part with no orders, even if it will have some" with scenarios {
  with_server(() => {
    tess = sign_up("tess")
    games = [tool_and_jig_game([6, 0, 9], [0, 0, 4]), tool_and_jig_game([6, 0], [0])].map(
      body => new_game(tess, body)
    )
    for (number, ordered, assumed) in [
      (1, 30, `{"first_shift":2,"orders":{"tool":6}}`),
      (2, 6, `{"first_shift":3,"orders":{}}`),
    ] {
      for game in games { run_shifts(tess, game, number, number) }
      answer = what_if(tess, games[0], 1, [], through: 5)
      expect answer.int_at("ordered") == ordered and assumed_sales(answer) == assumed
      expect what_if(tess, games[1], 1, [], through: 5).body == answer.body
    }
  })
}

fn set_drawn_plans(trainer: TestClient, game: Str, drawn: Drawn, plans_number: Int) {
  for (workshop, plan) in named_plans(drawn, plans_number) {
    expect set_plan(trainer, game, workshop, plan).status() == 200
  }
}

// Runs one more shift of a drawn game, on the plans that are drawn for `plans_number`.
fn run_on_drawn_plans(trainer: TestClient, game: Str, drawn: Drawn, plans_number: Int) {
  set_drawn_plans(trainer, game, drawn, plans_number)
  expect run_shift(trainer, game, trainer.get(game).int_at("shifts_run") + 1).status() == 201
}

fn named_plans(drawn: Drawn, plans_number: Int) -> List<(Text, Text)> {
  plans = drawn.plans(plans_number)
  List.filled_by(plans.size, id => {
    order = plans[id].order.map(setting => {
      (drawn.chain.parts[setting.part].name[..], Int(setting.cards), Int(setting.batch))
    })

    ("w{id}", plan_json(order))
  })
}

// The drawn chain, with no change in its sales once this many shifts have run.
fn with_sales_held(drawn: Drawn, shifts_run: Int) -> Layout {
  var cut_short = copy drawn.layout
  for edit workshop in cut_short.workshops {
    for edit part in workshop.parts { part.sales = part.sales.first_items(max(1, shifts_run)) }
  }

  cut_short
}

test "of any two games that part ways, each one's what-if is the other's score" (sketch: Sketch)
    with scenarios {
  set_time_limit(120s)
  drawn = sketch.draw(each(Scale.all), most_workshops: 4)
  with_server(() => {
    tess = sign_up("tess")
    body = game_on(drawn.layout)
    (game, other) = (new_game(tess, body), new_game(tess, body))
    for plans_number in [1, 2, 2] { run_on_drawn_plans(tess, game, drawn, plans_number) }
    for plans_number in [1, 3, 3] { run_on_drawn_plans(tess, other, drawn, plans_number) }
    kill()
    start([])

    expect what_if(tess, game, 2, named_plans(drawn, 3)).body == tess.get("{other}/score").body
    expect what_if(tess, other, 2, named_plans(drawn, 2)).body == tess.get("{game}/score").body
    expect what_if(tess, game, 1, []).body == tess.get("{game}/score").body
  })
}

test "a what-if foretells any game whose sales stay as they are" (
  sketch: Sketch,
  shifts_run: ShiftsRun,
) with scenarios {
  set_time_limit(120s)
  drawn = sketch.draw(each(Scale.all), most_workshops: 4)
  with_server(() => {
    tess = sign_up("tess")
    game = new_game(tess, game_on(with_sales_held(drawn, shifts_run)))
    for plans_number in 1..=shifts_run { run_on_drawn_plans(tess, game, drawn, plans_number) }
    set_drawn_plans(tess, game, drawn, 4)

    (second, third) = (shifts_run + 2, shifts_run + 3)
    near = what_if(tess, game, second, named_plans(drawn, 5), through: second)
    far = what_if(tess, game, second, named_plans(drawn, 5), through: third)
    for plans_number in [4, 5] { run_on_drawn_plans(tess, game, drawn, plans_number) }
    expect tess.get("{game}/score").body == score_in(near)
    _ = run_shift(tess, game, third)
    expect tess.get("{game}/score").body == score_in(far)
  })
}

data SalesShown is Json { first_shift: Int, orders: Map<Text, Orders> }

// The drawn chain, with its sales replaced by those that a what-if showed.
fn with_sales_shown(drawn: Drawn, shown: SalesShown) -> Layout {
  var supposed = copy drawn.layout
  for id, workshop in drawn.chain.workshops {
    for at, part in workshop.parts {
      edit listed = supposed.workshops[id].parts[at]
      listed.sales =
        List.filled_by(shown.first_shift - 1, shift => drawn.chain.parts[part].orders_in(shift + 1))
      listed.sales.push(shown.orders.get(listed.name) else 0)
    }
  }

  supposed
}

test "any what-if comes true, on the real sales or else on those that it shows" (
  sketch: Sketch,
  shifts_run: ShiftsRun,
) with scenarios {
  set_time_limit(120s)
  drawn = sketch.draw(each(Scale.all), most_workshops: 4)
  with_server(() => {
    tess = sign_up("tess")
    game = new_game(tess, game_on(drawn.layout), shifts_run)
    known = max(1, shifts_run)
    for through in known..=known + 2 {
      answer = what_if(tess, game, 1, [], through)
      shown = assumed_sales(answer).map(text => json.decode_strict<SalesShown>(text))
      layout = shown.map(sales => with_sales_shown(drawn, sales)) else drawn.layout
      twin = new_game(tess, game_on(layout), shifts_run: through)
      expect score_in(answer) == tess.get("{twin}/score").body

      // It owns up to a guess even when that's right, and names only parts that have orders.
      expect shown?.first_shift == if through > known { some(known + 1) } else { none }
      for name, orders in (shown else continue).orders {
        expect orders > 0 and drawn.chain.find_part(name) is not none
      }
    }
  })
}

test "a what-if that looks ahead while a shift runs uses one night's plans and sales"
    with scenarios {
  with_server(() => {
    tess = sign_up("tess")
    (game, twin) = (two_of_five(tess, [6, 12, 9]), two_of_five(tess, [6, 12, 9]))
    for path in [game, twin] {
      expect set_plan(tess, path, "forge", plan_json([("blank", 6, 1)])).status() == 200
    }

    before = what_if(tess, twin, 5, forge_with(1), through: 5).body
    _ = run_shift(tess, twin, 3)
    after = what_if(tess, twin, 5, forge_with(1), through: 5).body
    expect before != after

    replies = simulate(only: [], () => tasks.map_index(3, i => match i {
      0 => run_shift(tess, game, 3)
      else => what_if(tess, game, 5, forge_with(1), through: 5)
    }))

    expect replies[0].status() == 201
    for answer in replies[1..] { expect answer.body == before or answer.body == after }
    for path in ["score", "shifts/3", "workshops/forge", "workshops/shop"] {
      expect tess.get("{game}/{path}").body == tess.get("{twin}/{path}").body
    }
  })
}

test "what-ifs, a plan and a shift, all at once, leave the game as if nobody had asked"
    with scenarios {
  with_server(() => {
    tess = sign_up("tess")
    body = tool_game(shifts: 4)
    (game, twin) = (new_game(tess, body, shifts_run: 2), new_game(tess, body, shifts_run: 2))
    (blanks, tools) = (plan_json([("blank", 6, 1)]), plan_json([("tool", 2, 1)]))
    replies = simulate(only: [], () => tasks.map_index(4, i => match i {
      0 => run_shift(tess, game, 3)
      1 => set_plan(tess, game, "shop", tools)
      else => what_if(tess, game, 2, [("forge", blanks)])
    }))

    // Each answer is for the game as it stood either before the shift or after it.
    expect replies[0].status() == 201 and replies[1].status() == 200
    for answer in replies[2..] {
      expect ["112 by [8,104], 1 missed", "314 by [8,104,202], 3 missed"].has(summary(answer))
    }

    _ = run_shift(tess, twin, 3)
    for path in ["score", "shifts/3", "workshops/forge", "workshops/shop"] {
      expect tess.get("{game}/{path}").body == tess.get("{twin}/{path}").body
    }
  })
}

type Asking = rightly | wrongly
type Askings = List<Asking> where it.size <= 4

fn ask(client: TestClient, game: Str, how: Asking) -> Reply {
  match how {
    :rightly => what_if(client, game, 1, [], through: 3)
    :wrongly => what_if(client, game, 0, [], through: 3)
  }
}

// Runs two scripts side by side, each of which waits for one answer before it asks again.
fn expect_two_scripts_served(client: TestClient, game: Str, answer: Str) {
  tasks.map_index(2, _ => {
    expect ask(client, game, :rightly).body == answer
    expect ask(client, game, :wrongly).status() == 400
    expect ask(client, game, :rightly).body == answer
  })
}

test "whatever one member sends at once, it counts against nobody else, and not once it has ended" (
  burst: Askings,
) with scenarios {
  set_time_limit(120s)
  with_server(() => {
    Class { game, ann, bo, .. } = knife_class()
    answer = ask(ann, game, :rightly).body
    askings = [Asking.rightly, :rightly] + burst
    simulate(only: [], () => {
      (replies, _) = tasks.all(
        () => tasks.map(askings, how => ask(ann, game, how)),
        () => expect_two_scripts_served(bo, game, answer),
      )

      for at, reply in replies {
        match askings[at] {
          :rightly => expect reply.body == answer or reply.text_at("error") == "too_many_what_ifs"
          :wrongly => expect reply.status() == 400
        }
      }

      expect_two_scripts_served(ann, game, answer)
    })
  })
}

// The bins of a part that go into one shift's orders.
fn bins_ordered(built: Chain, part: PartId, number: Int) -> Int {
  var bins = built.parts[part].orders_in(number)
  for user, other in built.parts {
    for need in other.needs {
      if need.part == part { bins += need.bins * bins_ordered(built, user, number) }
    }
  }

  bins
}

fn highest_less_lowest(figures: [Int]) -> Int {
  sorted = figures.sorted()
  sorted[sorted.size - 1] - sorted[0]
}

// `real` and `held` are the reports of two plays of one game, with its own sales and with shift
// 1's.
fn expect_ripple(debrief: Reply, built: Chain, real: [Report], held: [Report]) {
  for at in 0..built.workshops.size {
    stage = "ripple.upstream.{at}"
    id = built.find_workshop(debrief.text_at("{stage}.workshop")) else panic("it's in the chain")
    parts = built.workshops[id].parts
    made = real.map(report => parts.sum(part => report.parts[part].made))
    steady = held.map(report => parts.sum(part => report.parts[part].made))
    expect debrief.json_at("{stage}.made") == json.encode(made)
    expect debrief.json_at("{stage}.made_if_steady") == json.encode(steady)

    change = highest_less_lowest(List.filled_by(made.size, i => made[i] - steady[i]))
    sales = highest_less_lowest(
      List.filled_by(made.size, i => parts.sum(part => bins_ordered(built, part, i + 1)))
    )
    expected = if debrief.json_at("{stage}.sales_swing_percent") == "0.0" {
      "null"
    } else {
      Tenths.units((20 * change + sales) / (2 * sales)).text()
    }

    expect debrief.json_at("{stage}.amplification") == expected
  }
}

data WhenShown { shift: Int, minute: Int }
data BinShown { workshop: Text, part: Text, card: Int, emptied: WhenShown, wanted: WhenShown }
data MissShown { part: Text, minute: Int, began_at: Text, cause: Text, empty_bins: List<BinShown> }
data MissesShown is Json { misses: List<MissShown> }

// `report` is from a play of the game that had no steady floor beside it.
fn expect_misses(debrief: Reply, built: Chain, report: Report) {
  expected = report.misses.map(miss => {
    empty_bins = miss.bins.map(bin => BinShown {
      workshop: built.workshops[built.parts[bin.part].maker].name,
      part: built.parts[bin.part].name,
      card: bin.card,
      emptied: WhenShown { shift: bin.emptied_at / 480, minute: bin.emptied_at % 480 },
      wanted: WhenShown { shift: bin.wanted_at / 480, minute: bin.wanted_at % 480 },
    })

    MissShown {
      part: empty_bins[0].part,
      minute: empty_bins[0].wanted.minute,
      began_at: empty_bins[empty_bins.size - 1].workshop,
      cause: miss.cause.name,
      empty_bins,
    }
  })

  expect json.decode<MissesShown>(debrief.body).misses == expected
  for id, workshop in built.workshops {
    expect debrief.int_at("workshops.{id}.misses_begun_here")
      == expected.count(miss => miss.began_at == workshop.name)
  }
}

// `alone` and `report` are from a play of the game that had no steady floor beside it.
fn expect_real_game(client: TestClient, game: Str, built: Chain, alone: Floor, report: Report) {
  debrief = client.get("{game}/shifts/{client.get(game).int_at("shifts_run")}")
  expect debrief.int_at("misses.size") == report.misses.size
  for id, workshop in built.workshops {
    board = client.get("{game}/workshops/{workshop.name}")
    for at, part in workshop.parts {
      expect debrief.int_at("workshops.{id}.stock.{at}.closing") == report.parts[part].closing_stock

      deck = alone.loops[part]
      for (name, place) in [
        ("free", deck.free),
        ("in_work", deck.in_work),
        ("shipping", deck.shipping),
        ("stocked", deck.stocked),
        ("returning", deck.returning),
      ] {
        expect board.json_at("cards.{built.parts[part].name}.{name}")
          == json.encode(place.map(card => card.number))
      }
    }
  }
}

type FewOrders = Int where 0 <= it <= 30

test "any game's ripple sets it against the same game on steady sales, and leaves it as it was" (
  sketch: Sketch,
  sales: [FewOrders; 4],
) with scenarios {
  set_time_limit(120s)
  drawn = sketch.draw(each(Scale.all), most_workshops: 6)  // `bins_ordered` follows every path.
  var layout = copy drawn.layout
  if drawn.scale is :small {
    layout.workshops[layout.workshops.size - 1].parts[0].sales = sales.map(orders => orders)
    if sales.all(orders => orders == 0) { return }  // A chain that sells nothing is refused.
  }

  built = layout.to_chain()
  var held = copy built
  for edit part in held.parts { part.sales.truncate(1) }

  with_server(() => {
    tess = sign_up("tess")
    game = new_game(tess, game_on(layout))

    var real_floor = shift.opening_floor(built, layout.starting_plans(built))
    var held_floor = copy real_floor, real = List<Report>(), steady = List<Report>()
    for number in 1..=4 {
      plans = drawn.plans(number / 2)  // They change before each shift but the third.
      set_drawn_plans(tess, game, drawn, number / 2)
      real.push(shift.run(edit real_floor, built, plans))
      steady.push(shift.run(edit held_floor, held, plans))
      run_shifts(tess, game, number, number)
      debrief = tess.get("{game}/shifts/{number}")
      expect_ripple(debrief, built, real, steady)
      expect_misses(debrief, built, real[number - 1])
      expect_real_game(tess, game, built, real_floor, real[number - 1])
    }
  })
}

test "players can't see how sales will change" with scenarios {
  with_server(() => {
    Class { game, tess, ann, .. } = knife_class(sales: [8, 477])
    _ = run_shift(tess, game, 1)
    expect ann.get(game).int_at("workshops.1.parts.0.opening_sales") == 8
    expect not ann.get(game).json_at("workshops").contains("477")
    expect not ann.get("{game}/shifts/1").body.contains("477")
  })
}

// Nobody is shown a game's later sales, but `two_worlds` needs someone who can tell its worlds
// apart. So Tess also plays a game of her own on these sales to its end. Returns the class's game.
fn game_and_its_twin(tess: TestClient, sales: [Int]) -> Reply {
  body = knife_game(60, sales)
  _ = new_game(tess, body, shifts_run: 3)
  post_game(tess, body)
}

test "nothing that a player is sent depends on the sales of shifts that haven't run"
    with scenarios {
  set_time_limit(5m)
  two_worlds.run(with_server, worlds => {
    (tess, ann) = (sign_up("tess"), sign_up("ann"))
    created = worlds.secretly_either(
      owner: tess,
      outsiders: [ann],
      () => game_and_its_twin(tess, [16, 2, 477]),
      () => game_and_its_twin(tess, [16]),
    )

    game = path_of(created)
    expect seat(tess, game, "shop", ann) == 201
    expect run_shift(tess, game, 1).status() == 201

    expect set_plan(ann, game, "shop", plan_json([("knife", 3, 4)])).status() == 400
    expect set_plan(ann, game, "shop", plan_json([("knife", 5, 2)])).status() == 200
    expect what_if(ann, game, 1, [("forge", plan_json([("blade", 6, 1)]))]).status() == 200
    expect what_if(ann, game, 2, []).status() == 400
    expect what_if(ann, game, 2, [("forge", plan_json([("blade", 6, 1)]))], through: 3).status()
      == 200
    worlds.also_get(
      ["workshops/forge", "shifts/1", "shifts/2", "score"].map(path => "{game}/{path}")
    )
  })
}

type ShiftsRun = Int where 0 <= it <= 3

// Returns each reply that someone in this game can get by reading, without the game's id.
fn all_replies(client: TestClient, game: Str, drawn: Drawn) -> List<Text> {
  paths = [copy game, "{game}/score"]
    + drawn.chain.workshops.map(workshop => "{game}/workshops/{workshop.name}")
    + List.filled_by(6, number => "{game}/shifts/{number}")
  paths.map(path => client.get(path).body.replace(game.trim_prefix("/games/"), ""))
    + List.filled_by(5, number => what_if(client, game, number, named_plans(drawn, 1)).body)
    + List.filled_by(5, through => what_if(client, game, 1, named_plans(drawn, 1), through).body)
}

test "two games that differ only in sales to come look the same" (
  sketch: Sketch,
  shifts_run: ShiftsRun,
) with scenarios {
  set_time_limit(120s)
  drawn = sketch.draw(each(Scale.all), most_workshops: 6)
  with_server(() => {
    tess = sign_up("tess")
    replies = [copy drawn.layout, with_sales_held(drawn, shifts_run)].map(layout => {
      all_replies(tess, new_game(tess, game_on(layout), shifts_run), drawn)
    })

    expect replies[0] == replies[1]
  })
}

// Makes one game and its people. The tests below find each route by themselves.
fn set_up_customer(name: Str) -> Customer {
  trainer = sign_up(name)
  (player, leaver) = (sign_up("{name}-player"), sign_up("{name}-leaver"))
  var body = GameBody {
    ..knife_game(60, [16]),
    name: "{name}'s knives",
    time_zone: "Europe/Paris",
    first_day: "2027-03-02",
  }

  edit shop = body.workshop(1)
  shop.name = "{name}-shop"
  shop.parts[0] = PartBody {
    ..shop.parts[0],
    name: "{name}-knife",
    stock_price: 4.0,
    miss_price: 100.0,
  }

  game = new_game(trainer, body)
  expect seat(trainer, game, "forge", player) == 201
  expect seat(trainer, game, "{name}-shop", leaver) == 201
  expect set_plan(player, game, "forge", plan_json([("blade", 2, 2)])).status() == 200
  expect run_shift(trainer, game, 1).status() == 201
  expect player.get("{game}/shifts/1").status() == 200
  expect player.get("{game}/score").status() == 200
  (blades, knives) = (plan_json([("blade", 4, 1)]), plan_json([("{name}-knife", 4, 1)]))
  expect what_if(player, game, 1, [("forge", blades)]).status() == 200
  expect what_if(player, game, 1, [("forge", blades), ("{name}-shop", knives)]).status() == 200
  expect what_if(player, game, 2, [("forge", blades)], through: 3).status() == 200
  Customer {
    people: [trainer, player],
    leavers: [(leaver, trainer.new_request("DELETE", "{game}/workshops/{name}-shop/manager", ""))],
  }
}

test "each route keeps games apart" with scenarios {
  set_time_limit(5m)

  // An invitation is meant to work for whoever is given it.
  access_test.run(with_server, set_up_customer, [:shared_input("POST /seats", "code")])
}

// This fails if a generated request breaks a rule in state.stet, causes a panic or gets a 500.
test "no sequence of requests breaks a rule" (seed: request_search.Seed) with scenarios {
  request_search.run(with_server, seed, set_up_customer)
}
