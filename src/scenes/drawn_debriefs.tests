// Debriefs of generated games, held to slow models and to second plays of the same games.
import json { Json }
import server/scenarios { Reply, TestClient }
import ../chain { Chain, PartId }
import ../floor { Floor }
import ../ripple { Tenths }
import ../samples { Scale, Sketch }
import ../shift { Report }
import ./bodies { drawn_game }
import ./drawing { set_drawn_plans }
import ./steps { new_game, run_shifts, sign_up, with_server }

with scenarios

type FewOrders = Int where 0 <= it <= 30

// The bins of a part that go into one shift's orders.
fn bins_ordered(built: Chain, part: PartId, number: Int) -> Int {
  var bins = built.parts[part].orders_in(number)
  for user, other in built.parts {
    for need in other.needs {
      if need.part == part { bins += need.bins * bins_ordered(built, user, number) }
    }
  }

  bins
}

fn highest_less_lowest(figures: [Int]) -> Int {
  sorted = figures.sorted()
  sorted[sorted.size - 1] - sorted[0]
}

// `real` and `held` are the reports of two plays of one game, with its own sales and with shift
// 1's.
fn expect_ripple(debrief: Reply, built: Chain, real: [Report], held: [Report]) {
  for at in 0..built.workshops.size {
    stage = "ripple.upstream.{at}"
    id = built.find_workshop(debrief.text_at("{stage}.workshop")) else panic("it's in the chain")
    parts = built.workshops[id].parts
    made = real.map(report => parts.sum(part => report.parts[part].made))
    steady = held.map(report => parts.sum(part => report.parts[part].made))
    expect debrief.json_at("{stage}.made") == json.encode(made)
    expect debrief.json_at("{stage}.made_if_steady") == json.encode(steady)

    change = highest_less_lowest(List.filled_by(made.size, i => made[i] - steady[i]))
    sales = highest_less_lowest(
      List.filled_by(made.size, i => parts.sum(part => bins_ordered(built, part, i + 1)))
    )
    expected = if debrief.json_at("{stage}.sales_swing_percent") == "0.0" {
      "null"
    } else {
      Tenths.units((20 * change + sales) / (2 * sales)).text()
    }

    expect debrief.json_at("{stage}.amplification") == expected
  }
}

data WhenShown { shift: Int, minute: Int }
data BinShown { workshop: Text, part: Text, card: Int, emptied: WhenShown, wanted: WhenShown }
data MissShown { part: Text, minute: Int, began_at: Text, cause: Text, empty_bins: List<BinShown> }
data MissesShown is Json { misses: List<MissShown> }

// `report` is from a play of the game that had no steady floor beside it.
fn expect_misses(debrief: Reply, built: Chain, report: Report) {
  expected = report.misses.map(miss => {
    empty_bins = miss.bins.map(bin => BinShown {
      workshop: built.workshops[built.parts[bin.part].maker].name,
      part: built.parts[bin.part].name,
      card: bin.card,
      emptied: WhenShown { shift: bin.emptied_at / 480, minute: bin.emptied_at % 480 },
      wanted: WhenShown { shift: bin.wanted_at / 480, minute: bin.wanted_at % 480 },
    })

    MissShown {
      part: empty_bins[0].part,
      minute: empty_bins[0].wanted.minute,
      began_at: empty_bins[empty_bins.size - 1].workshop,
      cause: miss.cause.name,
      empty_bins,
    }
  })

  expect json.decode<MissesShown>(debrief.body).misses == expected
  for id, workshop in built.workshops {
    expect debrief.int_at("workshops.{id}.misses_begun_here")
      == expected.count(miss => miss.began_at == workshop.name)
  }
}

// `alone` and `report` are from a play of the game that had no steady floor beside it.
fn expect_real_game(client: TestClient, game: Str, built: Chain, alone: Floor, report: Report) {
  debrief = client.get("{game}/shifts/{client.get(game).int_at("shifts_run")}")
  expect debrief.int_at("misses.size") == report.misses.size
  for id, workshop in built.workshops {
    board = client.get("{game}/workshops/{workshop.name}")
    for at, part in workshop.parts {
      expect debrief.int_at("workshops.{id}.stock.{at}.closing") == report.parts[part].closing_stock

      deck = alone.loops[part]
      for (name, place) in [
        ("free", deck.free),
        ("in_work", deck.in_work),
        ("shipping", deck.shipping),
        ("stocked", deck.stocked),
        ("returning", deck.returning),
      ] {
        expect board.json_at("cards.{built.parts[part].name}.{name}")
          == json.encode(place.map(card => card.number))
      }
    }
  }
}

test "any game's ripple sets it against the same game on steady sales, and leaves it as it was" (
  sketch: Sketch,
  sales: [FewOrders; 4],
) {
  set_time_limit(120s)
  drawn = sketch.draw(each(Scale.all), most_workshops: 6)  // `bins_ordered` follows every path.
  var layout = copy drawn.layout
  if drawn.scale is :small {
    layout.workshops[layout.workshops.size - 1].parts[0].sales = sales.map(orders => orders)
    if sales.all(orders => orders == 0) { return }  // A chain that sells nothing is refused.
  }

  built = layout.to_chain()
  var held = copy built
  for edit part in held.parts { part.sales.truncate(1) }

  with_server(() => {
    tess = sign_up("tess")
    game = new_game(tess, drawn_game(layout))

    var real_floor = shift.opening_floor(built, layout.starting_plans(built))
    var held_floor = copy real_floor, real = List<Report>(), steady = List<Report>()
    for number in 1..=4 {
      plans = drawn.plans(number / 2)  // They change before each shift but the third.
      set_drawn_plans(tess, game, drawn, number / 2)
      real.push(shift.run(edit real_floor, built, plans))
      steady.push(shift.run(edit held_floor, held, plans))
      run_shifts(tess, game, number, number)
      debrief = tess.get("{game}/shifts/{number}")
      expect_ripple(debrief, built, real, steady)
      expect_misses(debrief, built, real[number - 1])
      expect_real_game(tess, game, built, real_floor, real[number - 1])
    }
  })
}
