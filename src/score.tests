import random
import ./samples { Scale, Sketch, game_of }
import ./shift { opening_floor }

fn score_after(shifts: Int, workshops: [Str]) -> Score {
  var game = game_of(workshops), bills = List<Bill>()
  for _ in 0..shifts {
    report = game.run_shift()
    bills.push(Bill(game.chain, report))
  }

  Score(game.chain, bills)
}

// Each shift has 4,720 bin-minutes of these, which cost 29.5.
const tool = `{"name":"tool","minutes_per_bin":5,"sales":[8],"stock_price":3}`

test "stock is rounded in each shift, with a half going up" {
  score = score_after(2, [tool])
  expect score.by_shift == [30, 30] and score.cost == 60
}

test "a workshop's parts are added up before they're rounded" {
  jig = `{"name":"jig","minutes_per_bin":5,"sales":[4],"stock_price":6}`  // 59.5
  expect score_after(1, ["{tool},{jig}"]).cost == 89
  expect score_after(1, [tool, jig]).cost == 90
}

test "the rehearsal is free, even if it misses orders" {
  slow = `{"name":"tool","minutes_per_bin":60,"cards":1,"sales":[8]}`
  expect score_after(0, [each(tool, slow)]) == Score {
    ordered: 0,
    missed: 0,
    cost: 0,
    by_shift: [],
    workshops: [
      WorkshopScore {
        name: "w0",
        stock_cost: 0,
        miss_cost: 0,
        cost: 0,
        by_shift: [],
        misses: Misses {},
      },
    ],
  }
}

// Adds up one workshop's month by hand, a shift at a time.
fn by_hand(built: Chain, reports: [Report], id: Int) -> WorkshopScore {
  parts = built.workshops[id].parts
  var stock_cost = 0, miss_cost = 0, by_shift = List<Int>(), causes = List<Cause>()
  for report in reports {
    exact = parts.sum(part => report.parts[part].bin_minutes * built.parts[part].stock_price)
    stock = exact / 480 + if exact % 480 >= 240 { 1 } else { 0 }
    begun = report.misses.filter(miss => parts.has(miss.bins[miss.bins.size - 1].part))
    lost = begun.sum(miss => Int(built.parts[miss.bins[0].part].miss_price))
    stock_cost += stock
    miss_cost += lost
    by_shift.push(stock + lost)
    causes += begun.map(miss => miss.cause)
  }

  WorkshopScore {
    name: built.workshops[id].name,
    stock_cost,
    miss_cost,
    cost: stock_cost + miss_cost,
    by_shift,
    misses: Misses {
      too_few_cards: causes.count(cause => cause is :too_few_cards),
      filling_batch: causes.count(cause => cause is :filling_batch),
      changeovers: causes.count(cause => cause is :changeovers),
      machine_busy: causes.count(cause => cause is :machine_busy),
    },
  }
}

test "any game's score is what its reports add up to, at any prices" (sketch: Sketch) {
  drawn = sketch.draw(each(Scale.all))
  var built = copy drawn.chain, rng = random.new(drawn.seed)
  for edit part in built.parts {
    part.stock_price = rng.between(0, 1_000)
    part.miss_price = rng.between(0, 100_000)
  }

  var floor = opening_floor(built, drawn.plans(0)), reports = List<Report>()
  for number in 1..=3 {
    reports.push(shift.run(edit floor, built, drawn.plans(number)))
  }

  workshops = List.filled_by(built.workshops.size, id => by_hand(built, reports, id))
  expect Score(built, reports.map(report => Bill(built, report))) == Score {
    ordered: [1, 2, 3].sum(number => built.orders_in(number)),
    missed: reports.sum(report => report.misses.size),
    cost: workshops.sum(workshop => workshop.cost),
    by_shift: List.filled_by(3, at => workshops.sum(workshop => workshop.by_shift[at])),
    workshops,
  }
}
