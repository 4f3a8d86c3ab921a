import ./layout { bicycles }
import ./samples { Scale, Sketch, game_of, game_on, plan_of }

fn first_report(workshops: [Str]) -> Report {
  var game = game_of(workshops)
  game.run_shift()
}

test "every order falls due within its shift" {
  for orders in 0..=480 {
    expect List.filled_by(480, minute => is_order_due(orders, minute)).count(due => due) == orders
  }
}

test "a workshop that keeps up sells everything, and is idle for the rest of the shift" {
  report = first_report([`{"name":"a","minutes_per_bin":10,"cards":2,"sales":[8]}`])
  expect report.misses.is_empty()
  expect report.workshops[0].minutes == TimeSpent { making: 80, waiting_for_cards: 400 }

  // Each sold bin is empty for the 5 minutes of its way back, and the 10 that it takes to fill.
  expect report.parts[0] == PartReport {
    opening_stock: 2,
    closing_stock: 2,
    bin_minutes: 2 * 480 - 8 * 15,
    made: 8,
    sold: 8,
  }
}

test "an order that finds the store empty is lost" {
  // Orders are an hour apart, and the only bin takes 70 minutes to come back.
  report = first_report([`{"name":"a","minutes_per_bin":60,"cards":1,"sales":[8]}`])
  expect report.parts[0].sold == 4 and report.misses.size == 4
  expect report.parts[0].minutes_empty == 4 * 70
}

test "a bin that arrives in the minute of an order is in time" {
  expect first_report([`{"name":"a","minutes_per_bin":50,"cards":1,"sales":[8]}`]).misses.is_empty()
}

test "in any chain, every bin, order and minute is accounted for" (sketch: Sketch) {
  drawn = sketch.draw(each(Scale.all))
  built = drawn.chain
  var floor = opening_floor(built, drawn.plans(0))
  for number in 1..=3 {
    in_work = floor.loops.map(cards => cards.in_work.size)
    report = run(edit floor, built, drawn.plans(number))

    var used = report.parts.map(part => part.sold)
    for id, part in built.parts {
      started = report.parts[id].made + floor.loops[id].in_work.size - in_work[id]
      for need in part.needs { used[need.part] += started * need.bins }
    }

    for id, part in report.parts {
      expect part.opening_stock + part.made - used[id] == part.closing_stock
      expect part.sold + report.misses.count(miss => miss.missed().part == id)
        == built.parts[id].orders_in(number)
    }

    for workshop in report.workshops {
      TimeSpent { making, changing_over, waiting_for_parts, waiting_for_cards } = workshop.minutes
      expect making + changing_over + waiting_for_parts + waiting_for_cards == 480
    }
  }
}

test "no plans that are accepted can jam a chain" (sketch: Sketch) {
  drawn = sketch.draw(each(Scale.all))
  built = drawn.chain
  var floor = opening_floor(built, drawn.plans(0))
  _ = run(edit floor, built, drawn.plans(1))

  // With no more orders, everything comes to rest. In a wide chain that can take years, since needs
  // multiply at each tier, so one of those is only watched for ten shifts.
  while floor.machines.any(machine => machine.task is not :idle)
      or floor.loops.any(cards => cards.shipping.size + cards.returning.size > 0) {
    if drawn.scale is :wide and floor.now >= 12 * shift_minutes { return }
    _ = floor.deliver(built)
    floor.work(built)
    floor.tick(built)
  }

  expect floor.loops.all(cards => not cards.stocked.is_empty())
  for id in 0..built.workshops.size { expect floor.activity(id) == :waiting_for_cards }
}

// Plays the default game, and returns where each miss began and why.
fn bicycle_misses(paint_plan: Plan?) -> List<Text> {
  var game = game_on(bicycles()), found = List<Text>()
  built = copy game.chain
  if paint_plan is some(plan) { game.plans[3] = plan }
  for _ in 0..20 {
    for miss in game.run_shift().misses {
      found.push("{built.workshops[built.parts[miss.origin().part].maker].name}: {miss.cause.name}")
    }
  }

  found
}

test "the bicycle factory loses sales to the paint shop's changeovers, until a player mends them" {
  untouched = bicycle_misses(none)
  expect untouched.size == 91 and untouched.all(miss => miss == "paint: changeovers")

  light_to_dark = plan_of([(8, 5, 4), (7, 5, 4), (6, 5, 4)])
  expect bicycle_misses(light_to_dark).size == 4
}
