// Runs one shift, and reports what happened in it.
import ./audit
import ./chain { Chain, Need, PartId, shift_minutes }
import ./floor { Activity, Floor }
import ./plan { Plan }
import ./trace { Trace }

pub data TimeSpent {
  making: Int = 0,
  changing_over: Int = 0,
  waiting_for_parts: Int = 0,
  waiting_for_cards: Int = 0,
}

fn TimeSpent.add_minute(edit self, activity: Activity) {
  match activity {
    :making => @making += 1
    :changing_over => @changing_over += 1
    :waiting_for_parts => @waiting_for_parts += 1
    :waiting_for_cards => @waiting_for_cards += 1
  }
}

pub data WorkshopReport { plan: Plan, minutes: TimeSpent = TimeSpent {} }

pub data PartReport {
  opening_stock: Int,
  closing_stock: Int,
  bin_minutes: Int = 0,  // its stock, added up over each minute
  minutes_empty: Int = 0,
  made: Int = 0,
  sold: Int = 0,
}

// `workshops` and `parts` are in the chain's order.
pub data Report {
  workshops: List<WorkshopReport>,
  parts: List<PartReport>,
  misses: List<Trace> = [],
  made_if_steady: List<Int> = [],  // by part. `run` leaves this for the game's steady floor.
}

// Returns the floor as shift 1 finds it. A rehearsal has run, since the stores start full, and the
// fall from there to their working level would count toward a swing in output.
pub fn opening_floor(chain: Chain, plans: [Plan]) -> Floor {
  var floor = Floor(plans)
  _ = run(edit floor, chain, plans)
  floor
}

pub fn run(edit floor: Floor, chain: Chain, plans: [Plan]) -> Report {
  require audit.is_in_order(floor, chain) and audit.suit(plans, chain)
  claim audit.is_in_order(floor, chain)

  number = floor.now / shift_minutes
  var report = Report {
    workshops: plans.map(plan => WorkshopReport { plan }),
    parts: floor.loops.map(cards => PartReport {
      opening_stock: cards.stock(),
      closing_stock: cards.stock(),
    }),
  }

  floor.adopt(chain, plans)
  for minute in 0..shift_minutes {
    for part in floor.deliver(chain) { report.parts[part].made += 1 }
    for id, part in chain.parts {
      if is_order_due(part.orders_in(number), minute) { serve(edit floor, edit report, chain, id) }
    }

    floor.work(chain)
    report.observe(floor)
    floor.tick(chain)
  }

  report
}

// Spreads a shift's orders evenly over it. There's at most one a minute.
pub fn is_order_due(orders: Int, minute: Int) -> Bool {
  orders_before(orders, minute + 1) > orders_before(orders, minute)
}

fn orders_before(orders: Int, minute: Int) -> Int {
  (orders * minute + shift_minutes / 2) / shift_minutes
}

fn serve(edit floor: Floor, edit report: Report, chain: Chain, part: PartId) {
  proved require audit.is_in_order(floor, chain)
  claim audit.is_in_order(floor, chain) and floor.has_same_work_as(old floor)

  // An order is sold if there's a bin for it, and otherwise gets one trace, which starts at that
  // bin.
  claim if (old floor).loops[part].stocked.size > 0 {
    report.parts[part].sold == (old report).parts[part].sold + 1
      and report.misses == (old report).misses
  } else {
    report.misses.last() is some(miss)
      and report.misses == (old report).misses + [miss]
      and miss.bins[0].part == part
      and miss.bins[0].wanted_at == floor.now
  }

  if floor.sell(chain, part) {
    report.parts[part].sold += 1
  } else {
    report.misses.push(floor.trace(chain, Need { part, bins: 1 }))
  }
}

fn Report.observe(edit self, floor: Floor) {
  for id in 0..@workshops.size { @workshops[id].minutes.add_minute(floor.activity(id)) }

  for id, cards in floor.loops {
    edit part = @parts[id]
    part.closing_stock = cards.stock()
    part.bin_minutes += cards.stock()
    if cards.stocked.is_empty() { part.minutes_empty += 1 }
  }
}
