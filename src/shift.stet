// Runs one shift, and reports what happened in it.
import ./audit
import ./chain { Chain, Need, PartId, shift_minutes }
import ./floor { Activity, Floor }
import ./ledger { bins_in, built_in, is_balanced, made }
import ./plan { Plan }
import ./trace { Trace }

pub data TimeSpent {
  making: Int = 0,
  changing_over: Int = 0,
  waiting_for_parts: Int = 0,
  waiting_for_cards: Int = 0,
}

fn TimeSpent.add_minute(edit self, activity: Activity) {
  match activity {
    :making => @making += 1
    :changing_over => @changing_over += 1
    :waiting_for_parts => @waiting_for_parts += 1
    :waiting_for_cards => @waiting_for_cards += 1
  }
}

pub data WorkshopReport { plan: Plan, minutes: TimeSpent = TimeSpent {} }

pub data PartReport {
  opening_stock: Int,
  closing_stock: Int,
  bin_minutes: Int = 0,  // its stock, added up over each minute
  minutes_empty: Int = 0,
  made: Int = 0,
  sold: Int = 0,
}

// What happened on one floor in one shift. `workshops` and `parts` are in the chain's order.
pub data Report {
  workshops: List<WorkshopReport>,
  parts: List<PartReport>,
  misses: List<Trace> = [],
}

// Returns the floor as shift 1 finds it. A rehearsal has run, since the stores start full, and the
// fall from there to their working level would count toward a swing in output.
pub fn opening_floor(chain: Chain, plans: [Plan]) -> Floor {
  var floor = Floor(plans)
  _ = run(edit floor, chain, plans)
  floor
}

pub fn run(edit floor: Floor, chain: Chain, plans: [Plan]) -> Report {
  require audit.is_in_order(floor, chain) and audit.suit(plans, chain)
  require audit.is_timed(floor, chain, :before_delivery)
  claim audit.is_in_order(floor, chain) and audit.is_timed(floor, chain, :before_delivery)

  // No bin appears or vanishes, and the report's figures are the floor's.
  claim is_balanced(result, chain, old floor, floor)
  claim every id, part in result.parts {
    part.opening_stock == (old floor).loops[id].stock()
      and part.closing_stock == floor.loops[id].stock()
  }

  // Each order is sold, or else has a trace that starts at its part.
  claim every id, part in chain.parts {
    orders = part.orders_in((old floor).now / shift_minutes)
    if 0 <= orders <= shift_minutes { served(result, id) == orders }
  }

  number = floor.now / shift_minutes
  var report = Report {
    workshops: plans.map(plan => WorkshopReport { plan }),
    parts: floor.loops.map(cards => PartReport {
      opening_stock: cards.stock(),
      closing_stock: cards.stock(),
    }),
  }

  floor.adopt(chain, plans)
  for minute in 0..shift_minutes {
    invariant every id, part in chain.parts {
      has_served(report, id, part.orders_in(number), minute)
    }

    invariant audit.is_timed(floor, chain, :before_delivery)
    invariant audit.is_in_order(floor, chain) and is_balanced(report, chain, old floor, floor)
    invariant every id, part in report.parts {
      part.opening_stock == (old floor).loops[id].stock()
        and part.closing_stock == floor.loops[id].stock()
    }

    finished = floor.deliver(chain)
    spec earlier = made(report)
    report.count_made(finished)
    prove every id in 0..chain.parts.size {
      built_in(chain, made(report), id)
        == built_in(chain, earlier, id) + finished.sum(product => bins_in(chain, product, id))
    } by {
      ledger.more_made(chain, earlier, made(report), finished, id)
    }

    for id, part in chain.parts {
      invariant every at, other in chain.parts {
        has_served(report, at, other.orders_in(number), if at < id { minute + 1 } else { minute })
      }

      invariant audit.is_timed(floor, chain, :after_delivery)
      invariant audit.is_in_order(floor, chain) and is_balanced(report, chain, old floor, floor)
      invariant every at, row in report.parts { row.opening_stock == (old floor).loops[at].stock() }

      if is_order_due(part.orders_in(number), minute) { serve(edit floor, edit report, chain, id) }
    }

    floor.work(chain)
    report.observe(floor)
    floor.tick(chain)
  }

  report
}

fn Report.count_made(edit self, finished: [PartId]) {
  claim @parts.size == old @parts.size and @misses == old @misses
  claim every part in finished { part < @parts.size }
  claim every id, was in old @parts {
    @parts[id] == PartReport { ..was, made: @parts[id].made }
      and @parts[id].made == was.made + finished.count_of(id)
  }

  for part in finished { @parts[part].made += 1 }
}

spec fn served(report: Report, part: Int) -> Int {
  (report.parts.get(part)?.sold else 0) + report.misses.count(miss => miss.bins[0].part == part)
}

spec fn has_served(report: Report, part: Int, orders: Int, minute: Int) -> Bool {
  if 0 <= orders <= shift_minutes {
    served(report, part) == (orders * minute + shift_minutes / 2) / shift_minutes
  }
}

// Spreads a shift's orders evenly over it. There's at most one a minute.
pub fn is_order_due(orders: Int, minute: Int) -> Bool {
  orders_before(orders, minute + 1) > orders_before(orders, minute)
}

fn orders_before(orders: Int, minute: Int) -> Int {
  (orders * minute + shift_minutes / 2) / shift_minutes
}

fn serve(edit floor: Floor, edit report: Report, chain: Chain, part: PartId) {
  proved require audit.is_in_order(floor, chain) and audit.is_timed(floor, chain, :after_delivery)
  claim audit.is_timed(floor, chain, :after_delivery)
  claim audit.is_in_order(floor, chain) and floor.has_same_work_as(old floor)
  claim made(report) == made(old report)
  claim every id, was in old report.parts {
    report.parts[id].opening_stock == was.opening_stock
      and (id >= floor.loops.size
        or floor.loops[id].stock() + report.parts[id].sold
          == (old floor).loops[id].stock() + was.sold)
  }

  claim report.parts.size == (old report).parts.size
  claim every id in 0..report.parts.size {
    served(report, id) == served(old report, id) + if id == part { 1 } else { 0 }
  }

  // An order is sold if there's a bin for it, and otherwise gets one trace, which starts at that
  // bin.
  claim if (old floor).loops[part].stocked.size > 0 {
    report.parts[part].sold == (old report).parts[part].sold + 1
      and report.misses == (old report).misses
  } else {
    report.misses.last() is some(miss)
      and report.misses == (old report).misses + [miss]
      and miss.bins[0].part == part
      and miss.bins[0].wanted_at == floor.now
  }

  if floor.sell(chain, part) {
    report.parts[part].sold += 1
  } else {
    report.misses.push(floor.trace(chain, Need { part, bins: 1 }))
  }
}

fn Report.observe(edit self, floor: Floor) {
  claim made(self) == made(old self) and @misses == old @misses
  claim every id, was in old @parts {
    @parts[id].sold == was.sold and @parts[id].opening_stock == was.opening_stock
  }

  claim every id, cards in floor.loops { @parts[id].closing_stock == cards.stock() }

  for id in 0..@workshops.size { @workshops[id].minutes.add_minute(floor.activity(id)) }

  for id, cards in floor.loops {
    edit part = @parts[id]
    part.closing_stock = cards.stock()
    part.bin_minutes += cards.stock()
    if cards.stocked.is_empty() { part.minutes_empty += 1 }
  }
}
