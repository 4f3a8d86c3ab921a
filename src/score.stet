// What a game's stock and missed orders have cost, and which workshops pay for them.
import json { Json }
import ./chain { Chain, shift_minutes }
import ./shift { Report }
import ./trace { Cause, Trace }

pub data Misses {
  too_few_cards: Int = 0,
  filling_batch: Int = 0,
  changeovers: Int = 0,
  machine_busy: Int = 0,
}

spec fn Misses.of(self, cause: Cause) -> Int {
  match cause {
    :too_few_cards => @too_few_cards
    :filling_batch => @filling_batch
    :changeovers => @changeovers
    :machine_busy => @machine_busy
  }
}

spec fn Misses.total(self) -> Int {
  @too_few_cards + @filling_batch + @changeovers + @machine_busy
}

fn Misses.add(edit self, cause: Cause) {
  match cause {
    :too_few_cards => @too_few_cards += 1
    :filling_batch => @filling_batch += 1
    :changeovers => @changeovers += 1
    :machine_busy => @machine_busy += 1
  }
}

// What one workshop pays for one shift.
pub data Charge { stock_cost: Int, miss_cost: Int = 0, misses: Misses = Misses {} }

fn Charge.cost(self) -> Int { @stock_cost + @miss_cost }

// All that the score needs of one shift. `charges` is by workshop.
pub data Bill { ordered: Int, missed: Int, charges: List<Charge> }

pub spec fn Bill.cost(self) -> Int { @charges.sum(charge => charge.stock_cost + charge.miss_cost) }

spec fn Bill.cost_at(self, workshop: Int) -> Int {
  if @charges.get(workshop) is some(charge) { charge.stock_cost + charge.miss_cost } else { 0 }
}

pub fn Bill.new(chain: Chain, report: Report) -> Bill {
  // A workshop's stock is rounded once, to the nearest whole number, and a half goes up.
  claim result.charges.size == chain.workshops.size and every id, charge in result.charges {
    exact = priced_stock_at(chain, report, id)
    if exact >= 0 { -240 < 480 * charge.stock_cost - exact <= 240 }
  }

  // It pays for the misses that began there, at the price of what was ordered.
  claim every id, charge in result.charges { pays_for(charge, chain, id, report.misses) }

  // No miss is left out or charged twice.
  claim result.charges.sum(charge => charge.miss_cost)
    == report.misses.sum(miss => price_of(chain, miss))
  claim result.charges.sum(charge => charge.misses.total()) == report.misses.size
  claim result.missed == report.misses.size

  var charges = priced_bin_minutes(chain, report)
    .map(exact => Charge { stock_cost: (exact + shift_minutes / 2) / shift_minutes })

  spec for_stock = charges
  for at, miss in report.misses {
    invariant charges.size == for_stock.size and every id, charge in charges {
      charge.stock_cost == for_stock[id].stock_cost
        and pays_for(charge, chain, id, report.misses[..at])
    }

    invariant charges.sum(charge => charge.miss_cost)
      == report.misses[..at].sum(earlier => price_of(chain, earlier))
    invariant charges.sum(charge => charge.misses.total()) == at

    edit charge = charges[miss.blame(chain).workshop]
    charge.miss_cost += chain.parts[miss.missed().part].miss_price
    charge.misses.add(miss.cause)
  }

  missed = report.misses.size
  Bill { ordered: report.parts.sum(part => part.sold) + missed, missed, charges }
}

// Each workshop's stock cost times the minutes in a shift, so that nothing is rounded yet.
fn priced_bin_minutes(chain: Chain, report: Report) -> List<Int> {
  claim result.size == chain.workshops.size
  claim every id, total in result { total == priced_stock_at(chain, report, id) }

  // No part's stock is left out or charged twice.
  claim result.sum() == range_list(0, chain.parts.size).sum(id => priced_stock(chain, report, id))

  var totals = List.filled(chain.workshops.size, 0)
  for id, part in chain.parts {
    totals[part.maker] += report.parts[id].bin_minutes * part.stock_price
  }

  totals
}

spec fn priced_stock(chain: Chain, report: Report, part: Int) -> Int {
  (report.parts.get(part)?.bin_minutes else 0) * (chain.parts.get(part)?.stock_price else 0)
}

spec fn priced_stock_at(chain: Chain, report: Report, workshop: Int) -> Int {
  range_list(0, chain.parts.size).sum(part => if is_made_at(chain, part, workshop) {
    priced_stock(chain, report, part)
  } else {
    0
  })
}

spec fn is_made_at(chain: Chain, part: Int, workshop: Int) -> Bool {
  chain.parts.get(part) is some(made) and made.maker == workshop
}

spec fn price_of(chain: Chain, miss: Trace) -> Int {
  chain.parts.get(miss.bins[0].part)?.miss_price else 0
}

spec fn began_at(chain: Chain, miss: Trace, workshop: Int) -> Bool {
  is_made_at(chain, miss.bins[miss.bins.size - 1].part, workshop)
}

spec fn pays_for(charge: Charge, chain: Chain, workshop: Int, misses: [Trace]) -> Bool {
  charge.miss_cost
      == misses.sum(miss => if began_at(chain, miss, workshop) { price_of(chain, miss) } else { 0 })
    and every cause: Cause {
      charge.misses.of(cause)
        == misses.count(miss => began_at(chain, miss, workshop) and miss.cause == cause)
    }
}

pub data WorkshopScore {
  name: Text,
  stock_cost: Int,
  miss_cost: Int,
  cost: Int,
  by_shift: List<Int>,
  misses: Misses,
}

// `charges` has one for each shift.
fn WorkshopScore.new(name: Str, charges: [Charge]) -> WorkshopScore {
  claim result.stock_cost == charges.sum(charge => charge.stock_cost)
  claim result.miss_cost == charges.sum(charge => charge.miss_cost)
  claim result.cost == result.stock_cost + result.miss_cost and result.cost == result.by_shift.sum()

  WorkshopScore {
    name,
    stock_cost: charges.sum(charge => charge.stock_cost),
    miss_cost: charges.sum(charge => charge.miss_cost),
    cost: charges.sum(charge => charge.cost()),
    by_shift: charges.map(charge => charge.cost()),
    misses: Misses {
      too_few_cards: charges.sum(charge => charge.misses.too_few_cards),
      filling_batch: charges.sum(charge => charge.misses.filling_batch),
      changeovers: charges.sum(charge => charge.misses.changeovers),
      machine_busy: charges.sum(charge => charge.misses.machine_busy),
    },
  }
}

pub data Score {
  ordered: Int,
  missed: Int,
  cost: Int,
  by_shift: List<Int>,
  workshops: List<WorkshopScore>,
}

pub Score is Json

// `bills` has one for each shift, from shift 1.
pub fn Score.new(chain: Chain, bills: [Bill]) -> Score {
  require every bill in bills { bill.charges.size == chain.workshops.size }

  // Each workshop pays its own charges, and each shift costs what's on its bill.
  claim result.workshops.size == chain.workshops.size and every id, workshop in result.workshops {
    workshop.stock_cost == bills.sum(bill => bill.charges.get(id)?.stock_cost else 0)
      and workshop.miss_cost == bills.sum(bill => bill.charges.get(id)?.miss_cost else 0)
      and workshop.cost == workshop.stock_cost + workshop.miss_cost
      and workshop.cost == workshop.by_shift.sum()
  }

  claim result.by_shift.size == bills.size
    and every at, bill in bills { result.by_shift[at] == bill.cost() }

  // The workshops' costs add up to the game's, and so do the shifts'.
  claim result.cost == result.workshops.sum(workshop => workshop.cost)
  claim result.cost == result.by_shift.sum()

  by_shift = bills.map(bill => bill.charges.sum(charge => charge.cost()))
  workshops = List.filled_by(chain.workshops.size, id => {
    WorkshopScore(chain.workshops[id].name, bills.map(bill => bill.charges[id]))
  })

  // The charges form a table, with a row for each shift and a column for each workshop.
  proof sum_by_rows_or_columns(
    bills,
    range_list(0, workshops.size),
    (bill, id) => bill.cost_at(id),
    bill => bill.cost(),
    id => workshops.get(id)?.cost else 0,
  )

  Score {
    ordered: bills.sum(bill => bill.ordered),
    missed: bills.sum(bill => bill.missed),
    cost: by_shift.sum(),
    by_shift,
    workshops,
  }
}
