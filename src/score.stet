// What a game's stock and missed orders have cost, and which workshops pay for them.
import json { Json }
import ./chain { Chain, shift_minutes }
import ./shift { Report }
import ./trace { Cause }

pub data Misses {
  too_few_cards: Int = 0,
  filling_batch: Int = 0,
  changeovers: Int = 0,
  machine_busy: Int = 0,
}

fn Misses.add(edit self, cause: Cause) {
  match cause {
    :too_few_cards => @too_few_cards += 1
    :filling_batch => @filling_batch += 1
    :changeovers => @changeovers += 1
    :machine_busy => @machine_busy += 1
  }
}

// What one workshop pays for one shift.
pub data Charge { stock_cost: Int, miss_cost: Int = 0, misses: Misses = Misses {} }

fn Charge.cost(self) -> Int { @stock_cost + @miss_cost }

// All that the score needs of one shift. `charges` is by workshop.
pub data Bill { ordered: Int, missed: Int, charges: List<Charge> }

pub fn Bill.new(chain: Chain, report: Report) -> Bill {
  var charges = priced_bin_minutes(chain, report)
    .map(exact => Charge { stock_cost: (exact + shift_minutes / 2) / shift_minutes })

  for miss in report.misses {
    edit charge = charges[miss.blame(chain).workshop]
    charge.miss_cost += chain.parts[miss.missed().part].miss_price
    charge.misses.add(miss.cause)
  }

  missed = report.misses.size
  Bill { ordered: report.parts.sum(part => part.sold) + missed, missed, charges }
}

// Each workshop's stock cost times the minutes in a shift, so that nothing is rounded yet.
fn priced_bin_minutes(chain: Chain, report: Report) -> List<Int> {
  var totals = List.filled(chain.workshops.size, 0)
  for id, part in chain.parts {
    totals[part.maker] += report.parts[id].bin_minutes * part.stock_price
  }

  totals
}

pub data WorkshopScore {
  name: Text,
  stock_cost: Int,
  miss_cost: Int,
  cost: Int,
  by_shift: List<Int>,
  misses: Misses,
}

// `charges` has one for each shift.
fn WorkshopScore.new(name: Str, charges: [Charge]) -> WorkshopScore {
  WorkshopScore {
    name,
    stock_cost: charges.sum(charge => charge.stock_cost),
    miss_cost: charges.sum(charge => charge.miss_cost),
    cost: charges.sum(charge => charge.cost()),
    by_shift: charges.map(charge => charge.cost()),
    misses: Misses {
      too_few_cards: charges.sum(charge => charge.misses.too_few_cards),
      filling_batch: charges.sum(charge => charge.misses.filling_batch),
      changeovers: charges.sum(charge => charge.misses.changeovers),
      machine_busy: charges.sum(charge => charge.misses.machine_busy),
    },
  }
}

pub data Score {
  ordered: Int,
  missed: Int,
  cost: Int,
  by_shift: List<Int>,
  workshops: List<WorkshopScore>,
}

pub Score is Json

// `bills` has one for each shift, from shift 1.
pub fn Score.new(chain: Chain, bills: [Bill]) -> Score {
  by_shift = bills.map(bill => bill.charges.sum(charge => charge.cost()))
  Score {
    ordered: bills.sum(bill => bill.ordered),
    missed: bills.sum(bill => bill.missed),
    cost: by_shift.sum(),
    by_shift,
    workshops: List.filled_by(chain.workshops.size, id => {
      WorkshopScore(chain.workshops[id].name, bills.map(bill => bill.charges[id]))
    }),
  }
}
