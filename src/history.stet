// Replays a game on other plans, and runs on into shifts ahead. The replay has a floor of its own,
// and gives out only a score and the sales that it supposed.
part history_terms

import ./chain { Chain, WorkshopId }
import ./floor { Floor }
import ./plan { Plan }
import ./score { Bill, Score }
import ./shift

// The plan that each workshop really had in a shift, and what the shift cost.
pub data Played { plans: List<Plan>, bill: Bill }

// Nothing is random, so this is enough to bring back the cards and stock that any shift left, and
// to go on from there. `starting_plans` are the rehearsal's, and `shifts` starts at shift 1.
pub data History {
  chain: Chain,
  starting_plans: List<Plan>,
  shifts: List<Played>,
  tonights_plans: List<Plan>,
}

// Returns the score once `through_shift` has run, had these workshops used these plans in every
// shift from `from_shift` on. None of the plans may have a flaw.
pub fn History.what_if(
  self,
  from_shift: Int,
  through_shift: Int,
  other_plans: Map<WorkshopId, Plan>,
) -> Score uses nothing {
  require 1 <= from_shift <= through_shift and @shifts.size <= through_shift

  // It covers just the shifts that were asked for, and those that ran before `from_shift` cost what
  // they did.
  claim result.by_shift.size == through_shift
  claim every at, played in @shifts {
    if at + 1 < from_shift { result.by_shift[at] == played.bill.cost() }
  }

  // Each shift's cost is one that doesn't depend on `through_shift`.
  claim every at, cost in result.by_shift { @cost_of(at + 1, from_shift, other_plans) == cost }

  // The workshops' costs add up to the total, and so do the shifts'.
  claim result.cost == result.workshops.sum(workshop => workshop.cost)
  claim result.cost == result.by_shift.sum()

  var floor = shift.opening_floor(@chain, @starting_plans), bills = List<Bill>()
  for at in 0..through_shift {
    invariant @floor_after(at, from_shift, other_plans) == floor
    invariant bills.size == at and every earlier, bill in bills {
      @cost_of(earlier + 1, from_shift, other_plans) == bill.cost()
    }

    report = shift.run(edit floor, @chain, @plans_in(at + 1, from_shift, other_plans))
    stands = at < @shifts.size and at + 1 < from_shift
    bills.push(if stands { @shifts[at].bill } else { Bill(@chain, report) })
  }

  Score(@chain, bills)
}

pub proof fn looking_further_changes_no_earlier_cost(
  real: History,
  from_shift: Int,
  near: Int,
  far: Int,
  other_plans: Map<WorkshopId, Plan>,
) {
  require 1 <= from_shift <= near <= far and real.shifts.size <= near

  claim if real.what_if(from_shift, near, other_plans) returns nearer
      and real.what_if(from_shift, far, other_plans) returns further {
    further.by_shift[..near] == nearer.by_shift
  }
}

// `orders` is by the part's name, and holds for `first_shift` and each later one.
pub data AssumedSales { first_shift: Int, orders: Map<Text, Int> }

// Returns the sales that a what-if has to suppose to get through this shift, if it needs any.
pub fn History.assumed_sales(self, through_shift: Int) -> AssumedSales? {
  // The chain has no sales to come, or a what-if would run on those.
  require every part in @chain.parts { part.sales.size <= max(1, @shifts.size) }

  // A shift's sales are known if it has run, or if it's the first.
  claim (result is none) == (through_shift <= 1 or through_shift <= @shifts.size)
  claim if result is some(assumed) { assumed.first_shift == max(2, @shifts.size + 1) }

  // In each shift that isn't known, every part has the orders that are shown, or else none.
  claim if result is some(assumed) and has_distinct_names(@chain) {
    every number in assumed.first_shift..=through_shift {
      every part in @chain.parts {
        part.orders_in(number) == (assumed.orders.get(part.name) else 0)
      }
    }
  }

  first_shift = max(1, @shifts.size) + 1
  if through_shift < first_shift { return none }

  var orders = Map<Text, Int>()
  for id, part in @chain.parts {
    invariant if has_distinct_names(@chain) {
      every at, other in @chain.parts {
        (orders.get(other.name) else 0) == if at < id { other.orders_in(first_shift) } else { 0 }
      }
    }

    if part.orders_in(first_shift) != 0 { orders[part.name] = part.orders_in(first_shift) }
  }

  AssumedSales { first_shift, orders }
}

spec fn has_distinct_names(chain: Chain) -> Bool {
  every id, part in chain.parts {
    every earlier in 0..id { chain.parts[earlier].name != part.name }
  }
}

// The plans that a what-if uses in the shift with this number.
fn History.plans_in(
  self,
  number: Int,
  from_shift: Int,
  other_plans: Map<WorkshopId, Plan>,
) -> List<Plan> {
  // A workshop keeps the plan that it really had, or tonight's in a shift ahead, unless it's named
  // and `from_shift` has come.
  spec own = if 1 <= number <= @shifts.size { @shifts[number - 1].plans } else { @tonights_plans }
  claim result.size == own.size and every workshop, plan in result {
    if number >= from_shift and other_plans.get(workshop) is some(other) {
      plan == other
    } else {
      plan == own[workshop]
    }
  }

  plans = @shifts.get(number - 1)?.plans else @tonights_plans
  if number < from_shift { return plans }
  List.filled_by(plans.size, workshop => other_plans.get(workshop) else plans[workshop])
}
