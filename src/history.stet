// Replays a game on other plans. The replay has a floor of its own, and gives out only a score.
import ./chain { Chain, WorkshopId }
import ./plan { Plan }
import ./score { Bill, Score }
import ./shift

// The plan that each workshop really had in a shift, and what the shift cost.
pub data Played { plans: List<Plan>, bill: Bill }

// Nothing is random, so this is enough to bring back the cards and stock that any shift left.
// `starting_plans` are the rehearsal's, and `shifts` starts at shift 1.
pub data History { chain: Chain, starting_plans: List<Plan>, shifts: List<Played> }

// Returns the score, had these workshops used these plans in every shift from `from_shift` on. None
// of the plans may have a flaw.
pub fn History.what_if(self, from_shift: Int, other_plans: Map<WorkshopId, Plan>) -> Score
    uses nothing {
  require 1 <= from_shift <= @shifts.size

  // It covers just the shifts that have run, and those before `from_shift` cost what they did.
  claim result.by_shift.size == @shifts.size
  claim every at in 0..from_shift - 1 { result.by_shift[at] == @shifts[at].bill.cost() }

  var floor = shift.opening_floor(@chain, @starting_plans), bills = List<Bill>()
  for played in @shifts[..from_shift - 1] {
    _ = shift.run(edit floor, @chain, played.plans)
    bills.push(played.bill)
  }

  for played in @shifts[from_shift - 1..] {
    bills.push(Bill(@chain, shift.run(edit floor, @chain, played.plans_with(other_plans))))
  }

  Score(@chain, bills)
}

fn Played.plans_with(self, other_plans: Map<WorkshopId, Plan>) -> List<Plan> {
  // A workshop that isn't named keeps the plan that it really had.
  claim result.size == @plans.size and every workshop, plan in result {
    if other_plans.get(workshop) is some(other) { plan == other } else { plan == @plans[workshop] }
  }

  List.filled_by(@plans.size, workshop => other_plans.get(workshop) else @plans[workshop])
}
