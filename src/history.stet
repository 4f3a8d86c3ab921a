// Replays a game on other plans. The replay has a floor of its own, and gives out only a score.
import ./chain { Chain, WorkshopId }
import ./plan { Plan }
import ./score { Bill, Score }
import ./shift

// The plan that each workshop really had in a shift, and what the shift cost.
pub data Played { plans: List<Plan>, bill: Bill }

// Nothing is random, so this is enough to bring back the cards and stock that any shift left.
// `starting_plans` are the rehearsal's, and `shifts` starts at shift 1.
pub data History { chain: Chain, starting_plans: List<Plan>, shifts: List<Played> }

// Returns the score, had these workshops used these plans in every shift from `from_shift` on. None
// of the plans may have a flaw.
pub fn History.what_if(self, from_shift: Int, other_plans: Map<WorkshopId, Plan>) -> Score
    uses nothing {
  require 1 <= from_shift <= @shifts.size

  var floor = shift.opening_floor(@chain, @starting_plans), bills = List<Bill>()
  for played in @shifts[..from_shift - 1] {
    _ = shift.run(edit floor, @chain, played.plans)
    bills.push(played.bill)
  }

  for played in @shifts[from_shift - 1..] {
    bills.push(Bill(@chain, shift.run(edit floor, @chain, played.plans_with(other_plans))))
  }

  Score(@chain, bills)
}

fn Played.plans_with(self, other_plans: Map<WorkshopId, Plan>) -> List<Plan> {
  List.filled_by(@plans.size, workshop => other_plans.get(workshop) else @plans[workshop])
}
