import random
import ./samples { Drawn, Scale, Sketch }

// Plays a game straight through, with one list of plans for each shift. Others are set for tonight.
fn play(drawn: Drawn, plans_by_shift: [List<Plan>]) -> History {
  var floor = shift.opening_floor(drawn.chain, drawn.plans(0)), shifts = List<Played>()
  for plans in plans_by_shift {
    shifts.push(Played {
      plans,
      bill: Bill(drawn.chain, shift.run(edit floor, drawn.chain, plans)),
    })
  }

  History {
    chain: drawn.chain,
    starting_plans: drawn.plans(0),
    shifts,
    tonights_plans: drawn.plans(5),
  }
}

fn History.score(self) -> Score { Score(@chain, @shifts.map(played => played.bill)) }

type OneToThree = Int where 1 <= it <= 3

test "a what-if on the plans that were really used gives the real score" (
  sketch: Sketch,
  from_shift: OneToThree,
) {
  drawn = sketch.draw(each(Scale.all), most_workshops: 10)
  real = play(drawn, List.filled_by(3, at => drawn.plans(min(at + 1, from_shift))))
  expect real.what_if(1, 3, Map()) == real.score()

  var used = Map<WorkshopId, Plan>()
  for workshop, plan in drawn.plans(from_shift) { used[workshop] = plan }
  expect real.what_if(from_shift, 3, used) == real.score()
}

type ZeroToThree = Int where 0 <= it <= 3
type OneToFour = Int where 1 <= it <= 4

test "however far a what-if looks, it gives the score of a game that was played that far" (
  sketch: Sketch,
  shifts_run: ZeroToThree,
  from_shift: OneToFour,
) {
  drawn = sketch.draw(each(Scale.all), most_workshops: 10)
  var plans_by_shift = List.filled_by(shifts_run, at => drawn.plans(at + 1))
  real = play(drawn, plans_by_shift)
  plans_by_shift.grow_to(4, real.tonights_plans)

  var other_plans = Map<WorkshopId, Plan>(), rng = random.new(drawn.seed)
  for workshop, plan in drawn.plans(4) {
    if rng.below(2) == 0 { continue }
    other_plans[workshop] = plan
    for number in from_shift..=4 { plans_by_shift[number - 1][workshop] = plan }
  }

  // Each answer is held to the first shifts of one game, so none can change an earlier shift.
  bills = play(drawn, plans_by_shift).shifts.map(played => played.bill)
  for through_shift in max(from_shift, shifts_run)..=4 {
    expect real.what_if(from_shift, through_shift, other_plans)
      == Score(drawn.chain, bills[..through_shift])
  }
}
