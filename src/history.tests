import random
import ./samples { Drawn, Scale, Sketch }

// Plays a game straight through, with one list of plans for each shift.
fn play(drawn: Drawn, plans_by_shift: [List<Plan>]) -> History {
  var floor = shift.opening_floor(drawn.chain, drawn.plans(0)), shifts = List<Played>()
  for plans in plans_by_shift {
    shifts.push(Played {
      plans,
      bill: Bill(drawn.chain, shift.run(edit floor, drawn.chain, plans)),
    })
  }

  History { chain: drawn.chain, starting_plans: drawn.plans(0), shifts }
}

fn History.score(self) -> Score { Score(@chain, @shifts.map(played => played.bill)) }

type OneToThree = Int where 1 <= it <= 3

test "a what-if on the plans that were really used gives the real score" (
  sketch: Sketch,
  from_shift: OneToThree,
) {
  drawn = sketch.draw(each(Scale.all), most_workshops: 10)
  real = play(drawn, List.filled_by(3, at => drawn.plans(min(at + 1, from_shift))))
  expect real.what_if(1, Map()) == real.score()

  var used = Map<WorkshopId, Plan>()
  for workshop, plan in drawn.plans(from_shift) { used[workshop] = plan }
  expect real.what_if(from_shift, used) == real.score()
}

test "a what-if gives the score of a game that was really played that way" (
  sketch: Sketch,
  from_shift: OneToThree,
) {
  drawn = sketch.draw(each(Scale.all), most_workshops: 10)
  var plans_by_shift = List.filled_by(3, at => drawn.plans(at + 1))
  real = play(drawn, plans_by_shift)

  var other_plans = Map<WorkshopId, Plan>(), rng = random.new(drawn.seed)
  for workshop, plan in drawn.plans(4) {
    if rng.below(2) == 0 { continue }
    other_plans[workshop] = plan
    for number in from_shift..=3 { plans_by_shift[number - 1][workshop] = plan }
  }

  expect real.what_if(from_shift, other_plans) == play(drawn, plans_by_shift).score()
}
