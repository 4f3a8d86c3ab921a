import ./samples { Scale, Sketch, game_of }
import ./shift { opening_floor }

test "a steady floor goes on selling what shift 1 did, even if that's nothing" {
  game = game_of([
    `{"name":"a","minutes_per_bin":5,"sales":[8,20,0]}`,
    `{"name":"b","minutes_per_bin":5,"sales":[0,9]}`,
  ])
  var steady = SteadyFloor(game.floor)
  for _ in 1..=3 { expect steady.run(game.chain, game.plans) == [8, 0] }
}

test "a steady floor makes what a real one does when sales are held, however plans change" (
  sketch: Sketch,
) {
  drawn = sketch.draw(each(Scale.all))
  built = drawn.chain
  var held = copy built
  for edit part in held.parts { part.sales.truncate(1) }

  opening = opening_floor(built, drawn.plans(0))
  var steady = SteadyFloor(opening), real = copy opening
  for number in 1..=3 {
    plans = drawn.plans(number)
    expect steady.run(built, plans)
      == shift.run(edit real, held, plans).parts.map(part => part.made)
  }
}
