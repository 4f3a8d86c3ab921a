import ./samples { SampleGame, game_of, plan_of }

// Two workshops, each of which is partway through a bin as the rehearsal ends.
fn busy_factory() -> SampleGame {
  game_of([
    `{"name":"hub","minutes_per_bin":100}`,
    `{"name":"wheel","minutes_per_bin":100,"needs":{"hub":1},"sales":[48]}`,
  ])
}

test "a floor is in order only for its own chain" {
  SampleGame { chain: built, floor, .. } = busy_factory()
  expect is_in_order(floor, built)

  var swapped = copy built
  swapped.parts.swap(0, 1)
  expect not is_in_order(floor, swapped) and not is_in_order(Floor([]), built)
}

test "plans suit a chain only if each is for its own workshop's parts" {
  SampleGame { chain: built, plans, .. } = busy_factory()
  expect suit(plans, built)
  expect not suit(plans.reversed(), built) and not suit(plans[..1], built)
  expect not suit([plan_of([(0, 10, 1)]), plan_of([(2, 10, 1)])], built)
}

test "a part needs as many cards as anyone takes of it at once" {
  SampleGame { chain: built, plans, floor } = busy_factory()
  var greedy = copy built
  greedy.parts[1].needs[0].bins = 10
  expect suit(plans, greedy) and is_in_order(floor, greedy)

  fewer = [plan_of([(0, 9, 1)]), plan_of([(1, 10, 1)])]
  expect suit(fewer, built) and not suit(fewer, greedy)
}

test "a floor isn't timed if a minute went unrecorded, or a bin took the wrong time" {
  SampleGame { chain: built, floor, .. } = busy_factory()
  expect is_timed(floor, built, :before_delivery)

  var untraced = copy floor
  _ = untraced.deliver(built)
  untraced.work(built)
  expect is_timed(untraced, built, :after_delivery)
  untraced.tick_untraced()
  expect not is_timed(untraced, built, :before_delivery)

  var faster = copy built
  faster.parts[each(0, 1)].minutes_per_bin = 1
  expect not is_timed(floor, faster, :before_delivery)
}
