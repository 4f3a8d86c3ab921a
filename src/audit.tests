import ./samples { layout_of, plan_of }
import ./shift

// Two workshops, each of which is partway through a bin as the rehearsal ends.
fn busy_factory() -> (Chain, List<Plan>, Floor) {
  layout = layout_of([
    `{"name":"hub","minutes_per_bin":100}`,
    `{"name":"wheel","minutes_per_bin":100,"needs":{"hub":1},"sales":[48]}`,
  ])
  built = layout.to_chain()
  plans = layout.starting_plans(built)
  floor = shift.opening_floor(built, plans)
  (built, plans, floor)
}

test "a floor is in order only for its own chain" {
  (built, _, floor) = busy_factory()
  expect is_in_order(floor, built)

  var swapped = copy built
  swapped.parts.swap(0, 1)
  expect not is_in_order(floor, swapped) and not is_in_order(Floor([]), built)
}

test "plans suit a chain only if each is for its own workshop's parts" {
  (built, plans, _) = busy_factory()
  expect suit(plans, built)
  expect not suit(plans.reversed(), built) and not suit(plans[..1], built)
  expect not suit([plan_of([(0, 10, 1)]), plan_of([(2, 10, 1)])], built)
}

test "a part needs as many cards as anyone takes of it at once" {
  (built, plans, floor) = busy_factory()
  var greedy = copy built
  greedy.parts[1].needs[0].bins = 10
  expect suit(plans, greedy) and is_in_order(floor, greedy)

  fewer = [plan_of([(0, 9, 1)]), plan_of([(1, 10, 1)])]
  expect suit(fewer, built) and not suit(fewer, greedy)
}

test "a floor isn't timed if a minute went unrecorded, or a bin took the wrong time" {
  (built, _, floor) = busy_factory()
  expect is_timed(floor, built, :before_delivery)

  var untraced = copy floor
  _ = untraced.deliver(built)
  untraced.work(built)
  expect is_timed(untraced, built, :after_delivery)
  untraced.tick_untraced()
  expect not is_timed(untraced, built, :before_delivery)

  var faster = copy built
  faster.parts[each(0, 1)].minutes_per_bin = 1
  expect not is_timed(floor, faster, :before_delivery)
}
