import ./samples

fn mill_flaw(order: [(PartId, CardCount, CardCount)]) -> Flaw? {
  samples.plan_of(order).flaw(samples.mill_and_assembly().to_chain(), 0)
}

test "a plan lists each of the workshop's parts once, in any order" {
  expect mill_flaw([(0, 4, 1), (1, 4, 1)]) is none
  expect mill_flaw([(1, 4, 1), (0, 4, 1)]) is none
  expect mill_flaw([]) == :not_each_part_once
  expect mill_flaw([(0, 4, 1)]) == :not_each_part_once
  expect mill_flaw([(0, 4, 1), (0, 4, 1)]) == :not_each_part_once
  expect mill_flaw([(0, 4, 1), (2, 4, 1)]) == :not_each_part_once
}

test "there have to be cards for a batch, beside those that can be left in the store" {
  expect mill_flaw([(0, 4, 4), (1, 4, 3)]) is none
  expect mill_flaw([(0, 4, 5), (1, 4, 3)]) == :too_few_cards(0, 5)

  // Rims are taken two at a time, so one can be left over.
  expect mill_flaw([(0, 4, 4), (1, 4, 4)]) == :too_few_cards(1, 5)
}
