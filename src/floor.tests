import ./samples { layout_of, plan_of }

data Factory { chain: Chain, floor: Floor }

fn factory_of(workshops: [Str]) -> Factory {
  layout = layout_of(workshops)
  built = layout.to_chain()
  Factory { floor: Floor(layout.starting_plans(built)), chain: built }
}

fn Factory.sell(edit self, parts: [PartId]) {
  for part in parts { expect @floor.sell(@chain, part) }
}

// Returns a line for each workshop, with a character for each minute: the name of the part that
// it's making, "~" for a changeover, "!" if it lacks parts and "." if it lacks cards.
fn Factory.watch(edit self, minutes: Int) -> List<Text> {
  var lines = List<Text>.filled(@floor.machines.size, "")
  for _ in 0..minutes {
    _ = @floor.deliver(@chain)
    @floor.work(@chain)
    for workshop, machine in @floor.machines {
      lines[workshop].add(match @floor.activity(workshop) {
        :making => @chain.parts[machine.part].name
        :changing_over => "~"
        :waiting_for_parts => "!"
        :waiting_for_cards => "."
      })
    }

    @floor.tick(@chain)
  }

  lines
}

// A part that takes a minute to make, and a minute to travel.
fn quick(name: Str, more: Str) -> Text {
  "\{\"name\":\"{name}\",\"minutes_per_bin\":1,\"travel_minutes\":1,\"sales\":[1],{more}}"
}

test "nothing is made until a card comes back, and then just one bin" {
  var factory = factory_of([quick("a", `"cards":3`)])
  expect factory.watch(3) == ["..."]
  factory.sell([0])
  expect factory.watch(4) == [".a.."]
  expect factory.floor.loops[0].stocked.size == 3
}

test "a sale pulls parts up the chain, and a bin waits for all of them" {
  var factory = factory_of([
    quick("a", `"cards":2`),
    quick("b", `"cards":5`),
    quick("c", `"needs":{"a":2,"b":1}`),
  ])
  factory.sell([2, 2])
  expect factory.watch(9) == ["..aa..aa.", "..b...b..", ".c!!!c..."]
}

test "a machine waits for a whole batch of cards" {
  var factory = factory_of([quick("a", `"batch":3`)])
  factory.sell([0, 0])
  expect factory.watch(3) == ["..."]
  factory.sell([0, 0])
  expect factory.watch(6) == [".aaa.."]
}

test "the order of changeovers decides how long they take" {
  parts = [
    quick("a", `"changeover_minutes":1`),
    quick("b", `"changeover_minutes":1,"changeover_from":{"c":3}`),
    quick("c", `"changeover_minutes":1`),
  ]
  var factory = factory_of([parts.join(",")])
  factory.sell([0, 1, 2])
  expect factory.watch(8) == [".~b~c~a."]

  factory.floor.adopt(factory.chain, [plan_of([(0, 10, 1), (2, 10, 1), (1, 10, 1)])])
  factory.sell([0, 1, 2])
  expect factory.watch(10) == [".~c~~~b~a."]
}

test "a batch that runs out of parts holds the machine" {
  parts = [quick("b", `"batch":1`), quick("c", `"batch":2,"needs":{"a":1}`)]
  var factory = factory_of([quick("a", `"cards":1`), parts.join(",")])
  factory.sell([1, 2, 2])
  expect factory.watch(7)[1] == ".c!!cb."
}

test "two workshops take turns at a scarce part" {
  var factory = factory_of([
    quick("a", `"cards":1`),
    quick("b", `"needs":{"a":1}`),
    quick("c", `"needs":{"a":1}`),
  ])
  factory.sell([1, 1, 2, 2])
  expect factory.watch(12)[1..] == [".b!!!!!b....", ".!!!c!!!!!c."]
}

test "a batch ends early if its cards are withdrawn" {
  var factory = factory_of([quick("a", `"cards":4,"batch":4`)])
  factory.sell([0, 0, 0, 0])
  expect factory.watch(2) == [".a"]
  factory.floor.adopt(factory.chain, [plan_of([(0, 2, 1)])])
  expect factory.watch(4) == ["a..."]
  expect factory.floor.loops[0].stocked.size == 2
}
