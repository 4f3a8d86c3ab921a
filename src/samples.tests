// Chains, plans and games that several modules' tests use.
import json
import random
import ./chain { CardCount, Chain, PartId }
import ./floor { Floor }
import ./layout { Layout, Orders, PartLayout, WorkshopLayout }
import ./plan { Plan, Setting }
import ./shift { Report }

// Each text is the JSON of one workshop's parts. The workshops are named w0, w1 and so on.
pub fn layout_of(workshops: [Str]) -> Layout {
  items = List.filled_by(workshops.size, at => "\{\"name\":\"w{at}\",\"parts\":[{workshops[at]}]}")
  json.decode_strict<Layout>("\{\"workshops\":[{items.join(",")}]}")
}

// Each setting is a part, its cards and its batch.
pub fn plan_of(order: [(PartId, CardCount, CardCount)]) -> Plan {
  Plan { order: order.map(((part, cards, batch)) => Setting { part, cards, batch }) }
}

pub fn mill_and_assembly() -> Layout {
  layout_of([
    `{"name":"tube","minutes_per_bin":10}, {"name":"rim","minutes_per_bin":10}`,
    `{"name":"bike","minutes_per_bin":20,"needs":{"tube":1,"rim":2},"sales":[8]}`,
  ])
}

// A game without a server. Its shifts run on `plans`, which a test may change.
pub data SampleGame { chain: Chain, plans: List<Plan>, floor: Floor }

// The game as shift 1 finds it, after a rehearsal on these plans.
pub fn SampleGame.new(take chain: Chain, take plans: List<Plan>) -> SampleGame {
  SampleGame { floor: shift.opening_floor(chain, plans), chain, plans }
}

pub fn game_on(layout: Layout) -> SampleGame {
  built = layout.to_chain()
  SampleGame(built, layout.starting_plans(built))
}

// `workshops` is as for `layout_of`.
pub fn game_of(workshops: [Str]) -> SampleGame { game_on(layout_of(workshops)) }

pub fn SampleGame.run_shift(edit self) -> Report { shift.run(edit @floor, @chain, @plans) }

pub type Small = Int where 1 <= it <= 3
pub type Minutes = Int where 1 <= it <= 30
pub type NeedSketches = List<(u8, Small)> where it.size <= 3

pub data PartSketch {
  minutes_per_bin: Minutes,
  travel_minutes: Minutes,
  changeover_minutes: Minutes,
  needs: NeedSketches,
  orders: Minutes?,
}

pub type PartSketches = List<PartSketch> where 1 <= it.size <= 3
pub type WorkshopSketches = List<PartSketches> where 2 <= it.size <= 5

// A test can generate one of these, and any of them stands for valid chains and plans.
pub data Sketch { workshops: WorkshopSketches, seed: u32 }

// A small chain is busy, and shrinks well. A wide one has every figure go up to its limit.
pub type Scale = small | wide

pub data Drawn { layout: Layout, chain: Chain, scale: Scale, seed: u32 }

pub fn Sketch.draw(self, scale: Scale, most_workshops: Int = 40) -> Drawn {
  if scale is :wide { return wide(@seed, most_workshops) }
  layout = @small_layout()
  Drawn { chain: layout.to_chain(), layout, scale, seed: @seed }
}

pub fn wide(seed: u32, most_workshops: Int) -> Drawn {
  layout = wide_layout(seed, most_workshops)
  Drawn { chain: layout.to_chain(), layout, scale: :wide, seed }
}

fn Sketch.small_layout(self) -> Layout {
  var workshops = List<WorkshopLayout>(), earlier_parts = 0
  for id, sketches in @workshops {
    var parts = List<PartLayout>()
    for at, sketch in sketches {
      var part = PartLayout {
        name: "p{earlier_parts + at}",
        minutes_per_bin: sketch.minutes_per_bin,
        travel_minutes: sketch.travel_minutes,
        changeover_minutes: sketch.changeover_minutes - 1,
      }

      if id == @workshops.size - 1 { part.sales = [12] }
      if sketch.orders is some(orders) { part.sales = [orders, orders + 2] }
      if earlier_parts > 0 {
        for (choice, bins) in sketch.needs { part.needs["p{Int(choice) % earlier_parts}"] = bins }
      }

      parts.push(part)
    }

    earlier_parts += parts.size
    workshops.push(WorkshopLayout { name: "w{id}", parts })
  }

  Layout { workshops }
}

// Most figures are `usual` or less, or the whole chain would stand still. One in eight is the
// limit, or anything up to it.
fn figure(edit rng: random.Rng, usual: Int, limit: Int) -> Int {
  match rng.below(16) {
    0 => limit
    1 => rng.between(1, limit)
    else => rng.between(1, min(usual, limit))
  }
}

fn wide_layout(seed: u32, most_workshops: Int) -> Layout {
  var rng = random.new(seed), workshops = List<WorkshopLayout>(), earlier_parts = 0
  for id in 0..figure(edit rng, 6, most_workshops) {
    names = List<Text>.filled_by(figure(edit rng, 3, 5), at => "p{earlier_parts + at}")
    parts = names.map(name => wide_part(edit rng, name, names, earlier_parts))
    workshops.push(WorkshopLayout { name: "w{id}", parts })
    earlier_parts += names.size
  }

  // The last workshop has first call on each shift's 480 orders.
  var orders_left = List.filled(4, 480)
  for id in reverse 0..workshops.size {
    for at in 0..workshops[id].parts.size {
      if id < workshops.size - 1 and rng.below(4) > 0 { continue }

      var sales = List<Orders>()
      for edit left in orders_left {
        orders = if sales.size > 0 and rng.below(8) == 0 { 0 } else { figure(edit rng, 30, 480) }
        sales.push(min(orders, left))
        left -= min(orders, left)
      }

      workshops[id].parts[at].sales = sales
    }
  }

  Layout { workshops }
}

fn wide_part(edit rng: random.Rng, name: Str, siblings: [Text], earlier_parts: Int) -> PartLayout {
  var part = PartLayout {
    name,
    minutes_per_bin: figure(edit rng, 15, 480),
    travel_minutes: figure(edit rng, 15, 480),
    changeover_minutes: figure(edit rng, 30, 481) - 1,
  }

  for other in siblings {
    if other != name and rng.below(2) == 0 {
      part.changeover_from[other] = figure(edit rng, 30, 481) - 1
    }
  }

  // Needs lean toward the nearest suppliers, which makes for deep chains.
  need_count = min(earlier_parts, figure(edit rng, 3, 6) - 1)
  while part.needs.size < need_count {
    part.needs["p{earlier_parts - figure(edit rng, 6, earlier_parts)}"] = figure(edit rng, 3, 10)
  }

  part
}

// Draws settings at random until each plan is accepted, so that many are only just.
pub fn Drawn.plans(self, number: Int) -> List<Plan> {
  var rng = random.stream(@seed, number), plans = List<Plan>()
  for id, workshop in @chain.workshops {
    var drawn = Plan { order: workshop.parts.map(part => @setting(edit rng, part)) }
    rng.shuffle(edit drawn.order)
    while drawn.flaw(@chain, id) is some(:too_few_cards(at, _)) {
      drawn.order[at] = @setting(edit rng, drawn.order[at].part)
    }

    plans.push(drawn)
  }

  plans
}

fn Drawn.setting(self, edit rng: random.Rng, part: PartId) -> Setting {
  match @scale {
    :small => Setting { part, cards: rng.between(1, 7), batch: rng.between(1, 4) }
    :wide => Setting { part, cards: figure(edit rng, 14, 40), batch: figure(edit rng, 4, 40) }
  }
}

test "wide chains and their plans reach every limit" {
  all = List.filled_by(100, seed => wide(u32(seed), 40))
  workshops = all.flat_map(drawn => drawn.chain.workshops)
  parts = all.flat_map(drawn => drawn.chain.parts)
  settings = all.flat_map(drawn => drawn.plans(1)).flat_map(plan => plan.order)
  expect all.any(drawn => drawn.chain.workshops.size == 40)
  expect workshops.any(workshop => workshop.parts.size == 5)
  expect parts.any(part => part.minutes_per_bin == 480 and part.travel_minutes == 480)
  expect parts.any(part => part.changeover_minutes == 480)
  expect parts.any(part => part.changeover_from.any(((_, minutes)) => minutes == 480))
  expect parts.any(part => part.needs.size == 5 and part.needs.any(need => need.bins == 10))
  expect parts.any(part => part.sales.has(480))
  expect settings.any(setting => setting.cards == 40 and setting.batch == 40)
}
