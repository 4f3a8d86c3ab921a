// Small chains and plans that several modules' tests use.
import json
import random
import ./chain { CardCount, Chain, PartId }
import ./layout { Layout, PartLayout, WorkshopLayout }
import ./plan { Plan, Setting }

// Each text is the JSON of one workshop's parts. The workshops are named w0, w1 and so on.
pub fn layout_of(workshops: [Str]) -> Layout {
  items = List.filled_by(workshops.size, at => "\{\"name\":\"w{at}\",\"parts\":[{workshops[at]}]}")
  json.decode_strict<Layout>("\{\"workshops\":[{items.join(",")}]}")
}

// Each setting is a part, its cards and its batch.
pub fn plan_of(order: [(PartId, CardCount, CardCount)]) -> Plan {
  Plan { order: order.map(((part, cards, batch)) => Setting { part, cards, batch }) }
}

pub fn mill_and_assembly() -> Layout {
  layout_of([
    `{"name":"tube","minutes_per_bin":10}, {"name":"rim","minutes_per_bin":10}`,
    `{"name":"bike","minutes_per_bin":20,"needs":{"tube":1,"rim":2},"sales":[8]}`,
  ])
}

pub type Small = Int where 1 <= it <= 3
pub type Minutes = Int where 1 <= it <= 30
pub type NeedSketches = List<(u8, Small)> where it.size <= 3

pub data PartSketch {
  minutes_per_bin: Minutes,
  travel_minutes: Minutes,
  changeover_minutes: Minutes,
  needs: NeedSketches,
  orders: Minutes?,
}

pub type PartSketches = List<PartSketch> where 1 <= it.size <= 3
pub type WorkshopSketches = List<PartSketches> where 2 <= it.size <= 5

// A test can generate one of these, and any of them stands for a valid chain and plans.
pub data Sketch { workshops: WorkshopSketches, seed: u32 }

pub fn Sketch.chain(self) -> Chain { @layout().to_chain() }

pub fn Sketch.layout(self) -> Layout {
  var workshops = List<WorkshopLayout>(), earlier_parts = 0
  for id, sketches in @workshops {
    var parts = List<PartLayout>()
    for at, sketch in sketches {
      var part = PartLayout {
        name: "p{earlier_parts + at}",
        minutes_per_bin: sketch.minutes_per_bin,
        travel_minutes: sketch.travel_minutes,
        changeover_minutes: sketch.changeover_minutes - 1,
      }

      if id == @workshops.size - 1 { part.sales = [12] }
      if sketch.orders is some(orders) { part.sales = [orders, orders + 2] }
      if earlier_parts > 0 {
        for (choice, bins) in sketch.needs { part.needs["p{Int(choice) % earlier_parts}"] = bins }
      }

      parts.push(part)
    }

    earlier_parts += parts.size
    workshops.push(WorkshopLayout { name: "w{id}", parts })
  }

  Layout { workshops }
}

// Draws plans at random until each is accepted, so that many are only just.
pub fn Sketch.plans(self, built: Chain, shift: Int) -> List<Plan> {
  var rng = random.stream(@seed, shift), plans = List<Plan>()
  while plans.size < built.workshops.size {
    var drawn = Plan { order: [] }
    for part in built.workshops[plans.size].parts {
      drawn.order.push(Setting { part, cards: rng.between(1, 7), batch: rng.between(1, 4) })
    }

    rng.shuffle(edit drawn.order)
    if drawn.flaw(built, plans.size) is none { plans.push(drawn) }
  }

  plans
}
