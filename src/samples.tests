// Small chains and plans that several modules' tests use.
import json
import ./chain { CardCount, PartId }
import ./layout { Layout }
import ./plan { Plan, Setting }

// Each text is the JSON of one workshop's parts. The workshops are named w0, w1 and so on.
pub fn layout_of(workshops: [Str]) -> Layout {
  items = List.filled_by(workshops.size, at => "\{\"name\":\"w{at}\",\"parts\":[{workshops[at]}]}")
  json.decode_strict<Layout>("\{\"workshops\":[{items.join(",")}]}")
}

// Each setting is a part, its cards and its batch.
pub fn plan_of(order: [(PartId, CardCount, CardCount)]) -> Plan {
  Plan { order: order.map(((part, cards, batch)) => Setting { part, cards, batch }) }
}

pub fn mill_and_assembly() -> Layout {
  layout_of([
    `{"name":"tube","minutes_per_bin":10}, {"name":"rim","minutes_per_bin":10}`,
    `{"name":"bike","minutes_per_bin":20,"needs":{"tube":1,"rim":2},"sales":[8]}`,
  ])
}
