// A chain as a trainer writes it, with parts that refer to each other by name.
import json { Json }
import ./chain {
  BinsNeeded, CardCount, Chain, MissPrice, Need, Part, PartId, StockPrice, Workshop, WorkshopId,
  max_shifts,
}
import ./plan { Plan, Setting }
import ./refusal { bad_field, could_jam }

const max_orders_per_shift = 480

// A name is safe to put in a path.
pub type Name = Text where is_name(it), "must be 1 to 40 lower-case letters, digits or hyphens"

fn is_name(text: Str) -> Bool {
  1 <= text.size <= 40 and text.bytes.all(c => c is 'a'..='z' | '0'..='9' | '-')
}

pub type WorkMinutes = Int where 1 <= it <= 480
pub type ChangeoverMinutes = Int where 0 <= it <= 480
pub type Orders = Int where 0 <= it <= max_orders_per_shift
pub type Sales = List<Orders> where it.size <= max_shifts
pub type Needs = Map<Text, BinsNeeded> where it.size <= 5

pub data PartLayout {
  name: Name,
  minutes_per_bin: WorkMinutes,
  travel_minutes: WorkMinutes = 5,
  changeover_minutes: ChangeoverMinutes = 0,
  changeover_from: Map<Text, ChangeoverMinutes> = Map(),
  needs: Needs = Map(),
  sales: Sales = [],
  cards: CardCount = 10,
  batch: CardCount = 1,
  stock_price: StockPrice = 1,
  miss_price: MissPrice = 50,
}

pub type PartLayouts = List<PartLayout> where 1 <= it.size <= 5
pub data WorkshopLayout { name: Name, parts: PartLayouts }

pub type WorkshopLayouts = List<WorkshopLayout> where 1 <= it.size <= 40
pub data Layout { workshops: WorkshopLayouts }
pub Layout is Json

const bicycles_json: Str = embed "bicycles.json"

// The chain that a game has if its trainer gives none.
pub fn bicycles() -> Layout {
  json.try_decode<Layout>(bicycles_json) else panic("bicycles.json is a layout")
}

// Fails with a 400 that names the field at fault.
pub fn Layout.to_chain(self) -> Chain {
  var built = Chain { workshops: [], parts: [] }
  for maker, workshop in @workshops {
    path = "chain.workshops[{maker}]"
    if built.find_workshop(workshop.name) is not none {
      fail bad_field(:bad_chain, "{path}.name", "another workshop has this name")
    }

    ids = List<PartId>.filled_by(workshop.parts.size, at => built.parts.size + at)
    for at, part in workshop.parts {
      part_path = "{path}.parts[{at}]"
      if built.find_part(part.name) is not none {
        fail bad_field(:bad_chain, "{part_path}.name", "another part has this name")
      }

      needs = resolve_needs(built, maker, part) else fail bad_field(
        :bad_chain,
        "{part_path}.needs",
        "must name parts of workshops that are listed earlier",
      )
      changeover_from = resolve_changeovers(workshop, ids, part) else fail bad_field(
        :bad_chain,
        "{part_path}.changeover_from",
        "must name this workshop's other parts",
      )
      built.parts.push(Part {
        name: part.name,
        maker,
        minutes_per_bin: part.minutes_per_bin,
        travel_minutes: part.travel_minutes,
        changeover_minutes: part.changeover_minutes,
        changeover_from,
        needs,
        sales: part.sales.map(orders => Int(orders)),
        stock_price: part.stock_price,
        miss_price: part.miss_price,
      })
    }

    built.workshops.push(Workshop { name: workshop.name, parts: ids })
  }

  check_sales(built)
  built
}

// Returns the plan that each workshop starts with. `built` is this layout's chain.
pub fn Layout.starting_plans(self, built: Chain) -> List<Plan> {
  var plans = List<Plan>()
  for id, workshop in @workshops {
    var starting = Plan { order: [] }
    for at, part in workshop.parts {
      starting.order.push(Setting {
        part: built.workshops[id].parts[at],
        cards: part.cards,
        batch: part.batch,
      })
    }

    if starting.flaw(built, id) is some(:too_few_cards(at, fewest)) {
      fail could_jam(:bad_chain, "chain.workshops[{id}].parts[{at}].cards", fewest)
    }

    plans.push(starting)
  }

  plans
}

// Taking parts only from earlier workshops rules out a chain that waits on itself.
fn resolve_needs(so_far: Chain, maker: WorkshopId, part: PartLayout) -> List<Need>? {
  var needs = List<Need>()
  for name, bins in part.needs {
    id = try so_far.find_part(name)
    if so_far.parts[id].maker == maker { return none }
    needs.push(Need { part: id, bins })
  }

  needs
}

fn resolve_changeovers(
  workshop: WorkshopLayout,
  ids: [PartId],
  part: PartLayout,
) -> List<(PartId, Int)>? {
  var changeovers = List<(PartId, Int)>()
  for name, minutes in part.changeover_from {
    if name == part.name { return none }
    at = try workshop.parts.find_where(other => other.name == name)
    changeovers.push((ids[at], minutes))
  }

  changeovers
}

fn check_sales(built: Chain) {
  totals = List.filled_by(max_shifts, at => built.orders_in(at + 1))
  if totals.all(total => total == 0) {
    fail bad_field(:bad_chain, "chain", "must have a part with sales")
  }

  if totals.any(total => total > max_orders_per_shift) {
    fail bad_field(:bad_chain, "chain", "can't sell over {max_orders_per_shift} bins in one shift")
  }
}
