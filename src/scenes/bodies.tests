// What scenes send to the server. These types have none of its limits or defaults, so a test can
// send what should be refused, and a field that's none is left out.
import json { Json }
import ../layout { Layout }

pub data PartBody {
  name: Text,
  minutes_per_bin: Int,
  travel_minutes: Int? = none,
  changeover_minutes: Int? = none,
  changeover_from: Map<Text, Int>? = none,
  needs: Map<Text, Int>? = none,
  sales: List<Int>? = none,
  cards: Int? = none,
  batch: Int? = none,

  // These are floats so that a test can send a price that isn't whole.
  stock_price: F64? = none,
  miss_price: F64? = none,
}

pub data WorkshopBody { name: Text, parts: List<PartBody> }
pub data ChainBody { workshops: List<WorkshopBody> }
pub ChainBody is Json

pub data GameBody {
  name: Text,
  shifts: Int? = none,
  time_zone: Text? = none,
  first_day: Text? = none,
  chain: ChainBody? = none,
}

pub GameBody is Json

// Each of `workshops` is a name and its parts.
pub fn custom_game(workshops: [(Str, List<PartBody>)], shifts: Int? = none) -> GameBody {
  listed = workshops.map(((name, parts)) => WorkshopBody { name, parts })
  GameBody { name: "Ours", shifts, chain: ChainBody { workshops: listed } }
}

pub fn needing(part: Str, bins: Int = 1) -> Map<Text, Int> { Map.of_pairs([(Text(part), bins)]) }

pub fn GameBody.workshop(edit self, at: Int) -> edit WorkshopBody {
  edit chain = @chain else panic("the game has a chain of its own")
  chain.workshops[at]
}

// The built-in factory, for 20 shifts.
pub fn bicycle_game() -> GameBody { GameBody { name: "March" } }

pub fn drawn_game(layout: Layout) -> GameBody {
  GameBody { name: "Drawn", chain: json.decode_strict<ChainBody>(json.encode(layout)) }
}

// A forge that takes `minutes` for each blade, and a shop that turns them into knives.
pub fn knife_game(minutes: Int = 10, sales: [Int] = [8], shifts: Int = 3) -> GameBody {
  blade = PartBody { name: "blade", minutes_per_bin: minutes, cards: 3 }
  knife = PartBody {
    name: "knife",
    minutes_per_bin: 5,
    travel_minutes: 5,
    changeover_minutes: 0,
    changeover_from: Map(),
    needs: needing("blade"),
    sales: copy sales,
    cards: 3,
    batch: 1,
  }

  custom_game([("forge", [blade]), ("shop", [knife])], shifts)
}

// A forge that makes blanks 20 at a time, and a shop that turns `blanks` of them into each tool.
pub fn big_batch_game(sales: [Int], blanks: Int = 1) -> GameBody {
  blank = PartBody { name: "blank", minutes_per_bin: 5, cards: 30, batch: 20 }
  tool = PartBody {
    name: "tool",
    minutes_per_bin: 5,
    needs: needing("blank", blanks),
    sales: copy sales,
  }

  custom_game([("forge", [blank]), ("shop", [tool])])
}

// A forge with one card for its slow blanks, and a shop that turns them into tools.
pub fn tool_game(sales: [Int] = [6, 12, 12], shifts: Int = 3) -> GameBody {
  blank = PartBody { name: "blank", minutes_per_bin: 50, cards: 1, miss_price: 7.0 }
  tool = PartBody {
    name: "tool",
    minutes_per_bin: 5,
    needs: needing("blank"),
    sales: copy sales,
    cards: 2,
    stock_price: 4.0,
    miss_price: 100.0,
  }

  custom_game([("forge", [blank]), ("shop", [tool])], shifts)
}

// One shop that makes two parts, for five shifts.
pub fn tool_and_jig_game(tool_sales: [Int], jig_sales: [Int]) -> GameBody {
  tool = PartBody { name: "tool", minutes_per_bin: 5, sales: copy tool_sales }
  jig = PartBody { name: "jig", minutes_per_bin: 5, sales: copy jig_sales }
  custom_game([("shop", [tool, jig])], shifts: 5)
}

pub data SettingBody { part: Text, cards: Int, batch: Int }
pub data PlanBody { order: List<SettingBody> }
pub PlanBody is Json

// Each setting is a part, its cards and its batch. The text is just as the server would show it.
pub fn plan_json(order: [(Str, Int, Int)]) -> Text {
  json.encode(PlanBody {
    order: order.map(((part, cards, batch)) => SettingBody { part, cards, batch }),
  })
}

// The plan that lets the bicycle factory's paint shop keep up.
pub fn light_to_dark() -> Text {
  plan_json([("white-frame", 5, 4), ("red-frame", 5, 4), ("black-frame", 5, 4)])
}

// A what-if's plans, which give a tool game's forge this many cards.
pub fn forge_with(cards: Int) -> List<(Text, Text)> {
  [("forge", plan_json([("blank", cards, 1)]))]
}
