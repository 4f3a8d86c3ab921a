// The largest game that the limits allow.
import json { Json }

pub data Part {
  name: Text,
  minutes_per_bin: Int,
  travel_minutes: Int,
  cards: Int,
  needs: Map<Text, Int>,
  sales: List<Int>,
}

pub data Workshop { name: Text, parts: List<Part> }
pub data Chain { workshops: List<Workshop> }
pub data NewGame { name: Text, shifts: Int, chain: Chain }
pub NewGame is Json

// 40 workshops in a line, each needing all five parts of the one before. The first is far too slow,
// so every wait reaches back to it.
pub fn game() -> NewGame {
  workshops = List.filled_by(40, tier => {
    var needs = Map<Text, Int>()
    if tier > 0 {
      for input in 0..5 { needs["p{tier - 1}-{input}"] = 10 }
    }

    parts = List.filled_by(5, at => Part {
      name: "p{tier}-{at}",
      minutes_per_bin: if tier == 0 { 480 } else { 1 },
      travel_minutes: 1,
      cards: 40,
      needs,
      sales: if tier == 39 { List.filled(31, 96) } else { [] },
    })

    Workshop { name: "w{tier}", parts }
  })

  NewGame { name: "Largest", shifts: 31, chain: Chain { workshops } }
}
