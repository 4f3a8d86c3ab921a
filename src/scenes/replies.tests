// What scenes read from a score, or from a what-if's answer.
import server/scenarios { Reply }

// Returns a score as "612 by [8,203,401], 6 missed".
pub fn summary(score: Reply) -> Text {
  "{score.int_at("cost")} by {score.json_at("by_shift")}, {score.int_at("missed")} missed"
}

pub fn cost_and_missed(score: Reply) -> (Int, Int) {
  (score.int_at("cost"), score.int_at("missed"))
}

pub fn of_each_workshop(score: Reply, field: Str) -> List<Int> {
  List.filled_by(score.int_at("workshops.size"), id => score.int_at("workshops.{id}.{field}"))
}

// Returns a what-if's `assumed_sales`, if it has that field.
pub fn assumed_sales(answer: Reply) -> Text? {
  if answer.contains("assumed_sales") { answer.json_at("assumed_sales") } else { none }
}

// Returns a what-if's answer without its `assumed_sales`.
pub fn score_in(answer: Reply) -> Text {
  shown = assumed_sales(answer) else return answer.body
  answer.body.replace(",\"assumed_sales\":{shown}", "")
}
