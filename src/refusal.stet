// The 400s that name the field at fault.
import error { Error, Sentence }

// The reply's `error`.
pub type Code = bad_request | bad_chain | bad_plan

pub fn bad_field(code: Code, field: Str, take reason: Sentence) -> Error {
  error.with_field(error.bad_request(reason, code: "{code}"), field)
}

// `field` is a part's count of cards, in a new chain or in a plan.
pub fn could_jam(code: Code, field: Str, fewest: Int) -> Error {
  bad_field(code, field, "must be at least {fewest}, or the line could jam")
}
