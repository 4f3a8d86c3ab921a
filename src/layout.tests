import error

const two_workshops = """
  \{"workshops": [
    \{"name": "mill", "parts": [
      \{"name": "tube", "minutes_per_bin": 10, "changeover_minutes": 15},
      \{"name": "rim", "minutes_per_bin": 10, "changeover_from": \{"tube": 40}}]},
    \{"name": "assembly", "parts": [
      \{"name": "bike", "minutes_per_bin": 20, "needs": \{"rim": 2}, "sales": [10, 11]}]}]}
  """

fn read(text: Str) -> Chain { json.decode<Layout>(text).to_chain() }

// Returns the field that's refused, once `from` is replaced in the layout above.
fn field_at_fault(from: Str, to: Str) -> Text? {
  _ = read(two_workshops.replace(from, to)) catch error.Error(e) { return copy error.field_of(e) }
  none
}

test "names become links between parts" {
  built = read(two_workshops)
  expect built.workshops.map(workshop => workshop.parts) == [[0, 1], [2]]
  expect built.parts[2].needs == [Need { part: 1, bins: 2 }] and built.parts[2].maker == 1
  expect built.largest_draw(0) == 1 and built.largest_draw(1) == 2
  expect built.parts[0].changeover_after(1) == 15 and built.parts[1].changeover_after(0) == 40
}

test "the last sales figure goes on" {
  built = read(two_workshops)
  expect [0, 1, 2, 31].map(shift => built.parts[2].orders_in(shift)) == [10, 10, 11, 11]
  expect built.parts[0].orders_in(1) == 0
}

test "a name can't be used twice" {
  expect field_at_fault("assembly", "mill") == "chain.workshops[1].name"
  expect field_at_fault("bike", "tube") == "chain.workshops[1].parts[0].name"
}

test "a part needs only what earlier workshops make" {
  expect field_at_fault(`"rim": 2`, each(`"bike": 2`, `"bell": 2`))
    == "chain.workshops[1].parts[0].needs"
  needs = each(`"needs": {"tube": 1}`, `"needs": {"bike": 1}`)
  expect field_at_fault(`"changeover_from": {"tube": 40}`, needs)
    == "chain.workshops[0].parts[1].needs"
}

test "a changeover is from another of the workshop's parts" {
  expect field_at_fault(`"tube": 40`, each(`"rim": 40`, `"bike": 40`))
    == "chain.workshops[0].parts[1].changeover_from"
}

test "a chain sells something, and at most 480 bins in a shift" {
  expect field_at_fault("[10, 11]", each("[]", "[0]")) == "chain"
  expect field_at_fault(`"changeover_minutes": 15`, `"sales": [469]`) is none
  expect field_at_fault(`"changeover_minutes": 15`, `"sales": [470]`) == "chain"
}

fn starting_plans_with(rim_settings: Str) -> List<Plan> {
  layout =
    json.decode<Layout>(two_workshops.replace(`"name": "rim"`, `"name": "rim", ` + rim_settings))
  layout.starting_plans(layout.to_chain())
}

test "workshops start on the layout's cards and batches, unless those could jam" {
  expect starting_plans_with(`"cards": 4, "batch": 3`)[0].order
    == [Setting { part: 0, cards: 10, batch: 1 }, Setting { part: 1, cards: 4, batch: 3 }]
  expect starting_plans_with(`"cards": 1`) fails error.Error(e)
    and error.field_of(e) == "chain.workshops[0].parts[1].cards"
}
