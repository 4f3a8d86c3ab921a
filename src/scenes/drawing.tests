// What scenes share when they play a game that's drawn from a generated `Sketch`.
import server/scenarios { TestClient }
import ../layout { Layout }
import ../samples { Drawn }
import ./bodies { plan_json }
import ./steps { set_plan }

pub type ShiftsRun = Int where 0 <= it <= 3

// Each workshop's name, with the plan that's drawn for it.
pub fn named_plans(drawn: Drawn, plans_number: Int) -> List<(Text, Text)> {
  plans = drawn.plans(plans_number)
  List.filled_by(plans.size, id => {
    order = plans[id].order.map(setting => {
      (drawn.chain.parts[setting.part].name[..], Int(setting.cards), Int(setting.batch))
    })

    ("w{id}", plan_json(order))
  })
}

pub fn set_drawn_plans(trainer: TestClient, game: Str, drawn: Drawn, plans_number: Int) {
  for (workshop, plan) in named_plans(drawn, plans_number) {
    expect set_plan(trainer, game, workshop, plan).status() == 200
  }
}

// The drawn chain, with no change in its sales once this many shifts have run.
pub fn with_sales_held(drawn: Drawn, shifts_run: Int) -> Layout {
  var cut_short = copy drawn.layout
  for edit workshop in cut_short.workshops {
    for edit part in workshop.parts { part.sales = part.sales.first_items(max(1, shifts_run)) }
  }

  cut_short
}
