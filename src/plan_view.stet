// A plan as it's sent and shown, with its parts named.
import error
import json { Json }
import ./chain { CardCount, Chain, WorkshopId }
import ./plan { Flaw, Plan, Setting }
import ./refusal { bad_field, could_jam }

pub data SettingView { part: Text, cards: CardCount, batch: CardCount }

pub data PlanView { order: List<SettingView> }
pub PlanView is Json

pub fn PlanView.new(chain: Chain, plan: Plan) -> PlanView {
  PlanView {
    order: plan.order.map(setting => SettingView {
      part: chain.parts[setting.part].name,
      cards: setting.cards,
      batch: setting.batch,
    }),
  }
}

// Fails with a 400 that names the field at fault. `path` is where `order` is in the request.
pub fn PlanView.to_plan(self, chain: Chain, workshop: WorkshopId, path: Str) -> Plan {
  var named = Plan { order: [] }
  for setting in @order {
    part = chain.find_part(setting.part) else fail refusal_of(:not_each_part_once, path)
    named.order.push(Setting { part, cards: setting.cards, batch: setting.batch })
  }

  if named.flaw(chain, workshop) is some(flaw) { fail refusal_of(flaw, path) }
  named
}

fn refusal_of(flaw: Flaw, path: Str) -> error.Error {
  match flaw {
    :not_each_part_once => bad_field(:bad_plan, path, "must list each of the workshop's parts once")
    :too_few_cards(at, fewest) => could_jam(:bad_plan, "{path}[{at}].cards", fewest)
  }
}
