// Setting a workshop's plan, and seeing where its cards are.
import server/scenarios
import ./bodies { plan_json }
import ./steps { Class, knife_class, set_plan, with_server }

with scenarios

test "a plan is set by the workshop's manager, and moves no card until the next shift" {
  with_server(() => {
    Class { game, tess, ann, bo } = knife_class()
    (forge, plan) = ("{game}/workshops/forge", plan_json([("blade", 5, 2)]))
    expect set_plan(bo, game, "forge", plan).status() == 403
    expect set_plan(tess, game, "forge", plan).status() == 403
    expect set_plan(ann, game, "forge", plan).status() == 200

    board = bo.get(forge)
    expect board.json_at("plan") == plan
    expect board.json_at("cards.blade")
      == `{"free":[],"in_work":[],"shipping":[],"stocked":[3,1,2],"returning":[]}`

    expect ann.delete("{forge}/manager").status() == 204
    expect set_plan(tess, game, "forge", plan_json([("blade", 4, 1)])).status() == 200
  })
}

test "a plan that can't run is refused, and the last one stands" {
  with_server(() => {
    Class { game, ann, .. } = knife_class()
    for (plan, field) in [
      (plan_json([("knife", 3, 1)]), "order"),
      (plan_json([("spoon", 3, 1)]), "order"),
      (plan_json([("blade", 3, 4)]), "order[0].cards"),
      (plan_json([("blade", 41, 1)]), "order[0].cards"),
      (plan_json([("blade", 3, 0)]), "order[0].batch"),
    ] {
      refused = set_plan(ann, game, "forge", plan)
      expect refused.status() == 400 and refused.text_at("field") == field
    }

    expect ann.get("{game}/workshops/forge").json_at("plan") == plan_json([("blade", 3, 1)])
  })
}
