// A debrief's deliveries, stock, idle time and misses.
import server/scenarios { kill, start }
import ./bodies { plan_json }
import ./steps { Class, knife_class, run_shift, set_plan, with_server }

with scenarios

test "the debrief shows deliveries, stock and idle time, on the plan that was set" {
  with_server(() => {
    Class { game, tess, ann, bo } = knife_class()
    _ = set_plan(ann, game, "forge", plan_json([("blade", 5, 1)]))
    _ = run_shift(tess, game, 1)

    // The forge makes a blade for each of 8 knives, and for each of its 2 new cards.
    debrief = bo.get("{game}/shifts/1")
    expect debrief.json_at("deliveries")
      == `[{"part":"knife","ordered":8,"delivered":8,"missed":0}]`
    expect debrief.json_at("workshops.0.plan") == plan_json([("blade", 5, 1)])
    expect debrief.int_at("workshops.0.idle_minutes") == 480 - 10 * 10
    expect debrief.json_at("workshops.0.stock.0")
      == `{"part":"blade","opening":3,"made":10,"taken":8,"closing":5,"average":4.7,"minutes_empty":0}`
  })
}

test "the debrief traces the shop's misses to the forge, across a restart" {
  with_server(() => {
    Class { game, tess, bo, .. } = knife_class(minutes: 60, sales: [16])
    _ = run_shift(tess, game, 1)
    kill()
    start([])
    _ = run_shift(tess, game, 2)

    debrief = bo.get("{game}/shifts/2")
    expect debrief.int_at("deliveries.0.missed") == 8 and debrief.int_at("misses.size") == 8
    expect debrief.int_at("workshops.0.misses_begun_here") == 8
    expect debrief.int_at("workshops.1.misses_begun_here") == 0
    expect debrief.int_at("workshops.1.minutes.waiting_for_parts") == 480 - 8 * 5
    expect debrief.text_at("misses.0.part") == "knife"
    expect debrief.text_at("misses.0.began_at") == "forge"
    expect debrief.text_at("misses.0.cause") == "machine_busy"
    expect debrief.text_at("misses.0.empty_bins.1.part") == "blade"
    expect debrief.int_at("misses.0.empty_bins.1.emptied.shift") == 1
  })
}
