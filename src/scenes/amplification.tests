// How a debrief shows a change in sales growing upstream.
import server/scenarios { Reply, day, kill, move_clock, start, wait }
import ./bodies { big_batch_game, light_to_dark, plan_json }
import ./steps {
  Class, knife_class, new_game, run_shift, run_shifts, set_plan, sign_up, with_server,
}

with scenarios

// Returns one field of each workshop in the ripple, as in "shop [8,9], forge [0,20]".
fn upstream(debrief: Reply, field: Str) -> Text {
  List
    .filled_by(debrief.int_at("ripple.upstream.size"), at => {
      stage = "ripple.upstream.{at}"
      debrief.text_at("{stage}.workshop") + " " + debrief.json_at("{stage}.{field}")
    })
    .join(", ")
}

test "a debrief shows how a change in sales grew, and later shifts don't alter it" {
  with_server(() => {
    Class { game, tess, ann, .. } = knife_class(sales: [9, 10, 77])
    _ = set_plan(ann, game, "forge", plan_json([("blade", 3, 2)]))
    for number in 1..=2 { _ = run_shift(tess, game, number) }

    debrief = ann.get("{game}/shifts/2")
    expect debrief.json_at("ripple.orders") == "[9,10]"
    expect debrief.json_at("ripple.upstream.0.amplification") == "1.0"
    expect debrief.json_at("ripple.upstream.1.made") == "[8,10]"
    expect debrief.json_at("ripple.upstream.1.made_if_steady") == "[8,9]"
    expect debrief.json_at("ripple.upstream.1.amplification") == "1.0"

    _ = run_shift(tess, game, 3)
    expect ann.get("{game}/shifts/2").body == debrief.body
  })
}

test "the change in sales reaches nobody in the untouched bicycle factory" {
  with_server(() => {
    tess = sign_up("tess")
    game = new_game(tess)
    run_shifts(tess, game, 1, 4)
    expect upstream(tess.get("{game}/shifts/4"), "amplification")
      == "assembly null, paint null, wheels null, machining null, welding null, mill null"

    run_shifts(tess, game, 5, 20)
    last = tess.get("{game}/shifts/20")
    expect upstream(last, "made_if_steady") == upstream(last, "made")
    expect upstream(last, "amplification")
      == "assembly 0.0, paint 0.0, wheels 0.0, machining 0.0, welding 0.0, mill 0.0"
  })
}

test "the change in sales grows upstream once the paint shop keeps up" {
  with_server(() => {
    tess = sign_up("tess")
    game = new_game(tess)
    expect set_plan(tess, game, "paint", light_to_dark()).status() == 200
    run_shifts(tess, game, 1, 20)
    expect upstream(tess.get("{game}/shifts/20"), "amplification")
      == "assembly 1.7, paint 3.0, wheels 2.3, machining 2.8, welding 2.0, mill 3.3"
  })
}

test "one more tool sold reaches the forge a shift later, across a restart" {
  with_server(() => {
    tess = sign_up("tess")
    game = new_game(tess, big_batch_game([8, 8, 9]))
    run_shifts(tess, game, 1, 3)
    third = tess.get("{game}/shifts/3")
    expect upstream(third, "made") == "shop [8,8,9], forge [0,20,0]"
    expect upstream(third, "made_if_steady") == "shop [8,8,8], forge [0,20,0]"
    expect upstream(third, "amplification") == "shop 1.0, forge 0.0"

    kill()
    start([])
    move_clock(day)
    wait(5s)
    fourth = tess.get("{game}/shifts/4")
    expect upstream(fourth, "made") == "shop [8,8,9,9], forge [0,20,0,20]"
    expect upstream(fourth, "made_if_steady") == "shop [8,8,8,8], forge [0,20,0,4]"
    expect upstream(fourth, "amplification") == "shop 1.0, forge 16.0"
    expect tess.get("{game}/shifts/3").body == third.body
  })
}

test "what a new plan does isn't put down to the change in sales" {
  with_server(() => {
    tess = sign_up("tess")
    game = new_game(tess, big_batch_game([8, 8, 8, 9]))
    _ = run_shift(tess, game, 1)
    expect set_plan(tess, game, "shop", plan_json([("tool", 20, 1)])).status() == 200

    run_shifts(tess, game, 2, 4)
    debrief = tess.get("{game}/shifts/4")
    expect upstream(debrief, "made") == "shop [8,18,8,9], forge [0,20,20,0]"
    expect upstream(debrief, "made_if_steady") == "shop [8,18,8,8], forge [0,20,20,0]"
    expect upstream(debrief, "amplification") == "shop 1.0, forge 0.0"
  })
}

test "a fall in sales reaches the forge, whose blanks go two to a tool" {
  with_server(() => {
    tess = sign_up("tess")
    game = new_game(tess, big_batch_game([8, 4], blanks: 2), shifts_run: 2)
    debrief = tess.get("{game}/shifts/2")
    expect upstream(debrief, "made") == "shop [8,4], forge [20,10]"
    expect upstream(debrief, "made_if_steady") == "shop [8,8], forge [20,20]"
    expect upstream(debrief, "amplification") == "shop 1.0, forge 1.3"
  })
}
