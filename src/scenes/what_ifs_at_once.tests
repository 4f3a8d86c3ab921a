// What-ifs beside other requests, and the limit of two for each member. test/busy.stet tries that
// limit on the built server.
import tasks
import server/scenarios { Reply, TestClient }
import ./bodies { forge_with, plan_json, tool_game }
import ./replies { summary }
import ./steps {
  Class, knife_class, new_game, run_shift, set_plan, sign_up, two_of_five, what_if, with_server,
}

with scenarios

type Asking = rightly | wrongly
type Askings = List<Asking> where it.size <= 4

fn ask(client: TestClient, game: Str, how: Asking) -> Reply {
  match how {
    :rightly => what_if(client, game, 1, [], through: 3)
    :wrongly => what_if(client, game, 0, [], through: 3)
  }
}

// Runs two scripts side by side, each of which waits for one answer before it asks again.
fn expect_two_scripts_served(client: TestClient, game: Str, answer: Str) {
  tasks.map_index(2, _ => {
    expect ask(client, game, :rightly).body == answer
    expect ask(client, game, :wrongly).status() == 400
    expect ask(client, game, :rightly).body == answer
  })
}

test "a what-if that looks ahead while a shift runs uses one night's plans and sales" {
  with_server(() => {
    tess = sign_up("tess")
    (game, twin) = (two_of_five(tess, [6, 12, 9]), two_of_five(tess, [6, 12, 9]))
    for path in [game, twin] {
      expect set_plan(tess, path, "forge", plan_json([("blank", 6, 1)])).status() == 200
    }

    before = what_if(tess, twin, 5, forge_with(1), through: 5).body
    _ = run_shift(tess, twin, 3)
    after = what_if(tess, twin, 5, forge_with(1), through: 5).body
    expect before != after

    replies = simulate(only: [], () => tasks.map_index(3, i => match i {
      0 => run_shift(tess, game, 3)
      else => what_if(tess, game, 5, forge_with(1), through: 5)
    }))

    expect replies[0].status() == 201
    for answer in replies[1..] { expect answer.body == before or answer.body == after }
    for path in ["score", "shifts/3", "workshops/forge", "workshops/shop"] {
      expect tess.get("{game}/{path}").body == tess.get("{twin}/{path}").body
    }
  })
}

test "what-ifs, a plan and a shift, all at once, leave the game as if nobody had asked" {
  with_server(() => {
    tess = sign_up("tess")
    body = tool_game(shifts: 4)
    (game, twin) = (new_game(tess, body, shifts_run: 2), new_game(tess, body, shifts_run: 2))
    (blanks, tools) = (plan_json([("blank", 6, 1)]), plan_json([("tool", 2, 1)]))
    replies = simulate(only: [], () => tasks.map_index(4, i => match i {
      0 => run_shift(tess, game, 3)
      1 => set_plan(tess, game, "shop", tools)
      else => what_if(tess, game, 2, [("forge", blanks)])
    }))

    // Each answer is for the game as it stood either before the shift or after it.
    expect replies[0].status() == 201 and replies[1].status() == 200
    for answer in replies[2..] {
      expect ["112 by [8,104], 1 missed", "314 by [8,104,202], 3 missed"].has(summary(answer))
    }

    _ = run_shift(tess, twin, 3)
    for path in ["score", "shifts/3", "workshops/forge", "workshops/shop"] {
      expect tess.get("{game}/{path}").body == tess.get("{twin}/{path}").body
    }
  })
}

test "whatever one member sends at once, it counts against nobody else, and not once it has ended" (
  burst: Askings,
) {
  set_time_limit(120s)
  with_server(() => {
    Class { game, ann, bo, .. } = knife_class()
    answer = ask(ann, game, :rightly).body
    askings = [Asking.rightly, :rightly] + burst
    simulate(only: [], () => {
      (replies, _) = tasks.all(
        () => tasks.map(askings, how => ask(ann, game, how)),
        () => expect_two_scripts_served(bo, game, answer),
      )

      for at, reply in replies {
        match askings[at] {
          :rightly => expect reply.body == answer or reply.text_at("error") == "too_many_what_ifs"
          :wrongly => expect reply.status() == 400
        }
      }

      expect_two_scripts_served(ann, game, answer)
    })
  })
}
