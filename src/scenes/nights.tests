// The shifts that run overnight. A scene starts on Monday 1 March 2027, at 09:00 UTC.
import time
import server/scenarios { day, kill, move_clock, start, wait }
import ./bodies { GameBody, knife_game }
import ./steps { Class, knife_class, new_game, path_of, post_game, sign_up, with_server }

with scenarios

// Long enough to miss the first night anywhere, and to end at any hour of the week.
type HoursDown = Int where 25 <= it < 25 + 7 * 24

test "a shift runs in the night after each working day" {
  with_server(() => {
    tess = sign_up("tess")
    created = post_game(tess, GameBody {
      name: "Osaka",
      shifts: 3,
      time_zone: "Asia/Tokyo",
      first_day: "2027-03-04",
    })

    expect created.text_at("next_shift_at") == "2027-03-04T17:00:00.000Z"

    game = path_of(created)
    move_clock(8h)  // to 02:00 in Tokyo, so that each shift runs on time
    for shifts_run in [0, 0, 0, 1, 2, 2, 2, 3, 3] {
      wait(5s)
      expect tess.get(game).int_at("shifts_run") == shifts_run
      move_clock(day)
    }

    expect tess.get(game).json_at("next_shift_at") == "null"
  })
}

test "after an outage one shift runs, and the rest wait for their own nights" {
  with_server(() => {
    Class { game, ann, .. } = knife_class()
    kill()
    move_clock(day * 3)
    start([])
    wait(1m)
    expect ann.get(game).int_at("shifts_run") == 1
    expect ann.get(game).text_at("next_shift_at") == "2027-03-05T02:00:00.000Z"
  })
}

test "after an outage that ends in the evening, the next shift doesn't run that same night" {
  with_server(() => {
    Class { game, ann, .. } = knife_class()
    kill()
    move_clock(day + 14h)  // to Tuesday, 23:00
    start([])
    wait(1m)
    expect ann.get(game).int_at("shifts_run") == 1
    expect ann.get(game).text_at("next_shift_at") == "2027-03-04T02:00:00.000Z"
  })
}

test "however an outage ends, the next shift follows the first whole afternoon at work" (
  hours_down: HoursDown,
) {
  (time_zone, hours_ahead) = each(("UTC", 0), ("Asia/Tokyo", 9), ("America/Phoenix", -7))
  with_server(() => {
    tess = sign_up("tess")
    game = new_game(tess, GameBody { ..knife_game(), time_zone })
    kill()
    move_clock(1h * hours_down)
    start([])
    wait(1m)

    // These count hours from the start of the scene's Monday, by the game's clocks.
    back_at = 9 + hours_ahead + hours_down
    var noon = 12
    while noon <= back_at or noon / 24 % 7 >= 5 { noon += 24 }
    monday = time.parse("2027-03-01T00:00:00Z") else panic("that's a time")
    shown = tess.get(game)
    expect shown.int_at("shifts_run") == 1
    expect time.parse(shown.text_at("next_shift_at")) == monday + 1h * (noon + 14 - hours_ahead)
  })
}

test "whatever fails in the night, the shift runs once and comes out the same" {
  set_time_limit(120s)
  with_server(() => {
    tess = sign_up("tess")
    game = new_game(tess, knife_game(60, [16]))
    twin = new_game(tess, knife_game(60, [16], shifts: 1), shifts_run: 1)

    simulate(() => {
      move_clock(day)
      wait(5s)
    })

    wait(2m)
    expect tess.get(game).int_at("shifts_run") == 1
    for path in ["shifts/1", "workshops/forge", "workshops/shop"] {
      expect tess.get("{game}/{path}").body == tess.get("{twin}/{path}").body
    }
  })
}
