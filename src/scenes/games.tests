// Creating, showing and deleting games.
import server/scenarios { Reply, kill, start }
import ./bodies { GameBody, bicycle_game, knife_game, needing }
import ./steps { Class, knife_class, new_game, post_game, run_shifts, sign_up, with_server }

with scenarios

type Price = stock_price | miss_price

fn knives_priced(field: Price, price: F64) -> GameBody {
  var body = knife_game()
  edit knife = body.workshop(1).parts[0]
  match field {
    :stock_price => knife.stock_price = price
    :miss_price => knife.miss_price = price
  }

  body
}

// Returns one field of each part in a game, with a list for each workshop.
fn of_each_part(shown: Reply, field: Str) -> List<List<Int>> {
  List.filled_by(shown.int_at("workshops.size"), id => {
    parts = "workshops.{id}.parts"
    List.filled_by(shown.int_at("{parts}.size"), at => shown.int_at("{parts}.{at}.{field}"))
  })
}

test "a game is created once for each idempotency key, even across a crash" {
  with_server(() => {
    tess = sign_up("tess").with_header("idempotency-key", "k")
    game = new_game(tess)
    kill()
    start([])
    expect new_game(tess) == game
  })
}

test "a game is shown to its trainer until it's deleted, and never to a stranger" {
  with_server(() => {
    (tess, eve) = (sign_up("tess"), sign_up("eve"))
    game = new_game(tess)
    shown = tess.get(game)
    expect shown.int_at("shifts") == 20 and shown.int_at("workshops.size") == 6
    expect shown.json_at("workshops.4.parts.0.needs") == `{"rim":1,"hub":1}`
    expect eve.get(game).status() == 404 and eve.delete(game).status() == 404
    expect tess.delete(game).status() == 204 and tess.get(game).status() == 404
  })
}

test "a trainer can bring their own chain, and is told what's wrong with it" {
  with_server(() => {
    tess = sign_up("tess")
    expect post_game(tess, knife_game()).text_at("workshops.1.name") == "shop"

    var body = knife_game()
    body.workshop(1).parts[0].needs = needing("handle")
    refused = post_game(tess, body)
    expect refused.status() == 400
    expect refused.text_at("field") == "chain.workshops[1].parts[0].needs"
    expect post_game(tess, knife_game(minutes: 0)).text_at("field")
      == "chain.workshops[0].parts[0].minutes_per_bin"
  })
}

test "a player sees the first shift's sales, even once they're past" {
  with_server(() => {
    Class { game, tess, ann, .. } = knife_class(sales: [8, 12])
    run_shifts(tess, game, 1, 1)
    expect ann.get(game).int_at("workshops.1.parts.0.opening_sales") == 8
  })
}

test "the bicycle factory's stock costs more the further it has come" {
  with_server(() => {
    tess = sign_up("tess")
    shown = tess.get(new_game(tess))
    expect of_each_part(shown, "stock_price")
      == [[1, 1], [1, 1], [2, 2], [3, 3, 3], [3, 3], [8, 8, 8]]
    expect of_each_part(shown, "miss_price").all(prices => prices.all(price => price == 50))
  })
}

test "a price is a whole number within its limits" {
  with_server(() => {
    tess = sign_up("tess")
    for (field, default, highest) in [(Price.stock_price, 1, 1_000), (:miss_price, 50, 100_000)] {
      for price in [0, highest] {
        created = post_game(tess, knives_priced(field, F64(price)))
        expect of_each_part(created, field.name) == [[default], [price]]
      }

      for price in [F64(highest + 1), -1.0, 1.5] {
        refused = post_game(tess, knives_priced(field, price))
        expect refused.status() == 400
        expect refused.text_at("field") == "chain.workshops[1].parts[0].{field.name}"
      }
    }
  })
}

test "a game needs a real time zone, and a first day within the coming year" {
  with_server(() => {
    tess = sign_up("tess")
    for (body, field) in [
      (GameBody { ..bicycle_game(), time_zone: "Mars/Olympus" }, "time_zone"),
      (GameBody { ..bicycle_game(), first_day: "2027-02-28" }, "first_day"),
      (GameBody { ..bicycle_game(), first_day: "9999-12-31" }, "first_day"),
    ] {
      refused = post_game(tess, body)
      expect refused.status() == 400 and refused.text_at("field") == field
    }
  })
}

test "a trainer with 50 games has to delete one to make another" {
  with_server(() => {
    bob = sign_up("bob")
    games = List.filled_by(50, _ => new_game(bob))
    refused = post_game(bob, bicycle_game())
    expect refused.status() == 409
    expect refused.text_at("message") == "You have too many games. Delete an old one first."

    expect bob.delete(games[0]).status() == 204
    expect post_game(bob, bicycle_game()).status() == 201
  })
}
