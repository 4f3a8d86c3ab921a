// Sends one member's what-ifs at the same time, on the built server. A scene can't keep them
// running, since its work takes no time.
import error
import exec
import json
import tasks
import web
import ./built { create_game, error_code, sign_in }
import ./largest

const too_many = "429 too_many_what_ifs"

// Returns the status, with the code of a 429. If its task is canceled, it hangs up.
fn send(api: web.Client, method: Str, path: Url, body: Str) -> Text {
  request = web.Request { method, body: :bytes("application/json", body), abort_ok: true }
  sent = api.send(path, request)
  if sent is :canceled(_) { return "hung up" }
  :response(reply) = sent else panic("a request got no answer")
  if reply.status == 429 { "429 {error_code(reply)}" } else { "{reply.status}" }
}

fn what_if(
  api: web.Client,
  game: Str,
  from_shift: Int,
  through_shift: Int,
  plans: Str = "",
) -> Text {
  body = "\{\"from_shift\":{from_shift},\"through_shift\":{through_shift},\"plans\":\{{plans}}}"
  send(api, "POST", "/games/{game}/what-if", body)
}

fn check(what: Str, got: Str, wanted: Str) {
  if got != wanted { panic("{what}: got {got}, and not {wanted}") }
}

fn twelve_at_once(logins: [web.Client], games: [Text]) {
  ends = tasks.map_index(12, i => (what_if(logins[i % 2], games[i / 6], 1, 6), Clock.monotonic()))
  check(
    "12 what-ifs at once, in the order that they ended",
    ends.sorted_by(((_, at)) => at).map(((outcome, _)) => outcome).join(", "),
    "{too_many}, ".repeat(10) + "200, 200",
  )
}

// Sends three long what-ifs. Once one is refused, the others are being worked out, so it calls
// `meanwhile` and then hangs up on them.
fn beside_two(api: web.Client, game: Str, meanwhile: concurrent fn() fails error.Error) {
  outcomes = tasks.map_index(3, _ => {
    outcome = what_if(api, game, 1, 31)
    if outcome == too_many {
      meanwhile()
      tasks.cancel_siblings()
    }

    outcome
  })

  check("three long what-ifs", outcomes.sorted().join(", "), "{too_many}, hung up, hung up")
}

// The server takes a moment to notice that a caller has gone.
fn two_are_allowed_again(api: web.Client, game: Str) {
  for _ in 0..20 {
    outcomes = tasks.map_index(2, _ => what_if(api, game, 1, 2))
    if outcomes.all(outcome => outcome == "200") { return }
    for outcome in outcomes {
      if outcome != "200" { check("a what-if after hanging up", outcome, too_many) }
    }

    _ = tasks.sleep(100ms)
  }

  panic("a what-if that was abandoned still counts")
}

fn one_after_another(api: web.Client, game: Str) {
  for number in 1..=100 {
    if number % 10 == 0 {
      check("an unknown workshop", what_if(api, game, 1, 20, `"nowhere":{"order":[]}`), "400")
    } else {
      check("a what-if after the last one's answer", what_if(api, game, 1, 20), "200")
    }
  }
}

fn main() {
  // Ann's connections land on several cores, which have to share one count.
  server = built.start([exec.EnvVar { name: "STET_CORES", value: "4" }])
  (ann, tess) = (sign_in(:join, "ann", timeout: 5m), sign_in(:join, "tess", timeout: 5m))
  logins = [copy ann, sign_in(:login, "ann", timeout: 5m)]
  large = List.filled_by(2, _ => create_game(ann, json.encode(largest.game())))
  bicycles = create_game(ann, `{"name":"Ann's"}`)
  not_hers = create_game(tess, `{"name":"Tess's"}`)
  invitation = ann.post("/games/{bicycles}/workshops/paint/invitation", :empty)
  check("a seat", send(tess, "POST", "/seats", invitation.text()), "201")

  twelve_at_once(logins, large)

  beside_two(ann, large[0], () => {
    check("a what-if on another game", what_if(logins[1], bicycles, 1, 20), too_many)
    check("a from_shift of 0", what_if(ann, bicycles, 0, 20), "400")
    check("an unknown workshop", what_if(ann, bicycles, 1, 20, `"nowhere":{"order":[]}`), "400")
    check("a game that she isn't in", what_if(ann, not_hers, 1, 20), "404")
    check("a score", "{ann.get("/games/{bicycles}/score").status}", "200")

    plan = `{"order":[{"part":"tube","cards":9,"batch":1},{"part":"rim","cards":9,"batch":1}]}`
    check("a plan", send(ann, "PUT", "/games/{bicycles}/workshops/mill/plan", plan), "200")
    check("another member's what-if", what_if(tess, bicycles, 1, 20), "200")
  })

  two_are_allowed_again(ann, large[1])
  tasks.map_index(2, _ => one_after_another(ann, bicycles))
  _ = exec.stop(server, :term, 10s)
}
