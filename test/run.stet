// Plays the largest game that the limits allow on the built server, and kills it partway. PROGRAM
// is the server's path, and URL its address.
import exec
import json { Json }
import settings
import unix
import web
import ./built

data Joined is Json { token: Text }
data Game is Json { id: Text, shifts_run: Int }
data Shift is Json { shift: Int }
data Link { part: Text }
data Miss { began_at: Text, empty_bins: List<Link> }
data Stage { made: List<Int>, made_if_steady: List<Int> }
data Ripple { upstream: List<Stage> }
data Debrief is Json { misses: List<Miss>, ripple: Ripple }

data Part {
  name: Text,
  minutes_per_bin: Int,
  travel_minutes: Int,
  cards: Int,
  needs: Map<Text, Int>,
  sales: List<Int>,
}

data Workshop { name: Text, parts: List<Part> }
data Chain { workshops: List<Workshop> }
data NewGame is Json { name: Text, shifts: Int, chain: Chain }

// 40 workshops in a line, each needing all five parts of the one before. The first is far too slow,
// so every wait reaches back to it.
fn largest_game() -> NewGame {
  workshops = List.filled_by(40, tier => {
    var needs = Map<Text, Int>()
    if tier > 0 {
      for input in 0..5 { needs["p{tier - 1}-{input}"] = 10 }
    }

    parts = List.filled_by(5, at => Part {
      name: "p{tier}-{at}",
      minutes_per_bin: if tier == 0 { 480 } else { 1 },
      travel_minutes: 1,
      cards: 40,
      needs,
      sales: if tier == 39 { List.filled(31, 96) } else { [] },
    })

    Workshop { name: "w{tier}", parts }
  })

  NewGame { name: "Largest", shifts: 31, chain: Chain { workshops } }
}

fn main() {
  url = settings.url("URL") else panic("URL isn't set")
  var api = web.Client { site: web.site(url) }, server = built.start()
  token = api.post_json<Joined>("/join", `{"name":"tess","password":"a long password"}`).token
  api.auth = web.bearer_from_secret(copy token, url)
  id = api.post_json<Game>("/games", json.encode(largest_game())).id

  for shift in 1..=31 {
    if shift == 31 {
      _ = exec.stop(server, :kill, 0s)
      server = built.start()
    }

    _ = api.post_json<Shift>("/games/{id}/shifts", json.encode(Shift { shift }))
  }

  if api.get_json<Game>("/games/{id}").shifts_run != 31 { panic("a shift is lost") }
  _ = api.get("/games/{id}/workshops/w39")
  Debrief { misses, ripple } = api.get_json<Debrief>("/games/{id}/shifts/31")
  if misses.size != 480 { panic("every order should have been missed") }
  if not misses.all(miss => miss.began_at == "w0" and miss.empty_bins.size == 40) {
    panic("a miss wasn't traced to the first workshop")
  }

  if ripple.upstream.any(stage => stage.made != stage.made_if_steady) {
    panic("sales were steady, so the two floors should have made the same")
  }

  // On Windows, :term is a kill.
  stopped = exec.stop(server, :term, 10s)
  if stopped is not :exited(0) and Process.system() is not :windows {
    panic("the server didn't stop cleanly")
  }
}
