// Plays the largest game that the limits allow on the built server, and kills it partway. PROGRAM
// is the server's path, and URL its address.
import exec
import json { Json }
import settings
import unix
import web
import ./built
import ./largest

data Joined is Json { token: Text }
data Game is Json { id: Text, shifts_run: Int }
data Shift is Json { shift: Int }
data Link { part: Text }
data Miss { began_at: Text, empty_bins: List<Link> }
data Stage { made: List<Int>, made_if_steady: List<Int> }
data Ripple { upstream: List<Stage> }
data Debrief is Json { misses: List<Miss>, ripple: Ripple }
data Score is Json { ordered: Int }

fn main() {
  url = settings.url("URL") else panic("URL isn't set")
  var api = web.Client { site: web.site(url) }, server = built.start()
  token = api.post_json<Joined>("/join", `{"name":"tess","password":"a long password"}`).token
  api.auth = web.bearer_from_secret(copy token, url)
  id = api.post_json<Game>("/games", json.encode(largest.game())).id

  for shift in 1..=31 {
    if shift == 31 {
      _ = exec.stop(server, :kill, 0s)
      server = built.start()
    }

    _ = api.post_json<Shift>("/games/{id}/shifts", json.encode(Shift { shift }))
  }

  if api.get_json<Game>("/games/{id}").shifts_run != 31 { panic("a shift is lost") }
  _ = api.get("/games/{id}/workshops/w39")
  Debrief { misses, ripple } = api.get_json<Debrief>("/games/{id}/shifts/31")
  if misses.size != 480 { panic("every order should have been missed") }
  if not misses.all(miss => miss.began_at == "w0" and miss.empty_bins.size == 40) {
    panic("a miss wasn't traced to the first workshop")
  }

  if ripple.upstream.any(stage => stage.made != stage.made_if_steady) {
    panic("sales were steady, so the two floors should have made the same")
  }

  if api.get_json<Score>("/games/{id}/score").ordered != 31 * 480 { panic("a shift isn't scored") }

  // On Windows, :term is a kill.
  stopped = exec.stop(server, :term, 10s)
  if stopped is not :exited(0) and Process.system() is not :windows {
    panic("the server didn't stop cleanly")
  }
}
