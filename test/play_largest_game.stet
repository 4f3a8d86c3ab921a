// Plays the largest game that the limits allow on the built server, and kills it partway.
import exec
import json { Json }
import unix
import ./built { create_game, run_shifts, sign_in }
import ./largest

data Progress is Json { shifts_run: Int }
data Link { part: Text }
data Miss { began_at: Text, empty_bins: List<Link> }
data Stage { made: List<Int>, made_if_steady: List<Int> }
data Ripple { upstream: List<Stage> }
data Debrief is Json { misses: List<Miss>, ripple: Ripple }
data Score is Json { ordered: Int }

fn main() {
  var server = built.start()
  api = sign_in(:join, "tess")
  id = create_game(api, json.encode(largest.game()))
  run_shifts(api, id, 1, 30)
  _ = exec.stop(server, :kill, 0s)
  server = built.start()
  run_shifts(api, id, 31, 31)

  if api.get_json<Progress>("/games/{id}").shifts_run != 31 { panic("a shift is lost") }
  _ = api.get("/games/{id}/workshops/w39")
  Debrief { misses, ripple } = api.get_json<Debrief>("/games/{id}/shifts/31")
  if misses.size != 480 { panic("every order should have been missed") }
  if not misses.all(miss => miss.began_at == "w0" and miss.empty_bins.size == 40) {
    panic("a miss wasn't traced to the first workshop")
  }

  if ripple.upstream.any(stage => stage.made != stage.made_if_steady) {
    panic("sales were steady, so the two floors should have made the same")
  }

  if api.get_json<Score>("/games/{id}/score").ordered != 31 * 480 { panic("a shift isn't scored") }

  // On Windows, :term is a kill.
  stopped = exec.stop(server, :term, 10s)
  if stopped is not :exited(0) and Process.system() is not :windows {
    panic("the server didn't stop cleanly")
  }
}
