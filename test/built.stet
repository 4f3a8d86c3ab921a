// The built server, for the scripts in this folder. PROGRAM is its path, and URL its address.
import exec
import json { Json }
import settings
import web

// Starts the server, and waits until it says that it's ready.
pub fn start(variables: List<exec.EnvVar> = []) -> exec.Child {
  program = settings.program("PROGRAM") else panic("PROGRAM isn't set")
  options = exec.Start {
    output: :pipe,
    error: :inherit,
    settings: variables,
    overrides: exec.any_environment(),
  }

  :started(server) = exec.start(program, options) else panic("the server didn't start")
  if Exec.stream(server, :output)?.next() is none { panic("the server didn't start") }
  server
}

pub type Entrance = join | login

data Session is Json { token: Text }

// Returns a client that's signed in as this member.
pub fn sign_in(entrance: Entrance, name: Str, timeout: Duration? = none) -> web.Client {
  url = settings.url("URL") else panic("URL isn't set")
  var api = web.Client { site: web.site(url), timeout }
  body = json.object().put("name", name).put("password", "a long password").finish()
  api.auth =
    web.bearer_from_secret(copy api.post_json<Session>("/{entrance.name}", body).token, url)
  api
}

pub data Game { id: Text }
pub Game is Json

// Returns the new game's id.
pub fn create_game(api: web.Client, body: Text) -> Text { api.post_json<Game>("/games", body).id }

data Shift is Json { shift: Int }

pub fn run_shifts(api: web.Client, id: Str, first: Int, last: Int) {
  for shift in first..=last {
    _ = api.post_json<Shift>("/games/{id}/shifts", json.encode(Shift { shift }))
  }
}

data Refusal is Json { error: Text }

pub fn error_code(refused: web.Response) -> Text { refused.parse_json<Refusal>().error }
