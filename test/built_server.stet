// Starts and calls the built server, for the scripts here. Each is run in an empty folder, with the
// program's path in PROGRAM and a free address in PORT and URL.
import exec
import json { Json }
import settings
import web

pub const administrator_token = "a-token-for-this-script-alone"

data Added is Json { token: Text }

pub fn program() -> Command { settings.program("PROGRAM") else panic("PROGRAM isn't set") }

pub fn required_settings() -> List<exec.Variable> {
  [
    exec.Variable { name: "ADMIN_TOKEN", value: administrator_token },
    exec.Variable { name: "TIME_ZONE", value: "UTC" },
  ]
}

// Starts the server, and waits until it says that it's ready.
pub fn start() -> exec.Child {
  options = exec.Start {
    output: :pipe,
    env: required_settings(),
    overrides: exec.any_environment(),
  }

  :started(server) = exec.start(program(), options) else panic("the server didn't start")
  if Exec.stream(server, :output)?.next() is none { panic("the server didn't start") }
  server
}

pub fn client(token: Str) -> web.Client {
  url = settings.url("URL") else panic("URL isn't set")
  web.Client { site: web.site(url), auth: web.bearer_from_secret(copy token, url) }
}

pub fn send(by: web.Client, method: Str, path: Url, body: Str) -> List<u8> {
  by.request(path, web.Request { method, body: :bytes("application/json", body) }).body
}

pub fn add_person(id: Str, role: Str) -> web.Client {
  person = json.object().put("id", id).put("name", id).put("role", role).finish()
  client(json.decode<Added>(send(client(administrator_token), "POST", "/people", person)).token)
}
