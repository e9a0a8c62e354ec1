// Starts the built server for a script, and calls it. The script is given the program's path in
// PROGRAM, a free port in PORT, and its address in URL.
import codec
import error
import exec
import json
import settings
import sha256
import tasks
import web

const admin_token: Literal = "admin-token-0123456789"
const mailer_token: Literal = "mailer-token-0123456789"

// Returns once the server says that it's ready.
pub fn start() -> exec.Child {
  program = settings.program("PROGRAM") else panic("PROGRAM isn't set")
  options = exec.Start {
    output: :pipe,
    error: :default,
    overrides: exec.any_environment(),
    settings: [
      exec.EnvVar { name: "ADMIN_TOKENS", value: "root:{admin_token}" },
      exec.EnvVar { name: "MAILER_TOKENS", value: "post:{mailer_token}" },
    ],
  }

  :started(server) = exec.start(program, options) else panic("the server didn't start")
  if Exec.stream(server, :output)?.next() is none { panic("the server didn't start") }
  server
}

fn client(token: Str) -> web.Client {
  url = settings.url("URL") else panic("URL isn't set")
  web.Client { site: web.site(url), auth: web.bearer_from_secret(copy token, url), timeout: 1m }
}

pub fn admin() -> web.Client { client(admin_token) }
pub fn mailer() -> web.Client { client(mailer_token) }

pub fn customer(name: Str) -> web.Client {
  client(admin().post("/customers/{name}/key", :empty).json().at("key").text())
}

pub fn path(owner: Str, number: Int) -> Url { "/customers/{owner}/statements/2027-01-31/{number}" }

pub fn put(file: [u8]) -> web.Request {
  web.Request { method: "PUT", body: :bytes("text/plain", file) }
}

pub fn with_json(method: Literal, body: Str) -> web.Request {
  web.Request { method, body: :json(body) }
}

// Sends a move to `route`, for a statement that has these bytes.
pub fn move(route: Url, file: [u8], body: Str) {
  etag = "\"{codec.hex(sha256.sha256(file))}\""
  request = web.Request { method: "POST", headers: [("if-match", etag)], body: :json(body) }
  _ = admin().request(route, request)
}

pub fn read(at: Url) -> json.Doc { admin().get(at).json() }

pub fn check(holds: Bool, what: Str) {
  if not holds { panic("expected that {what}") }
}

pub fn wait_until(
  what: Str,
  limit: Duration,
  holds: fn() -> Bool fails error.Error | json.Error | settings.Invalid,
) {
  deadline = Clock.monotonic() + limit
  while not holds() {
    check(Clock.monotonic() < deadline, what)
    _ = tasks.sleep(20ms)
  }
}

// Runs `work`, and prints how long it took.
pub fn timed<E>(what: Str, work: fn() fails E) fails E {
  began = Clock.monotonic()
  work()
  Console.print("{what}: {(Clock.monotonic() - began).ms()} ms")
}
