// Helpers for tests that run the real server on a simulated network, disk and clock.
import codec
import sha256
import server/scenarios { Reply, TestClient, as_user }
import ./samples

pub const settings = [
  "ADMIN_TOKENS=root:admin-token-0123456789",
  "MAILER_TOKENS=post:mailer-token-0123456789",
]

pub fn bearer(name: Str, token: Str) -> TestClient {
  as_user(name).with_header("authorization", "Bearer {token}")
}

pub fn admin() -> TestClient { bearer("admin", "admin-token-0123456789") }
pub fn mailer() -> TestClient { bearer("mailer", "mailer-token-0123456789") }

// Issues a new key, and returns a client that uses it.
pub fn customer(name: Str) -> TestClient {
  bearer(name, admin().post("/customers/{name}/key", "").text_at("key"))
}

pub fn dated(owner: Str, date: Str) -> Text { "/customers/{owner}/statements/{date}/checking.txt" }

// Returns the path of one of a customer's statements for January.
pub fn path(owner: Str, name: Str = "checking.txt") -> Text {
  "/customers/{owner}/statements/2027-01-31/{name}"
}

pub fn upload(to: Str, file: [u8]) -> Reply { mailer().call_with_bytes("PUT", to, file) }

pub fn set_years(years: Int) {
  reply = admin().put("/retention", "\{\"years\": {years}}")
  expect reply.status() == 200 and reply.int_at("years") == years
}

pub fn etag_of(file: [u8]) -> Text { "\"{codec.hex(sha256.sha256(file))}\"" }

// Deletes a statement as a correction of this file.
pub fn correct(target: Str, file: [u8]) -> Reply {
  admin().with_header("if-match", etag_of(file)).delete("{target}?correction=true")
}

// Moves a statement, with this file's ETag in If-Match.
pub fn move(target: Str, file: [u8], body: Str) -> Reply {
  admin().with_header("if-match", etag_of(file)).post("{target}/move", body)
}

pub fn is_conflict(reply: Reply, code: Str) -> Bool {
  reply.status() == 409 and reply.text_at("error") == code
}

// Places a hold, and returns the reply's status.
pub fn hold(owner: Str, name: Str, dates: Str = `{}`) -> Int {
  admin().put("/customers/{owner}/holds/{name}", dates).status()
}

pub fn release_hold(owner: Str, name: Str) -> Int {
  admin().delete("/customers/{owner}/holds/{name}").status()
}

pub type Stop = kill | power_loss | sigterm

pub fn restart(stop: Stop) {
  match stop {
    :kill => scenarios.kill()
    :power_loss => scenarios.power_loss()
    :sigterm => scenarios.send_sigterm()
  }

  scenarios.start([])
}

pub fn set_free_space(size: Int) {
  scenarios.main_host().edit_disk(disk => { disk.free_bytes = size })
}

// The store may take an upload or two before it finds that the disk is full.
pub fn fill_disk() {
  set_free_space(0)
  statuses = List.filled_by(5, i => {
    upload(dated("late{i}", "2027-01-31"), samples.noise(9_000 + i, 100_000)).status()
  })

  expect statuses.last() == 507
}
