// Uploads a million statements whose layout changes near the end, kills the server during the
// conversion, deletes the first base, and reads a sample back. COUNT sets another number.
import exec
import random
import tasks
import web
import /test/support/server { admin, check, mailer, path, put, read, timed, wait_until }

fn letters(seed: Int, size: Size) -> List<u8> {
  var rng = random.new(u64(seed))
  List.filled_by(size, _ => 'a' + u8(rng.below(26)))
}

const heading: List<u8> = letters(0, 12_000)
const old_terms: List<u8> = letters(1, 8_000)
const new_terms: List<u8> = letters(2, 8_000)

fn statement(number: Int, count: Int) -> List<u8> {
  terms = if number < count * 9 / 10 { old_terms[..] } else { new_terms[..] }
  concat(["Customer {number}\n", heading, letters(number + 3, 200), terms])
}

fn report() { Console.print(admin().get("/savings").lossy_text()) }

fn main() {
  count = Env.get("COUNT")?.to_int() else 1_000_000
  var running = server.start()
  post = mailer()
  timed("upload", () => {
    _ = tasks.map_index(
      32,
      lane => for i in lane..count by 32 {
        _ = post.request(path("c{i}", 0), put(statement(i, count)))
      },
    )
  })

  report()

  // While few of the lanes have reached the new layout, a review may miss it and withdraw a
  // proposal.
  wait_until("drift is found", 1m, () => {
    statuses = read("/proposals").at("items").items().map(it => copy it.at("status").text())
    statuses is ["proposed", ..] and statuses[1..].all(status => status == "canceled")
  })

  newest = read("/proposals")
  id = newest.at("items").item(0).at("id").text()
  family = newest.at("items").item(0).at("family").text()
  timed("convert", () => {
    _ = admin().post("/proposals/{id}/accept", :empty)
    wait_until("half is done", 30m, () => percent_done(id) >= 50)
    _ = exec.stop(running, :kill, 0s)
    running = server.start()
    check(percent_done(id) >= 50, "the conversion goes on from where it was")
    wait_until("it ends", 30m, () => read("/proposals/{id}").at("status").text() == "done")
  })

  report()
  check(
    read("/savings").at("stored_bytes").int() < 50_000 + 300 * count,
    "each takes under 300 bytes",
  )

  first = read("/families/{family}").at("representative").text()
  deleted =
    first.split('/').get(2)?.strip_prefix("c")?.to_int() else panic("it's a statement's path")
  timed("delete the base", () => {
    _ = admin().request(path("c{deleted}", 0), web.Request { method: "DELETE" })
    wait_until("the base is freed", 60m, () => {
      admin().send("/families/{family}", web.Request {}).status() == some(404)
    })
  })

  report()
  for i in 0..count by count / 1_000 {
    if i == deleted { continue }
    body = server.customer("c{i}").get(path("c{i}", 0)).body
    check(body == statement(i, count), "statement {i} comes back")
  }

  check(exec.stop(running, :term, 30s) is :exited(0), "the server stops cleanly")
}

fn percent_done(id: Str) -> Int {
  read("/proposals/{id}").at("conversion").at("percent_done").int()
}
