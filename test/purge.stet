// Gives each customer a statement of 2010 and one of 2011, all in one family, and purges 2010 along
// with the base. It does that in two goes, the first canceled and the second interrupted by a
// crash. CUSTOMERS sets how many there are.
import exec
import random
import tasks
import web
import ./support/server { admin, check, mailer, put, read, timed, wait_until, with_json }

fn letters(seed: Int, size: Size) -> List<u8> {
  var rng = random.new(u64(seed))
  List.filled_by(size, _ => 'a' + u8(rng.below(26)))
}

const terms: List<u8> = letters(0, 4_000)

fn statement(owner: Str, date: Str) -> List<u8> { concat(["{owner} {date}\n", terms]) }
fn dated(owner: Str, date: Str) -> Url { "/customers/{owner}/statements/{date}/checking.txt" }

fn upload(post: web.Client, owner: Str, date: Str) {
  _ = post.request(dated(owner, date), put(statement(owner, date)))
}

fn check_intact(owner: Str, date: Str) {
  body = server.customer(owner).get(dated(owner, date)).body
  check(body == statement(owner, date), "{owner}'s statement of {date} comes back")
}

fn order() -> web.Request { with_json("POST", `{"through": "2010-12-31"}`) }

fn order_purge() -> Text {
  copy admin().request("/purges", order()).json().at("id").text()
}

fn count(purge: Str, field: Str) -> Int { read("/purges/{purge}").at(field).int() }
fn statements() -> Int { read("/savings").at("statements").int() }

fn main() {
  customers = Env.get("CUSTOMERS")?.to_int() else 20_000
  var running = server.start()
  (post, held) = (mailer(), "c9999")
  _ = admin().request("/retention", with_json("PUT", `{"years": 7}`))
  upload(post, "c5", "2010-01-31")
  timed("upload", () => {
    _ = tasks.map_index(
      32,
      lane => for i in lane..customers by 32 {
        for date in ["2010-01-31", "2011-01-31"] { upload(post, "c{i}", date) }
      },
    )
  })

  first = order_purge()
  wait_until("the purge begins", 1m, () => count(first, "deleted") > 0)
  canceled = admin().post("/purges/{first}/cancel", :empty).json().at("deleted").int()
  _ = exec.stop(running, :kill, 0s)
  running = server.start()
  _ = tasks.sleep(500ms)
  check(statements() == 2 * customers - canceled, "a canceled purge deletes nothing more")

  second = order_purge()
  check(admin().send("/purges", order()).status() == some(409), "only one purge runs")
  _ = admin().request("/customers/{held}/holds/court", with_json("PUT", `{}`))
  listed =
    read("/customers/{held}/statements").at("items").items().map(it => copy it.at("date").text())
  for owner in ["a", "zz"] { upload(post, owner, "2010-06-30") }
  _ = exec.stop(running, :kill, 0s)
  running = server.start()
  timed("purge", () => {
    wait_until("the purge ends", 10m, () => read("/purges/{second}").at("status").text() == "done")
  })

  deleted = canceled + count(second, "deleted")
  check(deleted + count(second, "spared") == customers, "each statement is counted once")
  check(statements() == 2 * customers + 2 - deleted, "the savings count what's left")
  timed("free the base", () => {
    wait_until("one family is left", 10m, () => read("/savings").at("families").int() == 1)
  })

  for date in listed { check_intact(held, date) }
  for owner in ["a", "zz"] { check_intact(owner, "2010-06-30") }
  for i in 0..customers by customers / 500 { check_intact("c{i}", "2011-01-31") }
  check(exec.stop(running, :term, 30s) is :exited(0), "the server stops cleanly")
}
