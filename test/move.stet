// Moves a statement into the dates of a running purge of 5,000, ahead of where that has got to.
import exec
import random
import tasks
import ./support/server { admin, check, mailer, put, read, wait_until, with_json }

const customers = 5_000

fn statement(owner: Str, date: Str) -> List<u8> {
  var rng = random.new(0)
  concat(["{owner} {date}\n", List.filled_by(1_000, _ => 'a' + u8(rng.below(26)))])
}

fn dated(owner: Str, date: Str) -> Url { "/customers/{owner}/statements/{date}/checking.txt" }

fn order_purge() -> Text {
  order = with_json("POST", `{"through": "2010-12-31"}`)
  copy admin().request("/purges", order).json().at("id").text()
}

// Waits for a purge to be done, and returns how many it deleted and spared.
fn finish(purge: Str) -> (Int, Int) {
  wait_until("the purge ends", 5m, () => read("/purges/{purge}").at("status").text() == "done")
  done = read("/purges/{purge}")
  (done.at("deleted").int(), done.at("spared").int())
}

fn main() {
  running = server.start()
  post = mailer()
  _ = admin().request("/retention", with_json("PUT", `{"years": 7}`))
  _ = tasks.map_index(
    32,
    lane => for i in lane..customers by 32 {
      owner = "c{i.zero_pad(4)}"
      for date in ["2010-01-31", "2011-01-31"] {
        _ = post.request(dated(owner, date), put(statement(owner, date)))
      }
    },
  )

  file = statement("c0000", "2011-01-31")
  body = `{"customer": "zz", "date": "2010-06-30"}`
  purge = order_purge()
  server.move("/customers/c0000/statements/2011-01-31/checking.txt/move", file, body)
  Console.print("the purge had deleted {read("/purges/{purge}").at("deleted").int()}")

  check(finish(purge) == (customers, 0), "the purge takes just what it found")
  check(server.customer("zz").get(dated("zz", "2010-06-30")).body == file, "the moved one is left")
  check(finish(order_purge()) == (1, 0), "the next purge takes it")
  check(exec.stop(running, :term, 30s) is :exited(0), "the server stops cleanly")
}
