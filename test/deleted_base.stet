// Removes the base of 5,000 statements, in a family that another layout has joined since.
import exec
import io
import tasks
import web
import ./support/mailings
import ./support/server { admin, check, mailer, path, put, read, wait_until, with_json }

const first_count = 5_000
const lanes = 8

fn file(number: Int) -> List<u8> {
  mailings.logo_file(if number < first_count { 0 } else { 1 }, number)
}

fn stored() -> Int { read("/savings").at("stored_bytes").int() }

type Removal = deletion | purge | deletion_and_kill

fn remove_base(removal: Removal, later_count: Int) {
  var running = server.start()
  (post, count) = (mailer(), first_count + later_count)
  base: Url = "/customers/bo/statements/2010-01-31/0"
  _ = post.request(base, put(file(0)))
  for (from, upto) in [(1, first_count), (first_count, count)] {
    _ = tasks.map_index(
      lanes,
      lane => for i in from + lane..upto by lanes {
        _ = post.request(path("ann", i), put(file(i)))
      },
    )
  }

  before = stored()
  if removal is :purge {
    _ = admin().request("/retention", with_json("PUT", `{"years": 7}`))
    _ = admin().request("/purges", with_json("POST", `{"through": "2010-12-31"}`))
  } else {
    _ = admin().request(base, web.Request { method: "DELETE" })
  }

  if removal is :deletion_and_kill {
    _ = tasks.sleep(100ms)
    _ = exec.stop(running, :kill, 0s)
    running = server.start()
  }

  wait_until("the base is freed", 2m, () => {
    read("/savings").at("statements").int() == count - 1
      and not admin().get("/families").lossy_text().contains(`"representative":null`)
  })

  check(stored() <= before + before / 10, "{before} bytes don't become {stored()}")
  ann = server.customer("ann")
  for i in 1..count {
    check(ann.get(path("ann", i)).body == file(i), "statement {i} comes back")
  }

  check(exec.stop(running, :term, 30s) is :exited(0), "the server stops cleanly")
  io.remove_tree("data")
}

fn main() {
  for removal in Removal.all { remove_base(removal, later_count: 64) }
  remove_base(:deletion, later_count: 1_000)
}
