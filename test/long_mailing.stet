// Uploads more statements with idempotency keys than the store allows one caller in a day by
// default.
import exec
import tasks
import web
import ./support/server { check, mailer, path, put, read, timed }

const count = 100_100
const lanes = 64

fn main() {
  var running = server.start()
  post = mailer()
  timed("upload", () => {
    _ = tasks.map_index(
      lanes,
      lane => for i in lane..count by lanes {
        headers: [(Str, Str)] = [("idempotency-key", "january-mailing-{i}")]
        status = post.send(path("c{i}", 0), web.Request { ..put("{i}"), headers }).status()
        check(status == some(201), "upload {i} gets 201, and not {status else 0}")
      },
    )
  })

  check(read("/savings").at("statements").int() == count, "every statement is stored")
  check(exec.stop(running, :term, 30s) is :exited(0), "the server stops cleanly")
}
