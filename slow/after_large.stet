// Times a mailing of 20,000 small statements on a new archive, and on one that has a large
// statement in the same layout.
import exec
import io
import tasks
import /test/support/mailings
import /test/support/server { check, mailer, path, put, read }

const count = 20_000
const lanes = 8

// With this text, a small statement has a fingerprint of the large one.
const heading = mailings.prose(4, 0, 3_000)
const small_print = mailings.prose(4, 1, 17_000)

fn statement(rows: Int, person: Int) -> List<u8> {
  mailings.text_file(heading, rows, small_print, person)
}

data Cost { upload: Duration, download: Duration, bytes: Int }

fn mailing(has_large: Bool) -> Cost {
  running = server.start()
  (post, ann) = (mailer(), server.customer("ann"))
  if has_large {
    _ = post.request(path("bo", 0), put(statement(145_000, count)))
  }

  (stored, began) = (read("/savings").at("stored_bytes").int(), Clock.monotonic())
  _ = tasks.map_index(
    lanes,
    lane => for i in lane..count by lanes {
      _ = post.request(path("ann", i), put(statement(10, i)))
    },
  )

  uploaded = Clock.monotonic()
  _ = tasks.map_index(
    lanes,
    lane => for i in lane..count by lanes {
      check(ann.get(path("ann", i)).body == statement(10, i), "statement {i} comes back")
    },
  )

  cost = Cost {
    upload: uploaded - began,
    download: Clock.monotonic() - uploaded,
    bytes: read("/savings").at("stored_bytes").int() - stored,
  }

  Console.print("{cost}")
  check(exec.stop(running, :term, 30s) is :exited(0), "the server stops cleanly")
  io.remove_tree("data")
  cost
}

fn main() {
  (alone, after) = (mailing(has_large: false), mailing(has_large: true))
  check(after.upload <= alone.upload * 2, "uploads take twice as long at most")
  check(after.download <= alone.download * 2, "downloads take twice as long at most")
  check(after.bytes <= alone.bytes + alone.bytes / 10, "they take at most a tenth more space")
}
