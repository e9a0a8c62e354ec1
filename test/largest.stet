// Takes statements of the largest size through every route and every kind of background work.
import exec
import random
import web
import ./support/server { admin, check, mailer, path, put, read, timed, wait_until, with_json }

const largest = 8 << 20

fn noise(seed: u64, size: Size) -> List<u8> {
  var rng = random.new(seed)
  List.filled_by(size, _ => u8(rng.below(256)))
}

// Returns a file that shares enough with the base to join it, and is otherwise the shortest copies
// from all over it. That's the slowest to compare, and has the most steps.
fn shredded(base: [u8]) -> List<u8> {
  var rng = random.new(1), file = copy base[..largest / 8]
  while file.size < largest {
    from = rng.below(base.size / 4 - 4) * 4
    file.extend(base[from..from + 12])
    file.push(u8(rng.below(256)))
  }

  file.truncate(largest)
  file
}

fn edited(take file: List<u8>, number: Int) -> List<u8> {
  for at in number..file.size by 100_000 { file[at] ^= 1 }
  file
}

fn check_all(files: [List<u8>], first: Size) {
  ann = server.customer("ann")
  for i in first..files.size {
    check(ann.get(path("ann", i)).body == files[i], "statement {i} comes back")
    part =
      ann.request(path("ann", i), web.Request { headers: [("range", "bytes=5000000-5099999")] })
    check(part.body == files[i][5_000_000..5_100_000], "a range of statement {i} comes back")
  }
}

fn main() {
  var running = server.start()
  base = noise(1, largest)
  drifted = concat([base[..largest / 2], noise(2, largest / 2)])
  var files: List<List<u8>> = [base, edited(base, 1), shredded(base), List.filled(largest, u8(0))]
  for i in 0..4 { files.push(edited(drifted, i)) }

  for i, file in files {
    timed("upload {i}", () => { _ = mailer().request(path("ann", i), put(file)) })
  }

  too_large = mailer().send(path("ann", 99), put(concat([base, "!"])))
  check(too_large.status() == some(413), "one more byte is refused")
  timed("read", () => check_all(files, 0))

  savings = admin().get("/savings").body
  for (from, to) in [("ann", "cy"), ("cy", "ann")] {
    for i, file in files {
      route: Url = "/customers/{from}/statements/2027-01-31/{i}/move"
      timed("move {i}", () => server.move(route, file, "\{\"customer\": \"{to}\"}"))
    }
  }

  check(admin().get("/savings").body == savings, "moves leave the savings alone")
  check_all(files, 0)

  family = read("/families").at("items").item(0).at("id").text()
  check(read("/families/{family}").at("statements").int() == 7, "all but the zeros are one family")
  _ = admin().post("/families/{family}/review", :empty)
  timed("review", () => {
    wait_until("drift is found", 1m, () => read("/proposals").at("items").items().count() == 1)
  })

  proposal = read("/proposals").at("items").item(0).at("id").text()
  _ = admin().post("/proposals/{proposal}/accept", :empty)
  _ = exec.stop(running, :kill, 0s)
  running = server.start()
  timed("convert", () => {
    wait_until("the conversion ends", 1m, () => {
      read("/proposals/{proposal}").at("status").text() == "done"
    })
  })

  check(read("/savings").at("saved_bytes").int() > 3 * largest, "four files are mostly saved")
  timed("delete the base", () => {
    _ = admin().request(path("ann", 0), web.Request { method: "DELETE" })
    wait_until("the base is freed", 1m, () => {
      admin().send("/families/{family}", web.Request {}).status() == some(404)
    })
  })

  check_all(files, 1)

  // The first of these is the base of the statements that stay, and the rest are stored whole.
  expired = noise(3, largest)
  for i in 0..12 {
    file = if i == 0 { copy expired } else { noise(u64(i + 3), largest) }
    _ = mailer().request("/customers/bo/statements/2010-01-31/{i}", put(file))
  }

  for file in [edited(expired, 1), shredded(expired), edited(expired, 2)] {
    _ = mailer().request(path("ann", files.size), put(file))
    files.push(file)
  }

  _ = admin().request("/retention", with_json("PUT", `{"years": 7}`))
  timed("purge", () => {
    _ = admin().request("/purges", with_json("POST", `{"through": "2010-12-31"}`))
    wait_until("the purge ends", 1m, () => {
      read("/purges").at("items").item(0).at("status").text() == "done"
    })

    wait_until("its base is freed", 1m, () => {
      not admin().get("/families").lossy_text().contains(`"representative":null`)
    })
  })

  check(read("/savings").at("statements").int() == files.size - 1, "the expired ones have gone")
  check_all(files, 1)
  check(exec.stop(running, :term, 30s) is :exited(0), "the server stops cleanly")
}
