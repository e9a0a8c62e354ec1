// Gives 14 layouts a base each, though they differ in only 1% of their bytes, and then uploads one
// more statement of each.
import exec
import random
import web
import /test/support/server { admin, check, mailer, path, put, read, timed, wait_until }

const layouts = 14

fn noise(seed: Int, size: Size) -> List<u8> {
  var rng = random.new(u64(seed))
  List.filled_by(size, _ => u8(rng.below(256)))
}

fn upload(post: web.Client, fonts: [u8], layout: Int, person: Int) {
  file = concat([fonts, noise(layout + 1, 2_000), "Customer {layout}-{person}\n"])
  _ = post.request(path("c{layout}-{person}", 0), put(file))
}

fn saving(field: Str) -> Int { read("/savings").at(field).int() }

// Reviews every family, and accepts proposals until there are this many families and none is open.
fn settle(families: Int) {
  for family in read("/families").at("items").items() {
    _ = admin().post("/families/{family.at("id").text()}/review", :empty)
  }

  wait_until("there are {families} families", 1m, () => {
    var is_settled = saving("families") == families
    for proposal in read("/proposals").at("items").items() {
      (id, status) = (proposal.at("id").text(), proposal.at("status").text())
      if status == "proposed" { _ = admin().post("/proposals/{id}/accept", :empty) }
      if status is "proposed" | "converting" { is_settled = false }
    }

    is_settled
  })
}

fn main() {
  var running = server.start()
  (post, fonts) = (mailer(), noise(0, 200_000))
  timed("give each layout a base", () => {
    for layout in 0..layouts {
      for person in 0..200 { upload(post, fonts, layout, person) }
      settle(layout + 1)
    }
  })

  check(exec.stop(running, :term, 30s) is :exited(0), "the server stops cleanly")
  running = server.start()
  for layout in 0..layouts {
    before = saving("stored_bytes")
    upload(mailer(), fonts, layout, 200)
    added = saving("stored_bytes") - before
    check(added < 100, "a statement of layout {layout} takes under 100 bytes, and not {added}")
  }

  check(saving("families") == layouts, "none of them founds a family")
  check(exec.stop(running, :term, 30s) is :exited(0), "the server stops cleanly")
}
