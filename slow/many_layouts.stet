// Uploads 20 layouts in several orders, and accepts every proposal. TEXT chooses the text's words.
import exec
import io
import random
import tasks
import /test/support/mailings
import /test/support/server { admin, check, mailer, path, put, read }

const layouts = 20
const lanes = 8

type Order = in_rotation | shuffled | in_runs

// Returns each customer's layout.
fn Order.layouts(self, count: Int) -> List<Int> {
  var chosen =
    List.filled_by(count, i => if self is :in_runs { i * layouts / count } else { i % layouts })
  var rng = random.new(1)
  if self is :shuffled { rng.shuffle(edit chosen) }
  chosen
}

fn stored() -> Int { read("/savings").at("stored_bytes").int() }

fn ids_of(list: Url, status: Str?) -> List<Text> {
  var ids = List<Text>()
  for item in read(list).at("items").items() {
    if item.at("status").opt_text() == status { ids.push(item.at("id").text()) }
  }

  ids
}

// Accepts proposals, and reviews every family when none is left, until that brings no more.
fn tend(at_once: Int) {
  loop {
    while not ids_of("/proposals", "converting").is_empty() { _ = tasks.sleep(50ms) }
    if ids_of("/proposals", "proposed").is_empty() {
      for id in ids_of("/families", none) { _ = admin().post("/families/{id}/review", :empty) }
      _ = tasks.sleep(5s)
    }

    waiting = ids_of("/proposals", "proposed")
    if waiting.is_empty() { return }
    check(read("/proposals").at("items").items().count() <= 40, "there are 40 proposals at most")
    for id in waiting.first_items(at_once) { _ = admin().post("/proposals/{id}/accept", :empty) }
  }
}

// Runs `work` on a new archive, and returns the bytes that are then stored.
fn stored_after<E>(work: fn() fails E) -> Int {
  running = server.start()
  work()
  size = stored()
  check(exec.stop(running, :term, 30s) is :exited(0), "the server stops cleanly")
  io.remove_tree("data")
  size
}

fn upload_all(count: Int, lane_count: Int, file: concurrent fn(Int) -> List<u8>) {
  post = mailer()
  _ = tasks.map_index(
    lane_count,
    lane => for i in lane..count by lane_count { _ = post.request(path("ann", i), put(file(i))) },
  )
}

fn tended_size(
  count: Int,
  lane_count: Int,
  at_once: Int,
  file: concurrent fn(Int) -> List<u8>,
) -> Int {
  stored_after(() => {
    upload_all(count, lane_count, file)
    tend(at_once)
    ann = server.customer("ann")
    for i in 0..count {
      check(ann.get(path("ann", i)).body == file(i), "statement {i} comes back")
    }
  })
}

fn main() {
  for order in Order.all {
    chosen = order.layouts(5_000)
    size = tended_size(chosen.size, 1, 1, i => mailings.logo_file(chosen[i], i))
    Console.print("logo files {order}: {size}")
    check(size < 1_030_000, "logo files take under 1,030,000 bytes")
  }

  text = Env.get("TEXT")?.to_int() else 0
  own_texts = List.filled_by(layouts, i => mailings.prose(text, i + 1, 16_000))
  small_print = mailings.prose(text, 0, 4_000)
  var ideal = 0
  for layout, own in own_texts {
    ideal += stored_after(() => {
      upload_all(1_000, lanes, i => mailings.text_file(own, 5, small_print, 1_000 * layout + i))
    })
  }

  for (order, at_once) in [(Order.in_runs, 1), (Order.in_runs, 40), (Order.shuffled, 1)] {
    chosen = order.layouts(20_000)
    size = tended_size(chosen.size, lanes, at_once, i => {
      mailings.text_file(own_texts[chosen[i]], 5, small_print, i)
    })

    Console.print("text files {order}: {size}, where {ideal} would do")
    check(size <= 2 * ideal, "text files take twice what they could at most")
  }
}
