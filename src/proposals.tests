// These tests compare what a waiting proposal promises with what it could really save.
import tasks
import server/scenarios { Reply, main_host, set_disk_fault, wait }
import ./main
import ./samples
import ./scenes { admin, path, upload }

with scenarios

const shared_size = 900
const own_size = 200

// Starts the server with one family, whose first statements are in one layout and the rest in
// another, and passes the scene the path that asks for its review.
fn with_family(in_old_layout: Int, in_new_layout: Int, scene: fn(Str)) {
  scenarios.run(main.main, settings: scenes.settings, () => {
    for i in 0..in_old_layout + in_new_layout {
      own = samples.noise(if i < in_old_layout { 1 } else { 2 }, own_size)
      _ = upload(path("ann", "{i}"), concat([samples.noise(0, shared_size), own, "{i}"]))
    }

    scene("/families/{admin().get("/families").text_at("items.0.id")}/review")
  })
}

fn delete(number: Int) {
  expect admin().delete(path("ann", "{number}")).status() == 204
}

// Returns the waiting proposal's estimate, if there's one five seconds from now.
fn promised() -> Int? {
  wait(5s)
  newest = admin().get("/proposals?limit=1")
  if newest.contains(`"status":"proposed"`) {
    newest.int_at("items.0.estimated_saving")
  } else {
    none
  }
}

type Count = Int where 1 <= it <= 40

// Every `stride`th statement of a stretch is deleted, and then a review may have time to run.
type Stride = Int where 1 <= it <= 3
data Purge { first: Count, size: Count, stride: Stride, is_in_new_layout: Bool, pauses: Bool }

test "whatever is deleted, a proposal promises about what's left to save" (
  in_old_layout: Count,
  purges: List<Purge>,
) {
  set_time_limit(5m)
  in_new_layout = 41
  with_family(in_old_layout, in_new_layout, review => {
    _ = admin().post(review, "")
    expect promised() is not none

    var left = Set.of(List.filled_by(in_old_layout + in_new_layout, i => i))
    for purge in purges {
      first = purge.first + if purge.is_in_new_layout { in_old_layout } else { 0 }
      for step in 0..purge.size {
        number = first + step * purge.stride
        if left.has(number) { delete(number) }
        _ = left.swap_remove(number)
      }

      if not purge.pauses { continue }

      // One of the new layout is stored whole, and the others then leave out its text. An estimate
      // is rough, since each statement that's sampled stands for about a tenth of the family.
      saving = (left.count(number => number >= in_old_layout) - 1) * own_size - shared_size
      error = (left.size / 10 + 1) * own_size
      match promised() {
        some(estimate) => expect saving - 2 * error < estimate < saving + error
        none => expect saving <= 2 * error
      }
    }
  })
}

test "a few statements that are left after a gap don't stand for those that were deleted" {
  with_family(40, 40, review => {
    _ = admin().post(review, "")
    expect promised() is not none
    for number in 40..77 { delete(number) }
    expect promised() is none
  })
}

// A simulated review takes no time, so reviews.tests has the deletion that comes during one.
test "a deletion that races with a family's first review leaves no stale proposal" {
  delay = each(0ms, 100ms, 300ms, 500ms, 900ms)
  with_family(1, 6, review => {
    set_disk_fault(:slow(200ms))
    _ = tasks.map_index(2, task => {
      if task == 0 {
        _ = admin().post(review, "")
      } else {
        _ = tasks.sleep(delay)
        delete(6)
      }
    })

    expect promised() is none
  })
}

test "a stale proposal is withdrawn on a full disk too" {
  with_family(1, 7, _ => {
    expect promised() is not none
    main_host().edit_disk(disk => { disk.free_bytes = 0 })
    for number in 5..8 { delete(number) }
    expect promised() is none
  })
}
