// These tests set the clock back while background work is under way.
import tasks
import server/scenarios { becomes_true, kill, move_clock, set_disk_fault, start, wait }
import ./main
import ./samples
import ./scenes { admin, customer, dated, set_years, upload }

with scenarios

fn with_server(scene: fn()) { scenarios.run(main.main, settings: scenes.settings, scene) }

const year = 24h * 365

fn owner(number: Int) -> Text { "c{number.zero_pad(3)}" }

// All of these are one family, whose layout changes at the 70th customer.
fn file(number: Int, date: Str) -> List<u8> {
  layout = if number < 70 { 1 } else { 2 }
  concat([owner(number), date, samples.noise(0, 200), samples.noise(layout, 100)])
}

fn upload_for(customers: Int, date: Str) {
  for i in 0..customers {
    expect upload(dated(owner(i), date), file(i, date)).status() == 201
  }
}

fn expect_intact(from: Int, upto: Int, date: Str) {
  for i in from..upto {
    expect customer(owner(i)).get(dated(owner(i), date)).bytes() == file(i, date)
  }
}

// Steps take no time, unless they have to wait for the disk.
fn slow_down() { set_disk_fault(:slow(200ms)) }

fn set_back(by: Duration, is_stopped: Bool = false) {
  if is_stopped { kill() }
  move_clock(-by)
  if is_stopped { start([]) }
  set_disk_fault(:ok)
}

fn status_of(work: Str) -> Text { admin().get(work).text_at("status") }

fn order_purge() -> Text {
  "/purges/{admin().post("/purges", `{"through": "2010-12-31"}`).text_at("id")}"
}

fn newest_proposal() -> Text {
  "/proposals/{admin().get("/proposals").text_at("items.0.id")}"
}

fn has_retiring_family() -> Bool { admin().get("/families").contains(`"representative":null`) }

// Returns the path of a purge of 400 statements of 800, which is partway through.
fn begin_purge() -> Text {
  set_years(7)
  for date in ["2010-01-31", "2011-01-31"] { upload_for(400, date) }
  slow_down()
  purge = order_purge()
  expect becomes_true(1m, () => admin().get(purge).int_at("deleted") > 0)
  purge
}

test "a purge goes on when the clock is set back a day" {
  is_stopped = each(false, true)
  with_server(() => {
    purge = begin_purge()
    set_back(24h, is_stopped)
    expect becomes_true(1m, () => status_of(purge) == "done")
    expect admin().get(purge).int_at("deleted") == 400 and admin().get(purge).int_at("spared") == 0
    expect_intact(0, 400, "2011-01-31")
  })
}

test "a purge spares the rest when the clock goes back to when they were retained" {
  with_server(() => {
    purge = begin_purge()
    move_clock(-year * 11)  // to 2016
    set_years(7)            // Any step that began earlier is saved before this is.
    reached = admin().get(purge).int_at("deleted")
    set_disk_fault(:ok)
    expect becomes_true(1m, () => status_of(purge) == "done")
    done = admin().get(purge)
    expect done.int_at("deleted") == reached and reached < 400
    expect done.int_at("spared") == 400 - reached
    expect_intact(reached, 400, "2010-01-31")
    expect_intact(0, 400, "2011-01-31")
  })
}

test "a conversion goes on when the clock is set back a day" {
  with_server(() => {
    upload_for(200, "2010-01-31")
    wait(1s)
    proposal = newest_proposal()
    slow_down()
    expect admin().post("{proposal}/accept", "").text_at("status") == "converting"
    set_back(24h)
    expect becomes_true(1m, () => status_of(proposal) == "done")
    expect_intact(0, 200, "2010-01-31")
  })
}

test "a base that was deleted while the clock was a year fast is freed" {
  with_server(() => {
    upload_for(400, "2010-01-31")
    move_clock(year)
    slow_down()
    expect admin().delete(dated(owner(0), "2010-01-31")).status() == 204
    set_back(year)
    expect becomes_true(1m, () => not has_retiring_family())
    expect_intact(1, 400, "2010-01-31")
  })
}

type Work = purge | conversion | freeing

// How far the clock goes back. The store's own time stands still through a step of up to a minute.
table Leap | size: Duration {
  seconds  | 50s
  hours    | 2h
  years    | year * 9
  decades  | year * 70
}

// A purge that goes back further than its statements' expiry is done once it has spared them.
test "work goes on within seconds, whenever and however far the clock goes back" {
  set_time_limit(5m)
  (work, leap, is_stopped) = (each(Work.all), each(Leap.all), each(false, true))
  with_server(() => {
    set_years(7)
    upload_for(140, "2010-01-31")
    wait(1s)
    family = "/families/{admin().get("/families").text_at("items.0.id")}"
    slow_down()
    ordered = match work {
      :purge => admin().post("/purges", `{"through": "2010-12-31"}`)
      :conversion => admin().post("{newest_proposal()}/accept", "")
      :freeing => admin().delete(dated(owner(0), "2010-01-31"))
    }

    expect ordered.status() < 300
    set_back(leap.size, is_stopped)
    expect becomes_true(10s, () => match work {
      :purge => status_of("/purges/{ordered.text_at("id")}") == "done"
      :conversion => status_of("/proposals/{ordered.text_at("id")}") == "done"
      :freeing => admin().get(family).status() == 404
    })
  })
}

// The first step is refused, since the base's successor doesn't fit, and so is the family's own.
test "on a full disk too, a purge and the freeing of its base don't wait for the clock" {
  leap = each(Leap.seconds, Leap.hours)
  with_server(() => {
    set_years(7)
    layout = samples.noise(1, 1 << 20)
    for i, date in ["2010-01-31", "2011-01-31", "2011-01-31"] {
      _ = upload(dated(owner(i), date), concat([layout, "{i}"]))
    }

    scenes.fill_disk()
    purge = order_purge()
    wait(500ms)
    move_clock(-leap.size)
    expect becomes_true(10s, () => status_of(purge) == "done") and has_retiring_family()

    move_clock(-leap.size)
    scenes.set_free_space(1 << 30)
    expect becomes_true(30s, () => not has_retiring_family())
  })
}

test "work that was ordered before the clock went back takes turns with later work" {
  with_server(() => {
    upload_for(200, "2010-01-31")
    for i in 0..1_000 {
      _ = upload(dated("bo{i}", "2010-01-31"), concat([samples.noise(9, 200), "{i}"]))
    }

    families = admin().get("/families")
    slow_down()
    expect admin().delete(dated(owner(0), "2010-01-31")).status() == 204
    move_clock(-24h)
    expect admin().delete(dated("bo0", "2010-01-31")).status() == 204
    expect becomes_true(10s, () => {
      admin().get("/families/{families.text_at("items.0.id")}").status() == 404
    })

    expect admin().get("/families/{families.text_at("items.1.id")}").status() == 200
  })
}

// Reviews run one at a time, so most of these are still waiting when the clock moves. The
// library's queue does sit out a step of under a minute, if the server was stopped.
test "reviews don't wait for the clock either" {
  (leap, is_stopped) = (each(Leap.hours, Leap.years), each(false, true))
  with_server(() => {
    for i in 0..28 {
      terms = samples.noise(if i < 4 { 10 + i } else { 20 + i % 4 }, 200)
      _ = upload(dated(owner(i), "2010-01-31"), concat([samples.noise(i % 4, 300), terms]))
    }

    families = admin().get("/families")
    slow_down()
    _ = tasks.map_index(4, i => {
      admin().post("/families/{families.text_at("items.{i}.id")}/review", "").status()
    })

    expect admin().get("/proposals").int_at("items.size") < 3
    set_back(leap.size, is_stopped)
    expect becomes_true(10s, () => admin().get("/proposals").int_at("items.size") == 4)
  })
}
