import tasks
import server/scenarios { Reply, becomes_true, move_clock, set_disk_fault, wait }
import ./main
import ./samples
import ./scenes {
  Stop, admin, customer, dated, fill_disk, hold, is_conflict, mailer, release_hold, restart,
  set_free_space, set_years, upload,
}

with scenarios

fn with_server(scene: fn()) { scenarios.run(main.main, settings: scenes.settings, scene) }

const through_2010 = `{"through": "2010-12-31"}`

// Orders a purge, and returns its path.
fn order_purge(body: Str = through_2010) -> Text {
  reply = admin().post("/purges", body)
  expect reply.status() == 202 and reply.text_at("status") == "running"
  "/purges/{reply.text_at("id")}"
}

// Waits for a purge to be done, and returns how many it deleted and spared.
fn finish(purge: Str) -> (Int, Int) {
  expect becomes_true(5m, () => admin().get(purge).text_at("status") == "done")
  done = admin().get(purge)
  (done.int_at("deleted"), done.int_at("spared"))
}

fn statement_count() -> Int { admin().get("/savings").int_at("statements") }

test "a purge is refused unless a statement of its date would be expired" {
  with_server(() => {
    expect is_conflict(admin().post("/purges", through_2010), "not_expired")

    set_years(7)
    move_clock(-24h * 51)  // from 2027-03-01 to 2027-01-09
    for body in [
      `{"through": "2020-01-09"}`,
      `{"through": "2020-01-09", "dry_run": true}`,
      `{"through": "9999-12-31"}`,
    ] {
      expect is_conflict(admin().post("/purges", body), "not_expired")
    }

    for date in ["2020-01-08", "2020-01-09", "9999-12-31"] { _ = upload(dated("ann", date), "x") }
    expect finish(order_purge(`{"through": "2020-01-08"}`)) == (1, 0)
    for date in ["2020-01-09", "9999-12-31"] {
      expect is_conflict(admin().delete(dated("ann", date)), "retained")
    }
  })
}

test "a purge needs an administrator, and a well-formed order" {
  with_server(() => {
    set_years(7)
    for body in [
      `{"through": "2010-12-31", "dryrun": true}`,
      `{"through": "2010-12-31", "dry_run": "true"}`,
      `{"through": "2010-12-31", "dry_run": null}`,
      `{"through": "2010-12-31", "dry_run": true, "dry_run": false}`,
      `{"through": "2010-12-32"}`,
      `{}`,
      "",
    ] {
      expect admin().post("/purges", body).status() == 400
    }

    purge = order_purge()
    for other in [mailer(), customer("ann")] {
      expect other.post("/purges", through_2010).status() == 403
      expect other.get("/purges").status() == 403 and other.get(purge).status() == 403
      expect other.post("{purge}/cancel", "").status() == 403
    }

    expect admin().get("/purges").int_at("items.size") == 1
    expect admin().get("/purges/unknown").status() == 404
    expect admin().post("/purges/unknown/cancel", "").status() == 404
  })
}

test "purges are listed newest first, in pages" {
  with_server(() => {
    set_years(7)
    older = order_purge()
    _ = finish(older)
    newer = order_purge(`{"through": "2009-06-30", "dry_run": true}`)
    _ = finish(newer)

    first = admin().get("/purges?limit=1")
    second = admin().get("/purges?limit=1&cursor={first.text_at("next")}")
    expect first.json_at("items.0")
      == json.object()
        .put("id", newer.trim_prefix("/purges/"))
        .put("through", "2009-06-30")
        .put("dry_run", true)
        .put("ordered_by", "root")
        .put("status", "done")
        .put("deleted", 0)
        .put("spared", 0)
        .finish()

    expect second.json_at("items.0") == admin().get(older).body and second.json_at("next") == "null"
  })
}

// Ann's first is the base of all nine, and Bo's are held. Returns each one's owner, path and file.
fn upload_nine() -> List<(Text, Text, List<u8>)> {
  set_years(7)
  var uploads = List<(Text, Text, List<u8>)>()
  for owner in ["ann", "bo", "cy"] {
    for date in ["2010-01-31", "2010-12-31", "2011-01-01"] {
      file = samples.statement(1, uploads.size)
      expect upload(dated(owner, date), file).status() == 201
      uploads.push((owner, dated(owner, date), file))
    }
  }

  expect admin().get("/families").int_at("items.0.statements") == 9 and hold("bo", "all") == 201
  uploads
}

test "a purge deletes what its dry run counted, and spares what's held" {
  with_server(() => {
    uploads = upload_nine()
    (savings, since) = (admin().get("/savings").body, scenarios.checkpoint())
    expect finish(order_purge(`{"through": "2010-12-31", "dry_run": true}`)) == (4, 2)
    expect admin().get("/savings").body == savings and not since.was_logged("deleted")

    etags = uploads.map(((owner, target, _)) => customer(owner).get(target).header("etag"))
    purge = order_purge()
    expect finish(purge) == (4, 2) and statement_count() == 5

    lines = since.log_lines().filter(line => line.contains("deleted"))
    expect lines.size == 4
    for i, (owner, target, file) in uploads {
      if owner == "bo" or target.contains("2011") {
        expect customer(owner).get(target).bytes() == file
      } else {
        id = purge.trim_prefix("/purges/")
        expect lines.has("deleted {target} etag {etags[i]} caller admin:root purge {id}")
        expect customer(owner).get(target).status() == 404
      }
    }
  })
}

test "what was spared, or uploaded later, waits for another purge" {
  with_server(() => {
    _ = upload_nine()
    expect finish(order_purge()) == (4, 2)
    expect release_hold("bo", "all") == 204
    expect upload(dated("ann", "2010-06-30"), samples.statement(1, 9)).status() == 201
    wait(1h)
    expect statement_count() == 6
    purge = order_purge()
    expect finish(purge) == (3, 0) and statement_count() == 3
    expect is_conflict(admin().post("{purge}/cancel", ""), "wrong_status")
  })
}

fn owner(number: Int) -> Text { "c{number.zero_pad(3)}" }

fn file_of(owner: Str, date: Str) -> List<u8> { concat([samples.noise(0, 200), owner, date]) }

fn upload_for(owner: Str, date: Str) {
  expect upload(dated(owner, date), file_of(owner, date)).status() == 201
}

fn is_intact(owner: Str, date: Str) -> Bool {
  customer(owner).get(dated(owner, date)).bytes() == file_of(owner, date)
}

// Gives each customer a statement of 2010 and one of 2011, all in one family.
fn upload_two_years(customers: Int) {
  set_years(7)
  for i in 0..customers {
    for date in ["2010-01-31", "2011-01-31"] { upload_for(owner(i), date) }
  }
}

// Returns the path of a purge that's partway through. Its steps have to wait for a slow disk.
fn begin_slow_purge() -> Text {
  set_disk_fault(:slow(200ms))
  purge = order_purge()
  expect becomes_true(1m, () => admin().get(purge).int_at("deleted") > 0)
  purge
}

test "a canceled purge deletes nothing more, even after a restart" {
  stop = each(Stop.all)
  with_server(() => {
    upload_two_years(200)
    purge = begin_slow_purge()
    canceled = admin().post("{purge}/cancel", "")
    deleted = canceled.int_at("deleted")
    expect canceled.text_at("status") == "canceled" and deleted < 200

    restart(stop)
    set_disk_fault(:ok)
    wait(1h)
    expect admin().get(purge).body == canceled.body and statement_count() == 400 - deleted
    expect admin().post("{purge}/cancel", "").body == canceled.body
    expect finish(order_purge()) == (200 - deleted, 0)
  })
}

test "a purge goes on after a crash, and heeds what was acknowledged while it ran" {
  stop = each(Stop.all)
  with_server(() => {
    upload_two_years(400)
    purge = begin_slow_purge()
    expect is_conflict(admin().post("/purges", through_2010), "purge_running")
    expect hold(owner(399), "court") == 201
    for latecomer in ["a", "zz"] { upload_for(latecomer, "2010-06-30") }

    restart(stop)
    expect admin().get(purge).text_at("status") == "running"
    set_disk_fault(:ok)
    expect finish(purge) == (399, 1) and statement_count() == 403
    expect is_intact(owner(399), "2010-01-31")
    for latecomer in ["a", "zz"] { expect is_intact(latecomer, "2010-06-30") }
    for i in 0..400 { expect is_intact(owner(i), "2011-01-31") }
  })
}

test "a purge leaves a later upload, even if the clock has been set back" {
  with_server(() => {
    upload_two_years(200)
    purge = begin_slow_purge()
    move_clock(-1h)
    upload_for("zz", "2010-06-30")
    set_disk_fault(:ok)
    move_clock(1h)
    expect finish(purge) == (200, 0) and is_intact("zz", "2010-06-30")
  })
}

test "a purge treats a moved statement as a later upload" {
  with_server(() => {
    upload_two_years(400)
    purge = begin_slow_purge()

    // One comes into the purge's dates, ahead of it. The other was waiting for its turn.
    moves = [(owner(0), "2011-01-31", "zz"), (owner(399), "2010-01-31", "zy")]
    for (from, date, to) in moves {
      body = json.object().put("customer", to).put("date", "2010-06-30").finish()
      expect scenes.move(dated(from, date), file_of(from, date), body).status() == 200
    }

    restart(:kill)
    expect admin().get(purge).text_at("status") == "running"
    set_disk_fault(:ok)
    expect finish(purge) == (399, 0)
    for (from, date, to) in moves {
      expect customer(to).get(dated(to, "2010-06-30")).bytes() == file_of(from, date)
    }

    expect finish(order_purge()) == (2, 0)
  })
}

test "of two purges that are ordered together, one runs" {
  with_server(() => {
    upload_two_years(100)
    set_disk_fault(:slow(200ms))
    statuses = tasks.map_index(2, _ => admin().post("/purges", through_2010).status())
    expect statuses.sorted() == [202, 409]
  })
}

test "whatever fails, a purge counts each statement once, and heeds a hold that races with it" {
  set_time_limit(10m)
  with_server(() => {
    upload_two_years(70)
    last = owner(69)
    replies = simulate(() => {
      sent = tasks.map_index(2, task => {
        if task == 0 { return admin().post("/purges", through_2010) }
        placed = admin().put("/customers/{last}/holds/court", `{}`)
        if placed.end is :status(201) {
          admin().get("/customers/{last}/statements")
        } else {
          placed
        }
      })

      wait(1s)
      sent
    })

    // An order whose reply was lost may have been saved.
    listed = admin().get("/purges")
    is_saved = listed.int_at("items.size") == 1
    if replies[0].end is :status(202) { expect is_saved }
    (deleted, spared) =
      finish(if is_saved { "/purges/{listed.text_at("items.0.id")}" } else { order_purge() })
    expect deleted + spared == 70 and spared <= 1 and statement_count() == 140 - deleted
    if replies[1].end is :status(200) and replies[1].contains("2010-01-31") {
      expect spared == 1 and is_intact(last, "2010-01-31")
    }

    for i in [0, 1, 68, 69] { expect is_intact(owner(i), "2011-01-31") }
  })
}

test "on a full disk, a purge removes even a large base, whose members move once there's room" {
  with_server(() => {
    set_years(7)
    layout = samples.noise(1, 1 << 20)
    for i in 0..5 {
      _ = upload(dated(owner(i), "2010-01-31"), concat([layout, "{i}"]))
    }

    family = "/families/{admin().get("/families").text_at("items.0.id")}"

    fill_disk()
    set_years(8)
    for i in [2, 3] { expect hold(owner(i), "court") == 201 }
    expect finish(order_purge(`{"through": "2010-12-31", "dry_run": true}`)) == (3, 2)
    expect finish(order_purge()) == (3, 2)
    expect admin().get(family).json_at("representative") == "null"
    families = admin().get("/savings").int_at("families")

    set_free_space(1 << 30)
    expect becomes_true(5m, () => admin().get(family).status() == 404)
    expect admin().get("/savings").int_at("families") == families
    for i in [2, 3] {
      expect customer(owner(i)).get(dated(owner(i), "2010-01-31")).bytes()
        == concat([layout, "{i}"])
    }
  })
}

// Small differences and short names free the least, to set against the reviews that a step asks
// for.
test "on a full disk, a purge gets through many families that have proposals" {
  purged = each(0..2)
  with_server(() => {
    set_years(7)
    for member in 0..9 {
      for i in 0..12 {
        terms = samples.noise(if member < 2 { 100 + i } else { 200 + i }, 200)
        date = if member == purged { "2010-01-31" } else { "2011-01-31" }
        _ = upload("/customers/{member}/statements/{date}/{i}", concat([
          samples.noise(i, 400),
          terms,
        ]))
      }
    }

    wait(10s)
    expect admin().get("/proposals").int_at("items.size") == 12
    fill_disk()
    expect finish(order_purge()) == (12, 0)
  })
}
