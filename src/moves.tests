// These tests move statements to other paths, through the real server.
import json
import tasks
import time
import server/scenarios { anonymous, becomes_true, checkpoint }
import ./main
import ./samples
import ./scenes {
  admin, customer, dated, hold, is_conflict, mailer, move, path, restart, set_years, upload,
}

with scenarios

fn with_server(scene: fn()) { scenarios.run(main.main, settings: scenes.settings, scene) }

const wrong_tag = `"8810ad581e59f2bc3928b261707a71308f7e139eb04820366dc4d5c18d980225"`
const to_bo = `{"customer": "bo"}`

fn list_of(owner: Str) -> Text {
  admin().get("/customers/{owner}/statements").json_at("items")
}

fn expect_intact(owner: Str, target: Str, file: [u8]) {
  reader = customer(owner)
  (from, upto) = (file.size / 3, file.size / 2)
  expect reader.get(target).bytes() == file
  expect reader.with_header("range", "bytes={from}-{upto - 1}").get(target).bytes()
    == file[from..upto]
}

test "a moved statement is the same upload at its new path, and its old path is free" {
  with_server(() => {
    (ann, bo, since) = (customer("ann"), customer("bo"), checkpoint())
    sender = mailer().with_header("content-type", "text/plain")
    uploaded = sender.call_with_bytes("PUT", path("ann"), "wrong")
    scenarios.wait(1h)

    moved = move(path("ann"), "wrong", to_bo)
    expect moved.status() == 200 and moved.body == uploaded.body
    expect ann.get(path("ann")).status() == 404 and list_of("ann") == "[]"
    expect bo.get("/customers/bo/statements").json_at("items") == "[{moved.body}]"
    expect bo.get(path("bo")).body == "wrong" and bo.get(path("bo")).header("etag") == wrong_tag
    expect ann.get(path("bo")).status() == 404

    expect move(path("ann"), "wrong", to_bo).status() == 404
    expect since.log_lines().filter(line => line.contains("moved"))
      == ["moved {path("ann")} to {path("bo")} etag {wrong_tag} caller admin:root"]
    expect not since.was_logged("deleted")

    expect upload(path("ann"), "right").status() == 201
    expect ann.get(path("ann")).body == "right" and bo.get(path("bo")).body == "wrong"
  })
}

const bad_bodies = [
  `{}`,
  `{"customer": "ann"}`,
  `{"customer": null, "date": "2027-01-31", "name": "checking.txt"}`,
  `{"customer": "a b"}`,
  `{"customer": ""}`,
  `{"customer": "."}`,
  `{"customer": ".."}`,
  `{"customer": 7}`,
  `{"date": "2027-02-30"}`,
  `{"date": ""}`,
  `{"name": "a/b"}`,
  `{"name": "."}`,
  `{"name": ".."}`,
  `{"owner": "cy"}`,
  `{"customer": "cy", "owner": "cy"}`,
  `{"customer": "cy", "customer": "dee"}`,
  `{"customer": "cy"`,
  `["cy"]`,
  "null",
  "",
]

test "a move's refusals come in the order 400, 404, 412, exists, and change nothing" {
  with_server(() => {
    for owner in ["ann", "bo"] { _ = upload(path(owner), "wrong") }
    (anns, bos, since) = (list_of("ann"), list_of("bo"), checkpoint())
    for body in bad_bodies { expect move(path("ann"), "wrong", body).status() == 400 }
    expect move(path("ann"), "wrong", "\{\"name\": \"{"n".repeat(129)}\"}").status() == 400

    for body in [`{}`, `{"owner": "cy"}`] {
      expect admin().post("{path("nobody")}/move", body).status() == 400
    }

    expect admin().post("{path("nobody")}/move", to_bo).status() == 404

    route = "{path("ann")}/move"
    expect admin().post(route, to_bo).status() == 412
    for condition in ["*", " * ", " ", scenes.etag_of("right"), "W/{wrong_tag}", "*, {wrong_tag}"] {
      expect admin().with_header("if-match", condition).post(route, to_bo).status() == 412
    }

    for condition in [wrong_tag, "{scenes.etag_of("right")}, {wrong_tag}"] {
      expect is_conflict(admin().with_header("if-match", condition).post(route, to_bo), "exists")
    }

    for (other, status) in [(customer("ann"), 403), (mailer(), 403), (anonymous(), 401)] {
      expect other.with_header("if-match", wrong_tag).post(route, `{"customer": "cy"}`).status()
        == status
    }

    expect list_of("ann") == anns and list_of("bo") == bos and not since.was_logged("moved")
  })
}

type Letter = dot | hyphen | underscore | capital | digit | slash | percent

fn spell(letters: [Letter]) -> Text {
  letters.map(letter => [".", "-", "_", "A", "0", "/", "%2e"][Int(letter)]).join("")
}

test "wherever a move puts a statement, its customer can fetch it" (
  owner: List<Letter>,
  date: time.Date,
  name: List<Letter>,
) {
  with_server(() => {
    _ = upload(path("ann"), "wrong")
    body =
      json.object().put("customer", spell(owner)).put("date", "{date}").put("name", spell(name))
    status = move(path("ann"), "wrong", body.finish()).status()
    if [spell(owner), spell(name)].all(part => is_good(part)) {
      expect status == 200
      expect_intact(
        spell(owner),
        "/customers/{spell(owner)}/statements/{date}/{spell(name)}",
        "wrong",
      )
    } else {
      expect status == 400
      expect_intact("ann", path("ann"), "wrong")
    }
  })
}

fn is_good(part: Str) -> Bool {
  1 <= part.size <= 128 and not part.has('/') and not part.has('%') and part is not ("." | "..")
}

test "the log gives the longest paths in full, and a repeat under one key moves nothing" {
  with_server(() => {
    (from, since) = (path("a".repeat(128), "b".repeat(128)), checkpoint())
    body = json.object().put("customer", "c".repeat(128)).put("name", "d".repeat(128)).finish()
    to = path("c".repeat(128), "d".repeat(128))
    mover =
      admin().with_header("if-match", wrong_tag).with_header("idempotency-key", "refile-january")
    for _ in 0..2 {
      expect upload(from, "wrong").status() == 201
      expect mover.post("{from}/move", body).status() == 200
    }

    expect admin().get("/savings").int_at("statements") == 2
    expect since.log_lines().filter(line => line.contains("moved"))
      == ["moved \"{from}\" to \"{to}\" etag {wrong_tag} caller admin:root"]
  })
}

test "a moved base stays its family's base, after a restart too" {
  stop = each(scenes.Stop.all)
  with_server(() => {
    files = List.filled_by(3, i => samples.statement(1, i))
    for i, owner in ["ann", "bo", "cy"] { _ = upload(path(owner), files[i]) }
    (savings, families) = (admin().get("/savings").body, admin().get("/families"))
    expect families.int_at("items.0.statements") == 3

    to_dee = `{"customer": "dee", "date": "2026-12-31", "name": "savings.txt"}`
    expect move(path("ann"), files[0], to_dee).status() == 200
    expect move(path("bo"), files[1], `{"name": "joint.txt", "date": null}`).status() == 200
    restart(stop)

    base = "/customers/dee/statements/2026-12-31/savings.txt"
    expect admin().get("/savings").body == savings
    expect admin().get("/families").body == families.body.replace(path("ann"), base)
    expect admin().get("/families").text_at("items.0.representative") == base
    expect_intact("dee", base, files[0])
    for is_deleted in [false, true] {
      if is_deleted { expect admin().delete(base).status() == 204 }
      expect_intact("bo", path("bo", "joint.txt"), files[1])
      expect_intact("cy", path("cy"), files[2])
    }
  })
}

test "a retained statement can be moved, and its new date decides how long it's retained" {
  with_server(() => {
    set_years(7)
    _ = upload(dated("ann", "2010-01-31"), "wrong")
    expect move(dated("ann", "2010-01-31"), "wrong", `{"date": "2099-01-31"}`).status() == 200
    expect is_conflict(admin().delete(dated("ann", "2099-01-31")), "retained")

    purge = "/purges/{admin().post("/purges", `{"through": "2010-12-31"}`).text_at("id")}"
    expect becomes_true(1m, () => admin().get(purge).text_at("status") == "done")
    expect admin().get(purge).int_at("deleted") == 0 and admin().get(purge).int_at("spared") == 0

    expect move(dated("ann", "2099-01-31"), "wrong", to_bo).status() == 200
    expect is_conflict(admin().delete(dated("bo", "2099-01-31")), "retained")
    expect move(dated("bo", "2099-01-31"), "wrong", `{"date": "2010-01-31"}`).status() == 200
    expect admin().delete(dated("bo", "2010-01-31")).status() == 204
  })
}

test "a held statement can't be moved to another customer" {
  with_server(() => {
    _ = upload(path("ann"), "wrong")
    expect hold("ann", "court") == 201
    expect is_conflict(move(path("ann"), "wrong", to_bo), "held")
    expect scenes.release_hold("ann", "court") == 204
    expect move(path("ann"), "wrong", to_bo).status() == 200
  })
}

fn to_date(date: Str) -> Text { json.object().put("date", date).finish() }

test "a held statement moves just where each of its holds still covers it" {
  with_server(() => {
    set_years(7)
    (march, april, since) = (dated("ann", "2010-03-31"), dated("ann", "2010-04-01"), checkpoint())
    _ = upload(march, "wrong")
    expect hold("ann", "court", `{"from": "2010-03-01", "through": "2010-04-01"}`) == 201
    expect hold("ann", "tax", `{"from": "2010-03-15"}`) == 201
    expect hold("ann", "old", `{"through": "2009-12-31"}`) == 201 and hold("bo", "court") == 201

    // Some hold covers each of these, but it could be released while the others stand.
    for body in [to_date("2010-03-14"), to_date("2010-04-02"), to_date("2009-12-31"), to_bo] {
      expect is_conflict(move(march, "wrong", body), "held")
    }

    expect customer("ann").get(march).body == "wrong" and not since.was_logged("moved")
    expect move(march, "wrong", to_date("2010-04-01")).status() == 200
    expect move(april, "wrong", `{"name": "joint.txt"}`).status() == 200

    joint = april.replace("checking", "joint")
    expect is_conflict(scenes.correct(joint, "wrong"), "held")
    expect_intact("ann", joint, "wrong")
  })
}

test "a statement can be moved into a hold, whose refusal comes after the others" {
  with_server(() => {
    for owner in ["ann", "cy"] { _ = upload(path(owner), "wrong") }
    expect hold("bo", "court") == 201 and move(path("ann"), "wrong", to_bo).status() == 200
    expect is_conflict(admin().delete(path("bo")), "held")

    expect move(path("bo"), "right", `{"customer": "cy"}`).status() == 412
    expect is_conflict(move(path("bo"), "wrong", `{"customer": "cy"}`), "exists")
    expect is_conflict(move(path("bo"), "wrong", `{"customer": "ann"}`), "held")
  })
}

test "a move that races with a hold never takes away what the hold found" {
  with_server(() => {
    ann = customer("ann")
    _ = upload(path("ann"), "wrong")
    statuses = simulate(only: [], () => tasks.map_index(2, task => {
      if task == 0 { return move(path("ann"), "wrong", to_bo).status() }
      expect hold("ann", "all") == 201
      ann.get(path("ann")).status()
    }))

    expect statuses is [200, 404] | [409, 200]
  })
}

test "whatever fails, a statement is at just one of its paths, and the others are as they were" {
  set_time_limit(5m)
  moving = each(0, 1)  // the base, or a member
  with_server(() => {
    files = List.filled_by(3, i => samples.statement(1, i))
    for i, file in files { _ = upload(path("ann", "{i}"), file) }
    (from, to) = (path("ann", "{moving}"), path("bo", "{moving}"))
    (ann, savings) = (customer("ann"), admin().get("/savings").body)

    reply = simulate(() => move(from, files[moving], to_bo))
    restart(:power_loss)

    // A move whose reply was lost may have been saved.
    is_moved = ann.get(from).status() == 404
    if reply.end is :status(200) { expect is_moved }
    if is_moved { expect_intact("bo", to, files[moving]) } else { expect list_of("bo") == "[]" }
    for i, file in files {
      if i != moving or not is_moved { expect_intact("ann", path("ann", "{i}"), file) }
    }

    expect admin().get("/savings").body == savings
  })
}

test "of the writes that race for a statement or for its new path, one wins" {
  with_server(() => {
    _ = upload(path("ann"), "wrong")
    statuses = simulate(only: [], () => tasks.map_index(4, task => match task {
      0 => move(path("ann"), "wrong", to_bo).status()
      1 => move(path("ann"), "wrong", `{"customer": "cy"}`).status()
      2 => scenes.correct(path("ann"), "wrong").status()
      else => upload(path("bo"), "right").status()
    }))

    expect statuses is [200, 404, 404, 409]
      | [404 | 409, 200, 404, 201]
      | [404 | 409, 404, 204, 201]
    expect list_of("ann") == "[]" and (list_of("cy") != "[]") == (statuses[1] == 200)
    expect_intact("bo", path("bo"), if statuses[0] == 200 { "wrong" } else { "right" })
  })
}

test "on a full disk, even a large base and large differences can be moved" {
  with_server(() => {
    base = samples.noise(1, 2 << 20)
    files = [copy base, concat([base[..1 << 20], samples.noise(2, 1 << 20)])]
    for i, file in files { _ = upload(path("ann", "{i}"), file) }
    expect admin().get("/savings").int_at("families") == 1

    scenes.set_free_space(0)
    expect upload(path("cy"), samples.noise(3, 100_000)).status() == 507
    for i, file in files {
      expect move(path("ann", "{i}"), file, to_bo).status() == 200
      expect_intact("bo", path("bo", "{i}"), file)
    }
  })
}
