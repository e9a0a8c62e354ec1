// These tests run the real server on a simulated network, disk and clock.
import json
import tasks
import server/access_test { Customer }
import server/request_search
import server/scenarios {
  TestClient, anonymous, becomes_true, kill, power_loss, read_file, start, wait, write_file,
}
import ./samples
import ./scenes { admin, customer, mailer, path, set_free_space, upload }

fn with_server(scene: fn()) { scenarios.run(main, settings: scenes.settings, scene) }

test "only an administrator issues keys, and a new key ends the old one" with scenarios {
  with_server(() => {
    old_key = customer("ann")
    ann = customer("ann")
    kill()
    start([])

    expect anonymous().post("/customers/ann/key", "").status() == 401
    expect old_key.post("/customers/ann/key", "").status() == 401
    expect ann.post("/customers/ann/key", "").status() == 403
    expect mailer().post("/customers/ann/key", "").status() == 403
    expect admin().post("/customers/a%20b/key", "").status() == 404
  })
}

test "a statement comes back byte for byte after a power loss" with scenarios {
  with_server(() => {
    ann = customer("ann")
    sizes = [0, 1, 32_767, 32_768, 32_769, 100_000]
    for size in sizes {
      expect upload(path("ann", "{size}"), samples.noise(size, size)).status() == 201
    }

    power_loss()
    start([])
    for size in sizes {
      expect ann.get(path("ann", "{size}")).bytes() == samples.noise(size, size)
    }
  })
}

test "an upload can be repeated, but can't replace a statement" with scenarios {
  with_server(() => {
    expect upload(path("ann"), "first").status() == 201
    expect upload(path("ann"), "first").status() == 200
    expect upload(path("ann"), "other").status() == 409
    expect upload("/customers/ann/statements/2027-02-30/a", "first").status() == 404
    expect customer("ann").get(path("ann")).body == "first"
  })
}

test "a part of a file, or a compressed body, isn't taken for the statement" with scenarios {
  (name, value, status) =
    each(("content-range", "bytes 5-9/10", 400), ("content-encoding", "gzip", 415))

  with_server(() => {
    sender = mailer().with_header(name, value)
    expect sender.call_with_bytes("PUT", path("ann"), "56789").status() == status
    expect upload(path("ann"), "0123456789").status() == 201
  })
}

// The ways in which HTTP lets a client send a file.
type Coding = identity | gzip | deflate | br | zstd | unheard_of
type Offset = Int where 0 <= it < 10
data Sending { codings: List<Coding>, in_capitals: Bool, part: (Offset, Offset)? }

fn Sending.send(self, to: Str, file: [u8]) -> scenarios.Reply {
  var sender = mailer(), body = copy file
  if @part is some((a, b)) {
    sender = sender.with_header("content-range", "bytes {min(a, b)}-{max(a, b)}/{file.size}")
    body = copy file[min(a, b)..max(a, b) + 1]
  }

  if not @codings.is_empty() {
    names = @codings.map(coding => coding.name).join(", ")
    sender =
      sender.with_header("content-encoding", if @in_capitals { names.upper_ascii() } else { names })
  }

  // This stands in for compression.
  for coding in @codings {
    if coding is not :identity { body = concat([coding.name, body]) }
  }

  sender.call_with_bytes("PUT", to, body)
}

test "however it's sent, an upload saves the whole file or nothing" (ways: List<Sending>)
    with scenarios {
  with_server(() => {
    (ann, file) = (customer("ann"), "0123456789")
    for i, way in ways {
      status = way.send(path("ann", "{i}"), file).status()
      if way.part is none and way.codings is ([] | [:identity]) { expect status == 201 }

      fetched = ann.get(path("ann", "{i}"))
      expect if status == 201 { fetched.body == file } else { fetched.status() == 404 }
    }
  })
}

test "a download has the upload's media type, unless a browser would run it" with scenarios {
  with_server(() => {
    ann = customer("ann")
    for (name, sent, served) in [
      ("a", "application/pdf", "application/pdf"),
      ("b", "text/html", "text/plain"),
    ] {
      _ = mailer().with_header("content-type", sent).call_with_bytes("PUT", path("ann", name), "x")
      expect ann.get(path("ann", name)).header("content-type").starts_with(served)
    }
  })
}

test "only staff upload, and only the customer downloads" with scenarios {
  with_server(() => {
    (ann, bo) = (customer("ann"), customer("bo"))
    expect ann.call_with_bytes("PUT", path("ann"), "forged").status() == 403
    expect upload(path("ann"), "private").status() == 201
    expect ann.get(path("ann")).status() == 200
    expect anonymous().get(path("ann")).status() == 401
    for other in [bo, mailer(), admin()] { expect other.get(path("ann")).status() == 404 }
  })
}

test "a download takes a range of bytes, and conditions" with scenarios {
  with_server(() => {
    (ann, file) = (customer("ann"), samples.noise(1, 70_000))
    _ = upload(path("ann"), file)
    ranges = [
      ("0-0", 0, 1),
      ("32760-65540", 32_760, 65_541),
      ("-5", 69_995, 70_000),
      ("69000-99999", 69_000, 70_000),
    ]
    for (range, from, upto) in ranges {
      reply = ann.with_header("range", "bytes={range}").get(path("ann"))
      expect reply.status() == 206 and reply.bytes() == file[from..upto]
      expect reply.header("content-range") == "bytes {from}-{upto - 1}/70000"
    }

    past_end = ann.with_header("range", "bytes=70000-").get(path("ann"))
    expect past_end.status() == 416 and past_end.header("content-range") == "bytes */70000"

    etag = ann.get(path("ann")).header("etag")
    expect ann.with_header("if-none-match", etag).get(path("ann")).status() == 304
    expect ann.with_header("if-match", `"other"`).get(path("ann")).status() == 412
    resumed = ann.with_header("range", "bytes=9-")
    expect resumed.with_header("if-range", etag).get(path("ann")).bytes() == file[9..]
    expect resumed.with_header("if-range", `"other"`).get(path("ann")).bytes() == file
  })
}

test "a customer lists their own statements by date, in pages" with scenarios {
  with_server(() => {
    for owner in ["an", "ann", "anna"] {
      for month in [3, 1, 4, 2] {
        _ = upload("/customers/{owner}/statements/2027-0{month}-01/{owner}", "x")
      }
    }

    (ann, list) = (customer("ann"), "/customers/ann/statements")
    expect ann.get(list).int_at("items.size") == 4
    expect ann.get("{list}?from=2027-03-02").int_at("items.size") == 1
    expect ann.get("{list}?through=2027-03-01").int_at("items.size") == 3
    expect ann.get("{list}?from=2027-03-01&through=2027-01-01").int_at("items.size") == 0

    query = "{list}?from=2027-02-01&through=2027-03-01&limit=1"
    first = ann.get(query)
    second = ann.get("{query}&cursor={first.text_at("next")}")
    expect first.text_at("items.0.date") == "2027-02-01"
    expect second.text_at("items.0.date") == "2027-03-01" and second.json_at("next") == "null"

    expect admin().get(list).int_at("items.size") == 4
    for other in [customer("anna"), mailer()] { expect other.get(list).status() == 404 }
  })
}

test "statements that are stored as differences come back, whole and by range" with scenarios {
  with_server(() => {
    ann = customer("ann")
    for i in 0..4 { _ = upload(path("ann", "{i}"), samples.statement(1, i)) }
    power_loss()
    start([])
    for i in 0..4 {
      file = samples.statement(1, i)
      expect ann.get(path("ann", "{i}")).bytes() == file
      part = ann.with_header("range", "bytes=30-1599").get(path("ann", "{i}"))
      expect part.bytes() == file[30..1_600]
    }
  })
}

test "administrators see the space that each family saves" with scenarios {
  with_server(() => {
    files = List.filled_by(5, i => samples.statement(1, i))
    for i, file in files { _ = upload(path("c{i}"), file) }
    _ = upload(path("odd"), samples.noise(1, 1_000))

    families = admin().get("/families")
    (original, stored) = (files.sum(file => file.size), families.int_at("items.0.stored_bytes"))
    expect families.int_at("items.size") == 2 and families.int_at("items.0.statements") == 5
    expect families.text_at("items.0.representative") == path("c0")
    expect families.int_at("items.0.original_bytes") == original
    expect files[0].size < stored < files[0].size + 4 * 280
    expect families.int_at("items.0.saved_bytes") == original - stored
    expect families.int_at("items.1.saved_bytes") == 0

    one = "/families/{families.text_at("items.0.id")}"
    expect admin().get(one).body == families.json_at("items.0")
    expect admin().get("/families/unknown").status() == 404

    total = admin().get("/savings")
    expect total.int_at("families") == 2 and total.int_at("statements") == 6
    expect total.int_at("stored_bytes") == stored + 1_000
    expect total.int_at("saved_bytes") == original - stored

    for other in [customer("c0"), mailer()] {
      for report in ["/savings", "/families", one] { expect other.get(report).status() == 403 }
    }
  })
}

test "uploads that arrive together form one family, and only one gets a name" with scenarios {
  with_server(() => {
    statuses = simulate(only: [], () => tasks.map_index(4, i => {
      upload(path("ann", "{min(i, 2)}"), samples.statement(1, i)).status()
    }))

    expect statuses.sorted() == [201, 201, 201, 409]
    expect admin().get("/savings").int_at("families") == 1
    winner = if statuses[2] == 201 { 2 } else { 3 }
    expect customer("ann").get(path("ann", "2")).bytes() == samples.statement(1, winner)
  })
}

test "only an administrator deletes a statement" with scenarios {
  with_server(() => {
    ann = customer("ann")
    _ = upload(path("ann"), "private")
    for other in [ann, mailer()] { expect other.delete(path("ann")).status() == 403 }
    expect admin().delete(path("ann")).status() == 204
    expect admin().delete(path("ann")).status() == 404
    expect ann.get(path("ann")).status() == 404
    expect admin().get("/savings").int_at("stored_bytes") == 0
  })
}

test "on a full disk, uploads are refused, and even a base can be deleted" with scenarios {
  with_server(() => {
    (ann, layout) = (customer("ann"), samples.noise(1, 100_000))
    for i in 0..5 { _ = upload(path("ann", "{i}"), concat([layout, "{i}"])) }
    family = "/families/{admin().get("/families").text_at("items.0.id")}"

    set_free_space(0)
    expect upload(path("ann", "new"), samples.noise(2, 100_000)).status() == 507
    for i in [1, 0] { expect admin().delete(path("ann", "{i}")).status() == 204 }
    for i in 2..5 {
      expect ann.get(path("ann", "{i}")).bytes() == concat([layout, "{i}"])
    }

    set_free_space(1 << 30)
    expect becomes_true(5m, () => admin().get(family).status() == 404)
    expect admin().get("/savings").int_at("statements") == 3
  })
}

test "on a full disk, a large base is kept until there's room for its successor" with scenarios {
  with_server(() => {
    (ann, layout) = (customer("ann"), samples.noise(1, 1 << 20))
    for i in 0..2 { _ = upload(path("ann", "{i}"), concat([layout, "{i}"])) }

    set_free_space(0)
    expect admin().delete(path("ann", "0")).status() == 507
    expect ann.get(path("ann", "0")).bytes() == concat([layout, "0"])

    set_free_space(1 << 30)
    expect becomes_true(1m, () => admin().delete(path("ann", "0")).status() == 204)
    expect ann.get(path("ann", "1")).bytes() == concat([layout, "1"])
  })
}

test "on a full disk, a large base can go after its members, and a key can be revoked"
    with scenarios {
  with_server(() => {
    (ann, layout) = (customer("ann"), samples.noise(1, 1 << 20))
    for i in 0..3 { _ = upload(path("ann", "{i}"), concat([layout, "{i}"])) }

    set_free_space(0)
    for i in reverse 0..3 { expect admin().delete(path("ann", "{i}")).status() == 204 }
    expect admin().get("/savings").int_at("stored_bytes") == 0
    expect admin().delete("/customers/ann/key").status() == 204
    expect ann.get("/customers/ann/statements").status() == 401
  })
}

test "a deletion that's repeated under its key spares the corrected statement" with scenarios {
  with_server(() => {
    deleter = admin().with_header("idempotency-key", "correct-ann-january")
    for file in ["wrong", "right"] {
      expect upload(path("ann"), file).status() == 201
      expect deleter.delete(path("ann")).status() == 204
    }

    expect customer("ann").get(path("ann")).body == "right"
  })
}

const wrong_tag = `"8810ad581e59f2bc3928b261707a71308f7e139eb04820366dc4d5c18d980225"`
const right_tag = `"27042f4e6eca7d0b2a7ee4026df2ecfa51d3339e6d122aa099118ecd8563bad9"`

// Without the space, the test client would leave out an empty header.
fn delete_if(condition: Str, target: Str = path("ann")) -> Int {
  admin().with_header("if-match", " {condition}").delete(target).status()
}

test "a deletion that names a version spares the corrected statement" with scenarios {
  with_server(() => {
    ann = customer("ann")
    expect upload(path("ann"), "wrong").status() == 201
    expect delete_if(wrong_tag) == 204
    expect upload(path("ann"), "right").status() == 201

    savings = admin().get("/savings").body
    for condition in [wrong_tag, "W/{right_tag}", right_tag.replace(`"`, "")] {
      expect delete_if(condition) == 412
      expect admin().get("/savings").body == savings and ann.get(path("ann")).body == "right"
    }

    expect delete_if("{wrong_tag}, {right_tag}") == 204
    for condition in ["*", right_tag, "malformed"] { expect delete_if(condition) == 404 }
  })
}

// What a client may put between an If-Match header's commas.
type Item = stored | other | weak | with_comma | nothing | many_others | malformed(Flaw)
type Flaw = unquoted | unclosed | with_suffix | no_comma | with_space | lowercase_weak

fn Item.written(self) -> Text {
  match self {
    :stored => right_tag
    :other => wrong_tag
    :weak => "W/{right_tag}"
    :with_comma => `"a,*,b"`
    :nothing => ""
    :many_others => List.filled(40, wrong_tag).join(",")
    :malformed(:unquoted) => right_tag.replace(`"`, "")
    :malformed(:unclosed) => `"a`
    :malformed(:with_suffix) => "{right_tag}x"
    :malformed(:no_comma) => "{right_tag} {wrong_tag}"
    :malformed(:with_space) => `"a b"`
    :malformed(:lowercase_weak) => "w/{wrong_tag}"
  }
}

// More items could be over the server's limit on headers.
type Items = List<Item> where it.size <= 10

test "a deletion goes ahead just if its If-Match lists the stored version" (
  items: Items,
  is_spaced: Bool,
) with scenarios {
  with_server(() => {
    ann = customer("ann")
    _ = upload(path("ann"), "right")
    status = delete_if(items.map(it => it.written()).join(if is_spaced { " ,\t" } else { "," }))
    if items.has(:stored) and not items.any(it => it is :malformed(_)) {
      expect status == 204 and ann.get(path("ann")).status() == 404
    } else {
      expect status == 412 and ann.get(path("ann")).body == "right"
    }
  })
}

test "If-Match is the only condition on a deletion, and `*` fits any statement" with scenarios {
  (name, value) = each(("if-match", "*"), ("if-none-match", "*"), ("if-unmodified-since", "never"))
  with_server(() => {
    _ = upload(path("ann"), "right")
    expect admin().with_header(name, value).delete(path("ann")).status() == 204
  })
}

test "deletions of one version that race with its correction never remove that" with scenarios {
  with_server(() => {
    _ = upload(path("ann"), "wrong")
    statuses = simulate(only: [], () => tasks.map_index(3, _ => {
      status = delete_if(wrong_tag)
      _ = upload(path("ann"), "right")
      status
    }))

    expect statuses.count(status => status == 204) == 1
    expect customer("ann").get(path("ann")).body == "right"
  })
}

test "whatever fails, deleting a base damages no statement, and frees the base" with scenarios {
  set_time_limit(5m)
  with_server(() => {
    ann = customer("ann")
    for i in 0..4 { _ = upload(path("ann", "{i}"), samples.statement(1, i)) }
    family = "/families/{admin().get("/families").text_at("items.0.id")}"

    replies = simulate(() => {
      sent = tasks.map_index(3, task => match task {
        0 => admin().delete(path("ann", "0"))
        1 => upload(path("ann", "4"), samples.statement(1, 4))
        else => ann.get(path("ann", "1"))
      })

      wait(1s)
      sent
    })

    // What was acknowledged is done, and what wasn't can be sent again.
    deleted_again = admin().delete(path("ann", "0")).status()
    uploaded_again = upload(path("ann", "4"), samples.statement(1, 4)).status()
    if replies[0].end is :status(204) { expect deleted_again == 404 }
    if replies[1].end is :status(201) { expect uploaded_again == 200 }
    if replies[2].end is :status(200) { expect replies[2].bytes() == samples.statement(1, 1) }

    expect becomes_true(5m, () => admin().get(family).status() == 404)
    expect ann.get(path("ann", "0")).status() == 404
    for i in 1..5 {
      expect ann.get(path("ann", "{i}")).bytes() == samples.statement(1, i)
    }
  })
}

// Ann's first two statements are in one layout, and the rest in another.
fn drifting(i: Int) -> List<u8> {
  samples.statement(if i < 2 { 1 } else { 2 }, i)
}

fn upload_drifting(count: Int) {
  for i in 0..count {
    expect upload(path("ann", "{i}"), drifting(i)).status() == 201
  }
}

// Waits for a proposal, and returns the newest one's path.
fn await_proposal() -> Text {
  expect becomes_true(1m, () => admin().get("/proposals").int_at("items.size") > 0)
  "/proposals/{admin().get("/proposals").text_at("items.0.id")}"
}

test "drift is noticed as a family grows, and nothing moves unasked" with scenarios {
  with_server(() => {
    upload_drifting(8)
    proposal = await_proposal()
    wait(1h)
    shown = admin().get(proposal)
    expect shown.text_at("status") == "proposed" and shown.int_at("estimated_saving") > 0
    expect customer("ann").get(shown.text_at("candidate")).contains("Layout 2")
    expect admin().get("/savings").int_at("families") == 1
  })
}

test "a deletion that names another version leaves a base and a proposal alone" with scenarios {
  with_server(() => {
    upload_drifting(8)
    proposal = await_proposal()
    (shown, families) = (admin().get(proposal), admin().get("/families"))
    for target in [families.text_at("items.0.representative"), shown.text_at("candidate")] {
      expect delete_if(wrong_tag, target) == 412
    }

    wait(1m)
    expect admin().get("/families").body == families.body
    expect admin().get(proposal).body == shown.body and shown.text_at("status") == "proposed"
  })
}

test "an administrator can ask for a review" with scenarios {
  with_server(() => {
    upload_drifting(7)
    wait(1h)
    expect admin().get("/proposals").int_at("items.size") == 0

    family = admin().get("/families").text_at("items.0.id")
    expect admin().post("/families/unknown/review", "").status() == 404
    expect admin().post("/families/{family}/review", "").status() == 202
    expect admin().get(await_proposal()).text_at("family") == family
  })
}

// Uploads 20 statements of one layout and 20 of another, and returns their waiting proposal's path.
fn propose_second_layout() -> Text {
  for i in 0..40 {
    file = concat([samples.noise(0, 10_000), samples.noise(1 + i / 20, 2_000), "Customer {i}\n"])
    expect upload(path("ann", "{i}"), file).status() == 201
  }

  _ = admin().post("/families/{admin().get("/families").text_at("items.0.id")}/review", "")
  wait(5s)
  await_proposal()
}

fn stored_bytes() -> Int { admin().get("/savings").int_at("stored_bytes") }

test "a proposal is withdrawn once the statements that it would help are deleted" with scenarios {
  with_server(() => {
    proposal = propose_second_layout()
    candidate = admin().get(proposal).text_at("candidate")
    second_layout = List.filled_by(20, i => path("ann", "{20 + i}"))
    expect second_layout.has(candidate)
    for target in second_layout {
      if target != candidate { expect admin().delete(target).status() == 204 }
    }

    stored = stored_bytes()
    wait(5s)
    expect not admin().get("/proposals").contains(`"status":"proposed"`)
    expect admin().post("{proposal}/accept", "").status() == 409 and stored_bytes() == stored
  })
}

test "a proposal that's still worthwhile outlasts a deletion" with scenarios {
  with_server(() => {
    proposal = propose_second_layout()
    expect admin().delete(path("ann", "5")).status() == 204
    stored = stored_bytes()
    wait(5s)
    expect admin().get(proposal).text_at("status") == "proposed"
    expect admin().post("{proposal}/accept", "").status() == 200
    expect becomes_true(1m, () => admin().get(proposal).text_at("status") == "done")
    expect stored_bytes() < stored
  })
}

test "when a conversion ends, another layout among those that stayed is noticed" with scenarios {
  with_server(() => {
    heading = samples.noise(0, 1_000)
    for i, layout in [1, 2, 2, 2, 2, 3, 3, 3] {
      _ = upload(path("ann", "{i}"), concat([heading, samples.noise(layout, 500), "{i}"]))
    }

    first = await_proposal()
    expect admin().post("{first}/accept", "").status() == 200
    expect becomes_true(1m, () => admin().get("/proposals").int_at("items.size") == 2)
    expect admin().get(first).text_at("status") == "done"

    second = admin().get(await_proposal())
    expect second.text_at("status") == "proposed"
    expect second.text_at("family") == admin().get(first).text_at("family")
  })
}

test "whatever fails, an accepted conversion finishes and damages nothing" with scenarios {
  set_time_limit(5m)
  with_server(() => {
    upload_drifting(8)
    (ann, proposal) = (customer("ann"), await_proposal())
    stored_before = admin().get("/savings").int_at("stored_bytes")
    expect admin().post("{proposal}/pause", "").status() == 409
    expect admin().post("{proposal}/unknown", "").status() == 404

    replies = simulate(() => {
      sent = tasks.map_index(3, task => {
        if task < 2 { admin().post("{proposal}/accept", "") } else { ann.get(path("ann", "7")) }
      })

      wait(1s)
      sent
    })

    if replies[2].end is :status(200) { expect replies[2].bytes() == drifting(7) }
    if not replies[..2].any(reply => reply.end is :status(200)) {
      _ = admin().post("{proposal}/accept", "")
    }

    expect becomes_true(5m, () => admin().get(proposal).text_at("status") == "done")
    for i in 0..8 { expect ann.get(path("ann", "{i}")).bytes() == drifting(i) }

    (done, savings) = (admin().get(proposal), admin().get("/savings"))
    expect done.int_at("conversion.converted") == 6
      and done.int_at("conversion.percent_done") == 100
    expect done.int_at("conversion.saved_bytes") == stored_before - savings.int_at("stored_bytes")
    expect savings.int_at("stored_bytes") < stored_before and savings.int_at("families") == 2
  })
}

test "a revoked key stops working, and the statements stay" with scenarios {
  with_server(() => {
    ann = customer("ann")
    _ = upload(path("ann"), "private")
    expect admin().delete("/customers/ann/key").status() == 204
    expect ann.get(path("ann")).status() == 401
    expect customer("ann").get(path("ann")).body == "private"
  })
}

test "the log says who deleted which statement, and holds no secret" with scenarios {
  with_server(() => {
    since = scenarios.checkpoint()
    key = admin().post("/customers/ann/key", "").text_at("key")
    expect upload(path("ann"), "Closing balance 1234").status() == 201
    expect admin().delete(path("ann")).status() == 204

    lines = since.log_lines()
    words = ["DELETE", "root", "ann", "2027-01-31", "checking.txt"]
    expect lines.count(line => words.all(word => line.contains(word))) == 1
    for secret in [key, "token-0123456789", "Closing balance"] {
      expect not lines.any(line => line.contains(secret))
    }
  })
}

type NameSize = Int where 1 <= it <= 128
type Deletion = plain | if_wrong | under_one_key
data Round { uploads_correction: Bool, deletion: Deletion }

test "the log lists in full just the statements that were really deleted" (
  size: NameSize,
  rounds: List<Round>,
) with scenarios {
  with_server(() => {
    (owner, since) = ("c".repeat(size), scenarios.checkpoint())
    (holder, target) = (customer(owner), path(owner, "n".repeat(size)))
    var gone = List<Text>()
    for round in rounds {
      _ = upload(target, if round.uploads_correction { "right" } else { "wrong" })
      etag = holder.get(target).header("etag")
      deleter = match round.deletion {
        :plain => admin()
        :if_wrong => admin().with_header("if-match", wrong_tag)
        :under_one_key => admin().with_header("idempotency-key", "correct-ann-january")
      }

      _ = deleter.delete(target)
      if holder.get(target).status() == 404 { gone.push(etag) }
    }

    lines = since.log_lines().filter(line => line.contains("deleted"))
    expect lines.size == gone.size
    for i, etag in gone {
      expect lines[i].contains(target) and lines[i].contains(etag) and lines[i].contains("root")
    }
  })
}

// The next two tests find each route by themselves, starting from these requests.
fn set_up_customer(name: Str) -> Customer { set_up(name, customer(name)) }

fn set_up(name: Str, person: TestClient) -> Customer {
  sender = mailer().with_header("content-type", "text/plain")
  seed = name.bytes.sum(byte => Int(byte))

  _ = admin().put("/retention", `{"years": 7}`)
  _ = scenes.hold(name, "{name}-court", `{"from": "2027-01-01", "through": "2027-12-31"}`)
  _ = admin().get("/purges/{admin().get("/purges").text_at("items.0.id")}")
  expired = "/customers/{name}/statements/2010-01-31"
  corrected =
    json.object().put("customer", name).put("date", "2010-02-28").put("name", "{name}.txt")
  _ = upload("{expired}/{name}-misfiled.txt", name)
  _ = scenes.move("{expired}/{name}-misfiled.txt", name, corrected.finish())

  // Each customer has a family that drifts, and a statement in a family that they all share.
  for i in 0..6 {
    file = concat([samples.noise(seed, 400), samples.noise(seed + min(i, 1) + 1, 400), name])
    _ = sender.call_with_bytes("PUT", "{expired}/{name}-{i}.txt", file)
  }

  families = admin().get("/families")
  newest = families.text_at("items.{families.int_at("items.size") - 1}.id")
  _ = admin().post("/families/{newest}/review", "")
  _ = upload(path(name), concat([samples.statement(1, seed), name]))
  _ = person.get("/customers/{name}/statements")
  _ = person.get(path(name))

  wait(1s)
  proposal = "/proposals/{admin().get("/proposals").text_at("items.0.id")}"
  _ = admin().get(proposal)
  for command in ["accept", "pause", "cancel"] { _ = admin().post("{proposal}/{command}", "") }
  _ = admin().delete("{expired}/{name}-5.txt")

  Customer {
    people: [person],
    staff: [admin(), mailer()],
    staff_only: [
      "/savings",
      "/families/*",
      "/proposals/*",
      "PUT POST DELETE /customers/*",
      "/retention",
      "/holds",
      "/purges/*",
    ],
    refused: [
      (mailer(), "GET POST DELETE /* except /healthz"),
      (mailer(), "PUT /retention /customers/:customer/holds/*"),
    ],
  }
}

// A purge belongs to no customer, so the first is ordered before they're set up.
fn with_a_purge(scene: fn()) {
  with_server(() => {
    scenes.set_years(7)

    // A statement to look at, and a slow disk, keep it running until it's canceled.
    _ = upload(path("nobody"), "x")
    scenarios.set_disk_fault(:slow(200ms))
    id = admin().post("/purges", `{"through": "2009-12-31"}`).text_at("id")
    expect admin().post("/purges/{id}/cancel", "").status() == 200
    scenarios.set_disk_fault(:ok)
    scene()
  })
}

// Given all of the routes at once, access_test doesn't run, and says that every route treats a
// customer as a guest. So these two tests share them.
test "each route keeps customers apart" with scenarios {
  set_time_limit(5m)
  access_test.run(with_a_purge, set_up_customer, [:untested("/purges/*")])
}

test "the routes for purges keep customers apart too" with scenarios {
  set_time_limit(5m)
  access_test.run(with_a_purge, set_up_customer, [:untested("/customers/:customer/key")])
}

// The search replays its set-up's requests, and a second request for a key would end the first. So
// the keys are issued beforehand, and handed over in files.
fn with_keys(scene: fn()) {
  with_a_purge(() => {
    for name in access_test.names {
      write_file("{name}.key", admin().post("/customers/{name}/key", "").text_at("key"))
    }

    scene()
  })
}

fn set_up_with_key(name: Str) -> Customer {
  _ = upload("/customers/{name}/statements/2009-01-31/{name}.txt", name)
  _ = scenes.hold(name, "tax")
  _ = admin().post("/purges", `{"through": "2009-12-31", "dry_run": false}`)
  _ = scenes.release_hold(name, "tax")
  set_up(name, scenes.bearer(name, read_file("{name}.key") else panic("no key was issued")))
}

test "no sequence of requests breaks a rule" (seed: request_search.Seed) with scenarios {
  set_time_limit(5m)
  request_search.run(with_keys, seed, set_up_with_key)
}
