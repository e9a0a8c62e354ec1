// These tests stop the server partway through background work that takes several steps.
import server/scenarios { becomes_true, set_disk_fault, wait }
import ./main
import ./samples
import ./scenes { Stop, admin, customer, move, path, restart, upload }

with scenarios

// More than a step's worth keep the old layout, and come first. So a conversion that lost its place
// would meet them again.
const in_old_layout = 70
const count = 200

fn file(number: Int) -> List<u8> {
  layout = if number < in_old_layout { 1 } else { 2 }
  concat(["Number {number}", samples.noise(0, 200), samples.noise(layout, 100)])
}

// Passes the scene the paths of a family of `count` statements, and of its proposal.
fn with_drifted_family(scene: fn(Str, Str)) {
  scenarios.run(main.main, settings: scenes.settings, () => {
    for i in 0..count { expect upload(path("ann", "{i}"), file(i)).status() == 201 }
    wait(1s)
    newest = admin().get("/proposals")
    scene(
      "/families/{newest.text_at("items.0.family")}",
      "/proposals/{newest.text_at("items.0.id")}",
    )
  })
}

fn expect_intact(first: Int) {
  ann = customer("ann")
  for i in first..count { expect ann.get(path("ann", "{i}")).bytes() == file(i) }
  expect admin().get("/savings").int_at("statements") == count - first
}

// Steps take no time, unless they have to wait for the disk.
fn slow_down() { set_disk_fault(:slow(200ms)) }

fn percent_done(proposal: Str) -> Int { admin().get(proposal).int_at("conversion.percent_done") }

// Each statement in the new layout has to have moved once, and been counted once.
fn expect_converted(family: Str, proposal: Str, stored_before: Int) {
  expect becomes_true(5m, () => admin().get(proposal).text_at("status") == "done")
  (done, stored) = (admin().get(proposal), admin().get("/savings").int_at("stored_bytes"))
  expect done.int_at("conversion.converted") == count - in_old_layout
  expect done.int_at("conversion.saved_bytes") == stored_before - stored
  expect admin().get(family).int_at("statements") == in_old_layout
  expect_intact(0)
}

test "a conversion goes on from where the server stopped" {
  stop = each(Stop.all)
  with_drifted_family((family, proposal) => {
    stored_before = admin().get("/savings").int_at("stored_bytes")
    slow_down()
    expect admin().post("{proposal}/accept", "").status() == 200
    expect becomes_true(1m, () => percent_done(proposal) > 50)

    reached = percent_done(proposal)
    restart(stop)
    expect reached <= percent_done(proposal)
      and admin().get(proposal).text_at("status") == "converting"
    expect_converted(family, proposal, stored_before)
  })
}

test "a paused conversion stays paused after a restart, and resumes from its place" {
  stop = each(Stop.all)
  with_drifted_family((family, proposal) => {
    stored_before = admin().get("/savings").int_at("stored_bytes")
    slow_down()
    expect admin().post("{proposal}/accept", "").status() == 200
    expect becomes_true(1m, () => percent_done(proposal) > 25)
    paused = admin().post("{proposal}/pause", "")
    expect paused.text_at("status") == "paused" and 25 < percent_done(proposal) < 100

    restart(stop)
    wait(1h)
    expect admin().get(proposal).body == paused.body

    resumed = admin().post("{proposal}/accept", "")
    expect resumed.json_at("conversion") == paused.json_at("conversion")
    expect_converted(family, proposal, stored_before)
  })
}

test "a proposal follows its candidate's move, and converts a member that moved while it paused" {
  with_drifted_family((family, proposal) => {
    (waiting, stored_before) =
      (admin().get(proposal), admin().get("/savings").int_at("stored_bytes"))
    name = waiting.text_at("candidate").trim_prefix(path("ann", ""))
    candidate = name.to_int() else panic("each statement is named by its number")
    expect move(path("ann", name), file(candidate), `{"customer": "bo"}`).status() == 200
    wait(1m)
    expect admin().get(proposal).text_at("status") == "proposed"
    expect admin().get(proposal).body == waiting.body.replace(path("ann", name), path("bo", name))

    slow_down()
    expect admin().post("{proposal}/accept", "").status() == 200
    expect admin().post("{proposal}/pause", "").text_at("status") == "paused"
    last = count - 2
    expect last != candidate and percent_done(proposal) < 90
    expect move(path("ann", "{last}"), file(last), `{"customer": "bo"}`).status() == 200
    expect admin().post("{proposal}/accept", "").status() == 200
    expect becomes_true(5m, () => admin().get(proposal).text_at("status") == "done")

    for i in [candidate, last] {
      expect customer("bo").get(path("bo", "{i}")).bytes() == file(i)
      expect move(path("bo", "{i}"), file(i), `{"customer": "ann"}`).status() == 200
    }

    expect_converted(family, proposal, stored_before)
  })
}

test "a deleted base's members go on moving after a restart" {
  stop = each(Stop.all)
  with_drifted_family((family, _) => {
    slow_down()
    expect admin().delete(path("ann", "0")).status() == 204
    expect becomes_true(1m, () => admin().get(family).int_at("statements") < 150)

    left = admin().get(family).int_at("statements")
    restart(stop)
    expect 0 < admin().get(family).int_at("statements") <= left
    expect becomes_true(5m, () => admin().get(family).status() == 404)
    expect_intact(1)
  })
}

test "whatever fails in any of its steps, a long conversion finishes" {
  set_time_limit(10m)
  with_drifted_family((family, proposal) => {
    stored_before = admin().get("/savings").int_at("stored_bytes")
    accepted = simulate(() => {
      reply = admin().post("{proposal}/accept", "")
      wait(1s)
      reply
    })

    if accepted.end is not :status(200) { _ = admin().post("{proposal}/accept", "") }
    expect_converted(family, proposal, stored_before)
  })
}
