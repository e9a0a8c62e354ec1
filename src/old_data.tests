// These tests start the server on a data folder that an earlier build saved. The compiler checks
// the saved types, but not what they mean: a page's size, a step's offsets or a fingerprint's hash.
import server/scenarios { becomes_true }
import /test/support/old_files
import ./main
import ./scenes { admin, bearer, path, upload }

const old_data = embed "../test/support/old_data/"
const old_key = "fa3b673c7abd3d7447005e6a3a153d36"

fn with_old_data(scene: fn()) {
  paths = old_data.map(((name, _)) => "data/{name}")
  files = List.filled_by(paths.size, i => (paths[i][..], old_data[i].1))
  scenarios.run(main.main, settings: scenes.settings, files: files, scene)
}

fn expect_intact(numbers: [Int]) {
  ann = bearer("ann", old_key)
  for i in numbers {
    expect ann.get(path("ann", "{i}")).bytes() == old_files.file(i)
  }
}

fn saved_numbers() -> List<Int> { List.filled_by(old_files.count, i => i) }

test "an earlier build's statements come back, whole and by range" with scenarios {
  with_old_data(() => {
    expect_intact(saved_numbers())

    // A range isn't checked against the upload's hash.
    for i in 0..2 {
      for (from, upto) in [(2_000, 3_000), (20_000, 20_100), (32_000, 39_000)] {
        ann = bearer("ann", old_key).with_header("range", "bytes={from}-{upto - 1}")
        expect ann.get(path("ann", "{i}")).bytes() == old_files.file(i)[from..upto]
      }
    }
  })
}

test "a new upload finds an earlier build's family" with scenarios {
  with_old_data(() => {
    expect upload(path("ann", "new"), concat([old_files.file(0), "!"])).status() == 201
    expect admin().get("/families").int_at("items.0.statements") == 3
  })
}

// That build saved the time of the next step, which is yet to come if the clock has gone back.
test "an earlier build's paused conversion goes on from where it stopped" with scenarios {
  years_back = each(0, 20)
  with_old_data(() => {
    scenarios.move_clock(-24h * 365 * years_back)
    proposal = "/proposals/{admin().get("/proposals").text_at("items.0.id")}"
    paused = admin().get(proposal)
    expect paused.text_at("status") == "paused" and paused.int_at("conversion.converted") == 64

    expect admin().post("{proposal}/accept", "").status() == 200
    expect becomes_true(1m, () => admin().get(proposal).text_at("status") == "done")
    expect admin().get(proposal).int_at("conversion.converted") == 76
    expect_intact(saved_numbers())
  })
}

test "an earlier build's base can be deleted, and is freed" with scenarios {
  with_old_data(() => {
    stored = admin().get("/savings").int_at("stored_bytes")
    family = admin().get("/families").text_at("items.0.id")
    expect admin().delete(path("ann", "0")).status() == 204
    expect admin().get("/families/{family}").status() == 404
    expect admin().get("/savings").int_at("stored_bytes") < stored
    expect_intact([1])
  })
}

test "an earlier build's base and its member can be moved" with scenarios {
  with_old_data(() => {
    savings = admin().get("/savings").body
    for i in 0..2 {
      expect scenes.move(path("ann", "{i}"), old_files.file(i), `{"customer": "bo"}`).status()
        == 200
    }

    bo = scenes.customer("bo")
    for i in 0..2 {
      expect bo.get(path("bo", "{i}")).bytes() == old_files.file(i)
    }

    expect admin().get("/savings").body == savings
  })
}

test "an earlier build's archive has no period and no holds, and can be purged" with scenarios {
  with_old_data(() => {
    expect admin().get("/retention").body == `{"years":null}`
    expect admin().get("/holds").int_at("items.size") == 0

    scenes.set_years(1)
    scenarios.move_clock(24h * 365)
    id = admin().post("/purges", `{"through": "2027-01-31"}`).text_at("id")
    expect becomes_true(1m, () => admin().get("/purges/{id}").text_at("status") == "done")
    expect admin().get("/purges/{id}").int_at("deleted") == old_files.count
    expect admin().get("/savings").int_at("stored_bytes") == 0
    expect admin().get("/proposals").text_at("items.0.status") == "canceled"
  })
}
