import server/scenarios { becomes_true, kill, start, wait }
import ./main
import ./samples
import ./scenes { admin, path, upload }

fn savings(field: Str) -> Int { admin().get("/savings").int_at(field) }

// Reviews every family, and accepts proposals until none is left.
fn settle() {
  families = admin().get("/families")
  for i in 0..families.int_at("items.size") {
    _ = admin().post("/families/{families.text_at("items.{i}.id")}/review", "")
  }

  expect becomes_true(5m, () => {
    wait(5s)
    proposals = admin().get("/proposals")
    open = List
      .filled_by(proposals.int_at("items.size"), i => "items.{i}")
      .filter(item => proposals.text_at("{item}.status") is "proposed" | "converting")

    for item in open {
      _ = admin().post("/proposals/{proposals.text_at("{item}.id")}/accept", "")
    }

    open.is_empty()
  })
}

// slow/shared_fonts.stet does the same with files that are twenty times as large.
test "14 layouts that share their fonts get a base each, and keep to it" with scenarios {
  set_time_limit(5m)
  fonts = samples.noise(0, 10_000)
  layouts = List.filled_by(14, i => concat([fonts, samples.noise(i + 1, 100), "Customer {i}-"]))
  scenarios.run(main.main, settings: scenes.settings, () => {
    for i, layout in layouts {
      for person in 0..200 {
        _ = upload(path("c{i}-{person}"), concat([layout, "{person}"]))
      }

      settle()
      expect savings("families") == i + 1
    }

    kill()
    start([])
    for i, layout in layouts {
      stored = savings("stored_bytes")
      expect upload(path("c{i}-200"), concat([layout, "200"])).status() == 201
      expect savings("stored_bytes") - stored < 100 and savings("families") == 14
    }
  })
}
