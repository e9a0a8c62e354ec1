import tasks
import server/scenarios { becomes_true, power_loss, start }
import ./main
import ./samples
import ./scenes {
  admin, correct, customer, dated, hold, is_conflict, mailer, path, release_hold, set_years, upload,
}

with scenarios

fn with_server(scene: fn()) { scenarios.run(main.main, settings: scenes.settings, scene) }

const court = `{"from": "2010-02-28", "through": "2010-03-31"}`

test "a hold can be repeated and released, but its dates can't be changed" {
  with_server(() => {
    since = scenarios.checkpoint()
    expect [court, court, `{}`].map(dates => hold("ann", "court", dates)) == [201, 200, 409]
    expect [release_hold("ann", "court"), release_hold("ann", "court")] == [204, 404]
    expect hold("ann", "court") == 201

    expect since.log_lines().filter(line => line.contains("hold /customers/ann/")) == [
      "placed hold /customers/ann/holds/court from 2010-02-28 through 2010-03-31 caller admin:root",
      "released hold /customers/ann/holds/court from 2010-02-28 through 2010-03-31 caller admin:root",
      "placed hold /customers/ann/holds/court from any through any caller admin:root",
    ]
  })
}

test "a hold needs an administrator, a good name and dates that are in order" {
  with_server(() => {
    for dates in [
      `{"from": "2010-03-01", "through": "2010-02-28"}`,
      `{"from": "2010-02-30"}`,
      `{"from": ""}`,
      `{"until": "2010-02-28"}`,
      "[]",
      "null",
      "",
    ] {
      expect hold("ann", "court", dates) == 400
    }

    expect hold("ann", "a%20b") == 404 and hold("ann", "n".repeat(129)) == 404
    expect hold("ann", "day", `{"from": "2010-02-28", "through": "2010-02-28"}`) == 201
    for other in [mailer(), customer("ann")] {
      expect other.get("/holds").status() == 403
      for target in ["/customers/ann/holds/day", "/customers/ann/holds/new"] {
        expect other.put(target, `{}`).status() == 403 and other.delete(target).status() == 403
      }
    }

    expect admin().get("/holds").int_at("items.size") == 1
  })
}

test "holds are listed in pages, and outlast a power loss" {
  with_server(() => {
    expect hold("bo", "all", `{"from": null}`) == 201 and hold("ann", "court", court) == 201
    power_loss()
    start([])

    first = admin().get("/holds?limit=1")
    expect first.json_at("items")
      == `[{"customer":"ann","name":"court","from":"2010-02-28","through":"2010-03-31"}]`
    expect admin().get("/holds?limit=1&cursor={first.text_at("next")}").body
      == `{"items":[{"customer":"bo","name":"all","from":null,"through":null}],"next":null}`
  })
}

test "a statement is held while any of its customer's holds covers it" {
  with_server(() => {
    expect hold("ann", "court", court) == 201
    (february, march) = (dated("ann", "2010-02-28"), dated("ann", "2010-03-31"))
    free = [
      dated("ann", "2010-01-31"),
      dated("ann", "2010-04-01"),
      dated("anna", "2010-02-28"),
      dated("an", "2010-02-28"),
    ]
    for target in [february, march] { expect upload(target, "x").status() == 201 }
    for target in free {
      expect upload(target, "x").status() == 201 and admin().delete(target).status() == 204
    }

    for target in [february, march] {
      expect is_conflict(admin().delete(target), "held")
        and is_conflict(correct(target, "x"), "held")
    }

    expect hold("ann", "tax", `{"from": "2010-03-01"}`) == 201
    expect release_hold("ann", "court") == 204
    expect admin().delete(february).status() == 204
    expect is_conflict(admin().delete(march), "held") and customer("ann").get(march).body == "x"
  })
}

test "a deletion's refusals come in the order 404, 412, held, retained" {
  with_server(() => {
    set_years(7)
    expect hold("ann", "all") == 201
    expect correct(path("ann"), "other").status() == 404
    _ = upload(path("ann"), "x")
    expect correct(path("ann"), "other").status() == 412
    expect is_conflict(admin().delete(path("ann")), "held")
    expect release_hold("ann", "all") == 204
    expect is_conflict(admin().delete(path("ann")), "retained")
  })
}

test "a held statement can be converted, and its base can be deleted" {
  with_server(() => {
    expect hold("ann", "all") == 201
    _ = upload(path("bo"), samples.statement(1, 0))
    for i in 1..8 {
      _ = upload(path("ann", "{i}"), samples.statement(min(i, 2), i))
    }

    family = "/families/{admin().get("/families").text_at("items.0.id")}"

    expect becomes_true(1m, () => admin().get("/proposals").int_at("items.size") > 0)
    proposal = "/proposals/{admin().get("/proposals").text_at("items.0.id")}"
    expect admin().post("{proposal}/accept", "").status() == 200
    expect becomes_true(1m, () => admin().get(proposal).text_at("status") == "done")
    expect admin().get(proposal).int_at("conversion.converted") == 6

    expect admin().delete(path("bo")).status() == 204
    expect becomes_true(1m, () => admin().get(family).status() == 404)
    ann = customer("ann")
    for i in 1..8 {
      expect ann.get(path("ann", "{i}")).bytes() == samples.statement(min(i, 2), i)
    }
  })
}

test "a deletion that races with a hold never removes what the hold found" {
  with_server(() => {
    ann = customer("ann")
    _ = upload(path("ann"), "x")
    statuses = simulate(only: [], () => tasks.map_index(2, task => {
      if task == 0 { return admin().delete(path("ann")).status() }
      expect hold("ann", "all") == 201
      ann.get(path("ann")).status()
    }))

    expect statuses is [204, 404] | [409, 200]
  })
}
