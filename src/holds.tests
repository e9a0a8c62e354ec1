import server/scenarios { power_loss, start }
import ./main
import ./scenes { admin, customer, hold, mailer, release_hold }

with scenarios

fn with_server(scene: fn()) { scenarios.run(main.main, settings: scenes.settings, scene) }

const court = `{"from": "2010-02-28", "through": "2010-03-31"}`

test "a hold can be repeated and released, but its dates can't be changed" {
  with_server(() => {
    since = scenarios.checkpoint()
    expect [court, court, `{}`].map(dates => hold("ann", "court", dates)) == [201, 200, 409]
    expect [release_hold("ann", "court"), release_hold("ann", "court")] == [204, 404]
    expect hold("ann", "court") == 201

    expect since.log_lines().filter(line => line.contains("hold /customers/ann/")) == [
      "placed hold /customers/ann/holds/court from 2010-02-28 through 2010-03-31 caller admin:root",
      "released hold /customers/ann/holds/court from 2010-02-28 through 2010-03-31 caller admin:root",
      "placed hold /customers/ann/holds/court from any through any caller admin:root",
    ]
  })
}

test "a hold needs an administrator, a good name and dates that are in order" {
  with_server(() => {
    for dates in [
      `{"from": "2010-03-01", "through": "2010-02-28"}`,
      `{"from": "2010-02-30"}`,
      `{"from": ""}`,
      `{"until": "2010-02-28"}`,
      "[]",
      "null",
      "",
    ] {
      expect hold("ann", "court", dates) == 400
    }

    expect hold("ann", "a%20b") == 404 and hold("ann", "n".repeat(129)) == 404
    expect hold("ann", "day", `{"from": "2010-02-28", "through": "2010-02-28"}`) == 201
    for other in [mailer(), customer("ann")] {
      expect other.get("/holds").status() == 403
      for target in ["/customers/ann/holds/day", "/customers/ann/holds/new"] {
        expect other.put(target, `{}`).status() == 403 and other.delete(target).status() == 403
      }
    }

    expect admin().get("/holds").int_at("items.size") == 1
  })
}

test "holds are listed in pages, and outlast a power loss" {
  with_server(() => {
    expect hold("bo", "all", `{"from": null}`) == 201 and hold("ann", "court", court) == 201
    power_loss()
    start([])

    first = admin().get("/holds?limit=1")
    expect first.json_at("items")
      == `[{"customer":"ann","name":"court","from":"2010-02-28","through":"2010-03-31"}]`
    expect admin().get("/holds?limit=1&cursor={first.text_at("next")}").body
      == `{"items":[{"customer":"bo","name":"all","from":null,"through":null}],"next":null}`
  })
}
