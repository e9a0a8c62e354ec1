import server/scenarios { becomes_true }
import ./main
import ./scenes { admin, customer, dated, etag_of, mailer, set_years, upload }

with scenarios

fn with_server(scene: fn()) { scenarios.run(main.main, settings: scenes.settings, scene) }

const through_2010 = `{"through": "2010-12-31"}`

test "a dry run that's asked for in the query is refused, and changes nothing" {
  with_server(() => {
    set_years(7)
    (ann, target) = (customer("ann"), dated("ann", "2010-01-31"))
    expect upload(target, "hello").status() == 201
    (list, since) = (ann.get("/customers/ann/statements").body, scenarios.checkpoint())

    naming = admin().with_header("if-match", etag_of("hello"))
    expect admin().post("/purges?dry_run=true", through_2010).status() == 400
    expect admin().delete("{target}?dry_run=true").status() == 400
    expect naming.delete("{target}?correction=true&dry_run=true").status() == 400
    expect naming.post("{target}/move?dry_run=true", `{"customer": "bo"}`).status() == 400
    expect upload("{dated("ann", "2010-02-28")}?x", "hello").status() == 400
    expect admin().put("/customers/ann/holds/court?from=2011-01-01", `{}`).status() == 400

    for empty in ["/purges", "/holds"] { expect admin().get(empty).int_at("items.size") == 0 }
    expect ann.get("/customers/ann/statements").body == list
    for word in ["deleted", "moved", "placed"] { expect not since.was_logged(word) }
    expect mailer().post("/purges?dry_run=true", through_2010).status() == 403
    expect ann.get("{target}?x=1").status() == 200

    id = admin().post("/purges", `{"through": "2010-12-31", "dry_run": true}`).text_at("id")
    expect becomes_true(1m, () => admin().get("/purges/{id}").text_at("status") == "done")
    expect admin().get("/purges/{id}").int_at("deleted") == 1 and ann.get(target).body == "hello"
    expect naming.delete("{target}?correction=true").status() == 204
  })
}
