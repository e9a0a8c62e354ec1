import server/scenarios { becomes_true }
import ./main
import ./samples
import ./scenes { admin, customer, dated, etag_of, mailer, set_years, upload }

with scenarios

fn with_server(scene: fn()) { scenarios.run(main.main, settings: scenes.settings, scene) }

const through_2010 = `{"through": "2010-12-31"}`

test "a dry run that's asked for in the query is refused, and changes nothing" {
  with_server(() => {
    set_years(7)
    (ann, target) = (customer("ann"), dated("ann", "2010-01-31"))
    expect upload(target, "hello").status() == 201
    (list, since) = (ann.get("/customers/ann/statements").body, scenarios.checkpoint())

    naming = admin().with_header("if-match", etag_of("hello"))
    expect admin().post("/purges?dry_run=true", through_2010).status() == 400
    expect admin().delete("{target}?dry_run=true").status() == 400
    expect naming.delete("{target}?correction=true&dry_run=true").status() == 400
    expect naming.post("{target}/move?dry_run=true", `{"customer": "bo"}`).status() == 400
    expect upload("{dated("ann", "2010-02-28")}?x", "hello").status() == 400
    expect admin().put("/customers/ann/holds/court?from=2011-01-01", `{}`).status() == 400

    for empty in ["/purges", "/holds"] { expect admin().get(empty).int_at("items.size") == 0 }
    expect ann.get("/customers/ann/statements").body == list
    for word in ["deleted", "moved", "placed"] { expect not since.was_logged(word) }
    expect mailer().post("/purges?dry_run=true", through_2010).status() == 403
    expect ann.get("{target}?x=1").status() == 200

    id = admin().post("/purges", `{"through": "2010-12-31", "dry_run": true}`).text_at("id")
    expect becomes_true(1m, () => admin().get("/purges/{id}").text_at("status") == "done")
    expect admin().get("/purges/{id}").int_at("deleted") == 1 and ann.get(target).body == "hello"
    expect naming.delete("{target}?correction=true").status() == 204
  })
}

// Each of these is carried out if it has no query.
table Write    | method: Str | body: Str {
  upload_file  | "PUT"       | "new"
  delete_file  | "DELETE"    | ""
  move_file    | "POST"      | `{"name": "moved.txt"}`
  issue_key    | "POST"      | ""
  revoke_key   | "DELETE"    | ""
  review       | "POST"      | ""
  accept       | "POST"      | ""
  set_period   | "PUT"       | `{"years": 8}`
  place_hold   | "PUT"       | `{}`
  release_hold | "DELETE"    | ""
  order_purge  | "POST"      | `{"through": "2010-12-31"}`
}

fn Write.path(self) -> Text {
  match self {
    :upload_file => dated("ann", "2010-02-28")
    :delete_file => dated("ann", "2010-01-31")
    :move_file => "{dated("ann", "2010-01-31")}/move"
    :issue_key | :revoke_key => "/customers/ann/key"
    :review => "/families/{admin().get("/families").text_at("items.0.id")}/review"
    :accept => "/proposals/{admin().get("/proposals").text_at("items.0.id")}/accept"
    :set_period => "/retention"
    :place_hold => "/customers/ann/holds/court"
    :release_hold => "/customers/bo/holds/court"
    :order_purge => "/purges"
  }
}

// What a client may put between a query's ampersands.
table Part     | written: Str {
  nothing      | ""
  correction   | "correction=true"
  escaped      | "%63orrection=true"
  dry_run      | "dry_run=true"
  bare         | "x"
  nameless     | "=true"
  capital      | "Correction=true"
  bracketed    | "correction%5B%5D=true"
  from_a_list  | "limit=1"
  after_a_mark | "?correction=true"
  semicolon    | "correction=true;dry_run=true"
}

type Parts = List<Part> where it.size <= 3

// Returns all that an administrator and Ann can see.
fn everything(ann: scenarios.TestClient) -> List<Text> {
  reports = ["/savings", "/families", "/proposals", "/retention", "/holds", "/purges"]
  reports.map(report => admin().get(report).body) + [ann.get("/customers/ann/statements").body]
}

test "a write is carried out just if its route takes all of its query" (
  write: Write,
  parts: Parts,
) {
  set_time_limit(5m)
  with_server(() => {
    set_years(7)
    expect upload(dated("ann", "2010-01-31"), "hello").status() == 201
    for i in 0..8 {
      _ = upload(dated("bo", "201{i}-01-31"), samples.statement(min(i, 1), i))
    }

    expect scenes.hold("bo", "court") == 201
    scenarios.wait(1s)
    (ann, target) = (customer("ann"), "{write.path()}?{parts.map(it => it.written).join("&")}")
    (before, sender) = (everything(ann), admin().with_header("if-match", etag_of("hello")))
    status = sender.call(write.method, target, write.body).status()

    sent = parts.filter(part => part is not :nothing)
    if sent.is_empty() or (write is :delete_file and sent is [:correction | :escaped]) {
      expect 200 <= status < 300
    } else {
      expect status == 400 and everything(ann) == before
    }
  })
}

test "a query is refused after the checks on the caller, and before any other" {
  with_server(() => {
    (ann, target) = (customer("ann"), dated("ann", "2010-01-31"))
    expect scenarios.anonymous().delete("{target}?x").status() == 401
    for other in [ann, mailer()] { expect other.delete("{target}?x").status() == 403 }
    expect ann.call_with_bytes("PUT", "{target}?x", "forged").status() == 403

    // Without their queries, these get 404, 412, 415 or 409.
    expect admin().delete("{target}?x").status() == 400
    expect admin().post("/purges/unknown/cancel?x", "").status() == 400
    expect upload(target, "hello").status() == 201
    expect admin().with_header("if-match", etag_of("other")).delete("{target}?x").status() == 400
    expect admin().post("{target}/move?x", `{"customer": "bo"}`).status() == 400
    zipping = mailer().with_header("content-encoding", "gzip")
    expect zipping.call_with_bytes("PUT", "{target}?x", "hello").status() == 400
    expect upload("{target}?x", "other").status() == 400
    expect admin().post("/purges?x", through_2010).status() == 400
  })
}
