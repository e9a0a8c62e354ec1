// Customers' statements share bases, so these tests look for any sign of one customer's in the
// replies to another.
import server/scenarios { TestClient, anonymous, becomes_true }
import server/two_worlds
import ./main
import ./samples
import ./scenes { admin, customer, path, upload }

with scenarios

fn with_server(scene: fn()) { scenarios.run(main.main, settings: scenes.settings, scene) }

// This finds each route by itself. It tries each word of the scene in each input, so the scene has
// few.
test "Bo can't tell that Ann has a statement, though it's the base of his" {
  set_time_limit(10m)
  two_worlds.run(with_server, worlds => {
    (ann, bo, file) = (customer("ann"), customer("bo"), "0123456789".repeat(10))
    _ = worlds.secretly(owner: ann, outsiders: [bo, anonymous()], () => upload(path("ann"), file))
    _ = upload(path("bo"), file)
    expect admin().get("/savings").int_at("families") == 1
    for owner in ["ann", "bo"] { _ = bo.with_header("range", "bytes=9-").get(path(owner)) }
  })
}

fn month(owner: Str, number: Int) -> Text { "/customers/{owner}/statements/2027-0{number}-01/a" }

fn upload_months(owner: Str, layout: Int) {
  for i in 1..=4 {
    expect upload(month(owner, i), concat([samples.statement(layout, i), owner])).status() == 201
  }
}

// Returns all that Bo is sent when he asks for his own statements, and for those of his neighbors
// in the table.
fn seen_by(bo: TestClient) -> List<Text> {
  var replies = List<scenarios.Reply>()
  for owner in ["b", "bo", "bob"] {
    for query in ["", "limit=1", "limit=4", "from=2027-04-01", "through=2027-01-01"] {
      replies.push(bo.get("/customers/{owner}/statements?{query}"))
    }

    for (name, value) in [
      ("accept", "*/*"),
      ("range", "bytes=30-1599"),
      ("range", "bytes=99999-"),
      ("if-none-match", "*"),
      ("if-match", `"other"`),
    ] {
      for i in 1..=5 {
        replies.push(bo.with_header(name, value).get(month(owner, i)))
      }
    }
  }

  replies.map(reply => {
    headers = reply.header_text.lines().filter(line => not line.starts_with("date:"))
    "{reply.status()} {headers} {reply.body}"
  })
}

test "Bo's replies stay the same as others' statements come and go, and his own are moved" {
  with_server(() => {
    bo = customer("bo")
    _ = upload(month("b", 5), samples.statement(1, 0))
    upload_months("bo", 2)
    at_first = seen_by(bo)

    for owner in ["b", "bob"] { upload_months(owner, 2) }
    expect seen_by(bo) == at_first

    expect becomes_true(1m, () => admin().get("/proposals").int_at("items.size") > 0)
    proposal = "/proposals/{admin().get("/proposals").text_at("items.0.id")}"
    _ = admin().post("{proposal}/accept", "")
    expect becomes_true(1m, () => admin().get(proposal).text_at("status") == "done")
    expect seen_by(bo) == at_first

    // One of his own ends up as the base.
    expect admin().delete(month("b", 5)).status() == 204
    for owner in ["b", "bob"] {
      for i in 1..=4 { expect admin().delete(month(owner, i)).status() == 204 }
    }

    expect becomes_true(1m, () => admin().get("/savings").int_at("families") == 1)
    expect admin().get("/families").text_at("items.0.representative").starts_with("/customers/bo/")
    expect seen_by(bo) == at_first
  })
}

test "neither Bo nor a mailer sees any sign of a hold" {
  with_server(() => {
    bo = customer("bo")
    upload_months("bo", 1)
    (at_first, repeated) = (seen_by(bo), upload(month("bo", 1), "other"))
    expect scenes.hold("bo", "court") == 201
    expect seen_by(bo) == at_first and upload(month("bo", 1), "other").body == repeated.body
  })
}

test "another customer's cursor gives the first page of one's own list" {
  with_server(() => {
    for owner in ["b", "bo", "bob"] { upload_months(owner, 1) }
    (bo, from, through) = (customer("bo"), "&from=2027-02-01", "&through=2027-03-01")
    for other in ["b", "bob"] {
      for (dates, count) in [("", 4), (from, 3), (through, 3), ("{from}{through}", 2)] {
        theirs = "/customers/{other}/statements?limit=1{dates}"
        cursor = customer(other).get(theirs).text_at("next")
        own = "/customers/bo/statements?limit=9{dates}"
        expect bo.get(own).int_at("items.size") == count
        expect bo.get("{own}&cursor={cursor}").body == bo.get(own).body
        expect bo.get("{theirs}&cursor={cursor}").status() == 404
      }
    }
  })
}
