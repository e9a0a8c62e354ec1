import server/scenarios { power_loss, start }
import ./main
import ./scenes { admin, correct, customer, dated, is_conflict, mailer, set_years, upload }

fn with_server(scene: fn()) { scenarios.run(main.main, settings: scenes.settings, scene) }

test "there's no period until an administrator sets one, and then it lasts" with scenarios {
  with_server(() => {
    for years in ["0", "101", `"seven"`, `"7"`, "7.5", "null", `7, "months": 1`] {
      expect admin().put("/retention", "\{\"years\": {years}}").status() == 400
    }

    for body in ["", `{}`, "7", "[7]"] { expect admin().put("/retention", body).status() == 400 }
    for other in [mailer(), customer("ann")] {
      expect other.get("/retention").status() == 403
      expect other.put("/retention", `{"years": 7}`).status() == 403
    }

    expect admin().get("/retention").body == `{"years":null}`
    for years in [100, 1, 7] { set_years(years) }
    power_loss()
    start([])
    expect admin().get("/retention").body == `{"years":7}`
  })
}

test "the log says who changed the period, and from what" with scenarios {
  with_server(() => {
    since = scenarios.checkpoint()
    for years in [7, 10] { set_years(years) }
    expect since.was_logged("set retention years 7 was none caller admin:root")
    expect since.was_logged("set retention years 10 was 7 caller admin:root")
  })
}

fn standing_at(years: Years?, date: Str, now: Str) -> Standing {
  standing(
    years,
    Date.parse(date) else panic("it's a date"),
    time.parse(now) else panic("it's a time"),
  )
}

test "a statement is retained through its date plus the period, in UTC" {
  for (years, date, last_day, next_day) in [
    (7, "2020-01-08", "2027-01-08", "2027-01-09"),
    (7, "2020-01-09", "2027-01-09", "2027-01-10"),
    (7, "2020-02-29", "2027-02-28", "2027-03-01"),
    (4, "2020-02-29", "2024-02-29", "2024-03-01"),
    (1, "2023-02-28", "2024-02-28", "2024-02-29"),
    (100, "2000-02-29", "2100-02-28", "2100-03-01"),
    (1, "2025-12-31", "2026-12-31", "2027-01-01"),
  ] {
    expect standing_at(years, date, "{last_day}T23:59:59.999Z") is :retained
    expect standing_at(years, date, "{next_day}T00:00:00Z") is :expired
    expect standing_at(none, date, "{next_day}T00:00:00Z") is :no_period
  }

  expect standing_at(7, "9999-12-31", "2027-01-09T00:00:00Z") is :retained
  expect standing_at(100, "0000-01-01", "2027-01-09T00:00:00Z") is :expired
}

test "a statement can be deleted if there's no period, or once it has expired" with scenarios {
  with_server(() => {
    for date in ["2099-01-31", "2020-02-29", "2020-03-01"] { _ = upload(dated("ann", date), "x") }
    expect admin().delete(dated("ann", "2099-01-31")).status() == 204

    set_years(7)  // A scene begins on 2027-03-01.
    expect admin().delete(dated("ann", "2020-02-29")).status() == 204
    expect is_conflict(admin().delete(dated("ann", "2020-03-01")), "retained")
    scenarios.move_clock(24h)
    expect admin().delete(dated("ann", "2020-03-01")).status() == 204
  })
}

const wrong_tag = `"8810ad581e59f2bc3928b261707a71308f7e139eb04820366dc4d5c18d980225"`

test "a retained statement goes only as a correction that names its ETag" with scenarios {
  with_server(() => {
    (target, since) = (dated("ann", "2099-01-31"), scenarios.checkpoint())
    set_years(7)
    expect correct(target, "wrong").status() == 404
    expect upload(target, "wrong").status() == 201

    (naming, starred) =
      (admin().with_header("if-match", wrong_tag), admin().with_header("if-match", " * "))
    for (deleter, query) in [
      (admin(), ""),
      (naming, ""),
      (naming, "?correction=false"),
      (naming, "?correction=maybe"),
      (naming, "?correction=1"),
      (naming, "?correction="),
      (admin(), "?correction=true"),
      (starred, "?correction=true"),
    ] {
      expect is_conflict(deleter.delete("{target}{query}"), "retained")
    }

    expect admin().with_header("if-match", `"other"`).delete(target).status() == 412
    expect correct(target, "right").status() == 412
    expect customer("ann").get(target).body == "wrong" and not since.was_logged("deleted")

    expect naming.delete("{target}?correction=true").status() == 204
    expect since.was_logged("deleted {target} etag {wrong_tag} caller admin:root as a correction")
  })
}

test "the log doesn't call a plain deletion a correction" with scenarios {
  with_server(() => {
    (target, since) = (dated("ann", "2099-01-31"), scenarios.checkpoint())
    _ = upload(target, "wrong")
    expect admin().with_header("if-match", wrong_tag).delete(target).status() == 204
    expect since.was_logged("deleted {target}") and not since.was_logged("correction")
  })
}
