import server/scenarios { power_loss, start }
import ./main
import ./scenes { admin, customer, mailer, set_years }

fn with_server(scene: fn()) { scenarios.run(main.main, settings: scenes.settings, scene) }

test "there's no period until an administrator sets one, and then it lasts" with scenarios {
  with_server(() => {
    for years in ["0", "101", `"seven"`, `"7"`, "7.5", "null", `7, "months": 1`] {
      expect admin().put("/retention", "\{\"years\": {years}}").status() == 400
    }

    for body in ["", `{}`, "7", "[7]"] { expect admin().put("/retention", body).status() == 400 }
    for other in [mailer(), customer("ann")] {
      expect other.get("/retention").status() == 403
      expect other.put("/retention", `{"years": 7}`).status() == 403
    }

    expect admin().get("/retention").body == `{"years":null}`
    for years in [100, 1, 7] { set_years(years) }
    power_loss()
    start([])
    expect admin().get("/retention").body == `{"years":7}`
  })
}

test "the log says who changed the period, and from what" with scenarios {
  with_server(() => {
    since = scenarios.checkpoint()
    for years in [7, 10] { set_years(years) }
    expect since.was_logged("set retention years 7 was none caller admin:root")
    expect since.was_logged("set retention years 10 was 7 caller admin:root")
  })
}
