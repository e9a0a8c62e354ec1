// These tests run the real server on a simulated network, disk and clock.
import server/scenarios { anonymous, kill, start }
import ./scenes { admin, customer, mailer }

fn with_server(scene: fn()) { scenarios.run(main, settings: scenes.settings, scene) }

test "only an administrator issues keys, and a new key ends the old one" with scenarios {
  with_server(() => {
    old_key = customer("ann")
    ann = customer("ann")
    kill()
    start([])

    expect anonymous().post("/customers/ann/key", "").status() == 401
    expect old_key.post("/customers/ann/key", "").status() == 401
    expect ann.post("/customers/ann/key", "").status() == 403
    expect mailer().post("/customers/ann/key", "").status() == 403
    expect admin().post("/customers/a%20b/key", "").status() == 404
  })
}
