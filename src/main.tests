// These tests run the real server on a simulated network, disk and clock.
import server/scenarios { anonymous, kill, power_loss, start }
import ./samples
import ./scenes { admin, customer, mailer, path, upload }

fn with_server(scene: fn()) { scenarios.run(main, settings: scenes.settings, scene) }

test "only an administrator issues keys, and a new key ends the old one" with scenarios {
  with_server(() => {
    old_key = customer("ann")
    ann = customer("ann")
    kill()
    start([])

    expect anonymous().post("/customers/ann/key", "").status() == 401
    expect old_key.post("/customers/ann/key", "").status() == 401
    expect ann.post("/customers/ann/key", "").status() == 403
    expect mailer().post("/customers/ann/key", "").status() == 403
    expect admin().post("/customers/a%20b/key", "").status() == 404
  })
}

test "a statement comes back byte for byte after a power loss" with scenarios {
  with_server(() => {
    ann = customer("ann")
    sizes = [0, 1, 32_767, 32_768, 32_769, 100_000]
    for size in sizes {
      expect upload(path("ann", "{size}"), samples.noise(size, size)).status() == 201
    }

    power_loss()
    start([])
    for size in sizes {
      expect ann.get(path("ann", "{size}")).bytes() == samples.noise(size, size)
    }
  })
}

test "an upload can be repeated, but can't replace a statement" with scenarios {
  with_server(() => {
    expect upload(path("ann"), "first").status() == 201
    expect upload(path("ann"), "first").status() == 200
    expect upload(path("ann"), "other").status() == 409
    expect upload("/customers/ann/statements/2027-02-30/a", "first").status() == 404
    expect customer("ann").get(path("ann")).body == "first"
  })
}

test "a download has the upload's media type, unless a browser would run it" with scenarios {
  with_server(() => {
    ann = customer("ann")
    for (name, sent, served) in [
      ("a", "application/pdf", "application/pdf"),
      ("b", "text/html", "text/plain"),
    ] {
      _ = mailer().with_header("content-type", sent).call_with_bytes("PUT", path("ann", name), "x")
      expect ann.get(path("ann", name)).header("content-type").starts_with(served)
    }
  })
}

test "only staff upload, and only the customer downloads" with scenarios {
  with_server(() => {
    (ann, bo) = (customer("ann"), customer("bo"))
    expect ann.call_with_bytes("PUT", path("ann"), "forged").status() == 403
    expect upload(path("ann"), "private").status() == 201
    expect ann.get(path("ann")).status() == 200
    expect anonymous().get(path("ann")).status() == 401
    for other in [bo, mailer(), admin()] { expect other.get(path("ann")).status() == 404 }
  })
}
