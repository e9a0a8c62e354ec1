// Made test/support/old_data, with the first build that landed. Leave that as it is. To cover a
// later build's format too, run this as the scripts in test/ are run, and keep data/ as a second
// folder, without its two `room` files. It prints Ann's key, which the test needs.
import exec
import /test/support/old_files
import /test/support/server { admin, check, mailer, path, put, read, wait_until }

fn main() {
  running = server.start()
  Console.print(admin().post("/customers/ann/key", :empty).json().at("key").text())
  for i in 0..old_files.count { _ = mailer().request(path("ann", i), put(old_files.file(i))) }

  wait_until("drift is found", 1m, () => read("/proposals").at("items").items().count() == 1)
  id = read("/proposals").at("items").item(0).at("id").text()
  _ = admin().post("/proposals/{id}/accept", :empty)

  // This races with the conversion's two steps, so it may take a few runs.
  paused = admin().post("/proposals/{id}/pause", :empty).json()
  check(1 < paused.at("conversion").at("percent_done").int() < 100, "it's paused partway")
  check(exec.stop(running, :term, 30s) is :exited(0), "the server stops cleanly")
}
