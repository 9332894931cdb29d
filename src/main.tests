import server/scenarios { anonymous, run_command }
import server/test_db
import ./helpers { dispatcher, with_server, with_token }

with scenarios

test "the health check and the refusals for a missing route need no token" {
  with_server(() => {
    for client in [anonymous(), dispatcher()] {
      expect client.get("/healthz").status() == 200
      expect client.post("/nowhere?a=1", "").status() == 404
      expect client.delete("/sailings/1?a=1").status() == 405
    }
  })
}

test "the server doesn't start without an ADMIN_TOKEN, or with one of 15 bytes" {
  settings: List<Str> = if each(false, true) { ["ADMIN_TOKEN=fifteen-bytes-1"] } else { [] }
  test_db.run(main, database.Migrations.steps, autostart: false, settings: settings, () => {
    ended = run_command("")
    expect ended.exit_code == 2 and ended.stderr.contains("ADMIN_TOKEN")
  })
}

test "an ADMIN_TOKEN of 16 bytes is enough" {
  test_db.run(main, database.Migrations.steps, settings: ["ADMIN_TOKEN=sixteen-bytes-16"], () => {
    expect with_token("admin", "sixteen-bytes-16").get("/me").status() == 200
  })
}
