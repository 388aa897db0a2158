// These tests run the real server on a simulated network, disk and clock.
import json
import server/scenarios { TestClient, anonymous, as_user, kill, start }

with scenarios

fn with_server(scene: fn()) {
  scenarios.run(main, settings: ["ADMIN_NAME=admin", "ADMIN_PASSWORD=admin password"], scene)
}

fn log_in(name: Str) -> TestClient {
  login = json.object().put("name", name).put("password", "{name} password").finish()
  as_user(name).with_login(anonymous().post("/login", login))
}

fn colleague_json(name: Str, role: Str) -> Text {
  json.object().put("name", name).put("password", "{name} password").put("role", role).finish()
}

// Adds a member of staff, and returns their client and their id.
fn hire(admin: TestClient, name: Str, role: Str) -> (TestClient, Text) {
  id = admin.post("/staff", colleague_json(name, role)).text_at("id")
  (log_in(name), id)
}

test "only an admin adds staff, and their accounts survive a crash" {
  with_server(() => {
    admin = log_in("admin")
    (dee, _) = hire(admin, "dee", "director")
    expect dee.post("/staff", colleague_json("eve", "finance")).status() == 403
    expect anonymous().post("/staff", colleague_json("eve", "finance")).status() == 401
    expect admin.post("/staff", colleague_json("eve", "owner")).status() == 400

    kill()
    start([])
    expect admin.post("/staff", colleague_json("dee", "finance")).status() == 409
    expect dee.post("/logout", "").status() == 204
  })
}
