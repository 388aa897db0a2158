// Adding and removing staff, changing a password, and replacing the admin.
import server/scenarios { TestClient, anonymous, kill, power_loss, start, wait }
import ../fixtures { bonus }
import ../main { with_server }
import ./club { Club, build, colleague_json, hire, log_in, revision, set_up_club, try_login }

with scenarios

fn start_with_admin(name: Str) {
  start(["ADMIN_NAME={name}", "ADMIN_PASSWORD={name} password"])
}

type AdminName = admin | bea | cal
type Stop = clean | killed | power_cut

// A start may have no admin's name, and a name may be sent in capitals.
data Restart { stop: Stop, name: AdminName?, is_shouted: Bool }
type Restarts = List<Restart> where it.size <= 6

test "only an admin adds staff, and their accounts survive a crash" {
  with_server(() => {
    admin = log_in("admin")
    (dee, _) = hire(admin, "dee", "director")
    expect dee.post("/staff", colleague_json("eve", "finance")).status() == 403
    expect anonymous().post("/staff", colleague_json("eve", "finance")).status() == 401
    expect admin.post("/staff", colleague_json("eve", "owner")).status() == 400

    kill()
    start([])
    expect admin.post("/staff", colleague_json("dee", "finance")).status() == 409
    expect dee.post("/logout", "").status() == 204
  })
}

test "an admin changes a role, and removes someone for good" {
  with_server(() => {
    admin = log_in("admin")
    (ann, id) = hire(admin, "ann", "analyst")
    expect ann.put("/staff/{id}", `{"role":"director"}`).status() == 403
    expect admin.put("/staff/{id}", `{"role":"finance"}`).status() == 204
    expect admin.get("/staff").int_at("staff.size") == 1
    expect admin.get("/staff").text_at("staff.0.role") == "finance"

    expect admin.delete("/staff/{id}").status() == 204
    expect ann.post("/logout", "").status() == 401
    expect admin.put("/staff/{id}", `{"role":"finance"}`).status() == 404
    expect admin.get("/staff").int_at("staff.size") == 0
  })
}

test "a new password shuts out whoever knew the first one" {
  with_server(() => {
    (ann, _) = hire(log_in("admin"), "ann", "analyst")
    change = `{"password":"ann password","new_password":"known only to ann"}`
    expect ann.post("/password", change).status() == 200
    expect anonymous().post("/login", `{"name":"ann","password":"ann password"}`).status() == 401
    expect anonymous().post("/login", `{"name":"ann","password":"known only to ann"}`).status()
      == 200
  })
}

test "no request removes an admin" {
  with_server(() => {
    Club { admin, finance, analyst, director } = set_up_club()
    path = "/staff/{try_login("admin").text_at("id")}"
    for other in [finance, analyst, director] {
      expect other.delete(path).status() == 403
      expect other.put(path, `{"role":"analyst"}`).status() == 403
    }

    expect admin.delete(path).status() == 404
    expect admin.get("/staff").status() == 200
  })
}

test "a start with a new admin's name shuts the old admin out for good, and keeps all else" {
  with_server(() => {
    Club { admin, analyst, .. } = set_up_club()
    path = build(analyst, [bonus("ade", "2027-01", 1)])
    paths = [path, "{path}/assessment", "/cap", "/forecasts", "/players"]
    (staff, books) = (admin.get("/staff").body, paths.map(at => analyst.get(at).body))

    for name in ["successor", "admin"] {
      start_with_admin(name)
      wait(1m)
      expect admin.post("/staff", colleague_json("eve", "director")).status() == 401
      expect try_login("admin").status() == 401
      expect log_in("successor").get("/staff").body == staff
      expect paths.map(at => analyst.get(at).body) == books
    }

    expect analyst.put(path, revision([])).status() == 200
  })
}

// Rule 9. The admin is whoever had the latest name that no earlier start had.
test "after any series of starts, only the newest admin can do anything" (restarts: Restarts) {
  set_time_limit(5m)
  with_server(() => {
    var admins: List<(AdminName, TestClient)> = [(AdminName.admin, log_in("admin"))]
    for Restart { stop, name, is_shouted } in restarts {
      match stop {
        :clean => {}
        :killed => kill()
        :power_cut => power_loss()
      }

      if name is some(given) {
        sent = if is_shouted { given.name.upper_ascii() } else { Text(given.name) }
        start(["ADMIN_NAME={sent}", "ADMIN_PASSWORD={given.name} password"])
        if not admins.any(((used, _)) => used == given) { admins.push((given, log_in(given.name))) }
      } else {
        start(["ADMIN_NAME="])
      }

      wait(1h)
      for i, (used, client) in admins {
        expected = if i == admins.size - 1 { 200 } else { 401 }
        expect client.get("/staff").status() == expected
        expect try_login(used.name).status() == expected
      }
    }
  })
}

test "whatever fails while an admin is replaced, there's exactly one" {
  set_time_limit(5m)
  with_server(() => {
    admin = log_in("admin")
    simulate(() => start_with_admin("successor"))
    statuses = [admin.get("/staff").status(), try_login("successor").status()]
    expect statuses.sorted() == [200, 401]

    start_with_admin("successor")
    expect (admin.get("/staff").status(), try_login("successor").status()) == (401, 200)
  })
}
