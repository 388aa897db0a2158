// The steps that the scenes share: hiring staff, entering the books, making packages and reading
// the figures back.
import json
import server/scenarios { Reply, TestClient, anonymous, as_user }
import ../fixtures { readme_books, sample_books, until_june }
import ../moves { Move }
import ../outlook { Books }
import ../player { Percent, Player }
import ../units { Pounds }
import ./bodies { changed }

pub fn try_login(name: Str) -> Reply {
  anonymous()
    .post("/login", json.object().put("name", name).put("password", "{name} password").finish())
}

pub fn log_in(name: Str) -> TestClient { as_user(name).with_login(try_login(name)) }

pub fn colleague_json(name: Str, role: Str) -> Text {
  json.object().put("name", name).put("password", "{name} password").put("role", role).finish()
}

// Adds a member of staff, and returns their client and their id.
pub fn hire(admin: TestClient, name: Str, role: Str) -> (TestClient, Text) {
  id = admin.post("/staff", colleague_json(name, role)).text_at("id")
  (log_in(name), id)
}

pub data Club { admin: TestClient, finance: TestClient, analyst: TestClient, director: TestClient }

// Hires one person in each role, and enters the books.
pub fn set_up_club(books: Books = sample_books()) -> Club {
  admin = log_in("admin")
  finance = hire(admin, "fay", "finance").0
  expect finance.put("/cap", json.encode(books.cap)).status() == 204
  for season, forecast in books.forecasts {
    expect finance.put("/forecasts/{season}", json.encode(forecast)).status() == 204
  }

  for id, player in books.squad {
    expect finance.put("/players/{id}", json.encode(player)).status() == 201
  }

  Club {
    admin,
    finance,
    analyst: hire(admin, "ann", "analyst").0,
    director: hire(admin, "dee", "director").0,
  }
}

// The README's club, in January 2027. Okoro's old club has `sell_on_percent` of any gain.
pub fn set_up_january(sell_on_percent: Percent = 0) -> Club {
  var books = readme_books()
  books.squad["ade-okoro"].sell_on_percent = sell_on_percent
  club = set_up_club(books)
  set_month(club.finance, "2027-01")
  club
}

// The README's cap in this season, with any `more` fields.
pub fn readme_cap(season: Int, more: Str = "") -> Text {
  limits = `"period_seasons":3,"max_loss":105000000,"relegation_cut":22000000`
  fields = `"current_season":` + "{season},{limits}"
  if more.is_empty() { "\{{fields}}" } else { "\{{fields},{more}}" }
}

pub fn set_month(finance: TestClient, current: Str) {
  expect finance.put("/cap", readme_cap(2026, `"current_month":` + json.quote(current))).status()
    == 204
}

// Has finance enter a new player, on a contract from January to June.
pub fn Club.enter(self, id: Str, name: Str, fee: Pounds) {
  record = json.encode(Player { name, fee, contract: until_june() })
  expect @finance.put("/players/{id}", record).status() == 201
}

// Corrects the sample's player to start in an open month, so that he can be deleted.
pub fn clear_history(finance: TestClient, path: Str) {
  corrected = changed(finance.get(path).body, "contract.from", "2027-01")
  expect finance.put(path, corrected).status() == 200
}

pub fn draft(moves: List<Move>) -> Text {
  json.object().put("name", "January").put("moves", moves).finish()
}

pub fn revision(moves: List<Move>, version: Int = 1, name: Str = "January") -> Text {
  json.object().put("version", version).put("name", name).put("moves", moves).finish()
}

// Saves a trial package, and returns its path.
pub fn build(analyst: TestClient, moves: List<Move>) -> Text {
  "/packages/{analyst.post("/packages", draft(moves)).text_at("id")}"
}

pub fn commit(director: TestClient, path: Str, version: Int = 1) -> Reply {
  director.post("{path}/commit", json.object().put("version", version).finish())
}

pub fn Club.make(self, moves: List<Move>) {
  expect commit(@director, build(@analyst, moves)).status() == 200
}

// The code of a reply that has to be a 409.
pub fn conflict(reply: Reply) -> Text {
  expect reply.status() == 409
  reply.text_at("error")
}

// Whether the reply is a refusal that names one of these fields as left out.
pub fn is_left_out(reply: Reply, names: [Str]) -> Bool {
  conflict(reply) == "field_left_out"
    and names.any(
      name => reply.text_at("field") == name and reply.text_at("message").contains(name)
    )
}

// The code of the 409 that a package of these moves gets. It mustn't be saved.
pub fn Club.refusal(self, moves: List<Move>) -> Text {
  saved = @analyst.get("/packages").body
  code = conflict(@analyst.post("/packages", draft(moves)))
  expect @analyst.get("/packages").body == saved
  code
}

// The code of the 409 that both a trial's assessment and its commit get.
pub fn Club.obstacle(self, path: Str) -> Text {
  code = conflict(@director.get("{path}/assessment"))
  expect conflict(commit(@director, path, @director.get(path).int_at("version"))) == code
  code
}

// One of a period's figures, in each case.
pub data Cases { staying_up: Int, relegated: Int }

pub fn Cases.new(staying_up: Int, relegated: Int) -> Cases { Cases { staying_up, relegated } }

pub fn Cases.worse(self) -> Int { min(@staying_up, @relegated) }

// The real headroom of the period that ends with this season. In the sample books, the tightest is
// 2028's if the club is relegated, which starts at 36.
pub fn headroom(client: TestClient, period: Int) -> Cases {
  period_figure(client, period, "headroom")
}

pub fn permitted_loss(client: TestClient, period: Int) -> Cases {
  period_figure(client, period, "permitted_loss")
}

fn period_figure(client: TestClient, period: Int, field: Str) -> Cases {
  report = client.get("/headroom")
  at = "periods.{period - report.int_at("periods.0.last_season")}"
  Cases(report.int_at("{at}.staying_up.{field}"), report.int_at("{at}.relegated.{field}"))
}

// One line of the squad's real figures, in this season and the next.
pub fn Club.figures(self, line: Str, season: Int = 2026) -> (Int, Int) {
  report = @director.get("/headroom")
  at = season - report.int_at("seasons.0.season")
  (report.int_at("seasons.{at}.squad.{line}"), report.int_at("seasons.{at + 1}.squad.{line}"))
}
