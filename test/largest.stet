// Runs the built server on the largest books that its limits allow: 2,000 players, each with every
// extension, bonus and loan that he may have over 91 seasons, every season listed as down, and
// packages of 100 recalls and of 100 sales that each owe a sell-on share.
//
// It runs in an empty folder, with the program's path in PROGRAM, a free port in PORT, and its
// address in URL.
import exec
import json { Json }
import settings
import web

const most = 100_000_000_000

data Token is Json { token: Text }
data Made is Json { id: Text }

// Starts the server, and waits until it says that it's ready.
fn start() -> exec.Child {
  program = settings.program("PROGRAM") else panic("PROGRAM isn't set")
  options = exec.Start {
    output: :pipe,
    overrides: exec.any_environment(),
    settings: [
      exec.EnvVar { name: "ADMIN_NAME", value: "admin" },
      exec.EnvVar { name: "ADMIN_PASSWORD", value: "admin password" },
    ],
  }

  :started(server) = exec.start(program, options) else panic("the server didn't start")
  if Exec.stream(server, :output)?.next() is none { panic("the server didn't start") }
  server
}

fn log_in(name: Str) -> web.Client {
  url = settings.url("URL") else panic("URL isn't set")
  guest = web.Client { site: web.site(url) }
  login = json.object().put("name", name).put("password", "{name} password").finish()
  web.Client {
    ..guest,
    auth: web.bearer_from_secret(guest.post_json<Token>("/login", login).token, url),
  }
}

fn hire(admin: web.Client, role: Str) -> web.Client {
  person = json.object().put("name", role).put("password", "{role} password").put("role", role)
  _ = admin.post_json<Made>("/staff", person.finish())
  log_in(role)
}

// Like the other calls here, this fails unless the status is a 2xx.
fn put(client: web.Client, path: Url, body: Str) {
  _ = client.request(path, web.Request {
    method: "PUT",
    body: :bytes("application/json", copy body.bytes),
  })
}

data Term { from: Text, until: Text, yearly_wage: Int = 1_000_003 }
data Bonus { month: Text, amount: Int = 1_000 }
data LoanOut { from: Text, until: Text, fee: Int = 999_983, borrower_pays_percent: Int = 33 }
data LoanIn { fee: Int = 999_983, contract: Term }

data Player is Json {
  name: Text,
  fee: Int,
  contract: Term,
  extensions: List<Term>,
  bonuses: List<Bonus>,
  loans_out: List<LoanOut>,
  loan_in: LoanIn,
  sell_on_percent: Int = 99,
}

data Sale { kind: Text = "sell", player: Text, month: Text = "2009-07", price: Int = most }
Sale is Json { kind as "type" }

data Recall { kind: Text = "end_loan", player: Text, month: Text = "2009-07" }
Recall is Json { kind as "type" }

data Signing {
  kind: Text = "sign",
  player: Text = "bo",
  name: Text = "Bo",
  fee: Int = 1,
  contract: Term,
}

Signing is Json { kind as "type" }

data Cap is Json {
  current_season: Int = 2009,
  current_month: Text = "2009-07",
  period_seasons: Int = 10,
  max_loss: Int = 10,
  relegation_cut: Int = 1,
  seasons_down: List<Int>,
}

fn enter_forecasts(finance: web.Client) {
  put(finance, "/cap", json.encode(Cap { seasons_down: List.filled_by(100, i => 2099 - i) }))
  trading = json.object().put("revenue", most).put("other_costs", 0)
  forecast = json.object().object("staying_up", trading).object("relegated", trading).finish()
  for season in 2000..2100 { put(finance, "/forecasts/{season}", forecast) }
}

fn enter_players(finance: web.Client) {
  player = json.encode(Player {
    name: "n".repeat(200),
    fee: 999_999_937,
    contract: Term { from: "2000-08", until: "2071-06" },
    extensions: List.filled_by(20, i => Term { from: "{2001 + i}-07", until: "{2072 + i}-06" }),
    bonuses: List.filled_by(100, i => Bonus { month: "{2000 + i % 91}-08" }),
    loans_out: List.filled_by(20, i => LoanOut {
      from: "{2002 + 4 * i}-01",
      until: "{2005 + 4 * i}-12",
    }),
    loan_in: LoanIn { contract: Term { from: "2000-07", until: "2091-06" } },
  })

  for i in 0..2_000 { put(finance, "/players/p{i}", player) }
}

// Saves a signing while there's room for him, and returns the package's id.
fn try_signing(analyst: web.Client) -> Text {
  signing = Signing { contract: Term { from: "2009-07", until: "2010-06" } }
  draft = json.object().put("name", "One more").put("moves", [signing]).finish()
  analyst.post_json<Made>("/packages", draft).id
}

fn is_conflict(client: web.Client, path: Url) -> Bool {
  client.send(path, web.Request {}) is :response(response) and response.status == 409
}

fn timed_get(client: web.Client, path: Url) -> json.Doc {
  began = Clock.monotonic()
  response = client.get(path)
  Console.print("GET {Str(path)}: {response.body.size} bytes in {Clock.monotonic() - began}")
  response.json()
}

// Revises and commits a package, and returns the first period's headroom as its assessment showed
// it.
fn timed_commit(analyst: web.Client, director: web.Client, draft: Str) -> Int {
  id = analyst.post_json<Made>("/packages", draft).id
  put(analyst, "/packages/{id}", draft.replace(`"moves"`, `"version":1,"moves"`))
  assessment = timed_get(director, "/packages/{id}/assessment")

  began = Clock.monotonic()
  _ = director.post_json<Made>("/packages/{id}/commit", `{"version":2}`)
  Console.print("commit: {Clock.monotonic() - began}")
  assessment.at("periods").item(0).at("relegated").at("headroom").int()
}

fn main() {
  var server = start()
  admin = log_in("admin")
  (finance, analyst, director) =
    (hire(admin, "finance"), hire(admin, "analyst"), hire(admin, "director"))
  enter_forecasts(finance)
  signing_id = try_signing(analyst)
  enter_players(finance)
  if not is_conflict(director, "/packages/{signing_id}/assessment") {
    panic("a signing was assessed, though the books have no room for him")
  }

  if timed_get(analyst, "/players").at("players").items().count() != 2_000 {
    panic("a player is missing")
  }

  put(finance, "/cap", finance.get("/cap").json().json())
  put(finance, "/players/p0", finance.get("/players/p0").json().json())

  recalls = List.filled_by(100, i => Recall { player: "p{100 + i}" })
  sales = List.filled_by(100, i => Sale { player: "p{i}" })
  homecoming = json.object().put("name", "Homecoming").put("moves", recalls).finish()
  clear_out = json.object().put("name", "Clear-out").put("moves", sales).finish()
  _ = timed_commit(analyst, director, homecoming)
  promised = timed_commit(analyst, director, clear_out)

  // The commit is really on the disk.
  _ = exec.stop(server, :kill, 0s)
  server = start()
  real = timed_get(director, "/headroom").at("periods").item(0).at("relegated").at("headroom").int()
  if real != promised { panic("the headroom isn't what the director was shown") }
  if exec.stop(server, :term, 10s) is not :exited(0) { panic("the server didn't stop cleanly") }
}
