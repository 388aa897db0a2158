// Who may use each route, and that outsiders learn nothing of the books.
import json
import server/access_test { Customer }
import server/scenarios { anonymous, wait }
import server/two_worlds
import ../fixtures {
  bonus, borrow, end_loan, extend, lend, month, sample_books, sell, sign, term, until_june,
}
import ../main { with_server }
import ../moves { Move }
import ../outlook { Cap }
import ../player { Player, Term }
import ./club {
  Club, build, clear_history, commit, draft, headroom, hire, log_in, revision, set_up_club,
  set_up_january,
}

with scenarios

// Shows `access_test` and `request_search` a working request for each route, and says who is
// refused. A server holds one club, so their "customers" are two teams of its staff.
pub fn set_up_team(name: Str) -> Customer {
  (admin, books) = (log_in("admin"), sample_books())
  finance = hire(admin, "{name}-finance", "finance").0
  analyst = hire(admin, "{name}-analyst", "analyst").0
  director = hire(admin, "{name}-director", "director").0
  (leaver, leaver_id) = hire(admin, "{name}-leaver", "finance")

  cap = Cap { ..books.cap, seasons_down: [2024, 2025], current_month: month("2026-12") }
  _ = finance.put("/cap", json.encode(cap))
  for season in 2024..=2030 {
    _ = finance.put("/forecasts/{season}", json.encode(books.forecasts[season]))
  }

  for id in [name, "{name}-lent"] {
    _ = finance.put("/players/{id}", json.encode(books.squad["ade"]))
  }

  contract = Term { ..term("2027-01", "2029-06", 12), relegation_wage_cut_percent: 50 }
  _ = finance.put("/players/{name}-spare", json.encode(Player { name: "Spare", fee: 25, contract }))

  // The access test copies a route's first request, and makes up the other kinds of move. It can't
  // make up an extension that ends later than the contract, so that one has to come first. Its
  // player is on loan before its months, so that a loan can be both ended and made. The spare is in
  // no committed package or closed month, so that he can be deleted.
  extension = extend("{name}-lent", term("2028-01", "2030-06"))
  _ = analyst.put(build(analyst, [extension]), revision([extension]))
  lending = lend("{name}-lent", "2026-12", "2027-12", 200)
  _ = commit(director, build(analyst, [sell(name, "2027-01", 200), lending]))
  _ = build(analyst, [end_loan("{name}-lent", "2027-01")])
  _ = build(analyst, [borrow("{name}-new", 10, until_june())])
  _ = build(analyst, [sign("{name}-new", 10, term("2027-01", "2028-06"))])
  _ = build(analyst, [bonus("{name}-spare", "2027-01", 1)])
  _ = build(analyst, [sell("{name}-spare", "2027-01", 1)])
  _ = admin.delete("/staff/{leaver_id}")

  // The search is slow to find a deletion that works, and seldom uses a trial's id again.
  mistake = json.encode(Player { name: "Mistake", fee: 0, contract: until_june() })
  _ = finance.put("/players/{name}-mistake", mistake)
  _ = build(analyst, [sell("{name}-mistake", "2027-01", 1)])
  _ = finance.delete("/players/{name}-mistake")
  _ = finance.put("/players/{name}-mistake", mistake)

  Customer {
    people: [finance, analyst, director],
    staff: [admin],
    staff_only: ["/staff/*"],
    refused: [
      (admin, "/* except /staff/* /login /logout /password /healthz"),
      (leaver, "/* except /login /healthz"),
      (finance, "POST PUT DELETE /packages/*"),
      (analyst, "POST PUT DELETE /* except /packages /packages/:id /login /logout /password"),
      (director, "POST PUT DELETE /* except /packages/:id/commit /login /logout /password"),
    ],
  }
}

// A change to the books that outsiders mustn't notice.
type Secret = cap | forecast | new_player | removed_player | trial | commitment

// This finds each route by itself.
test "each route turns away the roles that may not use it" {
  set_time_limit(5m)
  access_test.run(with_server, set_up_team, [:shared("/*")])
}

test "all staff see a trial, only its author changes it, and it goes when they do" {
  with_server(() => {
    Club { admin, finance, analyst, director } = set_up_club()
    (al, al_id) = hire(admin, "al", "analyst")
    (kept, path) = (build(analyst, []), build(al, []))
    for other in [finance, analyst, director] {
      expect other.get(path).text_at("author") == al_id
      expect other.put(path, revision([])).status() == 403 and other.delete(path).status() == 403
    }

    expect director.post("/packages", draft([])).status() == 403
    first = director.get("/packages?limit=1")
    expect "/packages/{first.text_at("packages.0.id")}" == path
    expect director.get("/packages?from={first.text_at("next")}").int_at("packages.size") == 1

    expect admin.delete("/staff/{al_id}").status() == 204
    wait(1m)
    expect director.get(path).status() == 404 and director.get(kept).status() == 200
  })
}

// The access test can't make up these revisions, since each needs the trial's latest version.
test "only its author revises a trial, whatever kind of move is sent" {
  with_server(() => {
    Club { admin, finance, analyst, director } = set_up_club()
    (path, others) =
      (build(analyst, []), [admin, finance, director, hire(admin, "al", "analyst").0])
    lending = lend("ade", "2027-01", "2027-06")
    revisions: List<List<Move>> = [
      [sign("bo", 1, until_june(), 10)],
      [borrow("bo", 1, until_june())],
      [sell("ade", "2027-01", 1)],
      [extend("ade", term("2028-01", "2030-06"))],
      [bonus("ade", "2027-01", 1)],
      [lending],
      [lending, end_loan("ade", "2027-02")],
    ]
    for i, moves in revisions {
      for other in others {
        expect other.put(path, revision(moves, i + 1)).status() == 403
      }

      expect analyst.put(path, revision(moves, i + 1)).status() == 200
    }
  })
}

test "an analyst who becomes a director can commit their own trial, but no longer change it" {
  with_server(() => {
    admin = set_up_january().admin
    (al, al_id) = hire(admin, "al", "analyst")
    path = build(al, [sign("bo", 1_000_000, until_june())])
    expect admin.put("/staff/{al_id}", `{"role":"director"}`).status() == 204
    expect al.put(path, revision([])).status() == 403 and al.delete(path).status() == 403

    expect commit(al, path).status() == 200
    expect headroom(al, 2027).worse() == 14_000_000
    expect al.get(path).text_at("author") == al_id and al.get(path).text_at("committed_by") == al_id
  })
}

// The admin has no role, and the leaver has lost his. Neither may notice a change to the books by
// any reply, count or refusal, and nor may a stranger.
test "nobody outside the club's staff can tell what's in its books" {
  set_time_limit(5m)
  secret = each(Secret.all)
  two_worlds.run(with_server, worlds => {
    Club { admin, finance, analyst, director } = set_up_club()
    (leaver, leaver_id) = hire(admin, "lee", "director")
    expect admin.delete("/staff/{leaver_id}").status() == 204

    (books, path) = (sample_books(), build(analyst, [sell("ade", "2027-01", 5)]))
    if secret is :removed_player { clear_history(finance, "/players/ade") }

    outsiders = [admin, leaver, anonymous()]
    made = worlds.secretly(owner: director, outsiders, () => match secret {
      :cap => finance.put("/cap", json.encode(Cap { ..books.cap, max_loss: 30 }))
      :forecast => finance.put("/forecasts/2032", json.encode(books.forecasts[2031]))
      :new_player => finance.put("/players/bo", json.encode(books.squad["ade"]))
      :removed_player => finance.delete("/players/ade")
      :trial => analyst.post("/packages", draft([bonus("ade", "2027-01", 1)]))
      :commitment => commit(director, path)
    })

    expect made.status() < 300

    // These need several inputs that agree, which the generated requests may not have.
    for outsider in outsiders {
      _ = commit(outsider, path)
      _ = outsider.put(path, revision([sell("bo", "2027-01", 5)]))
      _ = outsider.put("/players/ade", json.encode(books.squad["ade"]))
      _ = outsider.put("/players/bo", json.encode(books.squad["ade"]))
    }
  })
}
