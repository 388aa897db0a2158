// Committing a package, even in a race or a crash.
import json
import tasks
import server/scenarios { wait }
import ../fixtures { bonus, lend, readme_books, sell, sign, term, until_june }
import ../main { with_server }
import ./bodies { changed, null }
import ./club {
  Club, build, commit, conflict, draft, headroom, hire, revision, set_up_club, set_up_january,
}

with scenarios

test "a director commits a package once, and the real headroom becomes what was shown" {
  with_server(() => {
    Club { admin, finance, analyst, director } = set_up_club()
    path = build(analyst, [sign("bo", 30, term("2027-01", "2028-06")), bonus("bo", "2027-01", 6)])
    shown = director.get("{path}/assessment")
    for other in [admin, finance, analyst] { expect commit(other, path).status() == 403 }

    expect commit(director, path).status() == 200
    expect headroom(analyst, 2028).relegated == 0
    expect shown.int_at("periods.2.relegated.headroom") == 0
    expect analyst.get("{path}/assessment").body == shown.body
    for again in [commit(director, path), analyst.put(path, revision([])), analyst.delete(path)] {
      expect conflict(again) == "committed"
    }

    expect finance.put("/players/bo", finance.get("/players/bo").body).int_at("version") == 2
    expect conflict(finance.delete("/players/bo")) == "in_a_package"
  })
}

test "a committed package names its author, and the director who committed it" {
  with_server(() => {
    admin = set_up_club().admin
    ((al, al_id), (don, don_id)) = (hire(admin, "al", "analyst"), hire(admin, "don", "director"))
    path = build(al, [bonus("ade", "2027-01", 1)])
    expect commit(don, path).status() == 200

    // It outlasts its author's account, as a trial doesn't.
    expect admin.delete("/staff/{al_id}").status() == 204
    wait(1m)
    package = don.get(path)
    expect package.text_at("author") == al_id and package.text_at("committed_by") == don_id
  })
}

test "a package that's over the cap, or runs past the forecasts, isn't committed" {
  with_server(() => {
    Club { analyst, director, .. } = set_up_club()
    real = director.get("/players").body
    expect conflict(commit(director, build(analyst, [bonus("ade", "2027-01", 37)]))) == "over_cap"
    late = build(analyst, [sign("bo", 1, term("2030-07", "2031-06"))])
    expect commit(director, late).text_at("message") == "season 2032 needs a forecast"
    expect director.get("/players").body == real
  })
}

test "a package is committed at the lowest sale price, and not at a pound less" {
  with_server(() => {
    Club { analyst, director, .. } = set_up_club()
    signing = sign("bo", 90, until_june())
    path = build(analyst, [signing, sell("ade", "2027-01", 0)])
    expect analyst.get("{path}/assessment").json_at("sales")
      == `[{"player":"ade","price":0,"lowest_price":43,"lowest_price_staying_up":28}]`

    too_cheap = build(analyst, [signing, sell("ade", "2027-01", 42)])
    expect conflict(commit(director, too_cheap)) == "over_cap"
    expect commit(director, build(analyst, [signing, sell("ade", "2027-01", 43)])).status() == 200
    expect conflict(analyst.get("{path}/assessment")) == "player_exists"
  })
}

test "a commit is tested against the books as they are then, and keeps those figures" {
  with_server(() => {
    Club { finance, analyst, director, .. } = set_up_january()
    path = build(analyst, [sign("bo", 1_000_000, until_june())])
    expect director.get("{path}/assessment").int_at("periods.1.staying_up.headroom") == 14_000_000

    forecast = json.encode(readme_books().forecasts[2026])
    dearer = changed(forecast, "staying_up.other_costs", 209_000_000)
    expect finance.put("/forecasts/2026", dearer).status() == 204
    expect commit(director, path).status() == 200
    expect headroom(director, 2027).worse() == 0

    kept = director.get("{path}/assessment")
    expect kept.int_at("periods.1.staying_up.headroom_before") == 1_000_000
    expect kept.int_at("periods.1.staying_up.headroom") == 0
  })
}

test "the same bonus can be committed from two packages" {
  with_server(() => {
    club = set_up_january()
    paths = List.filled_by(2, _ => build(club.analyst, [bonus("ade-okoro", "2027-02", 1_000_000)]))
    for path in paths { expect commit(club.director, path).status() == 200 }

    expect club.finance.get("/players/ade-okoro").int_at("bonuses.size") == 2
    expect headroom(club.director, 2027).worse() == 13_000_000
  })
}

test "a committed future sale blocks an earlier one, until finance removes it" {
  with_server(() => {
    club = set_up_january()
    later = build(club.analyst, [sell("ade-okoro", "2029-06", 10_000_000)])
    expect commit(club.director, later).status() == 200
    sooner = [sell("ade-okoro", "2027-01", 10_000_000)]
    expect club.refusal(sooner) == "already_sold"

    unsold = changed(club.finance.get("/players/ade-okoro").body, "sale", null())
    expect club.finance.put("/players/ade-okoro", unsold).status() == 200
    expect club.analyst.post("/packages", draft(sooner)).status() == 201
    expect club.analyst.get(later).contains("committed_at")
  })
}

// With `only: []` there are no faults, and just the order of the server's tasks changes.
test "when directors race for the same headroom or the same player, only one wins" {
  with_server(() => {
    Club { admin, analyst, director, .. } = set_up_club()
    directors = [director, hire(admin, "don", "director").0]
    move = each(
      bonus("ade", "2027-01", 20),
      sell("ade", "2027-01", 0),
      lend("ade", "2027-01", "2027-06", 5),
    )
    paths = [build(analyst, [move]), build(analyst, [move])]
    promised = analyst.get("{paths[0]}/assessment").int_at("periods.2.relegated.headroom")
    statuses =
      simulate(only: [], () => tasks.map_index(2, i => commit(directors[i], paths[i]).status()))
    expect statuses.sorted() == [200, 409] and headroom(analyst, 2028).relegated == promised
  })
}

// Each run has a different fault: a crash, a power loss, a full disk or a failed sync.
test "whatever fails, a commit is saved whole or not at all, and a retry doesn't repeat it" {
  set_time_limit(5m)
  with_server(() => {
    Club { analyst, director, .. } = set_up_club()
    path = build(analyst, [sign("bo", 10, until_june()), bonus("ade", "2027-01", 1)])
    reply = simulate(() => commit(director, path))

    is_committed = analyst.get(path).contains("committed_at")
    if reply.end is :status(200) { expect is_committed }
    expect headroom(analyst, 2028).relegated == if is_committed { 25 } else { 36 }
    expect commit(director, path).status() == if is_committed { 409 } else { 200 }
    expect headroom(analyst, 2028).relegated == 25
  })
}
