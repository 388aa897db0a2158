// Finance's cap and forecasts, including the seasons that it lists as down.
import json
import server/scenarios
import ../fixtures { bonus, readme_books, readme_swap, sell, sign, term, until_june }
import ../main { with_server }
import ../outlook { Cap }
import ./bodies { added, changed, field_names, raw, subset, without }
import ./club {
  Cases, Club, build, commit, conflict, draft, headroom, hire, is_left_out, log_in, permitted_loss,
  readme_cap, set_month, set_up_club, set_up_january,
}

with scenarios

// The README's club, once it has gone down at the end of season 2026.
fn set_up_relegated_club() -> Club {
  club = set_up_club(readme_books())
  forecast = `{"relegated":{"revenue":80000000,"other_costs":85000000}}`
  expect club.finance.put("/cap", readme_cap(2027, `"seasons_down":[2027]`)).status() == 204
  expect club.finance.put("/forecasts/2027", forecast).status() == 204
  listed = club.analyst.get("/forecasts")
  expect listed.int_at("forecasts.3.season") == 2027
  expect without(listed.json_at("forecasts.3"), ["season"]) == forecast
  club
}

test "a new server has no cap or forecasts, so it takes no package" {
  with_server(() => {
    (ann, _) = hire(log_in("admin"), "ann", "analyst")
    expect ann.get("/cap").status() == 404
    forecasts = ann.get("/forecasts")
    expect forecasts.status() == 200 and forecasts.int_at("forecasts.size") == 0
    expect conflict(ann.post("/packages", draft([]))) == "no_cap"
  })
}

test "finance enters the cap and the forecasts, and the rest of the staff can only read them" {
  with_server(() => {
    Club { admin, finance, analyst, director } = set_up_club()
    cap = `{"current_season":2026,"period_seasons":3,"max_loss":66,"relegation_cut":22}`
    forecast = `{"staying_up":{"revenue":7,"other_costs":0}}`
    for other in [admin, analyst, director] {
      expect other.put("/cap", cap).status() == 403
      expect other.put("/forecasts/2024", forecast).status() == 403
    }

    expect finance.put("/cap", changed(cap, "max_loss", 65)).status() == 400
    negative = changed(forecast, "staying_up.revenue", -7)
    expect finance.put("/forecasts/2024", negative).status() == 400
    expect finance.put("/forecasts/2100", forecast).status() == 404
    expect analyst.get("/cap").int_at("max_loss") == 150

    expect finance.put("/cap", cap).status() == 204
    expect finance.put("/forecasts/2024", forecast).status() == 204
    expect director.get("/cap").body
      == added(added(cap, "seasons_down", raw("[]")), "current_month", "2026-07")
    expect analyst.get("/forecasts").int_at("forecasts.0.staying_up.revenue") == 7
    expect admin.get("/cap").status() == 403
  })
}

test "a cap or a forecast that makes no sense is refused, and changes nothing" {
  with_server(() => {
    finance = set_up_club(readme_books()).finance
    was = (finance.get("/cap").body, finance.get("/forecasts").body)
    for more in [
      `"seasons_down":[2025,2025]`,
      `"seasons_down":[2025,2024,2025]`,
      `"seasons_down":[1999]`,
      `"seasons_down":[2100]`,
      `"current_month":"2027-07"`,
      `"current_month":"2026-06"`,
    ] {
      expect finance.put("/cap", readme_cap(2026, more)).status() == 400
    }

    for forecast in [`{}`, `{"staying_up":null,"relegated":null}`] {
      expect finance.put("/forecasts/2026", forecast).status() == 400
    }

    expect (finance.get("/cap").body, finance.get("/forecasts").body) == was
    expect finance.put("/cap", readme_cap(2026, `"seasons_down":[2099,2000]`)).status() == 204
  })
}

test "a club that has been relegated commits against the lower cap" {
  with_server(() => {
    Club { analyst, director, .. } = set_up_relegated_club()
    report = director.get("/headroom")
    expect report.int_at("seasons.2.season") == 2027
    for scenario in ["staying_up", "relegated"] {
      expect report.int_at("seasons.2.loss_{scenario}") == 18_000_000
    }

    expect permitted_loss(director, 2027) == Cases(83_000_000, 83_000_000)
    expect headroom(director, 2027) == Cases(5_000_000, 5_000_000)
    expect permitted_loss(director, 2029) == Cases(83_000_000, 39_000_000)
    expect headroom(director, 2029) == Cases(20_000_000, 18_000_000)

    too_dear = build(analyst, [bonus("ade-okoro", "2027-08", 5_000_001)])
    expect conflict(commit(director, too_dear)) == "over_cap"
    expect commit(director, build(analyst, [bonus("ade-okoro", "2027-08", 5_000_000)])).status()
      == 200
  })
}

test "a later season that's listed as down isn't cut twice" {
  with_server(() => {
    Club { finance, director, .. } = set_up_relegated_club()
    expect finance.put("/cap", readme_cap(2027, `"seasons_down":[2028,2027]`)).status() == 204
    expect director.get("/cap").json_at("seasons_down") == "[2027,2028]"
    expect director.get("/cap").text_at("current_month") == "2027-07"
    expect permitted_loss(director, 2028) == Cases(61_000_000, 61_000_000)
    expect headroom(director, 2028) == Cases(5_000_000, 5_000_000)
  })
}

test "an empty list clears the seasons down, and the relegated forecast doesn't stand in" {
  with_server(() => {
    Club { finance, analyst, director, .. } = set_up_relegated_club()
    expect finance.put("/cap", readme_cap(2027, `"seasons_down":[]`)).status() == 204
    expect director.get("/cap").json_at("seasons_down") == "[]"
    for scenario in ["staying_up", "relegated"] {
      expect director.get("/headroom").json_at("periods.0.{scenario}")
        == `{"permitted_loss":105000000,"headroom":null}`
    }

    path = build(analyst, [bonus("ade-okoro", "2027-08", 1)])
    expect director.get("{path}/assessment").json_at("missing_forecasts") == "[2027]"
    expect conflict(commit(director, path)) == "missing_forecast"
  })
}

test "a promoted club's cap is cut for the seasons that it spent down" {
  with_server(() => {
    Club { finance, director, .. } = set_up_club(readme_books())
    expect finance.put("/cap", readme_cap(2026, `"seasons_down":[2024,2025]`)).status() == 204
    expect permitted_loss(director, 2026) == Cases(61_000_000, 61_000_000)
    expect headroom(director, 2026) == Cases(28_000_000, 28_000_000)
    expect permitted_loss(director, 2027) == Cases(83_000_000, 61_000_000)
    expect headroom(director, 2027) == Cases(15_000_000, 15_000_000)
    expect permitted_loss(director, 2028) == Cases(105_000_000, 61_000_000)
    expect headroom(director, 2028) == Cases(15_000_000, 15_000_000)
  })
}

test "a package needn't fit going down and straight back up, and an ended period isn't shown" {
  with_server(() => {
    club = set_up_january()
    forecast = json.encode(readme_books().forecasts[2027])
    poorer = changed(forecast, "relegated.revenue", 80_000_000)
    leaner = changed(poorer, "relegated.other_costs", 65_000_000)
    expect club.finance.put("/forecasts/2027", poorer).status() == 204
    expect club.finance.put("/forecasts/2028", leaner).status() == 204
    club.make([sign("bo", 15_000_000, term("2028-07", "2029-06"))])
    expect headroom(club.director, 2028) == Cases(0, 0)

    expect club.finance.put("/cap", readme_cap(2027, `"seasons_down":[2027]`)).status() == 204
    expect headroom(club.director, 2028) == Cases(-10_000_000, 0)
    report = club.director.get("/headroom")
    expect report.int_at("periods.0.first_season") == 2025
    expect report.int_at("periods.0.last_season") == 2027
  })
}

test "finance reopens its season by sending July, or a null month" {
  with_server(() => {
    Club { finance, analyst, .. } = set_up_club(readme_books())
    set_month(finance, "2027-01")
    july = `"current_month":` + each(`"2026-07"`, "null")
    expect finance.put("/cap", readme_cap(2026, july)).status() == 204
    expect analyst.get("/cap").text_at("current_month") == "2026-07"
    expect analyst.post("/packages", draft(readme_swap("2026-07", 0))).status() == 201
  })
}

test "a cap forgets a relegation or reopens a month only if it says so" {
  with_server(() => {
    club = set_up_january()
    cap = readme_cap(2026, `"seasons_down":[2026],"current_month":"2027-01"`)
    forecast = changed(json.encode(readme_books().forecasts[2026]), "relegated.revenue", 80_000_000)
    expect club.finance.put("/cap", cap).status() == 204
    expect club.finance.put("/forecasts/2026", forecast).status() == 204

    names = each<List<Str>>(["seasons_down"], ["current_month"], ["seasons_down", "current_month"])
    expect is_left_out(club.finance.put("/cap", without(cap, names)), names)
    expect is_left_out(club.finance.put("/cap", readme_cap(2027)), ["seasons_down"])
    expect club.finance.get("/cap").body == cap
    expect headroom(club.director, 2027).worse() == 5_000_000
    too_dear = build(club.analyst, [sign("bo", 10_000_000, until_june())])
    expect conflict(commit(club.director, too_dear)) == "over_cap"
    expect club.refusal([sell("ade-okoro", "2026-08", 1)]) == "month_closed"

    for down in [`"seasons_down":[2026]`, `"seasons_down":[]`] {
      expect club.finance.put("/cap", readme_cap(2027, down)).status() == 204
      expect club.finance.get("/cap").body == readme_cap(2027, down + `,"current_month":"2027-07"`)
    }
  })
}

// Rule 14, from each kind of cap, with each set of fields left out.
test "whatever a cap leaves out, it loses nothing but the month of an old season" {
  with_server(() => {
    finance = hire(log_in("admin"), "fay", "finance").0
    (down, current) = (each("[]", "[2025]"), each("null", `"2026-07"`, `"2026-08"`, `"2027-06"`))
    first = readme_cap(2026, `"seasons_down":` + down + `,"current_month":` + current)
    (season, names) = (each(2025, 2026, 2027), field_names(first))
    next = readme_cap(season, `"seasons_down":[2024],"current_month":"` + "{season}-09\"")
    for mask in 0..1 << names.size {
      expect finance.put("/cap", first).status() == 204
      (was, left_out) = (finance.get("/cap"), subset(names, mask))
      at_risk = left_out.filter(name => match name {
        "seasons_down" => down != "[]"
        "current_month" => season == 2026 and was.text_at("current_month") != "2026-07"
        else => true
      })

      sent = without(next, left_out)
      reply = finance.put("/cap", sent)
      now = finance.get("/cap")
      if json.try_decode<Cap>(sent) is none {
        expect reply.status() == 400 and now.body == was.body
      } else if at_risk.is_empty() {
        expect reply.status() == 204 and without(now.body, left_out) == sent
        if left_out.has("current_month") { expect now.text_at("current_month") == "{season}-07" }
      } else {
        expect is_left_out(reply, at_risk) and now.body == was.body
      }
    }
  })
}
