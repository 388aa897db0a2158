// The real headroom, as `GET /headroom` shows it.
import json
import server/scenarios
import ../fixtures { bonus, extend, sample_books, sell, sign, term }
import ../main { with_server }
import ../model
import ./club { Club, build, commit, conflict, hire, log_in, set_up_club }

with scenarios

test "there's no headroom until there's a cap" {
  with_server(() => {
    (ann, _) = hire(log_in("admin"), "ann", "analyst")
    expect conflict(ann.get("/headroom")) == "no_cap"
  })
}

test "staff see the real headroom in each period, and each season's figures" {
  with_server(() => {
    Club { finance, director, .. } = set_up_club()
    expect finance.put("/forecasts/2032", `{"staying_up":{"revenue":0,"other_costs":0}}`).status()
      == 204

    report = director.get("/headroom")
    expect report.int_at("periods.size") == 7 and report.int_at("periods.1.first_season") == 2025
    expect report.json_at("periods.1.staying_up") == `{"permitted_loss":150,"headroom":54}`
    expect report.json_at("periods.1.relegated") == `{"permitted_loss":140,"headroom":45}`
    expect report.json_at("periods.6.relegated") == `{"permitted_loss":120,"headroom":null}`
    expect report.int_at("seasons.0.season") == 2024
    expect report.int_at("seasons.3.squad.amortisation") == 10
    expect report.int_at("seasons.3.loss_staying_up") == 32
    expect report.int_at("seasons.3.loss_relegated") == 31
  })
}

// The proofs stop short of the replies, so this follows figures that all differ through the routes.
test "the headroom that's sent, before and after a commit, is the model's" {
  with_server(() => {
    Club { finance, analyst, director, .. } = set_up_club()
    var before = sample_books()
    for season, edit forecast in before.forecasts {
      if edit forecast.staying_up is some(up) { up.revenue += (season - 2020) * (season - 2020) }
      if edit forecast.relegated is some(down) { down.revenue += 7 * (season - 2020) }
      expect finance.put("/forecasts/{season}", json.encode(forecast)).status() == 204
    }

    moves = [
      sign("bo", 31, term("2027-01", "2028-06", 5)),
      extend("bo", term("2028-02", "2030-06", 7)),
      bonus("bo", "2029-08", 3),
      sell("ade", "2027-11", 19),
    ]
    var after = copy before
    for move in moves {
      after = model.after_move(after, move) else panic("that move can be made")
    }

    path = build(analyst, moves)
    (was, assessed) = (director.get("/headroom"), director.get("{path}/assessment"))
    expect commit(director, path).status() == 200
    now = director.get("/headroom")
    for season in 2026..=2031 {
      for scenario in ["staying_up", "relegated"] {
        at = "periods.{season - 2026}.{scenario}"
        left_before = model.headroom(before, season, scenario == "relegated")
        left_after = model.headroom(after, season, scenario == "relegated")
        expect was.int_at("{at}.headroom") == left_before
        expect assessed.int_at("{at}.headroom_before") == left_before
        expect assessed.int_at("{at}.headroom") == left_after
        expect now.int_at("{at}.headroom") == left_after
      }
    }
  })
}
