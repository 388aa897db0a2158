// These tests run the real server on a simulated network, disk and clock.
import json
import tasks
import server/request_search
import server/scenarios { kill, start, wait }
import ./fixtures {
  berg_loan, bonus, borrow, end_loan, extend, lend, okoro_loan, readme_books, readme_swap,
  sample_books, sell, sign, term, until_june,
}
import ./moves { Move }
import ./outlook { Cap }
import ./player { LoanIn, Player, Term }
import ./units { Pounds }
import ./scenes/access { set_up_team }
import ./scenes/bodies { added, changed, raw, without }
import ./scenes/club {
  Cases, Club, build, clear_history, commit, conflict, draft, headroom, hire, readme_cap, revision,
  set_month, set_up_club, set_up_january,
}

with scenarios

pub fn with_server(scene: fn()) {
  scenarios.run(main, settings: ["ADMIN_NAME=admin", "ADMIN_PASSWORD=admin password"], scene)
}

test "building, revising and discarding a trial never changes the real books" {
  with_server(() => {
    analyst = set_up_club().analyst
    real = (analyst.get("/headroom").body, analyst.get("/players").body)
    path = build(analyst, [sign("bo", 900, term("2027-01", "2029-06", 50))])
    expect (analyst.get("/headroom").body, analyst.get("/players").body) == real

    expect analyst.put(path, revision([sell("ade", "2027-01", 5)])).int_at("version") == 2
    expect analyst.get(path).json_at("moves")
      == `[{"type":"sell","player":"ade","month":"2027-01","price":5}]`
    expect (analyst.get("/headroom").body, analyst.get("/players").body) == real

    expect analyst.delete(path).status() == 204
    expect analyst.get(path).status() == 404
    expect (analyst.get("/headroom").body, analyst.get("/players").body) == real
  })
}

test "a package with a move that can't be made is refused, with the reason" {
  with_server(() => {
    analyst = set_up_club().analyst
    bad = [bonus("ade", "2027-01", 1), sell("bo", "2027-01", 5)]
    for reply in [
      analyst.post("/packages", draft(bad)),
      analyst.put(build(analyst, []), revision(bad)),
    ] {
      expect conflict(reply) == "no_such_player"
      expect reply.text_at("message") == "moves[1] is for a player who isn't in the books"
    }
  })
}

test "a trial is assessed against the books as they are now" {
  with_server(() => {
    Club { finance, analyst, director, .. } = set_up_club()
    path = "{build(analyst, [bonus("ade", "2027-01", 40)])}/assessment"
    first = director.get(path)
    expect first.json_at("fits") == "false" and first.int_at("periods.size") == 3
    expect first.json_at("periods.2.relegated")
      == `{"permitted_loss":130,"headroom_before":36,"headroom":-4}`

    expect finance.put("/cap", json.encode(Cap { ..sample_books().cap, max_loss: 154 })).status()
      == 204
    expect director.get(path).json_at("fits") == "true"

    expect finance.put("/cap", json.encode(Cap { ..sample_books().cap, current_season: 2027 }))
        .status()
      == 204
    expect conflict(director.get(path)) == "season_closed"
  })
}

test "a director commits a package once, and the real headroom becomes what was shown" {
  with_server(() => {
    Club { admin, finance, analyst, director } = set_up_club()
    path = build(analyst, [sign("bo", 30, term("2027-01", "2028-06")), bonus("bo", "2027-01", 6)])
    shown = director.get("{path}/assessment")
    for other in [admin, finance, analyst] { expect commit(other, path).status() == 403 }

    expect commit(director, path).status() == 200
    expect headroom(analyst, 2028).relegated == 0
    expect shown.int_at("periods.2.relegated.headroom") == 0
    expect analyst.get("{path}/assessment").body == shown.body
    for again in [commit(director, path), analyst.put(path, revision([])), analyst.delete(path)] {
      expect conflict(again) == "committed"
    }

    expect finance.put("/players/bo", finance.get("/players/bo").body).int_at("version") == 2
    expect conflict(finance.delete("/players/bo")) == "in_a_package"
  })
}

test "a committed package names its author, and the director who committed it" {
  with_server(() => {
    admin = set_up_club().admin
    ((al, al_id), (don, don_id)) = (hire(admin, "al", "analyst"), hire(admin, "don", "director"))
    path = build(al, [bonus("ade", "2027-01", 1)])
    expect commit(don, path).status() == 200

    // It outlasts its author's account, as a trial doesn't.
    expect admin.delete("/staff/{al_id}").status() == 204
    wait(1m)
    package = don.get(path)
    expect package.text_at("author") == al_id and package.text_at("committed_by") == don_id
  })
}

test "a package that's over the cap, or runs past the forecasts, isn't committed" {
  with_server(() => {
    Club { analyst, director, .. } = set_up_club()
    real = director.get("/players").body
    expect conflict(commit(director, build(analyst, [bonus("ade", "2027-01", 37)]))) == "over_cap"
    late = build(analyst, [sign("bo", 1, term("2030-07", "2031-06"))])
    expect commit(director, late).text_at("message") == "season 2032 needs a forecast"
    expect director.get("/players").body == real
  })
}

test "a package is committed at the lowest sale price, and not at a pound less" {
  with_server(() => {
    Club { analyst, director, .. } = set_up_club()
    signing = sign("bo", 90, until_june())
    path = build(analyst, [signing, sell("ade", "2027-01", 0)])
    expect analyst.get("{path}/assessment").json_at("sales")
      == `[{"player":"ade","price":0,"lowest_price":43,"lowest_price_staying_up":28}]`

    too_cheap = build(analyst, [signing, sell("ade", "2027-01", 42)])
    expect conflict(commit(director, too_cheap)) == "over_cap"
    expect commit(director, build(analyst, [signing, sell("ade", "2027-01", 43)])).status() == 200
    expect conflict(analyst.get("{path}/assessment")) == "player_exists"
  })
}

test "a sale can't be backdated to erase wages that have been paid" {
  with_server(() => {
    Club { finance, analyst, .. } = set_up_club(readme_books())
    set_month(finance, "2027-01")
    path = build(analyst, readme_swap("2027-01", 0))
    expect analyst.get("{path}/assessment").int_at("sales.0.lowest_price") == 16_500_000

    was = (analyst.get("/packages").body, analyst.get(path).body)
    for (sold_in, code) in [
      ("2026-12", "month_closed"),
      ("2026-07", "month_closed"),
      ("2026-06", "season_closed"),
    ] {
      backdated = readme_swap(sold_in, 0)
      for reply in [
        analyst.post("/packages", draft(backdated)),
        analyst.put(path, revision(backdated)),
      ] {
        expect conflict(reply) == code
      }
    }

    expect (analyst.get("/packages").body, analyst.get(path).body) == was
  })
}

test "a trial that the month has overtaken is refused, and a committed package keeps its figures" {
  with_server(() => {
    Club { finance, analyst, director, .. } = set_up_club(readme_books())
    set_month(finance, "2027-01")
    path = build(analyst, readme_swap("2027-01", 0))
    expect analyst.put(path, revision(readme_swap("2027-01", 16_500_000))).status() == 200
    shown = director.get("{path}/assessment").body

    set_month(finance, "2027-02")
    for reply in [director.get("{path}/assessment"), commit(director, path, 2)] {
      expect conflict(reply) == "month_closed"
    }

    set_month(finance, "2027-01")
    expect commit(director, path, 2).status() == 200

    later = readme_cap(2026, `"seasons_down":[2026],"current_month":"2027-02"`)
    expect finance.put("/cap", later).status() == 204
    kill()
    start([])
    expect director.get("/cap").body == later
    expect director.get("{path}/assessment").body == shown
  })
}

test "a closed month stops neither finance's correction, nor an author's revision or discard" {
  with_server(() => {
    Club { finance, analyst, .. } = set_up_club(readme_books())
    moves = [bonus("ade-okoro", "2026-07", 1)]
    (revised, discarded) = (build(analyst, moves), build(analyst, moves))
    set_month(finance, "2027-06")
    expect analyst.put(revised, revision([bonus("ade-okoro", "2027-06", 1)])).status() == 200
    expect analyst.delete(discarded).status() == 204

    record = finance.get("/players/ade-okoro").body
    sold = added(record, "sale", raw(`{"month":"2026-08","price":1}`))
    expect finance.put("/players/ade-okoro", sold).text_at("sale.month") == "2026-08"
  })
}

test "finance records a loan out, even in closed months" {
  with_server(() => {
    club = set_up_january()
    path = "/players/ade-okoro"
    record = club.finance.get(path).body
    lent = `{"from":"2026-01","until":"2026-12","fee":1200000,"borrower_pays_percent":100,`
      + `"ended":"2026-09"}`
    second = `{"from":"2026-08","until":"2026-12","fee":0,"borrower_pays_percent":0}`
    for loans in [
      changed(lent, "ended", "2027-01"),
      changed(lent, "ended", "2025-12"),
      "{lent},{second}",
      changed(second, "until", "2026-07"),
    ] {
      expect club.finance.put(path, changed(record, "loans_out", raw("[{loans}]"))).status() == 400
    }

    expect club.finance.put(path, changed(record, "loans_out", raw("[{lent}]"))).status() == 200
    if each(false, true) {
      kill()
      start([])
    }

    expect club.analyst.get(path).json_at("loans_out") == "[{lent}]"
    expect club.figures("loan_fees_received", 2025) == (600_000, 600_000)
    expect club.figures("wages", 2025) == (2_500_000, 4_166_667)
  })
}

test "a loan out adds its fee and the borrower's wages to the headroom, once it's committed" {
  with_server(() => {
    club = set_up_january()
    real = club.director.get("/headroom").body
    path = build(club.analyst, [okoro_loan()])
    expect club.analyst.get(path).json_at("moves.0")
      == `{"type":"loan_out","player":"ade-okoro","from":"2027-01","until":"2027-12",`
        + `"fee":3000000,"borrower_pays_percent":60}`

    shown = club.director.get("{path}/assessment")
    expect shown.json_at("fits") == "true"
    expect List.filled_by(
      shown.int_at("periods.size"),
      i => shown.int_at("periods.{i}.last_season"),
    ) == [2026, 2027, 2028, 2029]
    expect shown.int_at("periods.1.staying_up.headroom") == 21_000_000
    expect shown.int_at("periods.1.relegated.headroom") == 20_400_000
    expect club.director.get("/headroom").body == real
    expect headroom(club.director, 2027) == Cases(15_000_000, 15_000_000)

    expect commit(club.director, path).status() == 200
    expect headroom(club.director, 2027) == Cases(21_000_000, 20_400_000)
    expect club.figures("wages") == (3_500_000, 3_500_000)
    expect club.figures("wages_if_relegated") == (2_100_000, 2_100_000)
    expect club.figures("loan_fees_received") == (1_500_000, 1_500_000)
    expect club.figures("amortisation") == (10_000_000, 10_000_000)
  })
}

test "a recall brings the wages back, and the rest of the loan's fee forward" {
  with_server(() => {
    club = set_up_january()
    club.make([okoro_loan()])
    club.make([end_loan("ade-okoro", "2027-04")])
    expect club.figures("wages") == (4_250_000, 5_000_000)
    expect club.figures("loan_fees_received") == (3_000_000, 0)
    expect headroom(club.director, 2027) == Cases(18_750_000, 18_750_000)
    expect club.finance.get("/players/ade-okoro").text_at("loans_out.0.ended") == "2027-04"

    again = draft([lend("ade-okoro", "2027-04", "2027-12")])
    expect club.analyst.post("/packages", again).status() == 201
    expect club.refusal([lend("ade-okoro", "2027-03", "2027-12")]) == "loan_overlap"
    expect club.refusal([end_loan("ade-okoro", "2027-05")]) == "not_on_loan"
  })
}

test "a recall in the loan's first month leaves every figure as it was before the loan" {
  with_server(() => {
    club = set_up_january()
    real = club.director.get("/headroom").body
    club.make([okoro_loan()])
    club.make([end_loan("ade-okoro", "2027-01")])
    expect club.director.get("/headroom").body == real
  })
}

// The README's package, with the loan at index `at`.
fn swap_with_loan(at: Int, sold_in: Str, price: Pounds) -> List<Move> {
  var moves = readme_swap(sold_in, price)
  moves.insert(at, okoro_loan())
  moves
}

test "a lent player's lowest price allows for his sale ending or cancelling the loan" {
  with_server(() => {
    (club, at) = (set_up_january(), each(1, 2))
    canceled = build(club.analyst, swap_with_loan(1, "2027-01", 0))
    expect club.analyst.get("{canceled}/assessment").int_at("sales.0.lowest_price") == 16_500_000

    path = build(club.analyst, swap_with_loan(at, "2027-07", 14_499_999))
    shown = club.analyst.get("{path}/assessment")
    expect shown.int_at("sales.0.lowest_price") == 14_500_000
    expect shown.int_at("sales.0.lowest_price_staying_up") == 10_500_000
    expect conflict(commit(club.director, path)) == "over_cap"

    club.make(swap_with_loan(at, "2027-07", 14_500_000))
    expect club.figures("loan_fees_received") == (1_500_000, 1_500_000)
    expect club.figures("book_value_sold") == (0, 20_000_000)
    expect not club.finance.get("/players/ade-okoro").contains("ended")
  })
}

test "the borrower pays a share of the wage that's due after an extension" {
  with_server(() => {
    club = set_up_january()
    extension = Term { ..term("2027-07", "2030-06", 7_000_000), relegation_wage_cut_percent: 40 }
    club.make([
      extend("ade-okoro", extension),
      lend("ade-okoro", "2027-03", "2027-09", 1_000_000, 33),
    ])
    expect club.figures("wages") == (4_450_000, 6_422_500)
    expect club.figures("wages_if_relegated") == (2_670_000, 3_853_500)
    expect club.figures("loan_fees_received") == (571_428, 428_572)
  })
}

test "a loan out that can't be made, or makes no sense, isn't saved" {
  with_server(() => {
    club = set_up_january()
    expect club.refusal([lend("ade-okoro", "2026-12", "2027-12")]) == "month_closed"
    expect club.refusal([lend("ade-okoro", "2029-01", "2029-07")]) == "not_under_contract"
    expect club.refusal([sell("ade-okoro", "2027-07", 1), lend("ade-okoro", "2027-07", "2027-12")])
      == "already_sold"

    good = draft([okoro_loan()])
    for bad in [
      changed(good, "moves.0.borrower_pays_percent", 101),
      changed(good, "moves.0.until", "2026-12"),
      added(good, "moves.0.ended", "2027-04"),
    ] {
      expect club.analyst.post("/packages", bad).status() == 400
    }

    expect club.analyst.get("/packages").int_at("packages.size") == 0
  })
}

test "finance records a borrowed player, who has nothing of an owned one's" {
  with_server(() => {
    club = set_up_january()
    clear_history(club.finance, "/players/ade-okoro")
    expect club.finance.delete("/players/ade-okoro").status() == 204
    contract = raw(`{"from":"2026-01","until":"2027-12","yearly_wage":120}`)
    lent = raw(`{"from":"2026-01","until":"2027-12","fee":1,"borrower_pays_percent":1}`)
    borrowed = added(`{"name":"Kai Berg","loan_in":{"fee":24}}`, "loan_in.contract", contract)
    for bad in [
      added(borrowed, "sale", raw(`{"month":"2027-01","price":1}`)),
      added(borrowed, "bonuses", raw(`[{"month":"2027-01","amount":1}]`)),
      added(borrowed, "extensions", [contract]),
      added(borrowed, "loans_out", [lent]),
      added(borrowed, "fee", 1),
      added(borrowed, "contract", contract),
      added(borrowed, "loan_in.ended", "2025-12"),
      added(borrowed, "loan_in.ended", "2028-01"),
      without(borrowed, ["loan_in"]),
    ] {
      expect club.finance.put("/players/kai-berg", bad).status() == 400
    }

    sent_back = added(borrowed, "loan_in.ended", "2027-08")
    expect club.finance.put("/players/kai-berg", sent_back).status() == 201
    expect club.figures("loan_fees_paid") == (12, 6) and club.figures("wages") == (120, 10)

    record = club.finance.get("/players/kai-berg").body
    corrected = changed(record, "loan_in.ended", "2026-09")
    expect club.finance.put("/players/kai-berg", corrected).status() == 200
    expect club.figures("loan_fees_paid") == (18, 0) and club.figures("wages") == (20, 0)
    expect club.refusal([sell("kai-berg", "2027-01", 1)]) == "not_owned"
  })
}

test "a loan in has to fit, and doesn't make the player the club's" {
  with_server(() => {
    club = set_up_january()
    path = build(club.analyst, [berg_loan(11_400_000)])
    expect club.analyst.get(path).text_at("moves.0.type") == "loan_in"
    expect club.analyst.get("{path}/assessment").json_at("fits") == "true"
    expect conflict(commit(club.director, build(club.analyst, [berg_loan(11_400_001)])))
      == "over_cap"

    club.make([berg_loan(6_000_000)])
    expect club.figures("loan_fees_paid") == (2_000_000, 4_000_000)
    expect headroom(club.director, 2027) == Cases(5_400_000, 6_600_000)
    expect club.finance.get("/players/kai-berg").body
      == `{"version":1,"name":"A Newcomer","extensions":[],"bonuses":[],"loans_out":[],`
        + `"loan_in":{"fee":6000000,"contract":{"from":"2027-01","until":"2028-06",`
        + `"yearly_wage":2400000,"relegation_wage_cut_percent":50}},"sell_on_percent":0}`

    for move in [
      sell("kai-berg", "2027-08", 1),
      extend("kai-berg", term("2028-07", "2029-06")),
      lend("kai-berg", "2027-08", "2027-12"),
      bonus("kai-berg", "2027-08", 1),
    ] {
      expect club.refusal([move]) == "not_owned"
    }
  })
}

test "buying a borrowed player stops his loan, and makes him like any other" {
  with_server(() => {
    club = set_up_january()
    club.make([berg_loan(6_000_000)])
    history = club.finance.get("/players/kai-berg").json_at("loan_in")
    contract = Term { ..term("2027-04", "2029-03", 3_000_000), relegation_wage_cut_percent: 50 }
    purchase = sign("kai-berg", 2_400_000, contract)
    club.make([purchase])

    record = club.finance.get("/players/kai-berg")
    expect record.text_at("name") == "A Newcomer" and record.json_at("loan_in") == history
    expect club.figures("wages").0 == 6_350_000 and club.figures("amortisation").0 == 10_300_000
    expect club.figures("loan_fees_paid") == (6_000_000, 0)
    expect headroom(club.director, 2028) == Cases(0, 2_625_000)
    expect club.analyst.post("/packages", draft([sell("kai-berg", "2027-08", 1)])).status() == 201
    for again in [purchase, berg_loan(1)] { expect club.refusal([again]) == "player_exists" }
  })
}

const bad_shares: List<Text> = ["-1", "101", "12.5", "null", `"10"`, "true"]

test "finance records a sale that owes a sell-on share, and corrects the share afterwards" {
  with_server(() => {
    (club, path) = (set_up_january(sell_on_percent: 20), "/players/ade-okoro")
    sale = raw(`{"month":"2026-01","price":60000000}`)
    sold = club.finance.put(path, added(club.finance.get(path).body, "sale", sale))
    expect sold.int_at("sell_on_percent") == 20
    expect club.figures("sell_on_paid", 2025) == (4_000_000, 0)
    expect headroom(club.director, 2026) == Cases(73_500_000, 73_500_000)

    corrected = changed(sold.body, "sell_on_percent", 25)
    expect club.finance.put(path, corrected).status() == 200
    expect club.analyst.get("/players").int_at("players.0.sell_on_percent") == 25
    expect club.figures("sell_on_paid", 2025) == (5_000_000, 0)
    expect headroom(club.director, 2026) == Cases(72_500_000, 72_500_000)
  })
}

test "a record's sell-on share is a whole percentage, and 0 if he's only borrowed" {
  with_server(() => {
    finance = set_up_january(sell_on_percent: 20).finance
    deal = `{"fee":1,"contract":{"from":"2027-01","until":"2027-06","yearly_wage":1}}`
    (owned, borrowed) = (added(deal, "name", "Bo"), added(`{"name":"Cy"}`, "loan_in", raw(deal)))
    for bad in bad_shares {
      expect finance.put("/players/bo", added(owned, "sell_on_percent", raw(bad))).status() == 400
    }

    refused = finance.put("/players/cy", added(borrowed, "sell_on_percent", 10))
    expect refused.status() == 400 and refused.contains("sell-on share while he's only borrowed")
    expect finance.put("/players/cy", added(borrowed, "sell_on_percent", 0)).status() == 201
    expect finance.put("/players/bo", added(owned, "sell_on_percent", 100)).status() == 201
    expect finance.put("/players/di", owned).int_at("sell_on_percent") == 0
  })
}

test "a sale's sell-on share comes out of the headroom, and can't be spent" {
  with_server(() => {
    club = set_up_january(sell_on_percent: 20)
    path = build(club.analyst, [sell("ade-okoro", "2027-01", 50_000_000)])
    shown = club.director.get("{path}/assessment")
    expect shown.int_at("periods.1.staying_up.headroom") == 60_500_000
    expect shown.int_at("periods.1.relegated.headroom") == 58_500_000
    expect headroom(club.director, 2027) == Cases(15_000_000, 15_000_000)

    expect commit(club.director, path).status() == 200
    if each(false, true) {
      kill()
      start([])
    }

    expect headroom(club.director, 2027) == Cases(60_500_000, 58_500_000)
    expect club.figures("sale_proceeds") == (50_000_000, 0)
    expect club.figures("book_value_sold") == (25_000_000, 0)
    report = club.director.get("/headroom")
    for season in 2024..=2032 {
      expect report.int_at("seasons.{season - 2024}.squad.sell_on_paid")
        == if season == 2026 { 2_000_000 } else { 0 }
    }

    too_dear = build(club.analyst, [sign("bo", 58_500_001, until_june())])
    expect conflict(commit(club.director, too_dear)) == "over_cap"
    club.make([sign("bo", 58_500_000, until_june())])
  })
}

test "a sale owes a share only above the fee, whatever the book value" {
  with_server(() => {
    club = set_up_january(sell_on_percent: 20)
    (price, owed) = each((30_000_000, 0), (40_000_000, 0), (40_000_001, 1))
    club.make([sell("ade-okoro", "2027-01", price)])
    expect club.figures("sell_on_paid") == (owed, 0)
  })
}

test "an extension and a loan leave the sell-on share alone" {
  with_server(() => {
    club = set_up_january(sell_on_percent: 20)
    extension = Term { ..term("2027-01", "2030-06", 5_000_000), relegation_wage_cut_percent: 40 }
    club.make([
      extend("ade-okoro", extension),
      okoro_loan(),
      sell("ade-okoro", "2027-07", 45_000_000),
    ])
    expect club.figures("sell_on_paid") == (0, 1_000_000)
  })
}

test "a sale with a sell-on share is committed at its lowest price, and not at a pound less" {
  with_server(() => {
    club = set_up_january(sell_on_percent: 20)
    signing = sign("bo", 58_500_000, until_june())
    path = build(club.analyst, [signing, sell("ade-okoro", "2027-01", 49_999_999)])
    shown = club.analyst.get("{path}/assessment")
    expect shown.int_at("sales.0.lowest_price") == 50_000_000
    expect shown.int_at("sales.0.lowest_price_staying_up") == 47_500_000
    expect conflict(commit(club.director, path)) == "over_cap"
    club.make([signing, sell("ade-okoro", "2027-01", 50_000_000)])
  })
}

test "buying a borrowed player puts the signing's sell-on share on his record" {
  with_server(() => {
    club = set_up_january(sell_on_percent: 20)
    path = build(club.analyst, [
      borrow("kai-berg", 1_000_000, term("2027-01", "2027-06", 1_000_000)),
      sign("kai-berg", 2_000_000, term("2027-04", "2029-03", 1_000_000), 15),
      sell("kai-berg", "2027-08", 6_000_000),
    ])
    if each(false, true) {
      kill()
      start([])
    }

    expect club.director.get(path).int_at("moves.1.sell_on_percent") == 15
    expect commit(club.director, path).status() == 200
    expect club.finance.get("/players/kai-berg").int_at("sell_on_percent") == 15
    expect club.figures("sell_on_paid") == (0, 600_000)
  })
}

test "a signing's sell-on share is a whole percentage, and a loan in has none" {
  with_server(() => {
    analyst = set_up_january(sell_on_percent: 20).analyst
    signing = draft([sign("bo", 1, until_june())])
    (borrowing, share) = (draft([berg_loan(1)]), "moves.0.sell_on_percent")
    for bad in bad_shares {
      expect analyst.post("/packages", changed(signing, share, raw(bad))).status() == 400
    }

    with_share = changed(borrowing, share, 10)
    for reply in [
      analyst.post("/packages", with_share),
      analyst.put(build(analyst, []), added(with_share, "version", 1)),
    ] {
      expect reply.status() == 400 and reply.contains("a loan can't have a sell-on share")
    }

    for good in [signing, borrowing] {
      for sent in [good, without(good, [share])] {
        expect analyst.post("/packages", sent).int_at(share) == 0
      }
    }
  })
}

test "a signing doesn't buy a borrowed player who has his id and another name" {
  with_server(() => {
    club = set_up_january()
    john = sign("j-smith", 14_000_000, until_june(), name: "John Smith")
    path = build(club.analyst, [john])
    club.make([borrow("j-smith", 10_000_000, until_june(4_000_000), "James Smith")])
    record = club.finance.get("/players/j-smith").body

    expect club.obstacle(path) == "player_exists" and club.refusal([john]) == "player_exists"
    expect club.finance.get("/players/j-smith").body == record
    expect headroom(club.director, 2027).worse() == 3_000_000

    james = sign("j-smith", 14_000_000, until_june(), name: "James Smith")
    expect club.analyst.put(path, revision([james])).status() == 200
    expect commit(club.director, path, 2).status() == 200
    expect headroom(club.director, 2027).worse() == 1_000_000
  })
}

test "a trial for a deleted player doesn't act on whoever has his id now, until it's revised" {
  with_server(() => {
    club = set_up_january()
    club.enter("j-smith", "John Smith", 2_000_000)
    moves = [sell("j-smith", "2027-03", 3_000_000)]
    path = build(club.analyst, moves)
    expect club.finance.delete("/players/j-smith").status() == 204
    club.enter("j-smith", each("John Smith", "James Smith"), 5_000_000)
    expect club.obstacle(path) == "no_such_player"

    kill()
    start([])
    expect club.obstacle(path) == "no_such_player"
    expect headroom(club.director, 2027).worse() == 10_000_000
    expect club.analyst.put(path, revision(moves)).status() == 200
    expect commit(club.director, path, 2).status() == 200
    expect headroom(club.director, 2027).worse() == 13_000_000
  })
}

test "a correction or a committed deal doesn't make a player someone else" {
  with_server(() => {
    club = set_up_january()
    club.enter("j-smith", "John Smith", 2_000_000)
    path = build(club.analyst, [sell("j-smith", "2027-03", 3_000_000)])
    record = club.finance.get("/players/j-smith").body
    corrected = changed(changed(record, "name", "James Smith"), "fee", 5_000_000)
    expect club.finance.put("/players/j-smith", corrected).status() == 200
    if each(false, true) { club.make([bonus("j-smith", "2027-01", 0)]) }

    expect commit(club.director, path).status() == 200
    expect headroom(club.director, 2027).worse() == 13_000_000
  })
}

type Arrival = entered_as_bought | entered_as_borrowed | borrowed_in_a_package
type Plan = signing | sale

// `turn_over` deletes bo if he's in the books, and otherwise gives his id to someone new.
type Event = turn_over(Arrival) | correct | save(Plan) | revise(Plan) | crash

fn Club.add_bo(self, arrival: Arrival) {
  match arrival {
    :entered_as_bought => @enter("bo", "Bo", 1)
    :entered_as_borrowed => {
      loan_in = LoanIn { fee: 1, contract: until_june() }
      record = json.encode(Player { name: "Bo", fee: none, contract: none, loan_in })
      expect @finance.put("/players/bo", record).status() == 201
    }
    :borrowed_in_a_package => @make([borrow("bo", 1, until_june(), "Bo")])
  }
}

fn Plan.moves(self) -> List<Move> {
  move = match self {
    :signing => sign("bo", 1, until_june(), name: "Bo")
    :sale => sell("bo", "2027-03", 1)
  }

  [bonus("ade-okoro", "2027-01", 1), move]
}

// What a new package would be refused for, given how the bo in the books came there.
table refusal_of(plan: Plan, bo: Arrival?) -> Text? {
  :signing | some(:entered_as_bought) => "player_exists"
  :signing | _                        => none
  :sale    | some(:entered_as_bought) => none
  :sale    | some(_)                  => "not_owned"
  :sale    | none                     => "no_such_player"
}

// Rule 13. Every bo has the same name, and is known here by the event that brought him.
test "however an id changes hands, a trial acts only on the player it was saved for" (
  events: [Event; 20],
) {
  set_time_limit(5m)
  with_server(() => {
    club = set_up_january()
    var bo: Arrival? = none, latest = -1, trials = List<(Plan, Text, Int?)>()
    for at, event in events {
      match event {
        :turn_over(arrival) => if bo is none {
          club.add_bo(arrival)
          bo = arrival
          latest = at
        } else if bo != :borrowed_in_a_package {
          expect club.finance.delete("/players/bo").status() == 204
          bo = none
        }
        :correct => if bo is not none {
          expect club.finance.put("/players/bo", club.finance.get("/players/bo").body).status()
            == 200
        }
        :save(plan) => if refusal_of(plan, bo) is none {
          trials.push((plan, build(club.analyst, plan.moves()), bo.map(_ => latest)))
        }
        :revise(plan) => if refusal_of(plan, bo) is none and trials.pop() is some((_, path, _)) {
          version = club.analyst.get(path).int_at("version")
          expect club.analyst.put(path, revision(plan.moves(), version)).status() == 200
          trials.push((plan, path, bo.map(_ => latest)))
        }
        :crash => {
          kill()
          start([])
        }
      }

      for (plan, path, saved_for) in trials {
        is_replaced = saved_for is some(meant) and meant != latest
        expected: Text? = if is_replaced { "no_such_player" } else { refusal_of(plan, bo) }
        if expected is some(code) {
          expect club.obstacle(path) == code
        } else {
          expect club.director.get("{path}/assessment").status() == 200
        }
      }
    }
  })
}

// With `only: []` there are no faults, and just the order of the server's tasks changes.
test "when directors race for the same headroom or the same player, only one wins" {
  with_server(() => {
    Club { admin, analyst, director, .. } = set_up_club()
    directors = [director, hire(admin, "don", "director").0]
    move = each(
      bonus("ade", "2027-01", 20),
      sell("ade", "2027-01", 0),
      lend("ade", "2027-01", "2027-06", 5),
    )
    paths = [build(analyst, [move]), build(analyst, [move])]
    promised = analyst.get("{paths[0]}/assessment").int_at("periods.2.relegated.headroom")
    statuses =
      simulate(only: [], () => tasks.map_index(2, i => commit(directors[i], paths[i]).status()))
    expect statuses.sorted() == [200, 409] and headroom(analyst, 2028).relegated == promised
  })
}

// Each run has a different fault: a crash, a power loss, a full disk or a failed sync.
test "whatever fails, a commit is saved whole or not at all, and a retry doesn't repeat it" {
  set_time_limit(5m)
  with_server(() => {
    Club { analyst, director, .. } = set_up_club()
    path = build(analyst, [sign("bo", 10, until_june()), bonus("ade", "2027-01", 1)])
    reply = simulate(() => commit(director, path))

    is_committed = analyst.get(path).contains("committed_at")
    if reply.end is :status(200) { expect is_committed }
    expect headroom(analyst, 2028).relegated == if is_committed { 25 } else { 36 }
    expect commit(director, path).status() == if is_committed { 409 } else { 200 }
    expect headroom(analyst, 2028).relegated == 25
  })
}

// This fails if a generated request breaks a rule in state.stet, causes a panic or gets a 500.
test "no sequence of requests breaks a rule" (seed: request_search.Seed) {
  set_time_limit(5m)
  request_search.run(with_server, seed, set_up_team)
}
