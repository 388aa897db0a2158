// Loans out and in, on finance's records and in packages.
import server/scenarios { kill, start }
import ../fixtures {
  berg_loan, bonus, end_loan, extend, lend, okoro_loan, readme_swap, sell, sign, term,
}
import ../main { with_server }
import ../moves { Move }
import ../player { Term }
import ../units { Pounds }
import ./bodies { added, changed, raw, without }
import ./club { Cases, build, clear_history, commit, conflict, draft, headroom, set_up_january }

with scenarios

// The README's package, with the loan at index `at`.
fn swap_with_loan(at: Int, sold_in: Str, price: Pounds) -> List<Move> {
  var moves = readme_swap(sold_in, price)
  moves.insert(at, okoro_loan())
  moves
}

test "finance records a loan out, even in closed months" {
  with_server(() => {
    club = set_up_january()
    path = "/players/ade-okoro"
    record = club.finance.get(path).body
    lent = `{"from":"2026-01","until":"2026-12","fee":1200000,"borrower_pays_percent":100,`
      + `"ended":"2026-09"}`
    second = `{"from":"2026-08","until":"2026-12","fee":0,"borrower_pays_percent":0}`
    for loans in [
      changed(lent, "ended", "2027-01"),
      changed(lent, "ended", "2025-12"),
      "{lent},{second}",
      changed(second, "until", "2026-07"),
    ] {
      expect club.finance.put(path, changed(record, "loans_out", raw("[{loans}]"))).status() == 400
    }

    expect club.finance.put(path, changed(record, "loans_out", raw("[{lent}]"))).status() == 200
    if each(false, true) {
      kill()
      start([])
    }

    expect club.analyst.get(path).json_at("loans_out") == "[{lent}]"
    expect club.figures("loan_fees_received", 2025) == (600_000, 600_000)
    expect club.figures("wages", 2025) == (2_500_000, 4_166_667)
  })
}

test "a loan out adds its fee and the borrower's wages to the headroom, once it's committed" {
  with_server(() => {
    club = set_up_january()
    real = club.director.get("/headroom").body
    path = build(club.analyst, [okoro_loan()])
    expect club.analyst.get(path).json_at("moves.0")
      == `{"type":"loan_out","player":"ade-okoro","from":"2027-01","until":"2027-12",`
        + `"fee":3000000,"borrower_pays_percent":60}`

    shown = club.director.get("{path}/assessment")
    expect shown.json_at("fits") == "true"
    expect List.filled_by(
      shown.int_at("periods.size"),
      i => shown.int_at("periods.{i}.last_season"),
    ) == [2026, 2027, 2028, 2029]
    expect shown.int_at("periods.1.staying_up.headroom") == 21_000_000
    expect shown.int_at("periods.1.relegated.headroom") == 20_400_000
    expect club.director.get("/headroom").body == real
    expect headroom(club.director, 2027) == Cases(15_000_000, 15_000_000)

    expect commit(club.director, path).status() == 200
    expect headroom(club.director, 2027) == Cases(21_000_000, 20_400_000)
    expect club.figures("wages") == (3_500_000, 3_500_000)
    expect club.figures("wages_if_relegated") == (2_100_000, 2_100_000)
    expect club.figures("loan_fees_received") == (1_500_000, 1_500_000)
    expect club.figures("amortisation") == (10_000_000, 10_000_000)
  })
}

test "a recall brings the wages back, and the rest of the loan's fee forward" {
  with_server(() => {
    club = set_up_january()
    club.make([okoro_loan()])
    club.make([end_loan("ade-okoro", "2027-04")])
    expect club.figures("wages") == (4_250_000, 5_000_000)
    expect club.figures("loan_fees_received") == (3_000_000, 0)
    expect headroom(club.director, 2027) == Cases(18_750_000, 18_750_000)
    expect club.finance.get("/players/ade-okoro").text_at("loans_out.0.ended") == "2027-04"

    again = draft([lend("ade-okoro", "2027-04", "2027-12")])
    expect club.analyst.post("/packages", again).status() == 201
    expect club.refusal([lend("ade-okoro", "2027-03", "2027-12")]) == "loan_overlap"
    expect club.refusal([end_loan("ade-okoro", "2027-05")]) == "not_on_loan"
  })
}

test "a recall in the loan's first month leaves every figure as it was before the loan" {
  with_server(() => {
    club = set_up_january()
    real = club.director.get("/headroom").body
    club.make([okoro_loan()])
    club.make([end_loan("ade-okoro", "2027-01")])
    expect club.director.get("/headroom").body == real
  })
}

test "a lent player's lowest price allows for his sale ending or cancelling the loan" {
  with_server(() => {
    (club, at) = (set_up_january(), each(1, 2))
    canceled = build(club.analyst, swap_with_loan(1, "2027-01", 0))
    expect club.analyst.get("{canceled}/assessment").int_at("sales.0.lowest_price") == 16_500_000

    path = build(club.analyst, swap_with_loan(at, "2027-07", 14_499_999))
    shown = club.analyst.get("{path}/assessment")
    expect shown.int_at("sales.0.lowest_price") == 14_500_000
    expect shown.int_at("sales.0.lowest_price_staying_up") == 10_500_000
    expect conflict(commit(club.director, path)) == "over_cap"

    club.make(swap_with_loan(at, "2027-07", 14_500_000))
    expect club.figures("loan_fees_received") == (1_500_000, 1_500_000)
    expect club.figures("book_value_sold") == (0, 20_000_000)
    expect not club.finance.get("/players/ade-okoro").contains("ended")
  })
}

test "the borrower pays a share of the wage that's due after an extension" {
  with_server(() => {
    club = set_up_january()
    extension = Term { ..term("2027-07", "2030-06", 7_000_000), relegation_wage_cut_percent: 40 }
    club.make([
      extend("ade-okoro", extension),
      lend("ade-okoro", "2027-03", "2027-09", 1_000_000, 33),
    ])
    expect club.figures("wages") == (4_450_000, 6_422_500)
    expect club.figures("wages_if_relegated") == (2_670_000, 3_853_500)
    expect club.figures("loan_fees_received") == (571_428, 428_572)
  })
}

test "a loan out that can't be made, or makes no sense, isn't saved" {
  with_server(() => {
    club = set_up_january()
    expect club.refusal([lend("ade-okoro", "2026-12", "2027-12")]) == "month_closed"
    expect club.refusal([lend("ade-okoro", "2029-01", "2029-07")]) == "not_under_contract"
    expect club.refusal([sell("ade-okoro", "2027-07", 1), lend("ade-okoro", "2027-07", "2027-12")])
      == "already_sold"

    good = draft([okoro_loan()])
    for bad in [
      changed(good, "moves.0.borrower_pays_percent", 101),
      changed(good, "moves.0.until", "2026-12"),
      added(good, "moves.0.ended", "2027-04"),
    ] {
      expect club.analyst.post("/packages", bad).status() == 400
    }

    expect club.analyst.get("/packages").int_at("packages.size") == 0
  })
}

test "finance records a borrowed player, who has nothing of an owned one's" {
  with_server(() => {
    club = set_up_january()
    clear_history(club.finance, "/players/ade-okoro")
    expect club.finance.delete("/players/ade-okoro").status() == 204
    contract = raw(`{"from":"2026-01","until":"2027-12","yearly_wage":120}`)
    lent = raw(`{"from":"2026-01","until":"2027-12","fee":1,"borrower_pays_percent":1}`)
    borrowed = added(`{"name":"Kai Berg","loan_in":{"fee":24}}`, "loan_in.contract", contract)
    for bad in [
      added(borrowed, "sale", raw(`{"month":"2027-01","price":1}`)),
      added(borrowed, "bonuses", raw(`[{"month":"2027-01","amount":1}]`)),
      added(borrowed, "extensions", [contract]),
      added(borrowed, "loans_out", [lent]),
      added(borrowed, "fee", 1),
      added(borrowed, "contract", contract),
      added(borrowed, "loan_in.ended", "2025-12"),
      added(borrowed, "loan_in.ended", "2028-01"),
      without(borrowed, ["loan_in"]),
    ] {
      expect club.finance.put("/players/kai-berg", bad).status() == 400
    }

    sent_back = added(borrowed, "loan_in.ended", "2027-08")
    expect club.finance.put("/players/kai-berg", sent_back).status() == 201
    expect club.figures("loan_fees_paid") == (12, 6) and club.figures("wages") == (120, 10)

    record = club.finance.get("/players/kai-berg").body
    corrected = changed(record, "loan_in.ended", "2026-09")
    expect club.finance.put("/players/kai-berg", corrected).status() == 200
    expect club.figures("loan_fees_paid") == (18, 0) and club.figures("wages") == (20, 0)
    expect club.refusal([sell("kai-berg", "2027-01", 1)]) == "not_owned"
  })
}

test "a loan in has to fit, and doesn't make the player the club's" {
  with_server(() => {
    club = set_up_january()
    path = build(club.analyst, [berg_loan(11_400_000)])
    expect club.analyst.get(path).text_at("moves.0.type") == "loan_in"
    expect club.analyst.get("{path}/assessment").json_at("fits") == "true"
    expect conflict(commit(club.director, build(club.analyst, [berg_loan(11_400_001)])))
      == "over_cap"

    club.make([berg_loan(6_000_000)])
    expect club.figures("loan_fees_paid") == (2_000_000, 4_000_000)
    expect headroom(club.director, 2027) == Cases(5_400_000, 6_600_000)
    expect club.finance.get("/players/kai-berg").body
      == `{"version":1,"name":"A Newcomer","extensions":[],"bonuses":[],"loans_out":[],`
        + `"loan_in":{"fee":6000000,"contract":{"from":"2027-01","until":"2028-06",`
        + `"yearly_wage":2400000,"relegation_wage_cut_percent":50}},"sell_on_percent":0}`

    for move in [
      sell("kai-berg", "2027-08", 1),
      extend("kai-berg", term("2028-07", "2029-06")),
      lend("kai-berg", "2027-08", "2027-12"),
      bonus("kai-berg", "2027-08", 1),
    ] {
      expect club.refusal([move]) == "not_owned"
    }
  })
}

test "buying a borrowed player stops his loan, and makes him like any other" {
  with_server(() => {
    club = set_up_january()
    club.make([berg_loan(6_000_000)])
    history = club.finance.get("/players/kai-berg").json_at("loan_in")
    contract = Term { ..term("2027-04", "2029-03", 3_000_000), relegation_wage_cut_percent: 50 }
    purchase = sign("kai-berg", 2_400_000, contract)
    club.make([purchase])

    record = club.finance.get("/players/kai-berg")
    expect record.text_at("name") == "A Newcomer" and record.json_at("loan_in") == history
    expect club.figures("wages").0 == 6_350_000 and club.figures("amortisation").0 == 10_300_000
    expect club.figures("loan_fees_paid") == (6_000_000, 0)
    expect headroom(club.director, 2028) == Cases(0, 2_625_000)
    expect club.analyst.post("/packages", draft([sell("kai-berg", "2027-08", 1)])).status() == 201
    for again in [purchase, berg_loan(1)] { expect club.refusal([again]) == "player_exists" }
  })
}
