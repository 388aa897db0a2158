// Sell-on shares, on finance's records and in packages.
import server/scenarios { kill, start }
import ../fixtures { berg_loan, borrow, extend, okoro_loan, sell, sign, term, until_june }
import ../main { with_server }
import ../player { Term }
import ./bodies { added, changed, raw, without }
import ./club { Cases, build, commit, conflict, draft, headroom, set_up_january }

with scenarios

const bad_shares: List<Text> = ["-1", "101", "12.5", "null", `"10"`, "true"]

test "finance records a sale that owes a sell-on share, and corrects the share afterwards" {
  with_server(() => {
    (club, path) = (set_up_january(sell_on_percent: 20), "/players/ade-okoro")
    sale = raw(`{"month":"2026-01","price":60000000}`)
    sold = club.finance.put(path, added(club.finance.get(path).body, "sale", sale))
    expect sold.int_at("sell_on_percent") == 20
    expect club.figures("sell_on_paid", 2025) == (4_000_000, 0)
    expect headroom(club.director, 2026) == Cases(73_500_000, 73_500_000)

    corrected = changed(sold.body, "sell_on_percent", 25)
    expect club.finance.put(path, corrected).status() == 200
    expect club.analyst.get("/players").int_at("players.0.sell_on_percent") == 25
    expect club.figures("sell_on_paid", 2025) == (5_000_000, 0)
    expect headroom(club.director, 2026) == Cases(72_500_000, 72_500_000)
  })
}

test "a record's sell-on share is a whole percentage, and 0 if he's only borrowed" {
  with_server(() => {
    finance = set_up_january(sell_on_percent: 20).finance
    deal = `{"fee":1,"contract":{"from":"2027-01","until":"2027-06","yearly_wage":1}}`
    (owned, borrowed) = (added(deal, "name", "Bo"), added(`{"name":"Cy"}`, "loan_in", raw(deal)))
    for bad in bad_shares {
      expect finance.put("/players/bo", added(owned, "sell_on_percent", raw(bad))).status() == 400
    }

    refused = finance.put("/players/cy", added(borrowed, "sell_on_percent", 10))
    expect refused.status() == 400 and refused.contains("sell-on share while he's only borrowed")
    expect finance.put("/players/cy", added(borrowed, "sell_on_percent", 0)).status() == 201
    expect finance.put("/players/bo", added(owned, "sell_on_percent", 100)).status() == 201
    expect finance.put("/players/di", owned).int_at("sell_on_percent") == 0
  })
}

test "a signing's sell-on share is a whole percentage, and a loan in has none" {
  with_server(() => {
    analyst = set_up_january(sell_on_percent: 20).analyst
    signing = draft([sign("bo", 1, until_june())])
    (borrowing, share) = (draft([berg_loan(1)]), "moves.0.sell_on_percent")
    for bad in bad_shares {
      expect analyst.post("/packages", changed(signing, share, raw(bad))).status() == 400
    }

    with_share = changed(borrowing, share, 10)
    for reply in [
      analyst.post("/packages", with_share),
      analyst.put(build(analyst, []), added(with_share, "version", 1)),
    ] {
      expect reply.status() == 400 and reply.contains("a loan can't have a sell-on share")
    }

    for good in [signing, borrowing] {
      for sent in [good, without(good, [share])] {
        expect analyst.post("/packages", sent).int_at(share) == 0
      }
    }
  })
}

test "buying a borrowed player puts the signing's sell-on share on his record" {
  with_server(() => {
    club = set_up_january(sell_on_percent: 20)
    path = build(club.analyst, [
      borrow("kai-berg", 1_000_000, term("2027-01", "2027-06", 1_000_000)),
      sign("kai-berg", 2_000_000, term("2027-04", "2029-03", 1_000_000), 15),
      sell("kai-berg", "2027-08", 6_000_000),
    ])
    if each(false, true) {
      kill()
      start([])
    }

    expect club.director.get(path).int_at("moves.1.sell_on_percent") == 15
    expect commit(club.director, path).status() == 200
    expect club.finance.get("/players/kai-berg").int_at("sell_on_percent") == 15
    expect club.figures("sell_on_paid") == (0, 600_000)
  })
}

test "a sale's sell-on share comes out of the headroom, and can't be spent" {
  with_server(() => {
    club = set_up_january(sell_on_percent: 20)
    path = build(club.analyst, [sell("ade-okoro", "2027-01", 50_000_000)])
    shown = club.director.get("{path}/assessment")
    expect shown.int_at("periods.1.staying_up.headroom") == 60_500_000
    expect shown.int_at("periods.1.relegated.headroom") == 58_500_000
    expect headroom(club.director, 2027) == Cases(15_000_000, 15_000_000)

    expect commit(club.director, path).status() == 200
    if each(false, true) {
      kill()
      start([])
    }

    expect headroom(club.director, 2027) == Cases(60_500_000, 58_500_000)
    expect club.figures("sale_proceeds") == (50_000_000, 0)
    expect club.figures("book_value_sold") == (25_000_000, 0)
    report = club.director.get("/headroom")
    for season in 2024..=2032 {
      expect report.int_at("seasons.{season - 2024}.squad.sell_on_paid")
        == if season == 2026 { 2_000_000 } else { 0 }
    }

    too_dear = build(club.analyst, [sign("bo", 58_500_001, until_june())])
    expect conflict(commit(club.director, too_dear)) == "over_cap"
    club.make([sign("bo", 58_500_000, until_june())])
  })
}

test "a sale owes a share only above the fee, whatever the book value" {
  with_server(() => {
    club = set_up_january(sell_on_percent: 20)
    (price, owed) = each((30_000_000, 0), (40_000_000, 0), (40_000_001, 1))
    club.make([sell("ade-okoro", "2027-01", price)])
    expect club.figures("sell_on_paid") == (owed, 0)
  })
}

test "an extension and a loan leave the sell-on share alone" {
  with_server(() => {
    club = set_up_january(sell_on_percent: 20)
    extension = Term { ..term("2027-01", "2030-06", 5_000_000), relegation_wage_cut_percent: 40 }
    club.make([
      extend("ade-okoro", extension),
      okoro_loan(),
      sell("ade-okoro", "2027-07", 45_000_000),
    ])
    expect club.figures("sell_on_paid") == (0, 1_000_000)
  })
}

test "a sale with a sell-on share is committed at its lowest price, and not at a pound less" {
  with_server(() => {
    club = set_up_january(sell_on_percent: 20)
    signing = sign("bo", 58_500_000, until_june())
    path = build(club.analyst, [signing, sell("ade-okoro", "2027-01", 49_999_999)])
    shown = club.analyst.get("{path}/assessment")
    expect shown.int_at("sales.0.lowest_price") == 50_000_000
    expect shown.int_at("sales.0.lowest_price_staying_up") == 47_500_000
    expect conflict(commit(club.director, path)) == "over_cap"
    club.make([signing, sell("ade-okoro", "2027-01", 50_000_000)])
  })
}
