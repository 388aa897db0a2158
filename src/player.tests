import ./fixtures { ended, loan, month, term }

fn bought(fee: Pounds, from: Str, until: Str) -> Player {
  Player { name: "Ade Okoro", fee, contract: term(from, until) }
}

// What's written off in each season from 2026 to 2031.
fn write_offs(player: Player) -> List<Int> {
  List.filled_by(
    6,
    i => player.costs_in(2026 + i).amortisation + player.costs_in(2026 + i).book_value_sold,
  )
}

test "a fee is spread over the months of the contract" {
  expect write_offs(bought(500, "2026-07", "2031-06")) == [100, 100, 100, 100, 100, 0]
  expect write_offs(bought(450, "2027-01", "2031-06")) == [50, 100, 100, 100, 100, 0]
  expect write_offs(bought(450, "2027-06", "2027-06")) == [450, 0, 0, 0, 0, 0]
}

test "a fee that doesn't divide evenly is still written off in full" {
  expect write_offs(bought(100, "2026-07", "2029-06")) == [33, 33, 34, 0, 0, 0]
}

test "an extension spreads what's left over the new term" {
  player = bought(400, "2026-07", "2030-06")
  expect write_offs(Player { ..player, extensions: [term("2028-07", "2032-06")] })
    == [100, 100, 50, 50, 50, 50]

  // Nothing is left for one that starts as the contract ends.
  expect write_offs(Player { ..player, extensions: [term("2030-07", "2032-06")] })
    == [100, 100, 100, 100, 0, 0]
}

test "a sale writes off the rest, and a later extension lapses" {
  player = Player {
    ..bought(400, "2026-07", "2030-06"),
    extensions: [term("2028-07", "2032-06")],
    sale: Sale { month: month("2028-01"), price: 7 },
  }

  expect write_offs(player) == [100, 300, 0, 0, 0, 0]
  expect player.costs_in(2027).book_value_sold == 250
}

fn is_read(contract: Str, more: Str) -> Bool {
  json.try_decode<Player>(`{"name":"A","fee":1,"contract":` + contract + more + "}") is not none
}

test "dates that make no sense are refused as they're read" {
  contract = `{"from":"2026-07","until":"2028-06","yearly_wage":1}`
  expect is_read(contract, "")
  expect not is_read(`{"from":"2026-07","until":"2026-06","yearly_wage":1}`, "")
  expect not is_read(`{"from":"2000-06","until":"2026-06","yearly_wage":1}`, "")
  expect not is_read(`{"from":"2026-07","until":"2100-07","yearly_wage":1}`, "")
  expect is_read(contract, `,"extensions":[{"from":"2028-07","until":"2029-06","yearly_wage":1}]`)
  expect not is_read(
    contract,
    `,"extensions":[{"from":"2028-08","until":"2029-06","yearly_wage":1}]`,
  )
  expect not is_read(
    contract,
    `,"extensions":[{"from":"2026-07","until":"2029-06","yearly_wage":1}]`,
  )
  expect not is_read(
    contract,
    `,"extensions":[{"from":"2027-07","until":"2028-06","yearly_wage":1}]`,
  )
  expect is_read(contract, `,"sale":{"month":"2028-06","price":1}`)
  expect not is_read(contract, `,"sale":{"month":"2028-07","price":1}`)
  expect not is_read(contract, `,"sale":{"month":"2026-06","price":1}`)
  expect is_read(contract, `,"bonuses":[{"month":"2028-06","amount":1}]`)
  expect not is_read(contract, `,"bonuses":[{"month":"2028-07","amount":1}]`)
}

fn Player.costs_in(self, season: Season) -> Costs { @costs()[season - first_season] }

test "wages follow the term that's in force, and stop at a sale" {
  player = Player {
    ..bought(0, "2027-01", "2029-06"),
    contract: Term { ..term("2027-01", "2029-06", 1200), relegation_wage_cut_percent: 25 },
    extensions: [term("2027-10", "2030-06", 2400)],
    sale: Sale { month: month("2028-08"), price: 7 },
  }

  expect List.filled_by(5, i => player.costs_in(2025 + i).wages) == [0, 600, 2100, 200, 0]
  expect player.costs_in(2027).wages_if_relegated == 2025
  expect player.costs_in(2028)
    == Costs { wages: 200, wages_if_relegated: 200, sale_proceeds: 7, players_sold: 1 }
}

test "a bonus counts in its own season, unless the player has been sold before its month" {
  bonuses = [("2027-06", 1), ("2027-07", 10), ("2028-01", 100), ("2028-02", 1000)]
  player = Player {
    ..bought(0, "2026-07", "2029-06"),
    bonuses: bonuses.map(((due, amount)) => Bonus { month: month(due), amount }),
    sale: Sale { month: month("2028-01"), price: 0 },
  }

  expect (player.costs_in(2026).bonuses, player.costs_in(2027).bonuses) == (1, 110)
}

// The loan fees received in each season from 2026 to 2029.
fn received(lent: LoanOut, sold_in: Str = "2031-06") -> List<Int> {
  sale = Sale { month: month(sold_in), price: 0 }
  player = Player { ..bought(0, "2026-07", "2031-06"), loans_out: [lent], sale }
  List.filled_by(4, i => player.costs_in(2026 + i).loan_fees_received)
}

test "a loan's fee is spread over its months, and the rest counts in the month that it stops" {
  lent = loan("2027-07", "2030-06", 100)
  expect received(lent) == [0, 33, 33, 34]
  expect received(lent, sold_in: "2030-07") == [0, 33, 33, 34]
  expect received(ended(lent, "2028-07")) == [0, 33, 67, 0]
  expect received(ended(lent, "2029-07"), sold_in: "2028-07") == [0, 33, 67, 0]
  expect received(ended(lent, "2027-08"), sold_in: "2028-07") == [0, 100, 0, 0]
}

test "a loan that stops by its first month is cancelled" {
  lent = loan("2027-07", "2030-06", 100)
  expect received(ended(lent, "2027-07")) == [0, 0, 0, 0]
  expect received(lent, sold_in: each("2027-07", "2026-08")) == [0, 0, 0, 0]
}

test "what the club still pays a lent player is rounded up once a season" {
  player = Player {
    ..bought(0, "2026-07", "2027-06"),
    contract: Term { ..term("2026-07", "2027-06", 12), relegation_wage_cut_percent: 50 },
    loans_out: [loan("2027-01", "2027-06", 0, 97), loan("2026-07", "2026-12", 0, 80)],
  }

  // It pays 1.20 and 0.18, or half of that.
  expect player.costs_in(2026) == Costs { wages: 2, wages_if_relegated: 1 }
}

data Lent is Json { loans_out: List<LoanOut> }

fn are_read(loans_out: List<LoanOut>) -> Bool {
  lent = json.encode(Lent { loans_out })
  extended = `,"extensions":[{"from":"2028-07","until":"2029-06","yearly_wage":1}],`
  is_read(`{"from":"2026-07","until":"2028-06","yearly_wage":1}`, extended + lent[1..lent.size - 1])
}

test "a record's loans out are under contract, share no month, and number at most 20" {
  expect are_read([loan("2026-07", "2029-06")])
  expect not are_read([loan("2026-06", "2029-06")])
  expect not are_read([ended(loan("2026-07", "2029-07"), "2027-01")])

  (year, summer) = (loan("2027-01", "2027-12"), loan("2027-06", "2027-08"))
  expect not are_read(each([year, summer], [summer, year], [summer, ended(year, "2027-07")]))
  expect are_read(each([ended(year, "2027-06"), summer], [summer, ended(year, "2027-06")]))

  canceled = ended(summer, "2027-06")
  expect are_read(List.filled(19, canceled) + [year])
  expect not are_read(List.filled(20, canceled) + [year])
}

// A loan from 2026-07 to 2029-06, and any contract that buys him. Returns its fee and his wages in
// each of those seasons.
fn borrowed(ended_in: Month?, contract: Term? = none) -> List<(Int, Int)> {
  loan_in = LoanIn { fee: 100, contract: term("2026-07", "2029-06", 13), ended: ended_in }
  player = Player { name: "Kai Berg", fee: contract.map(_ => Pounds(0)), contract, loan_in }
  player.costs()[26..29].map(costs => (costs.loan_fees_paid, costs.wages))
}

test "a loan in costs its fee and its wage, until he's sent back or bought" {
  expect borrowed(none) == [(33, 13), (33, 13), (34, 13)]
  expect borrowed(none, term("2029-07", "2030-06")) == borrowed(none)
  expect borrowed(month("2027-07")) == [(33, 13), (67, 0), (0, 0)]
  expect borrowed(month("2026-07")) == [(0, 0), (0, 0), (0, 0)]
  expect borrowed(none, term(each("2026-07", "2026-01"), "2027-06", 5)) == [(0, 5), (0, 0), (0, 0)]

  // His 6.50 as a borrowed player and his 2.50 as a bought one are rounded together.
  bought = term("2027-01", "2030-06", 5)
  expect borrowed(month("2028-01"), bought) == [(100, 9), (0, 5), (0, 5)]
  expect borrowed(month("2026-08"), bought) == [(100, 4), (0, 5), (0, 5)]
}

test "a sale owes a share of the gain over the fee, rounded up, and changes no other line" {
  most = 100_000_000_000
  (fee, price, sell_on_percent, owed) = each(
    (400, 0, 20, 0),
    (400, 399, 100, 0),
    (400, 400, 100, 0),
    (400, 401, 1, 1),
    (400, 500, 0, 0),
    (400, 500, 20, 20),
    (400, 501, 20, 21),
    (0, most, 100, most),
  )
  sold = Player {
    ..bought(fee, "2026-07", "2030-06"),
    sale: Sale { month: month("2028-07"), price },
  }

  var expected = sold.costs()
  expected[2028 - first_season].sell_on_paid = owed
  expect Player { ..sold, sell_on_percent }.costs() == expected
}
