import ./fixtures { loan, month, sample_books, term }
import ./player { Bonus, LoanIn }

test "headroom is the cap less the losses of the period's seasons" {
  outlook = sample_books().outlook()
  expect outlook.headroom(2026, :staying_up) == 150 - 10 - 32 - 32
  expect outlook.headroom(2028, :staying_up) == 150 - 32 - 32 - 32
  expect outlook.headroom(2031, :staying_up) == 150 - 10 - 10 - 10
}

test "relegation changes the cap, trading and wages, but of unlisted seasons only the later ones" {
  outlook = sample_books().outlook()
  expect outlook.headroom(2026, :relegated) == outlook.headroom(2026, :staying_up)
  expect outlook.headroom(2027, :relegated) == 140 - 32 - 32 - 31
  expect outlook.headroom(2029, :relegated) == 120 - 31 - 31 - 15
}

test "a listed season is down in both scenarios, whether it's past, current or to come" {
  var books = sample_books()
  books.cap = Cap { ..books.cap, seasons_down: [each(2025, 2026, 2027)] }
  outlook = books.outlook()
  expect outlook.headroom(2027, :staying_up) == 140 - 32 - 32 - 31
  expect outlook.headroom(2027, :relegated)
    == if books.cap.seasons_down == [2027] { 140 - 32 - 32 - 31 } else { 130 - 32 - 31 - 31 }
}

test "neither half of a forecast stands in for the other" {
  var books = sample_books()
  books.cap = Cap { ..books.cap, seasons_down: [2024] }
  books.forecasts[2024].relegated = none
  books.forecasts[2027].staying_up = none
  outlook = books.outlook()
  expect outlook.season_loss(2024, each(Scenario.all)) is none
  expect outlook.season_loss(2027, :staying_up) is none
  expect outlook.season_loss(2027, :relegated) == 31
}

test "one season's profit offsets another's loss" {
  var books = sample_books()
  books.forecasts[2024] = Forecast { staying_up: Trading { revenue: 500, other_costs: 0 } }
  expect books.outlook().headroom(2026, :staying_up) == 150 + 500 - 32 - 32
}

test "a period has no headroom until each of its seasons has the forecast that it needs" {
  var books = sample_books()
  expect books.outlook().headroom(2032, :staying_up) is none

  for season in [2026, 2027] { books.forecasts[season].relegated = none }
  expect books.outlook().headroom(2026, :relegated) is not none
  expect books.outlook().headroom(2027, :staying_up) is not none
  expect books.outlook().headroom(2027, :relegated) is none
}

test "the most players at the highest amounts don't overflow" {
  most = 100_000_000_000
  bonuses = List.filled(100, Bonus { month: month("2026-07"), amount: most })
  star = Player { name: "A Star", fee: most, contract: term("2026-07", "2027-06", most), bonuses }
  books = Books {
    ..sample_books(),
    squad: Map.of_pairs(List.filled_by(2_000, i => ("p{i}", star))),
  }

  expect books.outlook().headroom(2026, :staying_up) == 150 - 30 - 2_000 * 102 * most
}

test "the most players on loan at the highest amounts don't overflow" {
  most = 100_000_000_000
  star = Player {
    name: "A Star",
    fee: 0,
    contract: term("2026-07", "2100-06", most),
    loans_out: [loan("2026-07", "2027-06", most, 99), loan("2027-07", "2100-06", most, 100)],
    loan_in: LoanIn { fee: most, contract: term("2024-07", "2100-06", most) },
  }

  books = Books {
    ..sample_books(),
    squad: Map.of_pairs(List.filled_by(2_000, i => ("p{i}", star))),
  }

  expect books.outlook().headroom(2026, :staying_up) == 150 - 30 - 2_000 * (2 * most + most / 100)
}
