import ./fixtures { bonus, extend, sample_books, sell, sign, term }
import ./moves { Move, after_moves }
import ./outlook { Books }
import ./units { Pounds }

fn assessed(moves: [Move], books: Books = sample_books()) -> Assessment {
  assess(books.outlook(), after_moves(books, moves).outlook(), moves)
}

fn affected(moves: [Move]) -> List<Int> {
  assessed(moves).periods.map(period => period.last_season)
}

test "a package affects each period that has a season which it changes" {
  expect affected([]) == []
  expect affected([bonus("ade", "2027-07", 1)]) == [2027, 2028, 2029]
  expect affected([sign("bo", 9, term("2027-01", "2028-06"))]) == [2026, 2027, 2028, 2029]
  expect affected([extend("ade", term("2029-07", "2030-06", 1))]) == [2029, 2030, 2031]
}

test "a sale affects its periods even at the price that leaves them as they were" {
  // In its last month, ade's contract has 1 of fee and 1 of wages to come, or 0 if relegated.
  period = assessed([sell("ade", "2029-06", 0)]).periods[0]
  expect period.last_season == 2028
    and period.relegated.headroom == period.relegated.headroom_before
}

test "a package fits up to the last pound of headroom, in whichever scenario has less" {
  // The period that ends in 2028 has 54 if the club stays up, and 36 if it doesn't.
  expect assessed([bonus("ade", "2027-01", 36)]).fits
  over = assessed([bonus("ade", "2027-01", 37)])
  expect not over.fits
  expect over.periods[2].staying_up
    == Effect { permitted_loss: 150, headroom_before: 54, headroom: 17 }
  expect over.periods[2].relegated
    == Effect { permitted_loss: 130, headroom_before: 36, headroom: -1 }

  var books = sample_books()
  books.forecasts[2028].staying_up.revenue -= 50
  expect assessed([bonus("ade", "2027-01", 4)], books).fits
  expect not assessed([bonus("ade", "2027-01", 5)], books).fits
}

test "a period that's over the cap stops only the packages that affect it" {
  var books = sample_books()
  books.forecasts[2024].staying_up.other_costs += 1_000
  expect assessed([bonus("ade", "2027-07", 1)], books).fits
  expect not assessed([sell("ade", "2027-01", 500)], books).fits
}

test "a cost can't be hidden beyond the forecasts" {
  late = assessed([sign("bo", 1, term("2030-07", "2032-06", 1))])
  expect not late.fits and late.missing_forecasts == [2032, 2033]
  expect not assessed([sign("bo", 1, term("2100-06", "2100-06"))]).fits

  var books = sample_books()
  books.forecasts[2028].relegated = none
  half_known = assessed([bonus("ade", "2027-01", 1)], books)
  expect not half_known.fits and half_known.missing_forecasts == [2028]
}

fn swap_at(price: Pounds) -> List<Move> {
  [sign("bo", 90, term("2027-01", "2027-06")), sell("ade", "2027-01", price)]
}

test "the lowest price fits and a pound less doesn't, whatever price was tried" {
  // 2026 loses 136: 10 of trading, 90 for bo, and 30 of fee and 6 of wages for ade. If the club
  // goes down, the period that ends in 2027 may lose 140, and its other seasons lose 32 and 15.
  price = each(0, 28, 5_000)
  expect assessed(swap_at(price)).sales
    == [Quote { player: "ade", price, lowest_price: 43, lowest_price_staying_up: 28 }]
  expect assessed(swap_at(43)).fits and not assessed(swap_at(42)).fits
}

test "the lowest price is 0 if the player could be given away" {
  expect assessed([sell("ade", "2027-01", 9)]).sales[0].lowest_price == 0
}

test "no price helps a period that doesn't have the sale, or that has no forecast" {
  too_late = assessed([bonus("ade", "2027-01", 77), sell("ade", "2027-07", 5_000)]).sales[0]
  expect too_late.lowest_price is none and too_late.lowest_price_staying_up is none

  var books = sample_books()
  books.forecasts[2030].relegated = none
  unknown = assessed([sell("ade", "2027-01", 9)], books).sales[0]
  expect unknown.lowest_price is none and unknown.lowest_price_staying_up == 0
}

test "each sale is priced with the others as they are" {
  moves = swap_at(10) + [sell("bo", "2027-03", 20)]
  expect assessed(moves).sales.map(sale => sale.lowest_price else -1) == [23, 33]
}
