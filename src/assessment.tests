import ./fixtures { bonus, borrow, end_loan, extend, lend, month, sample_books, sell, sign, term }
import ./model
import ./moves { BadMove, Move, after_moves }
import ./outlook { Books, Cap, Forecast, PeriodLength, Trading }
import ./player { Percent, Player, Term }
import ./units { Month, Pounds, Season }

fn assessed(moves: [Move], books: Books = sample_books()) -> Assessment {
  assess(books, after_moves(books, moves), moves)
}

fn affected(moves: [Move]) -> List<Int> {
  assessed(moves).periods.map(period => period.last_season)
}

test "a package affects each period that has a season which it changes" {
  expect affected([]) == []
  expect affected([bonus("ade", "2027-07", 1)]) == [2027, 2028, 2029]
  expect affected([sign("bo", 9, term("2027-01", "2028-06"))]) == [2026, 2027, 2028, 2029]
  expect affected([extend("ade", term("2029-07", "2030-06", 1))]) == [2029, 2030, 2031]
}

test "a sale affects its periods even at the price that leaves them as they were" {
  // In its last month, ade's contract has 1 of fee and 1 of wages to come, or 0 if relegated.
  period = assessed([sell("ade", "2029-06", 0)]).periods[0]
  expect period.last_season == 2028
    and period.relegated.headroom == period.relegated.headroom_before
}

test "a replacement at exactly the same cost affects only the periods that have the sale" {
  (sale, contract) = (sell("ade", "2027-07", 20), term("2027-07", "2029-06", 12))
  same = Term { ..contract, relegation_wage_cut_percent: 50 }
  expect affected([sale, sign("bo", 20, same)]) == [2027, 2028, 2029]
  expect affected([sale, sign("bo", 20, Term { ..same, yearly_wage: 11 })])
    == [2027, 2028, 2029, 2030]
}

test "a package fits up to the last pound of headroom, in whichever scenario has less" {
  // The period that ends in 2028 has 54 if the club stays up, and 36 if it doesn't.
  expect assessed([bonus("ade", "2027-01", 36)]).fits
  over = assessed([bonus("ade", "2027-01", 37)])
  expect not over.fits
  expect over.periods[2].staying_up
    == Effect { permitted_loss: 150, headroom_before: 54, headroom: 17 }
  expect over.periods[2].relegated
    == Effect { permitted_loss: 130, headroom_before: 36, headroom: -1 }

  var books = sample_books()
  books.forecasts[2028].staying_up = Trading { revenue: 50, other_costs: 110 }
  expect assessed([bonus("ade", "2027-01", 4)], books).fits
  expect not assessed([bonus("ade", "2027-01", 5)], books).fits
}

test "a period that's over the cap stops only the packages that affect it" {
  var books = sample_books()
  books.forecasts[2024].staying_up = Trading { revenue: 100, other_costs: 1_110 }
  expect assessed([bonus("ade", "2027-07", 1)], books).fits
  expect not assessed([sell("ade", "2027-01", 500)], books).fits
}

test "a cost can't be hidden beyond the forecasts" {
  late = assessed([sign("bo", 1, term("2030-07", "2032-06", 1))])
  expect not late.fits and late.missing_forecasts == [2032, 2033]
  expect not assessed([sign("bo", 1, term("2100-06", "2100-06"))]).fits

  var books = sample_books()
  books.forecasts[2028].relegated = none
  half_known = assessed([bonus("ade", "2027-01", 1)], books)
  expect not half_known.fits and half_known.missing_forecasts == [2028]
}

fn swap_at(price: Pounds) -> List<Move> {
  [sign("bo", 90, term("2027-01", "2027-06")), sell("ade", "2027-01", price)]
}

test "the lowest price fits and a pound less doesn't, whatever price was tried" {
  // 2026 loses 136: 10 of trading, 90 for bo, and 30 of fee and 6 of wages for ade. If the club
  // goes down, the period that ends in 2027 may lose 140, and its other seasons lose 32 and 15.
  price = each(0, 28, 5_000)
  expect assessed(swap_at(price)).sales
    == [Quote { player: "ade", price, lowest_price: 43, lowest_price_staying_up: 28 }]
  expect assessed(swap_at(43)).fits and not assessed(swap_at(42)).fits
}

test "the lowest price covers the sell-on share, whatever price was tried" {
  // The club has to keep 43, which is 3 over ade's fee. Staying up takes 28, which owes nothing.
  (percent, lowest_price) =
    each((1, some(44)), (25, some(44)), (26, some(45)), (99, some(340)), (100, none))
  price = each(0, 41, 5_000)
  var books = sample_books()
  books.squad["ade"].sell_on_percent = percent
  expect assessed(swap_at(price), books).sales
    == [Quote { player: "ade", price, lowest_price, lowest_price_staying_up: 28 }]
}

test "with a share of 100%, the club can keep the fee and no more" {
  var books = sample_books()
  books.squad["ade"].sell_on_percent = 100
  (fee, lowest) = each((87, some(40)), (88, none))
  moves = [sign("bo", fee, term("2027-01", "2027-06")), sell("ade", "2027-01", 5_000)]
  expect assessed(moves, books).sales[0].lowest_price == lowest
}

test "the lowest price is 0 if the player could be given away" {
  expect assessed([sell("ade", "2027-01", 9)]).sales[0].lowest_price == 0
}

test "no price helps a period that doesn't have the sale, or that has no forecast" {
  too_late = assessed([bonus("ade", "2027-01", 77), sell("ade", "2027-07", 5_000)]).sales[0]
  expect too_late.lowest_price is none and too_late.lowest_price_staying_up is none

  var books = sample_books()
  books.forecasts[2030].relegated = none
  unknown = assessed([sell("ade", "2027-01", 9)], books).sales[0]
  expect unknown.lowest_price is none and unknown.lowest_price_staying_up == 0
}

// Sells a player who costs nothing, when any three seasons are over the cap by `shortfall`'s sum.
fn quote_when_short_by(shortfall: List<Pounds>, sell_on_percent: Percent = 0) -> Quote {
  var books = sample_books()
  books.cap = Cap { ..books.cap, max_loss: 0, relegation_cut: 0 }
  for season in 2024..=2031 {
    trading = Trading { revenue: 0, other_costs: shortfall[season % 3] }
    books.forecasts[season] = Forecast { staying_up: trading, relegated: trading }
  }

  books.squad["ade"] = Player {
    name: "Ade",
    fee: 0,
    contract: term("2025-07", "2027-06"),
    sell_on_percent,
  }

  assessed([sell("ade", "2027-01", 5)], books).sales[0]
}

test "a price that's too high to enter isn't quoted" {
  most = 100_000_000_000
  expect quote_when_short_by([most, 0, 0])
    == Quote { player: "ade", price: 5, lowest_price: most, lowest_price_staying_up: most }
  expect quote_when_short_by(each([most, 1, 0], [most, most, most]))
    == Quote { player: "ade", price: 5, lowest_price: none, lowest_price_staying_up: none }
}

test "a price that the sell-on share makes too high to enter isn't quoted" {
  most = 100_000_000_000
  expect quote_when_short_by([most / 100, 0, 0], 99).lowest_price == most
  expect quote_when_short_by(each([most / 100, 1, 0], [most, most, most]), 99).lowest_price is none
}

test "each sale is priced with the others as they are" {
  moves = swap_at(10) + [sell("bo", "2027-03", 20)]
  expect assessed(moves).sales.map(sale => sale.lowest_price else -1) == [23, 33]
}

test "a player who is signed and sold in one package is priced with the signing's share" {
  // The bonus is 10 more than the headroom, so the club has to keep 10 over bo's fee.
  moves = [
    bonus("ade", "2027-01", 46),
    sign("bo", 90, term("2027-01", "2027-06"), 50),
    sell("bo", "2027-03", 0),
  ]
  expect assessed(moves).sales[0].lowest_price == 110
}

// Small choices, so that moves often meet the same player and packages land near the cap.
type Who = ade | bo | cy
type Kind = signing | sale | extension | reward | lending | borrowing | ending
type Offset = Int where 0 <= it <= 47
type Amount = Int where 0 <= it <= 200

data Step {
  kind: Kind,
  who: Who,
  start: Offset,
  length: Offset,
  amount: Amount,
  wage: Amount,
  cut: Percent,
  sell_on: Percent,
  is_renamed: Bool,
}

fn Step.move(self) -> Move {
  from = month("2026-07").plus_months(@start) else panic("that's in range")
  until = from.plus_months(@length) else panic("that's in range")
  contract = Term { from, until, yearly_wage: @wage, relegation_wage_cut_percent: @cut }
  name = if @is_renamed { "J. SMITH" } else { "J. Smith" }
  match @kind {
    :signing => sign(@who.name, @amount, contract, @sell_on, name)
    :sale => sell(@who.name, "{from}", @amount)
    :extension => extend(@who.name, contract)
    :reward => bonus(@who.name, "{from}", @amount)
    :lending => lend(@who.name, "{from}", "{until}", @amount, @cut)
    :borrowing => borrow(@who.name, @amount, contract, name)
    :ending => end_loan(@who.name, "{from}")
  }
}

// How finance has changed one season's forecast.
type Ahead = Int where 0 <= it <= 19

type Revision =
  | richer(Amount)
  | poorer(Amount)
  | poorer_if_down(Amount)
  | only_staying_up
  | only_relegated
  | withdrawn

type Closed = Int where 0 <= it <= 1
type MonthsGone = Int where 0 <= it <= 11

data Club {
  period_seasons: PeriodLength,
  spare: Amount,
  seasons_closed: Closed,
  months_gone: MonthsGone?,
  seasons_down: List<Ahead>,
  revisions: List<(Ahead, Revision)>,
  ade_sell_on: Percent,
}

// Each season has its own forecast, and they cover most of what the steps can reach.
fn Club.books(self) -> Books {
  var books = sample_books()
  books.squad["ade"].sell_on_percent = @ade_sell_on
  july = month("{2026 + @seasons_closed}-07")
  books.cap = Cap {
    ..books.cap,
    current_season: 2026 + @seasons_closed,
    current_month: @months_gone.map(
      gone => Month(july.plus_months(gone) else panic("that's in range"))
    ),
    period_seasons: @period_seasons,
    max_loss: 40 * @period_seasons + @spare,
    seasons_down: Set.of(@seasons_down.map(ahead => Season(2017 + ahead))).keys(),
  }

  for season in 2017..=2036 {
    books.forecasts[season] = Forecast {
      staying_up: Trading { revenue: 100 + season % 7, other_costs: 110 + season % 5 },
      relegated: Trading { revenue: 60 + season % 3, other_costs: 70 + season % 11 },
    }
  }

  for (ahead, revision) in @revisions.first_items(3) {
    edit forecast = books.forecasts.get(2017 + ahead) else continue
    match revision {
      :richer(amount) => if edit forecast.staying_up is some(up) { up.revenue += amount }
      :poorer(amount) => if edit forecast.staying_up is some(up) { up.other_costs += amount }
      :poorer_if_down(amount) => if edit forecast.relegated is some(down) {
        down.other_costs += amount
      }
      :only_staying_up => if forecast.staying_up is not none { forecast.relegated = none }
      :only_relegated => if forecast.relegated is not none { forecast.staying_up = none }
      :withdrawn => _ = books.forecasts.swap_remove(2017 + ahead)
    }
  }

  books
}

// The moves that the model allows, and its books after them. The others have to be refused.
fn possible_moves(books: Books, steps: [Step]) -> (List<Move>, Books) {
  var after = copy books, moves = List<Move>()
  for step in steps {
    if model.after_move(after, step.move()) is some(next) {
      after = next
      moves.push(step.move())
    } else {
      expect after_moves(books, moves + [step.move()]) fails BadMove { .. }
    }
  }

  (moves, after)
}

test "every figure agrees with a month-by-month model" (club: Club, steps: List<Step>) {
  compare_with_model(club, steps)
}

// Drawn steps seldom end a loan or buy a borrowed player, so these are all for one player, in the
// months around the turn of a season.
test "a player who is borrowed, bought, lent and sold agrees with the model" (
  club: Club,
  first: Step,
  rest: [Step; 24],
) {
  steps = ([Step { ..first, kind: :borrowing }] + rest[..]).map(step => Step {
    ..step,
    who: :bo,
    start: 18 + step.start % 12,
    length: if step.kind is :lending { step.length % 8 } else { step.length },
  })

  compare_with_model(club, steps)
}

fn compare_with_model(club: Club, steps: [Step]) {
  before = club.books()
  (moves, after) = possible_moves(before, steps)
  expect after_moves(before, moves) == after

  found = assessed(moves, before)
  var fits = true
  for season in 2017..=2046 {
    listed = found.periods.first_where(period => period.last_season == season)
    for scenario in Scenario.all {
      was = model.headroom(before, season, scenario is :relegated)
      now = model.headroom(after, season, scenario is :relegated)
      if listed is some(period) {
        expect (period.effect(scenario).headroom_before, period.effect(scenario).headroom)
          == (was, now)
        if not (now is some(left) and left >= 0) { fits = false }
      } else {
        expect now == was
      }
    }
  }

  expect found.fits == fits
}

// This takes whichever moves the code accepts, so it doesn't depend on the model's rule for dates.
test "no package changes what a player has cost before the current month" (
  club: Club,
  steps: List<Step>,
) {
  before = club.books()
  var after = copy before
  for step in steps {
    after = after_moves(after, [step.move()]) catch _ { continue }
  }

  for who in Who.all {
    for is_down in [false, true] {
      expect model.cost_so_far(after, who.name, is_down)
        == model.cost_so_far(before, who.name, is_down)
    }
  }
}

test "a package fits at a price if and only if it's at least the lowest" (
  club: Club,
  steps: List<Step>,
) {
  books = club.books()
  moves = possible_moves(books, steps).0
  for quoted in assessed(moves, books).sales {
    lowest = quoted.lowest_price else 100_000_000_000
    for price in [0, max(lowest - 1, 0), lowest] {
      repriced = moves.map(move => match move {
        :sell(sale) if sale.player == quoted.player => Move.sell(Selling { ..sale, price })
        else => move
      })

      expect assessed(repriced, books).fits == (quoted.lowest_price is not none and price == lowest)
    }
  }
}
