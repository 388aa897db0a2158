// What a package would do to the headroom, and whether it fits.
import json { Json }
import ./ledger { affects, Ledger, repriced }
import ./moves { Move, Selling }
import ./outlook { Books, Outlook, Scenario }
import ./player { Player }
import ./units { Pounds, season_of }

// One period in one scenario. Both headrooms are null if a forecast is missing.
pub data Effect { permitted_loss: Int, headroom_before: Int?, headroom: Int? }
pub Effect is Json { writes_null = true }

pub data AffectedPeriod {
  first_season: Int,
  last_season: Int,
  staying_up: Effect,
  relegated: Effect,
}

// The lowest price at which this sale makes the package fit, with the other moves as they are. It's
// null if no price that can be entered would. `lowest_price_staying_up` is for that scenario alone.
pub data Quote { player: Text, price: Int, lowest_price: Int?, lowest_price_staying_up: Int? }
pub Quote is Json { writes_null = true }

// `missing_forecasts` lists the seasons that finance has to forecast before the package can fit.
pub data Assessment {
  fits: Bool,
  missing_forecasts: List<Int>,
  periods: List<AffectedPeriod>,
  sales: List<Quote>,
}

pub Assessment is Json

// Compares the club's books before these moves with its books after them.
pub fn assess(before: Books, after: Books, moves: [Move]) -> Assessment {
  proved require identical(before.ledger().after(moves), some(after.ledger()))
  claim lists_affected_periods(result.periods, before.ledger(), after.ledger())
  claim result.fits == ledger.stays_within_cap(before.ledger(), after.ledger())
  claim if result.fits { ledger.does_no_harm(before.ledger(), after.ledger()) } by {
    ledger.staying_within_cap_does_no_harm(before.ledger(), after.ledger())
  }

  claim result.sales.size == sales_in(moves).size
  claim every i, quoted in result.sales {
    quoted.is_lowest(sales_in(moves)[i], before.ledger(), moves)
  }

  outlook = after.outlook()
  periods = affected_periods(before.outlook(), outlook)
  fits = periods.all(period => period.fits())

  // Those are only the open periods, but no move can affect any other.
  prove fits
    == (ledger.fits(before.ledger(), after.ledger(), :staying_up)
      and ledger.fits(before.ledger(), after.ledger(), :relegated))
  proof ledger.open_periods_are_enough(before.ledger(), after.ledger(), moves)

  to_quote = moves.filter_map(move => if move is :sell(sale) { sale } else { none })
  prove every sale in to_quote {
    after.squad.get(sale.player) is some(sold)
      and predicts_every_price(periods, sale, sold, before.ledger(), moves)
  } by {
    ledger.no_move_is_lost(before.ledger(), moves)
    if after.squad.get(sale.player) is some(sold) {
      periods_predict_every_price(periods, sale, sold, before.ledger(), after.ledger(), moves)
    }
  }

  sales = to_quote.map(sale => quote(periods, sale, after.squad[sale.player]))
  Assessment { fits, missing_forecasts: missing_forecasts(outlook, periods), periods, sales }
}

fn AffectedPeriod.fits(self) -> Bool { @staying_up.is_within_cap() and @relegated.is_within_cap() }

fn Effect.is_within_cap(self) -> Bool { @headroom is some(left) and left >= 0 }

// A period is affected if any line of the squad's totals changes in one of its seasons, even if
// another line makes up for it. A sale always changes `players_sold`, whatever its price.
fn is_affected(before: Outlook, after: Outlook, period: Int) -> Bool {
  claim result == affects(before.ledger(), after.ledger(), period)

  for season in after.cap.period_start(period)..=period {
    if before.squad_costs(season) != after.squad_costs(season) { return true }
  }

  false
}

fn affected_periods(before: Outlook, after: Outlook) -> List<AffectedPeriod> {
  claim lists_affected_periods(result, before.ledger(), after.ledger())

  var periods = List<AffectedPeriod>()
  for period in after.cap.current_season..after.cap.last_period() + 1 {
    if not is_affected(before, after, period) { continue }
    periods.push(AffectedPeriod {
      first_season: after.cap.period_start(period),
      last_season: period,
      staying_up: effect(before, after, period, :staying_up),
      relegated: effect(before, after, period, :relegated),
    })
  }

  periods
}

fn effect(before: Outlook, after: Outlook, period: Int, scenario: Scenario) -> Effect {
  claim result.is_true_of(before.ledger(), after.ledger(), period, scenario)

  Effect {
    permitted_loss: after.permitted_loss(period, scenario),
    headroom_before: before.headroom(period, scenario),
    headroom: after.headroom(period, scenario),
  }
}

fn missing_forecasts(outlook: Outlook, periods: [AffectedPeriod]) -> List<Int> {
  var seasons = List<Int>()
  for period in periods {
    for season in period.first_season..=period.last_season {
      if Scenario.all.any(scenario => outlook.season_loss(season, scenario) is none) {
        seasons.push_unique(season)
      }
    }
  }

  seasons
}

fn quote(periods: [AffectedPeriod], sale: Selling, sold: Player) -> Quote {
  claim result.player == sale.player and result.price == sale.price and result.can_be_entered()
  claim every price: Pounds {
    (result.lowest_price_staying_up is some(lowest) and price >= lowest)
      == fits_at(periods, :staying_up, sale, sold, price)
  }

  claim every price: Pounds {
    (result.lowest_price is some(lowest) and price >= lowest)
      == (fits_at(periods, :staying_up, sale, sold, price)
        and fits_at(periods, :relegated, sale, sold, price))
  }

  staying_up = lowest_price(periods, :staying_up, sale, sold)
  relegated = lowest_price(periods, :relegated, sale, sold)
  Quote {
    player: sale.player,
    price: sale.price,
    lowest_price: if (staying_up, relegated) is (some(up), some(down)) {
      max(up, down)
    } else {
      none
    },
    lowest_price_staying_up: staying_up,
  }
}

// Each pound that the club keeps of the price is a pound of headroom in the periods that have the
// sale's season. No price helps any other period.
fn lowest_price(
  periods: [AffectedPeriod],
  scenario: Scenario,
  sale: Selling,
  sold: Player,
) -> Pounds? {
  claim every price: Pounds {
    (result is some(lowest) and price >= lowest) == fits_at(periods, scenario, sale, sold, price)
  }

  kept = sold.kept_from(sale.price)
  var needed = 0
  for period in periods {
    left = try period.effect(scenario).headroom
    if period.has_season(season_of(sale.month)) {
      needed = max(needed, kept - left)
    } else if left < 0 {
      return none
    }
  }

  sold.lowest_price_to_keep(try Pounds.of(needed))
}

fn AffectedPeriod.effect(self, scenario: Scenario) -> Effect {
  match scenario {
    :staying_up => @staying_up
    :relegated => @relegated
  }
}

fn AffectedPeriod.has_season(self, season: Int) -> Bool { @first_season <= season <= @last_season }

// Whether these are just the open periods that are affected, in order, with the right figures.
spec fn lists_affected_periods(periods: [AffectedPeriod], before: Ledger, after: Ledger) -> Bool {
  lists_periods_before(units.last_season + after.cap.period_seasons, periods, before, after)
}

spec fn lists_periods_before(
  end: Int,
  periods: [AffectedPeriod],
  before: Ledger,
  after: Ledger,
) -> Bool {
  every listed in periods {
    after.cap.current_season <= listed.last_season < end
      and affects(before, after, listed.last_season)
      and listed.first_season == listed.last_season + 1 - after.cap.period_seasons
      and listed.staying_up.is_true_of(before, after, listed.last_season, :staying_up)
      and listed.relegated.is_true_of(before, after, listed.last_season, :relegated)
  }
    and every i in 1..periods.size { periods[i - 1].last_season < periods[i].last_season }
    and every period in after.cap.current_season..end {
      if affects(before, after, period) {
        any listed in periods { listed.last_season == period }
      }
    }
}

spec fn Effect.is_true_of(
  self,
  before: Ledger,
  after: Ledger,
  period: Int,
  scenario: Scenario,
) -> Bool {
  @permitted_loss == after.permitted_loss(period, scenario)
    and before.has_headroom(@headroom_before, period, scenario)
    and after.has_headroom(@headroom, period, scenario)
}

// Whether these periods would all be within the cap if the sale were made at `price`.
spec fn fits_at(
  periods: [AffectedPeriod],
  scenario: Scenario,
  sale: Selling,
  sold: Player,
  price: Pounds,
) -> Bool {
  every period in periods {
    period.effect(scenario).headroom is some(left)
      and left + ledger.extra_kept(sale, sold, price, period.first_season, period.last_season + 1)
        >= 0
  }
}

spec fn sales_in(moves: [Move]) -> [Selling] {
  moves.filter_map(move => if move is :sell(sale) { sale } else { none })
}

// Rule 5: with this sale at another price, the package fits just if that's at least the lowest.
spec fn Quote.is_lowest(self, sale: Selling, before: Ledger, moves: [Move]) -> Bool {
  @player == sale.player and @price == sale.price and @can_be_entered() and every price: Pounds {
    fits_if_up = before.has_room_for(repriced(moves, sale.player, price), :staying_up)
    fits_if_down = before.has_room_for(repriced(moves, sale.player, price), :relegated)
    (@lowest_price is some(lowest) and price >= lowest) == (fits_if_up and fits_if_down)
      and (@lowest_price_staying_up is some(lowest) and price >= lowest) == fits_if_up
  }
}

spec fn Quote.can_be_entered(self) -> Bool {
  0 <= (@lowest_price else 0) <= 100_000_000_000
    and 0 <= (@lowest_price_staying_up else 0) <= 100_000_000_000
}

spec fn predicts_every_price(
  periods: [AffectedPeriod],
  sale: Selling,
  sold: Player,
  before: Ledger,
  moves: [Move],
) -> Bool {
  every price: Pounds, scenario: Scenario {
    fits_at(periods, scenario, sale, sold, price)
      == before.has_room_for(repriced(moves, sale.player, price), scenario)
  }
}

proof fn periods_predict_every_price(
  periods: [AffectedPeriod],
  sale: Selling,
  sold: Player,
  before: Ledger,
  after: Ledger,
  moves: [Move],
) {
  require identical(before.after(moves), some(after)),
    moves.has(:sell(sale)),
    after.squad.get(sale.player) == sold,
    lists_affected_periods(periods, before, after)
  claim predicts_every_price(periods, sale, sold, before, moves)

  prove every price: Pounds, scenario: Scenario {
    fits_at(periods, scenario, sale, sold, price)
      == before.has_room_for(repriced(moves, sale.player, price), scenario)
  } by {
    ledger.a_pound_kept_is_a_pound_of_headroom(before, after, moves, sale, sold, price, scenario)
    prove fits_at(periods, scenario, sale, sold, price)
        == ledger.fits_with_extra_kept(before, after, scenario, sale, sold, price) by {
      cases scenario
    }
  }
}
