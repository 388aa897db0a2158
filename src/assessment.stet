// What a package would do to the headroom, and whether it fits.
import json { Json }
import ./moves { Move, Selling }
import ./outlook { Outlook, Scenario }
import ./units { Pounds, season_of }

// One period in one scenario. Both headrooms are null if a forecast is missing.
pub data Effect { permitted_loss: Int, headroom_before: Int?, headroom: Int? }
pub Effect is Json { writes_null = true }

pub data AffectedPeriod {
  first_season: Int,
  last_season: Int,
  staying_up: Effect,
  relegated: Effect,
}

// The lowest price at which this sale makes the package fit, with the other moves as they are. It's
// null if no price that can be entered would. `lowest_price_staying_up` leaves relegation out.
pub data Quote { player: Text, price: Int, lowest_price: Int?, lowest_price_staying_up: Int? }
pub Quote is Json { writes_null = true }

// `missing_forecasts` lists the seasons that finance has to forecast before the package can fit.
pub data Assessment {
  fits: Bool,
  missing_forecasts: List<Int>,
  periods: List<AffectedPeriod>,
  sales: List<Quote>,
}

pub Assessment is Json

// Compares the club's outlook before these moves with its outlook after them.
pub fn assess(before: Outlook, after: Outlook, moves: [Move]) -> Assessment {
  claim result.fits == every period in after.cap.current_season..after.cap.last_period() + 1 {
    if changes_a_season(before, after, period) {
      is_safe(after, period, :staying_up) and is_safe(after, period, :relegated)
    }
  }

  // The harm: a package that fits never moves an open period's headroom and leaves it below zero.
  claim if result.fits
      and before.cap == after.cap
      and identical(before.forecasts, after.forecasts) {
    every period: Int, scenario: Scenario {
      period < after.cap.current_season
        or after.exact_headroom(period, scenario) == before.exact_headroom(period, scenario)
        or is_safe(after, period, scenario)
    }
  }

  periods = affected_periods(before, after)
  fits = periods.all(period => period.fits())
  sales = moves.filter_map(move => if move is :sell(sale) { quote(periods, sale) } else { none })
  Assessment { fits, missing_forecasts: missing_forecasts(after, periods), periods, sales }
}

fn AffectedPeriod.fits(self) -> Bool { @staying_up.is_within_cap() and @relegated.is_within_cap() }

fn Effect.is_within_cap(self) -> Bool { @headroom is some(left) and left >= 0 }

// A period is affected if any line of the squad's costs changes in one of its seasons, even if the
// changes cancel out. A sale always changes `players_sold`, so its price has no say in this.
fn is_affected(before: Outlook, after: Outlook, period: Int) -> Bool {
  claim result == changes_a_season(before, after, period)

  for season in after.cap.period_start(period)..=period {
    if before.squad_costs(season) != after.squad_costs(season) { return true }
  }

  false
}

fn affected_periods(before: Outlook, after: Outlook) -> List<AffectedPeriod> {
  claim result.all(listed => listed.fits())
    == every period in after.cap.current_season..after.cap.last_period() + 1 {
      if changes_a_season(before, after, period) {
        is_safe(after, period, :staying_up) and is_safe(after, period, :relegated)
      }
    }

  var periods = List<AffectedPeriod>()
  for period in after.cap.current_season..=after.cap.last_period() {
    if not is_affected(before, after, period) { continue }
    periods.push(AffectedPeriod {
      first_season: after.cap.period_start(period),
      last_season: period,
      staying_up: effect(before, after, period, :staying_up),
      relegated: effect(before, after, period, :relegated),
    })
  }

  periods
}

fn effect(before: Outlook, after: Outlook, period: Int, scenario: Scenario) -> Effect {
  Effect {
    permitted_loss: after.cap.permitted_loss(period, scenario),
    headroom_before: before.headroom(period, scenario),
    headroom: after.headroom(period, scenario),
  }
}

fn missing_forecasts(outlook: Outlook, periods: [AffectedPeriod]) -> List<Int> {
  var seasons = List<Int>()
  for period in periods {
    for season in period.first_season..=period.last_season {
      if Scenario.all.any(scenario => outlook.season_loss(season, scenario) is none) {
        seasons.push_unique(season)
      }
    }
  }

  seasons
}

fn quote(periods: [AffectedPeriod], sale: Selling) -> Quote {
  claim every price: Pounds {
    (result.lowest_price is some(lowest) and price >= lowest)
      == (fits_at(periods, :staying_up, sale, price) and fits_at(periods, :relegated, sale, price))
  }

  staying_up = lowest_price(periods, :staying_up, sale)
  relegated = lowest_price(periods, :relegated, sale)
  Quote {
    player: sale.player,
    price: sale.price,
    lowest_price: if (staying_up, relegated) is (some(up), some(down)) {
      max(up, down)
    } else {
      none
    },
    lowest_price_staying_up: staying_up,
  }
}

// Each pound of the price is a pound of headroom in the periods that have the sale's season. No
// price helps any other period.
fn lowest_price(periods: [AffectedPeriod], scenario: Scenario, sale: Selling) -> Pounds? {
  claim every price: Pounds {
    (result is some(lowest) and price >= lowest) == fits_at(periods, scenario, sale, price)
  }

  var lowest = 0
  for period in periods {
    left = try period.effect(scenario).headroom
    if period.has_season(season_of(sale.month)) {
      lowest = max(lowest, sale.price - left)
    } else if left < 0 {
      return none
    }
  }

  Pounds.of(lowest)
}

fn AffectedPeriod.effect(self, scenario: Scenario) -> Effect {
  match scenario {
    :staying_up => @staying_up
    :relegated => @relegated
  }
}

fn AffectedPeriod.has_season(self, season: Int) -> Bool { @first_season <= season <= @last_season }

spec fn changes_a_season(before: Outlook, after: Outlook, period: Int) -> Bool {
  any season in period + 1 - after.cap.period_seasons..period + 1 {
    before.exact_costs(season) != after.exact_costs(season)
  }
}

spec fn is_safe(outlook: Outlook, period: Int, scenario: Scenario) -> Bool {
  outlook.is_forecast_through(period, scenario) and outlook.exact_headroom(period, scenario) >= 0
}

// Whether these periods would all be within the cap if the sale were made at `price`.
spec fn fits_at(periods: [AffectedPeriod], scenario: Scenario, sale: Selling, price: Int) -> Bool {
  every period in periods {
    period.effect(scenario).headroom is some(left)
      and left + (if period.has_season(season_of(sale.month)) { price - sale.price } else { 0 })
        >= 0
  }
}
