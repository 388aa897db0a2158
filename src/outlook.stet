// The club's losses and headroom, from the cap, the forecasts and the squad.
import json { Json }
import time
import ./ledger { Ledger, total }
import ./player { Costs, Line, Player }
import ./units { Month, Pounds, Season, first_season, last_season, season_count, season_of }

pub type PlayerId = Text
  where 1 <= it.size <= 64 and it.bytes.all(b => b is 'a'..='z' | '0'..='9' | '-'),
    "must be 1 to 64 lower-case letters, digits or hyphens"

pub type Squad = Map<Text, Player>

// This counts the players who have left, since they stay in the books.
pub const max_players = 2_000

// If it's relegated, the club is down in every season after the current one. In both scenarios,
// it's down in the seasons that the cap lists.
pub type Scenario = staying_up | relegated

pub type PeriodLength = Int where 1 <= it <= 10

pub type Seasons = List<Season>
  where every i in 0..it.size { not it[..i].has(it[i]) }, "can't list a season twice"

// The club may lose `max_loss` over any `period_seasons` seasons in a row, less `relegation_cut`
// for each of those that it spends relegated. Months before `current_month` are closed, and if
// there's none, those before `current_season`.
pub data Cap {
  current_season: Season,
  period_seasons: PeriodLength,
  max_loss: Pounds,
  relegation_cut: Pounds,
  seasons_down: Seasons = [],
  current_month: Month? = none,
}
  where relegation_cut * period_seasons <= max_loss, "relegation can't cut the cap below zero",
    if current_month is some(month) { season_of(month) == current_season },
    "the current month must be in the current season"

pub Cap is Json

pub fn Cap.first_open_month(self) -> Month {
  @current_month else time.YearMonth { year: @current_season, month: 7 }
}

// `other_costs` is every cost that counts toward the cap, apart from the players' contracts.
pub data Trading { revenue: Pounds, other_costs: Pounds }

// A season needs `relegated` for a scenario in which it's down, and otherwise `staying_up`.
pub data Forecast { staying_up: Trading? = none, relegated: Trading? = none }
  where staying_up is not none or relegated is not none, "needs staying_up, relegated or both"

pub Forecast is Json

// Everything that the headroom depends on.
pub data Books { cap: Cap, forecasts: Map<Int, Forecast>, squad: Squad }

pub spec fn Books.ledger(self) -> Ledger {
  Ledger { cap: @cap, forecasts: SpecMap.of(@forecasts), squad: SpecMap.of(@squad) }
}

// The books, with the squad's costs added up once for each season.
pub type Outlook {
  pub readonly cap: Cap,
  pub readonly forecasts: Map<Int, Forecast>,
  totals: List<Costs>,
  squad: ProofOnly<SpecMap<Text, Player>>,
}
  claim @totals.size == season_count
  claim every i, costs in @totals {
    every line: Line { costs.amount(line) == total(@squad, first_season + i, line) }
  }

pub spec fn Outlook.ledger(self) -> Ledger {
  Ledger { cap: @cap, forecasts: SpecMap.of(@forecasts), squad: @squad }
}

pub fn Books.outlook(self) -> Outlook {
  claim identical(result.ledger(), @ledger())

  var totals = List.filled(season_count, Costs {})
  spec entries = @squad.entry_list()
  spec var done = 0
  for _, player in @squad {
    // `done` counts the players who have been added.
    invariant totals.size == season_count
      and 0 <= done <= entries.size
      and identical(_rest.entry_list(), entries[done..])
    invariant every i, costs in totals {
      every line: Line {
        costs.amount(line)
          == entries[..done].sum(entry => entry.value.exact_cost(first_season + i, line))
      }
    }

    add_costs(edit totals, player.costs())
    spec done += 1
  }

  Outlook { cap: @cap, forecasts: @forecasts, totals, squad: proof_only(SpecMap.of(@squad)) }
}

fn add_costs(edit totals: List<Costs>, costs: [Costs]) {
  require totals.size == costs.size
  claim totals.size == costs.size
  claim every i, sum in totals {
    every line: Line {
      sum.amount(line) == (old totals)[i].amount(line) + costs[i].amount(line)
    }
  }

  for i, edit sum in totals { sum = sum.plus(costs[i]) }
}

// No contract reaches a season that's out of range, though a period may.
pub fn Outlook.squad_costs(self, season: Int) -> Costs {
  claim every line: Line { result.amount(line) == total(@ledger().squad, season, line) }

  @totals.get(season - first_season) else Costs {}
}

// A period may run past the seasons that can be listed.
fn Cap.is_down(self, season: Int, scenario: Scenario) -> Bool {
  is_listed = Season.of(season) is some(in_range) and @seasons_down.has(in_range)
  is_listed or (scenario is :relegated and season > @current_season)
}

// A period is named by its last season. This is its first.
pub fn Cap.period_start(self, period: Int) -> Int { period + 1 - @period_seasons }

// The last period that has a season in which a contract can run.
pub fn Cap.last_period(self) -> Int { last_season + @period_seasons - 1 }

pub fn Outlook.permitted_loss(self, period: Int, scenario: Scenario) -> Int {
  claim result == @ledger().permitted_loss(period, scenario)

  var cuts = 0
  for season in @cap.period_start(period)..period + 1 {
    if @cap.is_down(season, scenario) { cuts += 1 }
  }

  @cap.max_loss - cuts * @cap.relegation_cut
}

// A profit is a negative loss. Returns none if finance hasn't made the forecast.
pub fn Outlook.season_loss(self, season: Int, scenario: Scenario) -> Int? {
  claim (result is not none) == @ledger().has_forecast(season, scenario)
  claim if result is some(loss) { loss == @ledger().loss(season, scenario) }

  (forecast, squad) = (try @forecasts.get(season), @squad_costs(season))
  (trading, wages) = if @cap.is_down(season, scenario) {
    (try forecast.relegated, squad.wages_if_relegated)
  } else {
    (try forecast.staying_up, squad.wages)
  }

  spent = trading.other_costs + wages + squad.bonuses + squad.amortisation + squad.book_value_sold
  net_loan_fees = squad.loan_fees_paid - squad.loan_fees_received
  kept_from_sales = squad.sale_proceeds - squad.sell_on_paid
  spent + net_loan_fees - trading.revenue - kept_from_sales
}

// How much more the club could lose in a period, which is negative if it's over the cap. Returns
// none if one of its seasons has no forecast.
pub fn Outlook.headroom(self, period: Int, scenario: Scenario) -> Int? {
  claim (result is not none) == @ledger().is_forecast(period, scenario)
  claim if result is some(pounds) { pounds == @ledger().headroom(period, scenario) }

  var left = @permitted_loss(period, scenario)
  for season in @cap.period_start(period)..period + 1 {
    invariant left
      == @ledger().permitted_loss(period, scenario)
        - @ledger().losses(period + 1 - @cap.period_seasons, season, scenario)

    left -= try @season_loss(season, scenario)
  }

  left
}
