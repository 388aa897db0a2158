// What the books mean, for claims to use: the rules in NOTES.md, written as plainly as possible and
// in exact arithmetic. None of this runs, and it mustn't call the code that's proved against it.
part ledger_moves, ledger_prices

import ./moves { Ending, Extending, Lending, Move, Rewarding, Selling, Signing }
import ./outlook { Cap, Forecast, Scenario, Trading }
import ./player { Bonus, Line, Loan, LoanIn, LoanOut, Player, Sale }
import ./units { first_season, last_season, Month, month_number, Pounds, Season, season_of }

pub spec data Ledger { cap: Cap, forecasts: SpecMap<Int, Forecast>, squad: SpecMap<Text, Player> }

// One line of the whole squad's costs in a season.
pub spec fn total(squad: SpecMap<Text, Player>, season: Int, line: Line) -> Int {
  claim first_season <= season <= last_season or result == 0

  squad.entry_list().sum(entry => entry.value.exact_cost(season, line))
}

spec fn Ledger.is_down(self, season: Int, scenario: Scenario) -> Bool {
  any listed in @cap.seasons_down { listed == season }
    or (scenario is :relegated and season > @cap.current_season)
}

// The half of a season's forecast that applies. The other half never stands in.
spec fn Ledger.trading(self, season: Int, scenario: Scenario) -> Trading? {
  forecast = try @forecasts.get(season)
  if @is_down(season, scenario) { forecast.relegated } else { forecast.staying_up }
}

pub spec fn Ledger.has_forecast(self, season: Int, scenario: Scenario) -> Bool {
  @trading(season, scenario) is not none
}

pub spec fn Ledger.is_forecast(self, period: Int, scenario: Scenario) -> Bool {
  every season in period + 1 - @cap.period_seasons..period + 1 { @has_forecast(season, scenario) }
}

pub spec fn Ledger.loss(self, season: Int, scenario: Scenario) -> Int {
  trading = @trading(season, scenario) else return 0
  wages: Line = if @is_down(season, scenario) { :wages_if_relegated } else { :wages }
  trading.other_costs
    - trading.revenue
    + total(@squad, season, wages)
    + total(@squad, season, :bonuses)
    + total(@squad, season, :amortisation)
    + total(@squad, season, :book_value_sold)
    + total(@squad, season, :loan_fees_paid)
    + total(@squad, season, :sell_on_paid)
    - total(@squad, season, :sale_proceeds)
    - total(@squad, season, :loan_fees_received)
}

pub spec fn Ledger.losses(self, from: Int, to: Int, scenario: Scenario) -> Int {
  range_list(from, to).sum(season => @loss(season, scenario))
}

spec fn Ledger.count_down(self, from: Int, to: Int, scenario: Scenario) -> Int {
  range_list(from, to).count(season => @is_down(season, scenario))
}

pub spec fn Ledger.permitted_loss(self, period: Int, scenario: Scenario) -> Int {
  cuts = @count_down(period + 1 - @cap.period_seasons, period + 1, scenario)
  @cap.max_loss - cuts * @cap.relegation_cut
}

pub spec fn Ledger.headroom(self, period: Int, scenario: Scenario) -> Int {
  @permitted_loss(period, scenario)
    - @losses(period + 1 - @cap.period_seasons, period + 1, scenario)
}

// Whether `shown` is the period's headroom, or none for want of a forecast.
pub spec fn Ledger.has_headroom(self, shown: Int?, period: Int, scenario: Scenario) -> Bool {
  if shown is some(pounds) {
    @is_forecast(period, scenario) and pounds == @headroom(period, scenario)
  } else {
    not @is_forecast(period, scenario)
  }
}

pub spec fn Ledger.is_within_cap(self, period: Int, scenario: Scenario) -> Bool {
  @is_forecast(period, scenario) and @headroom(period, scenario) >= 0
}

pub spec fn changes_season(before: Ledger, after: Ledger, season: Int) -> Bool {
  any line: Line {
    total(before.squad, season, line) != total(after.squad, season, line)
  }
}

pub spec fn affects(before: Ledger, after: Ledger, period: Int) -> Bool {
  any season in period + 1 - after.cap.period_seasons..period + 1 {
    changes_season(before, after, season)
  }
}

// Whether every open period that's affected is within the cap, in one scenario.
pub spec fn fits(before: Ledger, after: Ledger, scenario: Scenario) -> Bool {
  every period in after.cap.current_season..last_season + after.cap.period_seasons {
    if affects(before, after, period) { after.is_within_cap(period, scenario) }
  }
}

// Rule 2, of every period that there is. This is what an assessment's `fits` promises.
pub spec fn stays_within_cap(before: Ledger, after: Ledger) -> Bool {
  every period: Int, scenario: Scenario {
    if affects(before, after, period) { after.is_within_cap(period, scenario) }
  }
}

// The harm that mustn't happen: a period's headroom moves, and ends up below zero.
pub spec fn does_no_harm(before: Ledger, after: Ledger) -> Bool {
  every period: Int, scenario: Scenario {
    after.headroom(period, scenario) == before.headroom(period, scenario)
      or after.is_within_cap(period, scenario)
  }
}

// The harm: a season that finance adds to the list isn't cut from a period that holds it, or is cut
// twice, or its loss depends on the scenario or on how the club would have traded had it been up.
pub proof fn a_listed_season_is_down_once(
  was: Ledger,
  now: Ledger,
  season: Season,
  period: Int,
  scenario: Scenario,
) {
  require lists_one_more(was.cap, now.cap, season)
  claim now.permitted_loss(period, scenario)
    == was.permitted_loss(period, scenario)
      - if period - was.cap.period_seasons < season <= period
          and not was.is_down(season, scenario) {
            was.cap.relegation_cut
          } else {
            0
          }

  claim now.trading(season, scenario) == now.forecasts.get(season)?.relegated
  claim now.loss(season, :staying_up) == now.loss(season, :relegated)

  one_more_is_down(was, now, season, period + 1 - was.cap.period_seasons, period + 1, scenario)
}

proof fn one_more_is_down(
  was: Ledger,
  now: Ledger,
  season: Season,
  from: Int,
  to: Int,
  scenario: Scenario,
) {
  require lists_one_more(was.cap, now.cap, season)
  decreases to - from
  claim now.count_down(from, to, scenario)
    == was.count_down(from, to, scenario)
      + if from <= season < to and not was.is_down(season, scenario) { 1 } else { 0 }

  if from < to { one_more_is_down(was, now, season, from, to - 1, scenario) }
}

// Whether `now` is `was` with this season listed too, in any order.
spec fn lists_one_more(was: Cap, now: Cap, season: Season) -> Bool {
  now == Cap { ..was, seasons_down: now.seasons_down } and every other: Season {
    now.seasons_down.has(other) == (other == season or was.seasons_down.has(other))
  }
}

// No package affects a closed period, or one after the last contract can end.
pub proof fn open_periods_are_enough(before: Ledger, after: Ledger, moves: [Move]) {
  require identical(before.after(moves), some(after))
  claim stays_within_cap(before, after)
    == (fits(before, after, :staying_up) and fits(before, after, :relegated))

  prove every season: Season, line: Line {
    if season < before.cap.current_season {
      total(after.squad, season, line) == total(before.squad, season, line)
    }
  } by {
    closed_seasons_never_change(before, moves, season, line)
  }

  // A later period has no season in which a player can cost anything.
  prove every period: Int {
    after.cap.current_season <= period < last_season + after.cap.period_seasons
      or not affects(before, after, period)
  }
}

pub proof fn staying_within_cap_does_no_harm(before: Ledger, after: Ledger) {
  require before.cap == after.cap, identical(before.forecasts, after.forecasts)
  claim if stays_within_cap(before, after) { does_no_harm(before, after) }

  prove every period: Int, scenario: Scenario {
    affects(before, after, period)
      or after.headroom(period, scenario) == before.headroom(period, scenario)
  }
}

proof fn total_with_player(
  squad: SpecMap<Text, Player>,
  id: Text,
  record: Player,
  season: Int,
  line: Line,
) {
  claim total(squad.with_entry(id, record), season, line)
    == total(squad, season, line)
      + record.exact_cost(season, line)
      - if squad.get(id) is some(was) { was.exact_cost(season, line) } else { 0 }
}

// The order of the players doesn't matter.
proof fn same_players_cost_the_same(
  a: SpecMap<Text, Player>,
  b: SpecMap<Text, Player>,
  season: Int,
  line: Line,
) {
  require a == b
  decreases a.size()
  claim total(a, season, line) == total(b, season, line)

  if a.keys().first() is some(id) {
    same_players_cost_the_same(a.without(id), b.without(id), season, line)
  }
}

// Two ledgers that are `==` may list their players and forecasts in different orders.
pub proof fn same_books_stay_within_cap(
  before: Ledger,
  after: Ledger,
  same_before: Ledger,
  same_after: Ledger,
) {
  require before == same_before, after == same_after
  claim stays_within_cap(before, after) == stays_within_cap(same_before, same_after)

  prove every season: Season, line: Line {
    total(before.squad, season, line) == total(same_before.squad, season, line)
      and total(after.squad, season, line) == total(same_after.squad, season, line)
  } by {
    same_players_cost_the_same(before.squad, same_before.squad, season, line)
    same_players_cost_the_same(after.squad, same_after.squad, season, line)
  }

  prove every period: Int {
    affects(before, after, period) == affects(same_before, same_after, period)
  }

  prove every period: Int, scenario: Scenario {
    after.is_within_cap(period, scenario) == same_after.is_within_cap(period, scenario)
  }
}

pub proof fn same_books_same_verdict(a: Ledger, b: Ledger, moves: [Move]) {
  require a == b
  claim a.after(moves) == b.after(moves)
  claim if a.after(moves) is some(after_a) and b.after(moves) is some(after_b) {
    stays_within_cap(a, after_a) == stays_within_cap(b, after_b)
  }

  same_books_same_moves(a, b, moves)
  if a.after(moves) is some(after_a) and b.after(moves) is some(after_b) {
    same_books_stay_within_cap(a, after_a, b, after_b)
  }
}

proof fn same_books_same_moves(a: Ledger, b: Ledger, moves: [Move]) {
  require a == b
  claim a.after(moves) == b.after(moves)

  if moves.last() is some(last) {
    earlier = moves[..moves.size - 1]
    same_books_same_moves(a, b, earlier)
    if a.after(earlier) is some(next_a) and b.after(earlier) is some(next_b) {
      same_books_same_move(next_a, next_b, last)
    }
  }
}

proof fn same_books_same_move(a: Ledger, b: Ledger, move: Move) {
  require a == b
  claim a.after_move(move) == b.after_move(move)

  prove a.squad.size() == b.squad.size()
}
