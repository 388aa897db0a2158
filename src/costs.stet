// What a player, or a whole squad, puts through the accounts in one season.
part of player

pub data Costs {
  wages: Int = 0,
  wages_if_relegated: Int = 0,
  bonuses: Int = 0,
  amortisation: Int = 0,
  book_value_sold: Int = 0,
  sale_proceeds: Int = 0,
  players_sold: Int = 0,
}

pub fn Costs.plus(self, other: Costs) -> Costs {
  Costs {
    wages: @wages + other.wages,
    wages_if_relegated: @wages_if_relegated + other.wages_if_relegated,
    bonuses: @bonuses + other.bonuses,
    amortisation: @amortisation + other.amortisation,
    book_value_sold: @book_value_sold + other.book_value_sold,
    sale_proceeds: @sale_proceeds + other.sale_proceeds,
    players_sold: @players_sold + other.players_sold,
  }
}

pub Costs is Json

pub fn Player.costs(self, season: Season) -> Costs {
  claim result.amortisation == @amortisation(season)
  claim result.book_value_sold == @book_value_sold(season)

  sale = if @sale is some(sold) and season_of(sold.month) == season { @sale } else { none }
  Costs {
    wages: @wages(season, _ => 100),
    wages_if_relegated: @wages(season, term => 100 - term.relegation_wage_cut_percent),
    bonuses: @bonuses.sum(bonus => if @is_paid_in(bonus, season) { bonus.amount } else { 0 }),
    amortisation: @amortisation(season),
    book_value_sold: @book_value_sold(season),
    sale_proceeds: sale?.price else 0,
    players_sold: Int(sale is not none),
  }
}

// The season's total is rounded up, so that rounding never adds headroom.
fn Player.wages(self, season: Season, percent_paid: fn(Term) -> Int) -> Int {
  var total = 0, until = @until_sold(season_start(season + 1))
  for count in reverse 0..=@extensions.size {
    term = latest_term(@contract, @extensions[..count])
    months = min(until, term.end()) - max(season_start(season), term.start())
    if months > 0 { total += months * term.yearly_wage * percent_paid(term) }
    until = min(until, term.start())
  }

  total.ceil_div(12 * 100)
}

// A bonus in the month of a sale is still paid, as a pay-off would be.
fn Player.is_paid_in(self, bonus: Bonus, season: Season) -> Bool {
  due = month_number(bonus.month)
  season_of(bonus.month) == season and @until_sold(due) == due
}
