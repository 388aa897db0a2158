// What a player, or a whole squad, puts through the accounts in one season.
part of player

pub data Costs {
  wages: Int = 0,
  wages_if_relegated: Int = 0,
  bonuses: Int = 0,
  amortisation: Int = 0,
  book_value_sold: Int = 0,
  sale_proceeds: Int = 0,
  players_sold: Int = 0,
}

pub fn Costs.plus(self, other: Costs) -> Costs {
  Costs {
    wages: @wages + other.wages,
    wages_if_relegated: @wages_if_relegated + other.wages_if_relegated,
    bonuses: @bonuses + other.bonuses,
    amortisation: @amortisation + other.amortisation,
    book_value_sold: @book_value_sold + other.book_value_sold,
    sale_proceeds: @sale_proceeds + other.sale_proceeds,
    players_sold: @players_sold + other.players_sold,
  }
}

pub Costs is Json

// Has an item for each season, from `first_season` to `last_season`.
pub fn Player.costs(self) -> List<Costs> {
  claim result.size == season_count

  // Whatever the extensions and the sale, the fee is written off exactly once.
  claim result.sum(line => line.amortisation + line.book_value_sold) == @fee
  claim every line in result { line.amortisation >= 0 and line.book_value_sold >= 0 }

  (wages, write_offs) = (@wages(), @write_offs())
  var costs = List.filled_by(season_count, i => Costs {
    wages: wages[i].full.ceil_div(parts_per_pound),
    wages_if_relegated: wages[i].cut.ceil_div(parts_per_pound),
    amortisation: write_offs[i].amortisation,
    book_value_sold: write_offs[i].book_value_sold,
  })

  // A bonus in the month of a sale is still paid, as a pay-off would be.
  for bonus in @bonuses {
    due = month_number(bonus.month)
    if @until_sold(due) == due {
      costs[season_of(bonus.month) - first_season].bonuses += bonus.amount
    }
  }

  if @sale is some(sale) {
    edit line = costs[season_of(sale.month) - first_season]
    line.sale_proceeds = sale.price
    line.players_sold = 1
  }

  costs
}

// A month's share of a percentage of a yearly wage is a whole number of these. Only a season's
// total is rounded, and that's upward, so that rounding never adds headroom.
const parts_per_pound = 12 * 100

data WageParts { full: Int = 0, cut: Int = 0 }

fn Player.wages(self) -> List<WageParts> {
  var wages = List.filled(season_count, WageParts {})
  var until = @until_sold(season_start(last_season + 1))
  for count in reverse 0..=@extensions.size {
    term = latest_term(@contract, @extensions[..count])
    for season in season_of(term.from)..=season_of(term.until) {
      months = min(min(until, term.end()), season_start(season + 1))
        - max(term.start(), season_start(season))
      if months <= 0 { break }
      edit parts = wages[season - first_season]
      parts.full += months * term.yearly_wage * 100
      parts.cut += months * term.yearly_wage * (100 - term.relegation_wage_cut_percent)
    }

    until = min(until, term.start())
  }

  wages
}
