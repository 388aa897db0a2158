// What a player, or a whole squad, puts through the accounts in one season.
part of player

pub data Costs {
  wages: Int = 0,
  wages_if_relegated: Int = 0,
  bonuses: Int = 0,
  amortisation: Int = 0,
  book_value_sold: Int = 0,
  sale_proceeds: Int = 0,
  players_sold: Int = 0,
  loan_fees_received: Int = 0,
  loan_fees_paid: Int = 0,
  sell_on_paid: Int = 0,
}

pub fn Costs.plus(self, other: Costs) -> Costs {
  Costs {
    wages: @wages + other.wages,
    wages_if_relegated: @wages_if_relegated + other.wages_if_relegated,
    bonuses: @bonuses + other.bonuses,
    amortisation: @amortisation + other.amortisation,
    book_value_sold: @book_value_sold + other.book_value_sold,
    sale_proceeds: @sale_proceeds + other.sale_proceeds,
    players_sold: @players_sold + other.players_sold,
    loan_fees_received: @loan_fees_received + other.loan_fees_received,
    loan_fees_paid: @loan_fees_paid + other.loan_fees_paid,
    sell_on_paid: @sell_on_paid + other.sell_on_paid,
  }
}

pub Costs is Json

// Names a field of Costs, so that one claim can be about them all.
pub type Line =
  | wages
  | wages_if_relegated
  | bonuses
  | amortisation
  | book_value_sold
  | sale_proceeds
  | players_sold
  | loan_fees_received
  | loan_fees_paid
  | sell_on_paid

pub spec fn Costs.amount(self, line: Line) -> Int {
  match line {
    :wages => @wages
    :wages_if_relegated => @wages_if_relegated
    :bonuses => @bonuses
    :amortisation => @amortisation
    :book_value_sold => @book_value_sold
    :sale_proceeds => @sale_proceeds
    :players_sold => @players_sold
    :loan_fees_received => @loan_fees_received
    :loan_fees_paid => @loan_fees_paid
    :sell_on_paid => @sell_on_paid
  }
}

// One line of a player's costs in one season, by the rules in NOTES.md.
pub spec fn Player.exact_cost(self, season: Int, line: Line) -> Int {
  opaque
  if not (first_season <= season <= last_season) { return 0 }
  is_sold = @sale is some(sale) and season_of(sale.month) == season
  (from, to) = (july_of(season), july_of(season + 1))
  match line {
    :wages => rounded_up_to_pounds(@paid_between(from, to, :full))
    :wages_if_relegated => rounded_up_to_pounds(@paid_between(from, to, :relegated))
    :bonuses => @bonuses.sum(bonus => @bonus_paid(bonus, season))
    :amortisation => @book_value(season) - @book_value(season + 1)
    :book_value_sold => if is_sold { @book_value(season + 1) } else { 0 }
    :sale_proceeds => if is_sold and @sale is some(sale) { sale.price } else { 0 }
    :players_sold => if is_sold { 1 } else { 0 }
    :loan_fees_received => fees_received(@loans_out, @sale, from, to)
    :loan_fees_paid => @fees_paid(from, to)
    :sell_on_paid => if is_sold and @sale is some(sale) { @share_owed(sale.price) } else { 0 }
  }
}

spec fn Player.bonus_paid(self, bonus: Bonus, season: Int) -> Int {
  is_canceled = @sale is some(sale) and month_number(sale.month) < month_number(bonus.month)
  if season_of(bonus.month) == season and not is_canceled { bonus.amount } else { 0 }
}

// One line of a player's costs in month number `at`. Wages are in parts of a pound, since only a
// season's are rounded.
pub spec fn Player.cost_in_month(self, at: Int, line: Line) -> Int {
  opaque
  if not (july_of(first_season) <= at < july_of(last_season + 1)) { return 0 }
  is_paid = at < @until_sold(at + 1)
  is_sold = @sale is some(sale) and month_number(sale.month) == at
  opening = @value_at(@until_sold(at))
  match line {
    :wages => @paid_in_month(at, :full)
    :wages_if_relegated => @paid_in_month(at, :relegated)
    :bonuses => if is_paid or is_sold { due_between(@bonuses, at, at + 1) } else { 0 }
    :amortisation => opening - @value_at(@until_sold(at + 1))
    :book_value_sold => if is_sold { opening } else { 0 }
    :sale_proceeds => if is_sold and @sale is some(sale) { sale.price } else { 0 }
    :players_sold => if is_sold { 1 } else { 0 }
    :loan_fees_received => fees_received(@loans_out, @sale, at, at + 1)
    :loan_fees_paid => @fees_paid(at, at + 1)
    :sell_on_paid => if is_sold and @sale is some(sale) { @share_owed(sale.price) } else { 0 }
  }
}

spec fn due_between(bonuses: [Bonus], from: Int, to: Int) -> Int {
  bonuses.sum(bonus => if from <= month_number(bonus.month) < to { bonus.amount } else { 0 })
}

// Has an item for each season, from `first_season` to `last_season`.
pub fn Player.costs(self) -> List<Costs> {
  claim result.size == season_count
  claim every i, costs in result {
    every line: Line { costs.amount(line) == @exact_cost(first_season + i, line) }
  }

  // Whatever the extensions and the sale, the fee is written off exactly once.
  claim result.sum(line => line.amortisation + line.book_value_sold) == (@fee else 0)
  claim every line in result { line.amortisation >= 0 and line.book_value_sold >= 0 }

  (wages, write_offs) = (@wages(), @write_offs())
  (received, paid) = (@loan_fees_received(), @loan_fees_paid())
  var costs = List.filled_by(season_count, i => Costs {
    wages: wages[i].full.ceil_div(parts_per_pound),
    wages_if_relegated: wages[i].cut.ceil_div(parts_per_pound),
    amortisation: write_offs[i].amortisation,
    book_value_sold: write_offs[i].book_value_sold,
    loan_fees_received: received[i],
    loan_fees_paid: paid[i],
  })

  spec without_bonuses = costs
  for at, bonus in @bonuses {
    invariant costs.size == season_count
    invariant every i, line in costs {
      line == Costs { ..without_bonuses[i], bonuses: line.bonuses }
        and line.bonuses == @bonuses[..at].sum(earlier => @bonus_paid(earlier, first_season + i))
    }

    if not @sale_cancels(bonus) {
      costs[season_of(bonus.month) - first_season].bonuses += bonus.amount
    }
  }

  if @sale is some(sale) {
    edit line = costs[season_of(sale.month) - first_season]
    line.sale_proceeds = sale.price
    line.players_sold = 1
    line.sell_on_paid = @sell_on_due(sale.price)
  }

  costs
}

// A sale cancels the bonuses after it. One in the month of the sale is still paid, as a pay-off
// would be.
fn Player.sale_cancels(self, bonus: Bonus) -> Bool {
  @sale is some(sale) and sale.month < bonus.month
}
