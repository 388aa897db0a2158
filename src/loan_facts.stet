// What no loan on a player's record can do, whether a package or finance put it there.
part of player

// Rule 10: over all seasons, the loan fees are just those of the loans that weren't cancelled.
pub proof fn loan_fees_count_once(player: Player) {
  spec seasons = range_list(first_season, last_season + 1)
  claim seasons.sum(season => player.exact_cost(season, :loan_fees_received))
    == player.loans_out.sum(loan => loan.with_sale(player.sale).fee_due())
  claim seasons.sum(season => player.exact_cost(season, :loan_fees_paid))
    == if player.loan_in is some(loan) { loan.with_purchase(player.contract).fee_due() } else { 0 }

  loan_fees_so_far(player, last_season + 1)
}

spec fn Loan.fee_due(self) -> Int {
  if @is_canceled() { 0 } else { @fee }
}

proof fn loan_fees_so_far(player: Player, end: Int) {
  require first_season <= end <= last_season + 1
  decreases end

  spec seasons = range_list(first_season, end)
  claim seasons.sum(season => player.exact_cost(season, :loan_fees_received))
    == fees_received(player.loans_out, player.sale, july_of(first_season), july_of(end))
  claim seasons.sum(season => player.exact_cost(season, :loan_fees_paid))
    == player.fees_paid(july_of(first_season), july_of(end))

  if end > first_season { loan_fees_so_far(player, end - 1) }
}

// The harm: a fee adds up only because one month takes back what another counted, or part of it
// counts outside the loan.
pub proof fn loan_fee_stays_in_its_months(loan: Loan, at: Int) {
  spec start = month_number(loan.from)
  spec end = month_number(loan.until) + 1

  require start < end

  claim loan.fee_between(at, at + 1) >= 0
  claim start <= at < end or loan.fee_between(at, at + 1) == 0
  claim loan.fee_between(start, end) == loan.fee_due()
}

// Rule 1: whatever his loans, his fee is written off in the same way.
pub proof fn loans_leave_write_offs_alone(a: Player, b: Player) {
  require differ_only_by_loans(a, b)
  claim have_the_same_write_offs(a, b)
}

pub spec fn have_the_same_write_offs(a: Player, b: Player) -> Bool {
  every line: Line {
    if line is :amortisation | :book_value_sold {
      every season: Int { a.exact_cost(season, line) == b.exact_cost(season, line) }
        and every at: Int { a.cost_in_month(at, line) == b.cost_in_month(at, line) }
    }
  }
}

// Rule 11, of any record.
pub proof fn only_an_owned_player_leaves(player: Player) {
  claim if player.sale is some(sale) { player.is_bought_by(sale.month) }
  claim every loan in player.loans_out { player.is_bought_by(loan.from) }
}

// Whether the club has bought him by this month, and any loan in is over.
pub spec fn Player.is_bought_by(self, month: Month) -> Bool {
  @contract is some(bought)
    and month_number(bought.from) <= month_number(month)
    and not (@loan_in is some(loan) and loan.with_purchase(@contract).covers(month_number(month)))
}

// The harm: borrowers pay more than a player's whole wage, or lending him raises it.
pub proof fn borrowers_pay_at_most_the_wage(player: Player, at: Int) {
  claim 0 <= percent_lent(player.loans_out, player.sale, at) <= 100

  one_loan_at_a_time(player, player.loans_out.size, at)
}

proof fn one_loan_at_a_time(player: Player, count: Int, at: Int) {
  require 0 <= count <= player.loans_out.size
  decreases count

  spec percent = percent_lent(player.loans_out[..count], player.sale, at)
  claim percent == 0 or any i in 0..count {
    loan = player.loans_out[i]
    loan.start() <= at < loan.end() and percent == loan.borrower_pays_percent
  }

  if count > 0 { one_loan_at_a_time(player, count - 1, at) }
}
