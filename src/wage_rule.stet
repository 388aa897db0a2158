// The rule for wages, a month at a time, for claims to use.
part of player

// A player is paid his full wage, or what's left of it after his cut for relegation.
type WageRate = full | relegated

// Wages are counted in parts of a pound, so that a twelfth of a yearly wage stays whole after two
// percentages. The code has its own `parts_per_pound`, so that a slip in either fails the proof.
const exact_parts_per_pound = 120_000

// Only a season's total is rounded.
spec fn rounded_up_to_pounds(parts: Int) -> Int { parts.ceil_div(exact_parts_per_pound) }

// What the club pays him in the months `from..to`.
spec fn Player.paid_between(self, from: Int, to: Int, rate: WageRate) -> Int {
  range_list(from, to).sum(at => @paid_in_month(at, rate))
}

// The club pays a loan in's wage while that runs. For its own player, it pays what's due up to any
// sale, less a borrower's share of it.
spec fn Player.paid_in_month(self, at: Int, rate: WageRate) -> Int {
  if @loan_in is some(loan) and loan.with_purchase(@contract).covers(at) {
    return 100 * loan.contract.monthly_parts(rate)
  }

  @kept_in_month(@loans_out, at, rate)
}

// What these loans out leave the club to pay under his own contracts.
spec fn Player.kept_in_month(self, loans: [LoanOut], at: Int, rate: WageRate) -> Int {
  if @sale is some(sale) and month_number(sale.month) <= at { return 0 }
  (100 - percent_lent(loans, @sale, at)) * @parts_in_month(@extensions.size + 1, at, rate)
}

// The percentage of his wage that a borrower pays in month `at`.
spec fn percent_lent(loans: [LoanOut], sale: Sale?, at: Int) -> Int {
  loans.sum(loan => if loan.with_sale(sale).covers(at) { loan.borrower_pays_percent } else { 0 })
}

// One percent of what's due in a month under his first `terms` terms. It's paid by the latest of
// them that has started, unless that one has ended.
spec fn Player.parts_in_month(self, terms: Int, month: Int, rate: WageRate) -> Int {
  if not (1 <= terms <= @extensions.size + 1) { return 0 }
  contract = @contract else return 0
  term = if terms == 1 { contract } else { @extensions[terms - 2] }
  if month < term.start() { return @parts_in_month(terms - 1, month, rate) }
  if month < term.end() { term.monthly_parts(rate) } else { 0 }
}

// One percent of a month's wage.
spec fn Term.monthly_parts(self, rate: WageRate) -> Int {
  @yearly_wage * if rate is :relegated { 100 - @relegation_wage_cut_percent } else { 100 }
}
