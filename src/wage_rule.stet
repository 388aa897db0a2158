// The rule for wages, a month at a time, for claims to use. Its amounts are in parts of a pound.
part of player

// What the club pays him in the months `from..to`.
spec fn Player.paid_between(self, from: Int, to: Int, is_cut: Bool) -> Int {
  range_list(from, to).sum(at => @paid_in_month(at, is_cut))
}

// The club pays a loan in's wage while that runs. For its own player, it pays what's due up to any
// sale, less a borrower's share of it.
spec fn Player.paid_in_month(self, at: Int, is_cut: Bool) -> Int {
  if @loan_in is some(loan) and loan.with_purchase(@contract).covers(at) {
    return 100 * loan.contract.monthly_parts(is_cut)
  }

  @kept_in_month(@loans_out, at, is_cut)
}

// What these loans out leave the club to pay under his own contracts.
spec fn Player.kept_in_month(self, loans: [LoanOut], at: Int, is_cut: Bool) -> Int {
  if @sale is some(sale) and month_number(sale.month) <= at { return 0 }
  (100 - percent_lent(loans, @sale, at)) * @parts_in_month(@extensions.size + 1, at, is_cut)
}

// The percentage of his wage that a borrower pays in month `at`.
spec fn percent_lent(loans: [LoanOut], sale: Sale?, at: Int) -> Int {
  loans.sum(loan => if loan.with_sale(sale).covers(at) { loan.borrower_pays_percent } else { 0 })
}

// One percent of what's due in a month under his first `terms` terms. It's paid by the latest of
// them that has started, unless that one has ended.
spec fn Player.parts_in_month(self, terms: Int, month: Int, is_cut: Bool) -> Int {
  if not (1 <= terms <= @extensions.size + 1) { return 0 }
  contract = @contract else return 0
  term = if terms == 1 { contract } else { @extensions[terms - 2] }
  if month < term.start() { return @parts_in_month(terms - 1, month, is_cut) }
  if month < term.end() { term.monthly_parts(is_cut) } else { 0 }
}

// One percent of a month's wage.
spec fn Term.monthly_parts(self, is_cut: Bool) -> Int {
  @yearly_wage * if is_cut { 100 - @relegation_wage_cut_percent } else { 100 }
}
