// What a player is paid in each season, with and without his cut for relegation.
part of player

// A month's share of a yearly wage is a whole number of these, after a cut and a borrower's share.
// Only a season's total is rounded, and that's upward, so that rounding never adds headroom.
const parts_per_pound = 12 * 100 * 100

data WageParts { full: Int = 0, cut: Int = 0 }

// A percentage of the wages that are due in the months `from..to`. A borrower's is negative.
data Share { from: Int, to: Int, percent: Int }

// Has an item for each season.
fn Player.wages(self) -> List<WageParts> {
  claim result.size == season_count
  claim every i, parts in result {
    every is_cut: Bool {
      parts.amount(is_cut)
        == @paid_between(july_of(first_season + i), july_of(first_season + i + 1), is_cut)
    }
  }

  var wages = List.filled(season_count, WageParts {})
  (from, to) = (season_start(first_season), @until_sold(season_start(last_season + 1)))
  @add_wages(edit wages, Share { from, to, percent: 100 })
  prove every season: Season, is_cut: Bool {
    @kept_between([], july_of(season), july_of(season + 1), is_cut)
      == @parts_from_terms(@extensions.size + 1, Share { from, to, percent: 100 }, season, is_cut)
  } by {
    without_loans_all_is_paid(self, july_of(season), july_of(season + 1), is_cut)
  }

  for at, loan in @loans_out {
    invariant every i, parts in wages {
      every is_cut: Bool {
        parts.amount(is_cut) == @kept_between(
          @loans_out[..at],
          july_of(first_season + i),
          july_of(first_season + i + 1),
          is_cut,
        )
      }
    }

    proof borrower_pays_its_share(self, at)
    @add_wages(edit wages, @borrowers_share(loan))
  }

  proof loan_in_pays_the_rest(self)
  if @loan_in is some(loan) {
    loan.contract.add_wages(edit wages, Share { from, to: @spell_in(loan).stop, percent: 100 })
  }

  wages
}

fn Player.borrowers_share(self, loan: LoanOut) -> Share {
  Share { from: loan.start(), to: @spell_out(loan).stop, percent: -loan.borrower_pays_percent }
}

// Adds a share of what his terms pay. It goes from the latest back, each up to the next one.
fn Player.add_wages(self, edit wages: List<WageParts>, share: Share) {
  require wages.size == season_count
  claim wages.size == season_count
  claim every i, parts in wages {
    every is_cut: Bool {
      parts.amount(is_cut)
        == (old wages)[i].amount(is_cut)
          + @parts_from_terms(@extensions.size + 1, share, first_season + i, is_cut)
    }
  }

  contract = @contract else return
  var until = share.to
  for count in reverse 0..@extensions.size + 1 {
    invariant every i, parts in wages {
      every is_cut: Bool {
        parts.amount(is_cut)
            + @parts_from_terms(count, Share { ..share, to: until }, first_season + i, is_cut)
          == (old wages)[i].amount(is_cut)
            + @parts_from_terms(@extensions.size + 1, share, first_season + i, is_cut)
      }
    }

    term = latest_term(contract, @extensions[..count])
    proof latest_term_pays_the_rest(self, count, term, Share { ..share, to: until })
    term.add_wages(edit wages, Share { ..share, to: until })
    until = min(until, term.start())
  }
}

// Adds a share of what this term pays.
fn Term.add_wages(self, edit wages: List<WageParts>, share: Share) {
  require wages.size == season_count
  claim wages.size == season_count
  claim every i, parts in wages { @was_added((old wages)[i], parts, share, first_season + i) }

  (from, to) = (max(@start(), share.from), min(@end(), share.to))
  if to <= from { return }
  for season in season_at(from)..season_at(to - 1) + 1 {
    invariant every i, parts in wages {
      if first_season + i < season {
        @was_added((old wages)[i], parts, share, first_season + i)
      } else {
        parts == (old wages)[i]
      }
    }

    months = min(to, season_start(season + 1)) - max(from, season_start(season))
    edit parts = wages[season - first_season]
    parts.full += share.percent * (months * (@yearly_wage * 100))
    parts.cut += share.percent * (months * (@yearly_wage * (100 - @relegation_wage_cut_percent)))
  }
}

// The rule for wages. The club pays a loan in's wage while that runs. For its own player, it pays
// what's due up to any sale, less a borrower's share of it.
spec fn Player.paid_in_month(self, at: Int, is_cut: Bool) -> Int {
  if @loan_in is some(loan) and loan.with_purchase(@contract).covers(at) {
    return 100 * loan.contract.monthly_parts(is_cut)
  }

  @kept_in_month(@loans_out, at, is_cut)
}

// What these loans out leave the club to pay under his own contracts.
spec fn Player.kept_in_month(self, loans: [LoanOut], at: Int, is_cut: Bool) -> Int {
  if @sale is some(sale) and month_number(sale.month) <= at { return 0 }
  (100 - percent_lent(loans, @sale, at)) * @parts_in_month(@extensions.size + 1, at, is_cut)
}

// The percentage of his wage that a borrower pays in month `at`.
spec fn percent_lent(loans: [LoanOut], sale: Sale?, at: Int) -> Int {
  loans.sum(loan => if loan.with_sale(sale).covers(at) { loan.borrower_pays_percent } else { 0 })
}

spec fn Player.paid_between(self, from: Int, to: Int, is_cut: Bool) -> Int {
  range_list(from, to).sum(at => @paid_in_month(at, is_cut))
}

spec fn Player.kept_between(self, loans: [LoanOut], from: Int, to: Int, is_cut: Bool) -> Int {
  decreases to - from

  if to <= from { return 0 }
  @kept_between(loans, from, to - 1, is_cut) + @kept_in_month(loans, to - 1, is_cut)
}

// A share of what his first `terms` terms pay in a season.
spec fn Player.parts_from_terms(self, terms: Int, share: Share, season: Int, is_cut: Bool) -> Int {
  (from, to) = (max(july_of(season), share.from), min(july_of(season + 1), share.to))
  share.percent * @parts_between(terms, from, to, is_cut)
}

// One percent of what's due under his first `terms` terms.
spec fn Player.parts_between(self, terms: Int, from: Int, to: Int, is_cut: Bool) -> Int {
  decreases to - from
  claim if terms == 0 or @contract is none { result == 0 }

  if to <= from { return 0 }
  @parts_between(terms, from, to - 1, is_cut) + @parts_in_month(terms, to - 1, is_cut)
}

// A month is paid by the latest of those terms that has started, unless that one has ended.
spec fn Player.parts_in_month(self, terms: Int, month: Int, is_cut: Bool) -> Int {
  if not (1 <= terms <= @extensions.size + 1) { return 0 }
  contract = @contract else return 0
  term = if terms == 1 { contract } else { @extensions[terms - 2] }
  if month < term.start() { return @parts_in_month(terms - 1, month, is_cut) }
  if month < term.end() { term.monthly_parts(is_cut) } else { 0 }
}

spec fn Term.monthly_parts(self, is_cut: Bool) -> Int {
  @yearly_wage * if is_cut { 100 - @relegation_wage_cut_percent } else { 100 }
}

spec fn july_of(season: Int) -> Int { season * 12 + 6 }

spec fn WageParts.amount(self, is_cut: Bool) -> Int {
  if is_cut { @cut } else { @full }
}

spec fn Term.parts_between(self, from: Int, to: Int, is_cut: Bool) -> Int {
  max(min(@end(), to) - max(@start(), from), 0) * @monthly_parts(is_cut)
}

spec fn Term.parts_paid(self, share: Share, season: Int, is_cut: Bool) -> Int {
  (from, to) = (max(july_of(season), share.from), min(july_of(season + 1), share.to))
  share.percent * @parts_between(from, to, is_cut)
}

spec fn Term.was_added(self, was: WageParts, now: WageParts, share: Share, season: Int) -> Bool {
  now.full == was.full + @parts_paid(share, season, false)
    and now.cut == was.cut + @parts_paid(share, season, true)
}
