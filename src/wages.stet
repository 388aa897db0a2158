// Works out what a player is paid in each season, with and without his cut for relegation. It's
// proved against the rule in wage_rule.stet.
part of player

// A month's share of a yearly wage is a whole number of these, after a cut and a borrower's share.
// Only a season's total is rounded, and that's upward, so that rounding never adds headroom.
const parts_per_pound = 12 * 100 * 100

data WageParts { full: Int = 0, cut: Int = 0 }

// A percentage of the wages that are due in the months `from..to`. A borrower's is negative.
data Share { from: Int, to: Int, percent: Int }

// Has an item for each season.
fn Player.wages(self) -> List<WageParts> {
  claim result.size == season_count
  claim every i, parts in result {
    every rate: WageRate {
      parts.amount(rate)
        == @paid_between(july_of(first_season + i), july_of(first_season + i + 1), rate)
    }
  }

  var wages = List.filled(season_count, WageParts {})
  (from, to) = (season_start(first_season), @until_sold(season_start(last_season + 1)))
  @add_wages(edit wages, Share { from, to, percent: 100 })
  prove every season: Season, rate: WageRate {
    @kept_between([], july_of(season), july_of(season + 1), rate)
      == @parts_from_terms(@extensions.size + 1, Share { from, to, percent: 100 }, season, rate)
  } by {
    without_loans_all_is_paid(self, july_of(season), july_of(season + 1), rate)
  }

  for at, loan in @loans_out {
    invariant every i, parts in wages {
      every rate: WageRate {
        parts.amount(rate) == @kept_between(
          @loans_out[..at],
          july_of(first_season + i),
          july_of(first_season + i + 1),
          rate,
        )
      }
    }

    proof borrower_pays_its_share(self, at)
    @add_wages(edit wages, @borrowers_share(loan))
  }

  proof loan_in_pays_the_rest(self)
  if @loan_in is some(loan) {
    loan.contract.add_wages(edit wages, Share { from, to: @spell_in(loan).stop, percent: 100 })
  }

  wages
}

fn Player.borrowers_share(self, loan: LoanOut) -> Share {
  Share { from: loan.start(), to: @spell_out(loan).stop, percent: -loan.borrower_pays_percent }
}

// Adds a share of what his terms pay. It goes from the latest back, each up to the next one.
fn Player.add_wages(self, edit wages: List<WageParts>, share: Share) {
  require wages.size == season_count
  claim wages.size == season_count
  claim every i, parts in wages {
    every rate: WageRate {
      parts.amount(rate)
        == (old wages)[i].amount(rate)
          + @parts_from_terms(@extensions.size + 1, share, first_season + i, rate)
    }
  }

  contract = @contract else return
  var until = share.to
  for count in reverse 0..@extensions.size + 1 {
    invariant every i, parts in wages {
      every rate: WageRate {
        parts.amount(rate)
            + @parts_from_terms(count, Share { ..share, to: until }, first_season + i, rate)
          == (old wages)[i].amount(rate)
            + @parts_from_terms(@extensions.size + 1, share, first_season + i, rate)
      }
    }

    term = latest_term(contract, @extensions[..count])
    proof latest_term_pays_the_rest(self, count, term, Share { ..share, to: until })
    term.add_wages(edit wages, Share { ..share, to: until })
    until = min(until, term.start())
  }
}

// Adds a share of what this term pays.
fn Term.add_wages(self, edit wages: List<WageParts>, share: Share) {
  require wages.size == season_count
  claim wages.size == season_count
  claim every i, parts in wages { @was_added((old wages)[i], parts, share, first_season + i) }

  (from, to) = (max(@start(), share.from), min(@end(), share.to))
  if to <= from { return }
  for season in season_at(from)..season_at(to - 1) + 1 {
    // The earlier seasons have had their share, and the rest are untouched.
    invariant every i, parts in wages {
      if first_season + i < season {
        @was_added((old wages)[i], parts, share, first_season + i)
      } else {
        parts == (old wages)[i]
      }
    }

    months = min(to, season_start(season + 1)) - max(from, season_start(season))
    proof term_pays_for_its_months(self, share, season, months)
    edit parts = wages[season - first_season]
    parts.full += share.percent * (months * (@yearly_wage * 100))
    parts.cut += share.percent * (months * (@yearly_wage * (100 - @relegation_wage_cut_percent)))
  }
}
