// Why wages.stet's sums over whole terms and loans agree with wage_rule.stet's month-by-month rule.
// The spec functions here only describe those sums along the way, and are no part of the rule.
part of player

spec fn WageParts.amount(self, rate: WageRate) -> Int {
  if rate is :relegated { @cut } else { @full }
}

// What these loans out leave the club to pay in the months `from..to`.
spec fn Player.kept_between(self, loans: [LoanOut], from: Int, to: Int, rate: WageRate) -> Int {
  decreases to - from

  if to <= from { return 0 }
  @kept_between(loans, from, to - 1, rate) + @kept_in_month(loans, to - 1, rate)
}

// A share of what his first `terms` terms pay in a season.
spec fn Player.parts_from_terms(
  self,
  terms: Int,
  share: Share,
  season: Int,
  rate: WageRate,
) -> Int {
  (from, to) = (max(july_of(season), share.from), min(july_of(season + 1), share.to))
  share.percent * @parts_between(terms, from, to, rate)
}

// One percent of what's due under his first `terms` terms.
spec fn Player.parts_between(self, terms: Int, from: Int, to: Int, rate: WageRate) -> Int {
  decreases to - from
  claim if terms == 0 or @contract is none { result == 0 }

  if to <= from { return 0 }
  @parts_between(terms, from, to - 1, rate) + @parts_in_month(terms, to - 1, rate)
}

// One percent of what this term would pay in the months `from..to`, if no later one replaced it.
spec fn Term.parts_while_running(self, from: Int, to: Int, rate: WageRate) -> Int {
  max(min(@end(), to) - max(@start(), from), 0) * @monthly_parts(rate)
}

// A share of that, in one season.
spec fn Term.parts_paid(self, share: Share, season: Int, rate: WageRate) -> Int {
  (from, to) = (max(july_of(season), share.from), min(july_of(season + 1), share.to))
  share.percent * @parts_while_running(from, to, rate)
}

// Whether `now` is `was` with that share added.
spec fn Term.was_added(self, was: WageParts, now: WageParts, share: Share, season: Int) -> Bool {
  now.full == was.full + @parts_paid(share, season, :full)
    and now.cut == was.cut + @parts_paid(share, season, :relegated)
}

// `months` counts those that the term, the share and the season all cover.
proof fn term_pays_for_its_months(term: Term, share: Share, season: Int, months: Int) {
  require months >= 0,
    months
      == min(min(term.end(), share.to), july_of(season + 1))
        - max(max(term.start(), share.from), july_of(season))
  claim term.parts_paid(share, season, :full) == share.percent * (months * (term.yearly_wage * 100))
  claim term.parts_paid(share, season, :relegated)
    == share.percent * (months * (term.yearly_wage * (100 - term.relegation_wage_cut_percent)))
}

// `term` follows `count` others, which pay up to its start.
proof fn latest_term_pays_the_rest(player: Player, count: Int, term: Term, share: Share) {
  require 0 <= count <= player.extensions.size,
    player.contract is some(first) and term == latest_term(first, player.extensions[..count])
  claim every season: Season, rate: WageRate {
    player.parts_from_terms(count + 1, share, season, rate)
      == player.parts_from_terms(
        count,
        Share { ..share, to: min(share.to, term.start()) },
        season,
        rate,
      ) + term.parts_paid(share, season, rate)
  } by {
    months_split(
      player,
      count,
      term,
      max(july_of(season), share.from),
      min(july_of(season + 1), share.to),
      rate,
    )
  }
}

proof fn months_split(player: Player, count: Int, term: Term, from: Int, to: Int, rate: WageRate) {
  require 0 <= count <= player.extensions.size,
    player.contract is some(first) and term == latest_term(first, player.extensions[..count])
  decreases to - from
  claim player.parts_between(count + 1, from, to, rate)
    == player.parts_between(count, from, min(to, term.start()), rate)
      + term.parts_while_running(from, to, rate)

  if from < to { months_split(player, count, term, from, to - 1, rate) }
}

proof fn without_loans_all_is_paid(player: Player, from: Int, to: Int, rate: WageRate) {
  decreases to - from

  spec until = if player.sale is some(sale) { min(to, month_number(sale.month)) } else { to }
  claim player.kept_between([], from, to, rate)
    == 100 * player.parts_between(player.extensions.size + 1, from, until, rate)

  if from < to { without_loans_all_is_paid(player, from, to - 1, rate) }
}

// The loan at index `at` takes its share off what the earlier ones left.
proof fn borrower_pays_its_share(player: Player, at: Int) {
  require 0 <= at < player.loans_out.size

  spec share = player.borrowers_share(player.loans_out[at])
  claim every season: Season, rate: WageRate {
    (from, to) = (july_of(season), july_of(season + 1))
    player.kept_between(player.loans_out[..at + 1], from, to, rate)
      == player.kept_between(player.loans_out[..at], from, to, rate)
        + player.parts_from_terms(player.extensions.size + 1, share, season, rate)
  } by {
    borrower_pays_each_month(player, at, july_of(season), july_of(season + 1), rate)
  }
}

proof fn borrower_pays_each_month(player: Player, at: Int, from: Int, to: Int, rate: WageRate) {
  require 0 <= at < player.loans_out.size
  decreases to - from

  spec share = player.borrowers_share(player.loans_out[at])
  spec due =
    player.parts_between(player.extensions.size + 1, max(from, share.from), min(to, share.to), rate)
  claim player.kept_between(player.loans_out[..at + 1], from, to, rate)
    == player.kept_between(player.loans_out[..at], from, to, rate) + share.percent * due

  if from < to {
    borrower_pays_each_month(player, at, from, to - 1, rate)
    prove percent_lent(player.loans_out[..at + 1], player.sale, to - 1)
      == percent_lent(player.loans_out[..at], player.sale, to - 1)
        - if share.from <= to - 1 < share.to { share.percent } else { 0 }
  }
}

// What isn't paid under his own contracts is paid under his loan in.
proof fn loan_in_pays_the_rest(player: Player) {
  claim every season: Season, rate: WageRate {
    splits_at_purchase(player, july_of(season), july_of(season + 1), rate)
  } by {
    loan_in_pays_each_month(player, july_of(season), july_of(season + 1), rate)
  }
}

spec fn splits_at_purchase(player: Player, from: Int, to: Int, rate: WageRate) -> Bool {
  player.paid_between(from, to, rate)
    == player.kept_between(player.loans_out, from, to, rate)
      + if player.loan_in is some(loan) {
        100 * loan.contract.parts_while_running(from, min(to, player.spell_in(loan).stop), rate)
      } else {
        0
      }
}

proof fn loan_in_pays_each_month(player: Player, from: Int, to: Int, rate: WageRate) {
  decreases to - from
  claim splits_at_purchase(player, from, to, rate)

  if from < to {
    loan_in_pays_each_month(player, from, to - 1, rate)
    nothing_is_due_before_purchase(player, player.extensions.size + 1, to - 1, rate)
  }
}

proof fn nothing_is_due_before_purchase(player: Player, terms: Int, at: Int, rate: WageRate) {
  require 1 <= terms <= player.extensions.size + 1
  decreases terms
  claim if player.contract is some(first) and at < first.start() {
    player.parts_in_month(terms, at, rate) == 0
      and (terms == 1 or at < player.extensions[terms - 2].start())
  }

  if terms > 1 { nothing_is_due_before_purchase(player, terms - 1, at, rate) }
}
