// What a player is paid in each season, with and without his cut for relegation.
part of player

// A month's share of a percentage of a yearly wage is a whole number of these. Only a season's
// total is rounded, and that's upward, so that rounding never adds headroom.
const parts_per_pound = 12 * 100

data WageParts { full: Int = 0, cut: Int = 0 }

// Has an item for each season. It adds the terms from the latest back, each up to the next one.
fn Player.wages(self) -> List<WageParts> {
  claim result.size == season_count
  claim every i, parts in result {
    every is_cut: Bool {
      parts.amount(is_cut) == @parts_paid(first_season + i, is_cut)
    }
  }

  var wages = List.filled(season_count, WageParts {})
  var until = @until_sold(season_start(last_season + 1))
  for count in reverse 0..@extensions.size + 1 {
    invariant every i, parts in wages {
      every is_cut: Bool {
        parts.amount(is_cut) + @parts_from_terms(count, until, first_season + i, is_cut)
          == @parts_paid(first_season + i, is_cut)
      }
    }

    term = latest_term(@contract, @extensions[..count])
    proof latest_term_pays_the_rest(self, count, term, until)
    term.add_wages(edit wages, until)
    until = min(until, term.start())
  }

  wages
}

// Adds what this term pays before month `until`.
fn Term.add_wages(self, edit wages: List<WageParts>, until: Int) {
  require wages.size == season_count
  claim wages.size == season_count
  claim every i, parts in wages { @was_added((old wages)[i], parts, until, first_season + i) }

  for season in season_of(@from)..season_of(@until) + 1 {
    invariant every i, parts in wages {
      if first_season + i < season {
        @was_added((old wages)[i], parts, until, first_season + i)
      } else {
        parts == (old wages)[i]
      }
    }

    months = min(min(until, @end()), season_start(season + 1)) - max(@start(), season_start(season))
    if months <= 0 { break }
    edit parts = wages[season - first_season]
    parts.full += months * (@yearly_wage * 100)
    parts.cut += months * (@yearly_wage * (100 - @relegation_wage_cut_percent))
  }
}

// The rule for wages: a season's are those of its twelve months, up to any sale.
spec fn Player.parts_paid(self, season: Int, is_cut: Bool) -> Int {
  until = if @sale is some(sale) { month_number(sale.month) } else { july_of(last_season + 1) }
  @parts_from_terms(@extensions.size + 1, until, season, is_cut)
}

// What his first `terms` terms pay in a season, if he leaves at the start of month `until`.
spec fn Player.parts_from_terms(self, terms: Int, until: Int, season: Int, is_cut: Bool) -> Int {
  @parts_between(terms, july_of(season), min(july_of(season + 1), until), is_cut)
}

spec fn Player.parts_between(self, terms: Int, from: Int, to: Int, is_cut: Bool) -> Int {
  decreases to - from

  if to <= from { return 0 }
  @parts_between(terms, from, to - 1, is_cut) + @parts_in_month(terms, to - 1, is_cut)
}

// A month is paid by the latest of those terms that has started, unless that one has ended.
spec fn Player.parts_in_month(self, terms: Int, month: Int, is_cut: Bool) -> Int {
  if not (1 <= terms <= @extensions.size + 1) { return 0 }
  term = if terms == 1 { @contract } else { @extensions[terms - 2] }
  if month < term.start() { return @parts_in_month(terms - 1, month, is_cut) }
  if month < term.end() { term.monthly_parts(is_cut) } else { 0 }
}

spec fn Term.monthly_parts(self, is_cut: Bool) -> Int {
  @yearly_wage * if is_cut { 100 - @relegation_wage_cut_percent } else { 100 }
}

spec fn july_of(season: Int) -> Int { season * 12 + 6 }

spec fn WageParts.amount(self, is_cut: Bool) -> Int {
  if is_cut { @cut } else { @full }
}

spec fn Term.parts_between(self, from: Int, to: Int, is_cut: Bool) -> Int {
  max(min(@end(), to) - max(@start(), from), 0) * @monthly_parts(is_cut)
}

spec fn Term.parts_paid(self, until: Int, season: Int, is_cut: Bool) -> Int {
  @parts_between(july_of(season), min(july_of(season + 1), until), is_cut)
}

spec fn Term.was_added(self, was: WageParts, now: WageParts, until: Int, season: Int) -> Bool {
  now.full == was.full + @parts_paid(until, season, false)
    and now.cut == was.cut + @parts_paid(until, season, true)
}

// `term` follows `count` others, which pay up to its start.
proof fn latest_term_pays_the_rest(player: Player, count: Int, term: Term, until: Int) {
  require 0 <= count <= player.extensions.size,
    term == latest_term(player.contract, player.extensions[..count])
  claim every season: Season, is_cut: Bool {
    player.parts_from_terms(count + 1, until, season, is_cut)
      == player.parts_from_terms(count, min(until, term.start()), season, is_cut)
        + term.parts_paid(until, season, is_cut)
  } by {
    months_split(player, count, term, july_of(season), min(july_of(season + 1), until), is_cut)
  }
}

proof fn months_split(player: Player, count: Int, term: Term, from: Int, to: Int, is_cut: Bool) {
  require 0 <= count <= player.extensions.size,
    term == latest_term(player.contract, player.extensions[..count])
  decreases to - from
  claim player.parts_between(count + 1, from, to, is_cut)
    == player.parts_between(count, from, min(to, term.start()), is_cut)
      + term.parts_between(from, to, is_cut)

  if from < to { months_split(player, count, term, from, to - 1, is_cut) }
}
