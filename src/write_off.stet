// How a purchase fee is written off. A season's share is the fall in the player's book value over
// that season, so rounding can't lose a pound or count one twice.
part of player

// What's left at the start of month `at` of a value that is spread evenly over the months `from` to
// `until`.
fn value_left(value: Pounds, from: Month, until: Month, at: Int) -> Pounds {
  spec months = month_number(until) + 1 - month_number(from)
  spec to_come = month_number(until) + 1 - at

  // It's the share of the months that are still to come, rounded up to a pound.
  claim if 0 <= to_come <= months and months > 0 { 0 <= result * months - value * to_come < months }

  (start, end) = (month_number(from), month_number(until) + 1)
  if at <= start { return value }
  if at >= end { return 0 }
  value - value * (at - start) / (end - start)
}

fn Term.value_left(self, value: Pounds, at: Int) -> Pounds { value_left(value, @from, @until, at) }

// What's left of the fee at the start of month `at`, if the player hasn't been sold by then. Each
// extension spreads what was left when it started.
spec fn value_after(fee: Pounds, contract: Term, extensions: [Term], at: Int) -> Pounds {
  latest = extensions.last() else return contract.value_left(fee, at)
  earlier = extensions[..extensions.size - 1]
  latest.value_left(value_after(fee, contract, earlier, min(at, latest.start())), at)
}

// A player who is only borrowed has no value in the books.
spec fn Player.value_at(self, at: Int) -> Pounds {
  (some(fee), some(contract)) = (@fee, @contract) else return 0
  value_after(fee, contract, @extensions, at)
}

// The book value at the start of a season. From a sale on, it stays at the value that was sold.
spec fn Player.book_value(self, season: Int) -> Pounds {
  at = july_of(season.clamp(first_season, last_season + 1))
  @value_at(if @sale is some(sale) { min(at, month_number(sale.month)) } else { at })
}

// Has an item for each season, and one for the end of the last.
fn Player.book_values(self) -> List<Pounds> {
  claim result.size == season_count + 1
  claim every i, value in result {
    value == @value_at(@until_sold(season_start(first_season + i)))
  }

  (some(fee), some(contract)) =
    (@fee, @contract) else return List.filled(season_count + 1, Pounds(0))

  var values = List<Pounds>(), term = contract, opening = fee, begun = 0
  for i in 0..season_count + 1 {
    at = @until_sold(season_start(first_season + i))
    while begun < @extensions.size and @extensions[begun].start() <= at {
      invariant @is_in_force(begun, term, opening, at)

      opening = term.value_left(opening, @extensions[begun].start())
      term = @extensions[begun]
      begun += 1
    }

    proof later_terms_change_nothing(fee, contract, @extensions, begun, at)
    values.push(term.value_left(opening, at))
  }

  values
}

// Whether `term` is the one that follows `begun` extensions, and began by month `at` with
// `opening`.
spec fn Player.is_in_force(self, begun: Int, term: Term, opening: Pounds, at: Int) -> Bool {
  (some(fee), some(contract)) = (@fee, @contract) else return false
  if begun == 0 { return term == contract and opening == fee }
  0 < begun <= @extensions.size
    and term == @extensions[begun - 1]
    and term.start() <= at
    and opening == value_after(fee, contract, @extensions[..begun - 1], term.start())
}

// The part of the fee that's written off in one season: month by month, and at once by a sale.
data WriteOff { amortisation: Pounds, book_value_sold: Pounds }

// Has an item for each season.
fn Player.write_offs(self) -> List<WriteOff> {
  claim never panics  // so no write-off is negative
  claim result.size == season_count
  claim result.sum(part => part.amortisation + part.book_value_sold) == (@fee else 0)
  claim every i, part in result {
    part.amortisation == @exact_cost(first_season + i, :amortisation)
      and part.book_value_sold == @exact_cost(first_season + i, :book_value_sold)
  }

  values = @book_values()
  proof if (@fee, @contract) is (some(fee), some(contract)) {
    value_starts_at_fee(fee, contract, @extensions, @until_sold(season_start(first_season)))
  }

  var parts = List<WriteOff>()
  for i in 0..season_count {
    invariant parts.sum(part => part.amortisation + part.book_value_sold)
      == (@fee else 0)
        - if @sale is some(sale) and season_of(sale.month) < first_season + i {
          0
        } else {
          values[i]
        }

    season = first_season + i
    proof if (@fee, @contract) is (some(fee), some(contract)) {
      value_never_rises(
        fee,
        contract,
        @extensions,
        @until_sold(season_start(season)),
        @until_sold(season_start(season + 1)),
      )
    }

    is_sold = @sale is some(sale) and season_of(sale.month) == season
    parts.push(WriteOff {
      amortisation: values[i] - values[i + 1],
      book_value_sold: if is_sold { values[i + 1] } else { 0 },
    })
  }

  parts
}

proof fn later_terms_change_nothing(
  fee: Pounds,
  contract: Term,
  extensions: [Term],
  begun: Int,
  at: Int,
) {
  require 0 <= begun <= extensions.size,
    every i in begun..extensions.size { at <= extensions[i].start() }
  claim value_after(fee, contract, extensions, at)
    == value_after(fee, contract, extensions[..begun], at)

  if begun < extensions.size {
    later_terms_change_nothing(fee, contract, extensions[..extensions.size - 1], begun, at)
  }
}

proof fn value_starts_at_fee(fee: Pounds, contract: Term, extensions: [Term], at: Int) {
  require at <= contract.start(), every extension in extensions { at <= extension.start() }
  claim value_after(fee, contract, extensions, at) == fee

  if not extensions.is_empty() {
    value_starts_at_fee(fee, contract, extensions[..extensions.size - 1], at)
  }
}

proof fn value_never_rises(fee: Pounds, contract: Term, extensions: [Term], from: Int, to: Int) {
  require from <= to
  claim value_after(fee, contract, extensions, to) <= value_after(fee, contract, extensions, from)

  if extensions.last() is some(latest) {
    earlier = extensions[..extensions.size - 1]
    value_never_rises(fee, contract, earlier, min(from, latest.start()), min(to, latest.start()))
  }
}
