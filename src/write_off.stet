// How a purchase fee is written off. A season's share is the fall in the player's book value over
// that season, so rounding can't lose a pound or count one twice.
part of player

// What's left at the start of month `at` of a value that is spread evenly over this term.
fn Term.value_left(self, value: Pounds, at: Int) -> Pounds {
  // It's the share of the months that are still to come, rounded up to a pound.
  claim if @start() <= at <= @end() {
    0 <= result * (@end() - @start()) - value * (@end() - at) < @end() - @start()
  }

  if at <= @start() { return value }
  if at >= @end() { return 0 }
  value - value * (at - @start()) / (@end() - @start())
}

// What's left of the fee at the start of month `at`, if the player hasn't been sold by then.
pub fn Player.book_value(self, at: Int) -> Pounds {
  claim never panics
  claim result == value_after(@fee, @contract, @extensions, at)

  var term = @contract, opening = @fee
  for i, extension in @extensions {
    invariant term == latest_term(@contract, @extensions[..i])
    invariant opening
      == if i == 0 {
        @fee
      } else {
        value_after(@fee, @contract, @extensions[..i - 1], min(at, term.start()))
      }

    opening = term.value_left(opening, min(at, extension.start()))
    term = extension
  }

  term.value_left(opening, at)
}

// Each extension spreads what was left when it started.
spec fn value_after(fee: Pounds, contract: Term, extensions: [Term], at: Int) -> Pounds {
  latest = extensions.last() else return contract.value_left(fee, at)
  earlier = extensions[..extensions.size - 1]
  latest.value_left(value_after(fee, contract, earlier, min(at, latest.start())), at)
}

// The part of the fee that's written off month by month in this season.
pub fn Player.amortisation(self, season: Season) -> Pounds {
  claim never panics  // so it's never negative

  (from, to) = (@until_sold(season_start(season)), @until_sold(season_start(season + 1)))
  proof value_never_rises(@fee, @contract, @extensions, from, to)
  @book_value(from) - @book_value(to)
}

// The rest of the fee, which is written off at once in the season of a sale.
pub fn Player.book_value_sold(self, season: Season) -> Pounds {
  sale = @sale else return 0
  if season_of(sale.month) == season { @book_value(month_number(sale.month)) } else { 0 }
}

fn Player.until_sold(self, at: Int) -> Int {
  if @sale is some(sale) { min(at, month_number(sale.month)) } else { at }
}

// Whatever the extensions and the sale, the seasons' write-offs add up to the fee.
pub proof fn fee_is_written_off_once(player: Player) {
  claim player.written_off_before(last_season + 1) == player.fee

  write_offs_leave_book_value(player, last_season + 1)
}

spec fn Player.written_off_before(self, end: Int) -> Int {
  decreases end

  season = Season.of(end - 1) else return 0
  @written_off_before(season) + @amortisation(season) + @book_value_sold(season)
}

proof fn write_offs_leave_book_value(player: Player, season: Int) {
  require first_season <= season <= last_season + 1
  decreases season
  claim player.written_off_before(season)
    == player.fee
      - if player.sale is some(sale) and season_of(sale.month) < season {
        0
      } else {
        player.book_value(season_start(season))
      }

  if season > first_season {
    write_offs_leave_book_value(player, season - 1)
  } else {
    value_starts_at_fee(player.fee, player.contract, player.extensions, season_start(season))
  }
}

proof fn value_starts_at_fee(fee: Pounds, contract: Term, extensions: [Term], at: Int) {
  require at <= contract.start(), every extension in extensions { at <= extension.start() }
  claim value_after(fee, contract, extensions, at) == fee

  if not extensions.is_empty() {
    value_starts_at_fee(fee, contract, extensions[..extensions.size - 1], at)
  }
}

proof fn value_never_rises(fee: Pounds, contract: Term, extensions: [Term], from: Int, to: Int) {
  require from <= to
  claim value_after(fee, contract, extensions, to) <= value_after(fee, contract, extensions, from)

  if extensions.last() is some(latest) {
    earlier = extensions[..extensions.size - 1]
    value_never_rises(fee, contract, earlier, min(from, latest.start()), min(to, latest.start()))
  }
}
