// What a package's moves mean, for claims to use.
part of ledger

// The ledger after these moves, made in order, or none if one of them can't be made.
pub spec fn Ledger.after(self, moves: [Move]) -> Ledger? {
  claim if result is some(after) { after.cap == @cap and identical(after.forecasts, @forecasts) }

  last = moves.last() else return self
  (try @after(moves[..moves.size - 1])).after_move(last)
}

pub spec fn Ledger.after_move(self, move: Move) -> Ledger? {
  if @is_closed(date_of(move)) { return none }
  if not @squad.has(player_of(move)) and @squad.size() >= 2_000 { return none }
  player = try player_after(@squad.get(player_of(move)), move)
  Ledger { ..self, squad: @squad.with_entry(player_of(move), player) }
}

spec fn Ledger.is_closed(self, month: Month) -> Bool {
  season_of(month) < @cap.current_season
    or (@cap.current_month is some(current) and month_number(month) < month_number(current))
}

pub spec fn player_after(found: Player?, move: Move) -> Player? {
  if move is :sign(Signing { name, fee, contract, sell_on_percent, .. }) {
    if found is some(known) and (known.contract is not none or known.name != name) { return none }
    return Player { name, fee, contract, loan_in: found?.loan_in, sell_on_percent }
  }

  if move is :loan_in(Signing { name, fee, contract, .. }) {
    if found is not none { return none }
    return Player { name, fee: none, contract: none, loan_in: LoanIn { fee, contract } }
  }

  was = try found
  if move is :end_loan(ending) { return with_loan_ended(was, ending.month) }

  // The other moves are only for a player whom the club owns.
  first = try was.contract
  (latest, when) = (was.extensions.last() else first, month_number(date_of(move)))
  is_under_contract = month_number(first.from) <= when <= month_number(latest.until)
  match move {
    :sell(Selling { month, price, .. }) if is_under_contract and was.sale is none => Player {
      ..was,
      sale: Sale { month, price },
    }
    :extend(Extending { contract, .. })
      if was.sale is none
        and month_number(latest.from) < when <= month_number(latest.until) + 1
        and month_number(contract.until) > month_number(latest.until)
        and was.extensions.size < 20 => Player { ..was, extensions: was.extensions + [contract] }
    :bonus(Rewarding { month, amount, .. })
      if is_under_contract
        and not (was.sale is some(sale) and month_number(sale.month) < when)
        and was.bonuses.size < 100 => Player {
          ..was,
          bonuses: was.bonuses + [Bonus { month, amount }],
        }
    :loan_out(Lending { from, until, fee, borrower_pays_percent, .. })
      if is_under_contract
        and month_number(until) <= month_number(latest.until)
        and not (was.sale is some(sale) and month_number(sale.month) <= when)
        and was.loans_out.all(other => leaves_free(other, from, until))
        and was.loans_out.size < 20 => Player {
          ..was,
          loans_out: was.loans_out + [LoanOut { from, until, fee, borrower_pays_percent }],
        }
    else => none
  }
}

spec fn with_loan_ended(was: Player, month: Month) -> Player? {
  if was.loan_in is some(loan) and loan.with_purchase(was.contract).covers(month_number(month)) {
    return Player { ..was, loan_in: LoanIn { ..loan, ended: month } }
  }

  at = try was.loans_out.find_where(loan => loan.with_sale(was.sale).covers(month_number(month)))
  ended = LoanOut { ..was.loans_out[at], ended: month }
  Player { ..was, loans_out: was.loans_out.with_item_at(at, ended) }
}

// Whether this loan has none of the months `from` to `until`, or none before it was ended.
spec fn leaves_free(loan: LoanOut, from: Month, until: Month) -> Bool {
  first = month_number(loan.from)
  last = if loan.ended is some(ended) { month_number(ended) - 1 } else { month_number(loan.until) }
  last < first or last < month_number(from) or month_number(until) < first
}

pub spec fn player_of(move: Move) -> Text {
  match move {
    :sign(Signing { player, .. })
      | :sell(Selling { player, .. })
      | :extend(Extending { player, .. })
      | :bonus(Rewarding { player, .. })
      | :loan_out(Lending { player, .. })
      | :loan_in(Signing { player, .. })
      | :end_loan(Ending { player, .. }) => player
  }
}

pub spec fn date_of(move: Move) -> Month {
  match move {
    :sign(Signing { contract, .. })
      | :extend(Extending { contract, .. })
      | :loan_in(Signing { contract, .. }) => contract.from
    :sell(Selling { month, .. }) | :bonus(Rewarding { month, .. }) => month
    :loan_out(lending) => lending.from
    :end_loan(ending) => ending.month
  }
}

pub proof fn one_bad_move_stops_them_all(before: Ledger, moves: [Move], count: Int) {
  require 0 <= count <= moves.size, before.after(moves[..count]) is none
  claim before.after(moves) is none

  if count < moves.size {
    one_bad_move_stops_them_all(before, moves[..moves.size - 1], count)
  }
}

// The harm: a package changes a player who isn't in it, or one of its players goes missing.
pub proof fn only_its_players_change(before: Ledger, moves: [Move]) {
  claim if before.after(moves) is some(after) {
    every id: Text {
      if moves.any(move => player_of(move) == id) {
        after.squad.has(id)
      } else {
        identical(after.squad.get(id), before.squad.get(id))
      }
    }
  }

  if not moves.is_empty() { only_its_players_change(before, moves[..moves.size - 1]) }
}

// The harm: a later move loses or alters an earlier one.
pub proof fn no_move_is_lost(before: Ledger, moves: [Move]) {
  claim if before.after(moves) is some(after) {
    every move in moves {
      after.squad.get(player_of(move)) is some(player) and shows(player, move)
    }
  }

  if moves.last() is some(last) {
    earlier = moves[..moves.size - 1]
    no_move_is_lost(before, earlier)
  }
}

spec fn shows(player: Player, move: Move) -> Bool {
  match move {
    :sign(signing) => player.fee == signing.fee
      and player.contract == signing.contract
      and player.sell_on_percent == signing.sell_on_percent
    :sell(Selling { month, price, .. }) => player.sale == Sale { month, price }
    :extend(extending) => player.extensions.has(extending.contract)
    :bonus(Rewarding { month, amount, .. }) => player.bonuses.has(Bonus { month, amount })
    :loan_out(lending) => any loan in player.loans_out {
      (loan.from, loan.until, loan.fee, loan.borrower_pays_percent)
        == (lending.from, lending.until, lending.fee, lending.borrower_pays_percent)
    }
    :loan_in(borrowing) => player.loan_in is some(loan)
      and loan.fee == borrowing.fee
      and loan.contract == borrowing.contract
    :end_loan(Ending { month, .. }) => (player.loan_in is some(loan)
        and was_ended_by(loan.with_purchase(player.contract), month))
      or player.loans_out.any(lent => was_ended_by(lent.with_sale(player.sale), month))
  }
}

// A later move may end the same loan sooner.
spec fn was_ended_by(loan: Loan, month: Month) -> Bool {
  loan.ended is some(ended)
    and month_number(ended) <= month_number(month) <= month_number(loan.until)
}

// The harm: a package rewrites a season that's closed.
pub proof fn closed_seasons_never_change(before: Ledger, moves: [Move], season: Int, line: Line) {
  require season < before.cap.current_season
  claim if before.after(moves) is some(after) {
    total(after.squad, season, line) == total(before.squad, season, line)
  }

  if moves.last() is some(last)
      and before.after(moves[..moves.size - 1]) is some(so_far)
      and so_far.after_move(last) is not none
      and player_after(so_far.squad.get(player_of(last)), last) is some(moved) {
    closed_seasons_never_change(before, moves[..moves.size - 1], season, line)
    total_with_player(so_far.squad, player_of(last), moved, season, line)
    spec found = so_far.squad.get(player_of(last))
    move_spares_earlier_months(found, last, moved)
    player.same_months_make_the_same_season(found, moved, date_of(last), season, line)
  }
}

proof fn move_spares_earlier_months(found: Player?, move: Move, moved: Player) {
  require player_after(found, move) == moved
  claim player.cost_the_same_before(found, moved, date_of(move)) by { cases move }

  if found is some(was) and move is :sell(_) | :extend(_) | :bonus(_) {
    player.change_spares_earlier_months(was, moved, date_of(move))
  }

  if found is some(was) and move is :loan_out(_) | :end_loan(_) {
    player.loan_spares_earlier_months(was, moved, date_of(move))
  }
}

// Rule 8: each player has cost the same in each closed month, and a new one has cost nothing.
pub spec fn spares_closed_months(before: Ledger, after: Ledger) -> Bool {
  every id: Text, month: Month, line: Line {
    if before.is_closed(month) {
      after.cost_of(id, month, line) == before.cost_of(id, month, line)
    }
  }
}

spec fn Ledger.cost_of(self, id: Text, month: Month, line: Line) -> Int {
  if @squad.get(id) is some(player) { player.cost_in_month(month_number(month), line) } else { 0 }
}

// The harm: a package erases wages that have been paid, or changes any other cost that's past.
pub proof fn closed_months_never_change(before: Ledger, moves: [Move]) {
  claim if before.after(moves) is some(after) { spares_closed_months(before, after) }

  if moves.last() is some(last) and before.after(moves[..moves.size - 1]) is some(so_far) {
    closed_months_never_change(before, moves[..moves.size - 1])
    move_spares_closed_months(so_far, last)
  }
}

proof fn move_spares_closed_months(before: Ledger, move: Move) {
  claim if before.after_move(move) is some(after) { spares_closed_months(before, after) }

  spec id = player_of(move)
  if before.after_move(move) is not none
      and player_after(before.squad.get(id), move) is some(moved) {
    move_spares_earlier_months(before.squad.get(id), move, moved)
  }
}

// Rule 1: lending a player, or ending his loan, changes none of his write-offs.
pub proof fn lending_leaves_write_offs_alone(was: Player, move: Move) {
  require move is :loan_out(_) | :end_loan(_)
  claim if player_after(was, move) is some(now) { player.have_the_same_write_offs(was, now) }
}

// Rule 11: a player is sold or lent only if the books already show him as bought by that month.
pub proof fn a_borrowed_player_is_never_sold_or_lent(before: Ledger, move: Move) {
  require move is :sell(_) | :loan_out(_)
  claim if before.after_move(move) is not none {
    before.squad.get(player_of(move)) is some(was) and was.is_bought_by(date_of(move))
  }
}
