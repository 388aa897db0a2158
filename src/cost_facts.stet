// How a change to a player's record changes his costs. ledger.stet's proofs build on these.
part of player

pub spec fn Player.sold_for(self, price: Pounds) -> Player {
  sale = @sale else return self
  Player { ..self, sale: Sale { ..sale, price } }
}

// What selling him for `now`, and not for `was`, adds to one line in the season of the sale.
pub spec fn Player.price_effect(self, was: Pounds, now: Pounds, line: Line) -> Int {
  match line {
    :sale_proceeds => now - was
    :sell_on_paid => @share_owed(now) - @share_owed(was)
    else => 0
  }
}

pub proof fn price_changes_only_proceeds_and_share(player: Player, sale: Sale, price: Pounds) {
  require player.sale == sale
  claim every season: Int, line: Line {
    player.sold_for(price).exact_cost(season, line)
      == player.exact_cost(season, line)
        + if season == season_of(sale.month) {
          player.price_effect(sale.price, price, line)
        } else {
          0
        }
  }

  spec other = player.sold_for(price)
  prove every at: Int, rate: WageRate {
    other.paid_in_month(at, rate) == player.paid_in_month(at, rate)
  } by {
    same_terms_pay_the_same(player, other, player.extensions.size + 1, at)
    same_loans_count_the_same(player.loans_out, player.sale, other.loans_out, other.sale, at)
  }
}

pub proof fn sale_counts_once(player: Player, season: Int) {
  claim player.exact_cost(season, :players_sold)
    == if player.sale is some(sale) and season_of(sale.month) == season { 1 } else { 0 }
}

// Whether he costs the same in each month before `when`, or nothing if he wasn't in the books.
pub spec fn cost_the_same_before(found: Player?, now: Player, when: Month) -> Bool {
  every at: Int, line: Line {
    if at < month_number(when) {
      now.cost_in_month(at, line)
        == if found is some(was) { was.cost_in_month(at, line) } else { 0 }
    }
  }
}

proof fn costs_nothing_before_he_starts(player: Player, when: Month) {
  spec is_bought = player.contract is some(first) and month_number(first.from) < month_number(when)
  spec is_borrowed =
    player.loan_in is some(loan) and month_number(loan.contract.from) < month_number(when)
  claim is_bought or is_borrowed or cost_the_same_before(none, player, when)

  if not is_bought and not is_borrowed {
    extensions_start_later(player, player.extensions.size)
    prove every at: Int, line: Line {
      if at < month_number(when) { player.cost_in_month(at, line) == 0 }
    } by {
      // He's owed nothing in full,
      nothing_is_due_before_purchase(player, player.extensions.size + 1, at, :full)

      // or after his cut.
      nothing_is_due_before_purchase(player, player.extensions.size + 1, at, :relegated)
      if at < month_number(when) and (player.fee, player.contract) is (some(fee), some(contract)) {
        value_starts_at_fee(fee, contract, player.extensions, at)
      }
    }
  }
}

proof fn extensions_start_later(player: Player, count: Int) {
  require 0 <= count <= player.extensions.size
  decreases count
  claim if player.contract is some(first) {
    every i in 0..count { first.start() < player.extensions[i].start() }
  }

  if count > 0 { extensions_start_later(player, count - 1) }
}

pub proof fn same_months_make_the_same_season(
  found: Player?,
  now: Player,
  when: Month,
  season: Int,
  line: Line,
) {
  require season < season_of(when), cost_the_same_before(found, now, when)
  claim now.exact_cost(season, line)
    == if found is some(was) { was.exact_cost(season, line) } else { 0 }

  if first_season <= season {
    months_add_up(now, season, line)
    if found is some(was) { months_add_up(was, season, line) }
  }
}

pub proof fn change_spares_earlier_months(was: Player, now: Player, when: Month) {
  require is_changed_from(was, now, when)
  claim cost_the_same_before(was, now, when)

  prove every at: Int, line: Line {
    if at < month_number(when) { now.cost_in_month(at, line) == was.cost_in_month(at, line) }
  } by {
    same_terms_pay_the_same(was, now, was.extensions.size + 1, at)
    same_loans_count_the_same(was.loans_out, was.sale, now.loans_out, now.sale, at)
  }
}

// Whether `now` is `was` with no more than a sale, an extension and a bonus, all dated `when`.
pub spec fn is_changed_from(was: Player, now: Player, when: Month) -> Bool {
  is_sold = was.sale is none and now.sale?.month == when
  is_extended = now.extensions.last() is some(extension)
    and extension.from == when
    and now.extensions == was.extensions + [extension]
  is_rewarded = now.bonuses.last() is some(bonus)
    and bonus.month == when
    and now.bonuses == was.bonuses + [bonus]
  now.fee == was.fee
    and now.contract == was.contract
    and now.sell_on_percent == was.sell_on_percent
    and now.loans_out == was.loans_out
    and now.loan_in == was.loan_in
    and (now.sale == was.sale or is_sold)
    and (now.extensions == was.extensions or is_extended)
    and (now.bonuses == was.bonuses or is_rewarded)
}

pub proof fn loan_spares_earlier_months(was: Player, now: Player, when: Month) {
  require has_loans_changed_from(was, now, when)
  claim cost_the_same_before(was, now, when)

  spec earlier = now.loans_out[..was.loans_out.size]
  prove every at: Int, line: Line {
    if at < month_number(when) { now.cost_in_month(at, line) == was.cost_in_month(at, line) }
  } by {
    same_terms_pay_the_same(was, now, was.extensions.size + 1, at)
    same_loans_count_the_same(was.loans_out, was.sale, earlier, now.sale, at)
    prove percent_lent(now.loans_out, now.sale, at) == percent_lent(earlier, now.sale, at)
    prove fees_received(now.loans_out, now.sale, at, at + 1)
      == fees_received(earlier, now.sale, at, at + 1)
  }
}

// Whether `now` is `was` with no more than a new loan out and the end of some loans, dated `when`.
pub spec fn has_loans_changed_from(was: Player, now: Player, when: Month) -> Bool {
  count = was.loans_out.size
  is_lent = now.loans_out.size == count + 1 and now.loans_out[count].from == when
  is_sent_back = was.loan_in is some(running)
    and running.with_purchase(was.contract).covers(month_number(when))
    and now.loan_in == LoanIn { ..running, ended: when }
  differ_only_by_loans(was, now)
    and (now.loan_in == was.loan_in or is_sent_back)
    and (now.loans_out.size == count or is_lent)
    and every i, loan in was.loans_out {
      now.loans_out[i] == loan
        or (loan.with_sale(was.sale).covers(month_number(when))
          and now.loans_out[i] == LoanOut { ..loan, ended: when })
    }
}

pub spec fn differ_only_by_loans(a: Player, b: Player) -> Bool {
  a.fee == b.fee
    and a.contract == b.contract
    and a.extensions == b.extensions
    and a.bonuses == b.bonuses
    and a.sale == b.sale
    and a.sell_on_percent == b.sell_on_percent
}

// A month depends only on whether each loan has stopped by then, and not on what happens later.
proof fn same_loans_count_the_same(
  a: [LoanOut],
  a_sale: Sale?,
  b: [LoanOut],
  b_sale: Sale?,
  at: Int,
) {
  require a.size == b.size,
    every i in 0..a.size {
      a[i].borrower_pays_percent == b[i].borrower_pays_percent
        and a[i].with_sale(a_sale).is_same_so_far(b[i].with_sale(b_sale), at)
    }

  claim percent_lent(a, a_sale, at) == percent_lent(b, b_sale, at)
  claim fees_received(a, a_sale, at, at + 1) == fees_received(b, b_sale, at, at + 1)

  if not a.is_empty() {
    spec last = a.size - 1
    same_loans_count_the_same(a[..last], a_sale, b[..last], b_sale, at)
    prove a[last].with_sale(a_sale).fee_between(at, at + 1)
      == b[last].with_sale(b_sale).fee_between(at, at + 1)
  }
}

spec fn Loan.is_same_so_far(self, other: Loan, at: Int) -> Bool {
  (@fee, @from, @until) == (other.fee, other.from, other.until)
    and @is_stopped_by(at) == other.is_stopped_by(at)
    and @is_stopped_by(at - 1) == other.is_stopped_by(at - 1)
    and (at < month_number(@from) or @is_canceled() == other.is_canceled())
}

proof fn same_terms_pay_the_same(a: Player, b: Player, terms: Int, at: Int) {
  require share_terms(a, b, terms)
  decreases terms
  claim every rate: WageRate {
    a.parts_in_month(terms, at, rate) == b.parts_in_month(terms, at, rate)
  }

  if terms > 0 { same_terms_pay_the_same(a, b, terms - 1, at) }
}

// Whether their first `terms` terms are the same.
spec fn share_terms(a: Player, b: Player, terms: Int) -> Bool {
  a.contract == b.contract
    and terms <= min(a.extensions.size, b.extensions.size) + 1
    and every i in 0..terms - 1 { a.extensions[i] == b.extensions[i] }
}

// The months' costs are the ones behind the headroom: a season's twelve add up to its own.
pub proof fn months_add_up(player: Player, season: Season, line: Line) {
  spec sum = player.cost_between(july_of(season), july_of(season + 1), line)
  claim player.exact_cost(season, line)
    == if line is :wages | :wages_if_relegated { rounded_up_to_pounds(sum) } else { sum }

  months_so_far(player, july_of(season), july_of(season + 1), line)
}

spec fn Player.cost_between(self, from: Int, to: Int, line: Line) -> Int {
  range_list(from, to).sum(at => @cost_in_month(at, line))
}

proof fn months_so_far(player: Player, from: Int, to: Int, line: Line) {
  require july_of(first_season) <= from <= to <= july_of(last_season + 1)
  decreases to - from

  spec is_sold = player.sale is some(sale) and from <= month_number(sale.month) < to
  spec opening = player.value_at(player.until_sold(from))
  spec closing = player.value_at(player.until_sold(to))
  claim player.cost_between(from, to, line) == match line {
    :wages => player.paid_between(from, to, :full)
    :wages_if_relegated => player.paid_between(from, to, :relegated)
    :bonuses => due_between(player.bonuses, from, player.until_sold(to - 1) + 1)
    :amortisation => opening - closing
    :book_value_sold => if is_sold { closing } else { 0 }
    :sale_proceeds => if is_sold and player.sale is some(sale) { sale.price } else { 0 }
    :players_sold => if is_sold { 1 } else { 0 }
    :loan_fees_received => fees_received(player.loans_out, player.sale, from, to)
    :loan_fees_paid => player.fees_paid(from, to)
    :sell_on_paid => if is_sold and player.sale is some(sale) {
      player.share_owed(sale.price)
    } else {
      0
    }
  }

  if from < to { months_so_far(player, from, to - 1, line) }
}
