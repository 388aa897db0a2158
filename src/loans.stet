// A player's loans: when each one stops, and how its fee is spread.
part of player

pub const max_loans_out = 20

// It covers both `from` and `until`, unless he's recalled at the start of `ended`, or sold.
pub data LoanOut {
  from: Month,
  until: Month,
  fee: Pounds,
  borrower_pays_percent: Percent,
  ended: Month? = none,
}
  where month_number(from) <= month_number(until), "can't end before it starts",
    ends_within(from, until, ended), "`ended` must be one of the loan's months"

pub type LoansOut = List<LoanOut> where it.size <= max_loans_out

// `contract` gives the loan's months, and the wage that the club pays. The loan stops early if he's
// sent back at the start of `ended`, or bought.
pub data LoanIn { fee: Pounds, contract: Term, ended: Month? = none }
  where ends_within(contract.from, contract.until, ended),
    "`ended` must be one of the loan's months"

fn ends_within(from: Month, until: Month, ended: Month?) -> Bool {
  month = ended else return true
  month_number(from) <= month_number(month) <= month_number(until)
}

fn LoanOut.start(self) -> Int { month_number(@from) }

// The first month that's free for another loan.
fn LoanOut.end(self) -> Int {
  if @ended is some(month) { month_number(month) } else { month_number(@until) + 1 }
}

pub fn LoanOut.overlaps(self, other: LoanOut) -> Bool {
  max(@start(), other.start()) < min(@end(), other.end())
}

fn are_apart(loans: [LoanOut]) -> Bool {
  every later in 0..loans.size {
    every earlier in 0..later { not loans[later].overlaps(loans[earlier]) }
  }
}

// A loan as it turns out. It was agreed for the months `from` to `until`, and stops at the start of
// month number `stop`.
data Spell { fee: Pounds, from: Month, until: Month, stop: Int }
  where month_number(from) <= month_number(until), stop <= month_number(until) + 1

fn Player.spell_out(self, loan: LoanOut) -> Spell {
  Spell { fee: loan.fee, from: loan.from, until: loan.until, stop: @until_sold(loan.end()) }
}

fn Player.spell_in(self, loan: LoanIn) -> Spell {
  end = if loan.ended is some(month) { month_number(month) } else { loan.contract.end() }
  stop = if @contract is some(bought) { min(end, bought.start()) } else { end }
  Spell { fee: loan.fee, from: loan.contract.from, until: loan.contract.until, stop }
}

fn Spell.covers(self, month: Month) -> Bool { month_number(@from) <= month_number(month) < @stop }

pub fn Player.is_borrowed_in(self, month: Month) -> Bool {
  @loan_in is some(loan) and @spell_in(loan).covers(month)
}

// The position of the loan out that still covers this month.
pub fn Player.find_loan_out(self, month: Month) -> Int? {
  @loans_out.find_where(loan => @spell_out(loan).covers(month))
}

// What has still to count at the start of month `at`. A season's share is the fall in this, so
// rounding can't lose a pound or count one twice.
fn Spell.fee_left(self, at: Int) -> Pounds {
  is_canceled = @stop <= month_number(@from)
  if is_canceled or at > @stop { 0 } else { value_left(@fee, @from, @until, at) }
}

fn Spell.fee_in(self, season: Season) -> Int {
  @fee_left(season_start(season)) - @fee_left(season_start(season + 1))
}

// `fees` has an item for each season.
fn Spell.add_fee(self, edit fees: List<Int>) {
  require fees.size == season_count
  claim fees.size == season_count
  claim every i, sum in fees { sum == (old fees)[i] + @fee_in(first_season + i) }

  for season in season_of(@from)..season_of(@until) + 1 {
    fees[season - first_season] += @fee_in(season)
  }
}

// Has an item for each season.
fn Player.loan_fees_received(self) -> List<Int> {
  claim result.size == season_count
  claim every i, sum in result { sum == @exact_cost(first_season + i, :loan_fees_received) }

  var fees = List.filled(season_count, 0)
  for at, loan in @loans_out {
    invariant every i, sum in fees {
      sum == fees_received(
        @loans_out[..at],
        @sale,
        july_of(first_season + i),
        july_of(first_season + i + 1),
      )
    }

    proof spell_follows_the_rules(@spell_out(loan), loan.with_sale(@sale))
    @spell_out(loan).add_fee(edit fees)
  }

  fees
}

// Has an item for each season.
fn Player.loan_fees_paid(self) -> List<Int> {
  claim result.size == season_count
  claim every i, sum in result { sum == @exact_cost(first_season + i, :loan_fees_paid) }

  var fees = List.filled(season_count, 0)
  if @loan_in is some(loan) {
    proof spell_follows_the_rules(@spell_in(loan), loan.with_purchase(@contract))
    @spell_in(loan).add_fee(edit fees)
  }

  fees
}

// The rules for a loan, for claims to use. `transfer` is the month of a lent player's sale, or of a
// borrowed one's purchase.
pub spec data Loan { fee: Pounds, from: Month, until: Month, ended: Month?, transfer: Month? }

pub spec fn LoanOut.with_sale(self, sale: Sale?) -> Loan {
  Loan { fee: @fee, from: @from, until: @until, ended: @ended, transfer: sale?.month }
}

pub spec fn LoanIn.with_purchase(self, bought: Term?) -> Loan {
  Loan {
    fee: @fee,
    from: @contract.from,
    until: @contract.until,
    ended: @ended,
    transfer: bought?.from,
  }
}

// Whether it's ended early, at the start of month number `at` or before.
spec fn Loan.is_stopped_by(self, at: Int) -> Bool {
  (@ended is some(ended) and month_number(ended) <= at)
    or (@transfer is some(transfer) and month_number(transfer) <= at)
}

spec fn Loan.is_canceled(self) -> Bool { @is_stopped_by(month_number(@from)) }

pub spec fn Loan.covers(self, at: Int) -> Bool {
  month_number(@from) <= at <= month_number(@until) and not @is_stopped_by(at)
}

// How much of the fee counts in the months before `at`.
spec fn Loan.fee_before(self, at: Int) -> Int {
  opaque
  (start, end) = (month_number(@from), month_number(@until) + 1)
  if @is_canceled() or at <= start { return 0 }
  if @is_stopped_by(at - 1) or at >= end { return @fee }
  @fee - (@fee * (end - at)).ceil_div(end - start)
}

spec fn Loan.fee_between(self, from: Int, to: Int) -> Int { @fee_before(to) - @fee_before(from) }

spec fn fees_received(loans: [LoanOut], sale: Sale?, from: Int, to: Int) -> Int {
  loans.sum(loan => loan.with_sale(sale).fee_between(from, to))
}

spec fn Player.fees_paid(self, from: Int, to: Int) -> Int {
  if @loan_in is some(loan) { loan.with_purchase(@contract).fee_between(from, to) } else { 0 }
}

// Whether this is how that loan turns out.
spec fn Spell.is_of(self, loan: Loan) -> Bool {
  end = month_number(loan.until) + 1
  ended = if loan.ended is some(month) { month_number(month) } else { end }
  transfer = if loan.transfer is some(month) { month_number(month) } else { end }
  (@fee, @from, @until) == (loan.fee, loan.from, loan.until)
    and @stop == min(end, min(ended, transfer))
}

proof fn spell_follows_the_rules(spell: Spell, loan: Loan) {
  require spell.is_of(loan)
  claim every season: Season {
    spell.fee_in(season) == loan.fee_between(july_of(season), july_of(season + 1))
  } by {
    // They agree as the season starts,
    what_is_left_has_not_counted(spell, loan, july_of(season))

    // and as it ends.
    what_is_left_has_not_counted(spell, loan, july_of(season + 1))
  }
}

proof fn what_is_left_has_not_counted(spell: Spell, loan: Loan, at: Int) {
  require spell.is_of(loan), july_of(first_season) <= at <= july_of(last_season + 1)
  claim spell.fee_left(at) + loan.fee_before(at) == if loan.is_canceled() { 0 } else { loan.fee }

  spec months = month_number(loan.until) + 1 - month_number(loan.from)
  spec to_come = month_number(loan.until) + 1 - at
  if 0 < to_come < months {
    is_rounded_up(value_left(loan.fee, loan.from, loan.until, at), loan.fee * to_come, months)
  }
}

proof fn is_rounded_up(share: Int, total: Int, count: Int) {
  require count > 0, 0 <= share * count - total < count
  claim share == total.ceil_div(count)
}
