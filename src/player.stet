// A player's contract and what happens to it, and what that costs the club in each season.
part cost_facts, costs, loan_facts, loans, sell_on, wage_facts, wage_rule, wages, write_off

import json { Json }
import ./units {
  Month, Pounds, Season, first_season, july_of, last_season, month_number, season_at, season_count,
  season_of, season_start,
}

pub const max_extensions = 20
pub const max_bonuses = 100

pub type Name = Text where 1 <= it.size <= 200
pub type Percent = Int where 0 <= it <= 100

// A contract or an extension. It covers both `from` and `until`.
pub data Term {
  from: Month,
  until: Month,
  yearly_wage: Pounds,
  relegation_wage_cut_percent: Percent = 0,
} where month_number(from) <= month_number(until), "can't end before it starts"

pub fn Term.start(self) -> Int { month_number(@from) }

// The first month that the term doesn't cover.
pub fn Term.end(self) -> Int { month_number(@until) + 1 }

// An extension starts while the term before it runs or straight after it, and ends later.
fn Term.extends(self, earlier: Term) -> Bool {
  earlier.start() < @start() <= earlier.end() < @end()
}

// The player leaves at the start of `month`.
pub data Sale { month: Month, price: Pounds }

pub data Bonus { month: Month, amount: Pounds }

pub type Extensions = List<Term> where it.size <= max_extensions
pub type Bonuses = List<Bonus> where it.size <= max_bonuses

// Each extension replaces the term before it, from its own first month on. A sale cancels the
// extensions and bonuses that come after it. A player who is only borrowed has no `fee` or
// `contract`. `sell_on_percent` is his previous club's share of any gain over `fee` at a sale.
pub data Player {
  name: Name,
  fee: Pounds?,
  contract: Term?,
  extensions: Extensions = [],
  bonuses: Bonuses = [],
  sale: Sale? = none,
  loans_out: LoansOut = [],
  loan_in: LoanIn? = none,
  sell_on_percent: Percent = 0,
}
  where contract is not none or loan_in is not none, "needs a contract or a loan_in",
    (fee is none) == (contract is none), "needs both a fee and a contract, or neither",
    if contract is none {
      extensions.is_empty() and bonuses.is_empty() and loans_out.is_empty() and sale is none
    }, "can't have extensions, bonuses, loans out or a sale while he's only borrowed",
    contract is not none or sell_on_percent == 0,
    "can't have a sell-on share while he's only borrowed",
    if contract is some(first) { are_in_order(first, extensions) },
    "each extension must start after the term before it starts, leave no gap, and end later",
    if sale is some(sold) { is_covered(contract, extensions, sold.month) },
    "must be sold while under contract",
    bonuses.all(bonus => is_covered(contract, extensions, bonus.month)),
    "each bonus must fall due while under contract",
    loans_out.all(loan => covers_loan(contract, extensions, loan)),
    "each loan out must be under contract in all of its months",
    are_apart(loans_out), "two loans out can't share a month"

pub Player is Json

pub fn Player.is_under_contract(self, month: Month) -> Bool {
  is_covered(@contract, @extensions, month)
}

// Month number `at`, or the month of his sale if that's earlier. His wages, his write-off and any
// loan out all stop there.
fn Player.until_sold(self, at: Int) -> Int {
  if @sale is some(sale) { min(at, month_number(sale.month)) } else { at }
}

// Whether his contract or his loan in starts before this month.
pub fn Player.starts_before(self, month: Month) -> Bool {
  claim result or cost_the_same_before(none, self, month) by {
    costs_nothing_before_he_starts(self, month)
  }

  (@contract is some(first) and first.start() < month_number(month))
    or (@loan_in is some(loan) and loan.contract.start() < month_number(month))
}

pub fn Player.can_extend_by(self, extension: Term) -> Bool {
  @contract is some(first) and extension.extends(latest_term(first, @extensions))
}

fn are_in_order(contract: Term, extensions: [Term]) -> Bool {
  every i in 0..extensions.size {
    extensions[i].extends(latest_term(contract, extensions[..i]))
  }
}

fn latest_term(contract: Term, extensions: [Term]) -> Term { extensions.last() else contract }

fn is_covered(contract: Term?, extensions: [Term], month: Month) -> Bool {
  first = contract else return false
  first.start() <= month_number(month) < latest_term(first, extensions).end()
}

fn covers_loan(contract: Term?, extensions: [Term], loan: LoanOut) -> Bool {
  is_covered(contract, extensions, loan.from) and is_covered(contract, extensions, loan.until)
}
