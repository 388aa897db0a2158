// A slow model of the books, which goes through each contract a month at a time. It calls none of
// the code that it checks.
import ./moves { Ending, Lending, Move, Signing }
import ./outlook { Books }
import ./player { Bonus, LoanIn, LoanOut, Player, Sale, Term }
import ./units { Month }

fn index(month: Month) -> Int { (month.year - 2000) * 12 + month.month - 7 }

// What the player costs in the months `from..to`, less what he's sold or lent for.
fn net_cost(player: Player, from: Int, to: Int, is_down: Bool) -> Int {
  (own_cost, own_wage_parts) = cost_as_owned(player, from, to, is_down) else (0, 0)
  var cost = own_cost, wage_parts = own_wage_parts
  for loan in player.loans_out {
    cost -= loan_fee(loan.fee, loan.until, months_lent(player, loan), from, to)
  }

  if player.loan_in is some(loan) {
    months = months_borrowed(player, loan)
    cost += loan_fee(loan.fee, loan.contract.until, months, from, to)
    wage_parts += months.count(now => from <= now < to) * monthly_wage(loan.contract, is_down) * 100
  }

  cost + wage_parts.ceil_div(120_000)
}

// Returns what his own contracts cost apart from wages, and the club's share of their wages in
// 120,000ths of a pound, or none if he's only borrowed.
fn cost_as_owned(player: Player, from: Int, to: Int, is_down: Bool) -> (Int, Int)? {
  var term = try player.contract, to_spread: Int = try player.fee, unspent = to_spread
  var cost = 0, wage_parts = 0, now = index(term.from)
  loop {
    counts = from <= now < to
    for bonus in player.bonuses {
      if counts and index(bonus.month) == now { cost += bonus.amount }
    }

    if player.sale is some(sale) and index(sale.month) == now {
      if counts {
        cost += unspent - sale.price + sell_on(try player.fee, sale.price, player.sell_on_percent)
      }

      break
    }

    for extension in player.extensions {
      if index(extension.from) == now {
        term = extension
        to_spread = unspent
      }
    }

    if now > index(term.until) { break }
    left =
      (to_spread * (index(term.until) - now)).ceil_div(index(term.until) + 1 - index(term.from))
    if counts {
      cost += unspent - left
      lent = player.loans_out.first_where(loan => months_lent(player, loan).has(now))
      wage_parts += monthly_wage(term, is_down) * (100 - (lent?.borrower_pays_percent else 0))
    }

    unspent = left
    now += 1
  }

  (cost, wage_parts)
}

// The club keeps the whole pounds of its own part of the gain, and the old club gets the rest.
fn sell_on(fee: Int, price: Int, percent: Int) -> Int {
  if price <= fee { return 0 }
  price - fee - (price - fee) * (100 - percent) / 100
}

// In 1,200ths of a pound.
fn monthly_wage(term: Term, is_down: Bool) -> Int {
  term.yearly_wage * (100 - if is_down { term.relegation_wage_cut_percent } else { 0 })
}

// The months that a loan really runs for, if any of `stops` ends it.
fn months_run(from: Month, until: Month, stops: [Month?]) -> List<Int> {
  var months = List<Int>()
  for now in index(from)..=index(until) {
    if stops.any(stop => stop is some(month) and index(month) <= now) { break }
    months.push(now)
  }

  months
}

fn months_lent(player: Player, loan: LoanOut) -> List<Int> {
  months_run(loan.from, loan.until, [loan.ended, player.sale?.month])
}

fn months_borrowed(player: Player, loan: LoanIn) -> List<Int> {
  months_run(loan.contract.from, loan.contract.until, [loan.ended, player.contract?.from])
}

// What counts in the months `from..to` of the fee for a loan that was to last to `until`.
fn loan_fee(fee: Int, until: Month, months: [Int], from: Int, to: Int) -> Int {
  first = months.first() else return 0
  var counted = 0, unspent = fee
  for now in months {
    left = (fee * (index(until) - now)).ceil_div(index(until) + 1 - first)
    if from <= now < to { counted += unspent - left }
    unspent = left
  }

  if from <= first + months.size < to { counted + unspent } else { counted }
}

pub fn headroom(books: Books, last_season: Int, is_relegated: Bool) -> Int? {
  var left: Int = books.cap.max_loss
  for back in 0..books.cap.period_seasons {
    season = last_season - back
    is_listed = books.cap.seasons_down.any(listed => listed == season)
    is_down = is_listed or (is_relegated and season > books.cap.current_season)
    forecast = try books.forecasts.get(season)
    trading = if is_down { try forecast.relegated } else { try forecast.staying_up }
    if is_down { left -= books.cap.relegation_cut }
    left += trading.revenue - trading.other_costs
    july = (season - 2000) * 12
    for _, player in books.squad { left -= net_cost(player, july, july + 12, is_down) }
  }

  left
}

// The books after one move, or none if NOTES.md doesn't allow it.
pub fn after_move(books: Books, move: Move) -> Books? {
  var after = copy books
  when = match move {
    :sign(signing) => {
      found = books.squad.get(signing.player)
      if found?.contract is not none { return none }
      if found is some(borrowed) and borrowed.name != signing.name { return none }
      after.squad[signing.player] = Player {
        name: signing.name,
        fee: signing.fee,
        contract: signing.contract,
        loan_in: found?.loan_in,
        sell_on_percent: signing.sell_on_percent,
      }

      signing.contract.from
    }
    :loan_in(Signing { player, name, fee, contract, .. }) => {
      if books.squad.has(player) { return none }
      loan_in = LoanIn { fee, contract }
      after.squad[player] = Player { name, fee: none, contract: none, loan_in }
      contract.from
    }
    :sell(selling) => {
      was = try books.squad.get(selling.player)
      if was.sale is not none or not plays_in(was, selling.month) { return none }
      sale = Sale { month: selling.month, price: selling.price }
      after.squad[selling.player] = Player { ..was, sale }
      selling.month
    }
    :extend(extending) => {
      (was, next) = (try books.squad.get(extending.player), extending.contract)
      last = try terms(was).last()
      starts_in_time = last.from < next.from and index(next.from) <= index(last.until) + 1
      if was.sale is not none or not starts_in_time or next.until <= last.until { return none }
      if was.extensions.size == 20 { return none }
      after.squad[extending.player] = Player { ..was, extensions: was.extensions + [next] }
      next.from
    }
    :bonus(rewarding) => {
      was = try books.squad.get(rewarding.player)
      if not plays_in(was, rewarding.month) or was.bonuses.size == 100 { return none }
      bonus = Bonus { month: rewarding.month, amount: rewarding.amount }
      after.squad[rewarding.player] = Player { ..was, bonuses: was.bonuses + [bonus] }
      rewarding.month
    }
    :loan_out(Lending { player, from, until, fee, borrower_pays_percent }) => {
      was = try books.squad.get(player)
      if not can_lend(was, from, until) { return none }
      loan = LoanOut { from, until, fee, borrower_pays_percent }
      after.squad[player] = Player { ..was, loans_out: was.loans_out + [loan] }
      from
    }
    :end_loan(Ending { player, month }) => {
      after.squad[player] = try with_loan_ended(try books.squad.get(player), month)
      month
    }
  }

  if index(when) < first_open(books) or after.squad.size > 2_000 { none } else { after }
}

fn first_open(books: Books) -> Int {
  if books.cap.current_month is some(month) {
    index(month)
  } else {
    (books.cap.current_season - 2000) * 12
  }
}

// What the player with this id has cost before the current month, less what he was sold for.
pub fn cost_so_far(books: Books, id: Str, is_down: Bool) -> Int {
  net_cost(books.squad.get(id) else return 0, 0, first_open(books), is_down)
}

fn terms(player: Player) -> List<Term> {
  if player.contract is some(first) { [first] + player.extensions } else { [] }
}

// Whether one of his terms has this month, and he wasn't sold before it.
fn plays_in(player: Player, month: Month) -> Bool {
  if player.sale is some(sale) and sale.month < month { return false }
  terms(player).any(term => term.from <= month <= term.until)
}

fn can_lend(player: Player, from: Month, until: Month) -> Bool {
  if player.sale is some(sale) and sale.month <= from { return false }
  taken = player.loans_out.flat_map(loan => months_run(loan.from, loan.until, [loan.ended]))
  signed = terms(player).flat_map(term => months_run(term.from, term.until, []))
  player.loans_out.size < 20
    and months_run(from, until, []).all(now => signed.has(now) and not taken.has(now))
}

fn with_loan_ended(was: Player, month: Month) -> Player? {
  if was.loan_in is some(loan) and months_borrowed(was, loan).has(index(month)) {
    return Player { ..was, loan_in: LoanIn { ..loan, ended: month } }
  }

  loans_out = was.loans_out.map(loan => {
    if months_lent(was, loan).has(index(month)) { LoanOut { ..loan, ended: month } } else { loan }
  })

  if loans_out == was.loans_out { none } else { Player { ..was, loans_out } }
}
