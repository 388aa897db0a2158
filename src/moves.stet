// The signings, sales, extensions, bonuses and loans that a package is made of.
import json { Json }
import ./ledger
import ./outlook { Books, max_players, PlayerId }
import ./player { Bonus, LoanIn, LoanOut, Name, Percent, Player, Sale, Term }
import ./units { Month, Pounds, month_number, season_of }

pub const max_moves = 100

// Brings a player in, for good or on loan.
pub data Signing {
  player: PlayerId,
  name: Name,
  fee: Pounds,
  contract: Term,
  sell_on_percent: Percent = 0,
}

pub data Selling { player: PlayerId, month: Month, price: Pounds }
pub data Extending { player: PlayerId, contract: Term }
pub data Rewarding { player: PlayerId, month: Month, amount: Pounds }

pub data Lending {
  player: PlayerId,
  from: Month,
  until: Month,
  fee: Pounds,
  borrower_pays_percent: Percent,
} where month_number(from) <= month_number(until), "can't end before it starts"

pub data Ending { player: PlayerId, month: Month }

pub type Move =
  | sign(Signing)
  | sell(Selling)
  | extend(Extending)
  | bonus(Rewarding)
  | loan_out(Lending)
  | loan_in(Signing)
  | end_loan(Ending)

pub Move is Json { tag = :member("type") }

// A loan in is written as a signing is, so it may have a share too, but only of 0.
pub type ValidMove = Move
  where if it is :loan_in(borrowing) { borrowing.sell_on_percent == 0 },
    "a loan can't have a sell-on share"

pub type Moves = List<ValidMove> where it.size <= max_moves

pub table Obstacle   | reason: Literal {
  season_closed      | "is dated before the current season"
  month_closed       | "is dated before the current month"
  player_exists      | "signs a player whose id is already in the books"
  no_such_player     | "is for a player who isn't in the books"
  not_owned          | "is for a player who is only borrowed"
  already_sold       | "is for a player who has been sold"
  not_under_contract | "is dated outside the player's contract"
  not_an_extension   | "must start after the player's latest term starts, leave no gap, and end later"
  loan_overlap       | "shares a month with another of the player's loans out"
  not_on_loan        | "is dated in a month that none of the player's loans still covers"
  record_full        | "gives the player too many extensions, bonuses or loans out"
  books_full         | "signs a player when the books have no room for another"
}

// The move at index `at` can't be made.
pub data BadMove { at: Int, obstacle: Obstacle }

pub fn Move.player(self) -> Str {
  match self {
    :sign(signing) => signing.player
    :sell(selling) => selling.player
    :extend(extending) => extending.player
    :bonus(rewarding) => rewarding.player
    :loan_out(lending) => lending.player
    :loan_in(borrowing) => borrowing.player
    :end_loan(ending) => ending.player
  }
}

fn Move.month(self) -> Month {
  match self {
    :sign(signing) => signing.contract.from
    :sell(selling) => selling.month
    :extend(extending) => extending.contract.from
    :bonus(rewarding) => rewarding.month
    :loan_out(lending) => lending.from
    :loan_in(borrowing) => borrowing.contract.from
    :end_loan(ending) => ending.month
  }
}

// The books as they would be after these moves, made in order.
pub fn after_moves(books: Books, moves: [Move]) -> Books {
  claim if succeeds {
    result.cap == books.cap and identical(result.forecasts, books.forecasts)
  }

  claim succeeds == (books.ledger().after(moves) is not none)
  claim if succeeds {
    books.ledger().after(moves) is some(after) and identical(after, result.ledger())
  }

  var after = copy books
  for at, move in moves {
    invariant identical(books.ledger().after(moves[..at]), some(after.ledger()))

    proof if books.ledger().after(moves[..at + 1]) is none {
      ledger.one_bad_move_stops_them_all(books.ledger(), moves, at + 1)
    }

    make_move(edit after, move) catch obstacle { fail BadMove { at, obstacle } }
  }

  after
}

// A move is refused for its date first, then for its player's record, and last for want of room.
fn make_move(edit books: Books, move: Move) {
  spec expected = (old books).ledger().after_move(move)
  claim succeeds == (expected is not none)
  claim if succeeds { identical(expected, some(books.ledger())) }
  claim books.cap == (old books).cap and identical(books.forecasts, (old books).forecasts)

  if season_of(move.month()) < books.cap.current_season { fail Obstacle.season_closed }
  if move.month() < books.cap.first_open_month() { fail Obstacle.month_closed }

  id = move.player()
  moved = move.applied_to(books.squad.get(id))
  if books.squad.size >= max_players and not books.squad.has(id) { fail Obstacle.books_full }
  books.squad[id] = moved
}

fn Move.applied_to(self, found: Player?) -> Player {
  claim never panics
  claim succeeds == (ledger.player_after(found, self) is not none)
  claim if succeeds {
    ledger.player_after(found, self) is some(expected) and identical(result, expected)
  }

  // No move turns a player into someone else.
  claim if succeeds and found is some(was) { result.name == was.name }

  // No move changes the terms on which the club bought a player, or sells him a second time.
  claim if succeeds and found is some(was) and was.contract is not none {
    result.fee == was.fee
      and result.contract == was.contract
      and result.sell_on_percent == was.sell_on_percent
      and (was.sale is none or result.sale == was.sale)
  }

  match self {
    :sign(signing) => signed(found, signing)
    :loan_in(borrowing) => borrowed(found, borrowing)
    :end_loan(ending) => returned(in_the_books(found), ending.month)
    :sell(Selling { month, price, .. }) => sold(owned(found), Sale { month, price })
    :extend(extending) => extended(owned(found), extending.contract)
    :bonus(Rewarding { month, amount, .. }) => rewarded(owned(found), Bonus { month, amount })
    :loan_out(Lending { from, until, fee, borrower_pays_percent, .. }) =>
      lent(owned(found), LoanOut { from, until, fee, borrower_pays_percent })
  }
}

fn in_the_books(found: read Player?) -> read Player { found else fail Obstacle.no_such_player }

fn owned(found: read Player?) -> read Player {
  was = in_the_books(found)
  if was.contract is none { fail Obstacle.not_owned }
  was
}

// A signing under the id and the name of a player who is only borrowed buys him. His loan in stays
// on his record, and stops when the contract starts.
fn signed(found: Player?, signing: Signing) -> Player {
  Signing { name, fee, contract, sell_on_percent, .. } = signing
  was = found else return Player { name, fee, contract, sell_on_percent }
  buys_him = was.contract is none and was.name == name
  if not buys_him { fail Obstacle.player_exists }
  Player { ..was, fee, contract, sell_on_percent }
}

fn borrowed(found: Player?, borrowing: Signing) -> Player {
  if found is not none { fail Obstacle.player_exists }
  loan_in = LoanIn { fee: borrowing.fee, contract: borrowing.contract }
  Player { name: borrowing.name, fee: none, contract: none, loan_in }
}

fn sold(was: Player, sale: Sale) -> Player {
  if was.sale is not none { fail Obstacle.already_sold }
  if not was.is_under_contract(sale.month) { fail Obstacle.not_under_contract }
  Player { ..was, sale }
}

fn extended(was: Player, extension: Term) -> Player {
  if was.sale is not none { fail Obstacle.already_sold }
  if not was.can_extend_by(extension) { fail Obstacle.not_an_extension }
  if was.extensions.size == player.max_extensions { fail Obstacle.record_full }
  Player { ..was, extensions: was.extensions + [extension] }
}

fn rewarded(was: Player, bonus: Bonus) -> Player {
  if was.sale is some(sale) and sale.month < bonus.month { fail Obstacle.already_sold }
  if not was.is_under_contract(bonus.month) { fail Obstacle.not_under_contract }
  if was.bonuses.size == player.max_bonuses { fail Obstacle.record_full }
  Player { ..was, bonuses: was.bonuses + [bonus] }
}

fn lent(was: Player, loan: LoanOut) -> Player {
  if was.sale is some(sale) and sale.month <= loan.from { fail Obstacle.already_sold }
  if not (was.is_under_contract(loan.from) and was.is_under_contract(loan.until)) {
    fail Obstacle.not_under_contract
  }

  if was.loans_out.any(other => loan.overlaps(other)) { fail Obstacle.loan_overlap }
  if was.loans_out.size == player.max_loans_out { fail Obstacle.record_full }
  Player { ..was, loans_out: was.loans_out + [loan] }
}

fn returned(was: Player, month: Month) -> Player {
  if was.loan_in is some(loan) and was.is_borrowed_in(month) {
    return Player { ..was, loan_in: LoanIn { ..loan, ended: month } }
  }

  at = was.find_loan_out(month) else fail Obstacle.not_on_loan
  var loans_out = copy was.loans_out
  loans_out[at] = LoanOut { ..loans_out[at], ended: month }
  Player { ..was, loans_out }
}
