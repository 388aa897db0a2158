import ./fixtures {
  bonus, borrow, end_loan, ended, extend, lend, loan, month, sample_books, sell, sign, term,
}
import ./outlook { Cap }

test "a move builds on those before it" {
  (contract, extension) = (term("2027-01", "2028-06"), term("2028-01", "2030-06"))
  moves = [
    sign("bo", 9, contract),
    extend("bo", extension),
    sell("bo", "2029-07", 5),
    bonus("bo", "2029-07", 1),
  ]
  squad = after_moves(sample_books(), moves).squad
  expect squad["ade"] == sample_books().squad["ade"]
  expect squad["bo"] == Player {
    name: "A Newcomer",
    fee: 9,
    contract,
    extensions: [extension],
    bonuses: [Bonus { month: month("2029-07"), amount: 1 }],
    sale: Sale { month: month("2029-07"), price: 5 },
  }
}

fn obstacle_to(moves: [Move], books: Books = sample_books()) -> Obstacle? {
  _ = after_moves(books, moves) catch bad {
    expect bad.at == moves.size - 1
    return bad.obstacle
  }

  none
}

test "nothing is dated back into a closed season" {
  expect obstacle_to([sell("ade", "2026-07", 1)]) is none
  expect obstacle_to([sell("ade", "2026-06", 1)]) == :season_closed
  expect obstacle_to([bonus("ade", "2026-06", 1)]) == :season_closed
  expect obstacle_to([extend("ade", term("2026-06", "2030-06"))]) == :season_closed
  expect obstacle_to([sign("bo", 1, term("2026-06", "2030-06"))]) == :season_closed
}

test "nothing is dated back into a closed month, and the current one is open" {
  var books = sample_books()
  books.cap = Cap { ..books.cap, current_month: month("2027-01") }
  when = each("2026-06", "2026-07", "2026-12", "2027-01")
  expected: Obstacle? = match when {
    "2026-06" => :season_closed
    "2027-01" => none
    else => :month_closed
  }

  contract = term(when, "2030-06")
  move = each(
    sell("ade", when, 1),
    bonus("ade", when, 1),
    extend("ade", contract),
    sign("bo", 1, contract),
    lend("ade", when, "2027-06"),
    borrow("bo", 1, contract),
  )
  expect obstacle_to([move], books) == expected
}

test "a player is bought once and sold once" {
  sale = sell("ade", "2027-01", 1)
  expect obstacle_to([sign("ade", 1, term("2027-01", "2030-06"))]) == :player_exists
  expect obstacle_to([sell("bo", "2027-01", 1)]) == :no_such_player
  expect obstacle_to([sale, sale]) == :already_sold
  expect obstacle_to([sale, extend("ade", term("2026-09", "2030-06"))]) == :already_sold
  expect obstacle_to([sale, bonus("ade", "2027-02", 1)]) == :already_sold
}

test "a move is refused for its date, then for its player, and only then for its terms" {
  borrowing = borrow("bo", 1, term("2027-01", "2027-06"))
  (id, when, expected) = each<(Str, Str, Obstacle)>(
    ("cy", "2026-06", :season_closed),
    ("bo", "2026-06", :season_closed),
    ("cy", "2030-01", :no_such_player),
    ("bo", "2030-01", :not_owned),
  )
  move =
    each(sell(id, when, 1), extend(id, term(when, when)), bonus(id, when, 1), lend(id, when, when))
  expect obstacle_to([borrowing, move]) == expected
}

test "a move has to fit the player's contract" {
  expect obstacle_to([sell("ade", "2029-07", 1)]) == :not_under_contract
  expect obstacle_to([bonus("ade", "2029-07", 1)]) == :not_under_contract
  expect obstacle_to([extend("ade", term("2029-08", "2031-06"))]) == :not_an_extension
  expect obstacle_to([extend("ade", term("2027-01", "2029-06"))]) == :not_an_extension
}

test "a player's record has room for 20 extensions and 100 bonuses" {
  expect obstacle_to(List.filled(101, bonus("ade", "2027-01", 1))) == :record_full
  yearly = List.filled_by(21, i => extend("ade", term("{2029 + i}-07", "{2030 + i}-06")))
  expect obstacle_to(yearly) == :record_full
}

test "the books have room for 2,000 players, including those who have been sold" {
  var books = sample_books()
  for i in 1..1_999 { books.squad["p{i}"] = books.squad["ade"] }

  contract = term("2027-01", "2028-06")
  moves = [sign("bo", 1, contract), sell("ade", "2027-01", 1)]
  expect obstacle_to(moves, books) is none
  expect obstacle_to(moves + [sign("cy", 1, contract)], books) == :books_full
  expect obstacle_to(moves + [borrow("cy", 1, contract)], books) == :books_full

  // A borrowed player takes a place, and needs no other when he's bought.
  expect obstacle_to([borrow("bo", 1, contract), sign("cy", 1, contract)], books) == :books_full
  expect obstacle_to([borrow("bo", 1, contract), sign("bo", 1, contract)], books) is none
}

test "a loan out is refused for the first reason that applies" {
  monthly = List.filled_by(20, i => {
    when = "{2027 + i / 10}-{(i % 10 + 1).zero_pad(2)}"
    lend("ade", when, when)
  })

  full = monthly + [sell("ade", "2028-01", 1)]
  expect obstacle_to(full) is none
  expect obstacle_to(full + [lend("bo", "2026-06", "2029-07")]) == :season_closed
  expect obstacle_to(full + [lend("bo", "2028-01", "2029-07")]) == :no_such_player
  expect obstacle_to(full + [lend("ade", "2028-01", "2029-07")]) == :already_sold
  expect obstacle_to(full + [lend("ade", "2027-12", "2029-07")]) == :not_under_contract
  expect obstacle_to(full + [lend("ade", "2027-12", "2028-01")]) == :loan_overlap
  expect obstacle_to(full + [lend("ade", "2027-10", "2027-12")]) == :loan_overlap
  expect obstacle_to(full + [lend("ade", "2027-11", "2027-12")]) == :record_full
}

test "a loan out may run into an extension, but can't start before the contract" {
  (signing, extension) =
    (sign("bo", 1, term("2027-01", "2027-06")), extend("bo", term("2027-07", "2028-06")))
  expect obstacle_to([signing, extension, lend("bo", "2027-01", "2028-06")]) is none
  expect obstacle_to([signing, lend("bo", "2026-12", "2027-06")]) == :not_under_contract
}

test "a loan out can be ended just in a month that it still covers" {
  loans = [lend("ade", "2028-01", "2028-06"), lend("ade", "2027-01", "2027-06")]
  recall = end_loan("ade", "2027-04")
  expect obstacle_to([recall]) == :not_on_loan
  expect obstacle_to([end_loan("bo", "2027-04")]) == :no_such_player
  expect obstacle_to(loans + [end_loan("ade", each("2026-12", "2027-07"))]) == :not_on_loan
  expect obstacle_to(loans + [recall, recall]) == :not_on_loan
  expect obstacle_to(loans + [sell("ade", "2027-04", 1), recall]) == :not_on_loan
  expect obstacle_to(loans + [sell("ade", "2027-05", 1), recall]) is none

  var books = after_moves(sample_books(), loans + [end_loan("ade", "2027-06"), recall])
  expect books.squad["ade"].loans_out
    == [loan("2028-01", "2028-06"), ended(loan("2027-01", "2027-06"), "2027-04")]

  books.cap = Cap { ..books.cap, current_month: month("2027-03") }
  expect obstacle_to([end_loan("ade", "2027-02")], books) == :month_closed
}

test "a borrowed player is the club's only from the month that he's bought" {
  bought = [borrow("bo", 1, term("2027-01", "2028-06")), sign("bo", 1, term("2027-04", "2029-06"))]
  when = each("2027-03", "2027-04")
  expected: Obstacle? = if when == "2027-04" { none } else { :not_under_contract }
  move = each(sell("bo", when, 1), lend("bo", when, "2027-12"), bonus("bo", when, 1))
  expect obstacle_to(bought + [move]) == expected
}

test "a loan in can be ended just in a month that it still covers" {
  (borrowing, ending) = (borrow("bo", 1, term("2027-01", "2027-06")), end_loan("bo", "2027-04"))
  expect obstacle_to([borrowing, end_loan("bo", each("2026-12", "2027-07"))]) == :not_on_loan
  expect obstacle_to([borrowing, ending, ending]) == :not_on_loan
  expect obstacle_to([borrowing, sign("bo", 1, term("2027-04", "2029-06")), ending]) == :not_on_loan
  expect obstacle_to([borrowing, ending, borrow("bo", 1, term("2028-01", "2028-06"))])
    == :player_exists

  // Once he's been bought and lent, the month says which loan is meant.
  lent_on = [borrowing, sign("bo", 1, term("2027-05", "2029-06")), lend("bo", "2027-05", "2027-12")]
  bo = after_moves(sample_books(), lent_on + [end_loan("bo", "2027-06"), ending]).squad["bo"]
  expect bo.loan_in?.ended == month("2027-04") and bo.loans_out[0].ended == month("2027-06")
}
