// These tests break each rule in `State.rules` on purpose. The routes never do, so nothing else
// would notice if a rule were weakened or removed.
import ./fixtures { borrow, end_loan, sample_books, sell, sign, term }

// A club with one member of staff in each role, whose id is the role's name.
fn club() -> State {
  var state = State {}
  for role in Role.all { state.staff.insert(role.name, role) }
  state
}

// Returns the name of a rule that `user_id` would break by this edit.
fn broken_rule(before: State, user_id: Str, make_edit: fn(edit State)) -> Text? {
  role = if user_id == "admin" { admin_role } else { 0 }
  var after = copy before, tx = saved_state.fake_tx(user_id, Moment.epoch(), role)
  make_edit(edit after)
  saved_state.run_rules(before, after, edit tx)
  tx.broken_rule.map(rule => "{rule.text()}")
}

test "only an admin gives or takes a role" {
  expect broken_rule(club(), "admin", state => state.staff.put("analyst", :director)) is none
  expect broken_rule(club(), "analyst", state => state.staff.put("analyst", :director))
    == "only an admin gives or takes a role"
}

test "only finance sets the cap and the forecasts" {
  (books, user_id) = (sample_books(), each("finance", "analyst", "director", "admin"))
  expected: Text? = if user_id == "finance" {
    none
  } else {
    "only finance sets the cap and the forecasts"
  }

  expect broken_rule(club(), user_id, state => state.cap = books.cap) == expected
  expect broken_rule(club(), user_id, state => state.forecasts.put(2026, books.forecasts[2026]))
    == expected
}

fn add_players(edit state: State, count: Int) {
  row = PlayerRow { player: sample_books().squad["ade"], version: 1 }
  for i in 0..count { state.put_player("player-{i}", row) }
}

test "only finance or a commit changes the squad" {
  expect broken_rule(
    club(),
    each("analyst", "director", "admin"),
    state => add_players(edit state, 1),
  ) == "only finance or a commit changes the squad"
}

test "a player's id never has a version twice" {
  var before = club()
  before.highest_deleted_version = 3
  row = PlayerRow { player: sample_books().squad["ade"], version: 5 }
  before.players.put("ade", row)

  // Each edit is tried with the lowest number that's safe, and with one less.
  short_by = each(0, 1)
  expected: Text? = if short_by == 0 { none } else { "a player's id never has a version twice" }
  corrected = PlayerRow { player: Player { ..row.player, fee: 1 }, version: 6 - short_by }
  added = PlayerRow { ..row, version: 4 - short_by }
  expect broken_rule(before, "finance", state => state.players.put("ade", corrected)) == expected
  expect broken_rule(before, "finance", state => state.put_player("bo", added)) == expected
  expect broken_rule(before, "finance", state => state.highest_deleted_version = 3 - short_by)
    == expected
  expect broken_rule(before, "finance", state => {
    state.remove_player("ade")
    state.highest_deleted_version = 5 - short_by
  }) == expected
}

test "each use of a player's id is counted" {
  var before = club()
  row = PlayerRow { player: sample_books().squad["ade"], version: 1 }
  before.put_player("ade", row)

  broken = "each use of a player's id is counted"
  expect broken_rule(before, "finance", state => state.players.put("bo", row)) == broken
  expect broken_rule(before, "finance", state => state.id_uses.remove("ade")) == broken
  expect broken_rule(before, "finance", state => {
    state.players.remove("ade")
    state.highest_deleted_version = 1
  }) == broken
}

test "a trial from before holders were counted is for the players in the books at the upgrade" {
  row = PlayerRow { player: sample_books().squad["ade"], version: 1 }
  (contract, sale) = (term("2027-01", "2027-06"), sell("bo", "2027-03", 1))
  (moves, needs_bo) = each<(Moves, Bool)>(
    ([sale], true),
    ([end_loan("bo", "2027-01"), sign("bo", 1, contract)], true),
    ([sign("bo", 1, contract), sale], false),
    ([borrow("bo", 1, contract)], false),
  )
  trial = Package { author: "analyst", name: "January", moves, version: 1 }

  var state = club()
  was_in_books = each(false, true)
  if was_in_books {
    state.players.put("bo", row)
    state.put_player("bo", PlayerRow { ..row, version: 2 })
  }

  expect not state.is_replaced(trial, "bo")
  state.remove_player("bo")
  expect not state.is_replaced(trial, "bo")
  for _ in 0..2 {
    state.put_player("bo", row)
    expect state.is_replaced(trial, "bo") == (was_in_books or needs_bo)
    state.remove_player("bo")
    expect state.is_replaced(trial, "bo") == (was_in_books or needs_bo)
  }
}

test "the books have at most 2,000 players" {
  expect broken_rule(club(), "finance", state => add_players(edit state, 2_000)) is none
  expect broken_rule(club(), "finance", state => add_players(edit state, 2_001))
    == "The books have too many players."
}

fn add_trials(edit state: State, count: Int) {
  package = Package { author: "analyst", name: "January", moves: [], version: 1 }
  for i in 0..count { state.packages.put("{i}", package) }
}

test "only its author changes a trial package" {
  var before = club()
  add_trials(edit before, 1)
  expect broken_rule(before, "analyst", state => state.packages.remove("0")) is none
  expect broken_rule(before, each("finance", "director"), state => state.packages.remove("0"))
    == "only its author changes a trial package"
}

test "an analyst has at most 1,000 trial packages" {
  expect broken_rule(club(), "analyst", state => add_trials(edit state, 1_000)) is none
  expect broken_rule(club(), "analyst", state => add_trials(edit state, 1_001))
    == "You have too many trial packages."
}

fn club_with_trial() -> State {
  var state = club()
  books = sample_books()
  state.cap = books.cap
  for season, forecast in books.forecasts { state.forecasts.put(season, forecast) }
  add_trials(edit state, 1)
  state
}

// Marks the trial as committed, and adds a player who costs `fee` in the season of `month`.
fn commit(edit state: State, fee: units.Pounds, month: Str = "2027-01") {
  assessment = Assessment { fits: true, missing_forecasts: [], periods: [], sales: [] }
  commitment = Commitment { director: "director", at: Moment.epoch(), assessment }
  _ = state.packages.update("0", package => { package.commitment = commitment })
  player = Player { name: "Bo", fee, contract: term(month, month) }
  state.put_player("bo", PlayerRow { player, version: 1 })
}

test "only a director commits a package" {
  expect broken_rule(club_with_trial(), "director", state => commit(edit state, 1)) is none
  expect broken_rule(club_with_trial(), each("analyst", "finance"), state => commit(edit state, 1))
    == "only a director commits a package"
}

test "a committed package never changes" {
  var before = club_with_trial()
  commit(edit before, 1)
  expect broken_rule(before, "analyst", state => state.packages.remove("0"))
    == "a committed package never changes"
}

test "a revision has a new version, and a commit isn't one" {
  broken = "a revision has a new version, and a commit isn't one"
  (before, version) = (club_with_trial(), each(0, 1, 2))
  revised = Package { author: "analyst", name: "February", moves: [], version }
  expected: Text? = if version == 2 { none } else { broken }
  expect broken_rule(before, "analyst", state => state.packages.put("0", revised)) == expected
  expect broken_rule(before, "director", state => {
    state.packages.put("0", revised)
    commit(edit state, 1)
  }) == broken
}

test "every period that a commit changes is within the cap" {
  // If the club is relegated, the period that ends in 2028 has 130 - 10 - 15 - 15.
  expect broken_rule(club_with_trial(), "director", state => commit(edit state, 90)) is none
  expect broken_rule(club_with_trial(), "director", state => commit(edit state, 91))
    == "every period that a commit changes is within the cap"
}

test "a commit can't put a cost where a forecast is missing" {
  // The forecasts end with season 2031, and a cost in 2029 is in the periods up to that one.
  expect broken_rule(club_with_trial(), "director", state => commit(edit state, 1, "2030-06"))
    is none
  month = each("2030-07", "2040-07", "2100-06")
  expect broken_rule(club_with_trial(), "director", state => commit(edit state, 1, month))
    == "every period that a commit changes is within the cap"
}

test "a commit can't put a cost where only staying up is forecast" {
  var before = club_with_trial()
  _ = before.forecasts.update(2028, forecast => { forecast.relegated = none })
  expect broken_rule(before, "director", state => commit(edit state, 1))
    == "every period that a commit changes is within the cap"
}
