// These tests break each rule in `State.rules` on purpose. The routes never do, so nothing else
// would notice if a rule were weakened or removed.
import ./fixtures { sample_books }

// A club with one member of staff in each role, whose id is the role's name.
fn club() -> State {
  var state = State {}
  for role in Role.all { state.staff.insert(role.name, role) }
  state
}

// Returns the name of a rule that `user_id` would break by this edit.
fn broken_rule(before: State, user_id: Str, make_edit: fn(edit State)) -> Text? {
  role = if user_id == "admin" { admin_role } else { 0 }
  var after = copy before, tx = saved_state.fake_tx(user_id, Moment.epoch(), role)
  make_edit(edit after)
  saved_state.run_rules(before, after, edit tx)
  tx.broken_rule.map(rule => "{rule.text()}")
}

test "only an admin gives or takes a role" {
  expect broken_rule(club(), "admin", state => state.staff.put("analyst", :director)) is none
  expect broken_rule(club(), "analyst", state => state.staff.put("analyst", :director))
    == "only an admin gives or takes a role"
}

test "only finance sets the cap and the forecasts" {
  (books, user_id) = (sample_books(), each("finance", "analyst", "director", "admin"))
  expected: Text? = if user_id == "finance" {
    none
  } else {
    "only finance sets the cap and the forecasts"
  }

  expect broken_rule(club(), user_id, state => state.cap = books.cap) == expected
  expect broken_rule(club(), user_id, state => state.forecasts.put(2026, books.forecasts[2026]))
    == expected
}

fn add_players(edit state: State, count: Int) {
  row = PlayerRow { player: sample_books().squad["ade"], version: 1 }
  for i in 0..count { state.players.put("player-{i}", row) }
}

test "only finance changes the squad" {
  expect broken_rule(
    club(),
    each("analyst", "director", "admin"),
    state => add_players(edit state, 1),
  ) == "only finance changes the squad"
}

test "the books have at most 2,000 players" {
  expect broken_rule(club(), "finance", state => add_players(edit state, 2_000)) is none
  expect broken_rule(club(), "finance", state => add_players(edit state, 2_001))
    == "The books have too many players."
}

fn add_trials(edit state: State, count: Int) {
  package = Package { author: "analyst", name: "January", moves: [], version: 1 }
  for i in 0..count { state.packages.put("{i}", package) }
}

test "only its author changes a trial package" {
  var before = club()
  add_trials(edit before, 1)
  expect broken_rule(before, "analyst", state => state.packages.remove("0")) is none
  expect broken_rule(before, each("finance", "director"), state => state.packages.remove("0"))
    == "only its author changes a trial package"
}

test "an analyst has at most 1,000 trial packages" {
  expect broken_rule(club(), "analyst", state => add_trials(edit state, 1_000)) is none
  expect broken_rule(club(), "analyst", state => add_trials(edit state, 1_001))
    == "You have too many trial packages."
}
