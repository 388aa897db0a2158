// The rules that every change to the stored data follows. A `guard_rule` is checked as the server
// runs, and a `keeps_rule` is also proved of every route.
part of state

pub State is saved_state.Stored {
  keeps_members = true

  // This runs after every change, whichever route made it. If a rule is broken, nothing is saved.
  fn rules(before: State, after: State, edit tx: Tx) {
    // A new table won't compile until it's listed here.
    State {
      staff: _,
      cap: _,
      forecasts: _,
      players: _,
      highest_deleted_version: _,
      id_uses: _,
      packages: _,
    } = after

    check_roles(before, after, edit tx)
    check_books(before, after, edit tx)
    check_player_ids(before, after, edit tx)
    check_commits(before, after, edit tx)
    check_trials(before, after, edit tx)
    check_cap(before, after, edit tx)
    check_limits(after, edit tx)

    // These are only proved, and never run. The checks' own `proved require` lines reach the routes
    // only while this function has one too.
    if not tx.skips_proof {
      proved require commits_are_fair(before, after)
      proved require trials_keep_their_players(before, after)
      proved require deletions_keep_closed_months(before, after)
    }
  }
}

fn check_roles(before: State, after: State, edit tx: Tx) {
  by_admin = after.staff.all_changes(before.staff, (_, _, _) => tx.role >= admin_role)
  tx.guard_rule("only an admin gives or takes a role", by_admin)
}

fn check_books(before: State, after: State, edit tx: Tx) {
  is_finance = before.staff.get(tx.user_id) == :finance
  by_finance = is_finance
    or (after.cap == before.cap
      and after.forecasts.all_changes(before.forecasts, (_, _, _) => false))
  kept_by_finance = tx.keeps_rule("only finance sets the cap and the forecasts", by_finance)
  proved require kept_by_finance

  commits =
    after.packages.total_change(before.packages, package => Int(package.commitment is not none))
  trials_change_nothing = is_squad_same(before, after) or is_finance or commits > 0
  kept_squad = tx.keeps_rule("only finance or a commit changes the squad", trials_change_nothing)
  proved require kept_squad
}

fn is_squad_same(before: State, after: State) -> Bool {
  after.players.all_changes(before.players, (_, _, _) => false)
}

fn check_player_ids(before: State, after: State, edit tx: Tx) {
  State { players, highest_deleted_version, id_uses, .. } = after

  // Otherwise the version that finance sends wouldn't say which record it read.
  is_new_version = highest_deleted_version >= before.highest_deleted_version
    and players.all_changes(before.players, (_, was, now) => match (was, now) {
      (some(earlier), some(row)) => row.version > earlier.version
      (none, some(row)) => row.version > before.highest_deleted_version
      (some(deleted), none) => highest_deleted_version >= deleted.version
      (none, none) => true
    })

  kept_new_version = tx.keeps_rule("a player's id never has a version twice", is_new_version)
  proved require kept_new_version

  // Otherwise a trial couldn't tell its player from the next to have his id.
  are_counted = players.all_changes(before.players, (id, _, _) => is_counted(before, after, id))
    and id_uses.all_changes(before.id_uses, (id, _, _) => is_counted(before, after, id))
  kept_counted = tx.keeps_rule("each use of a player's id is counted", are_counted)
  proved require kept_counted
}

fn check_commits(before: State, after: State, edit tx: Tx) {
  role = before.staff.get(tx.user_id)
  by_director = after.packages.all_changes(
    before.packages,
    (_, _, now) => now?.commitment is none or role == :director,
  )
  kept_by_director = tx.keeps_rule("only a director commits a package", by_director)
  proved require kept_by_director

  is_final = after.packages.all_old_rows(before.packages, package => package.commitment is none)
  kept_final = tx.keeps_rule("a committed package never changes", is_final)
  proved require kept_final
}

fn check_trials(before: State, after: State, edit tx: Tx) {
  by_author = after.packages.all_changes(before.packages, (_, was, now) => match (was, now) {
    (some(trial), some(committed)) if committed.commitment is not none =>
      committed.moves == trial.moves
    else =>
      (was?.author else tx.user_id) == tx.user_id and (now?.author else tx.user_id) == tx.user_id
  })

  kept_by_author = tx.keeps_rule("only its author changes a trial package", by_author)
  proved require kept_by_author

  // Otherwise the version that a director sends wouldn't say which package they saw.
  is_versioned = after.packages.all_changes(before.packages, (_, was, now) => match (was, now) {
    (some(trial), some(revised)) if revised.commitment is none => revised.version > trial.version
    (_, some(package)) if package.commitment is not none => was
      == Package { ..package, commitment: none }
    else => true
  })

  kept_version = tx.keeps_rule("a revision has a new version, and a commit isn't one", is_versioned)
  proved require kept_version
}

fn check_cap(before: State, after: State, edit tx: Tx) {
  // Finance records facts, even bad ones.
  within_cap = is_squad_same(before, after)
    or before.staff.get(tx.user_id) == :finance
    or changes_stay_within_cap(before, after)
  tx.guard_rule("every period that a commit changes is within the cap", within_cap)
}

// This is a second opinion on a commit, from the rows that are about to be saved. It doesn't use
// the assessment, and it looks at closed periods too.
fn changes_stay_within_cap(before: State, after: State) -> Bool {
  (was, now) = (before.books().outlook(), after.books().outlook()) catch _ { return false }
  for period in units.first_season..=now.cap.last_period() {
    // This compares costs, since a period with no forecast has no headroom to compare.
    is_changed = any season in now.cap.period_start(period)..period + 1 {
      now.squad_costs(season) != was.squad_costs(season)
    }

    is_within_cap =
      Scenario.all.all(scenario => now.headroom(period, scenario) is some(left) and left >= 0)
    if is_changed and not is_within_cap { return false }
  }

  true
}

fn check_limits(after: State, edit tx: Tx) {
  tx.guard_rule(
    "an analyst has at most 1,000 trial packages",
    after.packages.count_by(it => it.trial_author, tx.user_id) <= max_trials_per_analyst,
    message: "You have too many trial packages.",
  )

  tx.guard_rule(
    "the books have at most 2,000 players",
    after.players.size() <= max_players,
    message: "The books have too many players.",
  )
}

spec fn commits_are_fair(before: State, after: State) -> Bool {
  every id: Text {
    if after.packages.row(id) is some(package)
        and package.commitment is not none
        and before.packages.row(id)?.commitment is none {
      is_fair_commit(before, after, package.moves)
    }
  }
}

// Rules 2 and 8: the books have changed by just these moves, each affected period is within the
// cap, and what each player cost in the closed months is as it was.
pub spec fn is_fair_commit(before: State, after: State, moves: [Move]) -> Bool {
  before.ledger() is some(was)
    and after.ledger() is some(now)
    and was.after(moves) is some(expected)
    and now == expected
    and ledger.stays_within_cap(was, now)
    and ledger.spares_closed_months(was, now)
}

// Rule 13, of each trial that's saved or committed.
spec fn trials_keep_their_players(before: State, after: State) -> Bool {
  every id: Text {
    if after.packages.row(id) is some(package) and before.packages.row(id) != package {
      if package.commitment is none {
        names_its_players(package, after)
      } else {
        still_has_its_players(package, before)
      }
    }
  }
}

// Rule 8, of each change that deletes a player.
spec fn deletions_keep_closed_months(before: State, after: State) -> Bool {
  every id: Text {
    if before.players.row(id) is not none and after.players.row(id) is none {
      keeps_closed_months(before, after)
    }
  }
}

// Whether each player has cost the same in each closed month. Until there's a cap, none is closed.
spec fn keeps_closed_months(before: State, after: State) -> Bool {
  was = before.ledger() else return true
  after.ledger() is some(now) and ledger.spares_closed_months(was, now)
}
