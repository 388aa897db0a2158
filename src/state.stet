// The stored data, and the rules that it follows. Rows are kept in memory, and each change is
// synced to a log on disk before its response is sent.
part player_ids

import error
import server/saved_state { Tx }
import server/store
import ./assessment { Assessment }
import ./ledger { Ledger }
import ./moves { Move, Moves }
import ./outlook { Books, Cap, Forecast, max_players, Scenario }
import ./player { Name, Player }
import ./units

// The role in server/members of whoever manages the accounts. It gives no access to the books.
pub const admin_role = 1

pub const max_trials_per_analyst = 1_000

pub type Role = finance | analyst | director

// `version` goes up with each change. `is_in_a_package` counts only committed ones.
pub data PlayerRow { player: Player, version: Int, is_in_a_package: Bool = false }

pub data Commitment { director: Text, at: Moment, assessment: Assessment }

// A trial holds no figures, so it's always tested against the books as they are now. `saved_for`
// has the holder of each of its ids that was in the books when it was last saved. It's none if that
// was before holders were counted.
pub data Package {
  author: Text,
  name: Name,
  moves: Moves,
  version: Int,
  commitment: Commitment? = none,
  saved_for: Map<Text, Int>? = none,
}

pub data PackageIndexes { trial_author: store.Index<Text> }

pub PackageIndexes is store.Indexes<Text, Package> {
  fn add_keys(edit self, _id: Text, package: Package) {
    if package.commitment is none { @trial_author.add(package.author) }
  }
}

// One server holds one club, and all of its staff may read all of this.
pub type State {
  pub staff: store.Table<Text, Role> = store.Table(),  // by member id
  pub cap: Cap? = none,
  pub forecasts: store.Table<Int, Forecast> = store.Table(),  // by season
  pub players: store.Table<Text, PlayerRow> = store.Table(),
  pub highest_deleted_version: Int = 0,  // player_ids.stet explains this and `id_uses`
  pub id_uses: store.Table<Text, IdUses> = store.Table(),
  pub packages: store.Table<Text, Package, store.InMemory, PackageIndexes> = store.Table(),
}

pub State is store.Tables

pub const database = saved_state.Database<State>.new()

// The club's real books. Fails with 409 until finance has entered the cap.
pub fn State.books(self) -> Books {
  claim succeeds == (@cap is not none)
  claim if succeeds { @ledger() is some(stored) and result.ledger() == stored }

  cap = @cap else fail error.conflict("finance hasn't entered the cap", code: "no_cap")
  squad = Map.of(@players.all().to_list(), ((id, row)) => (id, row.player))
  Books { cap, forecasts: @forecasts.all().to_map(), squad }
}

// What the stored rows mean, for claims to use.
pub spec fn State.ledger(self) -> Ledger? {
  claim if result is some(stored) {
    every id: Text { stored.squad.get(id) == @players.row(id)?.player }
  }

  Ledger {
    cap: try @cap,
    forecasts: @forecasts.contents(),
    squad: squad_of(@players.contents(), @players.contents().keys()),
  }
}

spec fn squad_of(rows: SpecMap<Text, PlayerRow>, ids: [Text]) -> SpecMap<Text, Player> {
  claim every id: Text {
    result.get(id) == if ids.has(id) { rows.get(id)?.player } else { none }
  }

  last = ids.last() else return SpecMap<Text, Player>()
  others = squad_of(rows, ids[..ids.size - 1])
  if rows.get(last) is some(row) { others.with_entry(last, row.player) } else { others }
}

// Rules 2 and 8: the books have changed by just these moves, each affected period is within the
// cap, and what each player cost in the closed months is as it was.
pub spec fn is_fair_commit(before: State, after: State, moves: [Move]) -> Bool {
  before.ledger() is some(was)
    and after.ledger() is some(now)
    and was.after(moves) is some(expected)
    and now == expected
    and ledger.stays_within_cap(was, now)
    and ledger.spares_closed_months(was, now)
}

// Whether each player has cost the same in each closed month. Until there's a cap, none is closed.
spec fn keeps_closed_months(before: State, after: State) -> Bool {
  was = before.ledger() else return true
  after.ledger() is some(now) and ledger.spares_closed_months(was, now)
}

// Fails with 404 if there's no such package, and with 409 if it has been committed.
pub fn State.trial(self, id: Str) -> Package {
  package = error.found(@packages.get(id))
  if package.commitment is not none {
    fail error.conflict("the package has been committed", code: "committed")
  }

  package
}

// Deletes a removed member's trial packages. The library calls it as that member.
pub fn State.remove_trials(edit self, edit tx: Tx, _member_id: Str) {
  for id in @packages.all_with_key(it => it.trial_author, tx.user_id).keys() {
    @packages.remove(id)
  }
}

pub State is saved_state.Stored {
  keeps_members = true

  // This runs after every change, whichever route made it. If a rule is broken, nothing is saved.
  fn rules(before: State, after: State, edit tx: Tx) {
    // A new table won't compile until it's listed here.
    State { staff, cap, forecasts, players, highest_deleted_version, id_uses, packages } = after

    by_admin = staff.all_changes(before.staff, (_, _, _) => tx.role >= admin_role)
    tx.guard_rule("only an admin gives or takes a role", by_admin)

    role = before.staff.get(tx.user_id)
    by_finance = role == :finance
      or (cap == before.cap and forecasts.all_changes(before.forecasts, (_, _, _) => false))
    kept_by_finance = tx.keeps_rule("only finance sets the cap and the forecasts", by_finance)
    proved require kept_by_finance

    commits = packages.total_change(before.packages, package => Int(package.commitment is not none))
    is_squad_same = players.all_changes(before.players, (_, _, _) => false)
    trials_change_nothing = is_squad_same or role == :finance or commits > 0
    kept_squad = tx.keeps_rule("only finance or a commit changes the squad", trials_change_nothing)
    proved require kept_squad

    // Otherwise the version that finance sends wouldn't say which record it read.
    is_new_version = highest_deleted_version >= before.highest_deleted_version
      and players.all_changes(before.players, (_, was, now) => match (was, now) {
        (some(earlier), some(row)) => row.version > earlier.version
        (none, some(row)) => row.version > before.highest_deleted_version
        (some(deleted), none) => highest_deleted_version >= deleted.version
        (none, none) => true
      })

    kept_new_version = tx.keeps_rule("a player's id never has a version twice", is_new_version)
    proved require kept_new_version

    // Otherwise a trial couldn't tell its player from the next to have his id.
    are_counted = players.all_changes(before.players, (id, _, _) => is_counted(before, after, id))
      and id_uses.all_changes(before.id_uses, (id, _, _) => is_counted(before, after, id))
    kept_counted = tx.keeps_rule("each use of a player's id is counted", are_counted)
    proved require kept_counted

    by_director = packages.all_changes(
      before.packages,
      (_, _, now) => now?.commitment is none or role == :director,
    )
    kept_by_director = tx.keeps_rule("only a director commits a package", by_director)
    proved require kept_by_director

    is_final = packages.all_old_rows(before.packages, package => package.commitment is none)
    kept_final = tx.keeps_rule("a committed package never changes", is_final)
    proved require kept_final

    by_author = packages.all_changes(before.packages, (_, was, now) => match (was, now) {
      (some(trial), some(committed)) if committed.commitment is not none =>
        committed.moves == trial.moves
      else =>
        (was?.author else tx.user_id) == tx.user_id and (now?.author else tx.user_id) == tx.user_id
    })

    kept_by_author = tx.keeps_rule("only its author changes a trial package", by_author)
    proved require kept_by_author

    // Otherwise the version that a director sends wouldn't say which package they saw.
    is_versioned = packages.all_changes(before.packages, (_, was, now) => match (was, now) {
      (some(trial), some(revised)) if revised.commitment is none => revised.version > trial.version
      (_, some(package)) if package.commitment is not none => was
        == Package { ..package, commitment: none }
      else => true
    })

    kept_version =
      tx.keeps_rule("a revision has a new version, and a commit isn't one", is_versioned)
    proved require kept_version

    // This is only proved, and never runs. The check below it guards the cap at run time.
    if not tx.skips_proof {
      proved require every id: Text {
        if packages.row(id) is some(package)
            and package.commitment is not none
            and before.packages.row(id)?.commitment is none {
          is_fair_commit(before, after, package.moves)
        }
      }
    }

    // Finance records facts, even bad ones.
    within_cap = is_squad_same or role == :finance or changes_stay_within_cap(before, after)
    tx.guard_rule("every period that a commit changes is within the cap", within_cap)

    // Rules 8 and 13, which are also only proved.
    if not tx.skips_proof {
      proved require every id: Text {
        if packages.row(id) is some(package) and before.packages.row(id) != package {
          if package.commitment is none {
            names_its_players(package, after)
          } else {
            still_has_its_players(package, before)
          }
        }
      }

      proved require every id: Text {
        if before.players.row(id) is not none and players.row(id) is none {
          keeps_closed_months(before, after)
        }
      }
    }

    tx.guard_rule(
      "an analyst has at most 1,000 trial packages",
      packages.count_by(it => it.trial_author, tx.user_id) <= max_trials_per_analyst,
      message: "You have too many trial packages.",
    )

    tx.guard_rule(
      "the books have at most 2,000 players",
      players.size() <= max_players,
      message: "The books have too many players.",
    )
  }
}

// This is a second opinion on a commit, from the rows that are about to be saved. It doesn't use
// the assessment, and it looks at closed periods too.
fn changes_stay_within_cap(before: State, after: State) -> Bool {
  (was, now) = (before.books().outlook(), after.books().outlook()) catch _ { return false }
  for period in units.first_season..=now.cap.last_period() {
    // This compares costs, since a period with no forecast has no headroom to compare.
    is_changed = any season in now.cap.period_start(period)..period + 1 {
      now.squad_costs(season) != was.squad_costs(season)
    }

    is_within_cap =
      Scenario.all.all(scenario => now.headroom(period, scenario) is some(left) and left >= 0)
    if is_changed and not is_within_cap { return false }
  }

  true
}
