// The stored data, and the rules that it follows. Rows are kept in memory, and each change is
// synced to a log on disk before its response is sent.
import error
import server/saved_state { Tx }
import server/store
import ./moves { Moves }
import ./outlook { Books, Cap, Forecast }
import ./player { Name, Player }

// The role in server/members of whoever manages the accounts. It gives no access to the books.
pub const admin_role = 1

pub const max_players = 2_000
pub const max_trials_per_analyst = 1_000

pub type Role = finance | analyst | director

// `version` goes up with each change.
pub data PlayerRow { player: Player, version: Int }

// A package holds only its moves, so it's always tested against the books as they are now.
pub data Package { author: Text, name: Name, moves: Moves, version: Int }

pub data PackageIndexes { trial_author: store.Index<Text> }

pub PackageIndexes is store.Indexes<Text, Package> {
  fn add_keys(edit self, _id: Text, package: Package) { @trial_author.add(package.author) }
}

// One server holds one club, and all of its staff may read all of this.
pub type State {
  pub staff: store.Table<Text, Role> = store.Table(),  // by member id
  pub cap: Cap? = none,
  pub forecasts: store.Table<Int, Forecast> = store.Table(),  // by season
  pub players: store.Table<Text, PlayerRow> = store.Table(),
  pub packages: store.Table<Text, Package, store.InMemory, PackageIndexes> = store.Table(),
}

pub State is store.Tables

pub const database = saved_state.Database<State>.new()

// The club's real books. Fails with 409 until finance has entered the cap.
pub fn State.books(self) -> Books {
  cap = @cap else fail error.conflict("finance hasn't entered the cap", code: "no_cap")
  squad = Map.of(@players.all().to_list(), ((id, row)) => (id, row.player))
  Books { cap, forecasts: @forecasts.all().to_map(), squad }
}

// Deletes a removed member's trial packages. The library calls it as that member.
pub fn State.remove_trials(edit self, edit tx: Tx, _member_id: Str) {
  for id in @packages.all_with_key(it => it.trial_author, tx.user_id).keys() {
    @packages.remove(id)
  }
}

pub State is saved_state.Stored {
  keeps_members = true

  // This runs after every change, whichever route made it. If a rule is broken, nothing is saved.
  fn rules(before: State, after: State, edit tx: Tx) {
    // A new table won't compile until it's listed here.
    State { staff, cap, forecasts, players, packages } = after

    by_admin = staff.all_changes(before.staff, (_, _, _) => tx.role >= admin_role)
    tx.guard_rule("only an admin gives or takes a role", by_admin)

    role = before.staff.get(tx.user_id)
    by_finance = role == :finance
      or (cap == before.cap and forecasts.all_changes(before.forecasts, (_, _, _) => false))
    kept_by_finance = tx.keeps_rule("only finance sets the cap and the forecasts", by_finance)
    proved require kept_by_finance

    squad_by_finance = players.all_changes(before.players, (_, _, _) => role == :finance)
    kept_squad = tx.keeps_rule("only finance changes the squad", squad_by_finance)
    proved require kept_squad

    by_author = packages.all_old_rows(before.packages, package => package.author == tx.user_id)
    kept_by_author = tx.keeps_rule("only its author changes a trial package", by_author)
    proved require kept_by_author

    tx.guard_rule(
      "an analyst has at most 1,000 trial packages",
      packages.count_by(it => it.trial_author, tx.user_id) <= max_trials_per_analyst,
      message: "You have too many trial packages.",
    )

    tx.guard_rule(
      "the books have at most 2,000 players",
      players.size() <= max_players,
      message: "The books have too many players.",
    )
  }
}
