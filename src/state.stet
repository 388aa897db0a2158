// The stored data, and the rules that it follows. Rows are kept in memory, and each change is
// synced to a log on disk before its response is sent.
import error
import server/saved_state { Tx }
import server/store
import ./outlook { Books, Cap, Forecast }
import ./player { Player }

// The role in server/members of whoever manages the accounts. It gives no access to the books.
pub const admin_role = 1

pub const max_players = 2_000

pub type Role = finance | analyst | director

// `version` goes up with each change.
pub data PlayerRow { player: Player, version: Int }

// One server holds one club, and all of its staff may read all of this.
pub type State {
  pub staff: store.Table<Text, Role> = store.Table(),  // by member id
  pub cap: Cap? = none,
  pub forecasts: store.Table<Int, Forecast> = store.Table(),  // by season
  pub players: store.Table<Text, PlayerRow> = store.Table(),
}

pub State is store.Tables

pub const database = saved_state.Database<State>.new()

// The club's real books. Fails with 409 until finance has entered the cap.
pub fn State.books(self) -> Books {
  cap = @cap else fail error.conflict("finance hasn't entered the cap", code: "no_cap")
  squad = Map.of(@players.all().to_list(), ((id, row)) => (id, row.player))
  Books { cap, forecasts: @forecasts.all().to_map(), squad }
}

pub State is saved_state.Stored {
  keeps_members = true

  // This runs after every change, whichever route made it. If a rule is broken, nothing is saved.
  fn rules(before: State, after: State, edit tx: Tx) {
    // A new table won't compile until it's listed here.
    State { staff, cap, forecasts, players } = after

    by_admin = staff.all_changes(before.staff, (_, _, _) => tx.role >= admin_role)
    tx.guard_rule("only an admin gives or takes a role", by_admin)

    role = before.staff.get(tx.user_id)
    by_finance = role == :finance
      or (cap == before.cap and forecasts.all_changes(before.forecasts, (_, _, _) => false))
    kept_by_finance = tx.keeps_rule("only finance sets the cap and the forecasts", by_finance)
    proved require kept_by_finance

    squad_by_finance = players.all_changes(before.players, (_, _, _) => role == :finance)
    kept_squad = tx.keeps_rule("only finance changes the squad", squad_by_finance)
    proved require kept_squad

    tx.guard_rule(
      "the books have at most 2,000 players",
      players.size() <= max_players,
      message: "The books have too many players.",
    )
  }
}
