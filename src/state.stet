// The stored data. Rows are kept in memory, and each change is synced to a log on disk before its
// response is sent.
part player_ids, state_rules

import error
import server/saved_state { Tx }
import server/store
import ./assessment { Assessment }
import ./ledger { Ledger }
import ./moves { Move, Moves }
import ./outlook { Books, Cap, Forecast, max_players, Scenario }
import ./player { Name, Player }
import ./units

// The role in server/members of whoever manages the accounts. It gives no access to the books.
pub const admin_role = 1

pub const max_trials_per_analyst = 1_000

pub type Role = finance | analyst | director

// `version` goes up with each change. `is_in_a_package` counts only committed ones.
pub data PlayerRow { player: Player, version: Int, is_in_a_package: Bool = false }

pub data Commitment { director: Text, at: Moment, assessment: Assessment }

// A trial holds no figures, so it's always tested against the books as they are now. `saved_for`
// has the holder of each of its ids that was in the books when it was last saved. It's none if that
// was before holders were counted.
pub data Package {
  author: Text,
  name: Name,
  moves: Moves,
  version: Int,
  commitment: Commitment? = none,
  saved_for: Map<Text, Int>? = none,
}

pub data PackageIndexes { trial_author: store.Index<Text> }

pub PackageIndexes is store.Indexes<Text, Package> {
  fn add_keys(edit self, _id: Text, package: Package) {
    if package.commitment is none { @trial_author.add(package.author) }
  }
}

// One server holds one club, and all of its staff may read all of this.
pub type State {
  pub staff: store.Table<Text, Role> = store.Table(),  // by member id
  pub cap: Cap? = none,
  pub forecasts: store.Table<Int, Forecast> = store.Table(),  // by season
  pub players: store.Table<Text, PlayerRow> = store.Table(),
  pub highest_deleted_version: Int = 0,  // player_ids.stet explains this and `id_uses`
  pub id_uses: store.Table<Text, IdUses> = store.Table(),
  pub packages: store.Table<Text, Package, store.InMemory, PackageIndexes> = store.Table(),
}

pub State is store.Tables

pub const database = saved_state.Database<State>.new()

// The club's real books. Fails with 409 until finance has entered the cap.
pub fn State.books(self) -> Books {
  claim succeeds == (@cap is not none)
  claim if succeeds { @ledger() is some(stored) and result.ledger() == stored }

  cap = @cap else fail error.conflict("finance hasn't entered the cap", code: "no_cap")
  squad = Map.of(@players.all().to_list(), ((id, row)) => (id, row.player))
  Books { cap, forecasts: @forecasts.all().to_map(), squad }
}

// What the stored rows mean, for claims to use.
pub spec fn State.ledger(self) -> Ledger? {
  claim if result is some(stored) {
    every id: Text { stored.squad.get(id) == @players.row(id)?.player }
  }

  Ledger {
    cap: try @cap,
    forecasts: @forecasts.contents(),
    squad: squad_of(@players.contents(), @players.contents().keys()),
  }
}

spec fn squad_of(rows: SpecMap<Text, PlayerRow>, ids: [Text]) -> SpecMap<Text, Player> {
  claim every id: Text {
    result.get(id) == if ids.has(id) { rows.get(id)?.player } else { none }
  }

  last = ids.last() else return SpecMap<Text, Player>()
  others = squad_of(rows, ids[..ids.size - 1])
  if rows.get(last) is some(row) { others.with_entry(last, row.player) } else { others }
}

// Fails with 404 if there's no such package, and with 409 if it has been committed.
pub fn State.trial(self, id: Str) -> Package {
  package = error.found(@packages.get(id))
  if package.commitment is not none {
    fail error.conflict("the package has been committed", code: "committed")
  }

  package
}

// Deletes a removed member's trial packages. The library calls it as that member.
pub fn State.remove_trials(edit self, edit tx: Tx, _member_id: Str) {
  for id in @packages.all_with_key(it => it.trial_author, tx.user_id).keys() {
    @packages.remove(id)
  }
}
