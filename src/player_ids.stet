// A deleted player's id can be given to another, so State keeps two counters of what went before.
//
// `highest_deleted_version` is for finance's corrections (rule 6). A new player's versions start
// above it, so a record that was read before a deletion can't be saved over the newcomer's.
//
// `id_uses` is for trials (rule 13). It numbers the players who have held each id, and a trial
// records the holders that it was saved for.
//
// Neither can do the other's job. A trial has to outlast a correction, which changes a player's
// version, and a stale record has to be refused though its holder is the same. Nor can one be
// worked out from the other, since older releases deleted players without counting their ids.
part of state

// How many players have been added under one id, and how many deleted, since the upgrade that began
// to count them. Each holder of the id is known by what he brought `added` to, so one who was in
// the books at that upgrade is holder 0. Only `was_free_at_upgrade` needs `deleted`.
pub data IdUses { added: Int = 0, deleted: Int = 0 }

pub fn State.uses_of(self, id: Str) -> IdUses { @id_uses.get(id) else IdUses {} }

// The version for this player's next record. If he's new, a deleted player may have had his id.
pub fn State.next_version(self, id: Str) -> Int {
  (@players.get(id)?.version else @highest_deleted_version) + 1
}

pub fn State.put_player(edit self, id: Str, row: PlayerRow) {
  if not @players.has(id) {
    so_far = @uses_of(id)
    @id_uses.put(id, IdUses { ..so_far, added: so_far.added + 1 })
  }

  @players.put(id, row)
}

pub fn State.remove_player(edit self, id: Str) {
  row = @players.get(id) else return
  so_far = @uses_of(id)
  @id_uses.put(id, IdUses { ..so_far, deleted: so_far.deleted + 1 })
  @highest_deleted_version = max(@highest_deleted_version, row.version)
  @players.remove(id)
}

// Whether a change counted the player whom it added or deleted under this id, and nobody else.
pub fn is_counted(before: State, after: State, id: Str) -> Bool {
  (was, now) = (before.uses_of(id), after.uses_of(id))
  (was_taken, is_taken) = (before.players.has(id), after.players.has(id))
  now.added == was.added + Int(is_taken and not was_taken)
    and now.deleted == was.deleted + Int(was_taken and not is_taken)
}

// The `saved_for` of a trial that's saved now.
pub fn State.holders_in(self, moves: [Move]) -> Map<Text, Int> {
  claim every move in moves {
    result.get(ledger.player_of(move)) == @holder_of(ledger.player_of(move))
  }

  var holders = Map<Text, Int>()
  for move in moves {
    if @players.has(move.player()) { holders[move.player()] = @uses_of(move.player()).added }
  }

  holders
}

// Whether the trial was saved for a player whose id has since been given to another.
pub fn State.is_replaced(self, trial: Package, id: Str) -> Bool {
  holders = trial.saved_for else return @is_replaced_since_upgrade(trial, id)
  holders.get(id) is some(meant) and meant != @uses_of(id).added
}

// A trial from before the upgrade recorded no holders, so it's taken to be for holder 0. But if it
// brings a player in under an id that was free then, it's for nobody.
fn State.is_replaced_since_upgrade(self, trial: Package, id: Str) -> Bool {
  first_move = trial.moves.first_where(move => move.player() == id)
  is_for_nobody = first_move is some(:sign(_) | :loan_in(_)) and @was_free_at_upgrade(id)
  has_new_holder = @uses_of(id).added > 0
  has_new_holder and not is_for_nobody
}

// Works back from today, by undoing each addition and deletion that has been counted.
fn State.was_free_at_upgrade(self, id: Str) -> Bool {
  IdUses { added, deleted } = @uses_of(id)
  holders_now = if @players.has(id) { 1 } else { 0 }
  holders_then = holders_now - added + deleted
  holders_then == 0
}

// The number of the player who has this id, for claims to use.
spec fn State.holder_of(self, id: Text) -> Int? {
  if @players.row(id) is none { none } else { @id_uses.row(id)?.added else 0 }
}

// Whether a trial records who holds each of its ids that's in the books.
spec fn names_its_players(trial: Package, state: State) -> Bool {
  trial.saved_for is some(holders) and every move in trial.moves {
    holders.get(ledger.player_of(move)) == state.holder_of(ledger.player_of(move))
  }
}

// Rule 13: none of the ids that a trial was saved for is held by someone else.
spec fn still_has_its_players(trial: Package, state: State) -> Bool {
  holders = trial.saved_for else return true
  every move in trial.moves {
    if holders.get(ledger.player_of(move)) is some(meant)
        and state.holder_of(ledger.player_of(move)) is some(holder) {
      holder == meant
    }
  }
}
