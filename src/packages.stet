// The routes by which analysts build trial packages, and directors commit them.
import error
import format { Flat }
import json { Json }
import server/http { Created, Reply, Request, Response, SignedIn }
import server/members
import server/verbs { Verbs }
import ./access
import ./assessment { Assessment, assess }
import ./ledger
import ./moves { Move, Moves }
import ./outlook { Books, Squad }
import ./player { Name }
import ./state { Commitment, database, is_counted, is_fair_commit, Package, PlayerRow, State }

pub fn add_routes(edit router: http.Router<Text>) {
  router.read("GET /packages", list)
  router.read("GET /packages/:id", show)
  router.read("GET /packages/:id/assessment", show_assessment)
  router.write("POST /packages", create)
  router.write("PUT /packages/:id", revise)
  router.write("DELETE /packages/:id", discard)
  router.write("POST /packages/:id/commit", commit)
  members.on_removed(edit router, database, State.remove_trials)
}

// A trial has no `committed_by` or `committed_at`.
data Summary {
  id: Text,
  name: Text,
  author: Text,
  version: Int,
  committed_by: Text?,
  committed_at: Moment?,
}

data Detail is Json { summary: Flat<Summary>, moves: List<Move> }

fn summary_of(id: Str, package: Package) -> Summary {
  Summary {
    id,
    name: package.name,
    author: package.author,
    version: package.version,
    committed_by: package.commitment?.director,
    committed_at: package.commitment?.at,
  }
}

fn detail_of(id: Str, package: Package) -> Detail {
  Detail { summary: Flat(summary_of(id, package)), moves: package.moves }
}

type PageSize = Int where 1 <= it <= 200
data Wanted is http.Query { from: Text = "", limit: PageSize = 50 }

data Page { packages: List<Summary>, next: Text? }
Page is Json { writes_null = true }

// Newest first.
fn list(caller: SignedIn<Text>, request: Request, wanted: Wanted) -> Page {
  access.view(caller, request, state => {
    page = state.packages.all()
      .reversed()
      .page(wanted.from, wanted.limit, (id, package) => summary_of(id, package))
    Page { packages: page.items, next: page.next }
  })
}

fn show(caller: SignedIn<Text>, request: Request, id: Str) -> Detail {
  access.view(caller, request, state => detail_of(id, error.found(state.packages.get(id))))
}

data Assessed is Json { version: Int, assessment: Flat<Assessment> }

// A trial is assessed afresh. A committed package shows the figures that it was committed on.
fn show_assessment(caller: SignedIn<Text>, request: Request, id: Str) -> Assessed {
  access.view(caller, request, state => {
    package = error.found(state.packages.get(id))
    assessed = if package.commitment is some(commitment) {
      commitment.assessment
    } else {
      refuse_if_replaced(state, package)
      books = state.books()
      assess(books, books_after(books, package.moves), package.moves)
    }

    Assessed { version: package.version, assessment: Flat(assessed) }
  })
}

data Draft is Json { name: Name, moves: Moves }

fn create(caller: SignedIn<Text>, request: Request, draft: Draft) -> Response {
  access.change(caller, request, (state, tx) => {
    access.permit(state, tx.user_id, :build_packages)
    _ = books_after(state.books(), draft.moves)
    id = tx.new_id()
    package = Package {
      author: tx.user_id,
      name: draft.name,
      moves: draft.moves,
      version: 1,
      saved_for: state.holders_in(draft.moves),
    }

    state.packages.insert(id, package)
    Created(detail_of(id, package)).respond()
  })
}

// `version` is the one that was read. It's optional here so that its absence is refused in its
// turn.
data Revision is Json { version: Int?, name: Name, moves: Moves }

fn revise(caller: SignedIn<Text>, request: Request, id: Str, revision: Revision) -> Response {
  access.change(caller, request, (state, tx) => {
    package = revised(state, access.own_trial(state, tx.user_id, id), revision)
    state.packages.put(id, package)
    http.json_of(200, detail_of(id, package))
  })
}

fn revised(state: State, trial: Package, revision: Revision) -> Package {
  // Nothing is overwritten unread, and the same copy can't be revised twice.
  claim if succeeds {
    revision.version == trial.version and result.version > trial.version
  }

  refuse_if_stale(trial, error.check_field("version", revision.version, "is needed"))
  _ = books_after(state.books(), revision.moves)
  Package {
    ..trial,
    name: revision.name,
    moves: revision.moves,
    version: trial.version + 1,
    saved_for: state.holders_in(revision.moves),
  }
}

fn discard(caller: SignedIn<Text>, request: Request, id: Str) -> Response {
  access.change(caller, request, (state, tx) => {
    _ = access.own_trial(state, tx.user_id, id)
    state.packages.remove(id)
    http.empty(204)
  })
}

// The version that the director read, so that an analyst's later edit isn't committed unseen.
data Approval is Json { version: Int }

// The test and the edits are one change, so two packages can't both spend the same headroom.
fn commit(caller: SignedIn<Text>, request: Request, id: Str, approval: Approval) -> Response {
  claim before commit_trial(_, committed, version, _, _) {
    committed == id and version == approval.version
  }

  access.change(caller, request, (state, tx) => {
    access.permit(state, tx.user_id, :commit_packages)
    package = commit_trial(edit state, id, approval.version, tx.user_id, tx.now)
    http.json_of(200, detail_of(id, package))
  })
}

fn commit_trial(edit state: State, id: Str, version: Int, director: Str, at: Moment) -> Package {
  claim succeeds == can_commit(old state, id, version)
  claim if succeeds { is_fair_commit(old state, state, result.moves) }
  claim has_new_versions(old state, state)
  claim every player_id: Text { is_counted(old state, state, player_id) }
  claim if succeeds {
    result.commitment is not none and state.packages.row(id) == result
  }

  trial = state.trial(id)
  refuse_if_stale(trial, version)
  refuse_if_replaced(state, trial)
  spec was = state.ledger()
  before = state.books()
  proof if was is some(stored) {
    ledger.same_books_same_verdict(before.ledger(), stored, trial.moves)
  }

  after = books_after(before, trial.moves)
  assessed = assess(before, after, trial.moves)
  if not assessed.fits { fail refusal(assessed) }

  proof ledger.only_its_players_change(before.ledger(), trial.moves)
  save_players(edit state, after.squad, trial.moves)
  package = Package { ..trial, commitment: Commitment { director, at, assessment: assessed } }
  state.packages.put(id, package)
  proof if was is some(stored) and state.ledger() is some(now) {
    prove now.squad == after.ledger().squad
    ledger.closed_months_never_change(before.ledger(), package.moves)
    ledger.same_books_stay_within_cap(before.ledger(), after.ledger(), stored, now)
  }

  package
}

// Whether that's a trial at this version, whose players haven't been replaced, and whose moves can
// be made and keep within the cap.
spec fn can_commit(state: State, id: Str, version: Int) -> Bool {
  state.packages.row(id) is some(trial)
    and trial.commitment is none
    and trial.version == version
    and every move in trial.moves { not state.is_replaced(trial, move.player()) }
    and state.ledger() is some(was)
    and was.after(trial.moves) is some(now)
    and ledger.stays_within_cap(was, now)
}

// Saves the records of the players who are in these moves.
fn save_players(edit state: State, squad: Squad, made: [Move]) {
  claim has_new_versions(old state, state)
  claim every player_id: Text { is_counted(old state, state, player_id) }
  claim every id: Text {
    state.players.row(id)?.player
      == if made.any(move => ledger.player_of(move) == id) {
        squad.get(id)
      } else {
        (old state).players.row(id)?.player
      }
  }

  ids = Set.of(made.map(move => Text(move.player())))
  prove every id: Text {
    ids.has(id) == made.any(move => ledger.player_of(move) == id)
  }

  for id in ids {
    invariant every other: Text {
      state.players.row(other)?.player
        == if ids.has(other) and not _rest.has(other) {
          squad.get(other)
        } else {
          (old state).players.row(other)?.player
        }
    }

    version = state.next_version(id)
    state.put_player(id, PlayerRow { player: squad[id], version, is_in_a_package: true })
  }
}

// Whether no player has been deleted, and each one who has changed has a new version.
spec fn has_new_versions(before: State, after: State) -> Bool {
  after.highest_deleted_version == before.highest_deleted_version and every id: Text {
    after.players.row(id) == before.players.row(id)
      or (after.players.row(id) is some(row) and row.version >= before.next_version(id))
  }
}

fn refusal(assessed: Assessment) -> error.Error {
  if assessed.missing_forecasts.first() is some(season) {
    error.conflict("season {season} needs a forecast", code: "missing_forecast")
  } else {
    error.conflict("an affected period would be over the cap", code: "over_cap")
  }
}

fn refuse_if_stale(trial: Package, version: Int) {
  if version != trial.version {
    fail error.conflict("the package is at version {trial.version}", code: "stale_version")
  }
}

// This comes before the moves are tried, since they'd be tried on the wrong player.
fn refuse_if_replaced(state: State, trial: Package) {
  at = trial.moves.find_where(move => state.is_replaced(trial, move.player())) else return
  fail error.conflict(
    "moves[{at}] is for a deleted player, whose id has been used again",
    code: "no_such_player",
  )
}

// Fails with 409 if a move can't be made. A saved package can come to that, as when another one
// sells its player first.
fn books_after(books: Books, to_make: [Move]) -> Books {
  moves.after_moves(books, to_make) catch bad {
    fail error.conflict("moves[{bad.at}] {bad.obstacle.reason}", code: "{bad.obstacle}")
  }
}
