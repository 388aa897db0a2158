// Who may do what. Handlers reach the stored data only through this module, as package.stet says,
// so each one's caller is tested before it can look at the books. privacy.stet has the proof.
import error
import server/http { Request, Response, SignedIn, Staff }
import server/saved_state { Edit, Tx }
import server/store
import ./state { database, Package, Role, State }

pub type Action = see | keep_books | build_packages | commit_packages

table may(role: Role, action: Action) -> Bool {
  _         | :see             => true
  :finance  | :keep_books      => true
  :analyst  | :build_packages  => true
  :director | :commit_packages => true
  _         | _                => false
}

// Inside a change, pass `tx.user_id`, which is who the rules in state_rules.stet are about.
pub fn permit(state: State, user_id: Str, action: Action) {
  claim succeeds == match action {
    :see => state.staff.row(user_id) is not none
    :keep_books => state.staff.row(user_id) == :finance
    :build_packages => state.staff.row(user_id) == :analyst
    :commit_packages => state.staff.row(user_id) == :director
  }

  if not (state.staff.get(user_id) is some(role) and may(role, action)) {
    fail error.forbidden("your role doesn't allow that", code: "not_allowed")
  }
}

// Returns a package that this user may revise or discard.
pub fn own_trial(state: State, user_id: Str, id: Str) -> Package {
  permit(state, user_id, :build_packages)
  package = state.trial(id)
  if package.author != user_id {
    fail error.forbidden("that's another analyst's package", code: "not_yours")
  }

  package
}

// Reads the club's data for a member of its staff.
pub fn view<T: Copy + Owned>(
  caller: SignedIn<Text>,
  request: Request,
  look: pure fn(State) -> T fails error.Error,
) -> T {
  database.read(request, state => look_as(state, caller.id, look))
}

pub fn look_as<T: Copy + Owned>(
  state: State,
  user_id: Str,
  look: pure fn(State) -> T fails error.Error,
) -> T {
  permit(state, user_id, :see)
  look(state)
}

// Changes the club's data for a member of its staff. The change still has to `permit` its action.
pub inline fn change(
  caller: SignedIn<Text>,
  request: Request,
  make_change: Edit<State, Response>,
) -> Response {
  database.write(request, caller, (state, tx) => change_as(edit state, edit tx, make_change))
}

pub inline fn change_as(
  edit state: State,
  edit tx: Tx,
  make_change: Edit<State, Response>,
) -> Response {
  permit(state, tx.user_id, :see)
  make_change(edit state, edit tx)
}

pub type Roles = store.Table<Text, Role>

// The admin's routes are given the roles, and nothing else.
pub fn view_roles<T: Copy + Owned>(
  _: Staff<Text>,
  request: Request,
  look: pure fn(Roles) -> T,
) -> T {
  database.read(request, state => look(state.staff))
}

pub inline fn change_roles(
  admin: Staff<Text>,
  request: Request,
  make_change: Edit<Roles, Response>,
) -> Response {
  database.write(request, admin, (state, tx) => make_change(edit state.staff, edit tx))
}
