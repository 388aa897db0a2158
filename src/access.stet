// Who may do what. Handlers ask here, and don't test a role themselves.
import error
import server/http { Request, SignedIn }
import ./state { database, Package, Role, State }

pub type Action = see | keep_books | build_packages | commit_packages

table may(role: Role, action: Action) -> Bool {
  _         | :see             => true
  :finance  | :keep_books      => true
  :analyst  | :build_packages  => true
  :director | :commit_packages => true
  _         | _                => false
}

// Inside a change, pass `tx.user_id`, which is who the rules in state.stet are about.
pub fn permit(state: State, user_id: Str, action: Action) {
  if not (state.staff.get(user_id) is some(role) and may(role, action)) {
    fail error.forbidden("your role doesn't allow that", code: "not_allowed")
  }
}

// Returns a package that this user may revise or discard.
pub fn own_trial(state: State, user_id: Str, id: Str) -> Package {
  permit(state, user_id, :build_packages)
  package = state.trial(id)
  if package.author != user_id {
    fail error.forbidden("that's another analyst's package", code: "not_yours")
  }

  package
}

// Reads the club's data for a member of its staff.
pub fn view<T: Copy + Owned>(
  caller: SignedIn<Text>,
  request: Request,
  look: pure fn(State) -> T fails error.Error,
) -> T {
  database.read(request, state => {
    permit(state, caller.id, :see)
    look(state)
  })
}
