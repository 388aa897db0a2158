// Who may do what. Handlers ask here, and don't test a role themselves.
import error
import server/http { Request, SignedIn }
import ./state { database, Role, State }

pub type Action = see | keep_books

table may(role: Role, action: Action) -> Bool {
  _        | :see        => true
  :finance | :keep_books => true
  _        | _           => false
}

// Inside a change, pass `tx.user_id`, which is who the rules in state.stet are about.
pub fn permit(state: State, user_id: Str, action: Action) {
  if not (state.staff.get(user_id) is some(role) and may(role, action)) {
    fail error.forbidden("your role doesn't allow that", code: "not_allowed")
  }
}

// Reads the club's data for a member of its staff.
pub fn view<T: Copy + Owned>(
  caller: SignedIn<Text>,
  request: Request,
  look: pure fn(State) -> T fails error.Error,
) -> T {
  database.read(request, state => {
    permit(state, caller.id, :see)
    look(state)
  })
}
