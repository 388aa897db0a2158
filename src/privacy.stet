// Proves the first part of rule 4: whoever has no role gets the same refusal, whatever is in the
// books and whatever the handler would have done. Nothing calls this code.
import error
import server/http { Response }
import server/saved_state { Tx }
import ./access
import ./state { State }

pub fn no_read_tells_an_outsider<T: Copy + Owned>(
  one: State,
  other: State,
  user_id: Str,
  look: pure fn(State) -> T fails error.Error,
) -> ProofOnly<Bool> fails nothing {
  claim result

  if one.staff.has(user_id) or other.staff.has(user_id) { return proof_only(true) }
  first = refusal_of(() => access.look_as(one, user_id, look))
  second = refusal_of(() => access.look_as(other, user_id, look))
  proof_only(first is not none and identical(first, second))
}

pub fn no_write_tells_an_outsider(
  edit one: State,
  edit other: State,
  edit tx: Tx,
  make_change: saved_state.Edit<State, Response>,
) -> ProofOnly<Bool> fails nothing {
  claim result

  if one.staff.has(tx.user_id) or other.staff.has(tx.user_id) { return proof_only(true) }
  first = refusal_of(() => access.change_as(edit one, edit tx, make_change))
  second = refusal_of(() => access.change_as(edit other, edit tx, make_change))
  proof_only(first is not none and identical(first, second))
}

inline fn refusal_of<T>(attempt: fn() -> T fails error.Error) -> error.Error? {
  _ = attempt() catch refusal { return refusal }
  none
}
