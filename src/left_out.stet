// Rule 14: a request that replaces a stored value can't erase a field just by leaving it out.
import error
import json { Json }

// `now` was read from `body`, so it has the default for each field that `body` leaves out. Fails
// with 409 if that would change one of the top-level fields that `was` has.
pub fn refuse_erasure<T: Json>(was: T, now: T, body: json.Doc) {
  erased = erased_field(was, now, body) catch _ { panic("a record is written as a JSON object") }
  if erased is some(name) {
    refusal = error.conflict("is left out, which would erase it", code: "field_left_out")
    fail error.with_field(refusal, name)
  }
}

// This goes by the JSON, so that it also covers a field that's added later.
fn erased_field<T: Json>(was: T, now: T, body: json.Doc) -> Text? {
  (stored, replacement) = (json.parse(json.encode(was)), json.parse(json.encode(now)))
  for field in stored.root().entries() {
    is_sent = body.root().get(field.name) is not none
    if not is_sent and not field.value.equals(replacement.at(field.name)) { return field.name }
  }

  none
}
