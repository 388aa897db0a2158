// Edits JSON by naming the field that's meant. A path is written as a reply's is, such as
// "loans_out.0.ended".
import json { Json }

// A value that's written out as JSON, such as one that no type of ours would allow.
pub fn raw(text: Str) -> json.Tree { json.parse(text).tree() }

pub fn null() -> json.Tree { :null }

// The field has to be there already, so that a misspelt path can't be what earns a 400.
pub fn changed<T: Json>(body: Str, path: Str, value: T) -> Text {
  expect has_field(body, path)
  with_field(body, path, value)
}

// The field goes last in its object.
pub fn added<T: Json>(body: Str, path: Str, value: T) -> Text {
  expect not has_field(body, path)
  with_field(body, path, value)
}

// Leaves out whichever of these fields it has.
pub fn without(body: Str, paths: [Str]) -> Text {
  var tree = raw(body)
  for path in paths { _ = tree.remove_at(path.split('.').list()) }

  tree.json()
}

// The names of its top-level fields.
pub fn field_names(body: Str) -> List<Text> {
  json.parse(body).root().entries().map(member => Text(member.name))
}

// The names whose bits are set in `mask`.
pub fn subset(names: [Text], mask: Int) -> List<Str> {
  var chosen = List<Str>()
  for i, name in names {
    if ((mask >> i) & 1) == 1 { chosen.push(name) }
  }

  chosen
}

fn has_field(body: Str, path: Str) -> Bool { without(body, [path]) != without(body, []) }

fn with_field<T: Json>(body: Str, path: Str, value: T) -> Text {
  var tree = raw(body)
  is_put = tree.put_at(path.split('.').list(), raw(json.encode(value)))
  expect is_put
  tree.json()
}

test "an edit touches only the field that it names" {
  body = `{"fee":2,"loans_out":[{"fee":2}]}`
  expect changed(body, "fee", null()) == `{"fee":null,"loans_out":[{"fee":2}]}`
  expect changed(body, "loans_out.0.fee", 3) == `{"fee":2,"loans_out":[{"fee":3}]}`
  expect added(body, "name", "Bo") == `{"fee":2,"loans_out":[{"fee":2}],"name":"Bo"}`
  expect without(body, ["loans_out.0.fee"]) == `{"fee":2,"loans_out":[{}]}`
}
