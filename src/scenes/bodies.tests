// Edits the JSON that a test is about to send.
import json

// A JSON object, less these top-level fields.
pub fn without(body: Str, names: [Str]) -> Text {
  var object = json.parse(body).tree()
  for name in names { _ = object.remove(name) }

  object.json()
}

pub fn field_names(body: Str) -> List<Text> {
  json.parse(body).root().entries().map(member => Text(member.name))
}
