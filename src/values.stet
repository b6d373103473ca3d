// The value of a property, which is what follows the colon.

import ./escaping
import ./folding { is_one_line }

// How a value is read.
pub type Kind = text | list | fields | raw

// An empty list or field has no items. One whose only item is "" is written the same way.
pub type Value =
  // One text, with its escapes decoded.
  | text(Text)
  // Texts that commas separate.
  | list(List<Text>)
  // Fields that semicolons separate. Each is a list, as in `N:Doe;John;Philip,Paul;;`.
  | fields(List<List<Text>>)
  // Exactly what the file has, escapes and all.
  | raw(Text)

pub fn decode(written: Str, kind: Kind) -> Value {
  match kind {
    :text => :text(escaping.unescape(written))
    :list => :list(decode_list(written))
    :fields => :fields(escaping.split(written, ';').map(field => decode_list(field)))
    :raw => :raw(written)
  }
}

fn decode_list(written: Str) -> List<Text> {
  if written.is_empty() { return [] }
  escaping.split(written, ',').map(item => escaping.unescape(item))
}

// Appends a value as it's written.
pub fn add_value(edit out: Text, value: Value) {
  match value {
    :text(text) => escaping.add_escaped(edit out, text)
    :list(items) => add_list(edit out, items)
    :fields(fields) => add_fields(edit out, fields)
    :raw(written) => out.add(written)
  }
}

fn add_list(edit out: Text, items: [Text]) {
  claim if is_one_line(old out) { is_one_line(out) }

  for index, item in items {
    if index > 0 { out.push(',') }
    escaping.add_escaped(edit out, item)
  }
}

fn add_fields(edit out: Text, fields: [List<Text>]) {
  claim if is_one_line(old out) { is_one_line(out) }

  for index, field in fields {
    if index > 0 { out.push(';') }
    add_list(edit out, field)
  }
}
