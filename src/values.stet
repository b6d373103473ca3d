// The value of a property, which is what follows the colon.

import ./escaping
import ./proofs/escaping_proofs { one_more_part }
import ./rules/escaping_rules {
  bytes_of, escaped_items, fields_in, items_in, written_fields, written_list, written_lists,
}
import ./rules/folding_rules { is_one_line }

// How a value is read.
pub type Kind = text | list | fields | raw

// An empty list or field has no items. One whose only item is "" is written the same way.
pub type Value =
  // One text, with its escapes decoded.
  | text(Text)
  // Texts that commas separate.
  | list(List<Text>)
  // Fields that semicolons separate. Each is a list, as in `N:Doe;John;Philip,Paul;;`.
  | fields(List<List<Text>>)
  // Exactly what the file has, escapes and all.
  | raw(Text)

pub fn decode(written: Str, kind: Kind) -> Value {
  match kind {
    :text => :text(escaping.unescape(written))
    :list => :list(decode_list(written))
    :fields => :fields(decode_fields(written))
    :raw => :raw(written)
  }
}

fn decode_list(written: Str) -> List<Text> {
  claim bytes_of(result) == items_in(written)

  if written.is_empty() { return [] }
  escaping.split(written, ',').map(item => escaping.unescape(item))
}

fn decode_fields(written: Str) -> List<List<Text>> {
  claim result.map(field => bytes_of(field)) == fields_in(written)

  escaping.split(written, ';').map(field => decode_list(field))
}

// Appends a value as it's written.
pub fn add_value(edit out: Text, value: Value) {
  match value {
    :text(text) => escaping.add_escaped(edit out, text)
    :list(items) => add_list(edit out, items)
    :fields(fields) => add_fields(edit out, fields)
    :raw(written) => out.add(written)
  }
}

fn add_list(edit out: Text, items: [Text]) {
  claim if is_one_line(old out) { is_one_line(out) }
  claim out.bytes == old out.bytes + written_list(items)

  spec parts = escaped_items(items)
  for index, item in items {
    proof one_more_part(parts, index, ',')
    if index > 0 { out.push(',') }
    escaping.add_escaped(edit out, item)
  }
}

fn add_fields(edit out: Text, fields: [List<Text>]) {
  claim if is_one_line(old out) { is_one_line(out) }
  claim out.bytes == old out.bytes + written_fields(fields)

  spec parts = written_lists(fields)
  for index, field in fields {
    proof one_more_part(parts, index, ';')
    if index > 0 { out.push(';') }
    add_list(edit out, field)
  }
}
