// The names of components, groups, properties and parameters.

import ./problems { Unwritable }
import ./rules/folding_rules { is_one_line }
import ./rules/name_rules { is_spelled_as_name, upper }

// The standards have no underscore, but real X- names do.
const name_chars = ascii_set_where(c => c.is_letter() or c.is_digit() or c == '-' or c == '_')

pub fn is_name(text: Str) -> Bool {
  claim result == is_spelled_as_name(text)

  not text.is_empty() and text.bytes.all(c => name_chars.has(c))
}

// Names keep their spelling, but are compared without regard to case.
pub fn same(a: Str, b: Str) -> Bool {
  claim result == (upper(a) == upper(b))

  a.bytes.equals_no_case_ascii(b)
}

// The spelling under which a Map holds a name.
pub fn key(name: Str) -> Text {
  claim result.bytes == upper(name)

  name.upper_ascii()
}

// BEGIN and END lines delimit components, so no property has either name.
pub fn is_reserved(name: Str) -> Bool { same(name, "BEGIN") or same(name, "END") }

pub fn add_name(edit out: Text, name: Str) fails Unwritable {
  claim if is_one_line(old out) { is_one_line(out) }
  claim succeeds == is_spelled_as_name(name)
  claim if succeeds { out.bytes == old out.bytes + name.bytes }

  if not is_name(name) { fail :bad_name(name) }
  out.add(name)
}
