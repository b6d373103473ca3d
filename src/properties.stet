// A property, which is one unfolded line.

import ./names
import ./parameters { Parameter }
import ./problems { Reason }
import ./values { Kind, Value }

// `item1.TEL;TYPE=work:555-0100` has a group, a name, one parameter and a value.
pub data Property {
  group: Text? = none,
  name: Text,
  parameters: List<Parameter> = [],
  value: Value,
}

// Says how the value of each property is read. Any property that it doesn't name is kept raw.
pub type Table { kinds: Map<Text, Kind> }

// Case doesn't matter in a name. If one is given twice, the later kind is used.
pub fn Table.new(kinds: [(Str, Kind)] = []) -> Table {
  Table { kinds: Map.of(kinds, ((name, kind)) => (names.key(name), kind)) }
}

pub fn Table.kind_of(self, name: Str) -> Kind { @kinds.get(names.key(name)) else :raw }

// A line in its parts, with its value as it was written.
pub data Parts { group: Str?, name: Str, parameters: List<Parameter>, value: Str }

const ends_name = ascii_set(";:")

pub fn split_line(bytes: [u8]) -> Parts fails Reason {
  line = bytes.utf8() else fail :not_utf8

  // Some readers end a line at a CR, and would find another property after it.
  if line.has('\r') { fail :stray_cr }
  if not line.has(':') { fail :no_colon }

  full_name = line[..line.bytes.find_in_or_end(ends_name)]
  (group, name) = split_name(full_name)
  var rest = line[full_name.size..]
  found = parameters.read_all(edit rest)
  value = rest.strip_prefix(":") else fail :no_colon
  Parts { group, name, parameters: found, value }
}

fn split_name(full_name: Str) -> (Str?, Str) fails Reason {
  (before, after) = full_name.cut('.')
  if not names.is_name(before) { fail :bad_name }
  name = after else return (none, before)
  if not names.is_name(name) { fail :bad_name }
  (before, name)
}

pub fn decode(take parts: Parts, kinds: Table) -> Property {
  value = values.decode(parts.value, kinds.kind_of(parts.name))
  Property { group: parts.group, name: parts.name, parameters: take parts.parameters, value }
}
