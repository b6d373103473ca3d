// A property, which is one unfolded line.

import ./names
import ./padding { ends_with_equals }
import ./parameters { Parameter }
import ./problems { Reason, Unwritable }
import ./proofs/property_proofs
import ./rules/folding_rules { stands_alone }
import ./rules/name_rules { upper }
import ./rules/padding_rules { has_final_equals }
import ./rules/parameter_rules { parameters_bytes, written_parameters }
import ./rules/property_rules {
  decoded, head_bytes, head_in, head_in_text, is_quoted_printable, is_writable, name_part,
  parts_bytes, parts_in, property_bytes, written_property,
}
import ./values { Kind, Value }

// `item1.TEL;TYPE=work:555-0100` has a group, a name, one parameter and a value.
pub data Property {
  group: Text? = none,
  name: Text,
  parameters: List<Parameter> = [],
  value: Value,
}

// The values of every parameter with this name. `TYPE=work,voice` and `TYPE=work;TYPE=voice` give
// the same list.
pub fn Property.parameter_values(self, name: Str) -> List<Text> {
  @parameters.filter(each => names.same(each.name, name)).flat_map(each => each.values)
}

// Says how the value of each property is read. Any property that it doesn't name is kept raw.
pub type Table { kinds: Map<Text, Kind> }

// Case doesn't matter in a name. If one is given twice, the later kind is used.
pub fn Table.new(kinds: [(Str, Kind)] = []) -> Table {
  Table { kinds: Map.of(kinds, ((name, kind)) => (names.key(name), kind)) }
}

pub spec fn Table.kind_for(self, name: [u8]) -> Kind {
  @kinds.entry_list().first_where(entry => entry.key.bytes == upper(name))?.value else :raw
}

pub fn Table.kind_of(self, name: Str) -> Kind {
  claim result == @kind_for(name)

  @kinds.get(names.key(name)) else :raw
}

// A line in its parts.
pub data Parts { group: Str?, name: Str, parameters: List<Parameter>, value: EscapedValue }

// A value that still has its backslash escapes. It's borrowed from its line, unless it was
// converted from quoted-printable or a character set.
pub type EscapedValue = borrowed(Str) | converted(Text)

pub fn EscapedValue.text(self) -> Str {
  match self {
    :borrowed(text) => text
    :converted(text) => text
  }
}

const ends_name = ascii_set(";:")

// This runs for every line, and `simd` lets its searches use wider vectors. That saves about 1% of
// the work of reading.
pub simd fn split_line(bytes: [u8]) -> Parts fails Reason {
  claim if succeeds { parts_in(bytes) == parts_bytes(result) }
  claim if succeeds { result.value is :borrowed(_) }
  claim if fails reason { parts_in(bytes) fails reason }

  line = bytes.utf8() else fail :not_utf8

  // Some readers end a line at a CR, and would find another property after it.
  if line.has('\r') { fail :stray_cr }
  if not line.has(':') { fail :no_colon }

  full_name = line[..line.bytes.find_in_or_end(ends_name)]
  (group, name) = split_name(full_name)
  var rest = line[full_name.size..]
  found = parameters.read_all(edit rest)
  value = rest.strip_prefix(":") else fail :no_colon
  if ends_with_soft_break(line, found) { fail :soft_break }
  Parts { group, name, parameters: found, value: :borrowed(value) }
}

// In vCard 2.1, a quoted-printable value that ends with = goes on in the next line, which has no
// space before it. That line could pass for a property.
fn ends_with_soft_break(line: Str, found: [Parameter]) -> Bool {
  claim result == (has_final_equals(line) and is_quoted_printable(parameters_bytes(found)))

  ends_with_equals(line) and found.any(parameters.is_quoted_printable_parameter)
}

fn split_name(full_name: Str) -> (Str?, Str) fails Reason {
  (before, after) = full_name.cut('.')
  if not names.is_name(before) { fail :bad_name }
  name = after else return (none, before)
  if not names.is_name(name) { fail :bad_name }
  (before, name)
}

// A line's parameters, and how many of its bytes come before its value.
pub data Head { parameters: List<Parameter>, size: Size }

// Finds the head of a line that `split_line` may refuse, for its name or for its bytes. If it isn't
// UTF-8, the parameters have ? for each byte that isn't ASCII.
pub fn head_of(bytes: [u8]) -> Head? {
  claim head_bytes(result) == head_in(bytes)

  if bytes.utf8() is some(line) { return head_of_text(line) }
  masked: List<Ascii> = bytes.map(byte => Ascii.of(byte) else '?')
  head_of_text(masked.as_str())
}

fn head_of_text(line: Str) -> Head? {
  claim head_bytes(result) == head_in_text(line)

  var rest = line[line.bytes.find_in_or_end(ends_name)..]
  found = parameters.read_all(edit rest) catch _ { return none }
  value = try rest.strip_prefix(":")
  Head { parameters: found, size: line.size - value.size }
}

pub fn decode(take parts: Parts, kinds: Table) -> Property {
  claim property_bytes(result) == decoded(parts_bytes(old parts), kinds)

  value = values.decode(parts.value.text(), kinds.kind_of(parts.name))
  Property { group: parts.group, name: parts.name, parameters: take parts.parameters, value }
}

const line_breaks = ascii_set("\r\n")
const not_in_uri = ascii_set("\\\r\n")

// The property's line, before it's folded.
pub fn encode(property: Property) -> Text fails Unwritable {
  // No name or value can start a line of its own.
  claim if succeeds { stands_alone(result) }
  claim succeeds == is_writable(property)
  claim if succeeds { result.bytes == written_property(property) }

  if names.is_reserved(property.name) { fail :reserved_name(property.name) }

  var line = ""
  if property.group is some(group) {
    names.add_name(edit line, group)
    line.push('.')
  }

  names.add_name(edit line, property.name)
  for index, parameter in property.parameters {
    invariant line.bytes + written_parameters(property.parameters[index..])
      == name_part(property) + written_parameters(property.parameters)

    parameters.add_parameter(edit line, parameter)
  }

  line.push(':')
  match property.value {
    :raw(written) if written.bytes.find_in(line_breaks) is not none => {
      fail :line_break_in_raw(property.name)
    }

    // A table may call TEL text, and a card still have `TEL;VALUE=uri:tel:555;ext=2`. Other readers
    // don't unescape a URI, so an escape would spoil it.
    :text(uri)
        if parameters.has(property.parameters, "VALUE", "uri")
          and uri.bytes.find_in(not_in_uri) is none => {
      line.add(uri)
    }

    else => values.add_value(edit line, property.value)
  }

  proof property_proofs.written_value_ends_line(property)
  if ends_with_soft_break(line, property.parameters) { fail :soft_break(property.name) }
  line
}
