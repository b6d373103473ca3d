// Why whatever was read can be written, and has nothing that would read back differently.

import ../components { Component }
import ../properties { Property, Table }
import ../rules/component_rules { can_write, is_all_exact }
import ../rules/damage_rules { is_from, placed, says }
import ../rules/encoding_rules { parts_read }
import ../rules/escaping_rules {
  bytes_of, escaped, escaped_items, fields_in, is_exact_list, items_in, joined, parts_of, unescaped,
  written_fields, written_list, written_lists,
}
import ../rules/folding_rules { is_one_line }
import ../rules/name_rules { is_spelled_as_name }
import ../rules/nesting_rules { Token, token_of }
import ../rules/padding_rules { has_final_equals, is_padding }
import ../rules/parameter_rules {
  ParameterBytes, decoded_value_at, is_named_encoding, parameter_at, parameters_at, value_at,
  values_at, without_carets,
}
import ../rules/property_rules {
  PartsBytes, decoded, is_exact, is_writable, parts_in, property_bytes,
}
import ../rules/soft_break_rules
import ../rules/unfolding_rules
import ./padding_proofs { ending_of_both }
import ./property_proofs
import ./soft_break_proofs
import ./unfolding_proofs

// `write` refuses some values that end with =, so rewriting mustn't make one.
proof fn unescaping_adds_nothing(written: [u8]) {
  require is_one_line(written)
  decreases written.size
  claim not unescaped(written).has('\r'), (unescaped(written).size == 0) == (written.size == 0)
  claim if has_final_equals(unescaped(written)) { has_final_equals(written) }
  claim if is_padding(unescaped(written)) { is_padding(written) }

  if written.size > 0 {
    unescaping_adds_nothing(written[1..])
    ending_of_both(written[..1], written[1..])
    ending_of_both(unescaped(written)[..1], unescaped(written)[1..])
  }

  if written.size > 1 {
    unescaping_adds_nothing(written[2..])
    ending_of_both(written[..2], written[2..])
  }
}

proof fn escaping_adds_no_equals(text: [u8]) {
  decreases text.size
  claim if has_final_equals(escaped(text)) { has_final_equals(text) }
  claim if is_padding(escaped(text)) { is_padding(text) }

  if text.size > 0 {
    rest = escaped(text[1..])
    escaping_adds_no_equals(text[1..])
    ending_of_both(text[..1], text[1..])
    ending_of_both(escaped(text)[..escaped(text).size - rest.size], rest)
  }
}

proof fn splitting_adds_nothing(written: [u8], separator: u8) {
  spec parts = parts_of(written, separator)

  require is_one_line(written)
  decreases written.size

  claim parts.size > 0, every part in parts { is_one_line(part) }
  claim if parts.size == 1 { parts[0] == written }
  claim if has_final_equals(parts[parts.size - 1]) { has_final_equals(written) }

  end = escaping_rules.part_size(written, separator)
  if end < written.size {
    splitting_adds_nothing(written[end + 1..], separator)
    ending_of_both(written[..end + 1], written[end + 1..])
  }
}

proof fn joining_adds_no_equals(parts: [List<u8>], separator: u8) {
  require separator is ',' | ';'
  decreases parts.size
  claim if has_final_equals(joined(parts, separator)) {
    parts.last() is some(last) and has_final_equals(last)
  }

  if parts.size > 1 {
    joining_adds_no_equals(parts[1..], separator)
    ending_of_both(parts[0] + [separator], joined(parts[1..], separator))
  }
}

proof fn read_list_is_exact(written: [u8], items: [Text]) {
  require is_one_line(written), bytes_of(items) == items_in(written)
  claim is_exact_list(items)
  claim if has_final_equals(written_list(items)) { has_final_equals(written) }

  if written.size > 0 {
    parts = parts_of(written, ',')
    splitting_adds_nothing(written, ',')
    prove every i in 0..items.size { not items[i].bytes.has('\r') } by {
      unescaping_adds_nothing(parts[i])
    }

    unescaping_adds_nothing(parts[parts.size - 1])
    escaping_adds_no_equals(items[items.size - 1])
    joining_adds_no_equals(escaped_items(items), ',')
  }
}

proof fn read_fields_are_exact(written: [u8], fields: [List<Text>]) {
  require is_one_line(written), fields.map(field => bytes_of(field)) == fields_in(written)
  claim fields.size > 0, every field in fields { is_exact_list(field) }
  claim if has_final_equals(written_fields(fields)) { has_final_equals(written) }

  parts = parts_of(written, ';')
  splitting_adds_nothing(written, ';')
  prove every i in 0..fields.size { is_exact_list(fields[i]) } by {
    read_list_is_exact(parts[i], fields[i])
  }

  read_list_is_exact(parts[parts.size - 1], fields[fields.size - 1])
  joining_adds_no_equals(written_lists(fields), ';')
}

spec fn have_no_cr(values: [List<u8>]) -> Bool {
  every value in values { not value.has('\r') }
}

proof fn carets_add_no_cr(written: [u8]) {
  require is_one_line(written)
  decreases written.size
  claim not without_carets(written).has('\r')

  if written.size > 0 { carets_add_no_cr(written[1..]) }
  if written.size > 1 { carets_add_no_cr(written[2..]) }
}

proof fn read_values_are_exact(text: [u8], mark: u8, is_encoding: Bool) {
  require is_one_line(text)
  decreases text.size
  claim if values_at(text, mark, is_encoding) returns found { have_no_cr(found.0) }

  if text.first() == mark and decoded_value_at(text[1..], is_encoding) returns first {
    if value_at(text[1..]) returns written { carets_add_no_cr(written.0) }
    read_values_are_exact(first.1, ',', is_encoding)
  }
}

spec fn are_exact(parameters: [ParameterBytes]) -> Bool {
  every parameter in parameters {
    is_spelled_as_name(parameter.name) and have_no_cr(parameter.values)
  }
}

proof fn read_parameter_is_exact(text: [u8]) {
  require is_one_line(text)
  claim if parameter_at(text) returns found { are_exact([found.0]) }

  size = text.find_where(byte => byte is '=' | ';' | ':') else text.size
  read_values_are_exact(text[size..], '=', is_named_encoding(text[..size]))
}

proof fn read_parameters_are_exact(text: [u8]) {
  require is_one_line(text)
  decreases text.size
  claim if parameters_at(text) returns found { are_exact(found.0) }

  if text.size > 0 {
    read_parameters_are_exact(text[1..])
    read_parameter_is_exact(text[1..])
    if parameter_at(text[1..]) returns first { read_parameters_are_exact(first.1) }
  }
}

spec fn are_exact_parts(parts: PartsBytes) -> Bool {
  is_spelled_as_name(parts.name)
    and (if parts.group is some(group) { is_spelled_as_name(group) })
    and are_exact(parts.parameters)
    and is_one_line(parts.value)
    and not (has_final_equals(parts.value) and property_rules.is_quoted_printable(parts.parameters))
}

proof fn split_parts_are_exact(line: [u8]) {
  require not line.has('\n')
  claim if parts_in(line) returns parts { are_exact_parts(parts) }

  size = line.find_where(byte => byte is ';' | ':') else line.size
  property_proofs.value_ends_line(line)
  if not line.has('\r') { read_parameters_are_exact(line[size..]) }
}

proof fn backslash_form_adds_no_lf(written: [u8]) {
  require not written.has('\n')
  decreases written.size
  claim not encoding_rules.backslash_form(written).has('\n')

  if written.size > 0 {
    backslash_form_adds_no_lf(written[encoding_rules.unit_size(written)..])
  }
}

proof fn windows_1252_adds_no_lf(bytes: [u8]) {
  require not bytes.has('\n')
  claim not encoding_rules.windows_1252_text(bytes).has('\n')
}

proof fn converted_parts_are_exact(parts: PartsBytes, value: [u8]) {
  require are_exact_parts(parts), not value.has('\n')
  claim if encoding_rules.converted(parts, value) returns found { are_exact_parts(found) }

  backslash_form_adds_no_lf(value)
  windows_1252_adds_no_lf(value)
  windows_1252_adds_no_lf(encoding_rules.backslash_form(value))
}

proof fn read_parts_are_exact(line: [u8], kinds: Table, vcard21: Bool) {
  require not line.has('\n')
  claim if parts_read(line, kinds, vcard21) returns parts { are_exact_parts(parts) }

  split_parts_are_exact(line)
  if parts_in(line) returns parts { converted_parts_are_exact(parts, parts.value) }
  if property_rules.head_in(line) is some(head) and parts_in(line[..head.size]) returns parts {
    converted_parts_are_exact(parts, line[head.size..])
  }
}

proof fn read_property_is_exact(line: [u8], kinds: Table, vcard21: Bool, property: Property) {
  require not line.has('\n'),
    token_of(line, kinds, vcard21) == Token.property(property_bytes(property))
  claim is_writable(property), is_exact(property, kinds)

  bytes = line.strip_prefix("\u{feff}") else line
  parts = parts_read(bytes, kinds, vcard21)
  read_parts_are_exact(bytes, kinds, vcard21)
  prove property_bytes(property) == decoded(parts, kinds)
  prove every at, parameter in property.parameters {
    parameter_rules.parameter_bytes(parameter) == parts.parameters[at]
  }

  if property.value is :list(items) { read_list_is_exact(parts.value, items) }
  if property.value is :fields(fields) { read_fields_are_exact(parts.value, fields) }
  if property.value is :text(text) {
    unescaping_adds_nothing(parts.value)
    escaping_adds_no_equals(text)
  }
}

proof fn unfolded_lines_have_no_lf(input: [u8]) {
  decreases input.size
  claim every line in unfolding_rules.unfolded(input) { not line.has('\n') }

  next = unfolding_rules.next_start(input)
  if next < input.size {
    unfolded_lines_have_no_lf(input[next..])
    unfolded_lines_have_no_lf(input[next + 1..])
  }
}

proof fn read_lines_have_no_lf(input: [u8], vcard21: Bool) {
  claim every line in soft_break_rules.numbered_lines(input, vcard21) { not line.bytes.has('\n') }

  unfolded_lines_have_no_lf(input[unfolding_rules.gap(input)..])
  unfolding_proofs.numbering_keeps_lines(input, 0)
  soft_break_proofs.joining_adds_no_lf(unfolding_rules.numbered(input, 0))
}

pub proof fn said_property_is_exact(property: Property, input: [u8], kinds: Table, vcard21: Bool) {
  spec lines = soft_break_rules.numbered_lines(input, vcard21)
  spec token = Token.property(property_bytes(property))

  require says(placed(lines, kinds, vcard21), token)

  claim is_writable(property), is_exact(property, kinds)

  read_lines_have_no_lf(input, vcard21)
  line = lines.first_where(line => token_of(line.bytes, kinds, vcard21) == token) else never
  read_property_is_exact(line.bytes, kinds, vcard21, property)
}

pub proof fn read_component_is_exact(
  component: Component,
  input: [u8],
  kinds: Table,
  vcard21: Bool,
) {
  spec lines = soft_break_rules.numbered_lines(input, vcard21)

  require is_from(component, placed(lines, kinds, vcard21))

  claim can_write(component), is_all_exact(component, kinds)

  prove every entry in component.entries {
    match entry {
      :property(property) => is_writable(property) and is_exact(property, kinds)
      :component(child) => can_write(child) and is_all_exact(child, kinds)
    }
  } by {
    if entry is :component(child) { read_component_is_exact(child, input, kinds, vcard21) }
    if entry is :property(property) { said_property_is_exact(property, input, kinds, vcard21) }
  }
}
