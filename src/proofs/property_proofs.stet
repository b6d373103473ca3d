// Why a property's written line reads back.

import ../properties { Property, Table }
import ../rules/escaping_rules { escaped, unescaped }
import ../rules/folding_rules { is_one_line }
import ../rules/padding_rules { has_final_equals }
import ../rules/parameter_rules { parameters_bytes, written_parameters }
import ../rules/property_rules {
  PartsBytes, decoded, group_and_name, is_exact, is_quoted_printable, is_writable, name_part,
  parts_in, property_bytes, value_part, written_property,
}
import ./escaping_proofs
import ./padding_proofs { ending_of_both }
import ./parameter_proofs { reread, with_lf }

// The parts that a property's line is read as.
pub spec fn reread_parts(property: Property) -> PartsBytes {
  PartsBytes {
    group: if property.group is some(group) { group.bytes } else { none },
    name: property.name.bytes,
    parameters: property.parameters.map(parameter => reread(parameter)),
    value: value_part(property),
  }
}

proof fn escaped_is_one_line(text: [u8]) {
  decreases text.size
  claim is_one_line(escaped(text))

  if text.size > 0 { escaped_is_one_line(text[1..]) }
}

proof fn joined_is_one_line(parts: [List<u8>], separator: u8) {
  require separator is ',' | ';', every part in parts { is_one_line(part) }
  decreases parts.size
  claim is_one_line(escaping_rules.joined(parts, separator))

  if parts.size > 1 { joined_is_one_line(parts[1..], separator) }
}

proof fn value_is_one_line(property: Property) {
  require is_writable(property)
  claim is_one_line(value_part(property))

  if property.value is :text(text) { escaped_is_one_line(text) }
  if property.value is :fields(fields) {
    joined_is_one_line(escaping_rules.written_lists(fields), ';')
  }
}

proof fn rereading_adds_no_encoding(property: Property) {
  require is_quoted_printable(reread_parts(property).parameters)
  claim is_quoted_printable(parameters_bytes(property.parameters))

  prove every parameter in property.parameters {
    every value in parameter.values {
      if parameter_rules.is_quoted_printable_word(with_lf(value)) { with_lf(value) == value.bytes }
    }
  }
}

pub proof fn value_ends_line(line: [u8]) {
  claim if parts_in(line) returns parts { has_final_equals(parts.value) == has_final_equals(line) }
}

pub proof fn written_value_ends_line(property: Property) {
  claim has_final_equals(written_property(property)) == has_final_equals(value_part(property))

  ending_of_both(
    name_part(property) + written_parameters(property.parameters) + [':'],
    value_part(property),
  )
}

proof fn name_reads_back(property: Property) {
  require is_writable(property)
  claim group_and_name(name_part(property)) == (reread_parts(property).group, property.name.bytes)
  claim every byte in name_part(property) { byte is not ';' | ':' | '\r' }
}

// Whatever its values hold, a written line is read with the property's group, name and parameters.
pub proof fn line_reads_back(property: Property) {
  require is_writable(property), is_utf8(written_property(property))
  claim parts_in(written_property(property)) == reread_parts(property)

  line = written_property(property)
  size = name_part(property).size
  rest = [':'] + value_part(property)
  value_is_one_line(property)
  written_value_ends_line(property)
  name_reads_back(property)
  parameter_proofs.parameters_read_back(property.parameters, rest)
  if is_quoted_printable(reread_parts(property).parameters) { rereading_adds_no_encoding(property) }
  prove line.find_where(byte => byte is ';' | ':') == size
}

proof fn plain_text_is_not_unescaped(text: [u8]) {
  require not text.has('\\')
  decreases text.size
  claim unescaped(text) == text

  if text.size > 0 { plain_text_is_not_unescaped(text[1..]) }
}

pub proof fn exact_property_reads_back(property: Property, kinds: Table) {
  require is_exact(property, kinds)
  claim decoded(reread_parts(property), kinds) == property_bytes(property)

  if property.value is :text(text) {
    escaping_proofs.unescaping_undoes_escaping(text)
    if not text.bytes.has('\\') { plain_text_is_not_unescaped(text) }
  }

  if property.value is :list(items) { escaping_proofs.list_reads_back(items) }
  if property.value is :fields(fields) { escaping_proofs.fields_read_back(fields) }
}

pub proof fn bytes_tell_properties_apart(a: Property, b: Property) {
  require property_bytes(a) == property_bytes(b)
  claim a == b
}
