// How a property is written as a line, and how a line is read.

import ../problems { Reason }
import ../properties { Head, Parts, Property, Table }
import ../values { Kind, Value }
import ./escaping_rules {
  bytes_of, escaped, fields_in, is_exact_list, items_in, unescaped, written_fields, written_list,
}
import ./folding_rules { is_one_line }
import ./name_rules { is_spelled_as_name, upper }
import ./padding_rules { has_final_equals }
import ./parameter_rules {
  ParameterBytes, has_value, is_quoted_printable_parameter, parameters_at, parameters_bytes,
  written_parameters,
}

pub spec fn escaped_value(value: Value) -> [u8] {
  match value {
    :text(text) => escaped(text)
    :list(items) => written_list(items)
    :fields(fields) => written_fields(fields)
    :raw(written) => written.bytes
  }
}

// What comes after the colon.
pub spec fn value_part(property: Property) -> [u8] {
  if property.value is :text(uri)
      and has_value(parameters_bytes(property.parameters), "VALUE", "uri")
      and every byte in uri.bytes { byte is not '\\' | '\r' | '\n' } {
    return uri.bytes
  }

  escaped_value(property.value)
}

pub spec fn name_part(property: Property) -> [u8] {
  (if property.group is some(group) { group.bytes + ['.'] } else { [] }) + property.name.bytes
}

pub spec fn written_property(property: Property) -> [u8] {
  name_part(property) + written_parameters(property.parameters) + [':'] + value_part(property)
}

pub spec fn is_quoted_printable(parameters: [ParameterBytes]) -> Bool {
  any parameter in parameters { is_quoted_printable_parameter(parameter) }
}

pub spec fn is_writable(property: Property) -> Bool {
  is_spelled_as_name(property.name)
    and upper(property.name) != upper("BEGIN")
    and upper(property.name) != upper("END")
    and (if property.group is some(group) { is_spelled_as_name(group) })
    and (every parameter in property.parameters { is_spelled_as_name(parameter.name) })
    and (if property.value is :raw(written) { is_one_line(written) })
    and not (has_final_equals(value_part(property))
      and is_quoted_printable(parameters_bytes(property.parameters)))
}

// A line's parts as a proof reads them.
pub spec data PartsBytes { group: [u8]?, name: [u8], parameters: List<ParameterBytes>, value: [u8] }

pub spec fn parts_bytes(parts: Parts) -> PartsBytes {
  PartsBytes {
    group: if parts.group is some(group) { group.bytes } else { none },
    name: parts.name.bytes,
    parameters: parameters_bytes(parts.parameters),
    value: parts.value.text().bytes,
  }
}

pub spec fn group_and_name(full_name: [u8]) -> ([u8]?, [u8]) fails Reason {
  dot = full_name.find_or_end('.')
  if not is_spelled_as_name(full_name[..dot]) { fail :bad_name }
  if dot == full_name.size { return (none, full_name) }
  if not is_spelled_as_name(full_name[dot + 1..]) { fail :bad_name }
  (full_name[..dot], full_name[dot + 1..])
}

pub spec fn parts_in(line: [u8]) -> PartsBytes fails Reason {
  opaque

  if not is_utf8(line) { fail :not_utf8 }
  if line.has('\r') { fail :stray_cr }
  if not line.has(':') { fail :no_colon }

  size = line.find_where(byte => byte is ';' | ':') else line.size
  (group, name) = group_and_name(line[..size])
  (parameters, rest) = parameters_at(line[size..])
  if rest.first() != ':' { fail :no_colon }
  if has_final_equals(line) and is_quoted_printable(parameters) { fail :soft_break }
  PartsBytes { group, name, parameters, value: rest[1..] }
}

pub spec data HeadBytes { parameters: List<ParameterBytes>, size: Int }

// A line, or if it isn't UTF-8, a copy with ? for each byte that isn't ASCII.
pub spec fn legible(line: [u8]) -> [u8] {
  claim result.size == line.size

  if is_utf8(line) {
    line
  } else {
    line.map(byte => if byte < 128 { byte } else { '?' })
  }
}

pub spec fn head_in_text(text: [u8]) -> HeadBytes? {
  claim if result is some(head) { 0 <= head.size <= text.size }

  size = text.find_where(byte => byte is ';' | ':') else text.size
  (parameters, rest) = parameters_at(text[size..]) catch _ { return none }
  if rest.first() != ':' { return none }
  HeadBytes { parameters, size: text.size - rest.size + 1 }
}

// A line's parameters and where its value starts, whatever its name and its bytes are.
pub spec fn head_in(line: [u8]) -> HeadBytes? { head_in_text(legible(line)) }

pub spec fn head_bytes(found: Head?) -> HeadBytes? {
  head = try found
  HeadBytes { parameters: parameters_bytes(head.parameters), size: head.size }
}

// A value and a property as a proof reads them.
pub spec type ValueBytes =
  | text([u8])
  | list(List<List<u8>>)
  | fields(List<List<List<u8>>>)
  | raw([u8])

pub spec data PropertyBytes {
  group: [u8]?,
  name: [u8],
  parameters: List<ParameterBytes>,
  value: ValueBytes,
}

pub spec fn value_bytes(value: Value) -> ValueBytes {
  match value {
    :text(text) => :text(text.bytes)
    :list(items) => :list(bytes_of(items))
    :fields(fields) => :fields(fields.map(field => bytes_of(field)))
    :raw(written) => :raw(written.bytes)
  }
}

pub spec fn property_bytes(property: Property) -> PropertyBytes {
  PropertyBytes {
    group: if property.group is some(group) { group.bytes } else { none },
    name: property.name.bytes,
    parameters: parameters_bytes(property.parameters),
    value: value_bytes(property.value),
  }
}

pub spec fn decoded_value(written: [u8], kind: Kind) -> ValueBytes {
  match kind {
    :text => :text(unescaped(written))
    :list => :list(items_in(written))
    :fields => :fields(fields_in(written))
    :raw => :raw(written)
  }
}

pub spec fn decoded(parts: PartsBytes, kinds: Table) -> PropertyBytes {
  value = decoded_value(parts.value, kinds.kind_for(parts.name))
  PropertyBytes { group: parts.group, name: parts.name, parameters: parts.parameters, value }
}

// Its value is of the kind that the table gives, and no part of it shares its written form with
// another. Those that do are a CR, a list or field of one empty item, and having no fields.
pub spec fn is_exact(property: Property, kinds: Table) -> Bool {
  kind = kinds.kind_for(property.name)
  has_exact_value = match property.value {
    :text(text) => kind == :text and not text.bytes.has('\r')
    :list(items) => kind == :list and is_exact_list(items)
    :fields(fields) => kind == :fields
      and fields.size > 0
      and every field in fields { is_exact_list(field) }
    :raw(_) => kind == :raw
  }

  has_exact_value and every parameter in property.parameters {
    every value in parameter.values { not value.bytes.has('\r') }
  }
}
