// How a property is written as a line, and how a line is read. This is only for proofs.

import ./escaping_rules { escaped, written_fields, written_list }
import ./folding { is_one_line }
import ./names { is_spelled_as_name, upper }
import ./parameter_rules {
  ParameterBytes, has_value, parameters_at, parameters_bytes, written_parameters,
}
import ./problems { Reason }
import ./properties { Parts, Property }
import ./values { Value }

pub spec fn escaped_value(value: Value) -> [u8] {
  match value {
    :text(text) => escaped(text)
    :list(items) => written_list(items)
    :fields(fields) => written_fields(fields)
    :raw(written) => written.bytes
  }
}

// What comes after the colon.
pub spec fn value_part(property: Property) -> [u8] {
  if property.value is :text(uri)
      and has_value(parameters_bytes(property.parameters), "VALUE", "uri")
      and every byte in uri.bytes { byte is not '\\' | '\r' | '\n' } {
    return uri.bytes
  }

  escaped_value(property.value)
}

pub spec fn name_part(property: Property) -> [u8] {
  (if property.group is some(group) { group.bytes + ['.'] } else { [] }) + property.name.bytes
}

pub spec fn written_property(property: Property) -> [u8] {
  name_part(property) + written_parameters(property.parameters) + [':'] + value_part(property)
}

pub spec fn is_quoted_printable(parameters: [ParameterBytes]) -> Bool {
  has_value(parameters, "ENCODING", "QUOTED-PRINTABLE")
    or any parameter in parameters { upper(parameter.name) == upper("QUOTED-PRINTABLE") }
}

pub spec fn is_writable(property: Property) -> Bool {
  is_spelled_as_name(property.name)
    and upper(property.name) != upper("BEGIN")
    and upper(property.name) != upper("END")
    and (if property.group is some(group) { is_spelled_as_name(group) })
    and (every parameter in property.parameters { is_spelled_as_name(parameter.name) })
    and (if property.value is :raw(written) { is_one_line(written) })
    and not (value_part(property).last() == '='
      and is_quoted_printable(parameters_bytes(property.parameters)))
}

// A line's parts as a proof reads them.
pub spec data PartsBytes { group: [u8]?, name: [u8], parameters: List<ParameterBytes>, value: [u8] }

pub spec fn parts_bytes(parts: Parts) -> PartsBytes {
  PartsBytes {
    group: if parts.group is some(group) { group.bytes } else { none },
    name: parts.name.bytes,
    parameters: parameters_bytes(parts.parameters),
    value: parts.value.bytes,
  }
}

pub spec fn group_and_name(full_name: [u8]) -> ([u8]?, [u8]) fails Reason {
  dot = full_name.find_or_end('.')
  if not is_spelled_as_name(full_name[..dot]) { fail :bad_name }
  if dot == full_name.size { return (none, full_name) }
  if not is_spelled_as_name(full_name[dot + 1..]) { fail :bad_name }
  (full_name[..dot], full_name[dot + 1..])
}

pub spec fn parts_in(line: [u8]) -> PartsBytes fails Reason {
  opaque

  if not is_utf8(line) { fail :not_utf8 }
  if line.has('\r') { fail :stray_cr }
  if not line.has(':') { fail :no_colon }

  size = line.find_where(byte => byte is ';' | ':') else line.size
  (group, name) = group_and_name(line[..size])
  (parameters, rest) = parameters_at(line[size..])
  if rest.first() != ':' { fail :no_colon }
  if line.last() == '=' and is_quoted_printable(parameters) { fail :soft_break }
  PartsBytes { group, name, parameters, value: rest[1..] }
}
