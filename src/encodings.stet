// Turns a line whose value is quoted-printable, or in another character set, into the parts of an
// ordinary one. It also skips byte order marks.

import ./charsets { is_charset }
import ./names
import ./parameters { Parameter, is_quoted_printable_parameter }
import ./problems { Reason }
import ./properties { Parts, Table }
import ./quoted_printable
import ./rules/encoding_rules { converted, is_encoded, parts_read, rescued }
import ./rules/parameter_rules { parameters_bytes }
import ./rules/property_rules { parts_bytes }

// Files that were joined together have one of these before each part.
const byte_order_mark = "\u{feff}"

// A line without its byte order mark, or none if it's blank.
pub fn content_of(line: [u8]) -> [u8]? {
  content = line.strip_prefix(byte_order_mark) else line
  if content.all(byte => byte.is_space()) { none } else { content }
}

// Splits a line as `properties.split_line` does. With `vcard21`, it decodes a value that's encoded.
pub fn split_line(bytes: [u8], kinds: Table, vcard21: Bool) -> Parts fails Reason {
  claim if succeeds { parts_read(bytes, kinds, vcard21) == parts_bytes(result) }
  claim if fails reason { parts_read(bytes, kinds, vcard21) fails reason }

  // Most lines need nothing more than this, so it's tried first.
  parts = properties.split_line(bytes) catch reason {
    // A line with no ; has no parameters, and so no encoding. Looking for one anyway can double the
    // work on a file of bad lines.
    if not vcard21 or not bytes.has(';') { fail reason }
    return split_refused_line(bytes, reason, kinds)
  }

  if not vcard21 or not needs_decoding(parts, kinds) { return parts }

  // This borrows from the line and not from `parts`, which can then be taken without a copy.
  :borrowed(value) = parts.value else never
  decode(parts, value)
}

// A line that's refused as it stands may only have a value that isn't decoded yet.
fn split_refused_line(bytes: [u8], reason: Reason, kinds: Table) -> Parts fails Reason {
  claim if succeeds { rescued(bytes, reason, kinds) == parts_bytes(result) }
  claim if fails failure { rescued(bytes, reason, kinds) fails failure }

  head = properties.head_of(bytes) else fail reason
  if not has_encoding(head.parameters) { fail reason }
  parts = properties.split_line(bytes[..head.size])
  if not needs_decoding(parts, kinds) { fail reason }
  decode(parts, bytes[head.size..])
}

fn has_encoding(found: [Parameter]) -> Bool {
  claim result == encoding_rules.has_encoding(parameters_bytes(found))

  found.any(parameter => is_charset(parameter) or is_quoted_printable_parameter(parameter))
}

fn needs_decoding(parts: Parts, kinds: Table) -> Bool {
  claim result == is_encoded(parts.name, parameters_bytes(parts.parameters), kinds)

  // A BEGIN or an END that lost its parameters would pass for a sound one.
  if not has_encoding(parts.parameters) or names.is_reserved(parts.name) { return false }
  if parts.parameters.any(is_quoted_printable_parameter) {
    return kinds.kind_of(parts.name) != :raw
  }

  not is_base64(parts.parameters)
}

fn is_base64(found: [Parameter]) -> Bool {
  claim result == encoding_rules.has_base64(parameters_bytes(found))

  parameters.has(found, "ENCODING", "b") or parameters.has(found, "ENCODING", "BASE64")
}

fn decode(take parts: Parts, value: [u8]) -> Parts fails Reason {
  claim if succeeds {
    converted(parts_bytes(old parts), value) == parts_bytes(result)
  }

  claim if fails reason { converted(parts_bytes(old parts), value) fails reason }

  spec all = parameters_bytes(parts.parameters)
  spec others =
    all.filter(parameter => not parameter_rules.is_quoted_printable_parameter(parameter))
  var kept = take parts.parameters
  is_quoted_printable = kept.any(is_quoted_printable_parameter)
  prove is_quoted_printable == property_rules.is_quoted_printable(all)
  kept.retain(parameter => not is_quoted_printable_parameter(parameter))
  prove parameters_bytes(kept) == others

  // This goes by the parameters that stay, so that no CHARSET is left for a rereading to apply.
  var charset = charsets.Charset.utf8
  if not is_base64(kept) {
    charset = charsets.given_by(kept)
    kept.retain(parameter => not is_charset(parameter))
    prove parameters_bytes(kept)
      == others.filter(parameter => not encoding_rules.is_charset(parameter))
  }

  decoded = if is_quoted_printable {
    charsets.decode(quoted_printable.to_backslash_form(value), charset)
  } else {
    charsets.decode(value, charset)
  }

  if decoded.has('\r') { fail :stray_cr }
  Parts { group: parts.group, name: parts.name, parameters: kept, value: :converted(decoded) }
}
