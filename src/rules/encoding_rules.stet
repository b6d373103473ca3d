// What quoted-printable and CHARSET mean.

import ../charsets { Charset, windows_1252_char }
import ../problems { Reason }
import ../properties { Table }
import ./damage_rules { placed }
import ./name_rules { upper }
import ./nesting_rules { tokens_of }
import ./parameter_rules { ParameterBytes, has_value, is_quoted_printable_parameter }
import ./property_rules { PartsBytes, head_in, is_quoted_printable, parts_in }
import ./soft_break_rules { content_lines, numbered_lines }

// ## Quoted-printable

// The byte that `written` starts with, if it starts with = and two hex digits.
pub spec fn byte_in(written: [u8]) -> u8? {
  claim if result is not none { written.size >= 3 and written[0] == '=' }

  if written.size < 3 or written[0] != '=' { return none }
  high = digit_of(written[1])
  low = digit_of(written[2])
  if high < 16 and low < 16 { u8(16 * high + low) } else { none }
}

pub spec fn starts_with_escape(written: [u8]) -> Bool {
  written.size > 1 and written[0] == '\\' and written[1] is 'n' | 'N' | '\\' | ',' | ';' | ':'
}

// How many bytes the first encoded byte, escape or plain byte takes.
pub spec fn unit_size(written: [u8]) -> Int {
  require written.size > 0
  claim 1 <= result <= written.size

  if byte_in(written) is not none { 3 } else if starts_with_escape(written) { 2 } else { 1 }
}

// How the later syntax writes it.
pub spec fn unit_backslash_form(written: [u8]) -> [u8] {
  require written.size > 0

  if byte_in(written) is some(byte) {
    if byte == '\r' and byte_in(written[3..]) == '\n' { return [] }
    if byte is '\r' | '\n' { return ['\\', 'n'] }
    return if byte is '\\' | ',' | ';' { ['\\', byte] } else { [byte] }
  }

  if starts_with_escape(written) { return written[..2] }
  if written[0] == '\\' { ['\\', '\\'] } else { [written[0]] }
}

// A quoted-printable value in the later syntax.
pub spec fn backslash_form(written: [u8]) -> [u8] {
  decreases written.size

  if written.size == 0 {
    []
  } else {
    unit_backslash_form(written) + backslash_form(written[unit_size(written)..])
  }
}

// ## Character sets

pub spec fn is_charset(parameter: ParameterBytes) -> Bool {
  upper(parameter.name) == upper("CHARSET")
}

pub spec fn charset_in(parameters: [ParameterBytes]) -> Charset fails Reason {
  found = parameters.filter(parameter => is_charset(parameter))
  if found.size == 0 { return :utf8 }
  if found.size > 1 or found[0].values.size != 1 { fail :bad_charset }
  name = upper(found[0].values[0])
  if name == upper("UTF-8") { return :utf8 }
  if name == upper("Windows-1252") or name == upper("ISO-8859-1") or name == upper("US-ASCII") {
    return :windows_1252
  }

  fail :bad_charset
}

pub spec fn windows_1252_text(bytes: [u8]) -> [u8] {
  bytes.flat_map(byte => "{windows_1252_char(byte)}".bytes)
}

pub spec fn as_utf8(bytes: [u8], charset: Charset) -> [u8] fails Reason {
  if charset == :windows_1252 { return windows_1252_text(bytes) }
  if not is_utf8(bytes) { fail :not_utf8 }
  bytes
}

// ## A line

pub spec fn has_encoding(parameters: [ParameterBytes]) -> Bool {
  is_quoted_printable(parameters) or any parameter in parameters { is_charset(parameter) }
}

pub spec fn has_base64(parameters: [ParameterBytes]) -> Bool {
  has_value(parameters, "ENCODING", "b") or has_value(parameters, "ENCODING", "BASE64")
}

// The option decodes the value of a line with this name and these parameters.
pub spec fn is_encoded(name: [u8], parameters: [ParameterBytes], kinds: Table) -> Bool {
  has_encoding(parameters)
    and upper(name) != upper("BEGIN")
    and upper(name) != upper("END")
    and if is_quoted_printable(parameters) {
      kinds.kind_for(name) != :raw
    } else {
      not has_base64(parameters)
    }
}

// The parts of the ordinary line that says the same.
pub spec fn converted(parts: PartsBytes, value: [u8]) -> PartsBytes fails Reason {
  others = parts.parameters.filter(parameter => not is_quoted_printable_parameter(parameter))
  charset: Charset = if has_base64(others) { :utf8 } else { charset_in(others) }
  text = as_utf8(
    if is_quoted_printable(parts.parameters) { backslash_form(value) } else { value },
    charset,
  )
  if text.has('\r') { fail :stray_cr }
  parameters = if has_base64(others) {
    others
  } else {
    others.filter(parameter => not is_charset(parameter))
  }

  PartsBytes { group: parts.group, name: parts.name, parameters, value: text }
}

// What the option makes of a line that's refused without it.
pub spec fn rescued(line: [u8], reason: Reason, kinds: Table) -> PartsBytes fails Reason {
  head = head_in(line) else fail reason
  if not has_encoding(head.parameters) { fail reason }
  parts = parts_in(line[..head.size])
  if not is_encoded(parts.name, parts.parameters, kinds) { fail reason }
  converted(parts, line[head.size..])
}

// A line's parts, with the option or without.
pub spec fn parts_read(line: [u8], kinds: Table, vcard21: Bool) -> PartsBytes fails Reason {
  opaque

  if not vcard21 { return parts_in(line) }
  parts = parts_in(line) catch reason { return rescued(line, reason, kinds) }
  if is_encoded(parts.name, parts.parameters, kinds) {
    converted(parts, parts.value)
  } else {
    parts
  }
}

// ## What an encoded text says

// What a quoted-printable text says, read in one pass. An encoded byte is itself, or a line break.
pub spec fn bytes_said(written: [u8]) -> [u8] {
  decreases written.size

  first = written.first() else return []
  if byte_in(written) is some(byte) {
    rest = bytes_said(written[3..])
    if byte != '\r' { return [byte] + rest }
    return if byte_in(written[3..]) == '\n' { rest } else { ['\n'] + rest }
  }

  if not starts_with_escape(written) { return [first] + bytes_said(written[1..]) }
  [if written[1] is 'n' | 'N' { '\n' } else { written[1] }] + bytes_said(written[2..])
}

pub spec fn in_charset(bytes: [u8], charset: Charset) -> [u8] {
  if charset == :windows_1252 { windows_1252_text(bytes) } else { bytes }
}

// A quoted-printable value, as it's given to the code that splits and unescapes.
pub spec fn respelled(written: [u8], charset: Charset) -> [u8] {
  in_charset(backslash_form(written), charset)
}

// ## A file that doesn't need the option

pub spec fn is_ordinary(line: [u8]) -> Bool {
  if head_in(line) is some(head) { not has_encoding(head.parameters) }
}

// The option reads the file as the same lines, with the same numbers and meanings.
pub spec fn is_read_alike(input: [u8], kinds: Table) -> Bool {
  placed(numbered_lines(input, true), kinds, true)
      == placed(numbered_lines(input, false), kinds, false)
    and tokens_of(content_lines(input, true), kinds, true)
      == tokens_of(content_lines(input, false), kinds, false)
}
