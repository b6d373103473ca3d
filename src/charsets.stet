// The character sets that a value's CHARSET may name.

import ./names
import ./parameters { Parameter }
import ./problems { Reason }
import ./rules/encoding_rules { as_utf8, charset_in, windows_1252_text }
import ./rules/parameter_rules { parameters_bytes }

pub type Charset = utf8 | windows_1252

pub fn is_charset(parameter: Parameter) -> Bool { names.same(parameter.name, "CHARSET") }

// The set that some parameters give. A guess could garble a value in silence, so there's none.
pub fn given_by(found: [Parameter]) -> Charset fails Reason {
  claim if succeeds { charset_in(parameters_bytes(found)) == result }
  claim if fails reason { charset_in(parameters_bytes(found)) fails reason }

  at = found.find_where(is_charset) else return :utf8
  if found[at + 1..].any(is_charset) { fail :bad_charset }
  [name] = found[at].values else fail :bad_charset
  if names.same(name, "UTF-8") { return :utf8 }

  // Text that says it's in one of the smaller sets is often in Windows-1252, as browsers assume.
  if names.same(name, "Windows-1252")
      or names.same(name, "ISO-8859-1")
      or names.same(name, "US-ASCII") {
    return :windows_1252
  }

  fail :bad_charset
}

pub fn decode(bytes: [u8], charset: Charset) -> Text fails Reason {
  claim if succeeds { as_utf8(bytes, charset) == result.bytes }
  claim if fails reason { as_utf8(bytes, charset) fails reason }

  match charset {
    :utf8 => bytes.utf8() else fail :not_utf8
    :windows_1252 => from_windows_1252(bytes)
  }
}

fn from_windows_1252(bytes: [u8]) -> Text {
  claim result.bytes == windows_1252_text(bytes)

  var text = ""
  for byte in bytes { text.push_char(windows_1252_char(byte)) }
  text
}

// Every other byte is the character of the same number, even the five that are unassigned.
pub table windows_1252_char(byte: u8) -> Char {
  0x80 => '€'
  0x82 => '‚'
  0x83 => 'ƒ'
  0x84 => '„'
  0x85 => '…'
  0x86 => '†'
  0x87 => '‡'
  0x88 => 'ˆ'
  0x89 => '‰'
  0x8a => 'Š'
  0x8b => '‹'
  0x8c => 'Œ'
  0x8e => 'Ž'
  0x91 => '‘'
  0x92 => '’'
  0x93 => '“'
  0x94 => '”'
  0x95 => '•'
  0x96 => '–'
  0x97 => '—'
  0x98 => '˜'
  0x99 => '™'
  0x9a => 'š'
  0x9b => '›'
  0x9c => 'œ'
  0x9e => 'ž'
  0x9f => 'Ÿ'
  else => Char(byte)
}
