// Why encoded text is only ever text, though it's decoded before a value is split and unescaped.

import ../charsets { Charset, windows_1252_char }
import ../rules/encoding_rules {
  backslash_form, bytes_said, in_charset, respelled, starts_with_escape, unit_backslash_form,
  unit_size, windows_1252_text,
}
import ../rules/escaping_rules { part_size, parts_of, unescaped }

// ## Quoted-printable

proof fn unit_is_unescaped(written: [u8], rest: [u8]) {
  require written.size > 0
  claim unescaped(unit_backslash_form(written) + rest).size >= unescaped(rest).size
  claim if unescaped(rest) == bytes_said(written[unit_size(written)..]) {
    unescaped(unit_backslash_form(written) + rest) == bytes_said(written)
  }
}

proof fn backslash_form_keeps_text(written: [u8]) {
  decreases written.size
  claim unescaped(backslash_form(written)) == bytes_said(written)

  if written.size > 0 {
    rest = written[unit_size(written)..]
    backslash_form_keeps_text(rest)
    unit_is_unescaped(written, backslash_form(rest))
  }
}

// A separator that isn't escaped is never inside an encoded byte or an escape.
proof fn unit_has_no_separator(written: [u8], separator: u8) {
  require separator is ',' | ';', written.size > 0, written[0] != separator

  spec size = unit_size(written)
  claim part_size(written, separator) == size + part_size(written[size..], separator)
}

proof fn unit_stays(written: [u8], end: Int) {
  require written.size > 0, unit_size(written) <= end <= written.size
  require end == written.size or written[end] is ',' | ';'
  claim unit_size(written[..end]) == unit_size(written)
  claim unit_backslash_form(written[..end]) == unit_backslash_form(written)
}

proof fn backslash_form_keeps_first_part(written: [u8], separator: u8) {
  require separator is ',' | ';'

  spec end = part_size(written, separator)

  decreases written.size

  claim backslash_form(written) == backslash_form(written[..end]) + backslash_form(written[end..])
  claim part_size(backslash_form(written), separator) == backslash_form(written[..end]).size

  if written.size > 0 and written[0] != separator {
    size = unit_size(written)
    rest = written[size..]
    unit_has_no_separator(written, separator)
    unit_stays(written, end)
    backslash_form_keeps_first_part(rest, separator)
  }
}

proof fn backslash_form_keeps_parts(written: [u8], separator: u8) {
  require separator is ',' | ';'
  decreases written.size
  claim parts_of(backslash_form(written), separator)
    == parts_of(written, separator).map(part => backslash_form(part))

  end = part_size(written, separator)
  backslash_form_keeps_first_part(written, separator)
  if end < written.size { backslash_form_keeps_parts(written[end + 1..], separator) }
}

// ## Windows-1252

spec fn char_bytes(byte: u8) -> [u8] {
  opaque

  claim if byte < 128 {
    result == [byte]
  } else {
    result.size > 0 and every each in result { each >= 128 }
  }

  "{windows_1252_char(byte)}".bytes
}

proof fn first_char_comes_off(bytes: [u8]) {
  require bytes.size > 0
  claim windows_1252_text(bytes) == char_bytes(bytes[0]) + windows_1252_text(bytes[1..])
}

proof fn high_bytes_are_text(high: [u8], rest: [u8], separator: u8) {
  require separator < 128, every byte in high { byte >= 128 }
  decreases high.size
  claim unescaped(high + rest) == high + unescaped(rest)
  claim part_size(high + rest, separator) == high.size + part_size(rest, separator)

  if high.size > 0 { high_bytes_are_text(high[1..], rest, separator) }
}

proof fn windows_1252_keeps_text(bytes: [u8]) {
  decreases bytes.size
  claim unescaped(windows_1252_text(bytes)) == windows_1252_text(unescaped(bytes))

  if bytes.size > 0 {
    text = windows_1252_text(bytes)
    first_char_comes_off(bytes)
    first_char_comes_off(unescaped(bytes))
    if bytes.size > 1 { first_char_comes_off(bytes[1..]) }
    if starts_with_escape(bytes) {
      windows_1252_keeps_text(bytes[2..])
      prove text[2..] == windows_1252_text(bytes[2..])
      prove unescaped(bytes)[1..] == unescaped(bytes[2..])
    } else {
      windows_1252_keeps_text(bytes[1..])
      prove unescaped(bytes)[1..] == unescaped(bytes[1..])
      if bytes[0] >= 128 {
        high_bytes_are_text(char_bytes(bytes[0]), windows_1252_text(bytes[1..]), ',')
      } else {
        prove text[1..] == windows_1252_text(bytes[1..]) and not starts_with_escape(text)
      }
    }
  }
}

proof fn windows_1252_keeps_first_part(bytes: [u8], separator: u8) {
  require separator is ',' | ';'

  spec end = part_size(bytes, separator)

  decreases bytes.size

  claim part_size(windows_1252_text(bytes), separator) == windows_1252_text(bytes[..end]).size

  if bytes.size > 0 and bytes[0] != separator {
    step = if bytes[0] == '\\' and bytes.size > 1 { 2 } else { 1 }
    rest = windows_1252_text(bytes[step..])
    last = char_bytes(bytes[step - 1])
    first_char_comes_off(bytes[..end])
    windows_1252_keeps_first_part(bytes[step..], separator)
    high_bytes_are_text(last[1..], rest, separator)
  }
}

proof fn windows_1252_keeps_parts(bytes: [u8], separator: u8) {
  require separator is ',' | ';'
  decreases bytes.size
  claim parts_of(windows_1252_text(bytes), separator)
    == parts_of(bytes, separator).map(part => windows_1252_text(part))

  end = part_size(bytes, separator)
  windows_1252_keeps_first_part(bytes, separator)
  if end < bytes.size {
    first_char_comes_off(bytes[end..])
    windows_1252_keeps_parts(bytes[end + 1..], separator)
  }
}

// ## Both together

pub proof fn decoding_keeps_text(written: [u8], charset: Charset) {
  claim unescaped(respelled(written, charset)) == in_charset(bytes_said(written), charset)

  backslash_form_keeps_text(written)
  windows_1252_keeps_text(backslash_form(written))
}

pub proof fn decoding_keeps_parts(written: [u8], charset: Charset, separator: u8) {
  require separator is ',' | ';'
  claim parts_of(respelled(written, charset), separator)
    == parts_of(written, separator).map(part => respelled(part, charset))

  backslash_form_keeps_parts(written, separator)
  windows_1252_keeps_parts(backslash_form(written), separator)
}
