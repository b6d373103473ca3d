// Backslash escapes in values, and splitting at the separators that aren't escaped.

import ./rules/escaping_rules { escaped, part_size, parts_of, unescaped }
import ./rules/folding_rules { is_one_line }

const needs_escape = ascii_set("\\,;\r\n")

// Appends text with its backslashes, separators and line breaks escaped. The syntax has only one
// kind of line break, so CR LF, CR and LF are all written as \n.
pub fn add_escaped(edit out: Text, text: Str) {
  claim if is_one_line(old out) { is_one_line(out) }
  claim out.bytes == old out.bytes + escaped(text)

  var rest = text
  loop {
    invariant out.bytes + escaped(rest) == old out.bytes + escaped(text)

    at = rest.bytes.find_in_or_end(needs_escape)
    prove every i in 0..at + 1 { escaped(rest) == rest.bytes[..i] + escaped(rest.bytes[i..]) }
    out.add(rest[..at])
    if at == rest.size { return }
    match rest[at] {
      '\r' => if rest.get(at + 1) != '\n' { out.add(`\n`) }
      '\n' => out.add(`\n`)
      else => out.add("\\{rest[at..at + 1]}")
    }

    rest = rest[at + 1..]
  }
}

// The character that a backslash and `code` stand for. `\:` isn't standard, but Apple's and
// Google's exports have it.
pub fn unescaped_char(code: u8) -> Ascii? {
  match code {
    'n' | 'N' => '\n'
    '\\' | ',' | ';' | ':' => Ascii(code)
    else => none
  }
}

// Replaces each escape with its character. A backslash that starts no escape is kept, as in a
// Windows path that its writer didn't escape.
pub fn unescape(written: Str) -> Text {
  claim result.bytes == unescaped(written)

  var text = "", rest = written
  loop {
    invariant text.bytes + unescaped(rest) == unescaped(written)

    at = rest.bytes.find_or_end('\\')
    prove every i in 0..at + 1 {
      unescaped(rest) == rest.bytes[..i] + unescaped(rest.bytes[i..])
    }

    text.add(rest[..at])
    if at == rest.size { return text }
    if rest.get(at + 1) is some(code) and unescaped_char(code) is some(char) {
      text.push(char)
      rest = rest[at + 2..]
    } else {
      text.push('\\')
      rest = rest[at + 1..]
    }
  }
}

// Splits at each separator that isn't escaped. The parts keep their escapes.
pub fn split(written: Str, separator: Ascii) -> List<Str> {
  claim result.map(part => part.bytes) == parts_of(written, separator)

  var parts = List<Str>(), rest = written
  loop {
    invariant parts.map(part => part.bytes) + parts_of(rest, separator)
      == parts_of(written, separator)

    end = part_end(rest, separator)
    parts.push(rest[..end])
    if end == rest.size { return parts }
    rest = rest[end + 1..]
  }
}

// Where the first separator that isn't escaped is, or the size if there's none.
fn part_end(written: [u8], separator: Ascii) -> Size {
  claim result == part_size(written, separator)

  var at = 0
  while at < written.size and written[at] != separator {
    at += if written[at] == '\\' and at + 1 < written.size { 2 } else { 1 }
  }

  at
}
