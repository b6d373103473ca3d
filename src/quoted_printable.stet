// Rewrites a quoted-printable value with backslash escapes, so that it can be split and unescaped
// as any other is. This works on bytes, since the character set applies to what's decoded.

import ./escaping
import ./rules/encoding_rules { backslash_form, byte_in }

const starts_code = ascii_set("=\\")

// Replaces each encoded byte with itself, escaped if it would otherwise be more than text.
pub fn to_backslash_form(written: [u8]) -> List<u8> {
  claim result == backslash_form(written)

  var out = List<u8>(), rest = written
  loop {
    invariant out + backslash_form(rest) == backslash_form(written)
    decreases rest.size

    at = rest.find_in_or_end(starts_code)
    prove every i in 0..at + 1 {
      backslash_form(rest) == rest[..i] + backslash_form(rest[i..])
    }

    out.extend(rest[..at])
    if at == rest.size { return out }
    rest = rest[at..]
    if encoded_byte(rest) is some(byte) {
      rest = rest[3..]
      match byte {
        '\r' if encoded_byte(rest) == '\n' => {}
        '\r' | '\n' => out.extend(`\n`)
        '\\' | ',' | ';' => out.extend(['\\', byte])
        else => out.push(byte)
      }
    } else if rest is ['\\', code, ..] and escaping.unescaped_char(code) is not none {
      out.extend(rest[..2])
      rest = rest[2..]
    } else {
      // A backslash that starts no escape mustn't make one with an encoded byte.
      out.extend(if rest[0] == '=' { "=" } else { `\\` })
      rest = rest[1..]
    }
  }
}

// The byte that `written` starts with, if it starts with = and two hex digits.
fn encoded_byte(written: [u8]) -> u8? {
  claim result == byte_in(written)

  ['=', high, low, ..] = written else return none
  u8(16 * (try high.to_digit(16)) + (try low.to_digit(16)))
}
