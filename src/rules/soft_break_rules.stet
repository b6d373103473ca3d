// What joining soft breaks means.

import ./padding_rules { has_final_equals }
import ./property_rules { head_in, is_quoted_printable }
import ./unfolding_rules { Numbered, lines_in, numbered }

// The line ends with a soft break.
pub spec fn has_soft_break(line: [u8]) -> Bool {
  opaque

  claim if result { line.has('=') }

  has_final_equals(line) and head_in(line) is some(head) and is_quoted_printable(head.parameters)
}

pub spec fn before_soft_break(line: [u8]) -> [u8] { line[..line.find_last('=') else line.size] }

// Some unfolded lines, once each has taken those that continue its value.
pub spec fn joined(lines: [Numbered]) -> List<Numbered> {
  decreases (lines.size, 0)

  line = lines.first() else return []
  if has_soft_break(line.bytes) { continued(line, lines[1..]) } else { [line] + joined(lines[1..]) }
}

// The same, for a line that ends with a soft break and those after it. A number that's skipped is
// an empty line's, which ends the value.
pub spec fn continued(line: Numbered, rest: [Numbered]) -> List<Numbered> {
  decreases (rest.size, 1)

  bytes = before_soft_break(line.bytes)
  if rest.size == 0 or rest[0].first != line.last + 1 {
    return [Numbered { ..line, bytes }] + joined(rest)
  }

  longer = Numbered { bytes: bytes + rest[0].bytes, first: line.first, last: rest[0].last }
  if has_final_equals(rest[0].bytes) {
    continued(longer, rest[1..])
  } else {
    [longer] + joined(rest[1..])
  }
}

pub spec fn joined_if(vcard21: Bool, lines: [Numbered]) -> List<Numbered> {
  if vcard21 { joined(lines) } else { lines }
}

// The lines that a file is read as, with their numbers and without.
pub spec fn numbered_lines(input: [u8], vcard21: Bool) -> List<Numbered> {
  joined_if(vcard21, numbered(input, 0))
}

pub spec fn content_lines(input: [u8], vcard21: Bool) -> List<List<u8>> {
  if vcard21 { joined(numbered(input, 0)).map(line => line.bytes) } else { lines_in(input) }
}
