// Joins the lines of a quoted-printable value. In vCard 2.1, one that ends with = goes on in the
// next line, which has no space before it.

import ./parameters
import ./properties
import ./unfolding { Line, Lines }

// The next unfolded line. With `vcard21`, it comes with all the lines that continue its value.
pub inline fn next_line(edit lines: Lines, vcard21: Bool) -> Line? {
  var line = try lines.next()
  if vcard21 and is_continued(line.bytes) { add_continuations(edit line, edit lines) }
  line
}

const colon_or_clue = ascii_set(":\"Qq")

fn is_continued(line: [u8]) -> Bool {
  if line.last() != '=' { return false }

  // Base64 often ends with = too. With no Q or quote before the colon, its parameters needn't be
  // read twice.
  if line.get(line.find_in_or_end(colon_or_clue)) == ':' { return false }
  properties.head_of(line) is some(head) and head.parameters.any(parameters.says_quoted_printable)
}

// Drops the = that `line` ends with, and appends what follows it.
fn add_continuations(edit line: Line, edit lines: Lines) {
  loop {
    _ = line.bytes.pop()

    // An empty line was skipped. Phones write one after a soft break to end the value.
    if lines.lines_read > line.last { return }

    next = lines.next() else return
    line.bytes.extend(next.bytes)
    line.last = next.last
    if next.bytes.last() != '=' { return }
  }
}
