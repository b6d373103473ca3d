// Decides which lines continue a quoted-printable value. In vCard 2.1, one that ends with = goes on
// in the next line, which has no space before it. With `vcard21`, `next_line` joins such lines.
// Without it they come one at a time, and a Tracker marks them.

import ./padding { ends_with_equals }
import ./parameters
import ./proofs/soft_break_proofs
import ./properties
import ./rules/damage_rules { Placed }
import ./rules/nesting_rules { Token }
import ./rules/padding_rules { has_final_equals }
import ./rules/soft_break_rules { continued, has_soft_break, joined, joined_if }
import ./unfolding { Line, Lines }

// The next unfolded line. With `vcard21`, it comes with all the lines that continue its value.
pub fn next_line(edit lines: Lines, vcard21: Bool) -> Line? {
  claim joined_if(vcard21, (old lines).remaining())
    == if result is some(line) {
      [line.numbered()] + joined_if(vcard21, lines.remaining())
    } else {
      []
    }

  claim if result is some(line) {
    old lines.lines_before < line.first <= line.last <= lines.lines_before
      and lines.remaining().size < (old lines).remaining().size
  }

  var line = try lines.next()
  if vcard21 and ends_with_soft_break(line.bytes) { add_continuations(edit line, edit lines) }
  line
}

// The file's own numbers for a line's first and last parts. A continuation follows a soft break,
// and wasn't joined to it.
pub data Position { first: Int, last: Int, is_continuation: Bool }

pub spec fn Position.placed(self, token: Token) -> Placed {
  Placed { token, first: @first, last: @last, is_continuation: @is_continuation }
}

// Follows the soft breaks that aren't joined. It has to be given every line, even a blank one.
pub type Tracker { pub readonly vcard21: Bool, pub readonly is_after_soft_break: Bool = false }

pub fn Tracker.new(vcard21: Bool) -> Tracker { Tracker { vcard21 } }

// The position of the line that's to be passed next.
pub fn Tracker.position_of(self, line: Line) -> Position {
  Position { first: line.first, last: line.last, is_continuation: @is_after_soft_break }
}

// Moves past a line. A value's first soft break is always a problem, so the parameters of a line
// that has none needn't be read again.
pub fn Tracker.pass(edit self, line: [u8], has_problem: Bool) {
  proved require if not @vcard21 and has_soft_break(line) { has_problem }
  claim @is_after_soft_break
    == if old @is_after_soft_break {
      has_final_equals(line)
    } else {
      not @vcard21 and has_soft_break(line)
    }

  @is_after_soft_break = if @is_after_soft_break {
    ends_with_equals(line)
  } else {
    has_problem and not @vcard21 and ends_with_soft_break(line)
  }
}

const colon_or_clue = ascii_set(":\"Qq")

// Whether a line that starts a property ends with a soft break.
pub fn ends_with_soft_break(line: [u8]) -> Bool {
  claim result == has_soft_break(line)

  if not ends_with_equals(line) { return false }

  // Base64 often ends with = too. With no Q or quote before the colon, its parameters needn't be
  // read twice.
  at = line.find_in_or_end(colon_or_clue)
  if line.get(at) == ':' {
    proof soft_break_proofs.plain_head_has_no_soft_break(line, at)
    return false
  }

  properties.head_of(line) is some(head)
    and head.parameters.any(parameters.is_quoted_printable_parameter)
}

// Drops the = that `line` ends with and any padding after it, and appends the next line.
fn add_continuations(edit line: Line, edit lines: Lines) {
  proved require line.bytes.has('='), line.last <= lines.lines_before
  spec whole = continued((old line).numbered(), (old lines).remaining())
  claim [line.numbered()] + joined(lines.remaining()) == whole
  claim line.first == old line.first, old line.last <= line.last <= lines.lines_before
  claim lines.remaining().size <= (old lines).remaining().size

  loop {
    invariant line.bytes.has('=') and continued(line.numbered(), lines.remaining()) == whole
    invariant old line.last <= line.last <= lines.lines_before
    decreases lines.remaining().size

    line.bytes.truncate(line.bytes.find_last('=') else never)

    // An empty line was skipped. Phones write one after a soft break to end the value.
    if lines.lines_before > line.last { return }

    next = lines.next() else return
    line.bytes.extend(next.bytes)
    line.last = next.last
    if not ends_with_equals(next.bytes) { return }
  }
}
