// Rejoins folded lines. This works on bytes, since a fold may fall inside a character.

import ./unfolding_rules { prefixed }

// A line with its folds removed, and the lines of the input that it came from, counted from 1.
pub data Line { bytes: List<u8>, first: Int, last: Int }

// The unfolded lines of some input, in order.
pub type Lines { rest: [u8], lines_read: Size = 0 } where lines_read + rest.size <= Size.largest()

pub fn lines(input: [u8]) -> Lines { Lines { rest: input } }

// The bytes of each line that's still to come.
pub spec fn Lines.lines_left(self) -> List<List<u8>> {
  if @rest.size == 0 { [] } else { unfolding_rules.unfolded(@rest) }
}

pub Lines is Iterator {
  fn next(edit self) -> Line? {
    claim (old self).lines_left()
      == if result is some(line) { [line.bytes] + @lines_left() } else { [] }

    if @rest.is_empty() { return none }

    first = @lines_read + 1
    var bytes = List<u8>()
    loop {
      invariant prefixed(bytes, unfolding_rules.unfolded(@rest)) == (old self).lines_left()

      (piece, after) = @rest.cut('\n')

      // A file that was converted to CR LF twice has two CRs before each LF.
      bytes.extend(piece.trim_end_chars("\r"))
      @lines_read += 1
      @rest = after else []
      if @rest is not [' ' | '\t', ..] { return Line { bytes, first, last: @lines_read } }
      @rest = @rest[1..]
    }
  }
}
