// Rejoins folded lines. This works on bytes, since a fold may fall inside a character.

import ./proofs/unfolding_proofs
import ./rules/unfolding_rules { Numbered, count_breaks, gap, line_end, prefixed }

// A line with its folds removed, and the lines of the input that it came from, counted from 1.
pub data Line { bytes: List<u8>, first: Int, last: Int }

// The unfolded lines of some input, in order. Empty lines are counted, and otherwise skipped.
// `lines_before` is how many of the input's own lines come before `rest`.
pub type Lines { rest: [u8], pub readonly lines_before: Size = 0 }
  where lines_before + rest.size <= Size.largest()
  claim gap(@rest) == 0

pub fn lines(input: [u8]) -> Lines {
  claim result.remaining() == unfolding_rules.numbered(input, 0)

  proof unfolding_proofs.numbering_skips_gap(input, 0)
  (lines_before, rest) = skip_empty_lines(input)
  Lines { rest, lines_before }
}

pub spec fn Line.numbered(self) -> Numbered {
  Numbered { bytes: @bytes, first: @first, last: @last }
}

// The lines that are still to come, with their numbers.
pub spec fn Lines.remaining(self) -> List<Numbered> {
  claim if result.first() is some(next) { next.first == @lines_before + 1 }

  unfolding_rules.numbered(@rest, @lines_before)
}

pub Lines is Iterator {
  // Reading is a few percent slower if this isn't inlined.
  inline fn next(edit self) -> Line? {
    claim (old self).remaining()
      == if result is some(line) { [line.numbered()] + @remaining() } else { [] }
    claim if result is some(line) { old @lines_before < line.first <= line.last <= @lines_before }

    if @rest.is_empty() { return none }

    first = @lines_before + 1
    var bytes = List<u8>()
    spec input = @rest
    loop {
      spec at = input.size - @rest.size

      invariant 0 <= at and @rest == input[at..] and line_end(input) == at + line_end(@rest)
      invariant @lines_before == old @lines_before + count_breaks(input[..at])
      invariant prefixed(bytes, unfolding_rules.unfolded(@rest)) == unfolding_rules.unfolded(input)

      proof unfolding_proofs.breaks_add_up(input, at)
      (piece, after) = @rest.cut('\n')

      // A file that was converted to CR LF twice has two CRs before each LF.
      bytes.extend(piece.trim_end_chars("\r"))
      last = @lines_before + 1

      // In a file that came out double-spaced, there's an empty line inside each fold.
      proof unfolding_proofs.numbering_skips_gap(after else [], last)
      (skipped, rest) = skip_empty_lines(after else [])
      @rest = rest
      @lines_before = last + skipped
      if @rest is not [' ' | '\t', ..] { return Line { bytes, first, last } }
      @rest = @rest[1..]
    }
  }
}

// Returns how many empty lines the input starts with, and what comes after them.
fn skip_empty_lines(input: [u8]) -> (Size, [u8]) {
  claim result.0 == count_breaks(input[..gap(input)]), result.1 == input[gap(input)..]
  claim result.0 + result.1.size <= input.size

  // This runs after every line, and nearly always finds none.
  if input is not ['\r' | '\n', ..] { return (0, input) }

  var count = 0, rest = input
  while rest.trim_start_chars("\r").strip_prefix("\n") is some(after) {
    spec at = input.size - rest.size

    invariant 0 <= count <= at and rest == input[at..] and gap(input) == at + gap(rest)
    invariant count == count_breaks(input[..at])
    decreases rest.size

    rest = after
    count += 1
  }

  (count, rest)
}
