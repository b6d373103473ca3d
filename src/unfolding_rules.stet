// What unfolding means, and why a fold does no harm. This is only for proofs.

spec fn without_crs(line: [u8]) -> [u8] { line.trim_end_chars("\r") }

// The unfolded lines of some input. Empty input counts as one empty line.
pub spec fn unfolded(input: [u8]) -> List<List<u8>> {
  decreases input.size
  claim result.size >= 1

  end = input.find_or_end('\n')
  piece = without_crs(input[..end])
  if end + 1 >= input.size { return [piece] }
  if input[end + 1] is ' ' | '\t' { return prefixed(piece, unfolded(input[end + 2..])) }
  [piece] + unfolded(input[end + 1..])
}

// The same lines, with `start` in front of the first.
pub spec fn prefixed(start: [u8], lines: [List<u8>]) -> List<List<u8>> {
  require lines.size >= 1
  claim result.size == lines.size

  [start + lines[0]] + lines[1..]
}

// A line break, and the space or tab that marks a continuation.
pub spec fn is_fold(fold: [u8]) -> Bool {
  fold == ['\r', '\n', ' ']
    or fold == ['\r', '\n', '\t']
    or fold == ['\n', ' ']
    or fold == ['\n', '\t']
}

pub spec fn ends_inside_line(before: [u8]) -> Bool {
  before.size > 0 and before[before.size - 1] is not '\r' | '\n'
}

pub proof fn fold_is_removed(before: [u8], fold: [u8], after: [u8]) {
  require before.size == 0 or ends_inside_line(before), is_fold(fold)
  decreases before.size
  claim unfolded(before + fold + after) == unfolded(before + after)

  end = before.find_or_end('\n')
  if end == before.size {
    fold_ends_first_piece(before, fold, after)
    start_is_kept(before, after)
  } else {
    next = if before[end + 1] is ' ' | '\t' { end + 2 } else { end + 1 }
    fold_is_removed(before[next..], fold, after)
  }
}

proof fn fold_ends_first_piece(before: [u8], fold: [u8], after: [u8]) {
  require not before.has('\n'), before.size == 0 or ends_inside_line(before), is_fold(fold)
  claim unfolded(before + fold + after) == prefixed(before, unfolded(after))

  folded = before + fold + after
  end = before.size + fold.size - 2
  prove folded.find_or_end('\n') == end
  prove without_crs(folded[..end]) == before
}

pub proof fn start_is_kept(before: [u8], after: [u8]) {
  require not before.has('\n'), before.size == 0 or ends_inside_line(before)
  claim unfolded(before + after) == prefixed(before, unfolded(after))

  plain = before + after
  end = after.find_or_end('\n')
  prove without_crs(plain[..before.size + end]) == before + without_crs(after[..end])
}
