// What unfolding means, and why a fold does no harm. This is only for proofs.

spec fn without_crs(line: [u8]) -> [u8] { line.trim_end_chars("\r") }

// The unfolded lines of some input. Empty input counts as one empty line.
pub spec fn unfolded(input: [u8]) -> List<List<u8>> {
  decreases input.size
  claim result.size >= 1

  end = input.find_or_end('\n')
  piece = without_crs(input[..end])
  if end + 1 >= input.size { return [piece] }
  if input[end + 1] is ' ' | '\t' { return prefixed(piece, unfolded(input[end + 2..])) }
  [piece] + unfolded(input[end + 1..])
}

// The same, except that empty input has no lines.
pub spec fn lines_in(input: [u8]) -> List<List<u8>> {
  if input.size == 0 { [] } else { unfolded(input) }
}

// Some lines, with `start` in front of the first.
pub spec fn prefixed(start: [u8], lines: [List<u8>]) -> List<List<u8>> {
  require lines.size >= 1
  claim result.size == lines.size

  [start + lines[0]] + lines[1..]
}

// Where the LF that ends the first unfolded line is, or the input's size if there's none.
pub spec fn line_end(input: [u8]) -> Int {
  decreases input.size
  claim 0 <= result <= input.size

  end = input.find_or_end('\n')
  if input.get(end + 1) is some(' ' | '\t') { end + 2 + line_end(input[end + 2..]) } else { end }
}

pub spec fn count_breaks(input: [u8]) -> Int { input.count(byte => byte == '\n') }

// An unfolded line, and the numbers that an editor shows for its first and last parts.
pub spec data Numbered { bytes: [u8], first: Int, last: Int }

// The unfolded lines of some input, which comes after `lines_before` lines of a file.
pub spec fn numbered(input: [u8], lines_before: Int) -> List<Numbered> {
  decreases input.size

  if input.size == 0 { return [] }
  end = line_end(input)
  first = lines_before + 1
  last = first + count_breaks(input[..end])
  line = Numbered { bytes: unfolded(input)[0], first, last }
  [line] + if end < input.size { numbered(input[end + 1..], last) } else { [] }
}

// A line break, and the space or tab that marks a continuation.
pub spec fn is_fold(fold: [u8]) -> Bool {
  fold == ['\r', '\n', ' ']
    or fold == ['\r', '\n', '\t']
    or fold == ['\n', ' ']
    or fold == ['\n', '\t']
}

pub spec fn ends_inside_line(before: [u8]) -> Bool {
  before.size > 0 and before[before.size - 1] is not '\r' | '\n'
}

// It has nothing before its LF but any number of CRs.
pub spec fn is_empty_line(line: [u8]) -> Bool {
  line.last() == '\n' and every byte in line[..line.size - 1] { byte == '\r' }
}

pub spec fn is_whole_lines(input: [u8]) -> Bool { input.size == 0 or input[input.size - 1] == '\n' }

pub proof fn fold_is_removed(before: [u8], fold: [u8], after: [u8]) {
  require before.size == 0 or ends_inside_line(before), is_fold(fold)
  decreases before.size
  claim unfolded(before + fold + after) == unfolded(before + after)

  end = before.find_or_end('\n')
  if end == before.size {
    fold_ends_first_piece(before, fold, after)
    start_is_kept(before, after)
  } else {
    next = if before[end + 1] is ' ' | '\t' { end + 2 } else { end + 1 }
    fold_is_removed(before[next..], fold, after)
  }
}

proof fn fold_ends_first_piece(before: [u8], fold: [u8], after: [u8]) {
  require not before.has('\n'), before.size == 0 or ends_inside_line(before), is_fold(fold)
  claim unfolded(before + fold + after) == prefixed(before, unfolded(after))

  folded = before + fold + after
  end = before.size + fold.size - 2
  prove folded.find_or_end('\n') == end
  prove without_crs(folded[..end]) == before
}

pub proof fn start_is_kept(before: [u8], after: [u8]) {
  require not before.has('\n'), before.size == 0 or ends_inside_line(before)
  claim unfolded(before + after) == prefixed(before, unfolded(after))

  plain = before + after
  end = after.find_or_end('\n')
  prove without_crs(plain[..before.size + end]) == before + without_crs(after[..end])
}

pub proof fn first_line_comes_off(input: [u8]) {
  decreases input.size
  claim unfolded(input)[1..]
    == if line_end(input) + 1 < input.size { unfolded(input[line_end(input) + 1..]) } else { [] }

  end = input.find_or_end('\n')
  if input.get(end + 1) is some(' ' | '\t') { first_line_comes_off(input[end + 2..]) }
}

pub proof fn numbering_keeps_lines(input: [u8], lines_before: Int) {
  require input.size > 0
  decreases input.size
  claim numbered(input, lines_before).map(line => line.bytes) == unfolded(input)

  end = line_end(input)
  first_line_comes_off(input)
  if end + 1 < input.size {
    numbering_keeps_lines(input[end + 1..], lines_before + 1 + count_breaks(input[..end]))
  }
}

// Whole lines, which what comes after them doesn't continue.
pub spec fn is_line_start(before: [u8], after: [u8]) -> Bool {
  before.size == 0 or (before[before.size - 1] == '\n' and after.first() is not some(' ' | '\t'))
}

proof fn first_line_stays(before: [u8], after: [u8]) {
  require before.size > 0, is_line_start(before, after)
  decreases before.size
  claim line_end(before) < before.size, before[line_end(before)] == '\n'
  claim is_line_start(before[line_end(before) + 1..], after)
  claim line_end(before + after) == line_end(before)
  claim unfolded(before + after)[0] == unfolded(before)[0]

  end = before.find_or_end('\n')
  if before.get(end + 1) is some(' ' | '\t') { first_line_stays(before[end + 2..], after) }
}

pub proof fn numbering_goes_on(before: [u8], after: [u8], lines_before: Int) {
  require is_line_start(before, after)
  decreases before.size
  claim numbered(before + after, lines_before)
    == numbered(before, lines_before) + numbered(after, lines_before + count_breaks(before))

  if before.size > 0 {
    end = line_end(before)
    first_line_stays(before, after)
    numbering_goes_on(before[end + 1..], after, lines_before + 1 + count_breaks(before[..end]))
  }
}
