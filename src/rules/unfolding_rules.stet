// What unfolding means.

pub spec fn without_crs(line: [u8]) -> [u8] { line.trim_end_chars("\r") }

// It has nothing before its LF but any number of CRs.
pub spec fn is_empty_line(line: [u8]) -> Bool {
  line.last() == '\n' and every byte in line[..line.size - 1] { byte == '\r' }
}

// How many bytes of empty lines the input starts with.
pub spec fn gap(input: [u8]) -> Int {
  decreases input.size
  claim 0 <= result <= input.size

  end = input.find_or_end('\n')
  if end < input.size and is_empty_line(input[..end + 1]) {
    end + 1 + gap(input[end + 1..])
  } else {
    0
  }
}

// Where the next line that isn't empty starts, after the first, or the input's size if there's
// none.
pub spec fn next_start(input: [u8]) -> Int {
  end = input.find_or_end('\n')
  if end < input.size { end + 1 + gap(input[end + 1..]) } else { end }
}

// The unfolded lines of some input that starts inside a line, so that its first is never skipped.
pub spec fn unfolded(input: [u8]) -> List<List<u8>> {
  decreases input.size
  claim result.size >= 1

  piece = without_crs(input[..input.find_or_end('\n')])
  next = next_start(input)
  if next == input.size { return [piece] }
  if input[next] is ' ' | '\t' { return prefixed(piece, unfolded(input[next + 1..])) }
  [piece] + unfolded(input[next..])
}

// The unfolded lines of a file, without its empty ones.
pub spec fn lines_in(input: [u8]) -> List<List<u8>> {
  if gap(input) == input.size { [] } else { unfolded(input[gap(input)..]) }
}

// Some lines, with `start` in front of the first.
pub spec fn prefixed(start: [u8], lines: [List<u8>]) -> List<List<u8>> {
  require lines.size >= 1
  claim result.size == lines.size

  [start + lines[0]] + lines[1..]
}

// Where the LF that ends the first unfolded line is, or the input's size if there's none.
pub spec fn line_end(input: [u8]) -> Int {
  decreases input.size
  claim 0 <= result <= input.size

  next = next_start(input)
  if input.get(next) is some(' ' | '\t') { return next + 1 + line_end(input[next + 1..]) }
  input.find_or_end('\n')
}

pub spec fn count_breaks(input: [u8]) -> Int { input.count(byte => byte == '\n') }

// An unfolded line, and the numbers that an editor shows for its first and last parts.
pub spec data Numbered { bytes: [u8], first: Int, last: Int }

// The unfolded lines of some input, which comes after `lines_before` lines of a file.
pub spec fn numbered(input: [u8], lines_before: Int) -> List<Numbered> {
  decreases input.size

  if input.size == 0 { return [] }
  if gap(input) > 0 {
    return numbered(input[input.find_or_end('\n') + 1..], lines_before + 1)
  }

  end = line_end(input)
  first = lines_before + 1
  last = first + count_breaks(input[..end])
  line = Numbered { bytes: unfolded(input)[0], first, last }
  [line] + if end < input.size { numbered(input[end + 1..], last) } else { [] }
}

// A line break, and the space or tab that marks a folded part.
pub spec fn is_fold(fold: [u8]) -> Bool {
  fold == ['\r', '\n', ' ']
    or fold == ['\r', '\n', '\t']
    or fold == ['\n', ' ']
    or fold == ['\n', '\t']
}

pub spec fn ends_inside_line(before: [u8]) -> Bool {
  before.size > 0 and before[before.size - 1] is not '\r' | '\n'
}

pub spec fn is_whole_lines(input: [u8]) -> Bool { input.size == 0 or input[input.size - 1] == '\n' }

// Whole lines, and then something that isn't a folded part of them. Empty ones have no such part.
pub spec fn is_line_start(before: [u8], after: [u8]) -> Bool {
  is_whole_lines(before)
    and (gap(before) == before.size or after.get(gap(after)) is not some(' ' | '\t'))
}
