// Why a fold or an empty line does no harm, and why lines keep their own numbers.

import ../rules/unfolding_rules {
  count_breaks, ends_inside_line, gap, is_empty_line, is_fold, is_line_start, is_whole_lines,
  line_end, lines_in, next_start, numbered, prefixed, unfolded, without_crs,
}

// For each unfolded line, whether another comes straight after it, with no empty line between.
pub spec fn adjoining(input: [u8]) -> List<Bool> {
  decreases input.size

  next = next_start(input)
  if next == input.size { return [false] }
  if input[next] is ' ' | '\t' { return adjoining(input[next + 1..]) }
  [next == input.find_or_end('\n') + 1] + adjoining(input[next..])
}

pub spec fn adjoining_in(input: [u8]) -> List<Bool> {
  if gap(input) == input.size { [] } else { adjoining(input[gap(input)..]) }
}

pub proof fn fold_is_removed(before: [u8], fold: [u8], after: [u8]) {
  require ends_inside_line(before), is_fold(fold)
  claim lines_in(before + fold + after) == lines_in(before + after)
  claim adjoining_in(before + fold + after) == adjoining_in(before + after)

  gap_stays(before, fold + after)
  later_fold_is_removed(before[gap(before)..], fold, after)
}

proof fn later_fold_is_removed(before: [u8], fold: [u8], after: [u8]) {
  require before.size == 0 or ends_inside_line(before), is_fold(fold)
  decreases before.size
  claim unfolded(before + fold + after) == unfolded(before + after)
  claim adjoining(before + fold + after) == adjoining(before + after)

  end = before.find_or_end('\n')
  if end == before.size {
    fold_ends_first_piece(before, fold, after)
    start_is_kept(before, after)
  } else {
    gap_stays(before[end + 1..], fold + after)
    gap_stays(before[end + 1..], after)
    next = next_start(before)
    prove next_start(before + fold + after) == next and next_start(before + after) == next
    later_fold_is_removed(
      before[if before[next] is ' ' | '\t' { next + 1 } else { next }..],
      fold,
      after,
    )
  }
}

// Input that has more than empty lines and CRs starts with the same gap, whatever follows it.
proof fn gap_stays(before: [u8], after: [u8]) {
  require ends_inside_line(before)
  decreases before.size
  claim gap(before + after) == gap(before) < before.size

  end = before.find_or_end('\n')
  if end < before.size { gap_stays(before[end + 1..], after) }
}

// A gap goes on past whole lines only if they're all empty.
proof fn gaps_add(before: [u8], after: [u8]) {
  require is_whole_lines(before)
  decreases before.size
  claim gap(before + after)
    == if gap(before) == before.size { before.size + gap(after) } else { gap(before) }

  if before.size > 0 {
    end = before.find_or_end('\n')
    gaps_add(before[end + 1..], after)
  }
}

pub proof fn empty_line_is_removed(before: [u8], empty: [u8], after: [u8]) {
  require is_whole_lines(before), is_empty_line(empty)
  claim lines_in(before + empty + after) == lines_in(before + after)

  gaps_add(before, empty + after)
  if gap(before) < before.size {
    later_empty_line_is_removed(before[gap(before)..], empty, after)
  }
}

proof fn later_empty_line_is_removed(before: [u8], empty: [u8], after: [u8]) {
  require before.last() == '\n', is_empty_line(empty)
  decreases before.size
  claim unfolded(before + empty + after) == unfolded(before + after)

  next_start_moves(before, empty + after)
  next_start_moves(before, after)
  next = next_start(before)
  if next < before.size {
    later_empty_line_is_removed(
      before[if before[next] is ' ' | '\t' { next + 1 } else { next }..],
      empty,
      after,
    )
  }
}

// What follows whole lines only matters if all but the first of them are empty.
pub proof fn next_start_moves(before: [u8], after: [u8]) {
  require before.last() == '\n'
  claim (before + after).find_or_end('\n') == before.find_or_end('\n') < before.size
  claim next_start(before + after)
    == if next_start(before) == before.size { before.size + gap(after) } else { next_start(before) }

  gaps_add(before[before.find_or_end('\n') + 1..], after)
}

proof fn fold_ends_first_piece(before: [u8], fold: [u8], after: [u8]) {
  require not before.has('\n'), before.size == 0 or ends_inside_line(before), is_fold(fold)
  claim unfolded(before + fold + after) == prefixed(before, unfolded(after))
  claim adjoining(before + fold + after) == adjoining(after)

  folded = before + fold + after
  end = before.size + fold.size - 2
  prove folded.find_or_end('\n') == end
  prove without_crs(folded[..end]) == before
  prove gap(folded[end + 1..]) == 0
}

pub proof fn start_is_kept(before: [u8], after: [u8]) {
  require not before.has('\n'), before.size == 0 or ends_inside_line(before)
  claim unfolded(before + after) == prefixed(before, unfolded(after))
  claim adjoining(before + after) == adjoining(after)

  plain = before + after
  end = after.find_or_end('\n')
  prove without_crs(plain[..before.size + end]) == before + without_crs(after[..end])
}

pub proof fn first_line_comes_off(input: [u8]) {
  decreases input.size
  claim unfolded(input)[1..]
    == if line_end(input) < input.size { lines_in(input[line_end(input) + 1..]) } else { [] }

  next = next_start(input)
  if input.get(next) is some(' ' | '\t') { first_line_comes_off(input[next + 1..]) }
}

pub proof fn numbering_keeps_lines(input: [u8], lines_before: Int) {
  decreases input.size
  claim numbered(input, lines_before).map(line => line.bytes) == lines_in(input)

  if gap(input) > 0 {
    numbering_keeps_lines(input[input.find_or_end('\n') + 1..], lines_before + 1)
  } else {
    end = line_end(input)
    first_line_comes_off(input)
    if end < input.size {
      numbering_keeps_lines(input[end + 1..], lines_before + 1 + count_breaks(input[..end]))
    }
  }
}

// From `at` to the next line that isn't empty, there's one line's LF, and then those of the gap.
pub proof fn breaks_add_up(input: [u8], at: Int) {
  require 0 <= at <= input.size

  spec end = at + input[at..].find_or_end('\n')
  claim count_breaks(input[..end]) == count_breaks(input[..at])
  claim if end < input.size {
    later = input[end + 1..]
    count_breaks(input[..at + next_start(input[at..])])
      == count_breaks(input[..at]) + 1 + count_breaks(later[..gap(later)])
  }
}

// Empty lines are counted, and have no other effect.
pub proof fn numbering_skips_gap(input: [u8], lines_before: Int) {
  spec rest = input[gap(input)..]

  decreases input.size

  claim gap(rest) == 0
  claim numbered(input, lines_before)
    == numbered(rest, lines_before + count_breaks(input[..gap(input)]))

  if gap(input) > 0 {
    numbering_skips_gap(input[input.find_or_end('\n') + 1..], lines_before + 1)
  }
}

proof fn first_line_stays(before: [u8], after: [u8]) {
  require before.last() == '\n', after.get(gap(after)) is not some(' ' | '\t')
  decreases before.size
  claim line_end(before) < before.size, before[line_end(before)] == '\n'
  claim line_end(before + after) == line_end(before)
  claim unfolded(before + after)[0] == unfolded(before)[0]

  next_start_moves(before, after)
  next = next_start(before)
  if before.get(next) is some(' ' | '\t') { first_line_stays(before[next + 1..], after) }
}

pub proof fn numbering_goes_on(before: [u8], after: [u8], lines_before: Int) {
  require is_line_start(before, after)
  decreases before.size
  claim numbered(before + after, lines_before)
    == numbered(before, lines_before) + numbered(after, lines_before + count_breaks(before))

  gaps_add(before, after)
  if gap(before) > 0 {
    numbering_goes_on(before[before.find_or_end('\n') + 1..], after, lines_before + 1)
  } else if before.size > 0 {
    end = line_end(before)
    first_line_stays(before, after)
    numbering_goes_on(before[end + 1..], after, lines_before + 1 + count_breaks(before[..end]))
  }
}
