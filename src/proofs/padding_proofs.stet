// Whether two texts end with = once they're joined.

import ../rules/padding_rules { has_final_equals, is_padding }

pub proof fn ending_of_both(start: [u8], end: [u8]) {
  decreases end.size
  claim has_final_equals(start + end)
    == (has_final_equals(end) or (is_padding(end) and has_final_equals(start)))

  if end.size > 0 { ending_of_both(start, end[..end.size - 1]) }
}
