// The spaces and tabs that may come after the = of a soft break, or around QUOTED-PRINTABLE.

pub const chars = ascii_set(" \t")

pub spec fn is_padding(text: [u8]) -> Bool {
  every byte in text { byte is ' ' | '\t' }
}

// It has an = that only spaces and tabs follow.
pub spec fn has_final_equals(text: [u8]) -> Bool {
  decreases text.size
  claim if result { text.has('=') }

  last = text.last() else return false
  last == '=' or (last is ' ' | '\t' and has_final_equals(text[..text.size - 1]))
}

pub fn ends_with_equals(text: [u8]) -> Bool {
  claim result == has_final_equals(text)

  kept = text.trim_end_chars(chars)
  proof ending_of_both(kept, text[kept.size..])
  kept.last() == '='
}

pub proof fn ending_of_both(start: [u8], end: [u8]) {
  decreases end.size
  claim has_final_equals(start + end)
    == (has_final_equals(end) or (is_padding(end) and has_final_equals(start)))

  if end.size > 0 { ending_of_both(start, end[..end.size - 1]) }
}
