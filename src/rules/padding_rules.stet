// When a text counts as ending with =.

pub spec fn is_padding(text: [u8]) -> Bool {
  every byte in text { byte is ' ' | '\t' }
}

// It has an = that only spaces and tabs follow.
pub spec fn has_final_equals(text: [u8]) -> Bool {
  decreases text.size
  claim if result { text.has('=') }

  last = text.last() else return false
  last == '=' or (last is ' ' | '\t' and has_final_equals(text[..text.size - 1]))
}
