// The spaces and tabs that may come after the = of a soft break, or around QUOTED-PRINTABLE.

import ./proofs/padding_proofs { ending_of_both }
import ./rules/padding_rules { has_final_equals }

pub const chars = ascii_set(" \t")

pub fn ends_with_equals(text: [u8]) -> Bool {
  claim result == has_final_equals(text)

  kept = text.trim_end_chars(chars)

  // What was trimmed is all padding, so it makes no difference.
  proof ending_of_both(kept, text[kept.size..])
  kept.last() == '='
}
