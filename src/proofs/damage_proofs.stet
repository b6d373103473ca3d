// Why a file's numbered lines are in order, and say what its unnumbered ones do.

import ../properties { Table }
import ../rules/damage_rules { Placed, placed, placed_from, tokens_in }
import ../rules/nesting_rules { tokens_of }
import ../rules/soft_break_rules { content_lines, numbered_lines }
import ../rules/unfolding_rules { Numbered }
import ./soft_break_proofs
import ./unfolding_proofs

pub spec fn is_ascending(file: [Placed]) -> Bool {
  opaque

  every later in 0..file.size {
    every earlier in 0..later { file[earlier].first < file[later].first }
  }
}

proof fn placing_keeps_order(
  lines: [Numbered],
  last: Int,
  kinds: Table,
  vcard21: Bool,
  is_continuation: Bool,
) {
  spec file = placed_from(lines, kinds, vcard21, is_continuation)

  require soft_break_proofs.come_after(lines, last)
  decreases lines.size

  claim is_ascending(file), every line in file { line.first > last }

  if lines.size > 0 {
    placing_keeps_order(lines[1..], lines[0].last, kinds, vcard21, false)
    placing_keeps_order(lines[1..], lines[0].last, kinds, vcard21, true)
  }
}

pub proof fn numbers_ascend(input: [u8], kinds: Table, vcard21: Bool) {
  claim is_ascending(placed(numbered_lines(input, vcard21), kinds, vcard21))

  soft_break_proofs.numbering_keeps_order(input, 0)
  soft_break_proofs.joining_keeps_order(unfolding_rules.numbered(input, 0), 0)
  placing_keeps_order(numbered_lines(input, vcard21), 0, kinds, vcard21, false)
}

proof fn placing_keeps_tokens(
  lines: [Numbered],
  kinds: Table,
  vcard21: Bool,
  is_continuation: Bool,
) {
  decreases lines.size
  claim tokens_in(placed_from(lines, kinds, vcard21, is_continuation))
    == tokens_of(lines.map(line => line.bytes), kinds, vcard21)

  if lines.size > 0 {
    placing_keeps_tokens(lines[1..], kinds, vcard21, false)
    placing_keeps_tokens(lines[1..], kinds, vcard21, true)
  }
}

pub proof fn numbers_change_no_token(input: [u8], kinds: Table, vcard21: Bool) {
  claim tokens_in(placed(numbered_lines(input, vcard21), kinds, vcard21))
    == tokens_of(content_lines(input, vcard21), kinds, vcard21)

  unfolding_proofs.numbering_keeps_lines(input, 0)
  placing_keeps_tokens(numbered_lines(input, vcard21), kinds, vcard21, false)
}
