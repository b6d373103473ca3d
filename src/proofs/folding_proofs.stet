// Why folded lines fit the limit, and unfold to what they were.

import ../rules/folding_rules { is_one_line, lines_fit, stands_alone }
import ../rules/unfolding_rules { gap, next_start, unfolded }
import ./unfolding_proofs

pub proof fn one_more_line(text: [u8], line: [u8], limit: Int) {
  require lines_fit(text, limit), is_one_line(line), 0 < line.size <= limit
  decreases text.size
  claim lines_fit(text + line + ['\r', '\n'], limit)

  if text.size > 0 {
    end = text.find_or_end('\n')
    one_more_line(text[end + 1..], line, limit)
  }
}

proof fn piece_unfolds_to_itself(piece: [u8]) {
  require is_one_line(piece)
  claim unfolded(piece + ['\r', '\n']) == [piece]
}

pub proof fn piece_starts_line(text: [u8], piece: [u8]) {
  require text.size == 0 or text[text.size - 1] == '\n', stands_alone(piece)
  decreases text.size
  claim unfolded(text + piece + ['\r', '\n'])
    == (if text.size == 0 { [] } else { unfolded(text) }) + [piece]

  piece_unfolds_to_itself(piece)
  if text.size > 0 {
    prove gap(piece + ['\r', '\n']) == 0
    unfolding_proofs.next_start_moves(text, piece + ['\r', '\n'])
    next = next_start(text)
    piece_starts_line(
      text[if text.get(next) is some(' ' | '\t') { next + 1 } else { next }..],
      piece,
    )
  }
}

pub proof fn piece_extends_line(text: [u8], piece: [u8]) {
  require text.size > 0, text[text.size - 1] == '\n', is_one_line(piece)
  decreases text.size

  spec lines = unfolded(text)
  claim unfolded(text + [' '] + piece + ['\r', '\n'])
    == lines[..lines.size - 1] + [lines[lines.size - 1] + piece]

  piece_unfolds_to_itself(piece)
  prove gap([' '] + piece + ['\r', '\n']) == 0
  unfolding_proofs.next_start_moves(text, [' '] + piece + ['\r', '\n'])
  next = next_start(text)
  if next < text.size {
    piece_extends_line(text[if text[next] is ' ' | '\t' { next + 1 } else { next }..], piece)
  }
}
