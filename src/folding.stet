// Folds long lines, so that none is over the byte limit.

import ./proofs/folding_proofs { one_more_line, piece_extends_line, piece_starts_line }
import ./rules/folding_rules { lines_fit, stands_alone }
import ./rules/unfolding_rules { lines_in, unfolded }

// The most bytes that a written line may have, without its line break. A folded part needs room
// for its space and a character of four bytes.
pub type LineLimit = Int where it >= 5

// Text that's built a line at a time.
pub type Folder { pub readonly limit: LineLimit, text: Text }
  claim lines_fit(@text, @limit)
  claim @text.size == 0 or @text[@text.size - 1] == '\n'
  claim every line in lines_in(@text) { is_utf8(line) }

// The lines that a reader gets by unfolding the text.
pub spec fn Folder.lines(self) -> List<List<u8>> { lines_in(@text) }

pub fn Folder.new(limit: LineLimit) -> Folder {
  claim result.limit == limit, result.lines() == []

  Folder { limit, text: "" }
}

// What goes on a line that has `room` bytes for it. A fold never falls inside a character, since
// other readers may decode before they unfold.
fn first_piece(text: Str, room: Int, is_quoted_printable: Bool) -> Str {
  proved require room >= 4, text.size > 0
  claim 0 < result.size <= min(room, text.size), text.is_boundary(result.size)
  claim result.bytes == text.bytes[..result.size]

  piece = text.first_bytes(room)
  if not is_quoted_printable or piece.size == text.size { return piece }

  // Other readers take a fold after = for a soft break. Only a line of nothing else may end so.
  shorter = piece.trim_end_chars("=")
  if shorter.is_empty() { piece } else { shorter }
}

// Adds a line and its CR LF.
pub fn Folder.add_line(edit self, line: Str, is_quoted_printable: Bool = false) {
  proved require stands_alone(line)
  claim @limit == old @limit
  claim @lines() == (old self).lines() + [line.bytes]

  var piece = first_piece(line, @limit, is_quoted_printable)
  var rest = line[piece.size..]

  // The first piece fits the limit as each later one does, and starts a line of its own.
  proof one_more_line(@text, piece, @limit)
  proof piece_starts_line(@text, piece)
  @text.add("{piece}\r\n")
  while not rest.is_empty() {
    spec done = line.size - rest.size

    invariant 0 <= done and rest.bytes == line.bytes[done..]
    invariant unfolded(@text) == (old self).lines() + [line.bytes[..done]]
    decreases rest.size

    piece = first_piece(rest, @limit - 1, is_quoted_printable)
    rest = rest[piece.size..]
    proof one_more_line(@text, [' '] + piece.bytes, @limit)
    proof piece_extends_line(@text, piece)
    @text.add(" {piece}\r\n")
  }
}

pub fn Folder.finish(take self) -> Text {
  claim lines_fit(result, old @limit)
  claim lines_in(result) == (old self).lines()
  claim every line in lines_in(result) { is_utf8(line) }

  @text
}
