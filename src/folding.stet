// Folds long lines, so that none is over the byte limit.

import ./proofs/unfolding_proofs
import ./unfolding_rules { gap, is_empty_line, lines_in, next_start, unfolded }

// The most bytes that a written line may have, without its line break. A folded part needs room
// for its space and a character of four bytes.
pub type LineLimit = Int where it >= 5

// Text with no CR or LF in it, so that no reader could take it for more than one line.
pub spec fn is_one_line(text: [u8]) -> Bool {
  every byte in text { byte != '\r' and byte != '\n' }
}

// Every line ends with CR LF, isn't empty, and has at most `limit` bytes before that.
pub spec fn lines_fit(text: [u8], limit: Int) -> Bool {
  decreases text.size

  if text.size == 0 { return true }
  end = text.find_or_end('\n')
  0 < end < text.size
    and text[end - 1] == '\r'
    and not is_empty_line(text[..end + 1])
    and end - 1 <= limit
    and lines_fit(text[end + 1..], limit)
}

// Text that's built a line at a time.
pub type Folder { pub readonly limit: LineLimit, text: Text }
  claim lines_fit(@text, @limit)
  claim @text.size == 0 or @text[@text.size - 1] == '\n'
  claim every line in lines_in(@text) { is_utf8(line) }

// The lines that a reader gets by unfolding the text.
pub spec fn Folder.lines(self) -> List<List<u8>> { lines_in(@text) }

pub fn Folder.new(limit: LineLimit) -> Folder {
  claim result.limit == limit, result.lines() == []

  Folder { limit, text: "" }
}

// It isn't empty, has no line break, and doesn't start as a folded part does.
pub spec fn stands_alone(line: [u8]) -> Bool {
  line.size > 0 and is_one_line(line) and line[0] is not ' ' | '\t'
}

// What goes on a line that has `room` bytes for it. A fold never falls inside a character, since
// other readers may decode before they unfold.
fn first_piece(text: Str, room: Int, is_quoted_printable: Bool) -> Str {
  proved require room >= 4, text.size > 0
  claim 0 < result.size <= min(room, text.size), text.is_boundary(result.size)
  claim result.bytes == text.bytes[..result.size]

  piece = text.first_bytes(room)
  if not is_quoted_printable or piece.size == text.size { return piece }

  // Other readers take a fold after = for a soft break. Only a line of nothing else may end so.
  shorter = piece.trim_end_chars("=")
  if shorter.is_empty() { piece } else { shorter }
}

// Adds a line and its CR LF.
pub fn Folder.add_line(edit self, line: Str, is_quoted_printable: Bool = false) {
  proved require stands_alone(line)
  claim @limit == old @limit
  claim @lines() == (old self).lines() + [line.bytes]

  var piece = first_piece(line, @limit, is_quoted_printable)
  var rest = line[piece.size..]

  // The first piece fits the limit as each later one does, and starts a line of its own.
  proof one_more_line(@text, piece, @limit)
  proof piece_starts_line(@text, piece)
  @text.add("{piece}\r\n")
  while not rest.is_empty() {
    spec done = line.size - rest.size

    invariant 0 <= done and rest.bytes == line.bytes[done..]
    invariant unfolded(@text) == (old self).lines() + [line.bytes[..done]]
    decreases rest.size

    piece = first_piece(rest, @limit - 1, is_quoted_printable)
    rest = rest[piece.size..]
    proof one_more_line(@text, [' '] + piece.bytes, @limit)
    proof piece_extends_line(@text, piece)
    @text.add(" {piece}\r\n")
  }
}

pub fn Folder.finish(take self) -> Text {
  claim lines_fit(result, old @limit)
  claim lines_in(result) == (old self).lines()
  claim every line in lines_in(result) { is_utf8(line) }

  @text
}

proof fn one_more_line(text: [u8], line: [u8], limit: Int) {
  require lines_fit(text, limit), is_one_line(line), 0 < line.size <= limit
  decreases text.size
  claim lines_fit(text + line + ['\r', '\n'], limit)

  if text.size > 0 {
    end = text.find_or_end('\n')
    one_more_line(text[end + 1..], line, limit)
  }
}

proof fn piece_unfolds_to_itself(piece: [u8]) {
  require is_one_line(piece)
  claim unfolded(piece + ['\r', '\n']) == [piece]
}

proof fn piece_starts_line(text: [u8], piece: [u8]) {
  require text.size == 0 or text[text.size - 1] == '\n', stands_alone(piece)
  decreases text.size
  claim unfolded(text + piece + ['\r', '\n'])
    == (if text.size == 0 { [] } else { unfolded(text) }) + [piece]

  piece_unfolds_to_itself(piece)
  if text.size > 0 {
    prove gap(piece + ['\r', '\n']) == 0
    unfolding_proofs.next_start_moves(text, piece + ['\r', '\n'])
    next = next_start(text)
    piece_starts_line(
      text[if text.get(next) is some(' ' | '\t') { next + 1 } else { next }..],
      piece,
    )
  }
}

proof fn piece_extends_line(text: [u8], piece: [u8]) {
  require text.size > 0, text[text.size - 1] == '\n', is_one_line(piece)
  decreases text.size

  spec lines = unfolded(text)
  claim unfolded(text + [' '] + piece + ['\r', '\n'])
    == lines[..lines.size - 1] + [lines[lines.size - 1] + piece]

  piece_unfolds_to_itself(piece)
  prove gap([' '] + piece + ['\r', '\n']) == 0
  unfolding_proofs.next_start_moves(text, [' '] + piece + ['\r', '\n'])
  next = next_start(text)
  if next < text.size {
    piece_extends_line(text[if text[next] is ' ' | '\t' { next + 1 } else { next }..], piece)
  }
}
