// Folds long lines, so that none is over the byte limit.

// The most bytes that a written line may have, without its line break. A continuation needs room
// for its space and a character of four bytes.
pub type LineLimit = Int where it >= 5

// Text with no CR or LF in it, so that no reader could take it for more than one line.
pub spec fn is_one_line(text: [u8]) -> Bool {
  every byte in text { byte != '\r' and byte != '\n' }
}

// Text that's built a line at a time.
pub type Folder { limit: LineLimit, text: Text }

pub fn Folder.new(limit: LineLimit) -> Folder { Folder { limit, text: "" } }

// Adds a line and its CR LF. A fold never falls inside a character, since other readers may decode
// before they unfold.
pub fn Folder.add_line(edit self, line: Str) {
  proved require is_one_line(line)

  var piece = line.first_bytes(@limit)
  var rest = line[piece.size..]
  @text.add("{piece}\r\n")
  while not rest.is_empty() {
    piece = rest.first_bytes(@limit - 1)
    rest = rest[piece.size..]
    @text.add(" {piece}\r\n")
  }
}

pub fn Folder.finish(take self) -> Text { @text }
