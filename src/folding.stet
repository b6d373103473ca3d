// Folds long lines, so that none is over the byte limit.

// The most bytes that a written line may have, without its line break. A continuation needs room
// for its space and a character of four bytes.
pub type LineLimit = Int where it >= 5

// Text with no CR or LF in it, so that no reader could take it for more than one line.
pub spec fn is_one_line(text: [u8]) -> Bool {
  every byte in text { byte != '\r' and byte != '\n' }
}

// Every line ends with CR LF, and has at most `limit` bytes before that.
pub spec fn lines_fit(text: [u8], limit: Int) -> Bool {
  decreases text.size

  if text.size == 0 { return true }
  end = text.find_or_end('\n')
  0 < end < text.size
    and text[end - 1] == '\r'
    and end - 1 <= limit
    and lines_fit(text[end + 1..], limit)
}

// Text that's built a line at a time.
pub type Folder { pub readonly limit: LineLimit, text: Text }
  claim lines_fit(@text, @limit)

pub fn Folder.new(limit: LineLimit) -> Folder { Folder { limit, text: "" } }

// Adds a line and its CR LF. A fold never falls inside a character, since other readers may decode
// before they unfold.
pub fn Folder.add_line(edit self, line: Str) {
  proved require is_one_line(line)
  claim @limit == old @limit

  var piece = line.first_bytes(@limit)
  var rest = line[piece.size..]
  proof one_more_line(@text, piece, @limit)
  @text.add("{piece}\r\n")
  while not rest.is_empty() {
    piece = rest.first_bytes(@limit - 1)
    rest = rest[piece.size..]
    proof one_more_line(@text, [' '] + piece.bytes, @limit)
    @text.add(" {piece}\r\n")
  }
}

pub fn Folder.finish(take self) -> Text {
  claim lines_fit(result, old @limit)

  @text
}

proof fn one_more_line(text: [u8], line: [u8], limit: Int) {
  require lines_fit(text, limit), is_one_line(line), line.size <= limit
  decreases text.size
  claim lines_fit(text + line + ['\r', '\n'], limit)

  if text.size > 0 {
    end = text.find_or_end('\n')
    one_more_line(text[end + 1..], line, limit)
  }
}
