// What a written line has to be like.

import ./unfolding_rules { is_empty_line }

// Text with no CR or LF in it, so that no reader could take it for more than one line.
pub spec fn is_one_line(text: [u8]) -> Bool {
  every byte in text { byte != '\r' and byte != '\n' }
}

// Every line ends with CR LF, isn't empty, and has at most `limit` bytes before that.
pub spec fn lines_fit(text: [u8], limit: Int) -> Bool {
  decreases text.size

  if text.size == 0 { return true }
  end = text.find_or_end('\n')
  0 < end < text.size
    and text[end - 1] == '\r'
    and not is_empty_line(text[..end + 1])
    and end - 1 <= limit
    and lines_fit(text[end + 1..], limit)
}

// It isn't empty, has no line break, and doesn't start as a folded part does.
pub spec fn stands_alone(line: [u8]) -> Bool {
  line.size > 0 and is_one_line(line) and line[0] is not ' ' | '\t'
}
