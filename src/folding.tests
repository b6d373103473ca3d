import ./unfolding

fn folded(line: Str, limit: LineLimit) -> Text {
  var folder = Folder.new(limit)
  folder.add_line(line)
  folder.finish()
}

test folded {
  "A:123", 5      => "A:123\r\n"
  "A:1234", 5     => "A:123\r\n 4\r\n"
  "A:1234567", 5  => "A:123\r\n 4567\r\n"
  "A:12345678", 5 => "A:123\r\n 4567\r\n 8\r\n"
  "A:123 4", 5    => "A:123\r\n  4\r\n"
  "A:😀😀", 5     => "A:\r\n 😀\r\n 😀\r\n"
  "A:€é", 6       => "A:€\r\n é\r\n"
}

test "the largest limit folds nothing" { expect folded("A:123", Int.max_value()) == "A:123\r\n" }

test "a folded line fits the limit, and unfolds to itself" (text: Text, extra: u8) {
  line = "A:" + text.replace("\r", "é").replace("\n", "😀").repeat(3)
  limit = 5 + Int(extra) % 80
  written = folded(line, limit)
  expect written.split_text("\r\n").all(each_line => each_line.size <= limit)
  expect unfolding.lines(written).map(each_line => each_line.bytes) == [copy line.bytes]
}
