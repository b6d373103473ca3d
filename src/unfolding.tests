fn unfolded(input: [u8]) -> List<Text> { lines(input).map(line => line.bytes.utf8_lossy()) }

test unfolded {
  ""                  => []
  "A:1"               => ["A:1"]
  "A:1\r\nB:2\r\n"    => ["A:1", "B:2"]
  "A:1\nB:2\r\r\nC:3" => ["A:1", "B:2", "C:3"]
  "A:1\r\n 2\n\t3"    => ["A:123"]
  "A:1\r\n  2"        => ["A:1 2"]
  "A:1\r\n \r\n 2"    => ["A:12"]
  "A:1\r\n "          => ["A:1"]
  "A:1\r\n\r\nB:2"    => ["A:1", "B:2"]
  "A:1\n\n\r\r\n 2"   => ["A:12"]
  "A:1\n \n\n 2"      => ["A:12"]
  "A:1\n\n\r 2"       => ["A:1", "\r 2"]
  "\n\r\n"            => []
  "\n\r\n A:1"        => [" A:1"]
  "A:1\r2"            => ["A:1\r2"]
  " A:1"              => [" A:1"]
}

test "lines keep the numbers that they had before unfolding" {
  numbers = lines("A:1\r\n 2\r\n 3\r\n\r\nB:4\r\n 5\r\n").map(line => (line.first, line.last))
  expect numbers == [(1, 3), (5, 6)]
}

test "an empty line and an indented one aren't a line that's folded before its first byte" {
  fold = each("\r\n ", "\r\n\t", "\n ")
  expect unfolded("{fold}N:é") == ["{fold.last_bytes(1)}N:é"]
  expect unfolded("A:1\r\n{fold}N:é") == ["A:1N:é"]
}

test "a fold may fall after any byte, even inside a character" {
  line = "N:é€😀"
  at = each(1..=line.size)
  fold = each("\r\n ", "\r\n\t", "\n ", "\r\n\r\n ")
  expect unfolded(concat([line.bytes[..at], fold, line.bytes[at..], "\r\n"])) == [line]
}
