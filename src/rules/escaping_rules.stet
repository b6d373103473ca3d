// What escaping and splitting mean, a byte at a time.

pub spec fn escaped(text: [u8]) -> [u8] {
  decreases text.size
  claim (result.size == 0) == (text.size == 0)

  first = text.first() else return []
  rest = escaped(text[1..])
  if first == '\r' and text.get(1) == '\n' { return rest }
  if first is '\r' | '\n' { return ['\\', 'n'] + rest }
  if first is '\\' | ',' | ';' { ['\\', first] + rest } else { [first] + rest }
}

pub spec fn unescaped(written: [u8]) -> [u8] {
  decreases written.size

  first = written.first() else return []
  if first == '\\' and written.size > 1 {
    if written[1] is 'n' | 'N' { return ['\n'] + unescaped(written[2..]) }
    if written[1] is '\\' | ',' | ';' | ':' { return [written[1]] + unescaped(written[2..]) }
  }

  [first] + unescaped(written[1..])
}

// How many bytes come before the first separator that isn't escaped.
pub spec fn part_size(written: [u8], separator: u8) -> Int {
  decreases written.size
  claim 0 <= result <= written.size
  claim result == written.size or written[result] == separator

  if written.size == 0 or written[0] == separator { return 0 }
  step = if written[0] == '\\' and written.size > 1 { 2 } else { 1 }
  step + part_size(written[step..], separator)
}

pub spec fn parts_of(written: [u8], separator: u8) -> List<List<u8>> {
  decreases written.size

  end = part_size(written, separator)
  [written[..end]] + if end < written.size { parts_of(written[end + 1..], separator) } else { [] }
}

pub spec fn joined(parts: [List<u8>], separator: u8) -> [u8] {
  decreases parts.size

  if parts.size == 0 { return [] }
  if parts.size == 1 { parts[0] } else { parts[0] + [separator] + joined(parts[1..], separator) }
}

pub spec fn bytes_of(items: [Text]) -> List<List<u8>> { items.map(item => item.bytes) }

pub spec fn escaped_items(items: [Text]) -> List<List<u8>> { items.map(item => escaped(item)) }

pub spec fn written_list(items: [Text]) -> [u8] { joined(escaped_items(items), ',') }

pub spec fn written_lists(fields: [List<Text>]) -> List<List<u8>> {
  fields.map(field => written_list(field))
}

pub spec fn written_fields(fields: [List<Text>]) -> [u8] { joined(written_lists(fields), ';') }

pub spec fn items_in(written: [u8]) -> List<List<u8>> {
  if written.size == 0 { [] } else { parts_of(written, ',').map(part => unescaped(part)) }
}

pub spec fn fields_in(written: [u8]) -> List<List<List<u8>>> {
  parts_of(written, ';').map(part => items_in(part))
}

// A CR is written as a line break, and a list of one empty item is written as an empty list.
pub spec fn is_exact_list(items: [Text]) -> Bool {
  not (items.size == 1 and items[0].size == 0) and every item in items { not item.bytes.has('\r') }
}
