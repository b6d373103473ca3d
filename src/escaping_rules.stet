// What escaping and splitting mean, a byte at a time, and why they undo each other. This is only
// for proofs.

pub spec fn escaped(text: [u8]) -> [u8] {
  decreases text.size
  claim (result.size == 0) == (text.size == 0)

  first = text.first() else return []
  rest = escaped(text[1..])
  if first == '\r' and text.get(1) == '\n' { return rest }
  if first is '\r' | '\n' { return ['\\', 'n'] + rest }
  if first is '\\' | ',' | ';' { ['\\', first] + rest } else { [first] + rest }
}

pub spec fn unescaped(written: [u8]) -> [u8] {
  decreases written.size

  first = written.first() else return []
  if first == '\\' and written.size > 1 {
    if written[1] is 'n' | 'N' { return ['\n'] + unescaped(written[2..]) }
    if written[1] is '\\' | ',' | ';' | ':' { return [written[1]] + unescaped(written[2..]) }
  }

  [first] + unescaped(written[1..])
}

pub proof fn unescaping_undoes_escaping(text: [u8]) {
  require not text.has('\r')
  decreases text.size
  claim unescaped(escaped(text)) == text

  if text.size > 0 { unescaping_undoes_escaping(text[1..]) }
}

// How many bytes come before the first separator that isn't escaped.
pub spec fn part_size(written: [u8], separator: u8) -> Int {
  decreases written.size
  claim 0 <= result <= written.size
  claim result == written.size or written[result] == separator

  if written.size == 0 or written[0] == separator { return 0 }
  step = if written[0] == '\\' and written.size > 1 { 2 } else { 1 }
  step + part_size(written[step..], separator)
}

pub spec fn parts_of(written: [u8], separator: u8) -> List<List<u8>> {
  decreases written.size

  end = part_size(written, separator)
  [written[..end]] + if end < written.size { parts_of(written[end + 1..], separator) } else { [] }
}

pub spec fn joined(parts: [List<u8>], separator: u8) -> [u8] {
  decreases parts.size

  if parts.size == 0 { return [] }
  if parts.size == 1 { parts[0] } else { parts[0] + [separator] + joined(parts[1..], separator) }
}

// It has no separator that isn't escaped, and no backslash that would escape what follows it.
pub spec fn is_one_part(written: [u8], separator: u8) -> Bool {
  decreases written.size

  first = written.first() else return true
  if first == separator { return false }
  if first != '\\' { return is_one_part(written[1..], separator) }
  written.size > 1 and is_one_part(written[2..], separator)
}

pub proof fn escaped_is_one_part(text: [u8], separator: u8) {
  require separator is ',' | ';'
  decreases text.size
  claim is_one_part(escaped(text), separator)

  if text.size > 0 { escaped_is_one_part(text[1..], separator) }
}

// A search for a separator passes over a whole part, whatever follows it.
proof fn part_is_passed_over(part: [u8], rest: [u8], separator: u8) {
  require is_one_part(part, separator)
  decreases part.size
  claim part_size(part + rest, separator) == part.size + part_size(rest, separator)
  claim is_one_part(part + rest, separator) == is_one_part(rest, separator)

  if part.size > 0 {
    step = if part[0] == '\\' { 2 } else { 1 }
    part_is_passed_over(part[step..], rest, separator)
  }
}

pub proof fn splitting_undoes_joining(parts: [List<u8>], separator: u8) {
  require parts.size > 0, every part in parts { is_one_part(part, separator) }
  decreases parts.size
  claim parts_of(joined(parts, separator), separator) == parts

  if parts.size == 1 {
    part_is_passed_over(parts[0], [], separator)
  } else {
    rest = joined(parts[1..], separator)
    part_is_passed_over(parts[0], [separator] + rest, separator)
    splitting_undoes_joining(parts[1..], separator)
  }
}

pub proof fn list_is_one_field(items: [List<u8>]) {
  require every item in items { is_one_part(item, ';') }
  decreases items.size
  claim is_one_part(joined(items, ','), ';')

  if items.size > 1 {
    rest = joined(items[1..], ',')
    list_is_one_field(items[1..])
    part_is_passed_over(items[0], [','] + rest, ';')
  }
}

pub proof fn one_more_part(parts: [List<u8>], count: Int, separator: u8) {
  require 0 <= count < parts.size
  decreases count
  claim joined(parts[..count + 1], separator)
    == joined(parts[..count], separator) + (if count > 0 { [separator] } else { [] }) + parts[count]

  if count > 1 { one_more_part(parts[1..], count - 1, separator) }
}

pub spec fn bytes_of(items: [Text]) -> List<List<u8>> { items.map(item => item.bytes) }

pub spec fn escaped_items(items: [Text]) -> List<List<u8>> { items.map(item => escaped(item)) }

pub spec fn written_list(items: [Text]) -> [u8] { joined(escaped_items(items), ',') }

pub spec fn written_lists(fields: [List<Text>]) -> List<List<u8>> {
  fields.map(field => written_list(field))
}

pub spec fn written_fields(fields: [List<Text>]) -> [u8] { joined(written_lists(fields), ';') }

pub spec fn items_in(written: [u8]) -> List<List<u8>> {
  if written.size == 0 { [] } else { parts_of(written, ',').map(part => unescaped(part)) }
}

pub spec fn fields_in(written: [u8]) -> List<List<List<u8>>> {
  parts_of(written, ';').map(part => items_in(part))
}

// A CR is written as a line break, and a list of one empty item is written as an empty list.
pub spec fn is_exact_list(items: [Text]) -> Bool {
  not (items.size == 1 and items[0].size == 0) and every item in items { not item.bytes.has('\r') }
}

pub proof fn list_reads_back(items: [Text]) {
  require is_exact_list(items)
  claim items_in(written_list(items)) == bytes_of(items)
  claim is_one_part(written_list(items), ';')

  parts = escaped_items(items)
  prove every i in 0..items.size {
    is_one_part(parts[i], ',')
      and is_one_part(parts[i], ';')
      and unescaped(parts[i]) == items[i].bytes
  } by {
    escaped_is_one_part(items[i], ',')
    escaped_is_one_part(items[i], ';')
    unescaping_undoes_escaping(items[i])
  }

  list_is_one_field(parts)
  if items.size > 0 { splitting_undoes_joining(parts, ',') }
}

pub proof fn fields_read_back(fields: [List<Text>]) {
  require fields.size > 0, every field in fields { is_exact_list(field) }
  claim fields_in(written_fields(fields)) == fields.map(field => bytes_of(field))

  parts = written_lists(fields)
  prove every i in 0..fields.size {
    is_one_part(parts[i], ';') and items_in(parts[i]) == bytes_of(fields[i])
  } by {
    list_reads_back(fields[i])
  }

  splitting_undoes_joining(parts, ';')
}
