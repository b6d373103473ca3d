// Why unescaping and splitting undo escaping and joining.

import ../rules/escaping_rules {
  bytes_of, escaped, escaped_items, fields_in, is_exact_list, items_in, joined, part_size, parts_of,
  unescaped, written_fields, written_list, written_lists,
}

// It has no separator that isn't escaped, and no backslash that would escape what follows it.
pub spec fn is_one_part(written: [u8], separator: u8) -> Bool {
  decreases written.size

  first = written.first() else return true
  if first == separator { return false }
  if first != '\\' { return is_one_part(written[1..], separator) }
  written.size > 1 and is_one_part(written[2..], separator)
}

pub proof fn unescaping_undoes_escaping(text: [u8]) {
  require not text.has('\r')
  decreases text.size
  claim unescaped(escaped(text)) == text

  if text.size > 0 { unescaping_undoes_escaping(text[1..]) }
}

pub proof fn escaped_is_one_part(text: [u8], separator: u8) {
  require separator is ',' | ';'
  decreases text.size
  claim is_one_part(escaped(text), separator)

  if text.size > 0 { escaped_is_one_part(text[1..], separator) }
}

// A search for a separator passes over a whole part, whatever follows it.
proof fn part_is_passed_over(part: [u8], rest: [u8], separator: u8) {
  require is_one_part(part, separator)
  decreases part.size
  claim part_size(part + rest, separator) == part.size + part_size(rest, separator)
  claim is_one_part(part + rest, separator) == is_one_part(rest, separator)

  if part.size > 0 {
    step = if part[0] == '\\' { 2 } else { 1 }
    part_is_passed_over(part[step..], rest, separator)
  }
}

pub proof fn splitting_undoes_joining(parts: [List<u8>], separator: u8) {
  require parts.size > 0, every part in parts { is_one_part(part, separator) }
  decreases parts.size
  claim parts_of(joined(parts, separator), separator) == parts

  if parts.size == 1 {
    part_is_passed_over(parts[0], [], separator)
  } else {
    rest = joined(parts[1..], separator)
    part_is_passed_over(parts[0], [separator] + rest, separator)
    splitting_undoes_joining(parts[1..], separator)
  }
}

pub proof fn list_is_one_field(items: [List<u8>]) {
  require every item in items { is_one_part(item, ';') }
  decreases items.size
  claim is_one_part(joined(items, ','), ';')

  if items.size > 1 {
    rest = joined(items[1..], ',')
    list_is_one_field(items[1..])
    part_is_passed_over(items[0], [','] + rest, ';')
  }
}

pub proof fn one_more_part(parts: [List<u8>], count: Int, separator: u8) {
  require 0 <= count < parts.size
  decreases count
  claim joined(parts[..count + 1], separator)
    == joined(parts[..count], separator) + (if count > 0 { [separator] } else { [] }) + parts[count]

  if count > 1 { one_more_part(parts[1..], count - 1, separator) }
}

pub proof fn list_reads_back(items: [Text]) {
  require is_exact_list(items)
  claim items_in(written_list(items)) == bytes_of(items)
  claim is_one_part(written_list(items), ';')

  parts = escaped_items(items)
  prove every i in 0..items.size {
    is_one_part(parts[i], ',')
      and is_one_part(parts[i], ';')
      and unescaped(parts[i]) == items[i].bytes
  } by {
    escaped_is_one_part(items[i], ',')
    escaped_is_one_part(items[i], ';')
    unescaping_undoes_escaping(items[i])
  }

  list_is_one_field(parts)
  if items.size > 0 { splitting_undoes_joining(parts, ',') }
}

pub proof fn fields_read_back(fields: [List<Text>]) {
  require fields.size > 0, every field in fields { is_exact_list(field) }
  claim fields_in(written_fields(fields)) == fields.map(field => bytes_of(field))

  parts = written_lists(fields)
  prove every i in 0..fields.size {
    is_one_part(parts[i], ';') and items_in(parts[i]) == bytes_of(fields[i])
  } by {
    list_reads_back(fields[i])
  }

  splitting_undoes_joining(parts, ';')
}
