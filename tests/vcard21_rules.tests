// The rules of the `vcard21` option, on generated files and against a plain model.
import contentline { Kind, Property, Recovered, Table, Value }
import ./helpers { all_read, assembled, chosen, component, file }

// Each property is named after its kind.
fn own_kinds() -> Table {
  Table([("text", :text), ("list", :list), ("fields", :fields)])
}

fn with_option(input: [u8]) -> Recovered {
  contentline.parse_lossy(input, own_kinds(), vcard21: true)
}

// ## A model of decoding, which marks each byte as plain or as text before it splits

type Unit = plain(u8) | text(u8)

fn encoded_at(value: [u8], at: Int) -> u8? {
  if value.get(at) != '=' { return none }
  u8(try (try value.slice(at + 1, at + 3)).parse_digits(16))
}

fn units_of(value: [u8]) -> List<Unit> {
  var units = List<Unit>(), at = 0
  while at < value.size {
    if encoded_at(value, at) is some(byte) {
      at += if byte == '\r' and encoded_at(value, at + 3) == '\n' { 6 } else { 3 }
      units.push(:text(if byte == '\r' { '\n' } else { byte }))
    } else if value[at] == '\\' and value.get(at + 1) is some(code) and `nN\,;:`.bytes.has(code) {
      at += 2
      units.push(:text(if code is 'n' | 'N' { '\n' } else { code }))
    } else {
      units.push(:plain(value[at]))
      at += 1
    }
  }

  units
}

type NotUtf8 {}

// No piece has a byte on which Windows-1252 and Latin-1 differ.
fn text_of(units: [Unit], is_latin: Bool) -> Text {
  bytes: List<u8> = units.map(unit => match unit {
    :plain(byte) | :text(byte) => byte
  })

  if is_latin { Text.from_latin1(bytes) } else { bytes.into_text() else fail NotUtf8 {} }
}

fn split_at(units: [Unit], separator: u8) -> List<List<Unit>> {
  var parts: List<List<Unit>> = [[]]
  for unit in units {
    if unit == :plain(separator) { parts.push([]) } else { parts[parts.size - 1].push(unit) }
  }

  parts
}

fn list_of(units: [Unit], is_latin: Bool) -> List<Text> {
  if units.is_empty() { [] } else { split_at(units, ',').map(item => text_of(item, is_latin)) }
}

fn modeled(value: [u8], kind: Kind, is_latin: Bool) -> Value {
  units = units_of(value)
  match kind {
    :list => :list(list_of(units, is_latin))
    :fields => :fields(split_at(units, ';').map(field => list_of(field, is_latin)))
    :text | :raw => :text(text_of(units, is_latin))
  }
}

const value_pieces = [
  `\`,
  ",",
  ";",
  "n",
  "=",
  "3",
  "=5C",
  "=2c",
  "=3B",
  "=6E",
  "=3D",
  "=0D",
  "=0A",
  "=C3",
  "=A9",
  "‹E9›",
]

fn expect_as_modeled(value: [u8], kind: Kind, is_latin: Bool) {
  // The last soft break lets the value itself end with =.
  charset = if is_latin { ";CHARSET=ISO-8859-1" } else { "" }
  read =
    with_option(concat(["BEGIN:A\n{kind.name};QUOTED-PRINTABLE{charset}:", value, "=\n\nEND:A"]))
  expected = modeled(value, kind, is_latin) catch _ {
    expect read.damage.flat_map(report => report.problems.map(each => each.reason)) == [:not_utf8]
    return
  }

  expect read.components == [component("A", [Property { name: kind.name, value: expected }])]
}

test "a value is decoded as the model has it" (choices: List<u8>, is_latin: Bool) {
  for kind in [Kind.text, :list, :fields] {
    expect_as_modeled(file(assembled(value_pieces, choices)), kind, is_latin)
  }
}

test "so is every value of three pieces" {
  for code in 0..16.pow(3) {
    value = file(assembled(value_pieces, [u8(code % 16), u8(code / 16 % 16), u8(code / 256)]))
    for kind in [Kind.text, :list, :fields] { expect_as_modeled(value, kind, code % 3 == 0) }
  }
}

// ## Soft breaks

test "any text comes back from its encoding, wherever that's broken" (
  text: Text,
  breaks: List<u8>,
  padding: List<u8>,
) {
  soft_break = "={assembled([" ", "\t"], padding)}\r\n"
  var lines = ""
  for index, char in text.bytes.map(byte => "={byte.hex(2)}").join("").char_list() {
    if breaks.any(at => Int(at) % 64 == index % 64) { lines.add(soft_break) }
    lines.push_char(char)
  }

  whole = text.replace("\r\n", "\n").replace("\r", "\n")
  [card] = contentline.parse(
    "BEGIN:A\nfields;QUOTED-PRINTABLE:{lines}\nEND:A",
    own_kinds(),
    vcard21: true,
  ) else panic("there's one")
  value = Value.fields([if whole.is_empty() { [] } else { [whole] }])
  expect card.entries == [:property(Property { name: "fields", value })]
}

const samples = [
  "BEGIN:A",
  "END:A",
  "BEGIN:B",
  "END:B",
  "X:1",
  "junk",
  "\u{feff}",
  "‹E9›",
  "text;QUOTED-PRINTABLE:=41",
  "X;QUOTED-PRINTABLE:a",
  "text;QUOTED-PRINTABLE;CHARSET=KOI8-R:a",
  "text;P=‹E9›;QUOTED-PRINTABLE:a",
]

// tests/recovery.tests has a model of how folded lines are numbered and reported.
test "lines that continue a value are read and reported as if they'd been folded" (
  lines: List<(u8, List<u8>)>,
) {
  var broken = List<u8>(), folded = List<u8>()
  for (first, others) in lines {
    line = file(chosen(samples, first))
    parts = [line]
      + if line.contains("QUOTED") { others.map(each => file(chosen(samples, each))) } else { [] }
    broken.extend(concat([parts.join("=\r\n".bytes), "\r\n"]))
    folded.extend(concat([parts.join("\r\n ".bytes), "\r\n"]))
  }

  expect with_option(broken) == with_option(folded)
}

const phone_card = """
  BEGIN:VCARD
  fields;CHARSET=UTF-8;ENCODING=QUOTED-PRINTABLE:=5A=6F=C3=
  =AB;=4D=

  text;QUOTED-PRINTABLE;CHARSET=US-ASCII:=80=0D=
  =0A=
  END:VCARD
  X;QUOTED-PRINTABLE:a==
  41
  END:VCARD

  """

test "a fold does no harm, and nor does an empty line that doesn't follow a soft break" {
  expected = with_option(phone_card)
  expect expected.damage.is_empty() and expected.components[0].entries.size == 3
  for at in 1..phone_card.size {
    (before, after) = (phone_card[..at], phone_card[at..])
    if not before.ends_with("\n") {
      for fold in ["\r\n ", "\n\n\t"] { expect with_option(before + fold + after) == expected }
    } else if not before.ends_with("=\n") {
      expect with_option(before + "\r\n" + after) == expected
    }
  }
}

// ## Rereading, and files that don't need the option

const names = ["text", "list", "g.fields", "X", "END"]
const plain_parameters = [";P=é", ";P=\"a:b\"", ";ENCODING=b", ";VALUE=uri", ",BASE64", ";Q"]

const encodings = [
  ";QUOTED-PRINTABLE", ";ENCODING=QUOTED-PRINTABLE", ";CHARSET=utf-8", ";CHARSET=us-ascii",
  ";CHARSET=x",
]

const tail_pieces = [
  "=",
  "=3D",
  "=0D",
  "=E9",
  "é",
  "‹E9›",
  `\`,
  ",",
  ";",
  " ",
  "=\n",
  "=\t\n",
  "\n",
  "\n ",
  "\r",
  "END:A",
]

// Each line comes in a component of its own, where the others can't damage it.
fn file_of(lines: [(u8, List<u8>, List<u8>)], parameters: [Str]) -> List<u8> {
  lines.flat_map(((name, head, tail)) => {
    start = chosen(names, name) + assembled(parameters, head.first_items(3))
    file("BEGIN:A\n{start}:{assembled(tail_pieces, tail)}\n\nEND:A\n")
  })
}

fn expect_read_back(input: [u8], limit: Int) {
  sound = all_read(with_option(input))
  written = contentline.write(sound, limit)
  expect contentline.parse(written, own_kinds()) == sound
  expect contentline.parse(written, own_kinds(), vcard21: true) == sound
}

test "what's read can be written, and reads back the same with the option or without" (
  lines: List<(u8, List<u8>, List<u8>)>,
  extra: u8,
) {
  expect_read_back(file_of(lines, encodings[..] + plain_parameters[..]), 5 + Int(extra) % 80)
}

test "the same goes for a phone's card that's cut at any byte, or has any byte replaced" {
  input = phone_card.bytes
  for at in 0..input.size {
    expect_read_back(input[..at], 75)
    for byte in concat(["\r\n \"\\;:=,", [0x81, 0xc3]]) {
      expect_read_back(concat([input[..at], [byte], input[at + 1..]]), 5 + at % 40)
    }
  }
}

test "the option changes nothing in a file with no quoted-printable and no CHARSET" (
  lines: List<(u8, List<u8>, List<u8>)>,
  bytes: List<u8>,
) {
  input = file_of(lines, plain_parameters) + bytes
  expect with_option(input) == contentline.parse_lossy(input, own_kinds())
}
