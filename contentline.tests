import ./tests/helpers { all_read, assembled, chosen }

fn kinds() -> Table {
  Table([("FN", :text), ("NOTE", :text), ("SUMMARY", :text), ("CATEGORIES", :list), ("N", :fields)])
}

fn crlf(text: Str) -> Text { "{text}\n".replace("\n", "\r\n") }

const card = """
  BEGIN:VCARD
  VERSION:3.0
  N:Doe;Zoë;Ann,Bea;;
  X-FIRST;WORK;X-P="a:b",c:keep \\q, this; as\\, it is
  item1.TEL;TYPE=work:555-0100
  item1.X-ABLabel:_$!<Main>!$_
  CATEGORIES:friends\\, old,work
  NOTE:A note that's long enough to be folded\\, since it runs well past the l
   imit.\\nSecond line
  END:VCARD
  """

const calendar = """
  BEGIN:VCALENDAR
  BEGIN:VEVENT
  SUMMARY:Lunch
  X-BEFORE:1
  BEGIN:VALARM
  TRIGGER:-PT15M
  END:VALARM
  X-AFTER:2
  RRULE:FREQ=WEEKLY;BYDAY=MO,TU
  END:VEVENT
  END:VCALENDAR
  """

test "a file in the standard form is written back byte for byte" {
  file = crlf(card) + crlf(calendar)
  expect write(parse(file, kinds())) == file
  expect write(parse(file, Table())) == file
}

test "a fold anywhere in a file changes nothing" {
  file = crlf(card) + crlf(calendar)
  expected = parse(file, kinds())
  for at in 1..file.size {
    // A fold goes inside a line, and not inside another fold or a line break.
    if file[at - 1] is '\r' | '\n' { continue }
    expect parse(concat([file.bytes[..at], "\r\n\t", file.bytes[at..]]), kinds()) == expected
  }
}

test "parse refuses a damaged file, and parse_lossy gives what can be written back" {
  file = crlf(card.replace("VERSION:", "VERSION ")) + crlf(calendar)
  message = {
    _ = parse(file, kinds())
    "accepted"
  } catch e {
    "{e}"
  }

  expect message == "VCARD at lines 1-10 (line 2: the line has no colon before a value)"
  expect write(parse_lossy(file, kinds()).components) == crlf(calendar)
}

test "a component's name has to be a name" {
  inner = Component { name: "A\r\nB" }
  expect write([inner]) fails :bad_name("A\r\nB")
  expect write([Component { name: "A", entries: [:component(inner)] }]) fails :bad_name("A\r\nB")
}

test "nesting of any depth is read and written" {
  file = "BEGIN:A\r\n".repeat(100_000) + "END:A\r\n".repeat(100_000)
  expect write(parse(file, Table())) == file
}

// The pieces that files are generated from. Random bytes would seldom make a property.
const heads = [
  "BEGIN:A", "BEGIN:B", "END:A", "END:B", "FN:", "N:", "CATEGORIES:", "g.X:", "X;", "FN;VALUE=uri:",
  "N;P=",
]

const pieces = ["a", "n", "é", "😀", " ", `\`, ",", ";", ":", "=", "\"", "^", "'", "\r\n ", "\r"]

test "whatever is sound is written within the limit, and reads back the same" (
  lines: List<(u8, List<u8>)>,
  extra: u8,
) {
  var file = "BEGIN:C\r\n"
  for (head, tail) in lines {
    line = chosen(heads, head) + assembled(pieces, tail)

    // Each line also comes in a component of its own, where the others can't damage it.
    file.add("BEGIN:D\r\n{line}\r\nEND:D\r\n{line}\r\n")
  }

  recovered = parse_lossy(file + "END:C\r\n", kinds())
  sound = all_read(recovered)
  limit = 5 + Int(extra) % 80
  written = write(sound, limit)
  expect written.split_text("\r\n").all(line => line.size <= limit)
  expect parse(written, kinds()) == sound
}

test "properties and components are found by name, in any case" {
  [contact, agenda] = parse(crlf(card) + crlf(calendar), kinds()) else panic("there are two")
  expect contact.property("tel")?.group == "item1"
  expect contact.text_of("Note") is some(note) and note.ends_with("limit.\nSecond line")
  expect contact.text_of("TEL") is none and contact.text_of("FN") is none
  expect agenda.properties("SUMMARY").is_empty() and agenda.components("VALARM").is_empty()
  expect agenda.components("vevent").map(event => event.text_of("SUMMARY")) == [some("Lunch")]
}

test "the first property of a name can be changed in place" {
  var contact = parse("BEGIN:A\nFN:1\nX:2\nfn:3\nEND:A", kinds())[0]
  if edit contact.property("FN") is some(name) { name.value = :text("Doe, Jo") }
  expect contact.properties("FN").map(name => name.value) == [:text("Doe, Jo"), :text("3")]
  expect write([contact]) == "BEGIN:A\r\nFN:Doe\\, Jo\r\nX:2\r\nfn:3\r\nEND:A\r\n"
}

fn event(number: Int) -> List<Text> {
  [
    "BEGIN:VEVENT",
    "SUMMARY:{number}",
    "BEGIN:VALARM",
    "TRIGGER:{number}",
    "END:VALARM",
    "END:VEVENT",
  ]
}

test "losing or garbling any line of one event never costs another" {
  var lines = event(1) + event(2) + event(3)
  at = each(0..18)
  lines[at] = each("", "garbled", "END:VTODO", "BEGIN:VEVENT")
  recovered = parse_lossy("BEGIN:VCALENDAR\n{lines.join("\n")}\nEND:VCALENDAR", kinds())

  var kept = recovered.damage.flat_map(damage => damage.salvaged)
  for agenda in recovered.components {
    for each_event in agenda.components("VEVENT") { kept.push(each_event) }
  }

  for number in 1..=3 {
    if number == at / 6 + 1 { continue }
    expect kept.has(parse(event(number).join("\n"), kinds())[0])
  }
}

test "a component that's built by hand reads back the same" (first: Text, second: Text, extra: u8) {
  // A CR would read back as LF.
  (a, b) = (first.replace("\r", ""), second.replace("\r", ""))
  parameters = [Parameter { name: "P", values: [a, b] }, Parameter { name: "BARE" }]
  inner = Component { name: "B", entries: [:property(Property { name: "NOTE", value: :text(a) })] }
  outer = Component {
    name: "A",
    entries: [
      :property(Property {
        group: "g",
        name: "N",
        parameters,
        value: :fields([[a, b], [], [b, a]]),
      }),
      :component(inner),
      :property(Property { name: "X-UNKNOWN", value: :raw(b.replace("\n", "")) }),
      :property(Property { name: "CATEGORIES", value: :list([b, a]) }),
    ],
  }

  expect parse(write([outer], 5 + Int(extra)), kinds()) == [outer]
}

test "messages say what's wrong and where" {
  damage = parse_lossy("\nFN:Jo\n  Doe\n", kinds()).damage[0]
  expect "{damage}" == "stray text at lines 2-3 (line 2: the property is outside any component)"
  expect "{Unwritable.reserved_name("END")}" == "a property can't be named END"
}

// Whatever the bytes are, reading them returns, its reports are about lines that the file has, and
// what it calls sound can be written and read back.
fn expect_survived(file: [u8]) {
  recovered = parse_lossy(file, kinds())
  if recovered.damage.is_empty() {
    expect parse(file, kinds()) == recovered.components
  } else {
    expect parse(file, kinds()) fails Damaged { damage: recovered.damage }
  }

  line_count = file.count(byte => byte == '\n') + 1
  for damage in recovered.damage {
    expect 1 <= damage.first_line <= damage.last_line <= line_count
    expect not damage.problems.is_empty()
    expect damage.problems.all(problem => damage.first_line <= problem.line <= damage.last_line)
  }

  sound = all_read(recovered)
  expect parse(write(sound), kinds()) == sound
}

test "any bytes are survived, as a file or as a part of a line" (bytes: List<u8>) {
  expect_survived(bytes)
  for start in ["", "FN:", "N:", "X;", "X;P=", "X;P=\"", "BEGIN:", "END:"] {
    expect_survived(concat(["BEGIN:A\r\n", start, bytes, "\r\nEND:A\r\n"]))
  }
}

test "a sample file is survived with any bytes spliced in" (splices: List<(u16, u8, List<u8>)>) {
  var file = concat([crlf(card), crlf(calendar)])
  for (position, removed, bytes) in splices {
    start = Int(position) % (file.size + 1)
    end = min(start + Int(removed) % 8, file.size)
    file = concat([file[..start], bytes, file[end..]])
    expect_survived(file)
  }
}

test "a sample file is survived if it's cut at any byte, or any byte is replaced" {
  file = concat([crlf(card), crlf(calendar)])
  for at in 0..file.size {
    expect_survived(file[..at])
    expect_survived(file[at..])
    for byte in concat(["\r\n \"\\^;:=,.", [0, 0x80, 0xc3, 0xff]]) {
      expect_survived(concat([file[..at], [byte], file[at + 1..]]))
    }
  }
}
