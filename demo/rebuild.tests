const readme: [u8] = embed "../README.md"
const source: [u8] = embed "rebuild.stet"

test "README.md has this sample" {
  sample = source.cut('\n').1 else panic("it starts with a comment")
  expect readme.contains(sample.replace("import ", "import scope/"))
}

// What the sample prints for a file. In both, ¶ is CR LF.
fn printed(file: Str) -> List<Text> {
  rebuild(file.replace("¶", "\r\n"))
  Console.print.calls.map(call => call.args.t.replace("\r\n", "¶"))
}

test "a sound event is written even if a time zone before it lost its END" {
  file = "BEGIN:VCALENDAR¶VERSION:2.0¶BEGIN:VTIMEZONE¶TZID:x¶BEGIN:VEVENT¶UID:1¶END:VEVENT¶"
    + "BEGIN:VEVENT¶BEGIN:VALARM¶ACTION:AUDIO¶END:VALARM¶SUMMARY:Lun"
  expect printed(file) == [
    "Left out: VTIMEZONE",
    "Left out: Lun",
    "BEGIN:VCALENDAR¶VERSION:2.0¶BEGIN:VEVENT¶UID:1¶END:VEVENT¶END:VCALENDAR¶",
  ]
}

table Kind  | inner: Str {
  vevent    | "VALARM"
  vtodo     | "VALARM"
  vtimezone | "STANDARD"
}

type State = sound | garbled | unended

test "just the sound parts of a cut calendar are written, whatever is around them" (
  parts: List<(Kind, State)>,
) {
  var file = "BEGIN:VCALENDAR¶VERSION:2.0¶", expected = List<Text>()
  for index, (kind, state) in parts {
    var part = "BEGIN:{kind.name}¶UID:{index}¶BEGIN:{kind.inner}¶END:{kind.inner}¶"
    if state == :garbled { part.add("junk¶") }
    if state != :unended { part.add("END:{kind.name}¶") }
    if state == :sound { expected.push(part.replace("¶", "\r\n")) }
    file.add(part)
  }

  written =
    printed(file).first_where(text => text.starts_with("BEGIN:")) else panic("it prints a calendar")
  [calendar] = contentline.parse(written.replace("¶", "\r\n"), Table()) else panic("there's one")
  found = calendar.entries.filter_map(entry => {
    if entry is :component(part) { contentline.write([part]) } else { none }
  })

  expect calendar.property("VERSION")?.value == :raw("2.0")
  expect found.sorted() == expected.sorted()
}
