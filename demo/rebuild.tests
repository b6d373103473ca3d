const readme: [u8] = embed "../README.md"
const source: [u8] = embed "rebuild.stet"

test "README.md has this sample" {
  sample = source.cut('\n').1 else panic("it starts with a comment")
  expect readme.contains(sample.replace("import ", "import scope/"))
}

// What the sample prints for a file. In both, ¶ is CR LF.
fn printed(file: Str) -> List<Text> {
  rebuild(file.replace("¶", "\r\n"))
  Console.print.calls.map(call => call.args.t.replace("\r\n", "¶"))
}

test "a sound event is written even if a time zone before it lost its END" {
  file = "BEGIN:VCALENDAR¶VERSION:2.0¶BEGIN:VTIMEZONE¶TZID:x¶BEGIN:VEVENT¶UID:1¶END:VEVENT¶"
    + "BEGIN:VEVENT¶BEGIN:VALARM¶ACTION:AUDIO¶END:VALARM¶SUMMARY:Lun"
  expect printed(file) == [
    "Left out: VTIMEZONE",
    "Left out: Lun",
    "BEGIN:VCALENDAR¶VERSION:2.0¶BEGIN:VEVENT¶UID:1¶END:VEVENT¶END:VCALENDAR¶",
  ]
}
