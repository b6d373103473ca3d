// Reads and writes large files, and files that are shaped to make a careless parser slow.
import contentline { Property, Table }

const count = 200_000

// Each file takes under a second. Work that grew with the square of `count` would take minutes,
// and the proof that reading ends wouldn't notice.
const time_limit = 20s

const card = """
  BEGIN:VCARD
  FN:Zoë Doe
  N:Doe;Zoë;Ann,Bea;;
  item1.TEL;TYPE=work,voice:555-0100
  NOTE:A note that's long enough to be folded\\, since it runs well past the l
   imit.\\nSecond line
  END:VCARD

  """

// Reads a file, checks how much of it is sound and damaged, and returns the sound part as written.
fn rewrite(title: Str, file: Str, sound: Int, damaged: Int, vcard21: Bool = false) -> Text {
  start = Clock.monotonic()
  recovered = contentline.parse_lossy(file, Table([("NOTE", :text), ("N", :fields)]), vcard21)
  if (recovered.components.size, recovered.damage.size) != (sound, damaged) {
    panic("{title}: {recovered.components.size} sound and {recovered.damage.size} damaged")
  }

  written = contentline.write(recovered.components)
  elapsed = Clock.monotonic() - start
  Console.print("{title}: {file.size} bytes in {elapsed}")
  if elapsed > time_limit { panic("{title}: too slow") }
  written
}

fn check_unchanged(title: Str, file: Str, sound: Int) {
  if rewrite(title, file, sound, 0) != file { panic("{title}: the file changed") }
}

const phone_card = """
  BEGIN:VCARD
  VERSION:2.1
  N;CHARSET=UTF-8;ENCODING=QUOTED-PRINTABLE:=44=6F=65;=5A=6F=C3=
  =AB;;;
  NOTE;CHARSET=Windows-1252;QUOTED-PRINTABLE:5 =80=0D=0A=

  TEL;CELL:555-0100
  END:VCARD

  """

fn check_vcard21() {
  cards = rewrite("phone cards", phone_card.repeat(count), count, 0, vcard21: true)
  ordinary = "BEGIN:VCARD\nVERSION:2.1\nN:Doe;Zoë;;;\nNOTE:5 €\\n\nTEL;CELL:555-0100\nEND:VCARD\n"
  if cards != ordinary.replace("\n", "\r\n").repeat(count) { panic("phone cards: not decoded") }

  note = "NOTE;ENCODING=QUOTED-PRINTABLE:" + "=C3=\r\n=A9=\r\n".repeat(1_000_000) + ".\r\n"
  joined = rewrite("soft breaks", "BEGIN:VCARD\r\n{note}END:VCARD\r\n", 1, 0, vcard21: true)
  if joined.replace("\r\n ", "")
      != "BEGIN:VCARD\r\nNOTE:{"é".repeat(1_000_000)}.\r\nEND:VCARD\r\n" {
    panic("soft breaks: not decoded")
  }

  wide = "N" + ";P;QUOTED-PRINTABLE".repeat(count) + ":" + "\\=2C,==\n".repeat(count)
  _ = rewrite("wide and broken", "BEGIN:A\n{wide}\nEND:A\n", 1, 0, vcard21: true)
}

// Long runs of padding and of =, which are looked at from their ends.
fn check_soft_breaks() {
  gap = " \t".repeat(1_000_000)
  note = "NOTE;ENCODING={gap}\"QUOTED-PRINTABLE\"{gap}:{gap}={gap}\n" + "A:1= \n".repeat(1_000_000)
  file = "BEGIN:A\n{note}A:1\nEND:A\n"
  _ = rewrite("continuations", file, 0, 1)
  joined = rewrite("padded soft breaks", file, 1, 0, vcard21: true)
  if joined.replace("\r\n ", "") != "BEGIN:A\r\nNOTE:{gap}{"A:1".repeat(1_000_001)}\r\nEND:A\r\n" {
    panic("padded soft breaks: not joined")
  }

  _ = rewrite("a run of =", "BEGIN:A\nX;QUOTED-PRINTABLE:{"=".repeat(20_000_000)}a\nEND:A\n", 1, 0)
}

// The card never ends, and every other line of it is damaged.
fn check_report_properties(vcard21: Bool) {
  file = "BEGIN:VCARD\r\n" + "X-A:1\r\noops\r\n".repeat(1_000_000)
  start = Clock.monotonic()
  [report] = contentline.parse_lossy(file, Table(), vcard21).damage else panic("not one report")
  elapsed = Clock.monotonic() - start
  Console.print("a report's properties: {file.size} bytes in {elapsed}")
  if elapsed > time_limit { panic("a report's properties: too slow") }

  expected = Property { name: "X-A", value: :raw("1") }
  if report.properties != List.filled(1_000_000, expected) {
    panic("a report's properties: not the file's")
  }
}

fn main() {
  check_unchanged("cards", card.replace("\n", "\r\n").repeat(count), count)
  check_unchanged("deep", "BEGIN:A\r\n".repeat(count) + "END:A\r\n".repeat(count), 1)

  photo = "PHOTO:" + "x".repeat(69) + "\r\n" + " {"x".repeat(74)}\r\n".repeat(count)
  check_unchanged("long line", "BEGIN:A\r\n{photo}END:A\r\n", 1)

  wide = "N" + ";P=a,\"b:\",^^".repeat(count) + ":" + `a\,,b;`.repeat(count)
  _ = rewrite("wide line", "BEGIN:A\n{wide}\nEND:A\n", 1, 0)
  _ = rewrite("lost ENDs", "BEGIN:A\nBEGIN:A\nEND:A\n".repeat(count), count, count)

  // One BEGIN stops them all, and then the cards are read as the file's own.
  unended = List.filled_by(count, index => "BEGIN:A{index}\n").join("")
  _ = rewrite("cut short", "BEGIN:VCARD\n" + unended + card.repeat(count), count, count + 1)
  _ = rewrite("stray ENDs", "BEGIN:A\n".repeat(count) + "END:B\n".repeat(count), 0, count)
  _ = rewrite("junk", "junk\n".repeat(count), 0, 1)

  gap = "\n".repeat(5_000_000)
  joined = rewrite("empty lines", "BEGIN:VCARD\nFN:A{gap} nn{gap}END:VCARD\n", 1, 0)
  if joined != "BEGIN:VCARD\r\nFN:Ann\r\nEND:VCARD\r\n" { panic("empty lines: not rejoined") }

  check_vcard21()
  check_soft_breaks()
  check_report_properties(vcard21: false)
  check_report_properties(vcard21: true)
}
