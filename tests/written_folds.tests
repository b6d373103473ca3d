// A fold that's written in a quoted-printable property doesn't look like a soft break. The files
// are in the notation of notation.tests.
import contentline { LineLimit, Table }
import ./notation { file }

// The lines that a property is written as. They have to read back the same.
fn folded(line: Str, limit: LineLimit) -> List<Text> {
  read = contentline.parse(file("BEGIN:A¶{line}¶END:A¶"), Table())
  written = contentline.write(read, limit)
  for vcard21 in [false, true] { expect contentline.parse(written, Table(), vcard21) == read }

  // A fold's LF is hidden while the property is cut out.
  property = written.replace("\r\n ", "\r ").lines()[1]
  property.split('\r').map(each => copy each)
}

test "a fold comes before an encoded byte, and not after its =" {
  expect folded("LABEL;QP:" + "=41".repeat(20), 75)
    == ["LABEL;ENCODING=QUOTED-PRINTABLE:" + "=41".repeat(14), " " + "=41".repeat(6)]
}

test "a fold comes before a run of =, unless that fills its line" {
  expect folded("X;QUOTED-PRINTABLE:=====a", 5)
    == ["X;QUO", " TED-", " PRIN", " TABL", " E:", " ====", " =a"]
}
