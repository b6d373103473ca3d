// A fold that's written in a quoted-printable property doesn't look like a soft break.
import contentline { LineLimit, Table }
import ./helpers { assembled, file }

// The lines that a property is written as. They have to read back the same.
fn folded(line: Str, limit: LineLimit) -> List<Text> {
  read = contentline.parse(file("BEGIN:A¶{line}¶END:A¶"), Table())
  written = contentline.write(read, limit)
  for vcard21 in [false, true] { expect contentline.parse(written, Table(), vcard21) == read }

  // A fold's LF is hidden while the property is cut out.
  property = written.replace("\r\n ", "\r ").lines()[1]
  property.split('\r').map(each => copy each)
}

test "a fold comes before an encoded byte, and not after its =" {
  expect folded("LABEL;QP:" + "=41".repeat(20), 75)
    == ["LABEL;ENCODING=QUOTED-PRINTABLE:" + "=41".repeat(14), " " + "=41".repeat(6)]
}

test "a fold comes before a run of =, unless that fills its line" {
  expect folded("X;QUOTED-PRINTABLE:=====a", 5)
    == ["X;QUO", " TED-", " PRIN", " TABL", " E:", " ====", " =a"]
}

test "a fold may come after a space that follows an =" {
  expect folded("X;QUOTED-PRINTABLE:a= b", 22) == ["X;QUOTED-PRINTABLE:a= ", " b"]
}

const heads = ["X;QP:", "X;P==;quoted-printable:", "X:", "X;ENCODING=b;P=QUOTED-PRINTABLE:"]
const pieces = ["=D0", "=", "====", "a", " ", "é", "😀"]

test "each fold is as late as it can be without looking like a soft break" (
  choices: List<u8>,
  extra: u8,
) {
  limit = 5 + Int(extra) % 40
  value = assembled(pieces, choices)
  for index, head in heads {
    is_quoted_printable = index < 2
    lines = folded("{head}{value}.", limit)
    expect lines.all(line => line.size <= limit)
    for at in 1..lines.size {
      line = lines[at - 1]
      expect line != " "

      // What would have had to fit on this line for the fold to come later.
      rest = lines[at..].map(each => each[1..]).join("")
      var needed = 0
      if is_quoted_printable and line.ends_with("=") {
        expect line.trim_end_chars("=") == " "
      } else if is_quoted_printable {
        needed = rest.bytes.skip(0, "=")
      }

      expect line.size + needed + rest[needed..].char_list()[0].utf8_size() > limit
    }
  }
}
