// Empty lines are skipped before folded lines are rejoined, and still count in line numbers.
import contentline { Recovered }
import ./helpers { chosen, component, kinds, recovered, report, text }

test "a line is rejoined across an empty one, whatever the line breaks are" {
  ending = each("\n", "\r\n", "\r\r\n")
  file = "BEGIN:VCARD\n\nNOTE:See\n\n https://x.example/a\n\nEND:VCARD\n".replace("\n", ending)
  expect contentline.parse(file, kinds())
    == [component("VCARD", [text("NOTE", "Seehttps://x.example/a")])]
}

test "the rest of a description can't cancel an event" {
  file = "BEGIN:VEVENT\nDESCRIPTION:Bring the old \n\n\n\tSTATUS:CANCELLED\nEND:VEVENT\n"
  expect contentline.parse(file, kinds())
    == [component("VEVENT", [text("DESCRIPTION", "Bring the old STATUS:CANCELLED")])]
}

test "a character is rejoined across an empty line" {
  file = concat(["BEGIN:VCARD\n\nFN:Zo", [0xc3], "\n\n ", [0xab], " Doe\n\nEND:VCARD\n"])
  expect contentline.parse(file, kinds()) == [component("VCARD", [text("FN", "Zoë Doe")])]
}

test "a rejoined line runs from its first part to its last" {
  file = "BEGIN:VCARD\n\nFN:A\n\n nn\n\nju\n\n nk\n\nEND:VC\n\n ARD\n\n"
    + "BEGIN:VCARD\nFN:Bo\nEND:VCARD\n"
  expect recovered(file) == Recovered {
    components: [component("VCARD", [text("FN", "Bo")])],
    damage: [report("VCARD", (1, 13), [(7, :no_colon)], [text("FN", "Ann")])],
  }
}

test "an empty line after a folded photo joins nothing" {
  file = "BEGIN:VCARD\nPHOTO;ENCODING=b:AAAA\n BBBB\n\nFN:a\nEND:VCARD\n"
  [card] = contentline.parse(file, kinds()) else panic("there's one")
  expect card.entries.size == 2
  expect card.property("PHOTO")?.value == :raw("AAAABBBB") and card.text_of("FN") == "a"
}

test "a line of spaces adds to the line above an empty one" {
  expect contentline.parse("BEGIN:VCARD\nFN:a\n\n   \nEND:VCARD\n", kinds())
    == [component("VCARD", [text("FN", "a  ")])]
}

test "an indented line with only empty ones above it is read as at the start of the file" {
  expect recovered("\n\n X:1\nBEGIN:VCARD\nEND:VCARD\n") == Recovered {
    components: [component("VCARD", [])],
    damage: [report(none, (3, 3), [(3, :bad_name)])],
  }
}

// ## Any file, with and without empty lines

// None of these is empty, though some are blank, and some start as an empty line does.
const samples = [
  "BEGIN:A",
  "END:A",
  "BEGIN:B",
  "END:",
  "NOTE:a",
  "X;QUOTED-PRINTABLE:=",
  "junk",
  " A",
  "\tB",
  " X:1",
  " ",
  "\t \r",
  "\r X:1",
  "\r ",
  "\u{feff}",
  "\u{c}",
]

type Few = Int where 0 <= it <= 3

// Empty lines, each given by how many CRs it has.
fn empty_lines(gap: [Few]) -> Text { gap.map(crs => "\r".repeat(crs) + "\n").join("") }

// Each line comes with the empty lines to put before it. `ending` comes after the last line.
fn expect_only_numbers_change(lines: [(List<Few>, List<u8>)], ending: Str) {
  var dense = List<u8>(), spaced = List<u8>(), numbers = List<Int>()
  for index, (gap, line) in lines {
    if index > 0 {
      dense.push('\n')
      spaced.push('\n')
    }

    spaced.extend(empty_lines(gap))
    numbers.push(spaced.count(byte => byte == '\n') + 1)
    dense.extend(line)
    spaced.extend(line)
  }

  var expected = recovered(dense)
  for edit damage in expected.damage {
    damage.first_line = numbers[damage.first_line - 1]
    damage.last_line = numbers[damage.last_line - 1]
    for edit problem in damage.problems { problem.line = numbers[problem.line - 1] }
  }

  expect recovered(concat([spaced, ending])) == expected
}

test "empty lines change nothing but the line numbers" (
  choices: List<(List<Few>, u8)>,
  last_gap: List<Few>,
) {
  lines = choices.map(((gap, choice)) => (gap, chosen(samples, choice).into_bytes()))
  expect_only_numbers_change(lines, "\n" + empty_lines(last_gap))
}

// Generated files seldom have a sound component.
test "the same goes for a component with any three lines, and a gap before any of them" {
  for code in 0..samples.size.pow(3) {
    inside = List.filled_by(3, index => code / samples.size.pow(index) % samples.size)
    choices = [0, 4] + inside + [1]
    for at in 2..choices.size {
      lines = List.filled_by(choices.size, index => {
        gap: List<Few> = if index == at { [code % 3] } else { [] }
        (gap, copy samples[choices[index]].bytes)
      })

      expect_only_numbers_change(lines, "")
    }
  }
}
