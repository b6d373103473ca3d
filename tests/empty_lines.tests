// Empty lines are skipped before folded lines are rejoined, and still count in line numbers.
import contentline { Component, Damage, Problem, Property, Recovered, Table, Value }

fn kinds() -> Table {
  Table([("FN", :text), ("NOTE", :text), ("DESCRIPTION", :text)])
}

fn component(name: Str, properties: [(Str, Value)]) -> Component {
  Component {
    name,
    entries: properties.map(((name_of, value)) => :property(Property { name: name_of, value })),
  }
}

test "a line is rejoined across an empty one, whatever the line breaks are" {
  ending = each("\n", "\r\n", "\r\r\n")
  file = "BEGIN:VCARD\n\nNOTE:See\n\n https://x.example/a\n\nEND:VCARD\n".replace("\n", ending)
  expect contentline.parse(file, kinds())
    == [component("VCARD", [("NOTE", :text("Seehttps://x.example/a"))])]
}

test "the rest of a description can't cancel an event" {
  file = "BEGIN:VEVENT\nDESCRIPTION:Bring the old \n\n\n\tSTATUS:CANCELLED\nEND:VEVENT\n"
  expect contentline.parse(file, kinds())
    == [component("VEVENT", [("DESCRIPTION", :text("Bring the old STATUS:CANCELLED"))])]
}

test "a character is rejoined across an empty line" {
  file = concat(["BEGIN:VCARD\n\nFN:Zo", [0xc3], "\n\n ", [0xab], " Doe\n\nEND:VCARD\n"])
  expect contentline.parse(file, kinds()) == [component("VCARD", [("FN", :text("Zoë Doe"))])]
}

test "a rejoined line runs from its first part to its last" {
  file = "BEGIN:VCARD\n\nFN:A\n\n nn\n\nju\n\n nk\n\nEND:VC\n\n ARD\n\n"
    + "BEGIN:VCARD\nFN:Bo\nEND:VCARD\n"
  problems = [Problem { line: 7, reason: :no_colon }]
  expect contentline.parse_lossy(file, kinds()) == Recovered {
    components: [component("VCARD", [("FN", :text("Bo"))])],
    damage: [Damage { name: "VCARD", first_line: 1, last_line: 13, problems, salvaged: [] }],
  }
}

test "an empty line after a folded photo joins nothing" {
  file = "BEGIN:VCARD\nPHOTO;ENCODING=b:AAAA\n BBBB\n\nFN:a\nEND:VCARD\n"
  [card] = contentline.parse(file, kinds()) else panic("there's one")
  expect card.entries.size == 2
  expect card.property("PHOTO")?.value == :raw("AAAABBBB") and card.text_of("FN") == "a"
}

test "a line of spaces adds to the line above an empty one" {
  expect contentline.parse("BEGIN:VCARD\nFN:a\n\n   \nEND:VCARD\n", kinds())
    == [component("VCARD", [("FN", :text("a  "))])]
}

test "an indented line with only empty ones above it is read as at the start of the file" {
  problems = [Problem { line: 3, reason: :bad_name }]
  expect contentline.parse_lossy("\n\n X:1\nBEGIN:VCARD\nEND:VCARD\n", kinds()) == Recovered {
    components: [component("VCARD", [])],
    damage: [Damage { name: none, first_line: 3, last_line: 3, problems, salvaged: [] }],
  }
}
