// What the tests share: a notation for files, ways to read them, and builders for what's expected.
import contentline { Component, Damage, Problem, Property, Reason, Recovered, Table, Value }

// ## Files

// A short way to write a file. ¶ is CR LF, → is a tab, ‹E9› is one byte, and QP stands for
// ENCODING=QUOTED-PRINTABLE.
pub fn file(short: Str) -> List<u8> {
  var bytes = List<u8>()
  for part in short
      .replace("¶", "\r\n")
      .replace("→", "\t")
      .replace("QP", "ENCODING=QUOTED-PRINTABLE")
      .split_text("‹") {
    (digits, after) = part.cut_text("›")
    if after is not none {
      bytes.push(u8(digits.parse_digits(16) else panic("it's hex")))
    }

    bytes.extend(after else part)
  }

  bytes
}

// A file of one card, which has these lines from line 2 on.
pub fn card(lines: Str) -> List<u8> { file("BEGIN:VCARD¶{lines}END:VCARD¶") }

// The sample that a generated number stands for.
pub fn chosen(samples: [Str], choice: u8) -> Text { samples[Int(choice) % samples.size] }

// The pieces that some generated numbers stand for, one after another.
pub fn assembled(pieces: [Str], choices: [u8]) -> Text {
  choices.map(choice => chosen(pieces, choice)).join("")
}

// ## Reading

pub fn kinds() -> Table {
  Table([
    ("FN", :text),
    ("NOTE", :text),
    ("TEL", :text),
    ("SUMMARY", :text),
    ("DESCRIPTION", :text),
    ("CATEGORIES", :list),
    ("N", :fields),
    ("ORG", :fields),
  ])
}

pub fn recovered(input: [u8], vcard21: Bool = false) -> Recovered {
  contentline.parse_lossy(input, kinds(), vcard21)
}

// The properties of a sound card with these lines. This and the next two read with the option.
pub fn properties_of(lines: Str) -> List<Property> {
  cards = contentline.parse(card(lines), kinds(), vcard21: true)
  expect cards.size == 1
  cards[0].entries.map(entry => match entry {
    :property(property) => property
    :component(_) => panic("no sample has a nested component")
  })
}

pub fn values_of(lines: Str) -> List<Value> { properties_of(lines).map(property => property.value) }

pub fn problems_of(lines: Str) -> List<(Int, Reason)> {
  damage = recovered(card(lines), vcard21: true).damage
  damage.flat_map(each => each.problems).map(problem => (problem.line, problem.reason))
}

// The sound components, those that were salvaged, and one made of each report's properties.
pub fn all_read(read: Recovered) -> List<Component> {
  var found = copy read.components
  for damage in read.damage {
    found.extend(damage.salvaged)
    found.push(component("MINE", damage.properties))
  }

  found
}

// ## What's expected

pub fn text(name: Str, value: Str) -> Property { Property { name, value: :text(value) } }
pub fn raw(name: Str, value: Str) -> Property { Property { name, value: :raw(value) } }

pub fn component(name: Str, properties: [Property]) -> Component {
  Component { name, entries: properties.map(property => :property(property)) }
}

// `lines` has the report's first and last.
pub fn report(
  name: Str?,
  lines: (Int, Int),
  found: [(Int, Reason)],
  properties: [Property] = [],
  salvaged: [Component] = [],
) -> Damage {
  problems = found.map(((line, reason)) => Problem { line, reason })
  Damage { name, first_line: lines.0, last_line: lines.1, problems, properties, salvaged }
}

// What comes of a file that's one sound card.
pub fn sound_card(properties: [Property]) -> Recovered {
  Recovered { components: [component("VCARD", properties)], damage: [] }
}

// What comes of a file with one report and nothing sound.
pub fn nothing_but(damage: Damage) -> Recovered { Recovered { components: [], damage: [damage] } }
