// Examples of reading soft breaks go here: which lines continue a quoted-printable value, and that
// none of those comes back as a property.
import contentline { Damaged, Parameter, Problem, Property, Reason, Recovered }
import ./helpers {
  card, chosen, component, file, kinds, nothing_but, problems_of, properties_of, recovered, report,
  sound_card, text, values_of,
}

// ## With the option

test values_of {
  "X;QP:a=¶b=¶c¶Y:d¶"           => [:raw("abc"), :raw("d")]
  "X;quoted-printable:a=\nb¶"   => [:raw("ab")]
  "X;QP:a= ¶Y:b¶"               => [:raw("aY:b")]
  "X;QP:=¶=¶a¶"                 => [:raw("a")]
  "X;QP:a==¶41¶"                => [:raw("a=41")]
  "X;QP:‹C3›=¶‹A9›¶"            => [:raw("é")]
  "X;QP:a=¶END:VCARD=¶BEGIN:A¶" => [:raw("aEND:VCARDBEGIN:A")]
  "X;QP:a=¶\u{feff}b¶"          => [:raw("a\u{feff}b")]
  "\u{feff}X;QP:a=¶b¶"          => [:raw("ab")]
  "X;P=\"a:b\";QP:a=¶b¶"        => [:raw("ab")]
  // An empty line ends the value, but only straight after a soft break.
  "X;QP:a=¶¶Y:b¶"               => [:raw("a"), :raw("b")]
  "X;QP:a=¶b=¶\r¶Y:c¶"          => [:raw("ab"), :raw("c")]
  "X;QP:a¶¶ b=¶c¶"              => [:raw("abc")]
  // Folds come first.
  "X;QP:a=¶ b¶"                 => [:raw("a=b")]
  "X;QP:a=¶¶ b¶"                => [:raw("a=b")]
  "X;QP:a=¶ ¶b¶ =¶c¶"           => [:raw("abc")]
  "X;QUOTED-¶ PRINTABLE:a=¶b¶"  => [:raw("ab")]
  // These aren't soft breaks.
  "X;ENCODING=b:AA==¶Y:b¶"      => [:raw("AA=="), :raw("b")]
  "X;P=\";QP\":a;QP:=¶Y:b¶"     => [:raw("a;ENCODING=QUOTED-PRINTABLE:="), :raw("b")]
}

test "a soft break before a space is a fold, which can give a wrong character or lose the card" {
  expect recovered(card("NOTE;CHARSET=Windows-1252;QP:It will=¶ be¶"), vcard21: true)
    == sound_card([text("NOTE", "It will¾")])
  expect recovered(card("NOTE;QP:It will=¶ be¶"), vcard21: true)
    == nothing_but(report("VCARD", (1, 4), [(2, :not_utf8)]))
}

test "a soft break can take a card's END" {
  expect recovered(card("NOTE;QP:a=¶") + card("FN:Bo¶"), vcard21: true) == Recovered {
    components: [component("VCARD", [text("FN", "Bo")])],
    damage: [report("VCARD", (1, 3), [(1, :never_ended)], [text("NOTE", "aEND:VCARD")])],
  }
}

test "the file's end ends a value" {
  input = file("BEGIN:VCARD¶X;QP:a=¶b=" + each("", "¶", "¶¶"))
  [damage] = recovered(input, vcard21: true).damage else panic("there's one")
  expect damage.last_line == 3 and damage.problems == [Problem { line: 1, reason: :never_ended }]
}

test "a raw value that still ends with = is damage" {
  expect problems_of("X;QP:a=¶b==¶¶junk¶") == [(2, :soft_break), (5, :no_colon)]
}

test "what continues a damaged line doesn't pass for a BEGIN" {
  (start, reason) = each<(Str, Reason)>(
    ("X;QP:‹E9›", :not_utf8),
    ("X;P=‹E9›;QP:", :not_utf8),
    ("X;QP:\r", :stray_cr),
    ("X Y;QP:", :bad_name),
    ("END;QP:VCARD", :bad_delimiter),
  )

  expect problems_of("{start}=¶BEGIN:VCARD¶") == [(2, reason)]
}

test "a line whose parameters can't be read has no soft break" {
  expect problems_of("X;A B=1;QP:a=¶junk¶") == [(2, :bad_name), (3, :no_colon)]
}

test "the lines of a note don't pass for an END or a property" {
  expect properties_of("NOTE;QUOTED-PRINTABLE:Call=0D=0A=¶END:VCARD=0D=¶TEL:1 + 1 = 2=3D¶")
    == [text("NOTE", "Call\nEND:VCARD\nTEL:1 + 1 = 2=")]
}

test "a problem has the number of its property's first line" {
  damaged = card("NOTE;QP:a=¶b=¶=E9¶FN;CHARSET=KOI8-R:a¶X-A;QP:a==¶¶")
  expect recovered(damaged + card("FN:Bo¶"), vcard21: true) == Recovered {
    components: [component("VCARD", [text("FN", "Bo")])],
    damage: [report("VCARD", (1, 8), [(2, :not_utf8), (5, :bad_charset), (6, :soft_break)])],
  }
}

test "what continues a value isn't among a report's properties, even if that value is damaged" {
  input = card("NOTE;QUOTED-PRINTABLE:a=¶TEL:1¶FN;QUOTED-PRINTABLE:=E9=¶TEL:2¶")
  expect recovered(input, vcard21: true).damage
    == [report("VCARD", (1, 6), [(4, :not_utf8)], [text("NOTE", "aTEL:1")])]
}

// ## Without the option

test "the message for a soft break names the option that reads it" {
  damage = recovered("BEGIN:A\nNOTE;QUOTED-PRINTABLE:a=\nb\nEND:A\n").damage[0]
  expect "{damage}"
    == "A at lines 1-4 (line 2: the quoted-printable value ends with =, "
      + "and soft breaks need the vcard21 option)"
}

test "a fold is removed even after quoted-printable's =" {
  [contact] = contentline.parse(card("NOTE;QP:hello=¶ world¶"), kinds()) else panic("there's one")
  expect contact.entries.size == 1 and contact.text_of("NOTE") == "hello=world"
}

test "the rest of a note isn't among a report's properties" {
  lines = "FN:Al¶NOTE;QP:Her boss=0D=0A=¶FN:Bo=0D=0A=¶TEL:555-0199¶TEL:1¶"
  expected =
    nothing_but(report("VCARD", (1, 7), [(3, :soft_break)], [text("FN", "Al"), text("TEL", "1")]))
  expect recovered(card(lines)) == expected
  expect contentline.parse(card(lines), kinds()) fails Damaged { damage: expected.damage }
}

test "that holds whatever the first line's problem is, and across an empty line" {
  expect recovered(card("NOTE;QP:Zo‹EB›=¶¶TEL:2¶TEL:1¶"))
    == nothing_but(report("VCARD", (1, 6), [(2, :not_utf8)], [text("TEL", "1")]))
}

test "a continuation is reported if it can't be read, and counts if it's a BEGIN or an END" {
  expect recovered(card("NOTE;QP:a=¶")) == nothing_but(report("VCARD", (1, 3), [(2, :soft_break)]))
  expect recovered(card("NOTE;QP:a=¶b=¶TEL:2¶"))
    == nothing_but(report("VCARD", (1, 5), [(2, :soft_break), (3, :no_colon)]))
  expect recovered(card("NOTE;QP:a=¶BEGIN:A¶TEL:1¶END:A¶")).damage.map(damage => damage.salvaged)
    == [contentline.parse(file("BEGIN:A¶TEL:1¶END:A¶"), kinds())]
}

test "a continuation is in its report's range, and is a problem outside any component" {
  expect recovered(file("BEGIN:VCARD¶NOTE;QP:a=¶TEL:2¶"))
    == nothing_but(report("VCARD", (1, 3), [(1, :never_ended), (2, :soft_break)]))

  stray = recovered(file("NOTE;QP:a=¶TEL:2¶"))
  expect stray.damage.flat_map(damage => damage.problems.map(problem => problem.reason))
    == [:soft_break, :outside_component]
}

// ## Spaces after a soft break

test "spaces and tabs after an = don't hide a soft break" {
  lines = "NOTE;QP:Call= ¶TEL:=→ ¶2¶TEL:1¶"
  expect recovered(card(lines), vcard21: true)
    == sound_card([text("NOTE", "CallTEL:2"), text("TEL", "1")])
  expect recovered(card(lines))
    == nothing_but(report("VCARD", (1, 6), [(2, :soft_break), (4, :no_colon)], [text("TEL", "1")]))
}

fn note_of(value: Str) -> Text? {
  recovered(card("NOTE;QP:{value}¶"), vcard21: true).components[0].text_of("NOTE")
}

test note_of {
  "a = ¶b "        => "a b "
  "a=¶  ¶TEL:1"    => "aTEL:1"
  "a= = ¶= ¶TEL:1" => "a= TEL:1"
  "a= ¶¶TEL:1"     => "a"
  "a= =¶¶TEL:1"    => "a= "
  "a=‹0C›¶TEL:1"   => "a=\u{c}"
}

test "a value that still ends with = and a space is neither written nor read" {
  encoding = Parameter { name: "ENCODING", values: ["QUOTED-PRINTABLE"] }
  label = Property { name: "LABEL", parameters: [encoding], value: :raw(each("a=", "a= ", "a=\t")) }
  expect contentline.write([component("VCARD", [label])]) fails :soft_break("LABEL")
  expect recovered(card("LABEL;QP:a= =¶¶"), vcard21: true)
    == nothing_but(report("VCARD", (1, 4), [(2, :soft_break)]))
}

// ## Spaces beside QUOTED-PRINTABLE

test "spaces and tabs around an encoding don't hide it, inside its quotes or outside" {
  encoding = each(" # ", "→#", `" # "`, ` "#"`, `"#"→`, `8BIT, "#" ,x`)
  lines = "NOTE;ENCODING={encoding.replace("#", "QUOTED-PRINTABLE")}:a=¶TEL:1¶"
  expect recovered(card(lines), vcard21: true) == sound_card([text("NOTE", "aTEL:1")])
  expect recovered(card(lines)) == nothing_but(report("VCARD", (1, 4), [(2, :soft_break)]))
}

test "an encoding that's kept keeps its spaces" {
  encoding = each(" QUOTED-PRINTABLE ", `" QUOTED-PRINTABLE "`, ` "QUOTED-PRINTABLE" `)
  read = recovered(card("LABEL;ENCODING={encoding}:a=¶TEL:1¶"), vcard21: true)
  expect contentline.write(read.components).bytes
    == card("LABEL;ENCODING= QUOTED-PRINTABLE :aTEL:1¶")
}

fn reasons_for(parameters: Str) -> List<Reason> {
  problems_of("NOTE;{parameters}:a=¶junk¶").map(((_, reason)) => reason)
}

// Spaces count in a name or any other value, so the junk is a line of its own.
test reasons_for {
  " QUOTED-PRINTABLE"             => [:bad_name, :no_colon]
  "ENCODING =QUOTED-PRINTABLE"    => [:bad_name, :no_colon]
  "ENCODING=QUOTED- PRINTABLE"    => [:no_colon]
  `ENCODING=QUOTED-"PRINTABLE"`   => [:no_colon]
  `ENCODING="QUOTED-PRINTABLE" x` => [:bad_quotes, :no_colon]
  `ENCODING="b" `                 => [:bad_quotes, :no_colon]
  `P="QUOTED-PRINTABLE" `         => [:bad_quotes, :no_colon]
  "ENCODING= b;CHARSET=x"         => [:bad_charset, :no_colon]
  "CHARSET= UTF-8"                => [:bad_charset, :no_colon]
}

// ## Any value, continued by any lines

// All but the first three of these are damaged, even with the option.
const first_lines = [
  "NOTE;QP:a",
  "\u{feff}g.NOTE;P=\"a:b\";QP:",
  "X;QUOTED-PRINTABLE:=",
  "NOTE;QP:‹EB›",
  "NOTE;P=‹EB›;QP:",
  "NOTE;QP:\ra",
  "NO TE;QP:a",
  "NOTE;CHARSET=x;QP:a",
  "END;QP:VCARD",
]

const continuations = [
  "TEL:2",
  "TEL;QP:2",
  "TEL;ENCODING=b:=2",
  "\u{feff}TEL:2",
  "junk",
  "\u{feff}",
]

const soft_breaks = ["=¶", "=\n", "= ¶", "=→¶", "= → \r¶", "=¶  ¶"]

// A way to write ENCODING=QUOTED-PRINTABLE, with padding on each side of each quote.
data Spelling { gaps: [u8; 4], has_quotes: Bool, is_lower: Bool }

fn Spelling.written(self) -> Text {
  gaps = @gaps.map(gap => chosen(["", " ", "→", " → "], gap))
  quote = if @has_quotes { "\"" } else { "" }
  upper = "ENCODING={gaps[0]}{quote}{gaps[1]}QUOTED-PRINTABLE{gaps[2]}{quote}{gaps[3]}"
  if @is_lower { upper.lower_ascii() } else { upper }
}

test "no spelling of the encoding lets a written line end with =" (spelling: Spelling) {
  var cards = contentline.parse(card("LABEL;{spelling.written()}:{"=41".repeat(40)}¶"), kinds())
  for limit in 73..=75 { expect not contentline.write(cards, limit).contains("=\r\n") }

  edit label = cards[0].property("LABEL") else panic("it was read")
  label.value = :raw("a=")
  expect contentline.write(cards) fails :soft_break("LABEL")
}

test "a card has just its own phone numbers, whatever continues its other values" (
  values: List<(u8, List<(u8, u8)>, u8)>,
  spelling: Spelling,
  vcard21: Bool,
) {
  var lines = "", own = List<Property>()
  for index, (first, others, last_break) in values {
    lines.add(chosen(first_lines, first))
    for (soft_break, other) in others {
      lines.add(chosen(soft_breaks, soft_break) + chosen(continuations, other))
    }

    // The = that ends a plain value is no soft break.
    lines.add("{chosen(soft_breaks, last_break)}TEL:2¶TEL:own {index}=¶TEL:own¶")
    own.extend([text("TEL", "own {index}="), text("TEL", "own")])
  }

  read = recovered(card(lines.replace("QP", spelling.written())), vcard21)
  kept = read.components
    .flat_map(each => each.entries)
    .filter_map(entry => if entry is :property(property) { property } else { none })
  listed = read.damage.flat_map(damage => damage.properties)
  expect (kept + listed).filter(property => property.name == "TEL") == own
}
