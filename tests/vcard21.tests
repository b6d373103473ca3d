// What the `vcard21` option reads. In these files, ¶ is CR LF, ‹E9› is one byte, and QP stands for
// ENCODING=QUOTED-PRINTABLE.
import contentline { Component, Damage, Problem, Property, Reason, Recovered, Table, Value }

fn kinds() -> Table {
  Table([("FN", :text), ("NOTE", :text), ("CATEGORIES", :list), ("N", :fields)])
}

fn file(short: Str) -> List<u8> {
  var bytes = List<u8>()
  for part in short
      .replace("¶", "\r\n")
      .replace("QP", "ENCODING=QUOTED-PRINTABLE")
      .split_text("‹") {
    (digits, after) = part.cut_text("›")
    if after is not none {
      bytes.push(u8(digits.parse_digits(16) else panic("it's hex")))
    }

    bytes.extend(after else part)
  }

  bytes
}

fn recovered(short: Str) -> Recovered {
  contentline.parse_lossy(file(short), kinds(), vcard21: true)
}

// The properties of a sound card with these lines.
fn properties_of(lines: Str) -> List<Property> {
  cards = contentline.parse(file("BEGIN:VCARD¶{lines}END:VCARD¶"), kinds(), vcard21: true)
  expect cards.size == 1
  cards[0].entries.map(entry => match entry {
    :property(property) => property
    :component(_) => panic("no sample has a nested component")
  })
}

fn values_of(lines: Str) -> List<Value> { properties_of(lines).map(property => property.value) }

// What's wrong with a card that has these lines, from line 2 on.
fn problems_of(lines: Str) -> List<(Int, Reason)> {
  damage = recovered("BEGIN:VCARD¶{lines}END:VCARD¶").damage
  damage.flat_map(report => report.problems).map(problem => (problem.line, problem.reason))
}

// Bo's card, after a damaged one.
fn bo_after(last_line: Int, problems: [(Int, Reason)]) -> Recovered {
  bo = Property { name: "FN", value: :text("Bo") }
  Recovered {
    components: [Component { name: "VCARD", entries: [:property(bo)] }],
    damage: [
      Damage {
        name: "VCARD",
        first_line: 1,
        last_line,
        problems: problems.map(((line, reason)) => Problem { line, reason }),
        salvaged: [],
      },
    ],
  }
}

// ## Soft breaks

test values_of {
  "X;QP:a=¶b=¶c¶Y:d¶"           => [:raw("abc"), :raw("d")]
  "X;quoted-printable:a=\nb¶"   => [:raw("ab")]
  "X;QP:=¶=¶a¶"                 => [:raw("a")]
  "X;QP:a==¶41¶"                => [:raw("a=41")]
  "X;QP:‹C3›=¶‹A9›¶"            => [:raw("é")]
  "X;QP:a=¶END:VCARD=¶BEGIN:A¶" => [:raw("aEND:VCARDBEGIN:A")]
  "X;QP:a=¶\u{feff}b¶"          => [:raw("a\u{feff}b")]
  "\u{feff}X;QP:a=¶b¶"          => [:raw("ab")]
  "X;P=\"a:b\";QP:a=¶b¶"        => [:raw("ab")]
  // An empty line ends the value, but only straight after a soft break.
  "X;QP:a=¶¶Y:b¶"               => [:raw("a"), :raw("b")]
  "X;QP:a=¶b=¶\r¶Y:c¶"          => [:raw("ab"), :raw("c")]
  "X;QP:a¶¶ b=¶c¶"              => [:raw("abc")]
  // Folds come first.
  "X;QP:a=¶ b¶"                 => [:raw("a=b")]
  "X;QP:a=¶¶ b¶"                => [:raw("a=b")]
  "X;QP:a=¶ ¶b¶ =¶c¶"           => [:raw("abc")]
  "X;QUOTED-¶ PRINTABLE:a=¶b¶"  => [:raw("ab")]
  // These aren't soft breaks.
  "X;QP:a= ¶Y:b¶"               => [:raw("a= "), :raw("b")]
  "X;ENCODING=b:AA==¶Y:b¶"      => [:raw("AA=="), :raw("b")]
  "X;P=\";QP\":a;QP:=¶Y:b¶"     => [:raw("a;ENCODING=QUOTED-PRINTABLE:="), :raw("b")]
}

test "a soft break can take a card's END" {
  expect recovered("BEGIN:VCARD¶NOTE;QP:a=¶END:VCARD¶BEGIN:VCARD¶FN:Bo¶END:VCARD¶")
    == bo_after(3, [(1, :never_ended)])
}

test "the file's end ends a value" {
  [report] =
    recovered("BEGIN:VCARD¶X;QP:a=¶b=" + each("", "¶", "¶¶")).damage else panic("there's one")
  expect report.last_line == 3 and report.problems == [Problem { line: 1, reason: :never_ended }]
}

test "a raw value that still ends with = is damage" {
  expect problems_of("X;QP:a=¶b==¶¶junk¶") == [(2, :soft_break), (5, :no_colon)]
}

test "what continues a damaged line doesn't pass for a BEGIN" {
  (start, reason) = each<(Str, Reason)>(
    ("X;QP:‹E9›", :not_utf8),
    ("X;P=‹E9›;QP:", :not_utf8),
    ("X;QP:\r", :stray_cr),
    ("X Y;QP:", :bad_name),
    ("END;QP:VCARD", :bad_delimiter),
  )

  expect problems_of("{start}=¶BEGIN:VCARD¶") == [(2, reason)]
}

test "a line whose parameters can't be read has no soft break" {
  expect problems_of("X;A B=1;QP:a=¶junk¶") == [(2, :bad_name), (3, :no_colon)]
}
