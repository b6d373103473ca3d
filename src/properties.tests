fn sample_table() -> Table {
  Table([("note", :text), ("CATEGORIES", :list), ("N", :fields)])
}

fn property_of(line: [u8]) -> Property { decode(split_line(line), sample_table()) }

test "a line is split into its group, name, parameters and value" {
  expect property_of("item1.Tel;TYPE=work,voice;pref=1:tel:555;ext=2") == Property {
    group: "item1",
    name: "Tel",
    parameters: [
      Parameter { name: "TYPE", values: ["work", "voice"] },
      Parameter { name: "pref", values: ["1"] },
    ],
    value: :raw("tel:555;ext=2"),
  }
}

test "the table says how a value is read, whatever the case or the group" {
  expect property_of(`g.NOTE:a\,b`).value == :text("a,b")
  expect property_of(`categories:a\,b,c`).value == :list(["a,b", "c"])
  expect property_of(`N:a\;b;c`).value == :fields([["a;b"], ["c"]])
  expect property_of(`X-MY_NOTE:a\,b`).value == :raw(`a\,b`)
  expect Table([("n", :text), ("N", :list)]).kind_of("n") == :list
}

fn parameters_of(line: Str) -> List<(Text, List<Text>)> {
  property_of(line).parameters.map(parameter => (parameter.name, parameter.values))
}

test parameters_of {
  `A;X="a,b;c:d",e,"":v` => [("X", ["a,b;c:d", "e", ""])]
  `A;X=1;X=2:v`          => [("X", ["1"]), ("X", ["2"])]
  `A;WORK;X=;Y=,:v`      => [("WORK", []), ("X", [""]), ("Y", ["", ""])]
  `A;;X=a=b;:v`          => [("X", ["a=b"])]
  `A;X=^'a^'^n^^n^b^:v`  => [("X", ["\"a\"\n^n^b^"])]
  `A;X=Jo "JJ" Doe:v`    => [("X", [`Jo "JJ" Doe`])]
  `A;X=C:\;Y=1:v`        => [("X", ["C"])]
  `A;X=a\;Y=é:v`         => [("X", [`a\`]), ("Y", ["é"])]
}

fn reason_for(line: [u8]) -> Reason? {
  _ = split_line(line) catch reason { return reason }
  none
}

test reason_for {
  "A:"                 => none
  "just words"         => :no_colon
  `A;X="a:b"`          => :no_colon
  `A;X="a:b";Y`        => :no_colon
  ":v"                 => :bad_name
  "A B:v"              => :bad_name
  "É:v"                => :bad_name
  ".A:v"               => :bad_name
  "g.:v"               => :bad_name
  "A;=1:v"             => :bad_name
  "A;X Y=1:v"          => :bad_name
  `A;X="a:v`           => :bad_quotes
  `A;X="a"b:v`         => :bad_quotes
  `A;X=Jo "a:b" Doe:v` => :bad_quotes
  "A:1\rB:2"           => :stray_cr
  ['A', ':', 0xc3]     => :not_utf8
}

test "a parameter's values are gathered from wherever it's repeated" {
  property = property_of("TEL;type=work,voice;PREF=1;TYPE=cell:555")
  expect property.parameter_values("Type") == ["work", "voice", "cell"]
  expect property.parameter_values("LABEL") == []
}

test "a line in the standard form is written as it was read" {
  line = each(
    "item1.X-ABLabel:_$!<Home>!$_",
    `X-ODD;WORK;X=;Y="a,b",c;Z=^'^^^n:\q,;\,:`,
    `NOTE:a\,b\;c\\d\ne`,
    `NOTE;value=URI:tel:555;ext=2,3`,
    `NOTE;VALUE=uri:not\\a\nuri`,
    `N:Doe;;P,Q\,R;`,
  )

  expect encode(property_of(line)) == line
}

test "a line break can't start another line" {
  label = Parameter { name: "X", values: ["a\r\nB:1\rc"] }
  note = Property { name: "NOTE", parameters: [label], value: :text("a\r\nEND:VCARD") }
  expect encode(note) == `NOTE;X="a^nB:1^nc":a\nEND:VCARD`

  raw = Property { name: "URL", value: :raw(each("a\nB:1", "a\rB:1")) }
  expect encode(raw) fails :line_break_in_raw("URL")
}

test "a name that would be misread is refused" {
  bad = each("", "A:B", "A;B", "A.B", " A", "A\nB")
  plain = Property { name: "A", value: :raw("1") }
  expect encode(Property { ..plain, name: bad }) fails Unwritable.bad_name(bad)
  expect encode(Property { ..plain, group: bad }) fails Unwritable.bad_name(bad)
  expect encode(Property {
    ..plain,
    parameters: [Parameter { name: bad }],
  }) fails Unwritable.bad_name(bad)

  expect encode(Property { ..plain, name: "End" }) fails :reserved_name("End")
  expect encode(Property { ..plain, name: "begin" }) fails :reserved_name("begin")
}

test "any parameter values come back, with LF for each line break" (lists: List<List<Text>>) {
  found = lists.map(texts => Parameter { name: "X", values: texts })
  line = encode(Property { name: "A", parameters: found, value: :raw(`":;`) })
  expected = lists.map(texts => texts.map(text => text.replace("\r\n", "\n").replace("\r", "\n")))
  expect property_of(line).parameters.map(parameter => parameter.values) == expected
  expect property_of(line).value == :raw(`":;`)
}

test "a quoted-printable value that goes on to the next line is neither read nor written" {
  start = each("NOTE;ENCODING=QUOTED-PRINTABLE:", "NOTE;quoted-printable:")
  expect reason_for("{start}caf=C3=") == :soft_break
  whole = property_of("{start}caf=C3=A9")
  expect encode(whole) == "{start}caf=C3=A9"
  expect encode(Property { ..whole, value: :text("a=") }) fails :soft_break("NOTE")
  expect reason_for("PHOTO;ENCODING=b:AA==") is none
}
