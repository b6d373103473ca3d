fn sample_table() -> Table {
  Table([("note", :text), ("CATEGORIES", :list), ("N", :fields)])
}

fn property_of(line: [u8]) -> Property { decode(split_line(line), sample_table()) }

test "a line is split into its group, name, parameters and value" {
  expect property_of("item1.Tel;TYPE=work,voice;pref=1:tel:555;ext=2") == Property {
    group: "item1",
    name: "Tel",
    parameters: [
      Parameter { name: "TYPE", values: ["work", "voice"] },
      Parameter { name: "pref", values: ["1"] },
    ],
    value: :raw("tel:555;ext=2"),
  }
}

test "the table says how a value is read, whatever the case or the group" {
  expect property_of(`g.NOTE:a\,b`).value == :text("a,b")
  expect property_of(`categories:a\,b,c`).value == :list(["a,b", "c"])
  expect property_of(`N:a\;b;c`).value == :fields([["a;b"], ["c"]])
  expect property_of(`X-MY_NOTE:a\,b`).value == :raw(`a\,b`)
  expect Table([("n", :text), ("N", :list)]).kind_of("n") == :list
}

fn parameters_of(line: Str) -> List<(Text, List<Text>)> {
  property_of(line).parameters.map(parameter => (parameter.name, parameter.values))
}

test parameters_of {
  `A;X="a,b;c:d",e,"":v` => [("X", ["a,b;c:d", "e", ""])]
  `A;X=1;X=2:v`          => [("X", ["1"]), ("X", ["2"])]
  `A;WORK;X=;Y=,:v`      => [("WORK", []), ("X", [""]), ("Y", ["", ""])]
  `A;;X=a=b;:v`          => [("X", ["a=b"])]
  `A;X=^'a^'^n^^n^b^:v`  => [("X", ["\"a\"\n^n^b^"])]
  `A;X=Jo "JJ" Doe:v`    => [("X", [`Jo "JJ" Doe`])]
  `A;X=C:\;Y=1:v`        => [("X", ["C"])]
  `A;X=a\;Y=é:v`         => [("X", [`a\`]), ("Y", ["é"])]
}

fn reason_for(line: [u8]) -> Reason? {
  _ = split_line(line) catch reason { return reason }
  none
}

test reason_for {
  "A:"                 => none
  "just words"         => :no_colon
  `A;X="a:b"`          => :no_colon
  `A;X="a:b";Y`        => :no_colon
  ":v"                 => :bad_name
  "A B:v"              => :bad_name
  "É:v"                => :bad_name
  ".A:v"               => :bad_name
  "g.:v"               => :bad_name
  "A;=1:v"             => :bad_name
  "A;X Y=1:v"          => :bad_name
  `A;X="a:v`           => :bad_quotes
  `A;X="a"b:v`         => :bad_quotes
  `A;X=Jo "a:b" Doe:v` => :bad_quotes
  "A:1\rB:2"           => :stray_cr
  ['A', ':', 0xc3]     => :not_utf8
}
