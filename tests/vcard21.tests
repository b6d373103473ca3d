// How the `vcard21` option decodes a value. Which lines make up one is in soft_breaks.tests.
import contentline { Parameter, Problem, Property, Table }
import ./helpers {
  card, component, file, problems_of, properties_of, raw, recovered, text, values_of,
}

// ## Character sets

// The lines of a sound card, as they're written once they've been read.
fn rewritten(lines: Str) -> Text {
  written = contentline.write([component("VCARD", properties_of(lines))]).replace("\r\n", "¶")
  written.trim_prefix("BEGIN:VCARD¶")
    .trim_suffix("END:VCARD¶")
    .replace("ENCODING=QUOTED-PRINTABLE", "QP")
}

test rewritten {
  "FN;charset=windows-1252:Ren‹E9›e ‹80›¶"     => "FN:Renée €¶"
  "FN;A=1;CHARSET=\"utf-8\";B=é:é¶"            => "FN;A=1;B=é:é¶"
  "g.N;A=é;CHARSET=ISO-8859-1:‹93›,‹94›;‹FF›¶" => "g.N;A=é:“,”;ÿ¶"
  `X-TOWN;CHARSET=Windows-1252:K‹F6›ln\,¶`     => `X-TOWN:Köln\,¶`
  "FN;CHARSET=US-ASCII:é¶"                     => "FN:Ã©¶"
  "FN;ENCODING=8BIT;CHARSET=US-ASCII:=E9=¶"    => "FN;ENCODING=8BIT:=E9=¶"
  "X;BASE64;CHARSET=UTF-8:AA==¶"               => "X;BASE64:AA==¶"
  "X;ENCODING=B;CHARSET=KOI8-R:AA==¶"          => "X;ENCODING=B;CHARSET=KOI8-R:AA==¶"
  "FN;CHARSET=US-ASCII;ENCODING=base64:é¶"     => "FN;CHARSET=US-ASCII;ENCODING=base64:é¶"
  "X;CHARSET=US-ASCII;QP:é=E9¶"                => "X;CHARSET=US-ASCII;QP:é=E9¶"
}

test "every byte is a character of Windows-1252" {
  // From 0x80 to 0x9f, as in the WHATWG's Encoding Standard.
  numbers = [
    0x20ac, 0x81, 0x201a, 0x192, 0x201e, 0x2026, 0x2020, 0x2021, 0x2c6, 0x2030, 0x160, 0x2039,
    0x152, 0x8d, 0x17d, 0x8f, 0x90, 0x2018, 0x2019, 0x201c, 0x201d, 0x2022, 0x2013, 0x2014, 0x2dc,
    0x2122, 0x161, 0x203a, 0x153, 0x9d, 0x17e, 0x178,
  ]

  charset = each("Windows-1252", "iso-8859-1", "us-ascii")
  for byte in 0..256 {
    if u8(byte) is '\r' | '\n' { continue }
    [:text(name)] = values_of("FN;CHARSET={charset}:‹{byte.hex(2)}›¶") else panic("FN is text")
    expect name.char_list().map(char => Int(char)) == [numbers.get(byte - 0x80) else byte]
  }
}

test problems_of {
  "FN;CHARSET=KOI8-R:a¶"                => [(2, :bad_charset)]
  "X;CHARSET=Shift_JIS:‹93›‹FA›¶"       => [(2, :bad_charset)]
  "FN;CHARSET=UTF8:a¶"                  => [(2, :bad_charset)]
  "FN;CHARSET=:a¶"                      => [(2, :bad_charset)]
  "FN;CHARSET:a¶"                       => [(2, :bad_charset)]
  "FN;CHARSET=UTF-8,UTF-8:a¶"           => [(2, :bad_charset)]
  "FN;CHARSET=UTF-8;CHARSET=UTF-8:a¶"   => [(2, :bad_charset)]
  "FN;CHARSET=UTF-8;CHARSET:a¶"         => [(2, :bad_charset)]
  "FN:‹E9›¶"                            => [(2, :not_utf8)]
  "FN;CHARSET=UTF-8:‹E9›¶"              => [(2, :not_utf8)]
  "FN;CHARSET=US-ASCII;P=‹E9›:a¶"       => [(2, :not_utf8)]
  "X;CHARSET=US-ASCII;QP:‹E9›¶"         => [(2, :not_utf8)]
  "X;CHARSET=US-ASCII;ENCODING=b:‹E9›¶" => [(2, :not_utf8)]
  "FN;CHARSET=US-ASCII:‹E9›\rTEL:1¶"    => [(2, :stray_cr)]
  "F N;CHARSET=US-ASCII:‹E9›¶"          => [(2, :bad_name)]
  "END;CHARSET=UTF-8:VCARD¶"            => [(2, :bad_delimiter)]
}

// ## Quoted-printable

test "a phone's name is decoded, and written as an ordinary property" {
  lines = "FN;CHARSET=UTF-8;LANGUAGE=de;QP:=5A=6F=C3=¶=AB=20=4d=¶¶TEL;CELL:555¶"
  language = Parameter { name: "LANGUAGE", values: ["de"] }
  expect properties_of(lines) == [
    Property { name: "FN", parameters: [language], value: :text("Zoë M") },
    Property { name: "TEL", parameters: [Parameter { name: "CELL" }], value: :text("555") },
  ]

  expect rewritten(lines) == "FN;LANGUAGE=de:Zoë M¶TEL;CELL:555¶"

  without_option = recovered(card(lines))
  expect without_option.components.is_empty()
  expect without_option.damage.map(each => each.problems)
    == [[Problem { line: 2, reason: :soft_break }, Problem { line: 3, reason: :no_colon }]]
}

test "only plain separators and escapes count" {
  expect values_of(`N;QP:Doe=3B Jr;Ann,Bea=2C B;=5Cn\;¶`)
    == [:fields([["Doe; Jr"], ["Ann", "Bea, B"], [`\n;`]])]
}

test "a character set applies to encoded and plain bytes" {
  lines = "FN;charset=windows-1252:Ren‹E9›e ‹80›¶CATEGORIES;CHARSET=ISO-8859-1;QP:caf=E9,=93a=94¶"
    + `X-TOWN;CHARSET=Windows-1252:K‹F6›ln\,¶`
  expect properties_of(lines) == [
    text("FN", "Renée €"),
    Property { name: "CATEGORIES", value: :list(["café", "“a”"]) },
    raw("X-TOWN", `Köln\,`),
  ]
}

test "a raw value stays encoded, and a fold isn't a soft break" {
  lines = "X-MEMO;CHARSET=Shift_JIS;QP:=93=FA=0D=¶=0Aa¶NOTE;QP:Zo=¶ C3=A=¶B hello=¶ world¶"
  expect values_of(lines) == [:raw("=93=FA=0D=0Aa"), :text("Zoë hello=world")]
  expect rewritten(lines) == "X-MEMO;CHARSET=Shift_JIS;QP:=93=FA=0D=0Aa¶NOTE:Zoë hello=world¶"
}

fn items_of(quoted: Str) -> List<Text> {
  [:list(items)] = values_of("CATEGORIES;QP:{quoted}¶") else panic("CATEGORIES is a list")
  items
}

test items_of {
  ""                               => []
  "=,=4,=4G,==41,=+1,=3D41,=3D=¶¶" => ["=", "=4", "=4G", "=A", "=+1", "=41", "="]
  "a==¶¶"                          => ["a="]
  "‹C3›=a9,=C3‹A9›,=00"            => ["é", "é", "\u{0}"]
  `\=6E,\=2C,\=5C,\=3A,\=,\`       => [`\n`, `\,`, `\\`, `\:`, `\=`, `\`]
  `=5C,=5Cn,=5C\,,\\=6E,\\,\q`     => [`\`, `\n`, `\,`, `\n`, `\`, `\q`]
  `\=¶,\N\:`                       => [",\n:"]
  "=0D=0A,=0d,=0A,=0D=¶=0a"        => ["\n", "\n", "\n", "\n"]
  `=0A=0D,=0D=0D=0A,=0D\n`         => ["\n\n", "\n\n", "\n\n"]
}

test "only the parameters that were applied are lost" {
  expect rewritten("FN;A;quoted-printable;B;encoding=8BIT,Quoted-Printable;C:=41¶") == "FN;A;B;C:A¶"
  expect rewritten("FN;ENCODING=b;QP;CHARSET=KOI8-R:=C3=A9¶") == "FN;ENCODING=b;CHARSET=KOI8-R:é¶"
  expect rewritten("FN;QP,b;CHARSET=US-ASCII:=E9¶") == "FN:é¶"
}

test "a decoded value is damaged by what would damage a plain one" {
  expect problems_of("FN;QP:a\rb¶N;QP:=C3;=A9¶FN;QP;P=‹E9›:a¶")
    == [(2, :stray_cr), (3, :not_utf8), (4, :not_utf8)]
}

test "a BEGIN or an END isn't decoded, whatever the table says" {
  lines = file("BEGIN:VCARD¶END;QP:=56CARD¶END:VCARD¶")
  damage = contentline.parse_lossy(lines, Table([("END", :text)]), vcard21: true).damage
  expect damage.map(each => each.problems) == [[Problem { line: 2, reason: :bad_delimiter }]]
}
