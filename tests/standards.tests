// Lines after the examples in RFC 5545, 6350 and 6868, with the meanings that those give them.
import contentline { Property, Table, Value }

fn kinds() -> Table {
  Table([
    ("DESCRIPTION", :text),
    ("NOTE", :text),
    ("TEL", :text),
    ("NICKNAME", :list),
    ("N", :fields),
    ("ORG", :fields),
    ("REQUEST-STATUS", :fields),
  ])
}

fn property_of(lines: Str) -> Property {
  components = contentline.parse("BEGIN:A\r\n{lines}\r\nEND:A\r\n", kinds())
  [:property(property)] = components[0].entries else panic("each sample is one property")
  property
}

fn value_of(lines: Str) -> Value { property_of(lines).value }

test value_of {
  "DESCRIPTION:This is a lo\r\n ng description\r\n  that exists" =>
    :text("This is a long description that exists")
  `DESCRIPTION;ALTREP="cid:part1.0001@example.org":Wizards - Las Vegas\, NV` =>
    :text("Wizards - Las Vegas, NV")
  `NOTE:Mythical Manager\nBabsCo\, Inc.\n`                   => :text("Mythical Manager\nBabsCo, Inc.\n")
  `TEL;VALUE=uri:tel:+1-555-555-5555;ext=5555`               => :text("tel:+1-555-555-5555;ext=5555")
  `NICKNAME:Jim,Jimmie`                                      => :list(["Jim", "Jimmie"])
  `N:Stevenson;John;Philip,Paul;Dr.;Jr.,M.D.`                =>
    :fields([["Stevenson"], ["John"], ["Philip", "Paul"], ["Dr."], ["Jr.", "M.D."]])
  `ORG:ABC\, Inc.;Marketing`                                 => :fields([["ABC, Inc."], ["Marketing"]])
  `REQUEST-STATUS:2.8;Ignored;RRULE:FREQ=WEEKLY\;INTERVAL=2` =>
    :fields([["2.8"], ["Ignored"], ["RRULE:FREQ=WEEKLY;INTERVAL=2"]])
  `RRULE:FREQ=YEARLY;BYDAY=-1SU,1MO`                         => :raw("FREQ=YEARLY;BYDAY=-1SU,1MO")
}

fn parameter_of(lines: Str, parameter: Str) -> List<Text> {
  property_of(lines).parameter_values(parameter)
}

test parameter_of {
  `ATTENDEE;MEMBER="mailto:a@example.com","mailto:b@example.com":mailto:c@example.com`,
    "MEMBER" => ["mailto:a@example.com", "mailto:b@example.com"]
  `ATTENDEE;CN=George Herman ^'Babe^' Ruth:mailto:babe@example.com`, "CN" => [
    `George Herman "Babe" Ruth`,
  ]
  "GEO;X-ADDRESS=\"Pirates^n115 Federal St^nPitt\r\n sburgh, PA\":geo:40.4,-80.0", "X-ADDRESS" => [
    "Pirates\n115 Federal St\nPittsburgh, PA",
  ]
}

// ## Where exports depart from them. README.md's limits give each of these.

test "a comma in a parameter separates values unless it's in quotes, even after a backslash" {
  expect parameter_of(`TEL;TYPE="work,voice":555`, "TYPE") == ["work,voice"]
  expect parameter_of(`ATTENDEE;CN=Doe\, Jo:mailto:jo@example.com`, "CN") == [`Doe\`, " Jo"]
}
