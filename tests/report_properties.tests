// A report has its component's own properties that could be read.
import contentline { Damaged, Parameter, Property, Recovered }
import ./helpers { card, component, file, kinds, raw, recovered, report, text }

test "a report has the decoded properties from before and after the damage" {
  vcard21 = each(false, true)
  input = card("FN:Doe\\, Jo¶oops¶item1.TEL;TYPE=work:555-¶ 0100¶")
  phone = Property {
    group: "item1",
    name: "TEL",
    parameters: [Parameter { name: "TYPE", values: ["work"] }],
    value: :text("555-0100"),
  }

  expected = report("VCARD", (1, 6), [(3, :no_colon)], [text("FN", "Doe, Jo"), phone])
  expect recovered(input, vcard21) == Recovered { components: [], damage: [expected] }
  expect contentline.parse(input, kinds(), vcard21) fails Damaged { damage: [expected] }
  expect "{expected}" == "VCARD at lines 1-6 (line 3: the line has no colon before a value)"
}

test "a calendar that was cut short is rebuilt from its report" {
  start = "BEGIN:VCALENDAR¶VERSION:2.0¶PRODID:x¶BEGIN:VEVENT¶UID:1¶END:VEVENT¶"
  read = recovered(file(start + "BEGIN:VEVENT¶UID:2¶SUMMARY:Lun"), each(false, true))
  header = [raw("VERSION", "2.0"), raw("PRODID", "x")]
  first_event = component("VEVENT", [raw("UID", "1")])
  expect read.components.is_empty()
  expect read.damage == [
    report("VCALENDAR", (1, 9), [(1, :never_ended)], header, [first_event]),
    report("VEVENT", (7, 9), [(7, :never_ended)], [raw("UID", "2"), text("SUMMARY", "Lun")]),
  ]

  var calendar = component("VCALENDAR", read.damage[0].properties)
  for event in read.damage[0].salvaged { calendar.entries.push(:component(event)) }
  expect contentline.write([calendar]).bytes == file(start + "END:VCALENDAR¶")
}

test "a component that never ended has the properties up to where it stops" {
  expect recovered(file("BEGIN:VCARD¶FN:Al¶BEGIN:VCARD¶FN:Bo¶END:VCARD¶"), each(false, true))
    == Recovered {
      components: [component("VCARD", [text("FN", "Bo")])],
      damage: [report("VCARD", (1, 2), [(1, :never_ended)], [text("FN", "Al")])],
    }
}

test "a nested component keeps its own properties" {
  event = "BEGIN:VEVENT¶X-A:1\\,2¶BEGIN:VALARM¶ACTION:AUDIO¶END:VALARM¶X B:2¶X-A:3¶END:VEVENT¶"
  own = [raw("X-A", `1\,2`), raw("X-A", "3")]
  alarm = component("VALARM", [raw("ACTION", "AUDIO")])
  expect recovered(file("BEGIN:VCALENDAR¶{event}END:VCALENDAR¶"), each(false, true)) == Recovered {
    components: [component("VCALENDAR", [])],
    damage: [report("VEVENT", (2, 9), [(7, :bad_name)], own, [alarm])],
  }
}

test "a line that's reported as a problem gives no property" {
  expect recovered(file("FN:Al¶BEGIN:VCARD¶oops¶END:VCARD¶"), each(false, true)).damage
    == [report(none, (1, 1), [(1, :outside_component)]), report("VCARD", (2, 4), [(3, :no_colon)])]
}

test "the option decodes a report's properties" {
  input = card("FN;CHARSET=Windows-1252:Zo‹EB›¶NOTE;CHARSET=KOI8-R:a¶")
  expect recovered(input, vcard21: true).damage
    == [report("VCARD", (1, 4), [(3, :bad_charset)], [text("FN", "Zoë")])]
}

test "after a lost BEGIN, properties count as those of the component around them" {
  expect recovered(file("BEGIN:VCALENDAR¶PRODID:x¶UID:1¶END:VEVENT¶END:VCALENDAR¶")).damage
    == [report("VCALENDAR", (1, 5), [(4, :unmatched_end)], [raw("PRODID", "x"), raw("UID", "1")])]
}
