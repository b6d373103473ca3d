// Examples of README.md's limits on damaged files, 2.1 cards and edited values. Those on soft
// breaks are in soft_breaks.tests and written_folds.tests.
import contentline { Component, Property, Recovered }
import ./helpers { card, component, file, kinds, raw, recovered, report, sound_card, text }

test "a lost END and a later lost BEGIN cancel out" {
  bo = component("VCARD", [text("FN", "Bo")])
  merged = Component {
    name: "VCARD",
    entries: [:property(text("FN", "Al")), :component(bo), :property(text("FN", "Cy"))],
  }

  expect recovered(file("BEGIN:VCARD¶FN:Al¶BEGIN:VCARD¶FN:Bo¶END:VCARD¶FN:Cy¶END:VCARD¶"))
    == Recovered { components: [merged], damage: [] }
}

test "a file that's cut inside a line and joined to another merges two cards" {
  expect recovered(file("BEGIN:VCARD¶FN:Al¶TEL:55") + card("FN:Bo¶"))
    == sound_card([text("FN", "Al"), text("TEL", "55BEGIN:VCARD"), text("FN", "Bo")])
}

test "after a lost END, the outer component's later properties go to the inner one's report" {
  event = file("BEGIN:VEVENT¶UID:1¶BEGIN:VALARM¶ACTION:AUDIO¶STATUS:CANCELLED¶END:VEVENT¶")
  listed = [raw("ACTION", "AUDIO"), raw("STATUS", "CANCELLED")]
  expect recovered(event) == Recovered {
    components: [component("VEVENT", [raw("UID", "1")])],
    damage: [report("VALARM", (3, 5), [(3, :never_ended)], listed)],
  }
}

test "after a BEGIN that isn't recognized, an event is called sound outside its calendar" {
  expect recovered(file(" BEGIN:VCALENDAR¶BEGIN:VEVENT¶UID:1¶END:VEVENT¶END:VCALENDAR¶"))
    == Recovered {
      components: [component("VEVENT", [raw("UID", "1")])],
      damage: [report(none, (1, 1), [(1, :bad_name)]), report(none, (5, 5), [(5, :unmatched_end)])],
    }
}

test "backslashes, commas and folds in a 2.1 card are read as in 3.0" {
  company = Property { name: "ORG", value: :fields([["Acme", " Inc."], ["Sales"]]) }
  expect recovered(card(`NOTE:C:\new¶ dir¶ORG:Acme, Inc.;Sales¶`), vcard21: true)
    == sound_card([text("NOTE", "C:\newdir"), company])
}

test "an edited value keeps its old CHARSET" {
  var cards = contentline.parse(card("FN;CHARSET=Windows-1252:Jo¶"), kinds())
  edit name = cards[0].property("FN") else panic("it was read")
  name.value = :text("Zoë")

  written = contentline.write(cards)
  expect written.bytes == card("FN;CHARSET=Windows-1252:Zoë¶")
  expect recovered(written, vcard21: true) == sound_card([text("FN", "ZoÃ«")])
}
