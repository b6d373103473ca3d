// README.md's sample, which rebuilds a calendar that was cut short.
import contentline { Component, Table }

// These go directly in a calendar, unlike an event's alarm or a time zone's rule.
const calendar_parts: List<Text> = ["VEVENT", "VTODO", "VJOURNAL", "VFREEBUSY", "VTIMEZONE"]

fn rebuild(file: [u8]) {
  var recovered = contentline.parse_lossy(file, Table([("SUMMARY", :text)]))
  var calendars = recovered.components.take()
  for report in recovered.damage {
    name = report.name else continue  // These lines are outside any component.
    rebuilt = Component { name, entries: report.properties.map(each => :property(each)) }
    is_calendar = name.equals_no_case_ascii("VCALENDAR")
    if is_calendar {
      calendars.push(rebuilt)  // Its report comes before those from inside it.
    } else {
      Console.print("Left out: {rebuilt.text_of("SUMMARY") else name}")  // Left out: Lun
    }

    // After a lost END, the sound events are in the report on the component that lost it.
    edit calendar = calendars.last() else continue
    for part in report.salvaged {
      if is_calendar or calendar_parts.has(part.name.upper_ascii()) {
        calendar.entries.push(:component(part))
      }
    }
  }

  Console.print(contentline.write(calendars))  // It has VERSION, PRODID and the first event.
}

fn main() {
  file = "BEGIN:VCALENDAR\r\nVERSION:2.0\r\nPRODID:x\r\nBEGIN:VEVENT\r\nUID:1\r\nEND:VEVENT\r\n"
    + "BEGIN:VEVENT\r\nUID:2\r\nSUMMARY:Lun"

  rebuild(file)
}
