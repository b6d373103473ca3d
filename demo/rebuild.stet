// README.md's sample, which rebuilds a calendar that was cut short.
import contentline { Component, Table }

fn rebuild(file: [u8]) {
  for report in contentline.parse_lossy(file, Table([("SUMMARY", :text)])).damage {
    name = report.name else continue  // These lines are outside any component.
    var rebuilt = Component { name, entries: report.properties.map(each => :property(each)) }
    if name.equals_no_case_ascii("VCALENDAR") {
      for event in report.salvaged { rebuilt.entries.push(:component(event)) }
      Console.print(contentline.write([rebuilt]))  // It has VERSION, PRODID and the first event.
    } else {
      Console.print("Left out: {rebuilt.text_of("SUMMARY") else name}")  // Left out: Lun
    }
  }
}

fn main() {
  file = "BEGIN:VCALENDAR\r\nVERSION:2.0\r\nPRODID:x\r\nBEGIN:VEVENT\r\nUID:1\r\nEND:VEVENT\r\n"
    + "BEGIN:VEVENT\r\nUID:2\r\nSUMMARY:Lun"

  rebuild(file)
}
