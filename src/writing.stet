// Writes components as folded lines.

import ./components { Component, Entry }
import ./folding { Folder, LineLimit }
import ./names
import ./problems { Unwritable }
import ./properties

// A component whose END hasn't been written yet, and the entries that come before that.
type Pending { name: Str, entries: [Entry] }

pub fn write(components: [Component], limit: LineLimit) -> Text fails Unwritable {
  claim if succeeds { folding.lines_fit(result, limit) }

  var folder = Folder(limit)
  for component in components { add_component(edit folder, component) }
  folder.finish()
}

// This keeps its own stack, so that it can write nesting of any depth that can be read.
fn add_component(edit folder: Folder, component: Component) fails Unwritable {
  claim folder.limit == old folder.limit

  folder.add_line(delimiter("BEGIN", component.name))
  var stack: List<Pending> = [Pending { name: component.name, entries: component.entries }]
  while stack.pop() is some(pending) {
    if pending.entries.is_empty() {
      folder.add_line(delimiter("END", pending.name))
      continue
    }

    stack.push(Pending { name: pending.name, entries: pending.entries[1..] })
    match pending.entries[0] {
      :property(property) => folder.add_line(properties.encode(property))
      :component(child) => {
        folder.add_line(delimiter("BEGIN", child.name))
        stack.push(Pending { name: child.name, entries: child.entries })
      }
    }
  }
}

fn delimiter(keyword: Str, name: Str) -> Text fails Unwritable {
  var line = "{keyword}:"
  names.add_name(edit line, name)
  line
}
