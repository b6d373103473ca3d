// Writes components as folded lines.

import ./components { Component, Entry }
import ./folding { Folder, LineLimit }
import ./names
import ./parameters { is_quoted_printable_parameter }
import ./problems { Unwritable }
import ./properties
import ./rules/component_rules {
  can_write, can_write_entry, component_lines, end_line, entry_lines, file_lines,
}
import ./rules/folding_rules
import ./rules/name_rules { is_spelled_as_name }
import ./rules/unfolding_rules { lines_in }

// A component whose END hasn't been written yet, and the entries that come before that.
type Pending { name: Str, entries: [Entry] }

// The lines that are still to be written, from the top of the stack down.
spec fn lines_owed(stack: [Pending]) -> List<List<u8>> {
  decreases stack.size

  top = stack.last() else return []
  top.entries.flat_map(entry => entry_lines(entry))
    + [end_line(top.name)]
    + lines_owed(stack[..stack.size - 1])
}

spec fn can_finish(pending: Pending) -> Bool {
  is_spelled_as_name(pending.name) and every entry in pending.entries { can_write_entry(entry) }
}

pub fn write(components: [Component], limit: LineLimit) -> Text fails Unwritable {
  claim if succeeds { folding_rules.lines_fit(result, limit) }
  claim if succeeds { lines_in(result) == file_lines(components) }
  claim if succeeds {
    every line in lines_in(result) { is_utf8(line) }
  }

  claim succeeds == every component in components { can_write(component) }

  var folder = Folder(limit)
  for component in components { add_component(edit folder, component) }
  folder.finish()
}

// This keeps its own stack, so that it can write nesting of any depth that can be read.
fn add_component(edit folder: Folder, component: Component) fails Unwritable {
  claim folder.limit == old folder.limit
  claim if succeeds {
    folder.lines() == (old folder).lines() + component_lines(component)
  }

  claim succeeds == can_write(component)

  folder.add_line(delimiter("BEGIN", component.name))
  var stack: List<Pending> = [Pending { name: component.name, entries: component.entries }]
  while stack.pop() is some(pending) {
    invariant folder.lines() + lines_owed(stack)
      == (old folder).lines() + component_lines(component)
    invariant can_write(component) == every each in stack { can_finish(each) }
    decreases lines_owed(stack).size

    if pending.entries.is_empty() {
      folder.add_line(delimiter("END", pending.name))
      continue
    }

    // The first entry's lines are the next that are owed.
    prove pending.entries.flat_map(entry => entry_lines(entry))
      == entry_lines(pending.entries[0])
        + pending.entries[1..].flat_map(entry => entry_lines(entry))

    stack.push(Pending { name: pending.name, entries: pending.entries[1..] })
    match pending.entries[0] {
      :property(property) => {
        folder.add_line(
          properties.encode(property),
          property.parameters.any(is_quoted_printable_parameter),
        )
      }

      :component(child) => {
        folder.add_line(delimiter("BEGIN", child.name))
        stack.push(Pending { name: child.name, entries: child.entries })
      }
    }
  }
}

fn delimiter(keyword: Str, name: Str) -> Text fails Unwritable {
  var line = "{keyword}:"
  names.add_name(edit line, name)
  line
}
