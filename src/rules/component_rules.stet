// How components are written as lines.

import ../components { Component, Entry }
import ../properties { Table }
import ./name_rules { is_spelled_as_name }
import ./property_rules { is_exact, is_writable, written_property }

pub spec fn begin_line(name: [u8]) -> [u8] { "BEGIN:".bytes + name }
pub spec fn end_line(name: [u8]) -> [u8] { "END:".bytes + name }

// A line for each property, and a BEGIN and an END for each component, all in order.
pub spec fn component_lines(component: Component) -> List<List<u8>> {
  [begin_line(component.name)]
    + component.entries.flat_map(entry => entry_lines(entry))
    + [end_line(component.name)]
}

pub spec fn entry_lines(entry: Entry) -> List<List<u8>> {
  match entry {
    :property(property) => [written_property(property)]
    :component(child) => component_lines(child)
  }
}

pub spec fn file_lines(components: [Component]) -> List<List<u8>> {
  components.flat_map(component => component_lines(component))
}

pub spec fn can_write(component: Component) -> Bool {
  is_spelled_as_name(component.name) and every entry in component.entries { can_write_entry(entry) }
}

pub spec fn can_write_entry(entry: Entry) -> Bool {
  match entry {
    :property(property) => is_writable(property)
    :component(child) => can_write(child)
  }
}

// Every property in it is exact, however deep.
pub spec fn is_all_exact(component: Component, kinds: Table) -> Bool {
  every entry in component.entries {
    match entry {
      :property(property) => is_exact(property, kinds)
      :component(child) => is_all_exact(child, kinds)
    }
  }
}
