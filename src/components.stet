// A component, which is everything from a BEGIN line to its END line.

import ./names
import ./properties { Property }

// Properties and nested components share one list, so that they're written in the order they came.
pub data Component { name: Text, entries: List<Entry> = [] }
pub type Entry = property(Property) | component(Component)

// The first property with this name, in any group. It can be changed in place.
pub fn Component.property(self, name: Str) -> edit Property? {
  at = try @entries.find_where(entry => entry is :property(each) and names.same(each.name, name))
  :property(found) = edit @entries[at] else return none
  found
}

// The properties with this name, in order. Those of nested components aren't included.
pub fn Component.properties(self, name: Str) -> List<read Property> {
  var found = List<read Property>()
  for entry in @entries {
    if entry is :property(property) and names.same(property.name, name) { found.push(property) }
  }

  found
}

// The components with this name that are directly inside this one, in order.
pub fn Component.components(self, name: Str) -> List<read Component> {
  var found = List<read Component>()
  for entry in @entries {
    if entry is :component(child) and names.same(child.name, name) { found.push(child) }
  }

  found
}

// The text of the first property with this name. It's none if there's no such property, or if the
// table didn't call it text.
pub fn Component.text_of(self, name: Str) -> Str? {
  property = try @property(name)
  if property.value is :text(text) { text } else { none }
}
