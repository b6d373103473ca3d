// A component, which is everything from a BEGIN line to its END line.

import ./properties { Property }

// Properties and nested components share one list, so that they're written in the order they came.
pub data Component { name: Text, entries: List<Entry> = [] }
pub type Entry = property(Property) | component(Component)
