// Why a whole file reads back as it was written.

import ../components { Component, Entry }
import ../properties { Property, Table }
import ../rules/component_rules {
  begin_line, can_write, can_write_entry, component_lines, end_line, entry_lines, file_lines,
  is_all_exact,
}
import ../rules/name_rules { is_spelled_as_name, upper }
import ../rules/nesting_rules {
  Nesting, Token, entries_outline, names_in, nested, outlines, token_of, tokens_of, without_values,
}
import ../rules/property_rules {
  PartsBytes, decoded, is_exact, is_writable, parts_in, written_property,
}
import ./property_proofs { reread_parts }

// What the lines that are written for some entries say, whatever their values are.
spec fn reread_entries(entries: [Entry], kinds: Table) -> List<Token> {
  entries.flat_map(entry => match entry {
    :property(property) => [Token.property(decoded(reread_parts(property), kinds))]
    :component(child) => reread_outline(child, kinds)
  })
}

spec fn reread_outline(component: Component, kinds: Table) -> List<Token> {
  [Token.begin(component.name.bytes)]
    + reread_entries(component.entries, kinds)
    + [Token.end(upper(component.name))]
}

pub spec fn reread_file(components: [Component], kinds: Table) -> List<Token> {
  components.flat_map(component => reread_outline(component, kinds))
}

// ## Each written line is read as what it was written for

proof fn delimiter_is_split(keyword: [u8], name: [u8]) {
  require is_spelled_as_name(keyword), is_spelled_as_name(name)
  claim parts_in(keyword + [':'] + name)
    == PartsBytes { group: none, name: keyword, parameters: [], value: name }
}

proof fn delimiters_are_read(name: [u8], kinds: Table) {
  require is_spelled_as_name(name)
  claim token_of(begin_line(name), kinds, false) == Token.begin(name)
  claim token_of(end_line(name), kinds, false) == Token.end(upper(name))

  delimiter_is_split("BEGIN", name)
  delimiter_is_split("END", name)
  prove name.trim() == name
}

proof fn property_is_read(property: Property, kinds: Table) {
  require is_writable(property), is_utf8(written_property(property))
  claim token_of(written_property(property), kinds, false)
    == Token.property(decoded(reread_parts(property), kinds))

  property_proofs.line_reads_back(property)
}

proof fn component_is_read(component: Component, kinds: Table) {
  require can_write(component), every line in component_lines(component) { is_utf8(line) }
  decreases (component_lines(component).size, 0)
  claim tokens_of(component_lines(component), kinds, false) == reread_outline(component, kinds)

  delimiters_are_read(component.name, kinds)
  entries_are_read(component.entries, kinds)
}

proof fn entries_are_read(entries: [Entry], kinds: Table) {
  spec lines = entries.flat_map(entry => entry_lines(entry))

  require every entry in entries { can_write_entry(entry) }, every line in lines { is_utf8(line) }
  decreases (lines.size, 1)

  claim tokens_of(lines, kinds, false) == reread_entries(entries, kinds)

  if entries.size > 0 {
    prove lines == entry_lines(entries[0]) + entries[1..].flat_map(entry => entry_lines(entry))
    if entries[0] is :property(property) { property_is_read(property, kinds) }
    if entries[0] is :component(child) { component_is_read(child, kinds) }
    entries_are_read(entries[1..], kinds)
  }
}

// ## Those lines are well formed

proof fn component_nests(before: [Token], nesting: Nesting, component: Component, kinds: Table) {
  spec tokens = reread_outline(component, kinds)

  require nested(before) == nesting
  decreases (tokens.size, 0)

  claim nested(before + tokens) == nesting.extended(tokens)

  begin = Token.begin(component.name.bytes)
  entries_nest(before + [begin], nesting.after(begin) else never, component.entries, kinds)
}

proof fn entries_nest(before: [Token], nesting: Nesting, entries: [Entry], kinds: Table) {
  spec tokens = reread_entries(entries, kinds)

  require nested(before) == nesting, nesting.open.size > 0
  decreases (tokens.size, 1)

  claim nested(before + tokens) == nesting.extended(tokens)

  if entries.last() is some(last) {
    earlier = reread_entries(entries[..entries.size - 1], kinds)
    prove tokens == earlier + reread_entries([last], kinds)
    entries_nest(before, nesting, entries[..entries.size - 1], kinds)
    if last is :component(child) {
      component_nests(before + earlier, nesting.extended(earlier), child, kinds)
    }
  }
}

pub proof fn file_is_read(components: [Component], kinds: Table) {
  spec tokens = reread_file(components, kinds)

  require every component in components { can_write(component) }
  require every line in file_lines(components) { is_utf8(line) }
  decreases components.size

  claim tokens_of(file_lines(components), kinds, false) == tokens
  claim nested(tokens) == Nesting { closed: tokens }

  if components.last() is some(last) {
    others = components[..components.size - 1]
    earlier = reread_file(others, kinds)
    file_is_read(others, kinds)
    component_is_read(last, kinds)
    component_nests(earlier, Nesting { closed: earlier }, last, kinds)
  }
}

// ## They say what the components did

proof fn names_are_unchanged(property: Property, kinds: Table) {
  claim without_values(:property(decoded(reread_parts(property), kinds)))
    == without_values(:property(property_rules.property_bytes(property)))
}

proof fn entries_are_unchanged(entries: [Entry], kinds: Table) {
  decreases entries_outline(entries).size
  claim names_in(reread_entries(entries, kinds)) == names_in(entries_outline(entries))
  claim if every entry in entries {
    match entry {
      :property(property) => is_exact(property, kinds)
      :component(child) => is_all_exact(child, kinds)
    }
  } {
    reread_entries(entries, kinds) == entries_outline(entries)
  }

  if entries.size > 0 {
    prove entries_outline(entries) == entries_outline(entries[..1]) + entries_outline(entries[1..])
    prove reread_entries(entries, kinds)
      == reread_entries(entries[..1], kinds) + reread_entries(entries[1..], kinds)
    entries_are_unchanged(entries[1..], kinds)
    if entries[0] is :component(child) { entries_are_unchanged(child.entries, kinds) }
    if entries[0] is :property(property) and is_exact(property, kinds) {
      property_proofs.exact_property_reads_back(property, kinds)
    }

    if entries[0] is :property(property) { names_are_unchanged(property, kinds) }
    prove names_in(reread_entries(entries[..1], kinds)) == names_in(entries_outline(entries[..1]))
  }
}

pub proof fn file_is_unchanged(components: [Component], kinds: Table) {
  decreases components.size
  claim names_in(reread_file(components, kinds)) == names_in(outlines(components))
  claim if every component in components { is_all_exact(component, kinds) } {
    reread_file(components, kinds) == outlines(components)
  }

  if components.size > 0 {
    entries_are_unchanged(components[0].entries, kinds)
    file_is_unchanged(components[1..], kinds)
  }
}

// ## No two components have the same outline

proof fn outlines_tell_entries_apart(a: [Entry], after_a: [Token], b: [Entry], after_b: [Token]) {
  require after_a.first() is some(:end(_)), after_b.first() is some(:end(_))
  require entries_outline(a) + after_a == entries_outline(b) + after_b
  decreases entries_outline(a).size
  claim a == b, after_a == after_b

  if a.size > 0 {
    prove entries_outline(a) == entries_outline(a[..1]) + entries_outline(a[1..])
  }

  if b.size > 0 {
    prove entries_outline(b) == entries_outline(b[..1]) + entries_outline(b[1..])
  }

  if a.size > 0 and b.size > 0 {
    rest_a = entries_outline(a[1..]) + after_a
    rest_b = entries_outline(b[1..]) + after_b
    if a[0] is :property(x) and b[0] is :property(y) {
      property_proofs.bytes_tell_properties_apart(x, y)
    }

    if a[0] is :component(x) and b[0] is :component(y) {
      outlines_tell_entries_apart(
        x.entries,
        [Token.end(upper(x.name))] + rest_a,
        y.entries,
        [Token.end(upper(y.name))] + rest_b,
      )
    }

    outlines_tell_entries_apart(a[1..], after_a, b[1..], after_b)
  }
}

pub proof fn outlines_tell_files_apart(a: [Component], b: [Component]) {
  require outlines(a) == outlines(b)
  decreases a.size
  claim a == b

  if a.size > 0 and b.size > 0 {
    after_a = [Token.end(upper(a[0].name))] + outlines(a[1..])
    after_b = [Token.end(upper(b[0].name))] + outlines(b[1..])
    outlines_tell_entries_apart(a[0].entries, after_a, b[0].entries, after_b)
    outlines_tell_files_apart(a[1..], b[1..])
  }
}
