// What a file's lines mean, and how they nest when nothing is wrong.

import ../components { Component, Entry }
import ../problems { Reason }
import ../properties { Table }
import ./encoding_rules { parts_read }
import ./name_rules { is_spelled_as_name, upper }
import ./parameter_rules { ParameterBytes }
import ./property_rules { PartsBytes, PropertyBytes, decoded, property_bytes }

// What a line says. An END has its name in upper case, since its spelling isn't kept.
pub spec type Token = begin([u8]) | end([u8]) | property(PropertyBytes) | unreadable(Reason)

pub spec fn token_of_parts(parts: PartsBytes, kinds: Table) -> Token {
  is_begin = upper(parts.name) == upper("BEGIN")
  if not is_begin and upper(parts.name) != upper("END") { return :property(decoded(parts, kinds)) }

  name = parts.value.trim()
  if parts.group is not none or parts.parameters.size > 0 or not is_spelled_as_name(name) {
    return :unreadable(:bad_delimiter)
  }

  if is_begin { :begin(name) } else { :end(upper(name)) }
}

// A blank line says nothing.
pub spec fn token_of(line: [u8], kinds: Table, vcard21: Bool) -> Token? {
  opaque

  bytes = line.strip_prefix("\u{feff}") else line
  if bytes.trim().size == 0 { return none }
  token_of_parts(parts_read(bytes, kinds, vcard21), kinds) catch reason { :unreadable(reason) }
}

pub spec fn tokens_of(lines: [List<u8>], kinds: Table, vcard21: Bool) -> List<Token> {
  lines.flat_map(line => if token_of(line, kinds, vcard21) is some(token) { [token] } else { [] })
}

// Everything that a component holds, in order.
pub spec fn outline(component: Component) -> List<Token> {
  [Token.begin(component.name.bytes)]
    + entries_outline(component.entries)
    + [Token.end(upper(component.name))]
}

pub spec fn entries_outline(entries: [Entry]) -> List<Token> {
  entries.flat_map(entry => match entry {
    :property(property) => [Token.property(property_bytes(property))]
    :component(child) => outline(child)
  })
}

pub spec fn outlines(components: [Component]) -> List<Token> {
  components.flat_map(component => outline(component))
}

// A component that's open, with its name in upper case and its outline so far.
pub spec data Frame { key: [u8], outline: List<Token>, is_sound: Bool }

// The outlines of the outermost components that have ended, and the components that are open.
pub spec data Nesting { closed: List<Token> = [], open: List<Frame> = [] }

pub spec fn Nesting.extended(self, tokens: [Token]) -> Nesting {
  top = @open.last() else return Nesting { closed: @closed + tokens, open: [] }
  Nesting {
    closed: @closed,
    open: @open[..@open.size - 1] + [Frame { ..top, outline: top.outline + tokens }],
  }
}

// This is none if the token is out of place, or ends a component that's damaged.
pub spec fn Nesting.after(self, token: Token) -> Nesting? {
  match token {
    :begin(name) => Nesting {
      closed: @closed,
      open: @open + [Frame { key: upper(name), outline: [token], is_sound: true }],
    }
    :property(_) => if @open.size > 0 { @extended([token]) } else { none }
    :end(key) => {
      top = try @open.last()
      if top.key != key or not top.is_sound { return none }
      Nesting { closed: @closed, open: @open[..@open.size - 1] }.extended(top.outline + [token])
    }

    :unreadable(_) => none
  }
}

pub spec fn nested(tokens: [Token]) -> Nesting? {
  decreases tokens.size

  last = tokens.last() else return Nesting {}
  (try nested(tokens[..tokens.size - 1])).after(last)
}

// Every line can be read, every property is inside a component, and each BEGIN has its END.
pub spec fn is_well_formed(tokens: [Token]) -> Bool {
  nested(tokens) is some(nesting) and nesting.open.size == 0
}

// It's well formed, and its last line is the END of its first.
pub spec fn is_one_component(tokens: [Token]) -> Bool {
  is_well_formed(tokens)
    and tokens.size > 0
    and nested(tokens[..tokens.size - 1]) is some(nesting)
    and nesting.closed.size == 0
}

// A token with its names, and none of its values.
pub spec fn without_values(token: Token) -> Token {
  opaque

  claim token is :property(_) or result == token

  :property(property) = token else return token
  parameters =
    property.parameters.map(parameter => ParameterBytes { name: parameter.name, values: [] })
  :property(PropertyBytes {
    group: property.group,
    name: property.name,
    parameters,
    value: :raw([]),
  })
}

pub spec fn names_in(tokens: [Token]) -> List<Token> { tokens.map(token => without_values(token)) }
