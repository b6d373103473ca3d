// Why the option has nothing to do in an ordinary file, or in one that's written from what it read.

import ../components { Component }
import ../properties { Table }
import ../rules/damage_rules { is_from, placed, says }
import ../rules/encoding_rules { converted, is_encoded, is_ordinary, is_read_alike }
import ../rules/nesting_rules { Token, outline, token_of, tokens_of }
import ../rules/property_rules { PartsBytes, head_in, parts_in }
import ../rules/soft_break_rules { has_soft_break, joined }
import ../rules/unfolding_rules { Numbered, lines_in, numbered }
import ./damage_proofs
import ./soft_break_proofs {
  head_has_same_parameters, mark_changes_no_parameter, soft_break_is_damage, without_mark,
}
import ./unfolding_proofs

// The line isn't continued, and says the same with the option as without.
spec fn is_left_alone(line: [u8], kinds: Table) -> Bool {
  not has_soft_break(line) and token_of(line, kinds, true) == token_of(line, kinds, false)
}

proof fn lines_are_left_alone(lines: [Numbered], kinds: Table) {
  require every line in lines { is_left_alone(line.bytes, kinds) }
  decreases lines.size
  claim joined(lines) == lines, placed(lines, kinds, true) == placed(lines, kinds, false)

  if lines.size > 0 { lines_are_left_alone(lines[1..], kinds) }
}

proof fn file_is_left_alone(input: [u8], kinds: Table) {
  require every line in lines_in(input) { is_left_alone(line, kinds) }
  claim is_read_alike(input, kinds)

  unfolding_proofs.numbering_keeps_lines(input, 0)
  lines_are_left_alone(numbered(input, 0), kinds)
  damage_proofs.numbers_change_no_token(input, kinds, true)
}

// ## A file with no quoted-printable and no CHARSET

proof fn ordinary_line_is_left_alone(line: [u8], kinds: Table) {
  require is_ordinary(line)
  claim is_left_alone(line, kinds)

  mark_changes_no_parameter(line)
  head_has_same_parameters(without_mark(line))
}

pub proof fn ordinary_file_is_read_alike(input: [u8], kinds: Table) {
  require every line in lines_in(input) { is_ordinary(line) }
  claim is_read_alike(input, kinds)

  prove every line in lines_in(input) { is_left_alone(line, kinds) } by {
    ordinary_line_is_left_alone(line, kinds)
  }

  file_is_left_alone(input, kinds)
}

// ## What the option has read

// It can be read, and has nothing left to decode.
pub spec fn is_decoded(token: Token, kinds: Table) -> Bool {
  match token {
    :property(property) => not is_encoded(property.name, property.parameters, kinds)
    :begin(_) | :end(_) => true
    :unreadable(_) => false
  }
}

proof fn converted_parts_are_decoded(parts: PartsBytes, value: [u8], kinds: Table) {
  claim if converted(parts, value) returns found {
    not is_encoded(found.name, found.parameters, kinds)
  }
}

proof fn read_property_is_decoded(line: [u8], kinds: Table) {
  claim if token_of(line, kinds, true) is some(token) and token is :property(_) {
    is_decoded(token, kinds)
  }

  bytes = without_mark(line)
  if parts_in(bytes) returns parts { converted_parts_are_decoded(parts, parts.value, kinds) }
  if head_in(bytes) is some(head) and parts_in(bytes[..head.size]) returns parts {
    converted_parts_are_decoded(parts, bytes[head.size..], kinds)
  }
}

pub proof fn said_property_is_decoded(token: Token, lines: [Numbered], kinds: Table) {
  require token is :property(_), says(placed(lines, kinds, true), token)
  claim is_decoded(token, kinds)

  line = lines.first_where(line => token_of(line.bytes, kinds, true) == token) else never
  read_property_is_decoded(line.bytes, kinds)
}

pub proof fn read_component_is_decoded(component: Component, lines: [Numbered], kinds: Table) {
  require is_from(component, placed(lines, kinds, true))
  claim every token in outline(component) { is_decoded(token, kinds) }

  prove every entry in component.entries {
    match entry {
      :property(property) => is_decoded(:property(property_rules.property_bytes(property)), kinds)
      :component(child) => every token in outline(child) { is_decoded(token, kinds) }
    }
  } by {
    if entry is :component(child) { read_component_is_decoded(child, lines, kinds) }
    if entry is :property(property) {
      said_property_is_decoded(:property(property_rules.property_bytes(property)), lines, kinds)
    }
  }
}

proof fn decoded_line_is_left_alone(line: [u8], kinds: Table) {
  require if token_of(line, kinds, false) is some(token) { is_decoded(token, kinds) }
  claim is_left_alone(line, kinds)

  soft_break_is_damage(line, kinds)
}

pub proof fn decoded_file_is_read_alike(input: [u8], kinds: Table) {
  require every token in tokens_of(lines_in(input), kinds, false) { is_decoded(token, kinds) }
  claim is_read_alike(input, kinds)

  prove every line in lines_in(input) { is_left_alone(line, kinds) } by {
    decoded_line_is_left_alone(line, kinds)
  }

  file_is_left_alone(input, kinds)
}
