// Why joining soft breaks does no harm to lines, and why the shortcuts in finding them miss none.

import ../properties { Table }
import ../rules/nesting_rules { token_of }
import ../rules/padding_rules { has_final_equals }
import ../rules/parameter_rules {
  ParameterBytes, decoded_value_at, is_named_encoding, parameter_at, parameters_at, values_at,
  without_carets,
}
import ../rules/property_rules { head_in, legible, parts_in }
import ../rules/soft_break_rules {
  before_soft_break, content_lines, continued, has_soft_break, joined,
}
import ../rules/unfolding_rules { Numbered, gap, line_end, numbered }
import ./padding_proofs { ending_of_both }
import ./property_proofs
import ./unfolding_proofs { adjoining, adjoining_in }

// ## Joining keeps lines in order, and adds no LF

// Each line starts after the one before it ends, and the first starts after line `last`.
pub spec fn come_after(lines: [Numbered], last: Int) -> Bool {
  decreases lines.size

  line = lines.first() else return true
  last < line.first <= line.last and come_after(lines[1..], line.last)
}

pub proof fn numbering_keeps_order(input: [u8], lines_before: Int) {
  decreases input.size
  claim come_after(numbered(input, lines_before), lines_before)

  end = unfolding_rules.line_end(input)
  if unfolding_rules.gap(input) > 0 {
    numbering_keeps_order(input[input.find_or_end('\n') + 1..], lines_before + 1)
  } else if end < input.size {
    numbering_keeps_order(
      input[end + 1..],
      lines_before + 1 + unfolding_rules.count_breaks(input[..end]),
    )
  }
}

pub proof fn joining_keeps_order(lines: [Numbered], last: Int) {
  require come_after(lines, last)
  decreases lines.size
  claim come_after(joined(lines), last)
  claim if lines.size > 0 { come_after(continued(lines[0], lines[1..]), last) }

  if lines.size > 0 { joining_keeps_order(lines[1..], lines[0].last) }
  if lines.size > 1 {
    joining_keeps_order(lines[2..], lines[1].last)
    joining_keeps_order([merged(lines[0], lines[1])] + lines[2..], last)
  }
}

spec fn merged(line: Numbered, next: Numbered) -> Numbered {
  Numbered { bytes: before_soft_break(line.bytes) + next.bytes, first: line.first, last: next.last }
}

pub spec fn have_no_lf(lines: [Numbered]) -> Bool {
  every line in lines { not line.bytes.has('\n') }
}

pub proof fn joining_adds_no_lf(lines: [Numbered]) {
  require have_no_lf(lines)
  decreases lines.size
  claim have_no_lf(joined(lines))
  claim if lines.size > 0 { have_no_lf(continued(lines[0], lines[1..])) }

  if lines.size > 0 { joining_adds_no_lf(lines[1..]) }
  if lines.size > 1 {
    joining_adds_no_lf(lines[2..])
    joining_adds_no_lf([merged(lines[0], lines[1])] + lines[2..])
  }
}

// ## A fold changes no joined line

// The numbers only matter for whether each line comes straight before another.
spec fn steps_in(lines: [Numbered]) -> List<Bool> {
  decreases lines.size

  line = lines.first() else return []
  [lines.size > 1 and lines[1].first == line.last + 1] + steps_in(lines[1..])
}

spec fn bytes_in(lines: [Numbered]) -> List<List<u8>> { lines.map(line => line.bytes) }

proof fn joining_goes_by_steps(a: [Numbered], b: [Numbered]) {
  require bytes_in(a) == bytes_in(b), steps_in(a) == steps_in(b)
  decreases a.size
  claim bytes_in(joined(a)) == bytes_in(joined(b))
  claim if a.size > 0 {
    bytes_in(continued(a[0], a[1..])) == bytes_in(continued(b[0], b[1..]))
  }

  if a.size > 0 {
    prove a[0].bytes == b[0].bytes and steps_in(a)[0] == steps_in(b)[0]
    joining_goes_by_steps(a[1..], b[1..])
  }

  if a.size > 1 {
    longer_a = [merged(a[0], a[1])] + a[2..]
    longer_b = [merged(b[0], b[1])] + b[2..]
    prove a[1].bytes == b[1].bytes and bytes_in(a[2..]) == bytes_in(b[2..])
    prove steps_in(longer_a) == steps_in(a[1..]) and steps_in(longer_b) == steps_in(b[1..])
    joining_goes_by_steps(a[2..], b[2..])
    joining_goes_by_steps(longer_a, longer_b)
  }
}

proof fn first_step_comes_off(input: [u8]) {
  spec rest = if line_end(input) < input.size { input[line_end(input) + 1..] } else { [] }

  decreases input.size

  claim adjoining(input) == [rest.size > 0 and gap(rest) == 0] + adjoining_in(rest)

  next = unfolding_rules.next_start(input)
  if input.get(next) is some(' ' | '\t') { first_step_comes_off(input[next + 1..]) }
}

proof fn numbering_keeps_steps(input: [u8], lines_before: Int) {
  spec lines = numbered(input, lines_before)

  decreases input.size

  claim steps_in(lines) == adjoining_in(input)
  claim if lines.size > 0 {
    lines[0].first > lines_before and (lines[0].first == lines_before + 1) == (gap(input) == 0)
  }

  claim if input.size > 0 and gap(input) == 0 { lines.size > 0 }

  end = line_end(input)
  first_step_comes_off(input)
  if gap(input) > 0 {
    numbering_keeps_steps(input[input.find_or_end('\n') + 1..], lines_before + 1)
  } else if end < input.size {
    numbering_keeps_steps(
      input[end + 1..],
      lines_before + 1 + unfolding_rules.count_breaks(input[..end]),
    )
  }
}

pub proof fn fold_changes_no_line(before: [u8], fold: [u8], after: [u8], vcard21: Bool) {
  require unfolding_rules.ends_inside_line(before), unfolding_rules.is_fold(fold)
  claim content_lines(before + fold + after, vcard21) == content_lines(before + after, vcard21)

  unfolding_proofs.fold_is_removed(before, fold, after)
  unfolding_proofs.numbering_keeps_lines(before + fold + after, 0)
  numbering_keeps_steps(before + fold + after, 0)
  numbering_keeps_steps(before + after, 0)
  joining_goes_by_steps(numbered(before + fold + after, 0), numbered(before + after, 0))
}

// ## A line with no Q or quote before its first colon isn't quoted-printable

pub spec fn has_no_clue(text: [u8]) -> Bool {
  decreases text.size

  first = text.first() else return false
  first == ':' or (first is not '"' | 'Q' | 'q' and has_no_clue(text[1..]))
}

spec fn has_no_q(text: [u8]) -> Bool {
  every byte in text { byte is not 'Q' | 'q' }
}

pub proof fn clue_is_found(text: [u8], at: Int) {
  require 0 <= at < text.size,
    text[at] == ':',
    every byte in text[..at] { byte is not '"' | 'Q' | 'q' }
  decreases at
  claim has_no_clue(text)

  if at > 0 { clue_is_found(text[1..], at - 1) }
}

proof fn start_has_no_clue(text: [u8], size: Int) {
  require has_no_clue(text), 0 <= size <= text.size, not text[..size].has(':')
  decreases size
  claim has_no_q(text[..size]), has_no_clue(text[size..])

  if size > 0 { start_has_no_clue(text[1..], size - 1) }
}

proof fn carets_add_no_q(written: [u8]) {
  require has_no_q(written)
  decreases written.size
  claim has_no_q(without_carets(written))

  if written.size > 0 { carets_add_no_q(written[1..]) }
  if written.size > 1 { carets_add_no_q(written[2..]) }
}

proof fn value_has_no_q(text: [u8], is_encoding: Bool) {
  require has_no_clue(text)
  claim if decoded_value_at(text, is_encoding) returns found {
    has_no_q(found.0) and has_no_clue(found.1)
  }

  size = text.find_where(byte => byte is ',' | ';' | ':') else text.size
  start_has_no_clue(text, size)
  carets_add_no_q(text[..size])
}

proof fn values_have_no_q(text: [u8], mark: u8, is_encoding: Bool) {
  require has_no_clue(text), mark is '=' | ','
  decreases text.size
  claim if values_at(text, mark, is_encoding) returns found {
    has_no_clue(found.1) and every value in found.0 { has_no_q(value) }
  }

  if text.first() == mark and decoded_value_at(text[1..], is_encoding) returns first {
    value_has_no_q(text[1..], is_encoding)
    values_have_no_q(first.1, ',', is_encoding)
  }
}

spec fn is_without_q(parameter: ParameterBytes) -> Bool {
  has_no_q(parameter.name) and every value in parameter.values { has_no_q(value) }
}

proof fn parameter_has_no_q(text: [u8]) {
  require has_no_clue(text)
  claim if parameter_at(text) returns found { is_without_q(found.0) and has_no_clue(found.1) }

  size = text.find_where(byte => byte is '=' | ';' | ':') else text.size
  start_has_no_clue(text, size)
  values_have_no_q(text[size..], '=', is_named_encoding(text[..size]))
}

proof fn parameters_have_no_q(text: [u8]) {
  require has_no_clue(text)
  decreases text.size
  claim if parameters_at(text) returns found {
    every parameter in found.0 { is_without_q(parameter) }
  }

  if text.first() == ';' {
    parameters_have_no_q(text[1..])
    parameter_has_no_q(text[1..])
    if parameter_at(text[1..]) returns first { parameters_have_no_q(first.1) }
  }
}

pub proof fn plain_head_has_no_soft_break(line: [u8], at: Int) {
  require 0 <= at < line.size,
    line[at] == ':',
    every byte in line[..at] { byte is not '"' | 'Q' | 'q' }
  claim not has_soft_break(line)

  text = legible(line)
  size = text.find_where(byte => byte is ';' | ':') else text.size
  clue_is_found(text, at)
  start_has_no_clue(text, size)
  parameters_have_no_q(text[size..])
}

// ## A soft break that isn't joined is damage

pub spec fn without_mark(line: [u8]) -> [u8] { line.strip_prefix("\u{feff}") else line }

pub proof fn head_has_same_parameters(line: [u8]) {
  claim if parts_in(line) returns parts {
    head_in(line) is some(head) and head.parameters == parts.parameters and not has_soft_break(line)
  }
}

pub proof fn mark_changes_no_parameter(line: [u8]) {
  claim head_in(without_mark(line))?.parameters == head_in(line)?.parameters

  bytes = without_mark(line)
  if bytes.size < line.size {
    text = property_rules.legible(line)
    rest = property_rules.legible(bytes)
    prove is_utf8(line) == is_utf8(bytes)
    size = rest.find_where(byte => byte is ';' | ':') else rest.size
    prove (text.find_where(byte => byte is ';' | ':') else text.size) == 3 + size
  }
}

// Without the option, a value's first soft break damages its component, and no line that passes one
// on is blank, or leaves that component.
pub proof fn soft_break_is_damage(line: [u8], kinds: Table) {
  spec token = token_of(line, kinds, false)
  claim if has_soft_break(line) { has_final_equals(line) and token is some(:unreadable(_)) }
  claim if has_final_equals(line) { token is some(:property(_) | :unreadable(_)) }

  mark_changes_no_parameter(line)
  head_has_same_parameters(without_mark(line))
  ending_of_both("\u{feff}", without_mark(line))
  property_proofs.value_ends_line(without_mark(line))
}
