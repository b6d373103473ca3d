// The parameters between a property's name and its colon.

import ./names
import ./padding
import ./problems { Reason, Unwritable }
import ./rules/folding_rules { is_one_line }
import ./rules/name_rules { is_spelled_as_name }
import ./rules/parameter_rules {
  ParameterBytes, decoded_value_at, encoding_without_quotes, has_value, parameter_at,
  parameter_bytes, parameters_at, parameters_bytes, value_at, values_at, with_carets,
  without_carets, written_parameter, written_values,
}

// `TYPE=work,voice` has two values, `TYPE=` has an empty one, and a bare `WORK` has none.
pub data Parameter { name: Text, values: List<Text> = [] }

// Whether a parameter of this name has this value. Case doesn't matter in either.
pub fn has(parameters: [Parameter], name: Str, value: Str) -> Bool {
  claim result == has_value(parameters_bytes(parameters), name, value)

  parameters.any(parameter => {
    names.same(parameter.name, name) and parameter.values.any(each => names.same(each, value))
  })
}

// vCard 2.1 has both `ENCODING=QUOTED-PRINTABLE` and a bare `QUOTED-PRINTABLE`.
pub fn is_quoted_printable_parameter(parameter: Parameter) -> Bool {
  claim result == parameter_rules.is_quoted_printable_parameter(parameter_bytes(parameter))

  names.same(parameter.name, "QUOTED-PRINTABLE")
    or (names.same(parameter.name, "ENCODING")
      and parameter.values.any(value => is_quoted_printable_word(value)))
}

fn is_quoted_printable_word(value: Str) -> Bool {
  claim result == parameter_rules.is_quoted_printable_word(value)

  names.same(value.trim_chars(padding.chars), "QUOTED-PRINTABLE")
}

const ends_name = ascii_set("=;:")
const ends_value = ascii_set(",;:")
const needs_caret = ascii_set("^\"\r\n")

// Reads the parameters at the start of `rest`, and moves past them. With two callers it isn't
// inlined unless it says so, and the call adds about 1% to the work of reading.
pub inline fn read_all(edit rest: Str) -> List<Parameter> fails Reason {
  spec whole = parameters_at(old rest)
  claim if succeeds { whole == (parameters_bytes(result), rest.bytes) }
  claim if fails reason { whole fails reason }

  var parameters = List<Parameter>()
  while rest.strip_prefix(";") is some(after) {
    invariant if parameters_at(rest) returns left {
      whole == (parameters_bytes(parameters) + left.0, left.1)
    }

    invariant if parameters_at(rest) fails reason { whole fails reason }
    decreases rest.size

    rest = after

    // A spare semicolon, as in `TEL;TYPE=work;:555`, can't mean anything.
    if not rest.starts_with(";") and not rest.starts_with(":") {
      parameters.push(read_parameter(edit rest))
    }
  }

  parameters
}

fn read_parameter(edit rest: Str) -> Parameter fails Reason {
  spec whole = parameter_at(old rest)
  claim rest.size <= old rest.size
  claim if succeeds { whole == (parameter_bytes(result), rest.bytes) }
  claim if fails reason { whole fails reason }

  name = read_until(edit rest, ends_name)
  if not names.is_name(name) { fail :bad_name }

  is_encoding = names.same(name, "ENCODING")
  var values = List<Text>()
  while rest.strip_prefix(if values.is_empty() { "=" } else { "," }) is some(after) {
    spec others = values_at(rest, if values.is_empty() { '=' } else { ',' }, is_encoding)

    invariant if others returns left {
      whole
        == (
          ParameterBytes { name: name.bytes, values: values.map(value => value.bytes) + left.0 },
          left.1,
        )
    }

    invariant if others fails reason { whole fails reason }

    rest = after
    values.push(read_decoded_value(edit rest, is_encoding))
  }

  Parameter { name, values }
}

fn read_decoded_value(edit rest: Str, is_encoding: Bool) -> Text fails Reason {
  spec whole = decoded_value_at(old rest, is_encoding)
  claim if succeeds { whole == (result.bytes, rest.bytes) }
  claim if fails reason { whole fails reason }

  if is_encoding {
    size = rest.bytes.find_in_or_end(ends_value)
    if strip_encoding_quotes(rest[..size]) is some(value) {
      rest = rest[size..]
      return value
    }
  }

  decode_carets(read_value(edit rest))
}

// Only the encoding "QUOTED-PRINTABLE" may have padding outside its quotes, since missing it would
// hide a soft break. The padding is kept. This is none for any other value.
fn strip_encoding_quotes(written: Str) -> Text? {
  claim (if result is some(value) { some(value.bytes) } else { none })
    == encoding_without_quotes(written)

  (before, rest) = written.cut('"')
  (inside, after) = (try rest).cut('"')
  value = before + inside + (try after)
  if is_quoted_printable_word(inside) and is_quoted_printable_word(value) { value } else { none }
}

// Reads one value, without the quotes around it.
fn read_value(edit rest: Str) -> Str fails Reason {
  claim if succeeds { value_at(old rest) == (result.bytes, rest.bytes) }
  claim if fails reason { value_at(old rest) fails reason }

  if rest.strip_prefix("\"") is some(inside) {
    (value, after) = inside.cut('"')
    rest = after else fail :bad_quotes
    if rest.get(0) is some(next) and not ends_value.has(next) { fail :bad_quotes }
    return value
  }

  // `CN=Jo "JJ" Doe` is clear. With an odd quote, the separator that ended the value may have been
  // meant as part of it, and the rest of the line would be misread.
  value = read_until(edit rest, ends_value)
  if value.count("\"") % 2 == 1 { fail :bad_quotes }
  value
}

fn read_until(edit rest: Str, stops: AsciiSet) -> Str {
  before = rest[..rest.bytes.find_in_or_end(stops)]
  rest = rest[before.size..]
  before
}

// RFC 6868 writes a line break as ^n, a quote as ^' and a caret as ^^. Any other caret is itself.
fn decode_carets(written: Str) -> Text {
  claim result.bytes == without_carets(written)

  var text = "", rest = written
  loop {
    invariant text.bytes + without_carets(rest) == without_carets(written)

    prove every i in 0..rest.bytes.find_or_end('^') + 1 {
      without_carets(rest) == rest.bytes[..i] + without_carets(rest.bytes[i..])
    }

    (before, after) = rest.cut('^')
    text.add(before)
    rest = after else return text
    if rest.get(0) is some(code) and code is 'n' | '\'' | '^' {
      text.push(match code {
        'n' => '\n'
        '\'' => '"'
        else => '^'
      })

      rest = rest[1..]
    } else {
      text.push('^')
    }
  }
}

// Appends a parameter and the semicolon before it.
pub fn add_parameter(edit out: Text, parameter: Parameter) fails Unwritable {
  claim if is_one_line(old out) { is_one_line(out) }
  claim succeeds == is_spelled_as_name(parameter.name)
  claim if succeeds { out.bytes == old out.bytes + written_parameter(parameter) }

  out.push(';')
  names.add_name(edit out, parameter.name)
  for index, value in parameter.values {
    invariant out.bytes
        + written_values(parameter.values[index..], if index == 0 { '=' } else { ',' })
      == old out.bytes + written_parameter(parameter)

    out.push(if index == 0 { '=' } else { ',' })
    needs_quotes = value.bytes.find_in(ends_value) is not none
    if needs_quotes { out.push('"') }
    add_with_carets(edit out, value)
    if needs_quotes { out.push('"') }
  }
}

// As in a property's text, CR LF, CR and LF are each one line break.
fn add_with_carets(edit out: Text, value: Str) {
  claim if is_one_line(old out) { is_one_line(out) }
  claim out.bytes == old out.bytes + with_carets(value)

  var rest = value
  loop {
    invariant out.bytes + with_carets(rest) == old out.bytes + with_carets(value)
    decreases rest.size

    prove every i in 0..rest.bytes.find_in_or_end(needs_caret) + 1 {
      with_carets(rest) == rest.bytes[..i] + with_carets(rest.bytes[i..])
    }

    out.add(read_until(edit rest, needs_caret))
    special = rest.get(0) else return
    rest = rest[1..]
    match special {
      '^' => out.add("^^")
      '"' => out.add("^'")
      '\r' if rest.starts_with("\n") => {}
      else => out.add("^n")
    }
  }
}
