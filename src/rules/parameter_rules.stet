// How parameters are written and read, a byte at a time.

import ../padding
import ../parameters { Parameter }
import ../problems { Reason }
import ./folding_rules { is_one_line }
import ./name_rules { is_spelled_as_name, upper }

// A value with RFC 6868's escapes.
pub spec fn with_carets(value: [u8]) -> [u8] {
  decreases value.size

  first = value.first() else return []
  rest = with_carets(value[1..])
  if first == '\r' and value.get(1) == '\n' { return rest }
  match first {
    '\r' | '\n' => ['^', 'n'] + rest
    '"' => ['^', '\''] + rest
    '^' => ['^', '^'] + rest
    else => [first] + rest
  }
}

pub spec fn has_separator(value: [u8]) -> Bool {
  any byte in value { byte is ',' | ';' | ':' }
}

pub spec fn written_value(value: [u8]) -> [u8] {
  if has_separator(value) { ['"'] + with_carets(value) + ['"'] } else { with_carets(value) }
}

// The first value comes after `mark`, and each of the others after a comma.
pub spec fn written_values(values: [Text], mark: u8) -> [u8] {
  decreases values.size

  first = values.first() else return []
  [mark] + written_value(first) + written_values(values[1..], ',')
}

pub spec fn written_parameter(parameter: Parameter) -> [u8] {
  [';'] + parameter.name.bytes + written_values(parameter.values, '=')
}

pub spec fn written_parameters(parameters: [Parameter]) -> [u8] {
  decreases parameters.size

  first = parameters.first() else return []
  written_parameter(first) + written_parameters(parameters[1..])
}

// A parameter as a proof reads it, with bytes for its texts.
pub spec data ParameterBytes { name: [u8], values: List<List<u8>> }

pub spec fn parameter_bytes(parameter: Parameter) -> ParameterBytes {
  ParameterBytes { name: parameter.name.bytes, values: parameter.values.map(value => value.bytes) }
}

pub spec fn parameters_bytes(parameters: [Parameter]) -> List<ParameterBytes> {
  parameters.map(parameter => parameter_bytes(parameter))
}

pub spec fn has_value(parameters: [ParameterBytes], name: [u8], value: [u8]) -> Bool {
  any parameter in parameters {
    upper(parameter.name) == upper(name)
      and any each in parameter.values { upper(each) == upper(value) }
  }
}

pub spec fn is_quoted_printable_word(value: [u8]) -> Bool {
  opaque

  claim if result { value.has('Q') or value.has('q') }
  claim if result { is_one_line(value) }

  upper(value.trim_chars(padding.chars)) == upper("QUOTED-PRINTABLE")
}

pub spec fn is_quoted_printable_parameter(parameter: ParameterBytes) -> Bool {
  upper(parameter.name) == upper("QUOTED-PRINTABLE")
    or (upper(parameter.name) == upper("ENCODING")
      and any value in parameter.values { is_quoted_printable_word(value) })
}

// "QUOTED-PRINTABLE" with any padding inside or outside its quotes, once those are taken out.
pub spec fn encoding_without_quotes(written: [u8]) -> [u8]? {
  (before, rest) = written.cut('"')
  (inside, after) = (try rest).cut('"')
  value = before + inside + (try after)
  if is_quoted_printable_word(inside) and is_quoted_printable_word(value) { value } else { none }
}

pub spec fn is_named_encoding(name: [u8]) -> Bool { upper(name) == upper("ENCODING") }

pub spec fn without_carets(written: [u8]) -> [u8] {
  decreases written.size

  first = written.first() else return []
  if first == '^' and written.size > 1 {
    if written[1] == 'n' { return ['\n'] + without_carets(written[2..]) }
    if written[1] == '\'' { return ['"'] + without_carets(written[2..]) }
    if written[1] == '^' { return ['^'] + without_carets(written[2..]) }
  }

  [first] + without_carets(written[1..])
}

pub spec fn is_end_of(rest: [u8], text: [u8]) -> Bool {
  rest.size <= text.size and text[text.size - rest.size..] == rest
}

// Each of these reads from the start of `text`, and also returns what's left.

pub spec fn value_at(text: [u8]) -> ([u8], [u8]) fails Reason {
  claim if succeeds { is_end_of(result.1, text) }

  if text.first() == '"' {
    end = 1 + text[1..].find_or_end('"')
    if end == text.size { fail :bad_quotes }
    if text.get(end + 1) is some(next) and next is not ',' | ';' | ':' { fail :bad_quotes }
    return (text[1..end], text[end + 1..])
  }

  size = text.find_where(byte => byte is ',' | ';' | ':') else text.size
  if text[..size].count_occurrences(['"']) % 2 == 1 { fail :bad_quotes }
  (text[..size], text[size..])
}

pub spec fn decoded_value_at(text: [u8], is_encoding: Bool) -> ([u8], [u8]) fails Reason {
  claim if succeeds { is_end_of(result.1, text) }

  size = text.find_where(byte => byte is ',' | ';' | ':') else text.size
  if is_encoding and encoding_without_quotes(text[..size]) is some(value) {
    return (value, text[size..])
  }

  (written, rest) = value_at(text)
  (without_carets(written), rest)
}

pub spec fn values_at(text: [u8], mark: u8, is_encoding: Bool) -> (List<List<u8>>, [u8])
    fails Reason {
  decreases text.size
  claim if succeeds { is_end_of(result.1, text) }

  if text.first() != mark { return ([], text) }
  (value, after) = decoded_value_at(text[1..], is_encoding)
  (others, rest) = values_at(after, ',', is_encoding)
  ([value] + others, rest)
}

pub spec fn parameter_at(text: [u8]) -> (ParameterBytes, [u8]) fails Reason {
  claim if succeeds { is_end_of(result.1, text) }

  size = text.find_where(byte => byte is '=' | ';' | ':') else text.size
  if not is_spelled_as_name(text[..size]) { fail :bad_name }
  (values, rest) = values_at(text[size..], '=', is_named_encoding(text[..size]))
  (ParameterBytes { name: text[..size], values }, rest)
}

pub spec fn parameters_at(text: [u8]) -> (List<ParameterBytes>, [u8]) fails Reason {
  decreases text.size
  claim if succeeds { is_end_of(result.1, text) }

  if text.first() != ';' { return ([], text) }
  if text.get(1) is some(';' | ':') { return parameters_at(text[1..]) }
  (parameter, after) = parameter_at(text[1..])
  (others, rest) = parameters_at(after)
  ([parameter] + others, rest)
}
