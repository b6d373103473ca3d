// How parameters are written, a byte at a time. This is only for proofs.

import ./names { upper }
import ./parameters { Parameter }

// A value with RFC 6868's escapes.
pub spec fn with_carets(value: [u8]) -> [u8] {
  decreases value.size

  first = value.first() else return []
  rest = with_carets(value[1..])
  if first == '\r' and value.get(1) == '\n' { return rest }
  match first {
    '\r' | '\n' => ['^', 'n'] + rest
    '"' => ['^', '\''] + rest
    '^' => ['^', '^'] + rest
    else => [first] + rest
  }
}

pub spec fn has_separator(value: [u8]) -> Bool {
  any byte in value { byte is ',' | ';' | ':' }
}

pub spec fn written_value(value: [u8]) -> [u8] {
  if has_separator(value) { ['"'] + with_carets(value) + ['"'] } else { with_carets(value) }
}

// The first value comes after `mark`, and each of the others after a comma.
pub spec fn written_values(values: [Text], mark: u8) -> [u8] {
  decreases values.size

  first = values.first() else return []
  [mark] + written_value(first) + written_values(values[1..], ',')
}

pub spec fn written_parameter(parameter: Parameter) -> [u8] {
  [';'] + parameter.name.bytes + written_values(parameter.values, '=')
}

pub spec fn written_parameters(parameters: [Parameter]) -> [u8] {
  decreases parameters.size

  first = parameters.first() else return []
  written_parameter(first) + written_parameters(parameters[1..])
}

// A parameter as a proof reads it, with bytes for its texts.
pub spec data ParameterBytes { name: [u8], values: List<List<u8>> }

pub spec fn parameter_bytes(parameter: Parameter) -> ParameterBytes {
  ParameterBytes { name: parameter.name.bytes, values: parameter.values.map(value => value.bytes) }
}

pub spec fn parameters_bytes(parameters: [Parameter]) -> List<ParameterBytes> {
  parameters.map(parameter => parameter_bytes(parameter))
}

pub spec fn has_value(parameters: [ParameterBytes], name: [u8], value: [u8]) -> Bool {
  any parameter in parameters {
    upper(parameter.name) == upper(name)
      and any each in parameter.values { upper(each) == upper(value) }
  }
}
