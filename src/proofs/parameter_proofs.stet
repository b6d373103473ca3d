// Why written parameters read back.

import ../parameters { Parameter }
import ../rules/folding_rules { is_one_line }
import ../rules/name_rules { is_spelled_as_name }
import ../rules/parameter_rules {
  ParameterBytes, decoded_value_at, has_separator, is_named_encoding, parameter_at, parameters_at,
  value_at, values_at, with_carets, without_carets, written_parameter, written_parameters,
  written_value, written_values,
}

// The syntax has one kind of line break, so a CR or CR LF reads back as LF.
pub spec fn with_lf(value: [u8]) -> [u8] {
  decreases value.size
  claim if value.has('\r') { result.has('\n') } else { result == value }

  first = value.first() else return []
  rest = with_lf(value[1..])
  if first != '\r' { return [first] + rest }
  if value.get(1) == '\n' { rest } else { ['\n'] + rest }
}

pub spec fn reread(parameter: Parameter) -> ParameterBytes {
  ParameterBytes {
    name: parameter.name.bytes,
    values: parameter.values.map(value => with_lf(value)),
  }
}

proof fn carets_read_back(value: [u8]) {
  decreases value.size
  claim without_carets(with_carets(value)) == with_lf(value)
  claim is_one_line(with_carets(value)), not with_carets(value).has('"')
  claim has_separator(with_carets(value)) == has_separator(value)

  if value.size > 0 { carets_read_back(value[1..]) }
}

proof fn value_reads_back(value: [u8], rest: [u8], is_encoding: Bool) {
  require rest.first() is some(',' | ';' | ':')
  claim decoded_value_at(written_value(value) + rest, is_encoding) == (with_lf(value), rest)

  carets_read_back(value)
  prove value_at(written_value(value) + rest) == (with_carets(value), rest)
}

proof fn values_read_back(values: [Text], mark: u8, rest: [u8], is_encoding: Bool) {
  require mark is '=' | ',', rest.first() is some(';' | ':')
  decreases values.size
  claim values_at(written_values(values, mark) + rest, mark, is_encoding)
    == (values.map(value => with_lf(value)), rest)
  claim is_one_line(written_values(values, mark))

  if values.size > 0 {
    values_read_back(values[1..], ',', rest, is_encoding)
    value_reads_back(values[0], written_values(values[1..], ',') + rest, is_encoding)
    carets_read_back(values[0])
  }
}

proof fn parameter_reads_back(parameter: Parameter, rest: [u8]) {
  require is_spelled_as_name(parameter.name), rest.first() is some(';' | ':')
  claim parameter_at(written_parameter(parameter)[1..] + rest) == (reread(parameter), rest)
  claim is_one_line(written_parameter(parameter))

  values_read_back(parameter.values, '=', rest, is_named_encoding(parameter.name))
}

pub proof fn parameters_read_back(parameters: [Parameter], rest: [u8]) {
  require every parameter in parameters { is_spelled_as_name(parameter.name) }
  require rest.first() == ':'
  decreases parameters.size
  claim parameters_at(written_parameters(parameters) + rest)
    == (parameters.map(parameter => reread(parameter)), rest)
  claim is_one_line(written_parameters(parameters))

  if parameters.size > 0 {
    parameters_read_back(parameters[1..], rest)
    parameter_reads_back(parameters[0], written_parameters(parameters[1..]) + rest)
  }
}
